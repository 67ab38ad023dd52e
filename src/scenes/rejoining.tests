// Who gets a seat back, and what they're told of the week so far.
import tasks
import server/scenarios { close, wait, write_bytes }
import ../main { with_server }
import ./flat { circle_of_three, dealt_today, Flat, three_in_play }
import ./players { cut_off, move_in, play_on, quartet, receive, send, start_week, trio }

with scenarios

test "a seat and its ranking are kept for whoever has the key" {
  with_server(() => {
    rejoin = start_week().rejoins["cat"]
    _ = send("cat", "rank v t s l i d c b\n")
    close("cat")
    expect send("ann", "rank b c d i l s t v\n").contains("cat has lost their connection.")
    _ = send("bob", "rank b c d i l s t v\n")

    wrong_key = "rejoin flat cat {"0".repeat(32)}\n"
    for i, line in [wrong_key, rejoin.replace("cat", "bob"), rejoin.replace("flat", "barn")] {
      reply = write_bytes("thief{i}", line, 1s)
      expect reply.bytes().contains("no seat is being kept") and reply.is_closed()
    }

    expect send("cat", rejoin).contains("for each chore: vacuuming 1, toilet 2")
    expect play_on(trio)[2].contains("The week's misery")
  })
}

test "a key only opens the seat that it was given for" {
  with_server(() => {
    rejoin = start_week().rejoins["cat"]
    key = rejoin.trim().last_bytes(32)
    for i, wrong in [key[..31], "{key}0", key[..1]] {
      expect send("thief{i}", "rejoin flat cat {wrong}\n").contains("no seat is being kept")
    }

    // The same name in another house gets another key, and nobody is told of the attempts.
    welcome = send("other cat", "join barn cat\n")
    expect welcome.contains("rejoin barn cat") and not welcome.contains(key)
    expect send("other cat", rejoin) == "Sorry, you're already in a house.\n"
    expect receive("cat") == "" and receive("ann") == ""
  })
}

test "rejoining before the week takes the seat, and ends its old connection" {
  with_server(() => {
    rejoins = move_in("flat", ["ann", "bob"])
    _ = receive("ann again")
    expect send("ann again", rejoins[0])
      == "ann is back.\nHousemates: ann, bob.\nWaiting for 1 more.\n"
    expect receive("bob") == "ann is back.\n"

    first = write_bytes("ann", "", 1s)
    expect first.bytes().utf8_lossy() == "You have rejoined on another connection.\n"
    expect first.is_closed()
  })
}

test "someone who missed the deal is told who holds what" {
  with_server(() => {
    flat = Flat.at_picking()
    flat.ask("bob", "pick red 1")
    flat.cut_off(["bob"])
    for name in ["ann", "cat"] { flat.ask(name, "pick red 1") }
    expect not flat.ask("dan", "pick red 1").contains("Dealt today")

    reply = flat.rejoin("bob")
    expect reply.contains("\n{dealt_today}\n") and reply.contains("\n> In secret: point CHORE.")
    expect not reply.contains("You point at")
  })
}

test "look has your last pointing, which outlasts an outage" {
  with_server(() => {
    flat = Flat.at_pointing()
    flat.ask("cat", "point laundry\npoint cooking\npoint toilet")
    for name in quartet {
      look = flat.ask(name, "look")
      expect look.contains("\n{dealt_today}\n")
      expect look.count("You point at") == if name == "cat" { 1 } else { 0 }
      expect look.contains("\nYou point at cooking.\n") == (name == "cat")
      expect look.contains("\n>") == (name != "cat")
    }

    flat.cut_off(quartet)
    wait(9m)
    expect send("eve", "join flat eve\n").ends_with("that house is in the middle of a week.\n")
    for name in quartet {
      reply = flat.rejoin(name)
      expect reply.contains("\n{dealt_today}\n")
      expect reply.contains("\nYou point at cooking.\n") == (name == "cat")
    }

    expect flat.ask("cat", "skip {flat.player("ann")}").contains("gets two minutes")
    flat.ask("ann", "point cooking")
    flat.ask("bob", "point laundry")
    news = flat.ask("dan", "point ironing")
    expect news.contains("cat points at ann's cooking")
    expect news.contains("No circle closes")
  })
}

test "an outage keeps the round, the lists and who is settled" {
  with_server(() => {
    flat = Flat.at_pointing()
    expect not flat.ask("ann", "look").contains("Settled")
    flat.point(["c", "c v i", "c", "l"])
    flat.cut_off(quartet)
    for seat, name in quartet {
      reply = flat.rejoin(name)
      list = ["", "You point at vacuuming, then ironing.\n", "", "You point at laundry.\n"][seat]
      expect reply.contains("""
        {dealt_today}
        Settled: ann does cooking.
        {three_in_play}{list}Waiting for cat.
        """)
      expect reply.count("You point at") == list.count("You point at")
      expect reply.contains("\n>") == (name == "cat")
      expect reply.ends_with(flat.ask(name, "look"))
    }

    expect flat.ask("cat", "point i").contains(circle_of_three)
  })
}

test "of those who rejoin one seat at once, only the last keeps it" {
  with_server(() => {
    rejoin = start_week().rejoins["cat"]
    replies = simulate(only: [], () => tasks.map_index(3, i => write_bytes("new{i}", rejoin, 1s)))
    expect replies.count(reply => not reply.is_closed()) == 1
    expect receive("cat") == "You have rejoined on another connection.\n"
    expect receive("ann") == "cat is back.\n".repeat(3)
  })
}

test "when all come back at once, beside strangers, each gets just their own seat" {
  with_server(() => {
    rejoins = start_week().rejoins
    cut_off(trio)
    lines = rejoins.values() + ["join flat ann\n", rejoins["bob"].replace("flat bob", "flat ann")]
    replies = simulate(only: [], () => tasks.map_index(5, i => send("new{i}", lines[i])))
    for i, name in trio {
      expect replies[i].contains("{name} is back.\nThe chores are being")
    }

    expect replies[3].ends_with("in the middle of a week.\n")
    expect replies[4].contains("no seat is being kept")

    wait(11m)
    expect send("dan", "join flat dan\n").ends_with("in the middle of a week.\n")
  })
}
