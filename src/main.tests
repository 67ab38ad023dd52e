// These tests run the real main on a simulated network and clock, so a wait takes no time and a
// race can be repeated.
import tasks
import server/scenarios { checkpoint, close, send_sigterm, wait, write_bytes }
import ./chores { Chore }
import ./scenes/flat { dealt_today, Flat, three_in_play }
import ./scenes/players { cut_off, move_in, play_on, quartet, receive, send, start_week, trio }

pub fn with_server(scenario: fn()) {
  scenarios.run(main, settings: ["--listen", "127.0.0.1:8090"], scenario)
}

test "three play a week, and can then start another" with scenarios {
  with_server(() => {
    move_in("flat", ["ann", "bob"])
    expect send("ann", "start\n") == "Sorry, it takes three housemates to start.\n"
    expect send("ann", "point bins\n") == "Sorry, the week hasn't started.\n"
    move_in("flat", ["cat"])
    expect send("cat", "start\n").starts_with("cat starts the week.")
    expect send("dan", "join flat dan\n").ends_with("in the middle of a week.\n")
    expect send("dan", "look\n") == "Sorry, join a house first: join HOUSE NAME\n"

    for heard in play_on(trio) {
      expect heard.count("Everyone points!") == 7 and heard.count("The week's misery") == 1
    }

    move_in("flat", ["dan"])
    expect send("dan", "start\n").contains("> Rank them")
  })
}

test "when all start and rank at once, there's one week and one Monday" with scenarios {
  with_server(() => {
    move_in("flat", trio)
    replies = simulate(only: [], () => {
      tasks.map(trio, name => send(name, "start\nrank b c d i l s t v\n"))
    })

    for reply in replies {
      expect reply.count("starts the week") == 1 and reply.count("Monday") == 1
    }

    expect replies.count(reply => reply.contains("> Your turn")) == 1
  })
}

test "a seat and its ranking are kept for whoever has the key" with scenarios {
  with_server(() => {
    rejoin = start_week().rejoins["cat"]
    _ = send("cat", "rank v t s l i d c b\n")
    close("cat")
    expect send("ann", "rank b c d i l s t v\n").contains("cat has lost their connection.")
    _ = send("bob", "rank b c d i l s t v\n")

    wrong_key = "rejoin flat cat {"0".repeat(32)}\n"
    for i, line in [wrong_key, rejoin.replace("cat", "bob"), rejoin.replace("flat", "barn")] {
      reply = write_bytes("thief{i}", line, 1s)
      expect reply.bytes().contains("no seat is being kept") and reply.is_closed()
    }

    expect send("cat", rejoin).contains("for each chore: vacuuming 1, toilet 2")
    expect play_on(trio)[2].contains("The week's misery")
  })
}

test "of those who rejoin one seat at once, only the last keeps it" with scenarios {
  with_server(() => {
    rejoin = start_week().rejoins["cat"]
    replies = simulate(only: [], () => tasks.map_index(3, i => write_bytes("new{i}", rejoin, 1s)))
    expect replies.count(reply => not reply.is_closed()) == 1
    expect receive("cat") == "You have rejoined on another connection.\n"
    expect receive("ann") == "cat is back.\n".repeat(3)
  })
}

test "a key only opens the seat that it was given for" with scenarios {
  with_server(() => {
    rejoin = start_week().rejoins["cat"]
    key = rejoin.trim().last_bytes(32)
    for i, wrong in [key[..31], "{key}0", key[..1]] {
      expect send("thief{i}", "rejoin flat cat {wrong}\n").contains("no seat is being kept")
    }

    // The same name in another house gets another key, and nobody is told of the attempts.
    welcome = send("other cat", "join barn cat\n")
    expect welcome.contains("rejoin barn cat") and not welcome.contains(key)
    expect send("other cat", rejoin) == "Sorry, you're already in a house.\n"
    expect receive("cat") == "" and receive("ann") == ""
  })
}

test "when all come back at once, beside strangers, each gets just their own seat" with scenarios {
  with_server(() => {
    rejoins = start_week().rejoins
    cut_off(trio)
    lines = rejoins.values() + ["join flat ann\n", rejoins["bob"].replace("flat bob", "flat ann")]
    replies = simulate(only: [], () => tasks.map_index(5, i => send("new{i}", lines[i])))
    for i, name in trio {
      expect replies[i].contains("{name} is back.\nThe chores are being")
    }

    expect replies[3].ends_with("in the middle of a week.\n")
    expect replies[4].contains("no seat is being kept")

    wait(11m)
    expect send("dan", "join flat dan\n").ends_with("in the middle of a week.\n")
  })
}

test "look has the teller and your last pick, and nobody else's" with scenarios {
  (picker, onlooker) = each(("ann", "bob"), ("bob", "cat"), ("cat", "dan"), ("dan", "ann"))
  with_server(() => {
    flat = Flat.at_picking()
    order = "The count will begin at flap 1, for dan, then cat, then bob, then ann.\n"
    flat.ask(picker, "pick blue 2\npick red 1")
    look = flat.ask(picker, "look")
    expect look.contains("{order}You pick red and 1.\n")
    expect not look.contains("blue") and not look.contains("\n>")

    for turn, chore in Chore.all {
      writer = quartet[turn % 4]
      expect look.contains("| {turn + 1} {chore.name} ") == (writer == picker)
      expect look.contains("| {turn + 1} ({writer}) ") == (writer != picker)
    }

    other = flat.ask(onlooker, "look")
    expect other.count(order) == 1 and other.count("/---") == 1
    expect not other.words().any(word => word == "red" or word == "blue")
  })
}

test "look has your last pointing, which outlasts an outage" with scenarios {
  with_server(() => {
    flat = Flat.at_pointing()
    flat.ask("cat", "point laundry\npoint cooking\npoint toilet")
    for name in quartet {
      look = flat.ask(name, "look")
      expect look.contains("\n{dealt_today}\n")
      expect look.count("You point at") == if name == "cat" { 1 } else { 0 }
      expect look.contains("\nYou point at cooking.\n") == (name == "cat")
      expect look.contains("\n>") == (name != "cat")
    }

    flat.cut_off(quartet)
    wait(9m)
    expect send("eve", "join flat eve\n").ends_with("that house is in the middle of a week.\n")
    for name in quartet {
      reply = flat.rejoin(name)
      expect reply.contains("\n{dealt_today}\n")
      expect reply.contains("\nYou point at cooking.\n") == (name == "cat")
    }

    expect flat.ask("cat", "skip {flat.player("ann")}").contains("gets two minutes")
    flat.ask("ann", "point cooking")
    flat.ask("bob", "point laundry")
    news = flat.ask("dan", "point ironing")
    expect news.contains("cat points at ann's cooking")
    expect news.contains("No circle closes")
  })
}

test "someone who missed the deal is told who holds what" with scenarios {
  with_server(() => {
    flat = Flat.at_picking()
    flat.ask("bob", "pick red 1")
    flat.cut_off(["bob"])
    for name in ["ann", "cat"] { flat.ask(name, "pick red 1") }
    expect not flat.ask("dan", "pick red 1").contains("Dealt today")

    reply = flat.rejoin("bob")
    expect reply.contains("\n{dealt_today}\n") and reply.contains("\n> In secret: point CHORE.")
    expect not reply.contains("You point at")
  })
}

const red_for_dan = "You pick red and 1.\nThat's 4 steps, to flap 4, where you wrote ironing.\n"
const from_wherever = "steps, from wherever the count before yours ends.\n"

test "the first to be counted is told their flap, and the others only that they picked"
    with scenarios {
  with_server(() => {
    flat = Flat.at_picking()
    expect flat.ask("dan", "pick red 1") == red_for_dan
    for name in trio { expect flat.news(name) == "dan has picked.\n" }
    expect flat.ask("dan", "look").contains("\n{red_for_dan}Waiting for ann, bob, cat.\n")
    expect flat.ask("dan", "pick blue 2")
      == "You pick blue and 2.\nThat's 6 steps, to flap 6, which bob wrote.\n"
  })
}

test "the day's last pick is followed by the deal, and not by its steps" with scenarios {
  with_server(() => {
    flat = Flat.at_picking()
    for name in trio {
      expect flat.ask(name, "pick red 1") == "You pick red and 1.\nThat's 4 {from_wherever}"
    }

    news = flat.ask("dan", "pick red 1")
    expect news.starts_with("You pick red and 1.\ndan counts round ")
    expect news.contains("dan gets ironing.") and not news.contains("That's")
  })
}

test "a later count isn't told its flap, even once the picks before it are in" with scenarios {
  with_server(() => {
    flat = Flat.at_picking()
    flat.ask("dan", "pick red 1")
    for name in ["cat", "bob"] {
      told = "You pick blue and 2.\nThat's 6 {from_wherever}"
      expect flat.ask(name, "pick blue 2") == told
      expect flat.ask(name, "look").contains("\n{told}Waiting for ")
    }
  })
}

test "a try is answered in private, and the game still waits for everyone" with scenarios {
  with_server(() => {
    flat = Flat.at_picking()
    expect flat.ask("dan", "try blue 2") == "That's 6 steps, to flap 6, which bob wrote.\n"
    expect flat.ask("dan", "try straße 2")
      == "That's 8 steps, to flap 8, where you wrote vacuuming.\n"
    expect flat.ask("dan", "try lavender 3") == "That's 11 steps, to flap 3, which cat wrote.\n"
    for name in trio { expect flat.news(name) == "" }

    look = flat.ask("dan", "look")
    expect look.contains("\nWaiting for ann, bob, cat, dan.\n") and not look.contains("That's")
  })
}

test "a later count's try, pick and look only give its steps" with scenarios {
  with_server(() => {
    flat = Flat.at_picking()
    line = "That's 6 {from_wherever}"
    expect flat.ask("bob", "try blue 2") == line
    expect flat.ask("bob", "pick blue 2") == "You pick blue and 2.\n{line}"
    expect flat.ask("bob", "look").contains("\nYou pick blue and 2.\n{line}Waiting for ")
  })
}

test "trying can't be used to spy on the picks that are counted before yours" with scenarios {
  with_server(() => {
    flat = Flat.at_picking()
    for name in ["dan", "cat", "bob"] {
      flat.ask(name, "pick red 1")
      for spy in trio {
        expect flat.ask(spy, "try blue 2") == "That's 6 {from_wherever}"
      }
    }
  })
}

test "tries are never interruptions, and leave your pick as it was" with scenarios {
  with_server(() => {
    flat = Flat.at_picking()
    flat.ask("dan", "pick red 1")
    replies = send(flat.player("dan"), "try blue 2\n".repeat(20) + "say hi\n")
    expect flat.renamed(replies)
      == "That's 6 steps, to flap 6, which bob wrote.\n".repeat(20) + "<dan> hi\n"

    flat.cut_off(["dan"])
    reply = flat.rejoin("dan")
    expect reply.contains("\n{red_for_dan}Waiting for ann, bob, cat.\n")
    expect not reply.contains("blue") and not reply.contains("6 steps")
  })
}

test "a try is refused if it's mistyped, or if it isn't the time to pick" with scenarios {
  with_server(() => {
    expect send("eve", "try red 1\n").ends_with("Sorry, join a house first: join HOUSE NAME\n")
    move_in("barn", ["eve"])
    expect send("eve", "try red 1\n") == "Sorry, the week hasn't started.\n"

    flat = Flat.at_picking()
    for line in ["try", "try red", "try red 9", "try r3d 1"] {
      expect flat.ask("dan", line)
        == "Sorry, type try WORD NUMBER, with a word of letters and a number from 1 to 8.\n"
    }

    for name in quartet { flat.ask(name, "pick red 1") }
    sorry = "Sorry, this isn't the time for that. Type look to see what is.\n"
    expect flat.ask("dan", "try red 1") == sorry
    expect flat.point(["cooking", "laundry", "vacuuming", "ironing"]).contains("Tuesday")
    expect flat.ask("ann", "try red 1") == sorry
  })
}

test "on Tuesday, the count begins at flap 2, for ann" with scenarios {
  with_server(() => {
    flat = Flat.at_pointing()
    flat.point(["cooking", "laundry", "vacuuming", "ironing"])
    flat.write(day: 1)
    expect flat.ask("ann", "try red 1") == "That's 4 steps, to flap 5, which bob wrote.\n"
    expect flat.ask("ann", "try a 2") == "That's 3 steps, to flap 4, where you wrote ironing.\n"
    expect flat.ask("dan", "try red 1") == "That's 4 {from_wherever}"
  })
}

test "help and the prompt to pick mention try" with scenarios {
  with_server(() => {
    flat = Flat.at_picking()
    expect flat.ask("ann", "help").contains("\n  try WORD NUMBER ")
    expect flat.ask("ann", "look").ends_with(" To check a count, try WORD NUMBER.\n")
  })
}

test "a try that races the last pick is answered before the deal, or refused after it"
    with scenarios {
  with_server(() => {
    flat = Flat.at_picking()
    for name in ["dan", "cat", "bob"] { flat.ask(name, "pick red 1") }
    _ = flat.news("dan")
    lines = [("dan", "try blue 2\n"), ("ann", "pick red 1\n")]
    replies = simulate(only: [], () => {
      tasks.map(lines, ((name, line)) => flat.renamed(send(flat.player(name), line)))
    })

    is_answered = replies[0].starts_with("That's 6 steps, to flap 6, which bob wrote.\n")
    expect replies[0].ends_with("Type look to see what is.\n") != is_answered
    for reply in replies { expect reply.contains("dan gets ironing.") }
    expect not replies[1].contains("That's")
  })
}

const circle_of_three = """
  Round 2!
      bob points at cat's vacuuming
      cat points at dan's ironing
      dan points at bob's laundry
  A circle closes: bob -> cat -> dan -> bob.
  Today ann does cooking, bob does vacuuming, cat does ironing, dan does laundry.
  """

test "those who miss a circle point again" with scenarios {
  with_server(() => {
    flat = Flat.at_pointing()
    flat.point(["cooking"; 4])
    expect flat.news("ann").ends_with("""
      Everyone points!
          ann keeps cooking
          bob points at ann's cooking
          cat points at ann's cooking
          dan points at ann's cooking
      {three_in_play}
      """)
    expect flat.news("bob").ends_with("""
      {three_in_play}You have laundry, for 4 misery. You'd rather have: vacuuming 2, ironing 3.
      > In secret: point CHORE. You may give several, best first. To keep yours, point laundry.

      """)

    flat.ask("bob", "point vacuuming")
    flat.ask("cat", "point ironing")
    expect flat.ask("dan", "point laundry").contains("{circle_of_three}\nYour misery is 2 today")
    for name in trio {
      expect flat.news(name).contains("Your misery is {if name == "ann" { 1 } else { 2 }} today")
    }
  })
}

test "with next choices, rounds follow at once, and unused choices stay secret" with scenarios {
  with_server(() => {
    told = [("barn", "c, i, l", "c l v"), ("flat", "c i", "c l")].map(((house, cats, dans)) => {
      flat = Flat.at_pointing(house: house)
      flat.ask("ann", "point c")
      flat.ask("bob", "point c v")
      rest = if house == "barn" { ", then laundry" } else { "" }
      expect flat.ask("cat", "point {cats}") == "You point at cooking, then ironing{rest}.\n"
      news = [flat.ask("dan", "point {dans}")] + trio.map(name => flat.news(name))
      for seat, each in news {
        expect each.contains("{three_in_play}{circle_of_three}")
          and not each.contains("point CHORE")
        expect each.contains("Your misery is {if seat == 1 { 1 } else { 2 }} today")
      }

      news[1]
    })

    expect told[0] == told[1]
  })
}

test "a list can be replaced while a round waits" with scenarios {
  with_server(() => {
    flat = Flat.at_pointing()
    flat.point(["cooking", "vacuuming", "cooking", "laundry"])
    expect flat.ask("bob", "point ironing") == "You point at ironing.\n"
    expect flat.ask("cat", "point laundry").contains("""
      A circle closes: bob -> dan -> bob.
      Today ann does cooking, bob does ironing, cat does vacuuming, dan does laundry.
      Your misery is 4 today
      """)
    for (name, misery) in [("ann", 1), ("bob", 3), ("dan", 2)] {
      expect flat.news(name).contains("Your misery is {misery} today")
    }
  })
}

test "a refused list leaves the earlier one, and a day without a circle says so once"
    with scenarios {
  with_server(() => {
    flat = Flat.at_pointing()
    flat.ask("bob", "point c l")
    expect flat.ask("bob", "point v v") == "Sorry, a chore may only be on your list once.\n"
    expect flat.ask("bob", "point c bins") == "Sorry, nobody was dealt that chore today.\n"
    expect flat.ask("bob", "point l c")
      == "Sorry, your own chore may only come last on your list.\n"
    expect flat.ask("bob", "look").contains("\nYou point at cooking, then laundry.\n")
    expect flat.ask("ann", "point ironing") == "Sorry, you ranked that chore worse than your own.\n"

    flat.ask("ann", "point c")
    flat.ask("cat", "point c v")
    news = flat.ask("dan", "point c i")
    expect news.count("nobody escapes") == 1 and news.contains("""
      Round 2!
          bob keeps laundry
          cat keeps vacuuming
          dan keeps ironing
      No circle closes, so nobody escapes.
      Today
      """)
  })
}

test "an outage keeps the round, the lists and who is settled" with scenarios {
  with_server(() => {
    flat = Flat.at_pointing()
    expect not flat.ask("ann", "look").contains("Settled")
    flat.point(["c", "c v i", "c", "l"])
    flat.cut_off(quartet)
    for seat, name in quartet {
      reply = flat.rejoin(name)
      list = ["", "You point at vacuuming, then ironing.\n", "", "You point at laundry.\n"][seat]
      expect reply.contains("""
        {dealt_today}
        Settled: ann does cooking.
        {three_in_play}{list}Waiting for cat.
        """)
      expect reply.count("You point at") == list.count("You point at")
      expect reply.contains("\n>") == (name == "cat")
      expect reply.ends_with(flat.ask(name, "look"))
    }

    expect flat.ask("cat", "point i").contains(circle_of_three)
  })
}

test "when all give their lists at once, each round is played once" with scenarios {
  with_server(() => {
    flat = Flat.at_pointing()
    lines = ["point c\n", "point c v\n", "point c i l\n", "point c l v\n"]
    replies =
      simulate(only: [], () => tasks.map_index(4, i => send(flat.player(quartet[i]), lines[i])))
    for reply in replies {
      expect reply.count("Everyone points!") == 1
        and flat.renamed(reply).count(circle_of_three) == 1
    }
  })
}

// Ann has the toilet, bob dishes and cat ironing. Outside a point, "to" is the toilet.
fn flat_with_toilet() -> Flat {
  flat = Flat.at_pointing(rankings: ["di to ir bi co la sh va"; 3], writings: [
    "i 4", "d 8", "to 5", "b 1", "c 2", "l 3", "s 6",
  ])
  for name in trio {
    expect flat.ask(name, "look").contains("dishes 1, toilet 2, ironing 3")
  }

  flat
}

const leave_it_out =
  "Sorry, leave out the word to or at, and just name chores. t stands for the toilet.\n"

test "a point with the word to or at is refused, and the others hear nothing" with scenarios {
  with_server(() => {
    flat = flat_with_toilet()
    for line in ["point to dishes", "point at dishes", "point dishes TO", "point to"] {
      expect flat.ask("cat", line) == leave_it_out
    }

    expect flat.news("ann") == "" and flat.news("bob") == ""
    look = flat.ask("cat", "look")
    expect look.contains("ann has toilet, bob has dishes, cat has ironing.\n")
    expect look.contains("\nWaiting for ann, bob, cat.\n")
  })
}

test "a point with the word to leaves the earlier list, and t or toi is the toilet" with scenarios {
  with_server(() => {
    flat = flat_with_toilet()
    expect flat.ask("cat", "point dishes\npoint to dishes")
      == "You point at dishes.\n{leave_it_out}"
    expect flat.ask("cat", "look").contains("\nYou point at dishes.\n")
    for line in ["point t d", "point toi d"] {
      expect flat.ask("cat", line) == "You point at toilet, then dishes.\n"
    }
  })
}

test "a Greek word is spelled with its final sigma, which is one step" with scenarios {
  with_server(() => {
    flat = Flat.at_picking()
    expect flat.ask("ann", "pick λόγος 2") == "You pick λόγος and 2.\nThat's 7 {from_wherever}"
    for name in quartet[1..] { flat.ask(name, "pick red 1") }
    expect flat.news("ann").contains(": Λ-Ό-Γ-Ο-Σ and 2 more opens flap ")
  })
}

test "a shutdown doesn't wait for an idle housemate" with scenarios {
  with_server(() => {
    move_in("flat", ["ann"])
    since = checkpoint()
    send_sigterm()
    expect since.exit_codes() == [0]
    expect checkpoint().at - since.at < 1000
    expect receive("ann") == "The server is stopping.\n"
  })
}
