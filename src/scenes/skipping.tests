// Who may be skipped and when, and how a stand-in starts and stops.
import server/scenarios { checkpoint, close, wait }
import ../chores { Chore }
import ../main { with_server }
import ./flat { Flat, three_in_play }
import ./players { cut_off, move_in, play_on, quartet, receive, send, start_week, trio }

with scenarios

const not_awaited = "Sorry, type skip NAME, for someone that the game is waiting for.\n"
const too_soon_to_rank = "Sorry, everyone gets two minutes to rank, even if they're cut off.\n"

test "nobody can be skipped before the week" {
  with_server(() => {
    move_in("flat", ["ann", "bob"])
    expect send("ann", "skip bob\n") == not_awaited
    expect receive("bob") == ""
  })
}

test "a connected housemate gets two minutes, and can take over again" {
  with_server(() => {
    start_week()
    wait(110s)
    expect send("ann", "skip cat\n").contains("gets two minutes")
    wait(10s)
    expect send("ann", "skip cat\n").ends_with("cat has ranked the chores.\n")
    expect send("ann", "skip cat\n").contains("someone that the game is waiting for")

    expect send("cat", "rank v t s l i d c b\n").contains("cat is back.")
    _ = play_on(["ann", "bob"])
    expect send("ann", "look\n").ends_with("Waiting for cat.\n")
    expect send("ann", "skip cat\n").contains("gets two minutes")
    expect send("cat", "look\n").contains("for each chore: vacuuming 1, toilet 2")
  })
}

test "someone who's cut off before ranking can come back and rank, but is skipped at once later" {
  with_server(() => {
    week = start_week()
    cut_off(["bob"])
    for name in ["cat", "ann"] { _ = send(name, "rank b c d i l s t v\n") }
    expect send("ann", "skip bob\n") == too_soon_to_rank

    wait(1m)
    expect send("bob", week.rejoins["bob"]).contains("\n> Rank them")
    expect send("bob", "rank v t s l i d c b\n").starts_with("Your misery for each chore: vacuum")
    for turn in 0..7 {
      _ = send(week.seats[turn % 3], "write {Chore.all[turn].name} {turn + 1}\n")
    }

    _ = receive("ann")
    cut_off(["bob"])
    expect receive("ann")
      == "bob has lost their connection. Wait for them to rejoin, or skip them.\n"
    expect send("ann", "skip bob\n")
      == "A stand-in plays for bob until they're back.\nbob has picked.\n"
  })
}

test "someone who's cut off before ranking can be skipped after two minutes" {
  with_server(() => {
    started_at = start_week().started_at
    cut_off(["bob"])
    expect receive("ann")
      == "bob has lost their connection. Wait for them to rejoin, or skip them once they've had two minutes to rank.\n"
    for name in ["cat", "ann"] { _ = send(name, "rank b c d i l s t v\n") }

    wait(119s - Duration.from_ms(checkpoint().at - started_at))
    expect send("ann", "skip bob\n") == too_soon_to_rank
    wait(121s - Duration.from_ms(checkpoint().at - started_at))
    expect send("ann", "skip bob\n").contains("bob has ranked the chores.\n\n=== Monday ===")
  })
}

test "someone who ranked before being cut off isn't awaited, and so can't be skipped" {
  with_server(() => {
    start_week()
    _ = send("bob", "rank b c d i l s t v\n")
    _ = receive("ann")
    cut_off(["bob"])
    expect receive("ann")
      == "bob has lost their connection. Wait for them to rejoin, or skip them.\n"
    expect send("ann", "skip bob\n") == not_awaited
    expect send("ann", "skip cat\n") == too_soon_to_rank
  })
}

test "only someone whose list has run out is asked, or can be skipped" {
  with_server(() => {
    flat = Flat.at_pointing()
    wait(3m)
    expect flat.point(["cooking", "vacuuming", "cooking", "laundry"]).ends_with(three_in_play)
    for name in trio { expect flat.news(name).contains("\n>") == (name == "cat") }

    expect flat.ask("ann", "point cooking") == "Sorry, you're settled for today.\n"
    expect flat.ask("cat", "point cooking") == "Sorry, that chore is no longer in play.\n"
    expect flat.ask("ann", "skip {flat.player("bob")}").contains("the game is waiting for")
    expect flat.ask("ann", "skip {flat.player("cat")}").contains("gets two minutes")

    news = flat.ask("cat", "point laundry")
    expect news.contains("""
      A circle closes: bob -> cat -> bob.
      Today ann does cooking, bob does vacuuming, cat does laundry, dan does ironing.
      """)
    expect not news.contains("Round 3")
  })
}

test "only a new move to make restarts the two minutes" {
  with_server(() => {
    rejoin = start_week().rejoins["cat"]
    _ = send("bob", "rank b c d i l s t v\n")
    wait(100s)
    _ = send("bob", "rank v t s l i d c b\nquit\n")
    _ = send("ann", "rank b c d i l s t v\n")
    _ = send("cat", "look\nsay One moment!\n")
    expect send("cat again", rejoin).contains("> Rank them")
    expect send("ann", "skip cat\n").contains("gets two minutes")
    wait(20s)
    expect send("ann", "skip cat\n").contains("=== Monday ===")
  })
}

test "replacing a list is an interruption, and doesn't restart the two minutes" {
  with_server(() => {
    flat = Flat.at_pointing()
    flat.point(["cooking", "vacuuming", "cooking", "laundry"])
    wait(100s)
    replies = flat.ask("bob", "{"point i\n".repeat(8)}point v")
    expect replies.starts_with(
      "{"You point at ironing.\n".repeat(8)}Sorry, that's too much at once."
    )
    wait(20s)
    expect flat.ask("ann", "skip {flat.player("cat")}").contains("    bob points at dan's ironing")
  })
}

test "only the first to come back to an empty house restarts the two minutes" {
  with_server(() => {
    rejoins = start_week(quartet).rejoins
    cut_off(quartet)
    wait(9m)
    _ = send("ann", rejoins["ann"])
    expect send("ann", "skip dan\n") == too_soon_to_rank

    wait(110s)
    _ = send("bob", rejoins["bob"])
    expect send("ann", "skip bob\n").contains("gets two minutes")
    wait(10s)
    expect send("ann", "skip bob\n").contains("A stand-in plays for bob")
    expect send("ann", "skip dan\n").contains("A stand-in plays for dan")
  })
}

test "a stand-in ranks at once for someone who quits" {
  with_server(() => {
    start_week()
    _ = send("bob", "quit\n")
    expect receive("ann")
      == "bob walks out, and a stand-in takes over.\nbob has ranked the chores.\n"
  })
}

test "a stand-in leaves a list alone until it runs out" {
  with_server(() => {
    flat = Flat.at_pointing()
    flat.ask("bob", "point c i")
    for name in ["bob", "cat", "dan"] { flat.ask(name, "quit") }
    expect flat.ask("ann", "point cooking").contains("""
      Round 2!
          bob points at dan's ironing
          cat points at dan's ironing
          dan points at bob's laundry
      A circle closes: bob -> dan -> bob.
      Today ann does cooking, bob does ironing, cat does vacuuming, dan does laundry.
      """)
  })
}

test "one housemate can finish a week that the others have left" {
  with_server(() => {
    start_week()
    expect send("bob", "quit\n") == "Goodbye.\n"
    close("cat")
    wait(2m)
    expect send("ann", "skip cat\n").contains("A stand-in plays for cat")

    heard = play_on(["ann"])[0]
    expect heard.count("Everyone points!") == 7
    expect heard.ends_with("Housemates: ann.\nWaiting for 2 more.\n")
  })
}

test "answering the prompt that you were skipped at takes your seat back" {
  with_server(() => {
    start_week()
    for name in ["ann", "bob"] { _ = send(name, "rank b c d i l s t v\n") }
    wait(2m)
    expect send("ann", "skip cat\n").contains("=== Monday ===")

    // It's too late for that move, but the week now waits for cat.
    expect send("cat", "rank v t s l i d c b\n").contains("Sorry, this isn't the time")
    _ = play_on(["ann", "bob"])
    expect send("ann", "look\n").ends_with("Waiting for cat.\n")
  })
}

test "whatever a skipped housemate types, their stand-in stops" {
  line = each(
    "look",
    "say hi",
    "rank b c d i l s t v",
    "write bins 1",
    "pick red 1",
    "try red 1",
    "point bins",
    "start",
    "skip nobody",
    "join flat cat",
    "help",
    "",
    "hlep",
    "\u{1b}[A",
    "x".repeat(2000),
  )
  with_server(() => {
    start_week()
    wait(2m)
    expect send("ann", "skip cat\n").contains("A stand-in plays for cat")
    _ = send("cat", "{line}\n")
    expect receive("ann").count("cat is back.\n") == 1

    _ = play_on(["ann", "bob"])
    expect send("ann", "look\n").ends_with("Waiting for cat.\n")
  })
}
