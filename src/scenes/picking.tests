// Picks and tries, and what you're told of where your count lands.
import tasks
import server/scenarios
import ../chores { Chore }
import ../main { with_server }
import ./flat { Flat }
import ./players { move_in, quartet, send, trio }

with scenarios

const red_for_dan = "You pick red and 1.\nThat's 4 steps, to flap 4, where you wrote ironing.\n"
const from_wherever = "steps, from wherever the count before yours ends.\n"

test "the first to be counted is told their flap, and the others only that they picked" {
  with_server(() => {
    flat = Flat.at_picking()
    expect flat.ask("dan", "pick red 1") == red_for_dan
    for name in trio { expect flat.news(name) == "dan has picked.\n" }
    expect flat.ask("dan", "look").contains("\n{red_for_dan}Waiting for ann, bob, cat.\n")
    expect flat.ask("dan", "pick blue 2")
      == "You pick blue and 2.\nThat's 6 steps, to flap 6, which bob wrote.\n"
  })
}

test "a later count isn't told its flap, even once the picks before it are in" {
  with_server(() => {
    flat = Flat.at_picking()
    flat.ask("dan", "pick red 1")
    for name in ["cat", "bob"] {
      told = "You pick blue and 2.\nThat's 6 {from_wherever}"
      expect flat.ask(name, "pick blue 2") == told
      expect flat.ask(name, "look").contains("\n{told}Waiting for ")
    }
  })
}

test "the day's last pick is followed by the deal, and not by its steps" {
  with_server(() => {
    flat = Flat.at_picking()
    for name in trio {
      expect flat.ask(name, "pick red 1") == "You pick red and 1.\nThat's 4 {from_wherever}"
    }

    news = flat.ask("dan", "pick red 1")
    expect news.starts_with("You pick red and 1.\ndan counts round ")
    expect news.contains("dan gets ironing.") and not news.contains("That's")
  })
}

test "on Tuesday, the count begins at flap 2, for ann" {
  with_server(() => {
    flat = Flat.at_pointing()
    flat.point(["cooking", "laundry", "vacuuming", "ironing"])
    flat.write(day: 1)
    expect flat.ask("ann", "try red 1") == "That's 4 steps, to flap 5, which bob wrote.\n"
    expect flat.ask("ann", "try a 2") == "That's 3 steps, to flap 4, where you wrote ironing.\n"
    expect flat.ask("dan", "try red 1") == "That's 4 {from_wherever}"
  })
}

test "look has the teller and your last pick, and nobody else's" {
  (picker, onlooker) = each(("ann", "bob"), ("bob", "cat"), ("cat", "dan"), ("dan", "ann"))
  with_server(() => {
    flat = Flat.at_picking()
    order = "The count will begin at flap 1, for dan, then cat, then bob, then ann.\n"
    flat.ask(picker, "pick blue 2\npick red 1")
    look = flat.ask(picker, "look")
    expect look.contains("{order}You pick red and 1.\n")
    expect not look.contains("blue") and not look.contains("\n>")

    for turn, chore in Chore.all {
      writer = quartet[turn % 4]
      expect look.contains("| {turn + 1} {chore.name} ") == (writer == picker)
      expect look.contains("| {turn + 1} ({writer}) ") == (writer != picker)
    }

    other = flat.ask(onlooker, "look")
    expect other.count(order) == 1 and other.count("/---") == 1
    expect not other.words().any(word => word == "red" or word == "blue")
  })
}

test "a Greek word is spelled with its final sigma, which is one step" {
  with_server(() => {
    flat = Flat.at_picking()
    expect flat.ask("ann", "pick λόγος 2") == "You pick λόγος and 2.\nThat's 7 {from_wherever}"
    for name in quartet[1..] { flat.ask(name, "pick red 1") }
    expect flat.news("ann").contains(": Λ-Ό-Γ-Ο-Σ and 2 more opens flap ")
  })
}

test "a try is answered in private, and the game still waits for everyone" {
  with_server(() => {
    flat = Flat.at_picking()
    expect flat.ask("dan", "try blue 2") == "That's 6 steps, to flap 6, which bob wrote.\n"
    expect flat.ask("dan", "try straße 2")
      == "That's 8 steps, to flap 8, where you wrote vacuuming.\n"
    expect flat.ask("dan", "try lavender 3") == "That's 11 steps, to flap 3, which cat wrote.\n"
    for name in trio { expect flat.news(name) == "" }

    look = flat.ask("dan", "look")
    expect look.contains("\nWaiting for ann, bob, cat, dan.\n") and not look.contains("That's")
  })
}

test "a later count's try, pick and look only give its steps" {
  with_server(() => {
    flat = Flat.at_picking()
    line = "That's 6 {from_wherever}"
    expect flat.ask("bob", "try blue 2") == line
    expect flat.ask("bob", "pick blue 2") == "You pick blue and 2.\n{line}"
    expect flat.ask("bob", "look").contains("\nYou pick blue and 2.\n{line}Waiting for ")
  })
}

test "trying can't be used to spy on the picks that are counted before yours" {
  with_server(() => {
    flat = Flat.at_picking()
    for name in ["dan", "cat", "bob"] {
      flat.ask(name, "pick red 1")
      for spy in trio {
        expect flat.ask(spy, "try blue 2") == "That's 6 {from_wherever}"
      }
    }
  })
}

test "tries are never interruptions, and leave your pick as it was" {
  with_server(() => {
    flat = Flat.at_picking()
    flat.ask("dan", "pick red 1")
    replies = send(flat.player("dan"), "try blue 2\n".repeat(20) + "say hi\n")
    expect flat.renamed(replies)
      == "That's 6 steps, to flap 6, which bob wrote.\n".repeat(20) + "<dan> hi\n"

    flat.cut_off(["dan"])
    reply = flat.rejoin("dan")
    expect reply.contains("\n{red_for_dan}Waiting for ann, bob, cat.\n")
    expect not reply.contains("blue") and not reply.contains("6 steps")
  })
}

test "a try is refused if it's mistyped, or if it isn't the time to pick" {
  with_server(() => {
    expect send("eve", "try red 1\n").ends_with("Sorry, join a house first: join HOUSE NAME\n")
    move_in("barn", ["eve"])
    expect send("eve", "try red 1\n") == "Sorry, the week hasn't started.\n"

    flat = Flat.at_picking()
    for line in ["try", "try red", "try red 9", "try r3d 1"] {
      expect flat.ask("dan", line)
        == "Sorry, type try WORD NUMBER, with a word of letters and a number from 1 to 8.\n"
    }

    for name in quartet { flat.ask(name, "pick red 1") }
    sorry = "Sorry, this isn't the time for that. Type look to see what is.\n"
    expect flat.ask("dan", "try red 1") == sorry
    expect flat.point(["cooking", "laundry", "vacuuming", "ironing"]).contains("Tuesday")
    expect flat.ask("ann", "try red 1") == sorry
  })
}

test "help and the prompt to pick mention try" {
  with_server(() => {
    flat = Flat.at_picking()
    expect flat.ask("ann", "help").contains("\n  try WORD NUMBER ")
    expect flat.ask("ann", "look").ends_with(" To check a count, try WORD NUMBER.\n")
  })
}

test "a try that races the last pick is answered before the deal, or refused after it" {
  with_server(() => {
    flat = Flat.at_picking()
    for name in ["dan", "cat", "bob"] { flat.ask(name, "pick red 1") }
    _ = flat.news("dan")
    lines = [("dan", "try blue 2\n"), ("ann", "pick red 1\n")]
    replies = simulate(only: [], () => {
      tasks.map(lines, ((name, line)) => flat.renamed(send(flat.player(name), line)))
    })

    is_answered = replies[0].starts_with("That's 6 steps, to flap 6, which bob wrote.\n")
    expect replies[0].ends_with("Type look to see what is.\n") != is_answered
    for reply in replies { expect reply.contains("dan gets ironing.") }
    expect not replies[1].contains("That's")
  })
}
