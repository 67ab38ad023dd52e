// Starting a week, ranking, writing, and playing on to the end.
import tasks
import server/scenarios
import ../main { with_server }
import ./flat { Flat }
import ./players { move_in, play_on, send, trio }

with scenarios

test "three play a week, and can then start another" {
  with_server(() => {
    move_in("flat", ["ann", "bob"])
    expect send("ann", "start\n") == "Sorry, it takes three housemates to start.\n"
    expect send("ann", "point bins\n") == "Sorry, the week hasn't started.\n"
    move_in("flat", ["cat"])
    expect send("cat", "start\n").starts_with("cat starts the week.")
    expect send("dan", "join flat dan\n").ends_with("in the middle of a week.\n")
    expect send("dan", "look\n") == "Sorry, join a house first: join HOUSE NAME\n"

    for heard in play_on(trio) {
      expect heard.count("Everyone points!") == 7 and heard.count("The week's misery") == 1
    }

    move_in("flat", ["dan"])
    expect send("dan", "start\n").contains("> Rank them")
  })
}

test "when all start and rank at once, there's one week and one Monday" {
  with_server(() => {
    move_in("flat", trio)
    replies = simulate(only: [], () => {
      tasks.map(trio, name => send(name, "start\nrank b c d i l s t v\n"))
    })

    for reply in replies {
      expect reply.count("starts the week") == 1 and reply.count("Monday") == 1
    }

    expect replies.count(reply => reply.contains("> Your turn")) == 1
  })
}

test "a week can't be started twice, and a writing needs your turn, a blank flap and a free chore" {
  with_server(() => {
    flat = Flat.at_writing()
    expect flat.ask("ann", "start") == "Sorry, that house is in the middle of a week.\n"
    expect flat.ask("ann", "write bins, 1") == "You write bins under flap 1.\n"
    expect flat.ask("bob", "write bins 1") == "Sorry, that flap already has a chore under it.\n"
    expect flat.ask("bob", "write bins 2") == "Sorry, that chore is already under a flap.\n"
    expect flat.ask("bob", "write mop 9") == "Sorry, that isn't one of the chores.\n"
    expect flat.ask("ann", "write bins 1") == "Sorry, it isn't your turn to write.\n"
  })
}
