// Moving into a house and out of it, and names.
import tasks
import server/scenarios { close, wait }
import ../main { with_server }
import ./players { cut_off, move_in, receive, rejoin_line, send }

with scenarios

test "housemates see each other come and go, and other houses don't" {
  with_server(() => {
    expect receive("ann").starts_with("Welcome")
    move_in("flat", ["ann"])
    move_in("barn", ["zed"])
    _ = send("bob", "join flat bob\n")
    expect receive("ann").starts_with("bob moves into flat. Housemates: ann, bob.\n")

    close("bob")
    expect receive("ann").starts_with("bob moves out.\n")
    expect send("ann", "join barn ann\n") == "Sorry, you're already in a house.\n"
    expect receive("zed") == ""
  })
}

test "of those who ask for one name at once, only one gets it" {
  with_server(() => {
    replies = simulate(only: [], () => tasks.map_index(3, i => send("c{i}", "join flat ann\n")))
    expect replies.count(reply => reply.contains("ann moves into flat")) == 1
    expect replies.count(reply => reply.contains("has that name")) == 2
  })
}

test "of two who ask for the eighth place at once, only one gets it" {
  with_server(() => {
    move_in("flat", ["a", "b", "c", "d", "e", "f", "g"])
    replies = simulate(only: [], () => tasks.map_index(2, i => send("p{i}", "join flat p{i}\n")))
    expect replies.count(reply => reply.contains("moves into flat")) == 1
    expect replies.count(reply => reply.contains("already has eight")) == 1
  })
}

test "Greek names are spelled with their final sigma, and match however it's typed" {
  with_server(() => {
    welcome = send("nikos", "join οδός ΝΊΚΟΣ\n")
    expect welcome.contains("\nνίκος moves into οδός. ")
    expect send("sofia", "join οδός σοφία\n").contains("\nσοφία moves into οδός. ")
    expect send("ann", "join οδός νίκοσ\n").ends_with("someone in that house has that name.\n")
    expect send("ann", "join ΟΔΌΣ ann\nstart\n").contains("ann starts the week.")

    cut_off(["nikos"])
    expect rejoin_line(welcome).starts_with("rejoin οδός νίκος ")
    expect send("nikos", rejoin_line(welcome)).contains("\nνίκος is back.\n")
    wait(2m)
    expect send("ann", "skip Νίκος\n").contains("A stand-in plays for νίκος until")
  })
}
