// How long a house is kept once nobody is connected to it.
import server/scenarios { wait }
import ../main { with_server }
import ./players { cut_off, move_in, play_on, send, start_week, trio }

with scenarios

test "between weeks, a house is forgotten once nobody is connected to it" {
  with_server(() => {
    rejoins = move_in("flat", trio)
    cut_off(trio)
    expect send("cat", rejoins[2]).contains("no seat is being kept")
    expect send("dan", "join flat dan\n").contains("Housemates: dan.")
  })
}

test "a house whose stand-ins finish the week is forgotten at once" {
  with_server(() => {
    rejoin = start_week().rejoins["cat"]
    for name in trio { expect send(name, "quit\n").ends_with("Goodbye.\n") }
    expect send("cat again", rejoin).contains("no seat is being kept")
    expect send("dan", "join flat dan\n").contains("Housemates: dan.")
  })
}

test "an empty house is kept for ten minutes, whoever knocks" {
  is_join_first = each(false, true)
  with_server(() => {
    rejoins = start_week().rejoins
    cut_off(trio)
    wait(9m)
    expect send("thief", "rejoin flat ann {"0".repeat(32)}\n").contains("no seat is being kept")
    expect send("dan", "join flat dan\n").ends_with("that house is in the middle of a week.\n")

    wait(2m)
    if not is_join_first {
      expect send("ann", rejoins["ann"]).contains("no seat is being kept")
    }

    expect send("dan", "join flat ann\n").contains("Housemates: ann.\n")
    expect send("old ann", rejoins["ann"]).contains("no seat is being kept")
  })
}

test "the ten minutes start afresh each time that the house empties" {
  with_server(() => {
    rejoin = start_week().rejoins["cat"]
    cut_off(trio)
    for _ in 0..3 {
      wait(595s)
      expect send("cat", rejoin).contains("cat is back.")
      cut_off(["cat"])
    }

    wait(10m)
    expect send("cat", rejoin).contains("no seat is being kept")
  })
}

test "a house is kept for the one who was cut off, after the others quit" {
  with_server(() => {
    rejoins = start_week().rejoins
    cut_off(["ann"])
    wait(6m)  // The ten minutes only begin with the last quit.
    for name in ["bob", "cat"] { _ = send(name, "quit\n") }
    wait(5m)
    expect send("ann", rejoins["ann"]).contains("Waiting for ann.\nThe chores: ")
    expect play_on(["ann"])[0].count("Everyone points!") == 7
  })
}
