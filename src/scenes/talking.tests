// Talk, the limit on interruptions, and clients that fall behind.
import server/scenarios { wait, write_bytes }
import ../main { with_server }
import ./players { move_in, receive, send, start_week }

with scenarios

test "talk reaches the house, marked as the speaker's" {
  with_server(() => {
    move_in("flat", ["ann", "bob"])
    move_in("barn", ["zed"])
    expect send("ann", "say Swap?\n") == "<ann> Swap?\n"
    expect receive("bob") == "<ann> Swap?\n"
    expect receive("zed") == ""
  })
}

test "you may interrupt eight times and then once a second, but can always play" {
  with_server(() => {
    rejoin = start_week().rejoins["cat"]
    sorry = "Sorry, that's too much at once. Wait a second, and type it again.\n"
    wait(1m)
    expect send("cat", "say hi\n".repeat(9)) == "<cat> hi\n".repeat(8) + sorry
    expect send("cat again", rejoin).ends_with(sorry)
    expect send("cat", "look\n").contains("> Rank them")
    expect send("cat", "rank b c d i l s t v\n").starts_with("Your misery")
    expect send("cat", "rank v t s l i d c b\n") == sorry

    // The others have allowances of their own, and heard nothing that was refused.
    expect send("ann", "say shh\n")
      == "<cat> hi\n".repeat(8) + "cat has ranked the chores.\n<ann> shh\n"
    wait(1s)
    expect send("cat", "say hi\n".repeat(2)) == "<ann> shh\n<cat> hi\n" + sorry
    wait(1s)
    expect send("cat again", rejoin).starts_with("cat is back.")
  })
}

test "a flood of talk can't cut a housemate off, so as to skip them early" {
  with_server(() => {
    start_week()

    // This takes two seconds, and only then does bob's client catch up.
    for _ in 0..20 { _ = send("ann", "say {"x".repeat(1000)}\n".repeat(10)) }
    expect not write_bytes("bob", "", 1s).is_closed()
    expect send("ann", "skip bob\n").contains("gets two minutes")
  })
}

test "a housemate who stops reading doesn't hold up the others" {
  with_server(() => {
    talkers: List<Str> = ["ann", "cat", "dan", "eve", "fay"]
    move_in("flat", talkers + ["bob"])
    message = "x".repeat(1000)
    for _ in 0..6 {
      for talker in talkers {
        _ = receive(talker)
        expect send(talker, "say {message}\n".repeat(8)) == "<{talker}> {message}\n".repeat(8)
      }

      wait(7s)
    }

    _ = receive("ann")
    wait(2m)
    expect receive("ann") == "bob moves out.\n"
  })
}
