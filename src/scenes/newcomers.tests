// What ends a connection that hasn't joined a house, and is forgiven in one that has.
import server/scenarios { wait, write_bytes }
import ../main { with_server }
import ./players { move_in, not_a_command, receive, send, start_week }

with scenarios

const connect_again = "Connect again, and begin with join or rejoin.\n"

test "a newcomer may mistype twice, and then move in" {
  with_server(() => {
    _ = receive("ann")
    for line in ["hello", "jion flat ann"] { expect send("ann", "{line}\n") == not_a_command }
    expect send("ann", "join flat ann\n").contains("ann moves into flat.")
    expect send("ann", "hlep\n".repeat(3)) == not_a_command.repeat(3)
  })
}

test "someone who quit may mistype twice, rejoin, mistype again and replace their stand-in's ranking" {
  with_server(() => {
    rejoin = start_week().rejoins["bob"]
    _ = send("bob", "quit\n")
    _ = receive("bob again")
    for line in ["hello", "hi"] { expect send("bob again", "{line}\n") == not_a_command }

    reply = send("bob again", rejoin)
    expect reply.starts_with(
      "bob is back.\nThe chores are being ranked.\nYour misery for each chore: "
    )
    expect not reply.contains("\n>")
    expect send("bob again", "hey\n") == not_a_command

    _ = send("bob again", "rank v t s l i d c b\n")
    for name in ["ann", "cat"] { _ = send(name, "rank b c d i l s t v\n") }
    _ = receive("bob again")
    expect send("bob again", "look\n")
      .contains("Your misery for each chore: vacuuming 1, toilet 2, shopping 3,")
  })
}

test "a newcomer's third line that isn't a command ends the connection" {
  with_server(() => {
    _ = receive("bob")
    expect send("bob", "hello\n") == not_a_command
    expect send("bob", "help\n").starts_with("Commands:")
    expect send("bob", "hi\n") == not_a_command
    reply = write_bytes("bob", "hey\n", 1s)
    expect reply.bytes().utf8_lossy() == "Sorry, that isn't a command.\n{connect_again}"
    expect reply.is_closed()
  })
}

test "a housemate's typo is forgiven, but a stranger's third closes the connection" {
  with_server(() => {
    move_in("flat", ["ann"])
    expect send("ann", "hlep\nhelp\n").contains("Commands:")

    reply = write_bytes("stranger", "EHLO example\nMAIL FROM:<>\nDATA\njoin flat bob\n", 1s)
    expect reply.bytes().ends_with("begin with join or rejoin.\n") and reply.is_closed()
    expect receive("ann") == ""
  })
}

test "a command with a word too many or too few is a typo, except for help" {
  with_server(() => {
    move_in("flat", ["ann", "bob"])
    for line in ["quit now", "look around", "start now", "say"] {
      expect send("ann", "{line}\n") == not_a_command
    }

    help = send("ann", "help\n")
    expect help.starts_with("Commands:") and send("ann", "help me\n") == help
    expect receive("bob") == ""
  })
}

// What a newcomer may send without getting into a house.
table Knock   | line: Str           | is_typo: Bool | is_last: Bool {
  hello       | "hello"             | true          | false
  misspelled  | "jion flat ann"     | true          | false
  empty_say   | "say"               | true          | false
  blank       | ""                  | false         | false
  help        | "help"              | false         | false
  look        | "look"              | false         | false
  half_a_join | "join flat"         | false         | false
  taken_name  | "join flat ann"     | false         | false
  wrong_key   | "rejoin flat ann 0" | false         | true
  unprintable | "\u{1b}[A"          | false         | true
}

test "a newcomer is only thrown out when it's due, and is then told just to connect again" (
  knocks: List<Knock>,
) {
  with_server(() => {
    move_in("flat", ["ann"])
    _ = receive("new")
    for i, knock in knocks {
      reply = write_bytes("new", "{knock.line}\n", 1s)
      text = reply.bytes().utf8_lossy()
      is_last = knock.is_last or knocks[..i + 1].count(each => each.is_typo) == 3
      expect reply.is_closed() == is_last and text.ends_with(connect_again) == is_last
      if is_last {
        expect not text.contains("help") and not text.contains("Type")
        return
      }

      expect (text == not_a_command) == knock.is_typo
    }
  })
}

test "a line that's too long costs a housemate that line, and a stranger the connection" {
  with_server(() => {
    move_in("flat", ["ann"])
    longest = "x".repeat(1020)
    expect send("ann", "say {longest}\n") == "<ann> {longest}\n"
    expect send("ann", "say {longest}x\nsay hi\n") == "Sorry, that line is too long.\n<ann> hi\n"

    reply = write_bytes("stranger", "say {longest}x\njoin flat bob\n", 1s)
    expect reply.bytes().ends_with("That line was too long.\n") and reply.is_closed()
  })
}

test "a line may end with CR LF, which isn't part of its length" {
  with_server(() => {
    move_in("flat", ["ann", "bob"])
    expect send("ann", "look\r\n") == "Housemates: ann, bob.\nWaiting for 1 more.\n"

    longest = "x".repeat(1020)
    expect send("ann", "say {longest}\r\n") == "<ann> {longest}\n"
    expect send("ann", "say {longest}x\r\n") == "Sorry, that line is too long.\n"
    expect receive("bob") == "<ann> {longest}\n"
  })
}

test "a silent stranger is dropped, but a silent housemate isn't" {
  with_server(() => {
    move_in("flat", ["ann"])
    _ = receive("stranger")
    wait(6m)
    expect receive("stranger") == "You were silent for too long.\n"
    expect send("ann", "quit\n") == "Goodbye.\n"
  })
}
