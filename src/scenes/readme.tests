// Plays the example in README.md.
import server/scenarios
import ../main { with_server }
import ./players { cut_off, receive, rejoin_line, send, trio }

const readme: [u8] = embed "../../README.md"

fn example() -> Text {
  rest = readme.utf8_lossy().cut_text("```text\n").1 else panic("there's no example")
  rest.cut_text("```").0
}

// Types each line such as "[bob types] start", and returns those lines among all that ann is sent.
// Everyone then quits, so that the house is forgotten.
fn play(example: Str) -> Text {
  var transcript = receive("ann")
  for line in example.lines() {
    (name, some(typed)) = line.trim_prefix("[").cut_text(" types] ") else continue
    reply = send(name, "{typed}\n")
    transcript.add("{line}\n{if name == "ann" { reply } else { receive("ann") }}")
  }

  for name in trio { _ = send(name, "quit\n") }
  cut_off(trio)
  transcript
}

test "the README's example runs as shown, given the same seats and key" with scenarios {
  with_server(() => {
    shown = example()
    var played = play(shown)
    for _ in 0..100 {
      if played.contains("Round the table: ann, bob, cat.") { break }
      played = play(shown)
    }

    expect played.replace(rejoin_line(played), rejoin_line(shown)) == shown
  })
}
