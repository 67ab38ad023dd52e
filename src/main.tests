// A scene runs the real main on a simulated network and clock, so a wait takes no time and a race
// can be repeated. This file starts and stops the server, and scenes/ has a file for each subject.
import server/scenarios { checkpoint, send_sigterm }
import ./scenes/players { move_in, receive }

pub fn with_server(scenario: fn()) {
  scenarios.run(main, settings: ["--listen", "127.0.0.1:8090"], scenario)
}

test "a shutdown doesn't wait for an idle housemate" with scenarios {
  with_server(() => {
    move_in("flat", ["ann"])
    since = checkpoint()
    send_sigterm()
    expect since.exit_codes() == [0]
    expect checkpoint().at - since.at < 1000
    expect receive("ann") == "The server is stopping.\n"
  })
}
