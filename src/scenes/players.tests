// What the scenes share: connections, and players who join, start a week and play it.
import server/scenarios { checkpoint, close, wait, write_bytes }

pub const trio: List<Str> = ["ann", "bob", "cat"]
pub const quartet: List<Str> = ["ann", "bob", "cat", "dan"]

pub const not_a_command = "Sorry, that isn't a command. Type help to see them.\n"

// Sends text on the named connection, which stays open, and returns what arrives within a second.
pub fn send(connection: Str, text: Str) -> Text {
  write_bytes(connection, text, 1s).bytes().utf8_lossy()
}

pub fn receive(connection: Str) -> Text { send(connection, "") }

pub fn cut_off(names: [Str]) {
  for name in names { close(name) }
  wait(1s)
}

// Each name gets a connection of that name, with nothing left to read on it. Returns the lines that
// let them back in.
pub fn move_in(house: Str, names: [Str]) -> ignorable List<Text> {
  rejoins = names.map(name => {
    welcome = send(name, "join {house} {name}\n")
    expect welcome.contains("{name} moves into")
    rejoin_line(welcome)
  })

  // Nobody is sent the key of someone who joins after them.
  for name in names { expect not receive(name).contains("rejoin") }
  rejoins
}

pub fn rejoin_line(welcome: Str) -> Text {
  "{(welcome.cut_text("type: ").1 else panic("there's no key")).lines()[0]}\n"
}

pub data Week {
  seats: List<Text>,         // the names round the table
  rejoins: Map<Text, Text>,  // the line that lets each name back in
  started_at: Int,           // by the scene's clock, in milliseconds
}

// These move in, and the first starts the week. They have nothing left to read.
pub fn start_week(names: [Str] = trio, house: Str = "flat") -> ignorable Week {
  var rejoins = Map<Text, Text>()
  for i, line in move_in(house, names) { rejoins[names[i]] = line }
  started_at = checkpoint().at
  seats = seats_in(send(names[0], "start\n"))
  for name in names[1..] { _ = receive(name) }
  Week { seats, rejoins, started_at }
}

fn seats_in(news: Str) -> List<Text> {
  round = (news.cut_text("Round the table: ").1 else panic("there are no seats")).cut('.').0
  round.split_text(", ").map(name => Text(name))
}

// Everyone makes the plainest move that they're asked for, until nobody is asked for one. Returns
// what each was told.
pub fn play_on(names: [Str]) -> List<Text> {
  var heard = List.filled(names.size, Text("")), has_moved = true
  while has_moved {
    has_moved = false
    for i, name in names {
      var news = send(name, "look\n")
      if answer_to(news) is some(move) {
        news.add(send(name, "{move}\n"))
        has_moved = true
      }

      expect not news.contains("Sorry")
      heard[i].add(news)
    }
  }

  heard
}

fn answer_to(news: Str) -> Text? {
  lines = news.lines()
  words = (try lines.last()).words().list()
  match words {
    [">", "Rank", ..] => "rank b c d i l s t v"
    [">", "Your", "turn:", ..] => {
      chore = try (try lines[lines.size - 2].cut_text("misery: ").1).words().first()
      "write {chore} {words[10].trim_suffix(".")}"
    }
    [">", "In", "secret:", "pick", ..] => "pick green 3"
    [">", "In", "secret:", "point", ..] => "point {words[words.size - 1].trim_suffix(".")}"
    else => none
  }
}
