// Plays a Monday as far as a scene needs it.
import ./players { cut_off, quartet, receive, send, start_week, Week }

// Seats are drawn by lot, so three or four play under other names. Here they go by ann, bob, cat
// and dan, in the order of their seats, and what they're sent is reworded to match.
pub type Flat { week: Week }

const four_rankings: List<Str> = [
  "c i l v b d s t", "c v i l b d s t", "c i l v b d s t", "c l v i b d s t",
]

// The eighth chore is written for its writer.
const alphabetical: List<Str> = [
  "bins 1", "cooking 2", "dishes 3", "ironing 4", "laundry 5", "shopping 6", "toilet 7",
]

// Those lead to this deal, and to these three being left if ann keeps cooking and nobody swaps.
pub const dealt_today =
  "Dealt today: ann has cooking, bob has laundry, cat has vacuuming, dan has ironing."

pub const three_in_play = "Still in play: bob has laundry, cat has vacuuming, dan has ironing.\n"

// Those three then swap, if each points at their best chore in play.
pub const circle_of_three = """
  Round 2!
      bob points at cat's vacuuming
      cat points at dan's ironing
      dan points at bob's laundry
  A circle closes: bob -> cat -> dan -> bob.
  Today ann does cooking, bob does vacuuming, cat does ironing, dan does laundry.
  """

// There's a housemate for each ranking. It's ann's turn to write the first chore.
pub fn Flat.at_writing(rankings: [Str] = four_rankings, house: Str = "flat") -> Flat {
  joiners = List.filled_by(rankings.size, i => "{house}p{i}")
  flat = Flat { week: start_week(joiners.map(name => name[..]), house) }
  for seat, ranking in rankings {
    expect flat.ask(quartet[seat], "rank {ranking}").starts_with("Your misery for each chore: ")
  }

  flat
}

// Nobody has picked. The count begins at flap 1, for the last seat, and ends with ann.
pub fn Flat.at_picking(
  rankings: [Str] = four_rankings,
  writings: [Str] = alphabetical,
  house: Str = "flat",
) -> Flat {
  flat = Flat.at_writing(rankings, house)
  flat.write(day: 0, writings: writings)
  flat
}

// All have picked red 1, and nobody has pointed. By default, ann has been dealt cooking, bob
// laundry, cat vacuuming and dan ironing.
pub fn Flat.at_pointing(
  rankings: [Str] = four_rankings,
  writings: [Str] = alphabetical,
  house: Str = "flat",
) -> Flat {
  flat = Flat.at_picking(rankings, writings, house)
  for name in flat.names() { flat.ask(name, "pick red 1") }
  flat.discard_news()
  flat
}

// Each writes in turn. Monday is day 0.
pub fn Flat.write(self, day: Int, writings: [Str] = alphabetical) {
  names = @names()
  for turn, writing in writings {
    expect @ask(names[(day + turn) % names.size], "write {writing}").starts_with("You write ")
  }

  @discard_news()
}

// Each points in turn, from ann. Returns dan's reply.
pub fn Flat.point(self, lists: [Str]) -> ignorable Text {
  for seat in 0..3 { @ask(quartet[seat], "point {lists[seat]}") }
  @ask("dan", "point {lists[3]}")
}

// Returns the reply, without any earlier news.
pub fn Flat.ask(self, name: Str, line: Str) -> ignorable Text {
  _ = @news(name)
  @renamed(send(@player(name), "{line}\n"))
}

// Returns what has arrived since this housemate last read.
pub fn Flat.news(self, name: Str) -> Text { @renamed(receive(@player(name))) }

fn Flat.discard_news(self) {
  for name in @names() { _ = @news(name) }
}

pub fn Flat.cut_off(self, names: [Str]) {
  connections = names.map(name => @player(name))
  cut_off(connections.map(connection => connection[..]))
}

// Returns the reply.
pub fn Flat.rejoin(self, name: Str) -> Text { @ask(name, @week.rejoins[@player(name)].trim()) }

fn Flat.names(self) -> List<Str> { quartet[..@week.seats.size] }

// The name that the server knows this housemate by, which is also their connection's.
pub fn Flat.player(self, name: Str) -> Text {
  @week.seats[quartet.find(name) else panic("who's that?")]
}

pub fn Flat.renamed(self, text: Str) -> Text {
  var renamed = Text(text)
  for seat, player in @week.seats { renamed = renamed.replace(player, quartet[seat]) }
  renamed
}
