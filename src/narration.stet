// Puts a game into words for one housemate. All that a player learns of a game passes through
// here, so this is where secrets are kept. A line that asks for a move begins with "> ".
part secrecy

import unicode
import ./chores { Chore, Ranking }
import ./game { Event, Game, misery_so_far, Move, writer_at }
import ./refusal { Refusal }
import ./rounds { Board, Round }
import ./teller { Flap, Opening, Pick, Teller }

const day_names = ["Monday", "Tuesday", "Wednesday", "Thursday", "Friday", "Saturday", "Sunday"]

// A game as it's seen from one seat. `names` is in the order of the seats.
pub data View { game: read Game, names: List<Text>, seat: Int }

// All that a housemate may know of a closed flap. Only its writer is reminded of the chore.
type SeenFlap = blank | own(Chore) | written_by(seat: Int)

fn View.seen_flap(self, teller: Teller, flap: Int) -> SeenFlap {
  turn = teller.writings.find_where(writing => writing.flap == flap) else return :blank
  writer = @game.writer(turn)
  if writer == @seat { :own(teller.writings[turn].chore) } else { :written_by(writer) }
}

// Describes an event of the move that has just been played.
pub fn View.describe(self, event: Event) -> Text {
  // Everyone's totals are secret until then.
  proved require if event is :week_ended { @game.phase is :over }

  match event {
    :moved(mover, move) if mover == @seat => @confirmation(move)
    :moved(mover, move) => "{@names[mover]} {seen_by_others(move)}."
    :day_began(day) => @morning(day)
    :dealt(owner, opening) => opening_news(@names[owner], opening)
    :rounds_played(played) => played.map(round => round_news(@names, round)).join("\n")
    :day_ended(board) => "{evening(@names, board)}\n{@own_misery(board)}"
    :week_ended => standings(@names, @game.totals(), @game.winners())
  }
}

// The day's last pick has already ended the picking, so it gets no second line.
fn View.confirmation(self, move: Move) -> Text {
  if move is :pick(pick) and @landing(pick) is some(line) { return "{own_move(move)}\n{line}" }
  own_move(move)
}

// Says where this pick's count would land, or returns none if it isn't the time to pick.
pub fn View.landing(self, pick: Pick) -> Text? {
  :picking(teller, _) = @game.phase else return none
  place = if @game.foreseen_flap(@seat, pick) is some(flap) {
    "to flap {flap}, {flap_clause(@names, @seen_flap(teller, flap))}"
  } else {
    "from wherever the count before yours ends"
  }

  "That's {pick.steps()} steps, {place}."
}

fn flap_clause(names: [Text], seen: SeenFlap) -> Text {
  match seen {
    :blank => panic("every flap is written")
    :own(chore) => "where you wrote {chore.name}"
    :written_by(writer) => "which {names[writer]} wrote"
  }
}

fn own_move(move: Move) -> Text {
  match move {
    :rank(ranking) => "Your misery for each chore: {with_misery(ranking.order, ranking)}."
    :write(writing) => "You write {writing.chore.name} under flap {writing.flap}."
    :pick(pick) => "You pick {pick.word} and {pick.number}."
    :point(list) => "You point at {list.map(chore => chore.name).join(", then ")}."
  }
}

fn seen_by_others(move: Move) -> Text {
  match move {
    :rank(_) => "has ranked the chores"
    :write(writing) => "writes something under flap {writing.flap}"
    :pick(_) => "has picked"
    :point(_) => "is ready to point"
  }
}

fn with_misery(chores: [Chore], ranking: Ranking) -> Text {
  ranking.order
    .filter(chore => chores.has(chore))
    .map(chore => "{chore.name} {ranking.misery(chore)}")
    .join(", ")
}

fn numbers(flaps: [Flap]) -> Text { flaps.map(flap => "{flap}").join(" ") }

fn names_of(names: [Text], seats: [Int]) -> List<Text> { seats.map(seat => names[seat]) }

fn View.morning(self, day: Int) -> Text {
  "\n=== {day_names[day]} ===\n{@names[@game.writer(0)]} writes first. {@counting_sentence()}"
}

fn View.counting_sentence(self) -> Text {
  order = names_of(@names, @game.counting_seats()).join(", then ")
  "The count will begin at flap {@game.first_flap()}, for {order}."
}

fn opening_news(name: Str, opening: Opening) -> Text {
  Opening { fold, pick, found } = opening
  letters = pick.word.char_list().map(letter => "{unicode.upper_char(letter)}").join("-")
  """
    {name} counts round {numbers(fold.flaps)}: {letters} and {pick.number} more opens flap {found.flap}.
        "{found.chore.fortune}" {name} gets {found.chore.name}.
    """
}

fn round_news(names: [Text], round: Round) -> Text {
  Round { before, market, after } = round
  number = after.rounds_played
  var lines: List<Text> = [if number == 1 { "Everyone points!" } else { "Round {number}!" }]
  for seat in before.in_play {
    wanted = market.wants[seat]
    chore = market.held[wanted].name
    aim = if wanted == seat { "keeps {chore}" } else { "points at {names[wanted]}'s {chore}" }
    lines.push("    {names[seat]} {aim}")
  }

  for circle in market.circles() {
    lines.push("A circle closes: {names_of(names, circle + [circle[0]]).join(" -> ")}.")
  }

  if not after.is_final() { lines.push(still_in_play(names, after)) }
  lines.join("\n")
}

fn still_in_play(names: [Text], board: Board) -> Text {
  "Still in play: {holdings(names, board.in_play, "has", board.held)}."
}

fn holdings(names: [Text], seats: [Int], verb: Str, chores: [Chore]) -> Text {
  seats.map(seat => "{names[seat]} {verb} {chores[seat].name}").join(", ")
}

fn evening(names: [Text], board: Board) -> Text {
  no_escape = if board.held == board.dealt { "No circle closes, so nobody escapes.\n" } else { "" }
  seats = List.filled_by(board.held.size, seat => seat)
  "{no_escape}Today {holdings(names, seats, "does", board.held)}."
}

fn View.own_misery(self, board: Board) -> Text {
  misery = @ranking().misery(board.held[@seat])
  "Your misery is {misery} today, and {@game.total_misery(@seat)} for the week."
}

fn standings(names: [Text], totals: [Int], winners: [Int]) -> Text {
  var lines: List<Text> = ["\n=== The week's misery ==="]
  seats = List.filled_by(totals.size, seat => seat)
  for seat in seats.sorted_by(each => totals[each]) {
    total = totals[seat]
    lines.push("    {"{total}".pad_start(2)} {"#".repeat(total)} {names[seat]}")
  }

  verb = if winners.size == 1 { "wins" } else { "share the win" }
  lines.push("{names_of(names, winners).join(" and ")} {verb}!")
  lines.join("\n")
}

// Where things stand, for `look` and `rejoin`. A prompt follows it if this housemate is awaited.
pub fn View.summary(self) -> Text {
  today = match @game.phase {
    // Until you've picked, the prompt has this.
    :picking(teller, _) if not @game.is_waiting_for(@seat) => "\n{@teller_and_order(teller)}"
    :pointing(pointing) => "\n{day_so_far(@names, pointing.board)}"
    :ranking(_) | :writing(_) | :picking(_, _) | :over => ""
  }

  reminder = if @game.pending_move(@seat) is some(move) { "\n{@confirmation(move)}" } else { "" }
  "{@week_so_far()}{today}{reminder}"
}

fn day_so_far(names: [Text], board: Board) -> Text {
  seats = List.filled_by(board.dealt.size, seat => seat)
  deal = "Dealt today: {holdings(names, seats, "has", board.dealt)}."
  if board.rounds_played == 0 { return deal }
  settled = seats.filter(seat => not board.in_play.has(seat))
  "{deal}\nSettled: {holdings(names, settled, "does", board.held)}.\n{still_in_play(names, board)}"
}

// The day, and this housemate's own ranking and total.
fn View.week_so_far(self) -> Text {
  if @game.phase is :ranking(_) { return "The chores are being ranked." }
  """
    It's {day_names[@game.days.size]}, and your misery so far is {@game.total_misery(@seat)}.
    {own_move(:rank(@ranking()))}
    """
}

// Shows what this housemate needs to know for their move, and asks for it.
pub fn View.prompt(self) -> Text {
  // Asked out of turn, it would show which chores are left.
  proved require 0 <= @seat < @game.size and @game.is_waiting_for(@seat)

  match @game.phase {
    :ranking(_) => """
      The chores: {Chore.all.map(chore => chore.name).join(", ")}.
      > Rank them in secret, least hated first. Initials will do, as in: rank c s l d v i b t
      """
    :writing(teller) => """
      {drawing(@flap_labels(teller))}
      Left to write, with your misery: {with_misery(teller.unwritten_chores(), @ranking())}.
      > Your turn: write CHORE FLAP. The blank flaps are {numbers(teller.blank_flaps())}.
      """
    :picking(teller, _) => """
      {@teller_and_order(teller)}
      Each count steps once per letter, then NUMBER more, going on from where the last one ended.
      > In secret: pick WORD NUMBER, with a number from 1 to 8. To check a count, try WORD NUMBER.
      """
    :pointing(pointing) => pointing_prompt(pointing.board, @seat, @ranking())
    :over => "The week is over."
  }
}

fn View.teller_and_order(self, teller: Teller) -> Text {
  "{drawing(@flap_labels(teller))}\n{@counting_sentence()}"
}

fn View.ranking(self) -> read Ranking { @game.rankings[@seat] }

fn pointing_prompt(board: Board, seat: Int, ranking: Ranking) -> Text {
  own = board.held[seat]
  better = board.chores_in_play().filter(chore => ranking.misery(chore) < ranking.misery(own))
  nobody = if board.rounds_played == 0 { "Nobody" } else { "Nobody in play" }
  wishes = if better.is_empty() {
    "{nobody} has a chore that you'd rather do."
  } else {
    "You'd rather have: {with_misery(better, ranking)}."
  }

  """
    You have {own.name}, for {ranking.misery(own)} misery. {wishes}
    > In secret: point CHORE. You may give several, best first. To keep yours, point {own.name}.
    """
}

// The teller from above, with its flaps running clockwise.
fn drawing(labels: [Text]) -> Text {
  width = labels.map(label => label.char_count()).max() else panic("there are flaps")
  [a, b, c, d, e, f, g, h] = labels.map(label => label.pad_end(width)) else panic("there are eight")
  edge = "-".repeat(width + 2)
  rows = [
    "/{edge}+{edge}+{edge}\\",
    "| {a} | {b} | {c} |",
    "| {h} |{"*".repeat(width + 2)}| {d} |",
    "| {g} | {f} | {e} |",
    "\\{edge}+{edge}+{edge}/",
  ]
  rows.map(row => "    {row}").join("\n")
}

fn View.flap_labels(self, teller: Teller) -> List<Text> {
  List.filled_by(8, i => flap_label(@names, i + 1, @seen_flap(teller, i + 1)))
}

fn flap_label(names: [Text], flap: Int, seen: SeenFlap) -> Text {
  match seen {
    :blank => "{flap}"
    :own(chore) => "{flap} {chore.name}"
    :written_by(writer) => "{flap} ({names[writer]})"
  }
}
