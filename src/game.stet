// One week's game: whose move it is, what each move does, and who wins. Housemates are named by
// their seats. Nothing here is random, so the same moves always make the same week.
part rulebook

import ./chores { Chore, Ranking }
import ./refusal { Refusal }
import ./rounds { Board, Pointing, Round }
import ./teller { Flap, flap_count, Fold, is_counted_out, Opening, Pick, Teller, Writing }

pub const min_housemates = 3
pub const max_housemates = 8
pub const days_in_week = 7

pub type HouseSize = Int where min_housemates <= it <= max_housemates

pub type Move = rank(Ranking) | write(Writing) | pick(Pick) | point(List<Chore>)

// Writing goes by turns. In the other phases everyone moves in secret, and may change their move
// until the last one is in.
pub type Phase =
  | ranking(rankings: List<Ranking?>)
  | writing(teller: Teller)
  | picking(teller: Teller, picks: List<Pick?>)
  | pointing(Pointing)
  | over

// How far a week has got. Each stage asks for new moves, and no stage comes twice.
pub type Stage =
  | ranking
  | writing(day: Int, turn: Int)
  | picking(day: Int)
  | pointing(day: Int, round: Int)
  | over

pub type Event =
  | moved(seat: Int, move: Move)
  | day_began(day: Int)
  | dealt(seat: Int, opening: Opening)
  | rounds_played(List<Round>)
  | day_ended(Board)
  | week_ended

// `days` has a list for each finished day, of the chore that each seat did.
pub type Game {
  pub readonly size: HouseSize,
  pub readonly phase: Phase,
  pub readonly rankings: List<Ranking> = [],
  pub readonly days: List<List<Chore>> = [],
}
  claim every day in @days { day.size == @size and day.all_distinct(chore => chore) }
  // Swaps are judged by the same rankings that misery is scored by.
  claim if @phase is :pointing(pointing) { pointing.rankings == @rankings }
  claim @days.size <= 7 and (@phase is :over) == (@days.size == 7)
  claim if @phase is :ranking(_) { @days.is_empty() } else { @rankings.size == @size }
  // A phase has a place for every seat, and is left as soon as it's complete.
  claim match @phase {
    :ranking(rankings) => rankings.size == @size and rankings.has(none)
    :writing(teller) => teller.writings.size < 7
    :picking(teller, picks) => teller.writings.size == 8 and picks.size == @size and picks.has(none)
    :pointing(pointing) => pointing.board.dealt.size == @size and rounds.is_waiting(pointing)
    :over => true
  }

pub fn Game.new(size: HouseSize) -> Game {
  claim result.size == size
  claim result.phase is :ranking(rankings) and every ranking in rankings { ranking is none }

  Game { size, phase: :ranking(List.filled(size, none)) }
}

pub fn Game.stage(self) -> Stage {
  day = @days.size
  match @phase {
    :ranking(_) => :ranking
    :writing(teller) => :writing(day, teller.writings.size)
    :picking(_, _) => :picking(day)
    :pointing(pointing) => :pointing(day, pointing.board.rounds_played)
    :over => :over
  }
}

// The first writer is one seat further on each day.
pub fn Game.writer(self, turn: Int) -> Int { (@days.size + turn) % @size }

// Counting goes the other way round, so the first to write is the last to be counted. That order is
// its own inverse, so counting_seats gives both a turn's seat and a seat's turn.
fn Game.counted_seat(self, turn: Int) -> Int { (@days.size + @size - 1 - turn) % @size }

pub fn Game.counting_seats(self) -> List<Int> {
  claim result.size == @size
  claim every turn, seat in result { seat == counted_at(self, turn) }
  claim every turn, seat in result { 0 <= seat < @size and result[seat] == turn }

  List.filled_by(@size, turn => @counted_seat(turn))
}

// Monday's count begins at flap 1, Tuesday's at flap 2, and so on.
pub fn Game.first_flap(self) -> Int { @days.size + 1 }

// The flap that this pick would open, for the seat that's counted first. Any other seat's flap
// would give away the picks that are counted before its own, even once they're in.
pub fn Game.foreseen_flap(self, seat: Int, pick: Pick) -> Flap? {
  require @phase is :picking(_, _)
  claim (result is not none) == (seat == counted_at(self, 0))
  claim if result is not none { result == teller.counted_flap(Fold(@days.size + 1), pick) }

  if seat != @counted_seat(0) { return none }
  var fold = Fold(@first_flap())
  fold.open(pick)
}

// Whatever move is made next, a foreseen flap is still foreseen. Or else that move brings on the
// deal, and the flap opens for you if that pick was your last.
pub fn foreseen_flap_opens(game: Game, seat: Int, pick: Pick, mover: Int, move: Move) -> Bool
    fails nothing {
  proved require game.phase is :picking(_, _), 0 <= seat < game.size, 0 <= mover < game.size
  claim result

  flap = game.foreseen_flap(seat, pick) else return true
  var after = copy game
  events = after.play(mover, move) catch _ { return true }
  if after.phase is :picking(_, _) { return after.foreseen_flap(seat, pick) == flap }

  is_last = if mover == seat { move == :pick(pick) } else { game.pending_move(seat) == :pick(pick) }
  if not is_last { return true }
  prove events.get(1) is some(:dealt(owner, opening))
    and owner == seat
    and opening.pick == pick
    and opening.fold.flaps == Fold(game.days.size + 1).flaps
  events.get(1) is some(:dealt(owner, opening)) and owner == seat and opening.found.flap == flap
}

pub fn Game.is_waiting_for(self, seat: Int) -> Bool {
  require 0 <= seat < @size

  match @phase {
    :ranking(rankings) => rankings[seat] is none
    :writing(teller) => seat == @writer(teller.writings.size)
    :picking(_, picks) => picks[seat] is none
    :pointing(pointing) => pointing.is_asking(seat)
    :over => false
  }
}

// The ranking or pick that this seat has made, or what's left of its list. It may still change
// them.
pub fn Game.pending_move(self, seat: Int) -> Move? {
  require 0 <= seat < @size
  claim (result is none)
    == (owes_move(self, seat) or is_settled(self, seat) or @phase is :writing(_) | :over)

  match @phase {
    :ranking(rankings) => :rank(try rankings[seat])
    :picking(_, picks) => :pick(try picks[seat])
    :pointing(pointing) => {
      choices = pointing.choices(seat)
      if choices.is_empty() { none } else { :point(choices) }
    }
    :writing(_) | :over => none
  }
}

// Until the last one is in, your pending move is the last that you made, whatever the others do.
pub fn last_move_is_pending(game: Game, seat: Int, move: Move, other: Int) -> Bool fails nothing {
  proved require 0 <= seat < game.size, 0 <= other < game.size, other != seat
  claim result

  var after = copy game
  events = after.play(seat, move) catch _ { return true }
  if move is :write(_) or events.size > 1 { return true }
  after.pending_move(seat) == move and after.pending_move(other) == game.pending_move(other)
}

pub fn Game.awaited_seats(self) -> List<Int> {
  claim every seat in 0..@size { result.has(seat) == owes_move(self, seat) }
  claim every seat in result { 0 <= seat < @size }

  seats_with(List.filled_by(@size, seat => @is_waiting_for(seat)))
}

fn seats_with(flags: [Bool]) -> List<Int> {
  List.filled_by(flags.size, seat => seat).filter(seat => flags[seat])
}

// A week can't be stuck with nobody to ask, or to skip.
pub proof fn somebody_is_awaited(game: Game) {
  require game.phase is not :over
  claim any seat in 0..game.size { game.is_waiting_for(seat) }

  spec awaited = match game.phase {
    :ranking(rankings) => rankings.find(none) else 0
    :writing(teller) => game.writer(teller.writings.size)
    :picking(_, picks) => picks.find(none) else 0
    :pointing(pointing) =>
      pointing.board.in_play.first_where(seat => pointing.is_asking(seat)) else 0
    :over => 0
  }

  prove game.is_waiting_for(awaited)
}

// Makes a move, and returns all that came of it.
pub fn Game.play(edit self, seat: Int, move: Move) -> List<Event> fails Refusal {
  require 0 <= seat < @size
  claim never panics
  claim terminates
  claim succeeds == is_allowed(old self, seat, move)
  claim if fails { identical(self, old self) }
  claim @size == old @size
  claim if succeeds {
    result.first() == :moved(seat, move) and is_outcome(old self, seat, move, self, result[1..])
  }

  events = match move {
    :rank(ranking) => @rank(seat, ranking)
    :write(writing) => @write(seat, writing)
    :pick(pick) => @pick(seat, pick)
    :point(list) => @point(seat, list)
  }

  [Event.moved(seat, move)] + events
}

fn Game.rank(edit self, seat: Int, ranking: Ranking) -> List<Event> fails Refusal {
  claim if succeeds { is_ranked(old self, seat, ranking, self, result) }

  :ranking(earlier) = @phase else fail Refusal.wrong_phase
  var rankings = copy earlier
  rankings[seat] = ranking
  if rankings.has(none) {
    @phase = :ranking(rankings)
    return []
  }

  @rankings = all_in(rankings)
  [@begin_day()]
}

fn Game.write(edit self, seat: Int, writing: Writing) -> List<Event> fails Refusal {
  claim if succeeds { is_written(old self, writing, self, result) }

  :writing(earlier) = @phase else fail Refusal.wrong_phase
  if not @is_waiting_for(seat) { fail Refusal.not_your_turn }
  var teller = copy earlier
  teller.write(writing)
  if teller.writings.size == flap_count - 1 { return @write_last(teller) }
  @phase = :writing(teller)
  []
}

fn Game.pick(edit self, seat: Int, pick: Pick) -> List<Event> fails Refusal {
  claim if succeeds { is_picked(old self, seat, pick, self, result) }

  :picking(teller, earlier) = copy @phase else fail Refusal.wrong_phase
  var picks = copy earlier
  picks[seat] = pick
  if not picks.has(none) { return @deal(teller, all_in(picks)) }
  @phase = :picking(teller, picks)
  []
}

fn Game.point(edit self, seat: Int, list: [Chore]) -> List<Event> fails Refusal {
  claim if succeeds { is_pointed(old self, seat, list, self, result) }

  :pointing(earlier) = @phase else fail Refusal.wrong_phase
  var pointing = copy earlier
  pointing.point(seat, list)
  played = pointing.play_rounds()
  if pointing.board.is_final() {
    return [Event.rounds_played(played)] + @end_day(pointing.board)
  }

  @phase = :pointing(pointing)
  if played.is_empty() { [] } else { [:rounds_played(played)] }
}

fn all_in<T: Copy>(moves: [T?]) -> List<T> {
  moves.map(move => move else panic("everyone has moved"))
}

fn Game.begin_day(edit self) -> Event {
  proved require @rankings.size == @size, @days.size < 7

  @phase = :writing(Teller())
  :day_began(@days.size)
}

// One chore and one flap are left, so the last writer isn't asked.
fn Game.write_last(edit self, take teller: Teller) -> List<Event> {
  proved require @phase is :writing(_), teller.writings.size == 7

  writing = Writing { flap: teller.blank_flaps()[0], chore: teller.unwritten_chores()[0] }
  teller.write(writing) catch _ { panic("the last flap and chore are free") }
  picks: List<Pick?> = List.filled(@size, none)
  prove picks[0] is none
  @phase = :picking(teller, picks)
  [:moved(@writer(flap_count - 1), :write(writing))]
}

fn Game.deal(edit self, teller: Teller, picks: [Pick]) -> List<Event> {
  proved require @phase is :picking(_, _), picks.size == @size
  claim @size == old @size and @rankings == old @rankings and @days == old @days
  claim is_deal(self, teller, picks.map(pick => some(pick)), result)

  seats = @counting_seats()
  openings = teller.deal(@first_flap(), seats.map(seat => picks[seat]))
  dealt = seats.map(turn => openings[turn].found.chore)
  @phase = :pointing(Pointing(@rankings, dealt))
  List.filled_by(@size, turn => Event.dealt(seats[turn], openings[turn]))
}

fn Game.end_day(edit self, board: Board) -> List<Event> {
  require board.dealt.size == @size
  proved require @phase is :pointing(_)
  claim @size == old @size and @rankings == old @rankings
  claim is_evening(old self, board, self, result)

  @days.push(board.held)
  if @days.size < days_in_week { return [:day_ended(board), @begin_day()] }
  @phase = :over
  [:day_ended(board), :week_ended]
}

pub fn Game.total_misery(self, seat: Int) -> Int {
  claim result == misery_so_far(self, seat)

  @days.sum(day => @rankings[seat].misery(day[seat]))
}

pub fn Game.totals(self) -> List<Int> {
  claim result.size == @size and every seat, total in result { total == misery_so_far(self, seat) }

  List.filled_by(@size, seat => @total_misery(seat))
}

// Those who tie for the lowest total share the win.
pub fn Game.winners(self) -> List<Int> {
  claim every seat in 0..@size {
    result.has(seat)
      == every other in 0..@size { misery_so_far(self, seat) <= misery_so_far(self, other) }
  }

  // Somebody wins, and nobody is named twice or from outside the house.
  claim not result.is_empty() and result.all_distinct(seat => seat)
  claim every seat in result { 0 <= seat < @size }

  lowest_seats(@totals())
}

fn lowest_seats(totals: [Int]) -> List<Int> {
  claim every seat, total in totals {
    result.has(seat) == every other in totals { total <= other }
  }

  claim every seat in result { 0 <= seat < totals.size }

  List.filled_by(totals.size, seat => seat).filter(seat => totals.min() == totals[seat])
}
