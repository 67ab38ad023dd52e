// One week's game: whose move it is, what each move does, and who wins. Housemates are named by
// their seats. Nothing here is random, so the same moves always make the same week.
import ./chores { Chore, Ranking }
import ./refusal { Refusal }
import ./swaps { Market }
import ./teller { flap_count, Opening, Pick, Teller, Writing }

pub const min_housemates = 3
pub const max_housemates = 8
pub const days_in_week = 7

pub type HouseSize = Int where min_housemates <= it <= max_housemates

pub type Move = rank(Ranking) | write(Writing) | pick(Pick) | point(Chore)

// Writing goes by turns. In the other phases everyone moves in secret, and may change their move
// until the last one is in.
pub type Phase =
  | ranking(rankings: List<Ranking?>)
  | writing(teller: Teller)
  | picking(teller: Teller, picks: List<Pick?>)
  | pointing(market: Market, has_pointed: List<Bool>)
  | over

pub type Event =
  | moved(seat: Int, move: Move)
  | day_began(day: Int)
  | dealt(seat: Int, opening: Opening)
  | day_ended(market: Market)
  | week_ended

// `days` has a list for each finished day, of the chore that each seat did.
pub type Game {
  pub readonly size: HouseSize,
  pub readonly phase: Phase,
  pub readonly rankings: List<Ranking> = [],
  pub readonly days: List<List<Chore>> = [],
}
  claim every day in @days { day.size == @size and day.all_distinct(chore => chore) }
  // Swaps are judged by the same rankings that misery is scored by.
  claim if @phase is :pointing(market, _) { market.rankings == @rankings }

pub fn Game.new(size: HouseSize) -> Game { Game { size, phase: :ranking(List.filled(size, none)) } }

// The first writer is one seat further on each day.
pub fn Game.writer(self, turn: Int) -> Int { (@days.size + turn) % @size }

// Counting goes the other way round, so the first to write is the last to be counted. That order is
// its own inverse: this gives both a turn's seat and a seat's turn.
fn Game.counting_order(self, at: Int) -> Int { (@days.size + @size - 1 - at) % @size }

pub fn Game.counting_seats(self) -> List<Int> {
  List.filled_by(@size, turn => @counting_order(turn))
}

// Monday's count begins at flap 1, Tuesday's at flap 2, and so on.
pub fn Game.first_flap(self) -> Int { @days.size + 1 }

pub fn Game.is_waiting_for(self, seat: Int) -> Bool {
  match @phase {
    :ranking(rankings) => rankings[seat] is none
    :writing(teller) => seat == @writer(teller.writings.size)
    :picking(_, picks) => picks[seat] is none
    :pointing(_, has_pointed) => not has_pointed[seat]
    :over => false
  }
}

// Makes a move, and returns all that came of it.
pub fn Game.play(edit self, seat: Int, move: Move) -> List<Event> fails Refusal {
  require 0 <= seat < @size

  is_awaited = @is_waiting_for(seat)
  match move {
    :rank(ranking) => {
      :ranking(rankings) = edit @phase else fail Refusal.wrong_phase
      rankings[seat] = ranking
    }
    :write(writing) => {
      :writing(teller) = edit @phase else fail Refusal.wrong_phase
      if not is_awaited { fail Refusal.not_your_turn }
      teller.write(writing)
    }
    :pick(pick) => {
      :picking(_, picks) = edit @phase else fail Refusal.wrong_phase
      picks[seat] = pick
    }
    :point(chore) => {
      :pointing(market, has_pointed) = edit @phase else fail Refusal.wrong_phase
      market.point(seat, chore)
      has_pointed[seat] = true
    }
  }

  [Event.moved(seat, move)] + @advance()
}

// Goes on to the next phase if this one is complete.
fn Game.advance(edit self) -> List<Event> {
  match copy @phase {
    :ranking(rankings) if not rankings.has(none) => {
      @rankings = rankings.filter_map(ranking => ranking)
      [@begin_day()]
    }
    :writing(teller) if teller.writings.size == flap_count - 1 => @write_last(teller)
    :picking(teller, picks) if not picks.has(none) => @deal(teller, picks.filter_map(pick => pick))
    :pointing(market, has_pointed) if not has_pointed.has(false) => @end_day(market)
    else => []
  }
}

fn Game.begin_day(edit self) -> Event {
  @phase = :writing(Teller())
  :day_began(@days.size)
}

// One chore and one flap are left, so the last writer isn't asked.
fn Game.write_last(edit self, take teller: Teller) -> List<Event> {
  writing = first_free_writing(teller)
  teller.write(writing)
  @phase = :picking(teller, List.filled(@size, none))
  [:moved(@writer(flap_count - 1), :write(writing))]
}

pub fn first_free_writing(teller: Teller) -> Writing {
  Writing { flap: teller.blank_flaps()[0], chore: teller.unwritten_chores()[0] }
}

fn Game.deal(edit self, teller: Teller, picks: [Pick]) -> List<Event> {
  seats = @counting_seats()
  openings = teller.deal(@first_flap(), seats.map(seat => picks[seat]))
  dealt = seats.map(turn => openings[turn].found.chore)
  @phase = :pointing(Market(@rankings, dealt), List.filled(@size, false))
  List.filled_by(@size, turn => Event.dealt(seats[turn], openings[turn]))
}

fn Game.end_day(edit self, market: Market) -> List<Event> {
  require market.dealt.size == @size

  @days.push(market.settle())
  if @days.size < days_in_week { return [:day_ended(market), @begin_day()] }
  @phase = :over
  [:day_ended(market), :week_ended]
}

pub fn Game.total_misery(self, seat: Int) -> Int {
  @days.sum(day => @rankings[seat].misery(day[seat]))
}

// Those who tie for the lowest total share the win.
pub fn Game.winners(self) -> List<Int> {
  lowest_seats(List.filled_by(@size, seat => @total_misery(seat)))
}

fn lowest_seats(totals: [Int]) -> List<Int> {
  claim every seat, total in totals {
    result.has(seat) == every other in totals { total <= other }
  }

  claim every seat in result { 0 <= seat < totals.size }

  List.filled_by(totals.size, seat => seat).filter(seat => totals.min() == totals[seat])
}
