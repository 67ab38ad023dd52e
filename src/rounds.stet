// A day's pointing, which goes in rounds until at most one housemate is still in play. Housemates
// are named by their seats.
part round_rules

import ./chores { Chore, Ranking }
import ./refusal { Refusal }
import ./swaps { leads_back, Market }

// All that the whole house knows of the day's pointing. `in_play` has the seats that aren't
// settled, in order.
pub type Board {
  pub readonly dealt: List<Chore>,
  pub readonly held: List<Chore>,
  pub readonly in_play: List<Int>,
  pub readonly rounds_played: Int,
}
  // Each chore that was dealt has exactly one owner.
  claim @held.size == @dealt.size
  claim @dealt.all_distinct(chore => chore) and @held.all_distinct(chore => chore)
  claim every chore in @dealt { @held.has(chore) }
  // Those in play still have what they were dealt.
  claim every seat in @in_play { 0 <= seat < @dealt.size and @held[seat] == @dealt[seat] }
  claim @in_play.all_distinct(seat => seat)
  // Every round settles somebody.
  claim 0 <= @rounds_played <= @dealt.size - @in_play.size

pub fn Board.chores_in_play(self) -> List<Chore> {
  claim every chore: Chore { result.has(chore) == is_in_play(self, chore) }

  @in_play.map(seat => @held[seat])
}

// One who is left alone keeps their chore without pointing.
pub fn Board.is_final(self) -> Bool { @in_play.size < 2 }

// Why this seat may not give this list. It's given nobody else's secrets, so it can't show them.
pub fn Board.fault_in(self, list: [Chore], seat: Int, ranking: Ranking) -> Refusal? {
  claim (result is none) == may_list(self, seat, ranking, list)

  if not @in_play.has(seat) { return :settled }
  if list.is_empty() { return :point_usage }

  own = @dealt[seat]
  chores = @chores_in_play()
  for at, chore in list {
    if not @dealt.has(chore) { return :not_dealt }
    if not chores.has(chore) { return :out_of_play }
    if ranking.misery(chore) > ranking.misery(own) { return :ranked_worse }
    if list[..at].has(chore) { return :listed_twice }
    if list[..at].has(own) { return :own_not_last }
  }

  none
}

// A round that has been played. In its market, those who were already settled point at themselves.
pub data Round { before: Board, market: Market, after: Board }

// `lists` has the last list that each seat gave today, including any chores that have left play.
pub type Pointing {
  pub readonly rankings: List<Ranking>,
  pub readonly board: Board,
  pub readonly lists: List<List<Chore>>,
}
  claim @rankings.size == @lists.size == @board.dealt.size
  // Nobody holds a chore that they ranked worse than the one that they were dealt, or has listed
  // one.
  claim every seat, ranking in @rankings {
    ranking.misery(@board.held[seat]) <= ranking.misery(@board.dealt[seat])
  }
  claim every seat, ranking in @rankings {
    every chore in @lists[seat] { ranking.misery(chore) <= ranking.misery(@board.dealt[seat]) }
  }

pub fn Pointing.new(rankings: [Ranking], dealt: [Chore]) -> Pointing {
  require rankings.size == dealt.size
  proved require dealt.all_distinct(chore => chore)
  claim result.rankings == rankings and result.board.dealt == dealt and is_unplayed(result)
  claim if dealt.size >= 2 { is_waiting(result) }

  in_play = List.filled_by(dealt.size, seat => seat)
  board = Board { dealt, held: dealt, in_play, rounds_played: 0 }
  Pointing { rankings, board, lists: List.filled(dealt.size, List<Chore>()) }
}

// What's left of this seat's list. Someone who is settled has nothing left.
pub fn Pointing.choices(self, seat: Int) -> List<Chore> {
  claim result
    == if @board.in_play.has(seat) {
      @lists[seat].filter(chore => is_in_play(@board, chore))
    } else {
      []
    }

  claim result.first()
    == if @board.in_play.has(seat) { first_choice(@board, @lists, seat) } else { none }

  if not @board.in_play.has(seat) { return [] }
  chores = @board.chores_in_play()
  @lists[seat].filter(chore => chores.has(chore))
}

pub fn Pointing.is_asking(self, seat: Int) -> Bool {
  claim result == needs_asking(@board, @lists, seat)

  @board.in_play.has(seat) and @choices(seat).is_empty()
}

// Replaces this seat's list.
pub fn Pointing.point(edit self, seat: Int, list: [Chore]) fails Refusal {
  require 0 <= seat < @lists.size
  claim succeeds == may_list(old @board, seat, (old @rankings)[seat], list)
  claim @lists == if succeeds { (old @lists).with_item_at(seat, list) } else { old @lists }
  claim @board == old @board and @rankings == old @rankings

  if @board.fault_in(list, seat, @rankings[seat]) is some(refusal) { fail refusal }
  @lists[seat] = list
}

// Plays rounds until the day is over or somebody needs asking, which may be none at all.
pub fn Pointing.play_rounds(edit self) -> List<Round> {
  claim terminates
  claim @lists == old @lists and @rankings == old @rankings and @board.dealt == old @board.dealt
  claim is_played_out(@lists, old @board, result, @board)
  claim @board.in_play.size < 2 or is_waiting(self)

  var played = List<Round>()
  while @is_ready() {
    // Each round starts from the board that the last one left, and settles somebody.
    invariant is_played_out(@lists, old @board, played, @board)
    decreases @board.in_play.size

    played.push(@play_round())
  }

  played
}

fn Pointing.is_ready(self) -> Bool {
  not @board.is_final() and not @board.in_play.any(seat => @is_asking(seat))
}

fn Pointing.play_round(edit self) -> Round {
  proved require @board.in_play.size >= 2, not is_waiting(self)
  claim @lists == old @lists and @rankings == old @rankings
  claim result.before == old @board and result.after == @board and is_round(@lists, result)
  claim @board.in_play.size < (old @board).in_play.size

  before = copy @board
  market = Market(before.held, List.filled_by(before.held.size, seat => @pointed_at_by(seat)))
  proof swaps.some_circle_closes(market.wants, before.in_play)
  @board = Board {
    dealt: before.dealt,
    held: market.settle(),
    in_play: before.in_play.filter(seat => not swaps.is_in_circle(market.wants, seat)),
    rounds_played: before.rounds_played + 1,
  }

  Round { before, market, after: @board }
}

fn Pointing.pointed_at_by(self, seat: Int) -> Int {
  proved require 0 <= seat < @board.dealt.size, not needs_asking(@board, @lists, seat)
  claim if @board.in_play.has(seat) {
    @board.in_play.has(result) and first_choice(@board, @lists, seat) == @board.held[result]
  } else {
    result == seat
  }

  if not @board.in_play.has(seat) { return seat }
  @board.held.find(@choices(seat)[0]) else panic("a chore in play has an owner")
}
