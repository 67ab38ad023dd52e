// A day's pointing, which goes in rounds until at most one housemate is still in play. Housemates
// are named by their seats.
part round_rules

import ./chores { Chore, Ranking }
import ./refusal { Refusal }
import ./swaps { leads_back, Market }

// All that the whole house knows of the day's pointing. `in_play` has the seats that aren't
// settled, in order.
pub type Board {
  pub readonly dealt: List<Chore>,
  pub readonly held: List<Chore>,
  pub readonly in_play: List<Int>,
  pub readonly rounds_played: Int,
}

pub fn Board.chores_in_play(self) -> List<Chore> { @in_play.map(seat => @held[seat]) }

// One who is left alone keeps their chore without pointing.
pub fn Board.is_final(self) -> Bool { @in_play.size < 2 }

// A round that has been played. In its market, those who were already settled point at themselves.
pub data Round { before: Board, market: Market, after: Board }

// `lists` has the last list that each seat gave today, including any chores that have left play.
pub type Pointing {
  pub readonly rankings: List<Ranking>,
  pub readonly board: Board,
  pub readonly lists: List<List<Chore>>,
}

pub fn Pointing.new(rankings: [Ranking], dealt: [Chore]) -> Pointing {
  require rankings.size == dealt.size
  proved require dealt.all_distinct(chore => chore)

  in_play = List.filled_by(dealt.size, seat => seat)
  board = Board { dealt, held: dealt, in_play, rounds_played: 0 }
  Pointing { rankings, board, lists: List.filled(dealt.size, List<Chore>()) }
}

// What's left of this seat's list. Someone who is settled has nothing left.
pub fn Pointing.choices(self, seat: Int) -> List<Chore> {
  if not @board.in_play.has(seat) { return [] }
  chores = @board.chores_in_play()
  @lists[seat].filter(chore => chores.has(chore))
}

pub fn Pointing.is_asking(self, seat: Int) -> Bool {
  @board.in_play.has(seat) and @choices(seat).is_empty()
}

// Replaces this seat's list.
pub fn Pointing.point(edit self, seat: Int, list: [Chore]) fails Refusal {
  if not @board.in_play.has(seat) { fail Refusal.settled }
  if list.is_empty() { fail Refusal.point_usage }

  own = @board.dealt[seat]
  ranking = @rankings[seat]
  chores = @board.chores_in_play()
  for at, chore in list {
    if not @board.dealt.has(chore) { fail Refusal.not_dealt }
    if not chores.has(chore) { fail Refusal.out_of_play }
    if ranking.misery(chore) > ranking.misery(own) { fail Refusal.ranked_worse }
    if list[..at].has(chore) { fail Refusal.listed_twice }
    if list[..at].has(own) { fail Refusal.own_not_last }
  }

  @lists[seat] = list
}

// Plays rounds until the day is over or somebody needs asking, which may be none at all.
pub fn Pointing.play_rounds(edit self) -> List<Round> {
  var rounds = List<Round>()
  while @is_ready() { rounds.push(@play_round()) }
  rounds
}

fn Pointing.is_ready(self) -> Bool {
  not @board.is_final() and not @board.in_play.any(seat => @is_asking(seat))
}

fn Pointing.play_round(edit self) -> Round {
  before = copy @board
  market = Market(before.held, List.filled_by(before.held.size, seat => @pointed_at_by(seat)))
  @board = Board {
    dealt: before.dealt,
    held: market.settle(),
    in_play: before.in_play.filter(seat => not swaps.is_in_circle(market.wants, seat)),
    rounds_played: before.rounds_played + 1,
  }

  Round { before, market, after: @board }
}

fn Pointing.pointed_at_by(self, seat: Int) -> Int {
  if not @board.in_play.has(seat) { return seat }
  @board.held.find(@choices(seat)[0]) else panic("a chore in play has an owner")
}
