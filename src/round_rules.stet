// What a day's pointing has to do, for the claims in rounds.stet and game.stet, and the proof that
// it misses no circle. None of this runs.
part of rounds

// Everyone is in play with the chore that they were dealt, and nobody has a list.
pub spec fn is_unplayed(pointing: Pointing) -> Bool {
  board = pointing.board
  board.held == board.dealt
    and board.rounds_played == 0
    and (every seat in 0..board.dealt.size { board.in_play.has(seat) })
    and every list in pointing.lists { list.is_empty() }
}

pub spec fn is_in_play(board: Board, chore: Chore) -> Bool {
  any seat in board.in_play { board.held[seat] == chore }
}

pub spec fn may_list(board: Board, seat: Int, ranking: Ranking, list: [Chore]) -> Bool {
  if not board.in_play.has(seat) or list.is_empty() { return false }
  own = board.dealt[seat]
  list.all_distinct(chore => chore) and every at, chore in list {
    is_in_play(board, chore)
      and ranking.misery(chore) <= ranking.misery(own)
      and (chore != own or at == list.size - 1)
  }
}

// The first chore on this seat's list that's still in play.
spec fn first_choice(board: Board, lists: [List<Chore>], seat: Int) -> Chore? {
  list = try lists.get(seat)
  list.first_where(chore => is_in_play(board, chore))
}

pub spec fn needs_asking(board: Board, lists: [List<Chore>], seat: Int) -> Bool {
  board.in_play.has(seat) and first_choice(board, lists, seat) is none
}

// There's a round to come, and it can't be played yet.
pub spec fn is_waiting(pointing: Pointing) -> Bool {
  board = pointing.board
  board.in_play.size >= 2
    and any seat in board.in_play { needs_asking(board, pointing.lists, seat) }
}

// Two or more are in play, and each points at their first choice. Those whose pointing leads back
// to them get that chore and are settled. Nothing changes for the others.
spec fn is_round(lists: [List<Chore>], round: Round) -> Bool {
  Round { before, market, after } = round
  before.in_play.size >= 2
    and market.held == before.held
    and after.dealt == before.dealt
    and after.rounds_played == before.rounds_played + 1
    and every seat, wanted in market.wants {
      is_closed = leads_back(market.wants, seat)
      points_right = if before.in_play.has(seat) {
        first_choice(before, lists, seat) == before.held[wanted]
      } else {
        wanted == seat
      }

      points_right
        and after.held[seat] == before.held[if is_closed { wanted } else { seat }]
        and after.in_play.has(seat) == (before.in_play.has(seat) and not is_closed)
    }
}

// True if these rounds, one after another, lead from `start` to `end`.
pub spec fn is_played_out(lists: [List<Chore>], start: Board, played: [Round], end: Board) -> Bool {
  (every i, round in played {
    is_round(lists, round) and round.before == if i == 0 { start } else { played[i - 1].after }
  }) and end == if played.is_empty() { start } else { played[played.size - 1].after }
}

// Whatever lists are given, in whatever order: if everyone pointed at their best chore in play in
// every round, then somebody in any group has done at least as well as any of its dealt chores.
// So the group couldn't all have done better by swapping among themselves.
pub fn no_group_does_better(
  take day: Pointing,
  lists: [(Int, List<Chore>)],
  group: [Int],
) -> ProofOnly<Bool> fails nothing {
  proved require is_unplayed(day), not group.is_empty()
  proved require every seat in group { 0 <= seat < day.lists.size }
  claim result

  spec var were_all_best = true
  for (seat, list) in lists {
    invariant if were_all_best { has_no_grievance(day.rankings, day.board, group) }

    spec start = day.board
    day.point(seat, list) catch _ { continue }
    played = day.play_rounds()
    spec were_all_best = were_all_best
      and every round in played { all_point_at_best(day.rankings, round) }
    proof if were_all_best {
      rounds_give_no_grievance(day.rankings, day.lists, start, played, day.board, group)
    }
  }

  proof_only(
    if were_all_best and day.board.in_play.size < 2 {
      any seat in group { envies_nobody(day.rankings, day.board, group, seat) }
    }
  )
}

spec fn all_point_at_best(rankings: [Ranking], round: Round) -> Bool {
  held = round.before.held
  if rankings.size == held.size == round.market.wants.size {
    every seat in round.before.in_play {
      every other in round.before.in_play {
        rankings[seat].misery(held[round.market.wants[seat]]) <= rankings[seat].misery(held[other])
      }
    }
  }
}

// This seat wouldn't rather have anything that was dealt to the group.
spec fn envies_nobody(rankings: [Ranking], board: Board, group: [Int], seat: Int) -> Bool {
  every other in group {
    rankings[seat].misery(board.held[seat]) <= rankings[seat].misery(board.dealt[other])
  }
}

// The first of a group to be settled had all of its chores to choose from.
spec fn has_no_grievance(rankings: [Ranking], board: Board, group: [Int]) -> Bool {
  (every seat in group { board.in_play.has(seat) }) or any seat in group {
    not board.in_play.has(seat) and envies_nobody(rankings, board, group, seat)
  }
}

proof fn rounds_give_no_grievance(
  rankings: [Ranking],
  lists: [List<Chore>],
  start: Board,
  played: [Round],
  end: Board,
  group: [Int],
) {
  require rankings.size == start.dealt.size, every seat in group { 0 <= seat < rankings.size }
  require is_played_out(lists, start, played, end)
  require every round in played { all_point_at_best(rankings, round) }
  require has_no_grievance(rankings, start, group)
  decreases played.size
  claim end.dealt == start.dealt and has_no_grievance(rankings, end, group)

  if played.last() is some(last) {
    rounds_give_no_grievance(rankings, lists, start, played[..played.size - 1], last.before, group)
  }
}
