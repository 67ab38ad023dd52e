// What a day's pointing has to do, for the claims in rounds.stet and game.stet. None of this runs.
part of rounds

// Everyone is in play with the chore that they were dealt, and nobody has a list.
pub spec fn is_unplayed(pointing: Pointing) -> Bool {
  board = pointing.board
  board.held == board.dealt
    and board.rounds_played == 0
    and (every seat in 0..board.dealt.size { board.in_play.has(seat) })
    and every list in pointing.lists { list.is_empty() }
}

pub spec fn is_in_play(board: Board, chore: Chore) -> Bool {
  any seat in board.in_play { board.held[seat] == chore }
}

pub spec fn may_list(board: Board, seat: Int, ranking: Ranking, list: [Chore]) -> Bool {
  if not board.in_play.has(seat) or list.is_empty() { return false }
  own = board.dealt[seat]
  list.all_distinct(chore => chore) and every at, chore in list {
    is_in_play(board, chore)
      and ranking.misery(chore) <= ranking.misery(own)
      and (chore != own or at == list.size - 1)
  }
}

// The first chore on this seat's list that's still in play.
spec fn first_choice(board: Board, lists: [List<Chore>], seat: Int) -> Chore? {
  list = try lists.get(seat)
  list.first_where(chore => is_in_play(board, chore))
}

pub spec fn needs_asking(board: Board, lists: [List<Chore>], seat: Int) -> Bool {
  board.in_play.has(seat) and first_choice(board, lists, seat) is none
}

// There's a round to come, and it can't be played yet.
pub spec fn is_waiting(pointing: Pointing) -> Bool {
  board = pointing.board
  board.in_play.size >= 2
    and any seat in board.in_play { needs_asking(board, pointing.lists, seat) }
}

// Two or more are in play, and each points at their first choice. Those whose pointing leads back
// to them get that chore and are settled. Nothing changes for the others.
spec fn is_round(lists: [List<Chore>], round: Round) -> Bool {
  Round { before, market, after } = round
  before.in_play.size >= 2
    and market.held == before.held
    and after.dealt == before.dealt
    and after.rounds_played == before.rounds_played + 1
    and every seat, wanted in market.wants {
      is_closed = leads_back(market.wants, seat)
      points_right = if before.in_play.has(seat) {
        first_choice(before, lists, seat) == before.held[wanted]
      } else {
        wanted == seat
      }

      points_right
        and after.held[seat] == before.held[if is_closed { wanted } else { seat }]
        and after.in_play.has(seat) == (before.in_play.has(seat) and not is_closed)
    }
}

// True if these rounds, one after another, lead from `start` to `end`.
pub spec fn is_played_out(lists: [List<Chore>], start: Board, played: [Round], end: Board) -> Bool {
  (every i, round in played {
    is_round(lists, round) and round.before == if i == 0 { start } else { played[i - 1].after }
  }) and end == if played.is_empty() { start } else { played[played.size - 1].after }
}
