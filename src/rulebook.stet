// What each step of a game has to do, for the claims in game.stet. None of this runs.
part of game

// On the first day, seat 0 writes first. Each day begins one seat further on.
pub spec fn writer_at(game: Game, turn: Int) -> Int { (game.days.size + turn) % game.size }

// Counting goes in the opposite order to the first round of writing.
spec fn counted_at(game: Game, turn: Int) -> Int { writer_at(game, game.size - 1 - turn) }

// It's this seat's turn to write, or it has yet to make the phase's secret move.
spec fn owes_move(game: Game, seat: Int) -> Bool {
  match game.phase {
    :ranking(rankings) => 0 <= seat < rankings.size and rankings[seat] is none
    :writing(teller) => seat == writer_at(game, teller.writings.size)
    :picking(_, picks) => 0 <= seat < picks.size and picks[seat] is none
    :pointing(pointing) => rounds.needs_asking(pointing.board, pointing.lists, seat)
    :over => false
  }
}

spec fn is_settled(game: Game, seat: Int) -> Bool {
  game.phase is :pointing(pointing) and not pointing.board.in_play.has(seat)
}

pub spec fn is_allowed(game: Game, seat: Int, move: Move) -> Bool {
  match move {
    :rank(_) => game.phase is :ranking(_)
    :write(writing) => game.phase is :writing(teller)
      and seat == writer_at(game, teller.writings.size)
      and every other in teller.writings {
        other.flap != writing.flap and other.chore != writing.chore
      }
    :pick(_) => game.phase is :picking(_, _)
    :point(list) => game.phase is :pointing(pointing)
      and 0 <= seat < game.size
      and rounds.may_list(pointing.board, seat, game.rankings[seat], list)
  }
}

// True if this move takes the game from `before` to `after`, and `events` tell what came of it.
spec fn is_outcome(before: Game, seat: Int, move: Move, after: Game, events: [Event]) -> Bool {
  match move {
    :rank(ranking) => is_ranked(before, seat, ranking, after, events)
    :write(writing) => is_written(before, writing, after, events)
    :pick(pick) => is_picked(before, seat, pick, after, events)
    :point(list) => is_pointed(before, seat, list, after, events)
  }
}

// When the last ranking is in, each seat's latest is the one that it's judged by all week.
spec fn is_ranked(before: Game, seat: Int, ranking: Ranking, after: Game, events: [Event]) -> Bool {
  :ranking(earlier) = before.phase else return false
  if not 0 <= seat < earlier.size or not after.days.is_empty() { return false }
  rankings = earlier.with_item_at(seat, ranking)
  if rankings.has(none) {
    return after.phase is :ranking(now) and now == rankings and events.is_empty()
  }

  after.rankings.size == rankings.size
    and (every i, kept in after.rankings { rankings[i] == kept })
    and events is [event]
    and is_morning(after, event)
}

// After the seventh writing comes the eighth, which a Teller's claims leave no choice about.
spec fn is_written(before: Game, writing: Writing, after: Game, events: [Event]) -> Bool {
  :writing(earlier) = before.phase else return false
  if after.rankings != before.rankings or after.days != before.days { return false }
  writings = earlier.writings + [writing]
  if writings.size < 7 {
    return after.phase is :writing(teller) and teller.writings == writings and events.is_empty()
  }

  :picking(teller, picks) = after.phase else return false
  [:moved(writer, :write(last))] = events else return false
  teller.writings == writings + [last]
    and writer == writer_at(after, 7)
    and every pick in picks { pick is none }
}

spec fn is_picked(before: Game, seat: Int, pick: Pick, after: Game, events: [Event]) -> Bool {
  :picking(teller, earlier) = before.phase else return false
  if not 0 <= seat < earlier.size { return false }
  if after.rankings != before.rankings or after.days != before.days { return false }
  picks = earlier.with_item_at(seat, pick)
  if not picks.has(none) { return is_deal(after, teller, picks, events) }

  after.phase is :picking(same, now) and same == teller and now == picks and events.is_empty()
}

// Each seat is counted with its own pick, and holds the chore that its count opened. The events
// show those counts, and nobody has pointed yet.
spec fn is_deal(after: Game, teller: Teller, picks: [Pick?], events: [Event]) -> Bool {
  :pointing(pointing) = after.phase else return false
  openings = events.filter_map(event => opening_in(event))
  if events.size != after.size or openings.size != after.size or picks.size != after.size {
    return false
  }

  is_counted_out(teller, after.days.size + 1, openings)
    and (every turn, opening in openings {
      events[turn] == :dealt(counted_at(after, turn), opening)
    })
    and (every seat, chore in pointing.board.dealt {
      any turn in 0..after.size {
        counted_at(after, turn) == seat
          and openings[turn].pick == picks[seat]
          and openings[turn].found.chore == chore
      }
    })
    and rounds.is_unplayed(pointing)
}

spec fn opening_in(event: Event) -> Opening? {
  if event is :dealt(_, opening) { opening } else { none }
}

// Only this seat's list changes. Then rounds are played until somebody needs asking or the day
// ends.
spec fn is_pointed(before: Game, seat: Int, list: [Chore], after: Game, events: [Event]) -> Bool {
  :pointing(earlier) = before.phase else return false
  if not 0 <= seat < earlier.lists.size or after.rankings != before.rankings { return false }
  lists = earlier.lists.with_item_at(seat, list)
  if after.phase is :pointing(now) {
    if now.lists != lists or after.days != before.days { return false }
    if events.is_empty() { return now.board == earlier.board }
    [:rounds_played(played)] = events else return false
    return not played.is_empty() and rounds.is_played_out(lists, earlier.board, played, now.board)
  }

  [:rounds_played(played), :day_ended(board), ..] = events else return false
  rounds.is_played_out(lists, earlier.board, played, board)
    and board.in_play.size < 2
    and is_evening(before, board, after, events[1..])
}

// The day that's recorded is what's held after the last round, and the earlier days are kept.
spec fn is_evening(before: Game, board: Board, after: Game, events: [Event]) -> Bool {
  [first, second] = events else return false
  after.days == before.days + [board.held]
    and first == :day_ended(board)
    and if after.days.size == 7 { second is :week_ended } else { is_morning(after, second) }
}

spec fn is_morning(after: Game, event: Event) -> Bool {
  after.phase is :writing(teller)
    and teller.writings.is_empty()
    and event is :day_began(day)
    and day == after.days.size
}

// Adds up the place in a seat's own ranking of each chore that it has done, counting from 1.
pub spec fn misery_so_far(game: Game, seat: Int) -> Int {
  ranking = game.rankings.get(seat) else return 0
  game.days.sum(day => place_in(ranking.order, day.get(seat)))
}

spec fn place_in(order: [Chore], chore: Chore?) -> Int {
  1 + (order.find_where(each => each == chore) else 0)
}
