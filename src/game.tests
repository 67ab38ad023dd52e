import random
import ./chores { ranking_of }

// Seat 1 hates what the others love. It's Monday, and nothing has been written.
fn ranked_game() -> Game {
  var game = Game(3)
  for seat in 0..3 {
    _ = game.play(seat, :rank(ranking_of(if seat == 1 { Chore.all.reversed() } else { Chore.all })))
  }

  game
}

test "a day goes from writing to the deal, the swaps and the next morning" {
  var game = ranked_game()
  for turn in 0..7 {
    _ = game.play(turn % 3, :write(Writing { flap: turn + 1, chore: Chore.all[turn] }))
  }

  // Seat 2 is counted first, to flap 4. Then seat 1 goes on to flap 1, and seat 0 to flap 8.
  _ = game.play(0, :pick(Pick { word: "blue", number: 2 }))
  _ = game.play(1, :pick(Pick { word: "oops", number: 8 }))
  _ = game.play(1, :pick(Pick { word: "pink", number: 1 }))
  _ = game.play(2, :pick(Pick { word: "red", number: 1 }))
  expect game.phase is :pointing(pointing) and pointing.board.dealt == [:vacuuming, :bins, :ironing]

  _ = game.play(0, :point([:bins]))
  _ = game.play(2, :point([:bins]))
  expect game.play(1, :point([:vacuuming]))
    is [:moved(1, _), :rounds_played([_]), :day_ended(_), :day_began(1)]
  expect game.days == [[:bins, :vacuuming, :ironing]]
  expect [0, 1, 2].map(seat => game.total_misery(seat)) == [1, 1, 4]
  expect game.winners() == [0, 1]
  expect game.is_waiting_for(1) and game.counting_seats() == [0, 2, 1] and game.first_flap() == 2
}

test "a move out of turn or out of phase changes nothing" {
  var game = ranked_game()
  expect game.play(1, :write(Writing { flap: 1, chore: :bins })) fails :not_your_turn
  expect game.play(0, :rank(ranking_of(Chore.all))) fails :wrong_phase
  expect game.play(0, :pick(Pick { word: "red", number: 1 })) fails :wrong_phase
  expect game.play(0, :point([:bins])) fails :wrong_phase
  expect game == ranked_game()
}

// This may be any move of the current phase, including one that's against the rules.
fn random_move(game: Game, edit rng: random.Rng) -> Move {
  var order = copy Chore.all[..]
  rng.shuffle(edit order)
  match game.phase {
    :ranking(_) => :rank(ranking_of(order))
    :writing(_) => :write(Writing { flap: rng.between(1, 8), chore: order[0] })
    :picking(_, _) => :pick(Pick { word: "x".repeat(rng.between(1, 9)), number: rng.between(1, 8) })
    :pointing(_) | :over => :point(order[..rng.between(1, 3)])
  }
}

// The test keeps its own books from the events, as someone who watched the game would.
test "any week has seven fair days, and the least miserable win" (size: HouseSize, seed: Int) {
  var game = Game(size), rng = random.new(seed), days = 0, totals = List.filled(size, 0)
  var orders = Map<Int, List<Chore>>(), picks = Map<Int, Pick>(), under = Map<Int, Chore>()
  var dealt = Map<Int, Chore>(), lists = Map<Int, List<Chore>>(), pointed = Map<Int, Chore>()
  var stages: List<Stage> = [game.stage()]
  while game.phase is not :over {
    before = copy game
    events = game.play(rng.below(size), random_move(before, edit rng)) catch _ {
      expect game == before
      continue
    }

    // Each writing begins a new stage, but a secret move only does if something comes of it.
    if events is [:moved(_, :rank(_) | :pick(_) | :point(_))] {
      expect game.stage() == before.stage()
    } else {
      expect not stages.has(game.stage())
      stages.push(game.stage())
    }

    for event in events {
      match event {
        :moved(seat, :rank(ranking)) => orders[seat] = ranking.order
        :moved(_, :write(writing)) => under[writing.flap] = writing.chore
        :moved(seat, :pick(pick)) => picks[seat] = pick
        :moved(seat, :point(list)) => lists[seat] = list
        :day_began(day) => expect day == days
        :dealt(seat, opening) => {
          expect opening.pick == picks[seat] and opening.found.chore == under[opening.found.flap]
          dealt[seat] = opening.found.chore
        }
        :rounds_played(played) => {
          for round in played {
            for seat in round.before.in_play {
              pointed[seat] = round.market.held[round.market.wants[seat]]
              expect lists[seat].first_where(chore => round.before.chores_in_play().has(chore))
                == pointed[seat]
            }
          }
        }
        :day_ended(_) => {
          expect game.days[days].size == size and Set.of(game.days[days]) == Set.of(dealt.values())
          for seat, chore in game.days[days] {
            expect chore == dealt[seat] or chore == pointed[seat]
            place = orders[seat].find(chore) else panic("it's ranked")
            expect not orders[seat][..place].has(dealt[seat])
            totals[seat] += place + 1
          }

          lists.clear()
          days += 1
        }
        :week_ended => expect days == 7
      }
    }
  }

  expect days == 7
  for seat, total in totals {
    expect game.total_misery(seat) == total
    expect game.winners().has(seat) == totals.all(other => total <= other)
  }
}
