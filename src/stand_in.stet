// The moves that the server makes for a housemate who has quit or been skipped.
import random
import ./chores { Chore, Ranking }
import ./game { Game, is_allowed, Move }
import ./narration { look_alike }
import ./teller { flap_count, Pick, Writing }

// It uses nothing that the housemate couldn't have seen.
pub fn choose_move(game: Game, seat: Int, edit rng: random.Rng) -> Move {
  proved require 0 <= seat < game.size, game.is_waiting_for(seat)
  claim never panics
  claim is_allowed(game, seat, result)

  // It points at the housemate's best chore in play, and gives no next choices.
  claim if game.phase is :pointing(pointing) {
    result is :point([chosen]) and every owner in pointing.board.in_play {
      game.rankings[seat].misery(chosen) <= game.rankings[seat].misery(pointing.board.held[owner])
    }
  }

  match game.phase {
    :ranking(_) => {
      var order = copy Chore.all[..]
      rng.shuffle(edit order)
      :rank(Ranking.of(order) else panic("a shuffle keeps every chore"))
    }
    :writing(teller) => {
      // If the others could predict this chore, they'd learn from it what was written before.
      chore = rng.choice(teller.unwritten_chores()) else panic("a chore is left")
      :write(Writing { flap: teller.blank_flaps()[0], chore })
    }
    :picking(_, _) => :pick(Pick { word: "absent", number: rng.between(1, flap_count) })
    :pointing(pointing) => {
      best = pointing.board.chores_in_play().min_by(chore => pointing.rankings[seat].misery(chore))
      :point([best else panic("their own chore is in play")])
    }
    :over => panic("a finished game waits for nobody")
  }
}

// With the same luck, a stand-in makes the same move whatever the others' secrets are.
pub fn move_keeps_secrets(a: Game, b: Game, seat: Int, rng: random.Rng) -> Bool {
  proved require look_alike(a, b, seat) and a.is_waiting_for(seat)
  claim result

  proof narration.same_are_left(a, b, seat)
  var first = copy rng, second = copy rng
  choose_move(a, seat, edit first) == choose_move(b, seat, edit second)
}
