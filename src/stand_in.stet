// The moves that the server makes for a housemate who has quit or been skipped.
import random
import ./chores { Chore, Ranking }
import ./game { Game, is_allowed, Move }
import ./teller { flap_count, Pick, Writing }

// It uses nothing that the housemate couldn't have seen.
pub fn choose_move(game: Game, seat: Int, edit rng: random.Rng) -> Move {
  require 0 <= seat < game.size, game.is_waiting_for(seat)
  claim never panics
  claim is_allowed(game, seat, result)

  match game.phase {
    :ranking(_) => {
      var order = copy Chore.all[..]
      rng.shuffle(edit order)
      :rank(Ranking.of(order) else panic("a shuffle keeps every chore"))
    }
    :writing(teller) => {
      // If the others could predict this chore, they'd learn from it what was written before.
      chore = rng.choice(teller.unwritten_chores()) else panic("a chore is left")
      :write(Writing { flap: teller.blank_flaps()[0], chore })
    }
    :picking(_, _) => :pick(Pick { word: "absent", number: rng.between(1, flap_count) })
    :pointing(market, _) => {
      best = market.dealt.min_by(chore => market.rankings[seat].misery(chore))
      :point(best else panic("everyone has been dealt a chore"))
    }
    :over => panic("a finished game waits for nobody")
  }
}
