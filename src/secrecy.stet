// Says what a housemate may know of a game, and proves that their narration depends on no more.
// None of this runs.
part of narration

// True if two games differ only in what's secret from this seat, or in a move of its own that it
// may still change.
pub spec fn look_alike(a: Game, b: Game, seat: Int) -> Bool {
  if a.size != b.size or not 0 <= seat < a.size or a.days != b.days { return false }
  if a.rankings.get(seat) != b.rankings.get(seat) { return false }
  match a.phase {
    :ranking(x) => b.phase is :ranking(y) and same_are_in(x, y)
    :writing(x) => b.phase is :writing(y)
      and tellers_look_alike(a, x, y, seat)
      // On your own turn, you're shown which chores are left.
      and if writer_at(a, x.writings.size) == seat {
        every chore: Chore { is_on_teller(x, chore) == is_on_teller(y, chore) }
      }
    :picking(x, x_picks) => b.phase is :picking(y, y_picks)
      and tellers_look_alike(a, x, y, seat)
      and same_are_in(x_picks, y_picks)
    // Of the others' lists, you only know who is being asked.
    :pointing(x) => b.phase is :pointing(y) and x.board == y.board and every each in 0..a.size {
      rounds.needs_asking(x.board, x.lists, each) == rounds.needs_asking(y.board, y.lists, each)
    }
    :over => b.phase is :over
      and every each in 0..a.size { misery_so_far(a, each) == misery_so_far(b, each) }
  }
}

// Only `look` and `rejoin` need this too, since they repeat that move.
pub spec fn same_own_move(a: Game, b: Game, seat: Int) -> Bool {
  match (a.phase, b.phase) {
    (:ranking(x), :ranking(y)) => x.get(seat) == y.get(seat)
    (:picking(_, x), :picking(_, y)) => x.get(seat) == y.get(seat)
    (:pointing(x), :pointing(y)) => x.lists.get(seat) == y.lists.get(seat)
    else => true
  }
}

spec fn is_on_teller(teller: Teller, chore: Chore) -> Bool {
  any writing in teller.writings { writing.chore == chore }
}

// You know who has moved, but not how.
spec fn same_are_in<T: Exact>(x: [T?], y: [T?]) -> Bool {
  x.size == y.size and every seat, move in x { (move is none) == (y[seat] is none) }
}

// You know which flap was written on each turn, and the chores that you wrote yourself.
spec fn tellers_look_alike(game: Game, x: Teller, y: Teller, seat: Int) -> Bool {
  x.writings.size == y.writings.size and every turn, writing in x.writings {
    writing.flap == y.writings[turn].flap
      and if writer_at(game, turn) == seat { writing.chore == y.writings[turn].chore }
  }
}

// The same for two events. Game.play's claims say that :dealt only comes once every pick is in,
// :rounds_played once nobody needs asking, and :week_ended after the seventh day. A round only has
// what each pointed at, and none of the rest of their lists.
spec fn events_look_alike(x: Event, y: Event, seat: Int) -> Bool {
  match x {
    :moved(mover, move) => y is :moved(same, other)
      and same == mover
      and if mover == seat { move == other } else { moves_look_alike(move, other) }
    :day_began(_) | :dealt(_, _) | :rounds_played(_) | :day_ended(_) | :week_ended => x == y
  }
}

spec fn moves_look_alike(x: Move, y: Move) -> Bool {
  match x {
    :rank(_) => y is :rank(_)
    :write(writing) => y is :write(other) and writing.flap == other.flap
    :pick(_) => y is :pick(_)
    :point(_) => y is :point(_)
  }
}

spec fn views_look_alike(a: View, b: View) -> Bool {
  a.seat == b.seat and a.names == b.names and look_alike(a.game, b.game, a.seat)
}

pub proof fn same_are_awaited(a: Game, b: Game, seat: Int) {
  require look_alike(a, b, seat)
  claim a.awaited_seats() == b.awaited_seats()
}

pub proof fn summary_keeps_secrets(a: View, b: View) {
  require views_look_alike(a, b), same_own_move(a.game, b.game, a.seat)
  claim if a.summary() returns x and b.summary() returns y { x == y }

  prove a.game.pending_move(a.seat) == b.game.pending_move(b.seat)

  if a.game.pending_move(a.seat) is some(:pick(pick)) { landing_keeps_secrets(a, b, pick) }

  if a.game.phase is :picking(x, _) and b.game.phase is :picking(y, _) {
    labels_keep_secrets(a, b, x, y)
  }
}

// Where your count lands depends on nobody else's pick, and on no chore that they wrote.
pub proof fn landing_keeps_secrets(a: View, b: View, pick: Pick) {
  require views_look_alike(a, b)
  claim if a.landing(pick) returns x and b.landing(pick) returns y { x == y }
}

pub proof fn prompt_keeps_secrets(a: View, b: View) {
  require views_look_alike(a, b), a.game.is_waiting_for(a.seat)
  claim if a.prompt() returns x and b.prompt() returns y { x == y }

  same_are_left(a.game, b.game, a.seat)
  match (a.game.phase, b.game.phase) {
    (:writing(x), :writing(y)) | (:picking(x, _), :picking(y, _)) => labels_keep_secrets(a, b, x, y)
    else => {}
  }
}

// On your turn to write, the same flaps and chores are left in both games.
pub proof fn same_are_left(a: Game, b: Game, seat: Int) {
  require look_alike(a, b, seat), a.is_waiting_for(seat)
  claim if a.phase is :writing(x) and b.phase is :writing(y) {
    x.blank_flaps() == y.blank_flaps() and x.unwritten_chores() == y.unwritten_chores()
  }

  if a.phase is :writing(x) and b.phase is :writing(y) {
    prove x.written_flaps() == y.written_flaps()
    filter_same(
      Chore.all,
      chore => not x.writings.any(writing => writing.chore == chore),
      chore => not y.writings.any(writing => writing.chore == chore),
    )
  }
}

proof fn labels_keep_secrets(a: View, b: View, x: Teller, y: Teller) {
  require views_look_alike(a, b), tellers_look_alike(a.game, x, y, a.seat)
  claim if a.flap_labels(x) returns first and b.flap_labels(y) returns second { first == second }
}

pub proof fn description_keeps_secrets(a: View, b: View, x: Event, y: Event) {
  require views_look_alike(a, b), events_look_alike(x, y, a.seat)
  require if x is :week_ended { a.game.phase is :over }
  claim if a.describe(x) returns first and b.describe(y) returns second { first == second }

  if x is :moved(_, :pick(pick)) { landing_keeps_secrets(a, b, pick) }
}

// Whether a move is refused, and the reason that's given, depend on no secret.
pub fn refusal_keeps_secrets(take a: Game, take b: Game, seat: Int, move: Move) -> Bool
    fails nothing {
  proved require look_alike(a, b, seat)
  claim result

  prove if a.phase is :pointing(x) and b.phase is :pointing(y) {
    identical(x.board, y.board) and identical(x.rankings[seat], y.rankings[seat])
  }

  refusal_of(a, seat, move) == refusal_of(b, seat, move)
}

fn refusal_of(take game: Game, seat: Int, move: Move) -> Refusal? {
  _ = game.play(seat, move) catch refusal { return refusal }
  none
}
