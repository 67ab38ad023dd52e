import ./teller { Pick, Writing }

const names: List<Text> = ["ann", "bob", "zoë"]

fn ranking_of(order: [Chore]) -> Ranking { Ranking.of(order) else panic("that's every chore") }

// ann is dealt vacuuming, bob bins and zoë ironing. Then ann and bob swap.
fn monday() -> List<(Int, Move)> {
  var moves: List<(Int, Move)> = [
    (0, :rank(ranking_of(Chore.all))),
    (1, :rank(ranking_of(Chore.all.reversed()))),
    (2, :rank(ranking_of(Chore.all))),
  ]
  for turn in 0..7 {
    moves.push((turn % 3, :write(Writing { flap: turn + 1, chore: Chore.all[turn] })))
  }

  moves.push((0, :pick(Pick { word: "blue", number: 2 })))
  moves.push((1, :pick(Pick { word: "pink", number: 1 })))
  moves.push((2, :pick(Pick { word: "red", number: 1 })))
  moves + [(0, Move.point(:bins)), (1, Move.point(:vacuuming)), (2, Move.point(:ironing))]
}

// All that a seat is told of these moves, and every prompt that it gets.
fn story(moves: [(Int, Move)], seat: Int) -> Text {
  var game = Game(3), text = ""
  for (mover, move) in moves {
    events = game.play(mover, move)
    view = View { game, names, seat }
    for event in events { text.add("{view.describe(event)}\n") }
    if game.is_waiting_for(seat) { text.add("{view.prompt()}\n") }
  }

  text
}

test "the drawing shows your own chores, and who wrote the others" {
  expect story(monday(), 0).contains("""
    bob writes something under flap 8.
        /-----------+-----------+-----------\\
        | 1 bins    | 2 (bob)   | 3 (zoë)   |
        | 8 (bob)   |***********| 4 ironing |
        | 7 toilet  | 6 (zoë)   | 5 (bob)   |
        \\-----------+-----------+-----------/
    """)
}

test "the deal shows each fold and count" {
  expect story(monday(), 0).contains("""
    zoë counts round 1 2 3 4 5 6 7 8: R-E-D and 1 more opens flap 4.
        "A pressing matter awaits you." zoë gets ironing.
    bob counts round 5 6 7 8 1 2 3: P-I-N-K and 1 more opens flap 1.
        "Something is leaking, and it is your destiny." bob gets bins.
    ann counts round 2 3 5 6 7 8: B-L-U-E and 2 more opens flap 8.
        "You will sweep all before you, even the earring." ann gets vacuuming.
    You have vacuuming, for 8 misery. You'd rather have: bins 1, ironing 4.
    """)
}

test "the evening shows the pointing, the circles and your own misery" {
  expect story(monday(), 2).contains("""
    Everyone points!
        ann points at bob's bins
        bob points at ann's vacuuming
        zoë keeps ironing
    A circle closes: ann -> bob -> ann.
    Today ann does bins, bob does vacuuming, zoë does ironing.
    Your misery is 4 today, and 4 for the week.

    === Tuesday ===
    bob writes first. The count will begin at flap 2, for ann, then zoë, then bob.
    """)
}

// The next tests change one of zoë's secrets, and expect the others to be told exactly the same.
test "a ranking stays secret all day" (swaps: List<(Flap, Flap)>) {
  var order = copy Chore.all[..], moves = monday()
  for (a, b) in swaps { order.swap(a - 1, b - 1) }
  moves[2].1 = :rank(ranking_of(order))
  for seat in 0..2 { expect story(moves, seat) == story(monday(), seat) }
}

test "what's under a flap that stays closed is secret" {
  var moves = monday()
  moves[5].1 = :write(Writing { flap: 3, chore: :shopping })
  moves[8].1 = :write(Writing { flap: 6, chore: :dishes })

  // A writer sees which chores are left, so compare from after zoë has written both.
  for seat in 0..2 {
    (_, changed) = story(moves, seat).cut_text("under flap 6")
    (_, usual) = story(monday(), seat).cut_text("under flap 6")
    expect changed is not none and changed == usual
  }
}

test "a pick or a pointing is secret until the last is in" (pick: Pick) {
  moves = monday()
  expect story(moves[..10] + [(2, Move.pick(pick))], 0) == story(moves[..10] + [moves[12]], 0)
  expect story(moves[..13] + [(2, Move.point(:bins))], 0) == story(moves[..13] + [moves[15]], 0)
}
