import ./chores { ranking_of }

// It's Monday, and seat 0 has written dishes under flap 1.
fn after_first_writing() -> Game {
  var game = Game(3)
  ranking = ranking_of(Chore.all)
  for seat in 0..3 { _ = game.play(seat, :rank(ranking)) }
  _ = game.play(0, :write(Writing { flap: 1, chore: :dishes }))
  game
}

// If it went by a rule, everyone would know what it wrote. And if it took the first free chore, an
// opened flap would show that the earlier chores had been written before it.
test "a stand-in is about as likely to write any chore that's left" {
  game = after_first_writing()
  var rng = random.new(1), counts = Map<Chore, Int>()
  for _ in 0..700 {
    :write(writing) = choose_move(game, 1, edit rng) else panic("it's time to write")
    expect writing.flap == 2
    counts.increment(writing.chore)
  }

  expect counts.size == 7 and counts.all((chore, count) => chore != :dishes and 70 <= count <= 130)
}

test "a stand-in's ranking and number can't be foreseen" {
  var rng = random.new(1), game = after_first_writing()
  favorites = List.filled_by(200, _ => {
    :rank(ranking) = choose_move(Game(3), 0, edit rng) else panic("it's time to rank")
    ranking.order[0]
  })

  expect Set.of(favorites) == Set.of(Chore.all)
  for turn in 1..7 {
    _ = game.play(turn % 3, choose_move(game, turn % 3, edit rng))
  }

  numbers = List.filled_by(200, _ => {
    :pick(pick) = choose_move(game, 0, edit rng) else panic("it's time to pick")
    pick.number
  })

  expect Set.of(numbers).size == 8
}

test "a stand-in points at the housemate's best chore in play" {
  var game = after_first_writing(), rng = random.new(1)
  while game.phase is not :pointing(_) {
    for seat in 0..3 {
      if game.phase is :pointing(_) or not game.is_waiting_for(seat) { continue }
      _ = game.play(seat, choose_move(game, seat, edit rng))
    }
  }

  :pointing(pointing) = copy game.phase else panic("it's time to point")
  [best, next, _] = Chore.all.filter(chore => pointing.board.dealt.has(chore)) else panic("3 dealt")
  for seat in 0..3 {
    expect choose_move(game, seat, edit rng) == :point([best])
    _ = game.play(seat, :point([best]))
  }

  // Whoever had it is settled.
  expect game.awaited_seats().size == 2
  for seat in game.awaited_seats() { expect choose_move(game, seat, edit rng) == :point([next]) }
}
