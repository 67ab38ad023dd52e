import ./chores { ranking_of }
import ./teller { Writing }

const names: List<Text> = ["ann", "bob", "zoë"]

// ann is dealt vacuuming, bob bins and zoë ironing. Then ann and bob swap.
fn monday() -> List<(Int, Move)> {
  var moves: List<(Int, Move)> = [
    (0, :rank(ranking_of(Chore.all))),
    (1, :rank(ranking_of(Chore.all.reversed()))),
    (2, :rank(ranking_of(Chore.all))),
  ]
  for turn in 0..7 {
    moves.push((turn % 3, :write(Writing { flap: turn + 1, chore: Chore.all[turn] })))
  }

  moves.push((0, :pick(Pick { word: "blue", number: 2 })))
  moves.push((1, :pick(Pick { word: "pink", number: 1 })))
  moves.push((2, :pick(Pick { word: "red", number: 1 })))
  moves + [(0, Move.point([:bins])), (1, Move.point([:vacuuming])), (2, Move.point([:ironing]))]
}

// All that a seat is told of these moves, and every prompt that it gets.
fn story(moves: [(Int, Move)], seat: Int) -> Text {
  var game = Game(3), text = ""
  for (mover, move) in moves {
    events = game.play(mover, move)
    view = View { game, names, seat }
    for event in events { text.add("{view.describe(event)}\n") }
    if game.is_waiting_for(seat) { text.add("{view.prompt()}\n") }
  }

  text
}

test "the drawing shows your own chores, and who wrote the others" {
  expect story(monday(), 0).contains("""
    bob writes something under flap 8.
        /-----------+-----------+-----------\\
        | 1 bins    | 2 (bob)   | 3 (zoë)   |
        | 8 (bob)   |***********| 4 ironing |
        | 7 toilet  | 6 (zoë)   | 5 (bob)   |
        \\-----------+-----------+-----------/
    """)
}

test "the deal shows each fold and count" {
  expect story(monday(), 0).contains("""
    zoë counts round 1 2 3 4 5 6 7 8: R-E-D and 1 more opens flap 4.
        "A pressing matter awaits you." zoë gets ironing.
    bob counts round 5 6 7 8 1 2 3: P-I-N-K and 1 more opens flap 1.
        "Something is leaking, and it is your destiny." bob gets bins.
    ann counts round 2 3 5 6 7 8: B-L-U-E and 2 more opens flap 8.
        "You will sweep all before you, even the earring." ann gets vacuuming.
    You have vacuuming, for 8 misery. You'd rather have: bins 1, ironing 4.
    """)
}

test "the evening shows the pointing, the circles and your own misery" {
  expect story(monday(), 2).contains("""
    Everyone points!
        ann points at bob's bins
        bob points at ann's vacuuming
        zoë keeps ironing
    A circle closes: ann -> bob -> ann.
    Today ann does bins, bob does vacuuming, zoë does ironing.
    Your misery is 4 today, and 4 for the week.

    === Tuesday ===
    bob writes first. The count will begin at flap 2, for ann, then zoë, then bob.
    """)
}

test "a writer is shown every chore and flap that's left" {
  expect story(monday()[..5], 2).ends_with("""
    Left to write, with your misery: dishes 3, ironing 4, laundry 5, shopping 6, toilet 7, vacuuming 8.
    > Your turn: write CHORE FLAP. The blank flaps are 3 4 5 6 7 8.

    """)
}

test "you're told your own moves in full" {
  told = story(monday(), 1)
  expect told.contains("Your misery for each chore: vacuuming 1, toilet 2, shopping 3,")
  expect told.contains("You write cooking under flap 2.\n")
  expect told.contains("You write vacuuming under flap 8.\n")
  expect told.contains("You pick pink and 1.\n") and told.contains("You point at vacuuming.\n")
  expect story(monday(), 0).contains("You pick blue and 2.\n")
}

test "an evening without a circle leaves the deal as it was" {
  var moves = monday()
  moves[14].1 = :point([:bins])
  expect story(moves, 0).contains("""
    No circle closes, so nobody escapes.
    Today ann does vacuuming, bob does bins, zoë does ironing.
    Your misery is 8 today, and 8 for the week.
    """)
}

// All point at bins, which bob keeps. Then zoë keeps ironing, and ann is left alone.
fn two_rounds() -> List<(Int, Move)> {
  first = List.filled_by(3, seat => (seat, Move.point([:bins])))
  monday()[..13] + first + [(0, Move.point([:ironing])), (2, Move.point([:ironing]))]
}

test "a round ends with who is still in play, and the next prompt only offers their chores" {
  expect story(two_rounds()[..16], 0).contains("""
    Everyone points!
        ann points at bob's bins
        bob keeps bins
        zoë points at bob's bins
    Still in play: ann has vacuuming, zoë has ironing.
    You have vacuuming, for 8 misery. You'd rather have: ironing 4.
    """)
}

test "you're asked in any round, even with nothing to gain" {
  told = story(two_rounds()[..16], 2)
  expect told.contains(
    "You have ironing, for 4 misery. Nobody in play has a chore that you'd rather do.\n> "
  )

  var moves = monday()
  moves[1].1 = :rank(ranking_of(Chore.all))
  expect story(moves[..13], 1)
    .contains("for 1 misery. Nobody has a chore that you'd rather do.\n> ")
}

test "a later round is numbered, and leaves out those who are settled" {
  expect story(two_rounds(), 1).contains("""
    Still in play: ann has vacuuming, zoë has ironing.
    ann is ready to point.
    zoë is ready to point.
    Round 2!
        ann points at zoë's ironing
        zoë keeps ironing
    No circle closes, so nobody escapes.
    Today ann does vacuuming, bob does bins, zoë does ironing.
    """)
}

fn summary_after(moves: [(Int, Move)], seat: Int) -> Text {
  var game = Game(3)
  for (mover, move) in moves { _ = game.play(mover, move) }
  View { game, names, seat }.summary()
}

test "the summary has the day, and your own total and ranking" {
  expect summary_after(monday(), 2)
    .starts_with("It's Tuesday, and your misery so far is 4.\nYour misery for each chore: bins 1,")
}

test "the summary has the deal during pointing, and only then" {
  played = each(0..17)
  lines = summary_after(monday()[..played], each(0..3)).lines().map(line => Text(line))
  deals = lines.filter(line => line.starts_with("Dealt"))
  if 13 <= played < 16 {
    expect deals == ["Dealt today: ann has vacuuming, bob has bins, zoë has ironing."]
  } else {
    expect deals.is_empty()
  }
}

test "from round 2, the summary has what the settled now hold, and none of their lists" {
  var game = Game(4)
  for seat in 0..4 {
    _ = game.play(seat, :rank(ranking_of(if seat == 0 { Chore.all.reversed() } else { Chore.all })))
  }

  for turn in 0..7 {
    _ = game.play(turn % 4, :write(Writing { flap: turn + 1, chore: Chore.all[turn] }))
  }

  for seat in 0..4 { _ = game.play(seat, :pick(Pick { word: "red", number: 1 })) }
  lists: List<List<Chore>> = [[:vacuuming, :ironing], [:cooking], [:cooking], [:cooking]]
  for seat, list in lists { _ = game.play(seat, :point(list)) }
  expect View { game, names: names + ["dan"], seat: 0 }.summary().ends_with("""
    Dealt today: ann has cooking, bob has laundry, zoë has vacuuming, dan has ironing.
    Settled: ann does vacuuming, zoë does cooking.
    Still in play: bob has laundry, dan has ironing.
    """)
}

test "the summary ends with your move, as it was confirmed, until the last one is in" {
  played = each(0..17)
  seat = each(0..3)
  moves = monday()[..played]

  // These are the three runs of secret moves, in which the seats move in order.
  start = [0, 10, 13].first_where(first => first + seat < played < first + 3)
  summary = summary_after(moves, seat)
  last_line = summary.lines().last() else panic("it isn't empty")
  if start is some(first) {
    confirmation = story(moves[..first + seat + 1], seat).lines().map(line => Text(line)).last()
    expect confirmation == Text(last_line)
  } else {
    expect not summary.contains("You pick") and not summary.contains("You point")
    expect summary.count("Your misery for each chore") == if played < 3 { 0 } else { 1 }
  }
}

test "once you've picked, the summary has the teller and the order as your prompt did" {
  both = """
        /-----------+-----------+-----------\\
        | 1 bins    | 2 (bob)   | 3 (zoë)   |
        | 8 (bob)   |***********| 4 ironing |
        | 7 toilet  | 6 (zoë)   | 5 (bob)   |
        \\-----------+-----------+-----------/
    The count will begin at flap 1, for zoë, then bob, then ann.
    """
  expect story(monday()[..10], 0).contains("\n{both}\nEach count steps")
  expect summary_after(monday()[..11], 0).ends_with(
    "\n{both}\nYou pick blue and 2.\nThat's 6 steps, from wherever the count before yours ends."
  )
}

// Each day the chores are written in order from where the count begins. Each count takes two steps,
// so the three who are counted get cooking, ironing and shopping, and they keep them.
fn quiet_week(orders: [List<Chore>]) -> List<(Int, Move)> {
  var moves = List.filled_by(3, seat => (seat, Move.rank(ranking_of(orders[seat]))))
  for day in 0..7 {
    for turn in 0..7 {
      writing = Writing { flap: (day + turn) % 8 + 1, chore: Chore.all[turn] }
      moves.push(((day + turn) % 3, :write(writing)))
    }

    for seat in 0..3 { moves.push((seat, :pick(Pick { word: "a", number: 1 }))) }
    for turn in 0..3 {
      moves.push(((day + 2 - turn) % 3, :point([Chore.all[2 * turn + 1]])))
    }
  }

  moves
}

test "a week runs from Monday to Sunday, and ends with the totals, lowest first" {
  told = story(quiet_week(List.filled(3, copy Chore.all[..])), 0)
  headings = told.lines()
    .filter(line => line.starts_with("==="))
    .map(line => line.trim_chars(ascii_set("= ")))
  expect headings.join(" ")
    == "Monday Tuesday Wednesday Thursday Friday Saturday Sunday The week's misery"
  expect told.ends_with("""
    Your misery is 6 today, and 30 for the week.

    === The week's misery ===
        26 ########################## zoë
        28 ############################ bob
        30 ############################## ann
    zoë wins!

    """)
}

test "a tie is announced as a shared win" {
  usual = copy Chore.all[..]
  expect story(quiet_week([usual, usual, usual.reversed()]), 0).ends_with("bob wins!\n")

  // ann's seven chores now add up to 26, as zoë's do.
  anns: List<Chore> = [:bins, :cooking, :dishes, :shopping, :ironing, :laundry, :toilet, :vacuuming]
  expect story(quiet_week([anns, usual, usual]), 0).ends_with("ann and zoë share the win!\n")
}

// The next tests change one of zoë's secrets, and expect the others to be told exactly the same.
test "a ranking stays secret all day" (swaps: List<(Flap, Flap)>) {
  var order = copy Chore.all[..], moves = monday()
  for (a, b) in swaps { order.swap(a - 1, b - 1) }
  moves[2].1 = :rank(ranking_of(order))
  for seat in 0..2 { expect story(moves, seat) == story(monday(), seat) }
}

test "what's under a flap that stays closed is secret" {
  var moves = monday()
  moves[5].1 = :write(Writing { flap: 3, chore: :shopping })
  moves[8].1 = :write(Writing { flap: 6, chore: :dishes })

  // A writer sees which chores are left, so compare from after zoë has written both.
  for seat in 0..2 {
    (_, changed) = story(moves, seat).cut_text("under flap 6")
    (_, usual) = story(monday(), seat).cut_text("under flap 6")
    expect changed is not none and changed == usual
  }
}

test "a pick or a pointing is secret until the last is in" (pick: Pick) {
  moves = monday()
  expect story(moves[..10] + [(2, Move.pick(pick))], 0) == story(moves[..10] + [moves[12]], 0)
  expect story(moves[..13] + [(2, Move.point([:bins]))], 0) == story(moves[..13] + [moves[15]], 0)
}
