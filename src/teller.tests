// The first chore is under flap 1, the second under flap 2, and so on.
fn filled_in_order() -> Teller {
  var teller = Teller()
  for i, chore in Chore.all { teller.write(Writing { flap: i + 1, chore }) }
  teller
}

test "a count goes round the closed flaps, and the next begins where it ended" {
  var fold = Fold(7)
  expect fold.flaps == [7, 8, 1, 2, 3, 4, 5, 6]
  expect fold.open(Pick { word: "red", number: 2 }) == 3
  expect fold.flaps == [4, 5, 6, 7, 8, 1, 2]
  expect fold.open(Pick { word: "yellow", number: 3 }) == 5
  expect fold.flaps == [6, 7, 8, 1, 2, 4]
}

test "each count of a deal starts from the fold that the last one left" {
  picks = [("red", 2), ("yellow", 3), ("a", 5)].map(((word, number)) => Pick { word, number })
  openings = filled_in_order().deal(7, picks)
  expect openings.map(opening => opening.fold.flaps)
    == [[7, 8, 1, 2, 3, 4, 5, 6], [4, 5, 6, 7, 8, 1, 2], [6, 7, 8, 1, 2, 4]]
  expect openings.map(opening => opening.found.chore) == [:dishes, :laundry, :ironing]
}

test "an accented letter is one step" {
  var fold = Fold(1)
  expect fold.open(Pick { word: "café", number: 1 }) == 5
}

test "any word can reach any flap of a fresh fold" (word: Text, first: Flap) {
  flaps = Fold(1).flaps.map(number => {
    var fold = Fold(first)
    fold.open(Pick { word, number })
  })

  expect flaps.sorted() == [1, 2, 3, 4, 5, 6, 7, 8]
}

test "eight housemates with the same pick are dealt all eight chores" (pick: Pick, first: Flap) {
  openings = filled_in_order().deal(first, List.filled(8, pick))
  expect Set.of(openings.map(opening => opening.found.chore)) == Set.of(Chore.all)
}

test "a flap or a chore can only be used once" {
  var teller = Teller()
  teller.write(Writing { flap: 3, chore: :bins })
  expect teller.write(Writing { flap: 3, chore: :toilet }) fails :flap_taken
  expect teller.write(Writing { flap: 4, chore: :bins }) fails :chore_written
  expect teller.blank_flaps() == [1, 2, 4, 5, 6, 7, 8]
  expect teller.unwritten_chores() == Chore.all[1..]
}
