// Seat i holds chore i, and points at the seat in `wants`.
fn market_of(wants: [Int]) -> Market { Market(Chore.all[..wants.size], wants) }

test "two circles are swapped, and those who point into one from outside keep their chores" {
  market = market_of([1, 2, 0, 0, 5, 4, 6, 3])
  expect market.circles() == [[0, 1, 2], [4, 5]]
  expect market.settle().map(chore => Int(chore)) == [1, 2, 0, 3, 5, 4, 6, 7]
}

test "a circle can take in the whole house" {
  market = market_of([7, 0, 1, 2, 3, 4, 5, 6])
  expect market.circles() == [[0, 7, 6, 5, 4, 3, 2, 1]]
  expect market.settle().map(chore => Int(chore)) == market.wants
}

// The model finds the circles another way: it sends away anyone who isn't pointed at, until
// everyone who's left is.
test "every way that five can point agrees with a model" {
  for code in 0..5.pow(5) {
    wants = List.filled_by(5, seat => code / 5.pow(seat) % 5)
    var left = List.filled_by(5, seat => seat)
    for _ in 0..5 {
      left = left.filter(seat => left.any(other => wants[other] == seat))
    }

    market = market_of(wants)
    expect market.settle()
      == List.filled_by(5, seat => Chore.all[if left.has(seat) { wants[seat] } else { seat }])

    circles = market.circles()
    expect circles.flat_map(circle => circle).sorted() == left.filter(seat => wants[seat] != seat)
    for circle in circles {
      for i, seat in circle { expect wants[seat] == circle[(i + 1) % circle.size] }
    }
  }
}
