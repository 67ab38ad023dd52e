// In one round, everyone points at a chore, and each closed circle of pointing is swapped.
// Housemates are named by their seats, which index every list here.
import ./chores { Chore }

// `held` has each housemate's chore before the swaps, and `wants` the seat that they point at.
pub type Market { pub readonly held: List<Chore>, pub readonly wants: List<Int> }
  claim @held.size == @wants.size
  claim @held.all_distinct(chore => chore)
  claim every wanted in @wants { 0 <= wanted < @held.size }

pub fn Market.new(held: [Chore], wants: [Int]) -> Market {
  proved require held.size == wants.size, held.all_distinct(chore => chore)
  proved require every wanted in wants { 0 <= wanted < held.size }
  claim result.held == held and result.wants == wants

  Market { held, wants }
}

// Returns each housemate's chore once the circles have been swapped.
pub fn Market.settle(self) -> List<Chore> {
  // Every chore still has exactly one owner.
  claim result.size == @held.size and result.all_distinct(chore => chore)
  claim every chore in @held { result.has(chore) }

  // Those in a circle get what they pointed at, and the others keep what they had.
  claim every seat, chore in result {
    chore == @held[if leads_back(@wants, seat) { @wants[seat] } else { seat }]
  }

  givers = List.filled_by(@wants.size, seat => giver(@wants, seat))
  prove every a in 0..givers.size {
    every b in 0..a { givers[a] != givers[b] }
  } by {
    circles_are_closed(@wants, a, b)
    circles_are_closed(@wants, b, a)
  }

  swapped = givers.map(seat => @held[seat])
  proof pigeonhole(swapped, chore => chore, @held)
  swapped
}

// Lists each circle of two or more once, from its lowest seat. Each seat points at the next.
pub fn Market.circles(self) -> List<List<Int>> {
  claim terminates
  claim every circle in result { is_circle(@wants, circle) }
  claim are_apart(result)

  // You're shown in a circle exactly if your chore changes.
  claim every seat, chore in @settle() {
    (chore != @held[seat]) == any circle in result { circle.has(seat) }
  }

  var circles = List<List<Int>>()
  for seat, wanted in @wants {
    invariant every circle in circles { is_circle(@wants, circle) }
    invariant every earlier in 0..seat {
      if swaps(@wants, earlier) {
        any circle in circles { circle.has(earlier) }
      }
    }

    if wanted == seat or not is_in_circle(@wants, seat) { continue }
    if circles.any(circle => circle.has(seat)) { continue }

    circle = @circle_from(seat)
    prove every other in circles {
      every member in circle { not other.has(member) }
    } by {
      circles_meet_at_start(@wants, circle, other, circle.find(member) else 0)
    }

    circles.push(circle)
  }

  circles
}

fn Market.circle_from(self, seat: Int) -> List<Int> {
  proved require swaps(@wants, seat)
  claim terminates
  claim is_circle(@wants, result) and result[0] == seat

  var circle: List<Int> = [seat], at = @wants[seat]
  proof circles_are_closed(@wants, seat, seat)
  while at != seat {
    invariant circle.size >= 1 and circle[0] == seat and is_path(@wants, circle)
    invariant at == @wants[circle[circle.size - 1]]
      and 0 <= at < @wants.size
      and leads_back(@wants, at)
    invariant at == seat or not circle.has(at)
    decreases @wants.size - circle.size

    proof circles_are_closed(@wants, at, at)
    prove every member in circle { @wants[member] != @wants[at] } by {
      circles_are_closed(@wants, member, at)
    }

    circle.push(at)
    proof pigeonhole_in_range(circle, member => member, 0, @wants.size)
    at = @wants[at]
  }

  circle
}

// True if this seat is in a circle of two or more.
spec fn swaps(wants: [Int], seat: Int) -> Bool {
  0 <= seat < wants.size and wants[seat] != seat and leads_back(wants, seat)
}

// Different seats that swap, each pointing at the next.
spec fn is_path(wants: [Int], seats: [Int]) -> Bool {
  seats.all_distinct(seat => seat)
    and (every seat in seats { swaps(wants, seat) })
    and every i in 1..seats.size { wants[seats[i - 1]] == seats[i] }
}

spec fn is_circle(wants: [Int], seats: [Int]) -> Bool {
  seats.size >= 2 and is_path(wants, seats) and wants[seats[seats.size - 1]] == seats[0]
}

spec fn are_apart(circles: [List<Int>]) -> Bool {
  every i, circle in circles {
    every j in 0..i {
      every seat in circle { not circles[j].has(seat) }
    }
  }
}

// A circle that has one of another's seats has all those after it, and so comes round to the first.
proof fn circles_meet_at_start(wants: [Int], a: [Int], b: [Int], at: Int) {
  require is_circle(wants, a), is_circle(wants, b), 0 <= at < a.size
  decreases a.size - at
  claim if b.has(a[at]) { b.has(a[0]) }

  if at + 1 < a.size { circles_meet_at_start(wants, a, b, at + 1) }
}

// The seat whose chore this one ends up with.
fn giver(wants: [Int], seat: Int) -> Int {
  if is_in_circle(wants, seat) { wants[seat] } else { seat }
}

pub fn is_in_circle(wants: [Int], seat: Int) -> Bool {
  claim result == leads_back(wants, seat)

  var at = seat
  for steps in 0..wants.size {
    // The loop follows one more pointing finger each time round.
    invariant at == follow(wants, seat, steps)

    at = wants[at]
    prove at == follow(wants, seat, steps + 1)
    if at == seat { return true }
  }

  false
}

// The seat that you reach by following `steps` pointing fingers.
spec fn follow(wants: [Int], seat: Int, steps: Int) -> Int {
  if steps <= 0 { seat } else { wants.get(follow(wants, seat, steps - 1)) else -1 }
}

// A circle can't be longer than the house.
pub spec fn leads_back(wants: [Int], seat: Int) -> Bool {
  any steps in 1..=wants.size { follow(wants, seat, steps) == seat }
}

proof fn follow_adds(wants: [Int], seat: Int, first: Int, second: Int) {
  require first >= 0, second >= 0
  claim follow(wants, follow(wants, seat, first), second) == follow(wants, seat, first + second)
}

// Whoever a circle's member points at is in that circle, and only that member of it points at them.
proof fn circles_are_closed(wants: [Int], a: Int, b: Int) {
  require 0 <= a < wants.size, 0 <= b < wants.size
  claim if leads_back(wants, a) { leads_back(wants, wants[a]) }
  claim if leads_back(wants, a) and leads_back(wants, b) and wants[a] == wants[b] { a == b }

  prove every j in 1..=wants.size {
    if follow(wants, a, j) == a { follow(wants, wants[a], j) == wants[a] }
  } by {
    follow_adds(wants, a, 1, j)
  }

  prove every j in 1..=wants.size {
    every k in 1..=wants.size {
      if follow(wants, a, j) == a and follow(wants, b, k) == b and wants[a] == wants[b] { a == b }
    }
  } by {
    follow_adds(wants, a, j, k)
    follow_adds(wants, b, k, j)
    follow_adds(wants, a, 1, j - 1)
    follow_adds(wants, b, 1, j - 1)
    follow_adds(wants, a, 1, k - 1)
    follow_adds(wants, b, 1, k - 1)
    follow_adds(wants, a, 1, j + k - 1)
    follow_adds(wants, b, 1, j + k - 1)
  }
}

// If a group only points among themselves, one of them is in a circle or points at their own chore.
pub proof fn some_circle_closes(wants: [Int], group: [Int]) {
  require not group.is_empty()
  require every seat in group { 0 <= seat < wants.size and group.has(wants[seat]) }
  claim any seat in group { leads_back(wants, seat) }

  // A walk that's longer than the house has to pass some seat twice.
  spec walk = range_list(0, wants.size + 1).map(steps => follow(wants, group[0], steps))
  prove every steps in 0..=wants.size { group.has(follow(wants, group[0], steps)) }

  if every seat in group { not leads_back(wants, seat) } {
    prove every j in 0..walk.size {
      every i in 0..j { walk[i] != walk[j] }
    } by {
      follow_adds(wants, group[0], i, j - i)
    }

    pigeonhole_in_range(walk, seat => seat, 0, wants.size)
  }
}
