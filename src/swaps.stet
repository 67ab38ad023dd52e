// After the deal, everyone points at a chore, and each closed circle of pointing is swapped.
// Housemates are named by their seats, which index every list here.
import ./chores { Chore, Ranking }
import ./refusal { Refusal }

// `wants` has the seat that each housemate points at, which is their own until they point.
pub type Market {
  pub readonly rankings: List<Ranking>,
  pub readonly dealt: List<Chore>,
  pub readonly wants: List<Int>,
}
  claim @rankings.size == @dealt.size == @wants.size
  claim @dealt.all_distinct(chore => chore)
  claim every seat, wanted in @wants {
    0 <= wanted < @dealt.size
      and @rankings[seat].misery(@dealt[wanted]) <= @rankings[seat].misery(@dealt[seat])
  }

pub fn Market.new(rankings: [Ranking], dealt: [Chore]) -> Market {
  require rankings.size == dealt.size
  proved require dealt.all_distinct(chore => chore)
  claim result.rankings == rankings and result.dealt == dealt

  Market { rankings, dealt, wants: List.filled_by(dealt.size, seat => seat) }
}

// Pointing at your own chore keeps it.
pub fn Market.point(edit self, seat: Int, chore: Chore) fails Refusal {
  require 0 <= seat < @dealt.size
  claim succeeds
    == (@dealt.has(chore) and @rankings[seat].misery(chore) <= @rankings[seat].misery(@dealt[seat]))
  claim if succeeds { @dealt[@wants[seat]] == chore } else { @wants == old @wants }
  claim every other, wanted in @wants { other == seat or wanted == (old @wants)[other] }
  claim @dealt == old @dealt and @rankings == old @rankings

  owner = @dealt.find(chore) else fail Refusal.not_dealt
  ranking = @rankings[seat]
  if ranking.misery(chore) > ranking.misery(@dealt[seat]) { fail Refusal.ranked_worse }
  @wants[seat] = owner
}

// Returns each housemate's chore once the circles have been swapped.
pub fn Market.settle(self) -> List<Chore> {
  // Every chore dealt still has exactly one owner.
  claim result.size == @dealt.size and result.all_distinct(chore => chore)
  claim every chore in @dealt { result.has(chore) }

  // Nobody is left with a chore that they ranked worse.
  claim every seat, chore in result {
    @rankings[seat].misery(chore) <= @rankings[seat].misery(@dealt[seat])
  }

  // Those in a circle get what they pointed at, and the others keep what they were dealt.
  claim every seat, chore in result {
    chore == @dealt[if leads_back(@wants, seat) { @wants[seat] } else { seat }]
  }

  givers = List.filled_by(@wants.size, seat => giver(@wants, seat))
  prove every a in 0..givers.size {
    every b in 0..a { givers[a] != givers[b] }
  } by {
    circles_are_closed(@wants, a, b)
    circles_are_closed(@wants, b, a)
  }

  held = givers.map(seat => @dealt[seat])
  proof pigeonhole(held, chore => chore, @dealt)
  held
}

// Lists each circle of two or more once, from its lowest seat. Each seat points at the next.
pub fn Market.circles(self) -> List<List<Int>> {
  var circles = List<List<Int>>()
  for seat, wanted in @wants {
    if wanted == seat or not is_in_circle(@wants, seat) { continue }
    if circles.any(circle => circle.has(seat)) { continue }

    var circle: List<Int> = [seat], at = wanted
    while at != seat {
      circle.push(at)
      at = @wants[at]
    }

    circles.push(circle)
  }

  circles
}

// The seat whose chore this one ends up with.
fn giver(wants: [Int], seat: Int) -> Int {
  if is_in_circle(wants, seat) { wants[seat] } else { seat }
}

fn is_in_circle(wants: [Int], seat: Int) -> Bool {
  claim result == leads_back(wants, seat)

  var at = seat
  for steps in 0..wants.size {
    // The loop follows one more pointing finger each time round.
    invariant at == follow(wants, seat, steps)

    at = wants[at]
    prove at == follow(wants, seat, steps + 1)
    if at == seat { return true }
  }

  false
}

// The seat that you reach by following `steps` pointing fingers.
spec fn follow(wants: [Int], seat: Int, steps: Int) -> Int {
  if steps <= 0 { seat } else { wants.get(follow(wants, seat, steps - 1)) else -1 }
}

// A circle can't be longer than the house.
pub spec fn leads_back(wants: [Int], seat: Int) -> Bool {
  any steps in 1..=wants.size { follow(wants, seat, steps) == seat }
}

proof fn follow_adds(wants: [Int], seat: Int, first: Int, second: Int) {
  require first >= 0, second >= 0
  claim follow(wants, follow(wants, seat, first), second) == follow(wants, seat, first + second)
}

// Whoever a circle's member points at is in that circle, and only that member of it points at them.
proof fn circles_are_closed(wants: [Int], a: Int, b: Int) {
  require 0 <= a < wants.size, 0 <= b < wants.size
  claim if leads_back(wants, a) { leads_back(wants, wants[a]) }
  claim if leads_back(wants, a) and leads_back(wants, b) and wants[a] == wants[b] { a == b }

  prove every j in 1..=wants.size {
    if follow(wants, a, j) == a { follow(wants, wants[a], j) == wants[a] }
  } by {
    follow_adds(wants, a, 1, j)
  }

  prove every j in 1..=wants.size {
    every k in 1..=wants.size {
      if follow(wants, a, j) == a and follow(wants, b, k) == b and wants[a] == wants[b] { a == b }
    }
  } by {
    follow_adds(wants, a, j, k)
    follow_adds(wants, b, k, j)
    follow_adds(wants, a, 1, j - 1)
    follow_adds(wants, b, 1, j - 1)
    follow_adds(wants, a, 1, k - 1)
    follow_adds(wants, b, 1, k - 1)
    follow_adds(wants, a, 1, j + k - 1)
    follow_adds(wants, b, 1, j + k - 1)
  }
}
