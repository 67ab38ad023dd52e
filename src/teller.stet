// The paper fortune teller: what's written under its flaps, and which flap a count opens.
import ./chores { Chore, chore_count }
import ./refusal { Refusal }

pub const flap_count = chore_count

// The flaps are numbered, and a pick's number is one of the numbers printed on them.
pub type Flap = Int where 1 <= it <= flap_count

pub data Pick { word: Text, number: Flap }

pub fn Pick.steps(self) -> Int { @word.char_count() + @number }

// The flaps that are still closed, in the order that the next count will go round them.
pub type Fold { pub readonly flaps: List<Flap> }
  claim @flaps.all_distinct(flap => flap)

// A fresh fold has all eight flaps, in order from `first`, with flap 1 following flap 8.
pub spec fn is_fresh(fold: Fold, first: Int) -> Bool {
  fold.flaps.size == 8 and every i, flap in fold.flaps {
    flap == if first + i <= 8 { first + i } else { first + i - 8 }
  }
}

pub fn Fold.new(first: Flap) -> Fold {
  claim is_fresh(result, first)

  Fold { flaps: List.filled_by(flap_count, i => Flap((first - 1 + i) % flap_count + 1)) }
}

// Where a finger rests after `steps` steps round a ring, if its first step is onto position 0.
spec fn finger_after(steps: Int, ring_size: Int) -> Int {
  if steps <= 1 { return 0 }
  next = finger_after(steps - 1, ring_size) + 1
  if next == ring_size { 0 } else { next }
}

proof fn finger_goes_round(steps: Int, ring_size: Int) {
  require steps >= 1, ring_size >= 1
  claim finger_after(steps, ring_size) == (steps - 1) % ring_size
}

// The flap that a pick opens: one step for each letter of its word, and then its number of steps.
pub spec fn counted_flap(fold: Fold, pick: Pick) -> Flap? {
  fold.flaps.get(finger_after(pick.word.char_count() + pick.number, fold.flaps.size))
}

// What's left of a fold once `opened` is torn off: the flaps after it, and then those before it.
pub spec fn left_after(fold: Fold, opened: Flap) -> [Flap] {
  at = fold.flaps.find(opened) else return fold.flaps
  fold.flaps[at + 1..] + fold.flaps[..at]
}

// Opens a flap and tears it off. The next count begins at the flap after it.
pub fn Fold.open(edit self, pick: Pick) -> Flap {
  require not @flaps.is_empty()
  claim counted_flap(old self, pick) == result
  claim @flaps == left_after(old self, result)
  claim @flaps.size == (old @flaps).size - 1
  claim every flap in @flaps { flap != result and (old @flaps).has(flap) }

  steps = pick.steps()
  proof finger_goes_round(steps, @flaps.size)
  at = (steps - 1) % @flaps.size
  flap = @flaps[at]
  @flaps = @flaps[at + 1..] + @flaps[..at]
  flap
}

pub data Writing { flap: Flap, chore: Chore }

pub type Teller { pub readonly writings: List<Writing> = [] }
  claim @writings.all_distinct(writing => writing.flap)
  claim @writings.all_distinct(writing => writing.chore)

pub fn Teller.new() -> Teller { Teller {} }

pub fn Teller.blank_flaps(self) -> List<Flap> {
  claim every flap: Flap {
    result.has(flap) == every writing in @writings { writing.flap != flap }
  }

  claim if @writings.size < flap_count { not result.is_empty() }

  proof one_is_left(Fold(1).flaps, @written_flaps())
  flaps_other_than(@written_flaps())
}

pub fn Teller.written_flaps(self) -> List<Flap> { @writings.map(writing => writing.flap) }

fn flaps_other_than(used: [Flap]) -> List<Flap> { Fold(1).flaps.filter(flap => not used.has(flap)) }

pub fn Teller.unwritten_chores(self) -> List<Chore> {
  claim every chore: Chore {
    result.has(chore) == every writing in @writings { writing.chore != chore }
  }

  claim if @writings.size < flap_count { not result.is_empty() }

  proof one_is_left(Chore.all, @writings.map(writing => writing.chore))
  Chore.all.filter(chore => not @writings.any(writing => writing.chore == chore))
}

proof fn one_is_left<T: Exact>(all: [T], used: [T]) {
  require all.all_distinct(item => item)
  claim if used.size < all.size {
    any item in all { not used.has(item) }
  }

  if every item in all { used.has(item) } { pigeonhole(all, item => item, used) }
}

pub fn Teller.write(edit self, writing: Writing) fails Refusal {
  claim @writings == if succeeds { old @writings + [writing] } else { old @writings }

  if @writings.any(each => each.flap == writing.flap) { fail Refusal.flap_taken }
  if @writings.any(each => each.chore == writing.chore) { fail Refusal.chore_written }
  @writings.push(writing)
}

// One housemate's count: the fold that it started from, and what it opened.
pub data Opening { fold: Fold, pick: Pick, found: Writing }

// True if these counts were made one after another on this teller, beginning at flap `first`.
pub spec fn is_counted_out(teller: Teller, first: Int, openings: [Opening]) -> Bool {
  every i, opening in openings {
    starts_right = if i == 0 {
      is_fresh(opening.fold, first)
    } else {
      opening.fold.flaps == left_after(openings[i - 1].fold, openings[i - 1].found.flap)
    }

    // The pick and the fold alone decide the flap, and the chore is the one written under it.
    starts_right
      and counted_flap(opening.fold, opening.pick) == opening.found.flap
      and teller.writings.has(opening.found)
  }
}

// Counts out the picks in turn, each from the fold that the one before it left.
pub fn Teller.deal(self, first: Flap, picks: [Pick]) -> List<Opening> {
  require @writings.size == flap_count, picks.size <= flap_count
  claim never panics

  // Everyone is dealt a chore, and no chore is dealt twice.
  claim result.size == picks.size
  claim result.all_distinct(opening => opening.found.chore)

  claim every i, opening in result { opening.pick == picks[i] }
  claim is_counted_out(self, first, result)

  proof pigeonhole(@writings, writing => writing.flap, Fold(first).flaps)
  var fold = Fold(first), openings = List<Opening>()
  for turn, pick in picks {
    invariant every opening in openings { not fold.flaps.has(opening.found.flap) }
    invariant is_counted_out(self, first, openings)
    invariant if turn == 0 {
      is_fresh(fold, first)
    } else {
      fold.flaps == left_after(openings[turn - 1].fold, openings[turn - 1].found.flap)
    }

    starting_fold = copy fold
    flap = fold.open(pick)
    found = @writings.first_where(each => each.flap == flap) else panic("every flap is written")
    openings.push(Opening { fold: starting_fold, pick, found })
  }

  openings
}
