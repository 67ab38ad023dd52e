// The chores, and a housemate's private ranking of them.

// Each begins with a different letter, so that one letter is enough to name it.
pub table Chore | fortune: Str {
  bins          | "Something is leaking, and it is your destiny."
  cooking       | "You will meet a tall, dark saucepan."
  dishes        | "You will cross a great water. It is lukewarm."
  ironing       | "A pressing matter awaits you."
  laundry       | "Two socks will set out. One will return."
  shopping      | "You will go on a journey, and forget the milk."
  toilet        | "You are next in line to the throne."
  vacuuming     | "You will sweep all before you, even the earring."
}

pub const chore_count = 8

// The chores from least hated to most hated.
pub type Ranking { pub readonly order: List<Chore> }
  claim @order.size == chore_count
  claim every chore: Chore { @order.has(chore) }

// Returns none unless `order` has each chore once.
pub fn Ranking.of(order: [Chore]) -> Ranking? {
  claim (result is not none) == (order.size == 8 and every chore: Chore { order.has(chore) })
  claim if result is some(ranking) { ranking.order == order }

  if order.size != chore_count or not Chore.all.all(chore => order.has(chore)) { return none }
  Ranking { order }
}

// A chore's misery is its place in the ranking, counting from 1.
pub fn Ranking.misery(self, chore: Chore) -> Int {
  claim 1 <= result <= chore_count and @order[result - 1] == chore

  1 + (@order.find(chore) else panic("a ranking has every chore"))
}
