import random
import ./chores { ranking_of }

type Housemates = Int where 3 <= it <= 8

// Chores by their initials, as in "c i l".
fn chores_of(initials: Str) -> List<Chore> {
  initials.words().map(initial => {
    Chore.all.first_where(chore => chore.name.starts_with(initial)) else panic("it's an initial")
  })
}

// The four seats are dealt cooking, laundry, vacuuming and ironing.
fn monday() -> Pointing {
  orders = ["c i l v b d s t", "c v i l b d s t", "c i l v b d s t", "c l v i b d s t"]
  Pointing(orders.map(order => ranking_of(chores_of(order))), chores_of("c l v i"))
}

// Each seat gives its list in turn. Returns the rounds that followed.
fn Pointing.give(edit self, lists: [(Int, Str)]) -> ignorable List<Round> {
  var rounds = List<Round>()
  for (seat, list) in lists {
    @point(seat, chores_of(list))
    rounds.append(@play_rounds())
  }

  rounds
}

test "those who miss a circle are asked again, unless their choice is still in play" {
  var day = monday()
  expect day.give([(0, "c"), (1, "v"), (2, "c"), (3, "l")]).size == 1
  expect day.board.in_play == [1, 2, 3] and day.board.held == day.board.dealt
  expect [0, 1, 2, 3].filter(seat => day.is_asking(seat)) == [2]

  expect day.give([(2, "l")]).size == 1
  expect day.board.is_final() and day.board.held == chores_of("c v l i")
}

test "next choices let one round follow another" {
  var day = monday()
  rounds = day.give([(0, "c"), (1, "c v"), (2, "c i l"), (3, "c l v")])
  expect rounds.map(round => round.market.wants) == [[0, 0, 0, 0], [0, 2, 3, 1]]
  expect day.board.in_play.is_empty() and day.board.held == chores_of("c v i l")
}

test "a list with a fault is refused whole, and the earlier one stands" {
  var day = monday()
  day.give([(1, "c l")])
  before = copy day
  expect day.point(1, []) fails :point_usage
  expect day.point(1, chores_of("c b")) fails :not_dealt
  expect day.point(1, chores_of(each("v v", "c v c", "l l"))) fails :listed_twice
  expect day.point(1, chores_of(each("l c", "c l v"))) fails :own_not_last
  expect day.point(0, chores_of("i")) fails :ranked_worse
  expect day == before

  day.give([(0, "c"), (2, "c"), (3, "c")])
  expect day.point(0, chores_of(each("c", "l"))) fails :settled
  expect day.point(1, chores_of(each("c", "v c"))) fails :out_of_play
  expect day.choices(1) == chores_of("l")
}

test "nothing is left of a list once its seat is settled" {
  var day = monday()
  day.give([(0, "c"), (1, "v c"), (2, "l i v"), (3, "c")])
  expect day.choices(2).is_empty() and not day.is_asking(2)
}

fn any_order(edit rng: random.Rng) -> List<Chore> {
  var order = copy Chore.all[..]
  rng.shuffle(edit order)
  order
}

fn any_day(size: Int, edit rng: random.Rng) -> Pointing {
  Pointing(List.filled_by(size, _ => ranking_of(any_order(edit rng))), any_order(edit rng)[..size])
}

// The rules, written plainly. It crosses chores off the lists, and finds the circles by
// sending away anyone who isn't pointed at.
data Model { held: List<Chore>, lists: Map<Int, List<Chore>>, rounds: Int = 0 }

fn Model.accepts(self, seat: Int, ranking: Ranking, list: [Chore]) -> Bool {
  own = @held[seat]
  better = ranking.order[..ranking.order.find(own) else panic("it's ranked")]
  others = if list.last() == own { list[..list.size - 1] } else { list }
  @lists.has(seat)
    and not list.is_empty()
    and Set.of(list).size == list.size
    and others.all(chore => better.has(chore) and @lists.any((owner, _) => @held[owner] == chore))
}

fn Model.play(edit self) {
  while @lists.size >= 2 and @lists.all((_, list) => not list.is_empty()) {
    var settled = @lists.keys()
    for _ in 0..8 {
      settled = settled.filter(seat => settled.any(other => @lists[other][0] == @held[seat]))
    }

    for seat in settled { @held[seat] = @lists[seat][0] }
    gone = settled.map(seat => @held[seat])
    @lists.retain((seat, _) => not settled.has(seat))
    for _, edit list in @lists { list.retain(chore => not gone.has(chore)) }
    @rounds += 1
  }
}

test "any lists, good or bad, agree with a model" (size: Housemates, seed: Int) {
  var rng = random.new(seed), day = any_day(size, edit rng)
  seats = List.filled_by(size, seat => seat)
  var model = Model { held: day.board.dealt, lists: Map.of(seats, seat => (seat, List<Chore>())) }
  while model.lists.size >= 2 {
    seat = rng.below(size)
    ranking = copy day.rankings[seat]
    var list = any_order(edit rng)[..rng.below(6)].filter(chore => {
      ranking.misery(chore) < ranking.misery(model.held[seat]) or rng.below(4) == 0
    })

    if rng.below(8) == 0 { list.push(Chore.all[rng.below(8)]) }
    day.point(seat, list) catch _ {
      expect not model.accepts(seat, ranking, list)
      continue
    }

    expect model.accepts(seat, ranking, list)
    model.lists[seat] = list
    model.play()
    _ = day.play_rounds()
    expect day.board.held == model.held and day.board.in_play == model.lists.keys()
    expect day.board.rounds_played == model.rounds
    for each in seats {
      expect day.choices(each) == (model.lists.get(each) else [])
      expect day.is_asking(each) == (model.lists.get(each)?.size == 0)
    }
  }

  expect day.board.is_final()
}

// If a group could all do better, some of them would form a ring, in which each would rather have
// what the next was dealt. So anyone who envies nobody who's left is sent away, until nobody is.
test "if all point at their best, no group could have done better" (size: Housemates, seed: Int) {
  var rng = random.new(seed), day = any_day(size, edit rng)
  while not day.board.is_final() {
    seat = day.board.in_play.first_where(each => day.is_asking(each)) else panic("one is asked")
    order = day.rankings[seat].order.filter(chore => day.board.chores_in_play().has(chore))
    own = order.find(day.board.dealt[seat]) else panic("it's in play")
    day.point(seat, order[..rng.between(1, own + 1)])
    _ = day.play_rounds()
  }

  var group = List.filled_by(size, seat => seat)
  for _ in 0..size {
    group = group.filter(seat => {
      ranking = day.rankings[seat]
      misery = ranking.misery(day.board.held[seat])
      group.any(other => ranking.misery(day.board.dealt[other]) < misery)
    })
  }

  expect group.is_empty()
}
