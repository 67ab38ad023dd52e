import ./chores { Chore, Ranking, ranking_of }
import ./rounds { Board }
import ./teller { Teller, Writing }

// Each client's number is also its name and its key.
fn started_house(size: HouseSize, seed: Int, now: MonotonicTime) -> House {
  var house = House("flat", seed, now)
  for client in 0..size { house.join(client, "{client}", "{client}") }
  house.act(0, :start, now)
  _ = house.take_notices()
  house
}

// This works even while that client is cut off.
fn House.client_at(self, seat: Int) -> Int {
  @members[seat].key.to_int() else panic("it's a number")
}

fn House.come_back(edit self, seat: Int, now: MonotonicTime) {
  client = @client_at(seat)
  _ = @rejoin(client, "{client}", "{client}", now)
}

// Returns what this client has been told, and drops everyone else's notices. It leaves out the
// standings, since the totals are no secret once the week is over.
fn House.heard_by(edit self, client: Int) -> Text {
  notices = @take_notices().filter(notice => notice.client == client)
  notices.map(notice => Text(notice.text.cut_text("=== The week's misery").0)).join("\n")
}

fn House.board(self) -> Board {
  :pointing(pointing) = (@game else panic("it's under way")).phase else panic("it's time to point")
  pointing.board
}

test "look names everyone who is awaited, and only prompts you if you are" {
  now = Clock.monotonic()
  var house = started_house(3, 1, now)
  [first, second, third] = house.names() else panic("there are three")
  client = house.client_at(1)
  house.act(client, :look, now)
  expect house.heard_by(client).contains("Waiting for {first}, {second}, {third}.\nThe chores: ")

  house.act(client, :play(:rank(ranking_of(Chore.all))), now)
  house.act(client, :look, now)
  expect house.heard_by(client).ends_with("Waiting for {first}, {third}.")
}

test "look and rejoin repeat what your stand-in chose, until the last move is in" (
  size: HouseSize,
  seed: Int,
) {
  var now = Clock.monotonic(), rng = random.new(seed)
  var house = started_house(size, seed, now)
  while house.game is some(game) and game.days.size < 2 {
    seat = rng.choice(game.awaited_seats()) else panic("somebody is awaited")
    client = house.client_at(seat)

    // Only a ranking, a pick or a pointing has several seats awaited.
    if game.awaited_seats().size == 1 {
      house.act(client, :play(stand_in.choose_move(game, seat, edit rng)), now)
      _ = house.take_notices()
      continue
    }

    now += 2m
    house.act(house.client_at((seat + 1) % size), :skip("{client}"), now)
    news = house.heard_by(client)
    confirmation = news.cut_text("take over again.\n").1 else panic("they were told")
    expect confirmation.starts_with("You")

    house.act(client, :look, now)
    look = house.heard_by(client)
    expect look.contains("\n{confirmation}\nWaiting for ") and not look.contains("\n>")

    house.come_back(seat, now)
    expect house.heard_by(client) == "{client} is back.\n{look}"
  }
}

type Seat = Int where 0 <= it < 3
type Doing = cut_off | come_back | quit | rank | skip(Seat) | wait_1m | wait_1ms_short_of_1m

// A week that stand-ins finished may come first, and must leave none of them behind.
test "unless you quit, nobody ranks for you until you've had two minutes" (
  has_played: Bool,
  steps: List<(Seat, Doing)>,
) {
  var now = Clock.monotonic()
  var house = started_house(3, 1, now)
  if has_played {
    now += 2m
    for name in house.names() { house.act(0, :skip(name), now) }
    house.act(0, :start, now)
  }

  ranking = ranking_of(Chore.all)
  var since = now, unranked: List<Int> = [0, 1, 2]
  for (seat, doing) in steps {
    client = house.client_at(seat)
    match doing {
      :wait_1m => now += 1m
      :wait_1ms_short_of_1m => now += 1m - 1ms
      :come_back => {
        if house.is_deserted() { since = now }
        house.come_back(seat, now)
      }
      _ if house.members[seat].client is none => {}
      :cut_off => house.disconnect(client, now)
      :quit | :rank => {
        if doing is :quit {
          house.quit(client, now)
        } else {
          house.act(client, :play(:rank(ranking)), now)
        }

        unranked.retain(each => each != seat)
      }
      :skip(other) => {
        if now - since >= 2m { unranked.retain(each => each != other) }
        house.act(client, :skip(house.members[other].name), now) catch _ {}
      }
    }

    is_ranking = house.game?.phase is some(:ranking(_))
    expect is_ranking == not unranked.is_empty()
    if not is_ranking { return }
    expect house.awaited_seats() == unranked
  }
}

test "the flap that you're told may be your stand-in's, or the eighth that was written for you" (
  size: HouseSize,
  seed: Int,
) {
  var now = Clock.monotonic(), rng = random.new(seed)
  var house = started_house(size, seed, now), heard = ""
  client = house.client_at(size - 1)  // On Monday, the last seat is counted first.
  now += 2m
  house.act(house.client_at(0), :skip("{client}"), now)
  while house.game is some(game) and game.phase is not :picking(_, _) {
    seat = game.awaited_seats()[0]
    house.act(house.client_at(seat), :play(stand_in.choose_move(game, seat, edit rng)), now)
    heard.add("{house.heard_by(client)}\n")
  }

  expect heard.contains("You pick absent and ") and heard.count("That's ") == 1
  house.hear_from(client)
  for flap in 1..=8 {
    house.act(client, :play(:pick(Pick { word: "lavender", number: flap })), now)
    chore = Chore.all.first_where(each => heard.contains("write {each.name} under flap {flap}."))
    writer = house.names()
      .first_where(name => { heard.contains("{name} writes something under flap {flap}.") })

    clause = if chore is some(own) {
      "where you wrote {own.name}"
    } else {
      "which {writer else panic("somebody wrote it")} wrote"
    }

    expect house.heard_by(client).ends_with("\nThat's {8 + flap} steps, to flap {flap}, {clause}.")
  }
}

// All rank alike, and Monday's chores have been dealt.
fn house_at_pointing(size: HouseSize, seed: Int, now: MonotonicTime) -> House {
  var house = started_house(size, seed, now), rng = random.new(seed)
  ranking = ranking_of(Chore.all)
  for client in 0..size { house.act(client, :play(:rank(ranking)), now) }
  while house.game is some(game) and game.phase is not :pointing(_) {
    seat = game.awaited_seats()[0]
    house.act(house.client_at(seat), :play(stand_in.choose_move(game, seat, edit rng)), now)
  }

  _ = house.take_notices()
  house
}

test "eight who rank alike and list all their choices play seven rounds at once" (seed: Int) {
  now = Clock.monotonic()
  var house = house_at_pointing(8, seed, now)
  dealt = house.board().dealt
  for seat, own in dealt {
    _ = house.take_notices()
    house.act(house.client_at(seat), :play(:point(Chore.all[..Int(own) + 1])), now)
  }

  news = house.heard_by(0)
  expect news.count("Round ") == 6
    and news.contains("Round 7!")
    and not news.contains("point CHORE")
  expect not news.contains("A circle closes") and news.count("nobody escapes") == 1
  expect house.game?.days == [dealt]

  unlucky = house.client_at(dealt.find(:vacuuming) else panic("all were dealt"))
  expect news.count("    {unlucky} points at") == 7 and not news.contains("    {unlucky} keeps")
}

// Two houses that play the same week, except for what's secret from the watcher.
type Twins { houses: List<House>, watcher: Int, rng: random.Rng, now: MonotonicTime }

fn Twins.new(size: HouseSize, seed: Int) -> Twins {
  now = Clock.monotonic()
  var rng = random.new(seed)
  watcher = rng.below(size)
  Twins { houses: List.filled(2, started_house(size, seed, now)), watcher, rng, now }
}

fn Twins.game(self, world: Int) -> read Game { @houses[world].game else panic("it's under way") }

// What this seat would be told if it rejoined, looked or tried anything else just now.
fn House.probe(self, seat: Int, moves: [Move], tried: Pick, now: MonotonicTime) -> List<Text> {
  client = @client_at(seat)
  var house = copy self
  house.come_back(seat, now)
  var replies: List<Text> = [house.heard_by(client)]
  actions = [Action.look, :start, :try_pick(tried)] + @names().map(name => Action.skip(name))
  for action in actions + moves.map(move => Action.play(move)) {
    house = copy self
    house.act(client, action, now) catch refusal {
      replies.push(refusal.message)
      continue
    }

    replies.push(house.heard_by(client))
  }

  replies
}

fn Twins.compare(edit self) {
  client = @houses[0].client_at(@watcher)
  expect @houses[0].heard_by(client) == @houses[1].heard_by(client)
  if @houses[0].game is none { return }

  chore = Chore.all[@rng.below(8)]
  writing = Writing { flap: @rng.between(1, 8), chore }
  var moves: List<Move> = [:rank(@any_ranking()), :write(writing), :pick(@any_pick())]

  // Pointing last would bring on rounds that weren't planned, and rightly show other choices.
  if @game(0).phase is not :pointing(_) or @game(0).awaited_seats() != [@watcher] {
    moves.push(:point([chore]))
  }

  tried = @any_pick()
  replies = @houses.map(house => house.probe(@watcher, moves, tried, @now))
  expect replies[0] == replies[1]
}

// `moves` has one for each house. In the second, the others also try a pick before they make one.
fn Twins.play(edit self, seat: Int, moves: [Move]) {
  if seat != @watcher and moves[1] is :pick(_) {
    tried = @any_pick()
    @houses[1].act(@houses[1].client_at(seat), :try_pick(tried), @now)
  }

  for world, edit house in @houses { house.act(house.client_at(seat), :play(moves[world]), @now) }
  @compare()
}

// The seat is cut off and skipped, and comes back once its stand-in has moved.
fn Twins.step_out(edit self, seat: Int) {
  if @game(0).phase is :ranking(_) { @now += 2m }
  for edit house in @houses {
    house.disconnect(house.client_at(seat), @now)
    house.act(house.client_at(@watcher), :skip(house.members[seat].name), @now)
    house.come_back(seat, @now)
  }

  @compare()
}

fn Twins.any_ranking(edit self) -> Ranking {
  var order = copy Chore.all[..]
  @rng.shuffle(edit order)
  ranking_of(order)
}

fn Twins.any_pick(edit self) -> Pick {
  Pick { word: "x".repeat(@rng.between(1, 9)), number: @rng.between(1, 8) }
}

// Any list that this seat may give in all of these houses.
fn Twins.any_list(edit self, board: Board, seat: Int, worlds: [Int]) -> List<Chore> {
  rankings = worlds.map(world => @game(world).rankings[seat])
  own = board.dealt[seat]
  var list = board.chores_in_play()
    .filter(chore => rankings.all(each => each.misery(chore) < each.misery(own)))
  @rng.shuffle(edit list)
  list.push(own)
  list[..@rng.between(1, list.size)]
}

// Everyone makes their final move, which is in `finals`. Before that, the others or their stand-ins
// make one that differs between the houses. The watcher never goes last, as its probes would then
// end the phase, and rightly show those moves.
fn Twins.move_in_secret(edit self, finals: [List<Move>]) {
  last = (@watcher + @rng.between(1, finals.size - 1)) % finals.size
  for i in 1..=finals.size {
    seat = (last + i) % finals.size
    if seat != @watcher and seat != last {
      if @rng.below(2) == 0 {
        @step_out(seat)
      } else {
        @play(seat, [0, 1].map(world => match finals[seat][world] {
          :rank(_) => Move.rank(@any_ranking())
          :point(_) => Move.point(@any_list(@houses[0].board(), seat, [world]))
          :pick(_) | :write(_) => Move.pick(@any_pick())
        }))
      }
    }

    @play(seat, finals[seat])
  }
}

fn Twins.rank(edit self) {
  @move_in_secret(List.filled_by(@game(0).size, seat => {
    first = @any_ranking()
    second = if seat == @watcher { copy first } else { @any_ranking() }
    [Move.rank(first), Move.rank(second)]
  }))
}

fn Twins.teller(self, world: Int) -> Teller {
  match @game(world).phase {
    :writing(teller) | :picking(teller, _) => teller
    else => panic("there's no teller")
  }
}

// With `is_trading`, two of the others in a row trade chores in the second house.
fn Twins.write(edit self, is_trading: Bool) {
  game = copy @game(0)
  turns = List
    .filled_by(7, turn => turn)
    .filter(turn => game.writer(turn) != @watcher and game.writer(turn + 1) != @watcher)
  traded = if is_trading { @rng.choice(turns) } else { none }
  for turn in 0..7 {
    seat = game.writer(turn)

    // After the seventh writing, a stand-in would go straight on to pick.
    may_step_out = seat != @watcher and turn < 6 and traded != turn and traded != turn - 1
    if may_step_out and @rng.below(4) == 0 {
      @step_out(seat)
      continue
    }

    flap = @rng.choice(@teller(0).blank_flaps()) else panic("a flap is left")
    var left = @teller(0).unwritten_chores()
    @rng.shuffle(edit left)
    chores: List<Chore> = if traded == turn - 1 {
      [1, 0].map(other => @teller(other).writings[turn - 1].chore)
    } else {
      [left[0], left[if traded == turn { 1 } else { 0 }]]
    }

    @play(seat, chores.map(chore => Move.write(Writing { flap, chore })))
  }
}

// Picks, by seat, that leave the traded flaps closed.
fn Twins.final_picks(edit self) -> List<Pick> {
  game = copy @game(0)
  loop {
    picks = List.filled_by(game.size, _ => @any_pick())
    counted = game.counting_seats().map(seat => picks[seat])
    if @teller(0).deal(game.first_flap(), counted) == @teller(1).deal(game.first_flap(), counted) {
      return picks
    }
  }
}

// A list that a seat will give, and those of its chores that will be pointed at.
data Plan { seat: Int, list: List<Chore>, used: List<Chore> = [] }

// Plays the day's rounds on a copy. The first plans are one for each seat, in order.
fn Twins.plan_rounds(edit self) -> List<Plan> {
  var game = copy @game(0), plans = List<Plan>()
  while game.phase is :pointing(pointing) {
    asked = game.awaited_seats()[0]
    list = @any_list(pointing.board, asked, [0, 1])
    plans.push(Plan { seat: asked, list })
    [_, :rounds_played(played), ..] = game.play(asked, :point(list)) else continue
    for round in played {
      for seat in round.before.in_play {
        edit plan = plans.last_where(each => each.seat == seat) else panic("they gave a list")
        plan.used.push_unique(round.market.held[round.market.wants[seat]])
      }
    }
  }

  plans
}

// In the second house, the others only list the chores that they go on to point at.
fn Twins.point(edit self) {
  size = @game(0).size
  plans = @plan_rounds()
  moves = plans.map(plan => {
    second = if plan.seat == @watcher { plan.list } else { plan.used }
    [plan.list, second].map(list => Move.point(list))
  })

  @move_in_secret(moves[..size])
  for i in size..plans.size { @play(plans[i].seat, moves[i]) }
}

test "other people's secrets change nothing that you're told all week" (
  size: HouseSize,
  seed: Int,
) {
  var twins = Twins(size, seed)
  twins.rank()
  for _ in 0..7 {
    twins.write(is_trading: size <= 6)  // Both traded flaps have to stay closed.
    twins.move_in_secret(twins.final_picks().map(pick => List.filled(2, Move.pick(pick))))
    twins.point()
  }

  expect twins.houses.all(house => house.game is none)
}

// In a house of seven or eight, the deal then opens a traded flap.
test "what others wrote changes nothing that you're told before the deal" (
  size: HouseSize,
  seed: Int,
) {
  var twins = Twins(size, seed)
  twins.rank()
  twins.write(is_trading: true)
  expect twins.teller(0) != twins.teller(1)

  // One pick is held back, so that the watcher's probes can't bring on the deal.
  for seat in 0..size {
    if seat != (twins.watcher + 1) % size {
      twins.play(seat, List.filled(2, Move.pick(twins.any_pick())))
    }
  }
}

test "at any point in a week, a try only sends its answer, and leaves the week as it was" (
  size: HouseSize,
  seed: Int,
  pick: Pick,
) {
  var now = Clock.monotonic(), rng = random.new(seed)
  var house = started_house(size, seed, now)
  while house.game is some(game) {
    now += 1s
    client = rng.below(size)
    var after = copy house
    if game.phase is :picking(_, _) {
      after.act(client, :try_pick(pick), now)
      expect after.take_notices() is [notice] and notice.client == client
    } else {
      expect after.act(client, :try_pick(pick), now) fails :wrong_phase
    }

    expect after.game == game
      and after.members == house.members
      and after.asked_at == house.asked_at
    seat = rng.choice(game.awaited_seats()) else panic("somebody is awaited")
    house.act(house.client_at(seat), :play(stand_in.choose_move(game, seat, edit rng)), now)
    _ = house.take_notices()
  }
}

test "an outage at any point leaves the week exactly as it was" (size: HouseSize, seed: Int) {
  var now = Clock.monotonic(), rng = random.new(seed)
  var house = started_house(size, seed, now), seats = List.filled_by(size, seat => seat)
  while house.game is some(game) {
    seat = rng.choice(game.awaited_seats()) else panic("somebody is awaited")
    move = stand_in.choose_move(game, seat, edit rng)
    if rng.below(10) == 0 {
      before = copy house
      rng.shuffle(edit seats)
      for each in seats { house.disconnect(house.client_at(each), now) }
      expect not house.is_abandoned(now + 10m - 1ms) and house.is_abandoned(now + 10m)

      now += 9m
      rng.shuffle(edit seats)
      for each in seats { house.come_back(each, now) }
      expect house.game == before.game and house.members == before.members
    }

    house.act(house.client_at(seat), :play(move), now)
    _ = house.take_notices()
  }
}

// The others are cut off, quit or just fall silent, each at its own point in the week.
test "one housemate can finish the week, whenever the others wander off" (
  size: HouseSize,
  seed: Int,
) {
  var now = Clock.monotonic(), rng = random.new(seed), heard = ""
  var house = started_house(size, seed, now), away = Set<Int>()
  while house.game is some(game) {
    seat = rng.choice(game.awaited_seats()) else panic("somebody is awaited")
    move = stand_in.choose_move(game, seat, edit rng)
    client = house.client_at(seat)
    if away.has(client) {
      if game.phase is :ranking(_) {
        expect house.act(0, :skip("{client}"), house.asked_at + 119s) fails :still_ranking
        now += 2m
      } else if house.members[seat].client is not none {
        expect house.act(0, :skip("{client}"), house.asked_at + 119s) fails :too_soon
        now += 2m
      }

      house.act(0, :skip("{client}"), now)
    } else if client != 0 and rng.below(20) == 0 {
      away.add(client)
      match rng.below(3) {
        0 => house.disconnect(client, now)
        1 => house.quit(client, now)
        else => {}
      }
    } else {
      house.act(client, :play(move), now)
    }

    expect house.awaited_seats().all(each => not house.members[each].has_stand_in)
    heard.add(house.heard_by(0))
  }

  expect heard.count("Everyone points!") == 7
  expect house.members.all(member => member.client is not none and not member.has_stand_in)
}
