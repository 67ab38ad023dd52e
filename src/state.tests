import ./chores { Chore, ranking_of }
import ./commands
import ./game { Move }
import ./outbox { max_backlog }
import ./teller { Pick, Writing }

const longest_remark = "x".repeat(1020)

// Eight names that take nearly as many bytes as any of this length can.
fn long_names(length: Int = 20) -> List<Text> {
  List.filled_by(8, i => "\u{20000}".repeat(length - 1) + "{i}")
}

// Each joins the flat on a new connection. Returns their clients.
fn State.move_in(edit self, names: [Text]) -> List<Int> fails Refusal {
  var tx = Tx.for_test()
  clients = names.map(_ => @connect())
  for i, client in clients { @join(edit tx, client, "flat", names[i]) }
  clients
}

// Eight start a week, and the first is skipped after two minutes. Returns their clients.
fn State.skip_first_of_eight(edit self, names: [Text]) -> List<Int> fails Refusal {
  var tx = Tx.for_test()
  clients = @move_in(names)
  @act(edit tx, clients[0], :start)
  _ = tasks.sleep(2m)
  @act(edit tx, clients[1], :skip(names[0]))
  clients
}

fn State.rank_alphabetically(edit self, client: Int) fails Refusal {
  var tx = Tx.for_test()
  @act(edit tx, client, :play(:rank(ranking_of(Chore.all))))
}

type Person = Int where 0 <= it < 5
type Deed = join | rejoin | quit | drop | start | look | skip(Person) | sleep | move(Int) | say

const move_lines = [
  "rank b c d i l s t v",
  "write b 1",
  "write t 8",
  "pick red 3",
  "point b",
  "point c",
]

fn State.attempt(edit self, client: Int, name: Str, key: Str, deed: Deed) fails Refusal {
  var tx = Tx.for_test()
  if deed is not :drop | :sleep { @hear_from(edit tx, client) }
  match deed {
    :join => @join(edit tx, client, "flat", name)
    :rejoin => @rejoin(edit tx, client, "flat", name, key)
    :quit => @quit(edit tx, client)
    :drop => @dismiss(edit tx, client, "")
    :start => @act(edit tx, client, :start)
    :look => @act(edit tx, client, :look)
    :say => @act(edit tx, client, :say(longest_remark))
    :skip(other) => @act(edit tx, client, :skip("p{other}"))
    :sleep => _ = tasks.sleep(2m)
    :move(n) => {
      line = move_lines[n.floor_mod(move_lines.size)]
      :act(action) = commands.parse(line) else panic("it's a move")
      @act(edit tx, client, action)
    }
  }
}

// Five people at one house. Each connects again whenever their connection ends.
type Party { state: State, clients: List<Int>, keys: List<Text> }

// The first three have moved in.
fn Party.new() -> Party {
  var state = State {}
  clients = List.filled_by(5, _ => state.connect())
  var party = Party { state, clients, keys: List.filled(5, Text("")) }
  for person in 0..3 { _ = party.step(person, :join) }
  party
}

// Returns how many bytes each person was sent.
fn Party.step(edit self, person: Person, deed: Deed) -> List<Int> {
  var draft = copy @state, tx = Tx.for_test(), sizes = List.filled(5, 0)
  draft.attempt(@clients[person], "p{person}", @keys[person], deed) catch _ { return sizes }
  @state = draft

  for owner, edit client in @clients {
    outbox = @state.take_outbox(client)
    sizes[owner] = outbox.text.size
    if outbox.text.cut_text("rejoin flat p{owner} ").1 is some(rest) { @keys[owner] = rest[..32] }
    if outbox.is_last {
      @state.disconnect(edit tx, client)
      client = @state.connect()
    }
  }

  sizes
}

// Three people have started a week. Then five do as they like, and nothing may panic.
test "whoever comes and goes, nothing is left behind" (steps: List<(Person, Deed)>) {
  var party = Party(), tx = Tx.for_test()
  _ = party.step(0, :start)
  for (person, deed) in steps { _ = party.step(person, deed) }

  for client in party.clients { party.state.disconnect(edit tx, client) }
  expect party.state.clients.is_empty()

  _ = tasks.sleep(10m)
  party.state.forget_old_houses()
  expect party.state.houses.is_empty() and party.state.empty_houses.is_empty()
}

type Other = Int where 1 <= it < 5

// Someone does the same two things over and over, on as many connections as that takes, and with no
// time passing. It has to stop reaching the first housemate before it could fill their outbox.
test "nothing that's repeated can flood a housemate" (
  has_started: Bool,
  other: Other,
  first: Deed,
  second: Deed,
) {
  var party = Party(), total = 0
  if has_started { _ = party.step(0, :start) }
  deeds = [first, second].filter(deed => deed is not :sleep)
  for round in 0..30 {
    sent = deeds.map(deed => party.step(other, deed)[0]).sum()
    total += sent
    expect round < 20 or sent == 0
  }

  // There may be seven doing it.
  expect 7 * total <= max_backlog
}

test "seven who say all that they may at once don't cut off the eighth" {
  var state = State {}, tx = Tx.for_test()
  clients = state.move_in(long_names())
  _ = tasks.sleep(1m)
  _ = state.take_outbox(clients[0])
  for client in clients[1..] {
    for _ in 0..8 { state.act(edit tx, client, :say(longest_remark)) }
    expect state.act(edit tx, client, :say(longest_remark)) fails :too_fast
  }

  expect not state.take_outbox(clients[0]).is_last
}

// Ranking alike makes the most rounds, and these are the longest names.
test "a skipped housemate hears all of a week that stand-ins finish at once" {
  var state = State {}, tx = Tx.for_test()
  clients = state.skip_first_of_eight(long_names())
  for client in clients[1..] { state.rank_alphabetically(client) }
  for client in clients[1..] {
    expect not state.take_outbox(clients[0]).is_last
    state.quit(edit tx, client)
  }

  state.act(edit tx, clients[0], :say(longest_remark))
  outbox = state.take_outbox(clients[0])
  expect outbox.text.size > max_backlog and not outbox.is_last
  expect outbox.text.contains("The week's misery")
}

fn State.expect_whole_week(edit self, listener: Int, name: Str, heard_before: Str) fails Refusal {
  outbox = @take_outbox(listener)
  expect not outbox.is_last
  heard = "{heard_before}{outbox.text}"
  expect heard.count("\nToday ") == 7 and heard.count("=== The week's misery ===") == 1

  var tx = Tx.for_test()
  @act(edit tx, listener, :look)
  expect @take_outbox(listener).text.contains("Housemates: {name}.\nWaiting for 2 more.\n")
}

// With these names, a week's news is sometimes just under the limit on an outbox.
test "in 300 houses, a listener hears the whole week when seven quit at the same moment" {
  set_time_limit(120s)
  names = "一丁丂七丄丅丆万".char_list().map(letter => "{letter}".repeat(20))
  for _ in 0..300 {
    var state = State {}, tx = Tx.for_test()
    clients = state.skip_first_of_eight(names)
    heard = state.take_outbox(clients[0]).text
    for client in clients[1..] { state.quit(edit tx, client) }
    state.expect_whole_week(clients[0], names[0], heard)
  }
}

// Makes the first move that's accepted, if the game is waiting for this client. All rank alike,
// which makes the most rounds.
fn State.move_if_awaited(edit self, client: Int, word: Str) {
  var tx = Tx.for_test(), moves: List<Move> = [:pick(Pick { word, number: 1 })]
  if @houses.at("flat").is_interruption(client, :play(moves[0])) { return }
  moves.push(:rank(ranking_of(Chore.all)))
  for chore in Chore.all {
    moves.push(:point([chore]))
    for flap in 1..=8 { moves.push(:write(Writing { flap, chore })) }
  }

  for move in moves {
    @act(edit tx, client, :play(move)) catch _ { continue }
    return
  }

  panic("no move was accepted")
}

type NameLength = Int where 1 <= it <= 20
type WordLength = Int where 1 <= it <= 1016
type Turns = Int where 0 <= it <= 80
type Remarks = Int where 0 <= it <= 8

// The listener reads everything for a while. Then, before the server can send any more, each of the
// seven moves, talks and quits.
test "a listener who keeps up hears all of any week that stand-ins finish" (
  name_length: NameLength,
  word_length: WordLength,
  turns: Turns,
  remarks: Remarks,
) {
  set_time_limit(120s)
  var state = State {}, tx = Tx.for_test(), heard = ""
  names = long_names(name_length)
  clients = state.skip_first_of_eight(names)
  word = "w".repeat(word_length)
  for _ in 0..turns {
    for client in clients[1..] { state.move_if_awaited(client, word) }
    news = clients.map(client => state.take_outbox(client).text)
    heard.add(news[0])
  }

  for client in clients[1..] {
    state.move_if_awaited(client, word)

    // Once the week is over, each takes over the seat and the allowance of the last to quit.
    for _ in 0..remarks {
      state.act(edit tx, client, :say(longest_remark)) catch :too_fast { break }
    }

    state.quit(edit tx, client)
  }

  state.expect_whole_week(clients[0], names[0], heard)
}

test "every seat gets a key of its own, and every house its own draw for seats" {
  var state = State {}, tx = Tx.for_test(), keys = Set<Text>(), tables = Set<Text>()
  for house in 0..100 {
    clients = List.filled_by(3, _ => state.connect())
    for i, client in clients { state.join(edit tx, client, "h{house}", "p{i}") }
    state.act(edit tx, clients[0], :start)
    for client in clients {
      lines = state.take_outbox(client).text.lines().map(line => Text(line))
      keys.add(lines[0].last_bytes(32))
      tables.extend(lines.filter(line => line.contains("Round the table")))
    }
  }

  expect keys.size == 300 and tables.size == 6
}

// Three people start a week in a new house. Returns their clients and their keys.
fn State.start_week(edit self, house: Str) -> List<(Int, Text)> fails Refusal {
  var tx = Tx.for_test(), seats = List<(Int, Text)>()
  for person in 0..3 {
    client = @connect()
    @join(edit tx, client, house, "p{person}")
    seats.push((client, Text(@take_outbox(client).text.lines()[0].last_bytes(32))))
  }

  @act(edit tx, seats[0].0, :start)
  seats
}

test "of 1,001 empty houses, only the first to empty is forgotten" {
  var state = State {}, tx = Tx.for_test(), keys = List<Text>()
  lived_in = state.start_week("lived")
  for (client, _) in lived_in[1..] { state.disconnect(edit tx, client) }
  for house in 0..1001 {
    seats = state.start_week("h{house}")
    for (client, _) in seats { state.disconnect(edit tx, client) }
    keys.push(seats[0].1)
  }

  expect state.houses.size() == 1 + 1000
  expect state.rejoin(edit tx, state.connect(), "h0", "p0", keys[0]) fails :no_such_seat
  for house in [1, 1000] {
    state.rejoin(edit tx, state.connect(), "h{house}", "p0", keys[house])
  }

  state.rejoin(edit tx, state.connect(), "lived", "p1", lived_in[1].1)
}

type Address = Int where 0 <= it < 4
type Resident = Int where 0 <= it < 3

type Visit =
  | cut_off(Address, Resident)
  | outage(Address)
  | rejoin(Address, Resident)
  | wrong_key(Address, Resident)
  | join(Address)
  | sleep_5m
  | sleep_1ms_short_of_5m

// What the model knows of one house. Its week never ends, since nobody moves.
data ModelHouse { keys: List<Text>, clients: List<Int?>, emptied_at: MonotonicTime }

// A state beside a plain model of it, with room for two empty houses. `empty` is oldest first.
type Street { state: State, houses: Map<Int, ModelHouse> = Map(), empty: List<Int> = [] }

fn Street.join(edit self, address: Int) {
  var draft = copy @state
  seats = draft.start_week("h{address}") catch refusal {
    expect refusal == :under_way and @is_kept(address)
    return
  }

  expect not @is_kept(address)
  @state = draft
  @empty.retain(each => each != address)
  @houses[address] = ModelHouse {
    keys: seats.map(seat => seat.1),
    clients: seats.map(seat => some(seat.0)),
    emptied_at: Clock.monotonic(),
  }
}

fn Street.is_kept(self, address: Int) -> Bool {
  house = @houses.get(address) else return false
  house.clients.any(client => client is not none)
    or (@empty.has(address) and Clock.monotonic() - house.emptied_at < 10m)
}

fn Street.cut_off(edit self, address: Int, resident: Int) {
  var tx = Tx.for_test()
  edit house = @houses.get(address) else panic("it was built")
  @state.disconnect(edit tx, house.clients[resident].take() else return)
  if house.clients.any(client => client is not none) { return }
  house.emptied_at = Clock.monotonic()
  @empty.push(address)
  if @empty.size > 2 { _ = @empty.remove(0) }
}

// The key that's typed is `owner`'s.
fn Street.rejoin(edit self, address: Int, resident: Int, owner: Int) {
  var draft = copy @state, tx = Tx.for_test()
  should_work = owner == resident and @is_kept(address)
  edit house = @houses.get(address) else panic("it was built")
  client = draft.connect()
  draft.rejoin(edit tx, client, "h{address}", "p{resident}", house.keys[owner]) catch refusal {
    expect refusal == if should_work { :too_fast } else { :no_such_seat }
    return
  }

  expect should_work
  @state = draft
  house.clients[resident] = client
  @empty.retain(each => each != address)
}

test "houses are kept and forgotten as a plain model says" (visits: List<Visit>) {
  var street = Street { state: State { max_empty_houses: 2 } }
  for address in 0..4 { street.join(address) }
  for visit in visits {
    match visit {
      :cut_off(address, resident) => street.cut_off(address, resident)
      :outage(address) => for resident in 0..3 { street.cut_off(address, resident) }
      :rejoin(address, resident) => street.rejoin(address, resident, resident)
      :wrong_key(address, resident) => street.rejoin(address, resident, (resident + 1) % 3)
      :join(address) => street.join(address)
      :sleep_5m => _ = tasks.sleep(5m)
      :sleep_1ms_short_of_5m => _ = tasks.sleep(5m - 1ms)
    }

    expect street.state.empty_houses.size() <= 2
  }

  for address in 0..4 { street.rejoin(address, 0, 0) }
}

test "a client that stops reading is cut off, and its outbox stops growing" {
  var state = State {}, tx = Tx.for_test()
  client = state.connect()
  for _ in 0..100 { state.tell(edit tx, client, "x".repeat(1000)) }
  outbox = state.take_outbox(client)
  expect outbox.is_last and outbox.text.ends_with("x\nYou fell too far behind.\n")
  expect outbox.text.size < max_backlog + 100
}

test "a client that stops reading is cut off by changed moves, or by a second week" {
  var state = State {}, tx = Tx.for_test()
  names = long_names()
  clients = state.skip_first_of_eight(names)
  if each(true, false) {
    for _ in 0..1000 {
      _ = tasks.sleep(1s)
      state.rank_alphabetically(clients[1])
    }
  } else {
    for client in clients[1..] { state.quit(edit tx, client) }
    expect not state.clients.at(clients[0]).outbox.is_last
    others = state.move_in(names[1..])
    state.act(edit tx, others[0], :start)
    _ = tasks.sleep(2m)
    state.act(edit tx, others[0], :skip(names[0]))
    for client in others { state.quit(edit tx, client) }
  }

  expect state.take_outbox(clients[0]).text.ends_with("\nYou fell too far behind.\n")
}
