// The state that all connections share: the houses, and what each client has yet to be sent. A
// change runs on a draft, so if it's refused or panics, the state stays as it was.
import codec
import shared_state { KeyQueue, SharedState, Table, Tx, Visitor }
import tasks
import ./commands { Action }
import ./house { House }
import ./outbox { Outbox }
import ./refusal { Refusal }

const max_empty_houses = 1000
const output_added = tasks.Notify.new()

pub shared port Shared = SharedState<State>

data Client { house: Text? = none, outbox: Outbox = Outbox {} }

// The listener's limit on connections bounds the clients, and the houses that they're in.
pub type State {
  houses: Table<Text, House> = Table(),
  empty_houses: KeyQueue<Text> = KeyQueue(),  // in the order that they emptied
  clients: Table<Int, Client> = Table(),
  next_client: Int = 0,
  max_empty_houses: Int = max_empty_houses,  // Tests lower this.
}

fn State.visit_tables(edit self, edit visitor: Visitor) {
  @houses.visit(edit visitor)
  @empty_houses.visit(edit visitor)
  @clients.visit(edit visitor)
}

pub fn new() -> SharedState<State> { shared_state.new(State {}, State.visit_tables) }

// This is woken whenever the client's outbox grows.
pub fn output_for(client: Int) -> tasks.Notify { output_added.derive(client) }

// Returns the new client's id.
pub fn State.connect(edit self) -> Int {
  client = @next_client
  @next_client += 1
  @clients.put(client, Client {})
  client
}

pub fn State.disconnect(edit self, edit tx: Tx, client: Int) {
  @leave_house(edit tx, client, house => house.disconnect(client, Clock.monotonic()))
  @clients.remove(client)
}

pub fn State.quit(edit self, edit tx: Tx, client: Int) {
  @leave_house(edit tx, client, house => house.quit(client, Clock.monotonic()))
  @dismiss(edit tx, client, "Goodbye.")
}

fn State.leave_house(edit self, edit tx: Tx, client: Int, leave: fn(edit House)) {
  house_name = @clients.at_to_edit(client).house.take() else return
  leave(edit @houses.at_to_edit(house_name))
  @deliver(edit tx, house_name)
  if @houses.at(house_name).is_abandoned(Clock.monotonic()) {
    @houses.remove(house_name)
  } else if @houses.at(house_name).is_deserted() {
    @empty_houses.push_back(house_name)
  }

  @forget_old_houses()
}

// There's no timer, so this has to come before looking up a house that a client has named.
pub fn State.forget_old_houses(edit self) {
  now = Clock.monotonic()
  while @empty_houses.first() is some(oldest) {
    if @empty_houses.size() <= @max_empty_houses and not @houses.at(oldest).is_abandoned(now) {
      return
    }

    @empty_houses.remove(oldest)
    @houses.remove(oldest)
  }
}

pub fn State.is_in_a_house(self, client: Int) -> Bool { @clients.at(client).house is not none }

pub fn State.join(edit self, edit tx: Tx, client: Int, house_name: Str, name: Str) fails Refusal {
  if @is_in_a_house(client) { fail Refusal.in_a_house }
  @forget_old_houses()
  new_house = House(house_name, Random.below(1 << 62), Clock.monotonic())
  edit house = @houses.get_or_insert(house_name, new_house)
  house.join(client, name, codec.hex(Random.bytes(16)))
  house.count_interruption(client, Clock.monotonic())
  @clients.at_to_edit(client).house = house_name
  @deliver(edit tx, house_name)
}

pub fn State.rejoin(edit self, edit tx: Tx, client: Int, house_name: Str, name: Str, key: Str)
    fails Refusal {
  if @is_in_a_house(client) { fail Refusal.in_a_house }
  @forget_old_houses()
  edit house = @houses.get_to_edit(house_name) else fail Refusal.no_such_seat
  previous = house.rejoin(client, name, key, Clock.monotonic())

  // This comes after the key's been checked, so that a stranger can't use up a seat's allowance.
  house.count_interruption(client, Clock.monotonic())
  if previous is some(replaced) {
    @clients.at_to_edit(replaced).house = none
    @dismiss(edit tx, replaced, "You have rejoined on another connection.")
  }

  @empty_houses.remove(house_name)
  @clients.at_to_edit(client).house = house_name
  @deliver(edit tx, house_name)
}

pub fn State.hear_from(edit self, edit tx: Tx, client: Int) {
  house_name = copy @clients.at(client).house else return
  @houses.at_to_edit(house_name).hear_from(client)
  @deliver(edit tx, house_name)
}

pub fn State.act(edit self, edit tx: Tx, client: Int, action: Action) fails Refusal {
  house_name = copy @clients.at(client).house else fail Refusal.not_in_a_house
  edit house = @houses.at_to_edit(house_name)
  now = Clock.monotonic()
  if house.is_interruption(client, action) { house.count_interruption(client, now) }
  house.act(client, action, now)
  @deliver(edit tx, house_name)
}

pub fn State.has_output(self, client: Int) -> Bool { @clients.at(client).outbox.text != "" }

pub fn State.take_outbox(edit self, client: Int) -> Outbox {
  replace(edit @clients.at_to_edit(client).outbox, Outbox {})
}

pub fn State.tell(edit self, edit tx: Tx, client: Int, text: Str) {
  @clients.at_to_edit(client).outbox.add(text)
  tx.wake_all(output_for(client))
}

// Sends the client a last line, and ends its connection.
pub fn State.dismiss(edit self, edit tx: Tx, client: Int, text: Str) {
  @tell(edit tx, client, text)
  @clients.at_to_edit(client).outbox.is_last = true
}

fn State.deliver(edit self, edit tx: Tx, house_name: Str) {
  for notice in @houses.at_to_edit(house_name).take_notices() {
    edit client = @clients.at_to_edit(notice.client)
    match notice.limit {
      :applies => client.outbox.add(notice.text)
      :exempt(week) => client.outbox.add_exempt(notice.text, week)
    }

    tx.wake_all(output_for(notice.client))
  }
}
