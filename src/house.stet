// One house: who is in it, and what each of them is told. Nothing here waits or uses a port.
import random
import sha256
import ./commands { Action }
import ./game { Game, HouseSize, max_housemates, min_housemates, Move }
import ./narration { View }
import ./refusal { Refusal }

// A line or several for one connection.
pub data Notice { client: Int, text: Text }

// A member with no client has lost their connection in the middle of a week. The key lets them
// back in.
data Member { name: Text, key: Text, client: Int? }

// `members` is in the order of the seats. There's only a game while a week is under way.
pub type House {
  name: Text,
  rng: random.Rng,
  members: List<Member> = [],
  game: Game? = none,
  notices: List<Notice> = [],
}

pub fn House.new(name: Str, seed: Int) -> House { House { name, rng: random.new(seed) } }

pub fn House.is_deserted(self) -> Bool { @members.all(member => member.client is none) }

// Returns what has been said since the last call, for the caller to deliver.
pub fn House.take_notices(edit self) -> List<Notice> { replace(edit @notices, []) }

pub fn House.join(edit self, client: Int, name: Str, key: Str) fails Refusal {
  if @game is not none { fail Refusal.under_way }
  if @members.any(member => member.name == name) { fail Refusal.name_taken }
  if @members.size >= max_housemates { fail Refusal.house_full }

  @members.push(Member { name, key, client })
  @tell(@members.size - 1, "If you're cut off during a week, type: rejoin {@name} {name} {key}")
  @tell_everyone("{name} moves into {@name}. {@lobby()}")
}

// Returns the client that had the seat until now, if the server hadn't noticed it go.
pub fn House.rejoin(edit self, client: Int, name: Str, key: Str) -> Int? fails Refusal {
  seat = @members.find_where(member => member.name == name) else fail Refusal.no_such_seat
  if not sha256.constant_time_eq(key, @members[seat].key) { fail Refusal.no_such_seat }

  replaced = replace(edit @members[seat].client, client)
  @tell_everyone("{name} is back.")
  @tell(seat, @outlook(seat))
  replaced
}

pub fn House.disconnect(edit self, client: Int) {
  seat = @seat_of(client)
  if @game is none { return @move_out(seat) }
  @members[seat].client = none
  @tell_everyone("{@members[seat].name} has lost their connection.")
}

fn House.move_out(edit self, seat: Int) {
  member = @members.remove(seat)
  @tell_everyone("{member.name} moves out.")
}

pub fn House.act(edit self, client: Int, action: Action) fails Refusal {
  seat = @seat_of(client)
  match action {
    :look => @tell(seat, @outlook(seat))
    :say(message) => @tell_everyone("<{@members[seat].name}> {message}")
    :start => @start(seat)
    :play(move) => @play(seat, move)
  }
}

fn House.start(edit self, seat: Int) fails Refusal {
  if @game is not none { fail Refusal.under_way }
  size = HouseSize.of(@members.size) else fail Refusal.too_few
  starter = @members[seat].name

  // Seven days don't share the turns out evenly, so the seats are drawn by lot.
  @rng.shuffle(edit @members)
  @game = Game(size)
  @tell_everyone("{starter} starts the week. Round the table: {@names().join(", ")}.")
  @prompt_awaited()
}

fn House.play(edit self, seat: Int, move: Move) fails Refusal {
  edit game = @game else fail Refusal.not_started
  events = game.play(seat, move)
  is_over = game.phase is :over
  for listener in 0..@members.size {
    @tell(listener, events.map(event => @view(listener).describe(event)).join("\n"))
  }

  if is_over {
    @end_week()
  } else if move is :write(_) or events.size > 1 {
    // The turn or the phase has changed. After any other move, the rest have already been asked.
    @prompt_awaited()
  }
}

fn House.end_week(edit self) {
  @game = none
  for seat in reverse 0..@members.size {
    if @members[seat].client is none { @move_out(seat) }
  }

  @tell_everyone(@lobby())
}

fn House.prompt_awaited(edit self) {
  for seat in @awaited_seats() { @tell(seat, @view(seat).prompt()) }
}

fn House.awaited_seats(self) -> List<Int> {
  game = @game else return []
  List.filled_by(@members.size, seat => seat).filter(seat => game.is_waiting_for(seat))
}

fn House.lobby(self) -> Text {
  missing = min_housemates - @members.size
  next = if missing > 0 {
    "Waiting for {missing} more."
  } else {
    "> When everyone's in, type start."
  }

  "Housemates: {@names().join(", ")}.\n{next}"
}

fn House.outlook(self, seat: Int) -> Text {
  if @game is none { return @lobby() }
  awaited = @awaited_seats()
  waiting = "Waiting for {awaited.map(each => @members[each].name).join(", ")}."
  prompt = if awaited.has(seat) { "\n{@view(seat).prompt()}" } else { "" }
  "{@view(seat).summary()}\n{waiting}{prompt}"
}

fn House.view(self, seat: Int) -> View {
  View { game: @game else panic("a week is under way"), names: @names(), seat }
}

fn House.names(self) -> List<Text> { @members.map(member => member.name) }

fn House.seat_of(self, client: Int) -> Int {
  @members.find_where(member => member.client == client) else panic("the client is a member")
}

fn House.tell(edit self, seat: Int, text: Str) {
  if @members[seat].client is some(client) { @notices.push(Notice { client, text }) }
}

fn House.tell_everyone(edit self, text: Str) {
  for seat in 0..@members.size { @tell(seat, text) }
}
