// One house: who is in it, and what each of them is told. Nothing here waits or uses a port.
import random
import rate_limit { Bucket, BucketLimit }
import sha256
import ./commands { Action }
import ./game { Event, Game, HouseSize, max_housemates, min_housemates, Move, Stage }
import ./narration { look_alike, same_own_move, View }
import ./refusal { Refusal }
import ./stand_in
import ./teller { Pick }

const time_to_move = 2m     // After this, the others may skip anyone who is awaited.
const time_to_return = 10m  // An empty house keeps its week for this long.

// How often one seat may interrupt the others. Each time sends them about 1 KB at most, so seven
// seats at once can't fill the eighth's outbox.
const interruption_limit = BucketLimit { n: 1, per: 1s, burst: 8 }

// Whether a notice counts toward the limit on a client's backlog. News of a move that the game was
// waiting for is exempt, since a week only has so much of that. Anything else might be repeated.
pub type BacklogLimit = applies | exempt(week: Int)

// A line or several for one connection.
pub data Notice { client: Int, text: Text, limit: BacklogLimit = :applies }

// A member with no client has lost their connection in the middle of a week. The key lets them
// back in.
data Member { name: Text, key: Text, client: Int?, has_stand_in: Bool = false }

// `members` is in the order of the seats. There's only a game while a week is under way.
pub type House {
  name: Text,
  rng: random.Rng,
  members: List<Member> = [],
  game: Game? = none,
  weeks_started: Int = 0,
  asked_at: MonotonicTime,  // when the two minutes to move last began
  left_at: MonotonicTime,   // when a connection last left a week that was under way
  // Each seat has one, whoever is in it, so a new connection gains nothing.
  allowances: List<Bucket>,
  notices: List<Notice> = [],
}

pub fn House.new(name: Str, seed: Int, now: MonotonicTime) -> House {
  allowances = List.filled(max_housemates, Bucket.full(interruption_limit, now))
  House { name, rng: random.new(seed), asked_at: now, left_at: now, allowances }
}

pub fn House.is_deserted(self) -> Bool { @members.all(member => member.client is none) }

// True if nobody is connected, and there's no week that they may still come back to.
pub fn House.is_abandoned(self, now: MonotonicTime) -> Bool {
  claim if any member in @members { member.client is not none } { not result }

  @is_deserted() and (@game is none or now - @left_at >= time_to_return)
}

// Returns what has been said since the last call, for the caller to deliver.
pub fn House.take_notices(edit self) -> List<Notice> { replace(edit @notices, []) }

pub fn House.join(edit self, client: Int, name: Str, key: Str) fails Refusal {
  // A newcomer gets a new seat, under a new name, and only between weeks.
  claim succeeds
    == (old @game is none
      and (old @members).size < 8
      and every member in old @members { member.name != name })
  claim @members
    == if succeeds { old @members + [Member { name, key, client }] } else { old @members }

  if @game is not none { fail Refusal.under_way }
  if @members.any(member => member.name == name) { fail Refusal.name_taken }
  if @members.size >= max_housemates { fail Refusal.house_full }

  @members.push(Member { name, key, client })
  @tell(@members.size - 1, "If you're cut off during a week, type: rejoin {@name} {name} {key}")
  @tell_everyone("{name} moves into {@name}. {@lobby()}")
}

// Returns the client that had the seat until now, if the server hadn't noticed it go.
pub fn House.rejoin(edit self, client: Int, name: Str, key: Str, now: MonotonicTime) -> Int?
    fails Refusal {
  // A seat only changes hands for its own name and key.
  claim @members.size == (old @members).size and @game == old @game
  claim every seat, was in old @members {
    @members[seat] == was
      or (was.name == name and was.key == key and @members[seat] == Member { name, key, client })
  }

  // Those always get you back in.
  claim if (old @members).first_where(member => member.name == name) is some(member)
      and member.key == key {
    succeeds and result == member.client and @members.has(Member { name, key, client })
  } else {
    fails and identical(self, old self)
  }

  // The two minutes start again for the first one back, and for nobody else.
  claim if succeeds {
    @asked_at == if every was in old @members { was.client is none } { now } else { old @asked_at }
  }

  seat = @members.find_where(member => member.name == name) else fail Refusal.no_such_seat
  if not sha256.constant_time_eq(key, @members[seat].key) { fail Refusal.no_such_seat }

  // Nobody could move while the house stood empty, so that time isn't held against them.
  if @is_deserted() { @asked_at = now }
  replaced = replace(edit @members[seat].client, client)
  @members[seat].has_stand_in = false
  @tell_everyone("{name} is back.")
  @tell(seat, @outlook(seat))
  replaced
}

pub fn House.disconnect(edit self, client: Int, now: MonotonicTime) {
  // During a week, being cut off changes nothing in the game, and nobody loses their seat.
  claim @game == old @game
  claim if @game is not none {
    @members.size == (old @members).size and every seat, was in old @members {
      @members[seat] == was
        or (was.client == client and @members[seat] == Member { ..was, client: none })
    }
  }

  // If that empties the house, it's due to be forgotten after ten minutes, and no sooner.
  claim if @game is not none and every member in @members { member.client is none } {
    every later: MonotonicTime { @is_abandoned(later) == (later - now >= 10m) }
  }

  seat = @leave(client, now) else return
  name = @members[seat].name
  when = if @is_yet_to_rank(seat) { " once they've had two minutes to rank" } else { "" }
  @tell_everyone("{name} has lost their connection. Wait for them to rejoin, or skip them{when}.")
}

pub fn House.quit(edit self, client: Int, now: MonotonicTime) {
  // You can only give up your own seat.
  claim before House.hand_to_stand_in(_, handed, _) { (old @members).get(handed)?.client == client }

  seat = @leave(client, now) else return
  @tell_everyone("{@members[seat].name} walks out, and a stand-in takes over.")
  @hand_to_stand_in(seat, now)
}

// Returns the seat that's kept for this client. Between weeks there's none, and they move out.
fn House.leave(edit self, client: Int, now: MonotonicTime) -> Int? {
  seat = @seat_of(client)
  if @game is none {
    @move_out(seat)
    return none
  }

  @members[seat].client = none
  @left_at = now
  seat
}

fn House.move_out(edit self, seat: Int) {
  member = @members.remove(seat)
  @tell_everyone("{member.name} moves out.")
}

// Someone who types anything is at the table, and needs no stand-in.
pub fn House.hear_from(edit self, client: Int) {
  seat = @seat_of(client)
  if replace(edit @members[seat].has_stand_in, false) {
    @tell_everyone("{@members[seat].name} is back.")
  }
}

// True if the others would be told of this action, though it doesn't move the week on. Only those
// can be repeated without end.
pub fn House.is_interruption(self, client: Int, action: Action) -> Bool {
  match action {
    :say(_) => true
    :play(_) => not @awaited_seats().has(@seat_of(client))
    :look | :start | :skip(_) | :try_pick(_) => false
  }
}

pub fn House.count_interruption(edit self, client: Int, now: MonotonicTime) fails Refusal {
  edit allowance = @allowances[@seat_of(client)]
  if allowance.try_take(interruption_limit, now) is :wait(_) { fail Refusal.too_fast }
}

pub fn House.act(edit self, client: Int, action: Action, now: MonotonicTime) fails Refusal {
  // A move is only made for your own seat, or for one that has a stand-in.
  claim before House.make_move(house, mover, _) {
    house.members.get(mover) is some(member) and (member.client == client or member.has_stand_in)
  }

  // The move that you type is never made for anyone else.
  claim before House.play(house, mover, _, _) { house.members.get(mover)?.client == client }

  // Until the two minutes to rank are up, no action brings in a stand-in.
  claim if old @game is some(game) and game.phase is :ranking(_) and now - old @asked_at < 2m {
    House.hand_to_stand_in never called
  }

  // A try works just during picking. It changes nothing, and only you are sent its answer.
  claim if action is :try_pick(_) {
    succeeds == (old @game is some(game) and game.phase is :picking(_, _))
      and identical(self, House { ..old self, notices: @notices })
      and if succeeds {
        @notices.last() is some(answer)
          and answer.client == client
          and @notices == old @notices + [answer]
      } else {
        @notices == old @notices
      }
  }

  seat = @seat_of(client)
  match action {
    :look => @tell(seat, @outlook(seat))
    :say(message) => @tell_everyone("<{@members[seat].name}> {message}")
    :start => @start(seat, now)
    :skip(name) => @skip(name, now)
    :try_pick(pick) => @tell(seat, @landing(seat, pick))
    :play(move) => @play(seat, move, now)
  }
}

fn House.start(edit self, seat: Int, now: MonotonicTime) fails Refusal {
  if @game is not none { fail Refusal.under_way }
  size = HouseSize.of(@members.size) else fail Refusal.too_few
  starter = @members[seat].name

  // Seven days don't share the turns out evenly, so the seats are drawn by lot.
  @rng.shuffle(edit @members)
  @game = Game(size)
  @weeks_started += 1
  @tell_everyone("{starter} starts the week. Round the table: {@names().join(", ")}.")
  @begin_stage(now)
}

fn House.skip(edit self, name: Str, now: MonotonicTime) fails Refusal {
  // Only someone who is awaited can be skipped, and only after two minutes unless they're cut off.
  claim before House.hand_to_stand_in(_, skipped, _) {
    (old self).awaited_seats().has(skipped)
      and (old @members)[skipped].name == name
      and ((old @members)[skipped].client is none or now - old @asked_at >= 2m)
  }

  seat =
    @awaited_seats().first_where(each => @members[each].name == name) else fail Refusal.skip_usage
  if now - @asked_at < time_to_move {
    // A ranking lasts all week, so a moment's lost connection mustn't cost you yours.
    if @is_yet_to_rank(seat) { fail Refusal.still_ranking }
    if @members[seat].client is not none { fail Refusal.too_soon }
  }

  @tell_everyone("A stand-in plays for {name} until they're back.")
  @tell(seat, "Type look to take over again.")
  @hand_to_stand_in(seat, now)
}

fn House.hand_to_stand_in(edit self, seat: Int, now: MonotonicTime) {
  // Nobody else gets a stand-in.
  claim before House.play_stand_ins(house) {
    house.members.size == (old @members).size
      and every other, was in old @members { other == seat or house.members[other] == was }
  }

  earlier = @stage()
  @members[seat].has_stand_in = true
  @play_stand_ins()
  if @stage() != earlier { @begin_stage(now) }
}

fn House.play(edit self, seat: Int, move: Move, now: MonotonicTime) fails Refusal {
  claim if succeeds { House.make_move(_, seat, move) returned _ }

  earlier = @stage()
  @make_move(seat, move)
  @play_stand_ins()
  if @stage() != earlier { @begin_stage(now) }
}

fn House.make_move(edit self, seat: Int, move: Move) fails Refusal {
  edit game = @game else fail Refusal.not_started
  limit: BacklogLimit = if game.is_waiting_for(seat) { :exempt(@weeks_started) } else { :applies }
  events = game.play(seat, move)
  is_over = game.phase is :over
  @announce(events, limit)
  if is_over { @end_week() }
}

// Plays until the game is only waiting for people.
fn House.play_stand_ins(edit self) {
  while @game is some(game) {
    seat = game.awaited_seats().first_where(each => @members[each].has_stand_in) else return
    move = stand_in.choose_move(game, seat, edit @rng)
    @make_move(seat, move) catch e { panic("a stand-in's move was refused: {e.name}") }
  }
}

fn House.end_week(edit self) {
  @game = none
  for edit member in @members { member.has_stand_in = false }
  for seat in reverse 0..@members.size {
    if @members[seat].client is none { @move_out(seat) }
  }

  @tell_everyone(@lobby())
}

fn House.stage(self) -> Stage? { @game?.stage() }

// Asks for the new stage's moves, and starts the two minutes to make them.
fn House.begin_stage(edit self, now: MonotonicTime) {
  @asked_at = now
  for seat in @awaited_seats() { @tell(seat, @view(seat).prompt()) }
}

fn House.awaited_seats(self) -> List<Int> {
  game = @game else return []
  game.awaited_seats()
}

fn House.is_yet_to_rank(self, seat: Int) -> Bool {
  @game is some(game) and game.phase is :ranking(_) and game.is_waiting_for(seat)
}

fn House.lobby(self) -> Text {
  missing = min_housemates - @members.size
  next = if missing > 0 {
    "Waiting for {missing} more."
  } else {
    "> When everyone's in, type start."
  }

  "Housemates: {@names().join(", ")}.\n{next}"
}

fn House.outlook(self, seat: Int) -> Text {
  if @game is none { return @lobby() }
  awaited = @awaited_seats()
  waiting = "Waiting for {awaited.map(each => @members[each].name).join(", ")}."
  prompt = if awaited.has(seat) { "\n{@view(seat).prompt()}" } else { "" }
  "{@view(seat).summary()}\n{waiting}{prompt}"
}

// What you're shown when you look or rejoin depends on nothing in the game that's secret from you.
pub proof fn outlook_keeps_secrets(a: House, b: House, seat: Int) {
  require a.members == b.members
  require a.game is some(x)
    and b.game is some(y)
    and look_alike(x, y, seat)
    and same_own_move(x, y, seat)
  claim if a.outlook(seat) returns first and b.outlook(seat) returns second { first == second }

  if a.game is some(x) and b.game is some(y) { narration.same_are_awaited(x, y, seat) }
  narration.summary_keeps_secrets(a.view(seat), b.view(seat))
  if a.awaited_seats().has(seat) { narration.prompt_keeps_secrets(a.view(seat), b.view(seat)) }
}

fn House.landing(self, seat: Int, pick: Pick) -> Text fails Refusal {
  if @game is none { fail Refusal.not_started }
  @view(seat).landing(pick) else fail Refusal.wrong_phase
}

fn House.view(self, seat: Int) -> View {
  View { game: @game else panic("a week is under way"), names: @names(), seat }
}

fn House.names(self) -> List<Text> { @members.map(member => member.name) }

fn House.seat_of(self, client: Int) -> Int {
  @members.find_where(member => member.client == client) else panic("the client is a member")
}

fn House.tell(edit self, seat: Int, text: Str) {
  if @members[seat].client is some(client) { @notices.push(Notice { client, text }) }
}

fn House.tell_everyone(edit self, text: Str) {
  for seat in 0..@members.size { @tell(seat, text) }
}

// Tells everyone what came of a move, each as it's seen from their own seat.
fn House.announce(edit self, events: [Event], limit: BacklogLimit) {
  // Everyone's totals are secret until then.
  proved require if events.has(:week_ended) { @game is some(game) and game.phase is :over }

  for seat in 0..@members.size {
    client = @members[seat].client else continue
    text = events.map(event => @view(seat).describe(event)).join("\n")
    @notices.push(Notice { client, text, limit })
  }
}
