// One house: who is in it, and what each of them is told. Nothing here waits or uses a port.
import ./refusal { Refusal }

const max_housemates = 8

// A line or several for one connection.
pub data Notice { client: Int, text: Text }

data Member { name: Text, client: Int }

pub type House { name: Text, members: List<Member> = [], notices: List<Notice> = [] }

pub fn House.new(name: Str) -> House { House { name } }

pub fn House.is_deserted(self) -> Bool { @members.is_empty() }

// Returns what has been said since the last call, for the caller to deliver.
pub fn House.take_notices(edit self) -> List<Notice> { replace(edit @notices, []) }

pub fn House.join(edit self, client: Int, name: Str) fails Refusal {
  if @members.any(member => member.name == name) { fail Refusal.name_taken }
  if @members.size >= max_housemates { fail Refusal.house_full }

  @members.push(Member { name, client })
  @tell_everyone("{name} moves into {@name}. Housemates: {@names().join(", ")}.")
}

pub fn House.disconnect(edit self, client: Int) {
  member = @members.remove(@seat_of(client))
  @tell_everyone("{member.name} moves out.")
}

fn House.names(self) -> List<Text> { @members.map(member => member.name) }

fn House.seat_of(self, client: Int) -> Int {
  @members.find_where(member => member.client == client) else panic("the client is a member")
}

fn House.tell(edit self, seat: Int, text: Str) {
  @notices.push(Notice { client: @members[seat].client, text })
}

fn House.tell_everyone(edit self, text: Str) {
  for seat in 0..@members.size { @tell(seat, text) }
}
