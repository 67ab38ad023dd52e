// When a newcomer, which is a connection that isn't in a house, is thrown out. Anyone may mistype,
// but a stranger may be speaking some other protocol, or guessing keys. The listener itself closes
// a connection that begins as HTTP does.
import ./refusal { Refusal }

pub const max_silence = 5m
const max_typos = 2

const connect_again = "Connect again, and begin with join or rejoin."

pub type Newcomer { typos: Int = 0 }

pub fn Newcomer.new() -> Newcomer { Newcomer {} }

// A farewell is sent in place of the usual refusal.
pub type Verdict = may_stay | thrown_out(farewell: Text)

// Call this once for each line that's refused.
pub fn Newcomer.judge(edit self, refusal: Refusal) -> Verdict {
  if refusal is :unknown_command { @typos += 1 }
  match refusal {
    :unknown_command if @typos > max_typos =>
      :thrown_out("Sorry, that isn't a command.\n{connect_again}")
    :unprintable | :no_such_seat => :thrown_out("Sorry, {refusal.message}\n{connect_again}")
    :too_long => :thrown_out("That line was too long.")
    else => :may_stay
  }
}
