// Turns a line that a player typed into a command.
import unicode
import ./refusal { Refusal }

const max_name_length = 20

pub type Command = nothing | help | quit | join(house: Text, name: Text)

pub const help_text = """
  Commands:
    join HOUSE NAME   move into a house, which is made if it's new
    help              show this list
    quit              leave
  """

pub fn parse(line: [u8]) -> Command fails Refusal {
  typed = (line.utf8() else fail Refusal.unprintable).replace("\t", " ")

  // With a control character, such as CR, a player's words could pass for the server's.
  if typed.char_list().any(c => c.is_unsafe_to_print()) { fail Refusal.unprintable }

  lowered = unicode.name_key(typed)
  match lowered.words().list() {
    [] => :nothing
    ["help", ..] => :help
    ["quit"] => :quit
    ["join", house, name] if is_name(house) and is_name(name) => :join(house, name)
    ["join", ..] => fail Refusal.join_usage
    else => fail Refusal.unknown_command
  }
}

fn is_name(word: Str) -> Bool {
  word.char_count() <= max_name_length
    and word.char_list().all(c => unicode.is_letter(c) or c.is_digit())
}
