// Turns a line that a player typed into a command.
import unicode
import ./chores { Chore, Ranking }
import ./game { Move }
import ./refusal { Refusal }
import ./teller { Flap, Pick, Writing }

const max_name_length = 20

pub type Command =
  | nothing
  | help
  | quit
  | join(house: Text, name: Text)
  | rejoin(house: Text, name: Text, key: Text)
  | act(Action)

// What a housemate can do in their house.
pub type Action = look | say(Text) | start | skip(name: Text) | try_pick(Pick) | play(Move)

pub const help_text = """
  Commands:
    join HOUSE NAME   move into a house, which is made if it's new
    rejoin ...        take your seat back, with the line you were given on joining
    start             begin a week, once three to eight are in
    rank CHORE...     rank all eight chores, least hated first
    write CHORE FLAP  on your turn, hide a chore under a flap
    pick WORD NUMBER  choose your count: a step for each letter, then NUMBER more
    try WORD NUMBER   see where a count would land, without picking it
    point CHORE...    ask for a chore you'd rather have, or keep your own
                      You may give several, best first, for the rounds to come.
    say MESSAGE       talk to your housemates
    look              see where things stand
    skip NAME         have a stand-in play for someone who has wandered off
    help              show this list
    quit              leave, and let a stand-in finish your week
  A chore's misery is its place in your ranking. The lowest total after seven days wins.
  """

pub fn parse(line: [u8]) -> Command fails Refusal {
  spaced = (line.utf8() else fail Refusal.unprintable).replace("\t", " ")

  // With a control character, such as CR, a player's words could pass for the server's.
  if spaced.char_list().any(c => c.is_unsafe_to_print()) { fail Refusal.unprintable }

  typed = unicode.trim(spaced)
  lowered = without_case(typed)
  match lowered.words().list() {
    [] => :nothing
    ["help", ..] => :help
    ["quit"] => :quit
    ["join", house, name] if is_name(house) and is_name(name) => :join(house, name)
    ["join", ..] => fail Refusal.join_usage
    ["rejoin", house, name, key] => :rejoin(house, name, key)
    ["rejoin", ..] => fail Refusal.rejoin_usage
    ["look"] => :act(:look)
    ["start"] => :act(:start)
    ["skip", name] => :act(:skip(name))
    ["skip", ..] => fail Refusal.skip_usage
    ["say", _, ..] => :act(:say((typed.cut(' ').1 else fail Refusal.unknown_command).trim()))
    else => :act(parse_game_action(lowered.replace(",", " ").words().list()))
  }
}

// Each letter has to stay one letter, since it's a step of a count. unicode.name_key would turn ß
// into ss. Lowering takes İ to i, and folding takes ς to σ, so that all sigmas match.
fn without_case(text: Str) -> Text {
  with_final_sigmas(unicode.nfc(unicode.fold_simple(unicode.lower_simple(unicode.nfc(text)))))
}

// Greek writes σ as ς at the end of a word. unicode.lower only does that for a capital.
fn with_final_sigmas(folded: Str) -> Text {
  chars = folded.char_list()
  var spelled = ""
  for i, c in chars {
    is_final = c == 'σ' and is_letter_at(chars, i - 1) and not is_letter_at(chars, i + 1)
    spelled.push_char(if is_final { 'ς' } else { c })
  }

  spelled
}

fn is_letter_at(chars: [Char], at: Int) -> Bool {
  chars.get(at) is some(c) and unicode.is_letter(c)
}

// These are the commands in which a comma counts as a space.
fn parse_game_action(words: [Str]) -> Action fails Refusal {
  match words {
    ["rank", ..] => :play(:rank(Ranking.of(parse_chores(words[1..])) else fail Refusal.rank_usage))
    ["write", chore, flap] => :play(:write(parse_writing(chore, flap)))
    ["write", ..] => fail Refusal.write_usage
    ["pick", ..] => :play(:pick(parse_pick(words[1..]) else fail Refusal.pick_usage))
    ["try", ..] => :try_pick(parse_pick(words[1..]) else fail Refusal.try_usage)
    // In "point to dishes", there's no telling whether "to" is the beginning of "toilet".
    ["point", ..] if words.has("to") or words.has("at") => fail Refusal.point_filler
    ["point", _, ..] => :play(:point(parse_chores(words[1..])))
    ["point"] => fail Refusal.point_usage
    else => fail Refusal.unknown_command
  }
}

fn parse_writing(chore: Str, flap: Str) -> Writing fails Refusal {
  Writing { chore: parse_chore(chore), flap: parse_number(flap) else fail Refusal.write_usage }
}

fn parse_pick(words: [Str]) -> Pick? {
  [word, number] = words else return none
  if not word.char_list().all(c => is_visible_letter(c)) { return none }
  Pick { word, number: try parse_number(number) }
}

fn parse_chores(words: [Str]) -> List<Chore> fails Refusal { words.map(word => parse_chore(word)) }

// Any beginning of a chore's name will do.
fn parse_chore(word: Str) -> Chore fails Refusal {
  Chore.all.first_where(chore => chore.name.starts_with(word)) else fail Refusal.no_such_chore
}

// A flap and a pick's number are both one of the numbers on the teller.
fn parse_number(word: Str) -> Flap? { Flap.of(try word.parse_digits(10)) }

fn is_name(word: Str) -> Bool {
  word.char_count() <= max_name_length
    and word.char_list().all(c => is_visible_letter(c) or c.is_digit())
}

fn is_visible_letter(c: Char) -> Bool {
  unicode.is_letter(c) and not unicode.is_default_ignorable(c)
}
