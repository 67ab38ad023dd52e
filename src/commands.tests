test "case and spacing don't matter" {
  expect parse("  JOIN\tFlat2   Ann ") == :join("flat2", "ann")
  expect parse("   ") == :nothing
}

test "a name is the same however its accents were typed" {
  expect parse("join flat Zo\u{eb}") == :join("flat", "zo\u{eb}")
  expect parse("join flat Zoe\u{308}") == :join("flat", "zo\u{eb}")
}

test "a name is the same in capitals" {
  expect parse("join flat ΝΊΚΟΣ") == parse("join flat Νίκος")
  expect parse("join flat İPEK") == parse("join flat ipek")
}

table Glyph        | typed: Str | shown: Str {
  capital_sigma    | "Σ"        | "σ"
  sigma            | "σ"        | "σ"
  final_sigma      | "ς"        | "σ"
  alpha            | "Ά"        | "ά"
  alpha_and_accent | "α\u{301}" | "ά"
  latin            | "N"        | "n"
  caseless         | "一"       | "一"
  digit            | "2"        | "2"
}

// So spellings that differ only in case, or in which sigma they have, are one name.
test "however a sigma is typed, it's final just where it ends a run of two or more letters" (
  first: Glyph,
  rest: List<Glyph>,
) {
  glyphs = [first] + rest
  typed = glyphs.map(glyph => glyph.typed).join("")
  runs = glyphs.map(glyph => glyph.shown).join("").split('2').map(run => {
    if run.strip_suffix("σ") is some(stem) and stem != "" { "{stem}ς" } else { Text(run) }
  })

  shown = runs.join("2")
  if not glyphs.has(:digit) {
    expect parse("pick {typed},1") == :act(:play(:pick(Pick { word: shown, number: 1 })))
  }

  expect parse("skip {typed}") == :act(:skip(shown))
  expect parse("rejoin {typed} {typed} key") == :rejoin(shown, shown, "key")
  if glyphs.size <= 20 { expect parse("join {typed} {typed}") == :join(shown, shown) }
}

test "a name is one short word" {
  expect parse("join flat {"a".repeat(20)}") is :join(_, _)
  name = each("", "ann lee", "ann:", "a".repeat(21))
  expect parse("join flat {name}") fails :join_usage
}

// These are the only characters that Unicode calls both letters and invisible.
test "a name or a word has no invisible letters" {
  filler = each("\u{115f}", "\u{1160}", "\u{3164}", "\u{ffa0}")
  expect parse("join flat ann{filler}") fails :join_usage
  expect parse("join flat {filler}") fails :join_usage
  expect parse("pick red{filler} 1") fails :pick_usage
}

test "control characters and broken UTF-8 are refused" {
  expect parse("help \u{1b}[2J") fails :unprintable
  expect parse("help\rquit") fails :unprintable
  expect parse([0xff]) fails :unprintable
}

test "no line makes the parser panic" (line: List<u8>) {
  _ = parse(line) catch _ { return }
}

test "chores can be shortened, and set apart by commas" {
  expect parse("rank v, toi,shopping l i d c b") is :act(:play(:rank(ranking)))
    and ranking.order == Chore.all.reversed()
  expect parse("write Dish 8") == :act(:play(:write(Writing { flap: 8, chore: :dishes })))
  expect parse("point t") == :act(:play(:point([:toilet])))
  expect parse("point toilets") fails :no_such_chore
}

test "point takes one or more chores, set apart as in a ranking" {
  expect parse("point {each("c i l", "c, i, l", "Cook,iron laundry,")}")
    == :act(:play(:point([:cooking, :ironing, :laundry])))
  expect parse(each("point", "point ,")) fails :point_usage
  expect parse("point c x") fails :no_such_chore
  expect help_text.contains("You may give several")
}

type Letters = Int where 1 <= it <= 9

// What someone may put in a line: the first letters of a chore, or a word of plain English.
type Token = chore(Chore, Letters) | to | at

fn Token.word(self) -> Text {
  match self {
    :chore(chore, letters) => chore.name.first_bytes(letters)
    :to => "to"
    :at => "at"
  }
}

test "a point is for just the chores that were meant, unless a word may be plain English" (
  first: Token,
  rest: List<Token>,
  has_commas: Bool,
  has_capitals: Bool,
) {
  tokens = [first] + rest
  words = tokens.map(token => token.word())
  typed = "point {words.join(if has_commas { "," } else { " " })}"
  line = if has_capitals { typed.upper_ascii() } else { typed }
  if words.has("to") or words.has("at") {
    expect parse(line) fails :point_filler
  } else {
    meant = tokens.filter_map(token => if token is :chore(chore, _) { chore } else { none })
    expect parse(line) == :act(:play(:point(meant)))
  }
}

test "a ranking needs each chore once" {
  expect parse(
    each("rank", "rank b c d", "rank b c d i l s t t", "rank b c d i l s t v b")
  ) fails :rank_usage
}

test "a pick is a word of letters and a number from 1 to 8" {
  expect parse("pick Blue 8") == :act(:play(:pick(Pick { word: "blue", number: 8 })))
  expect parse("pick {each("3", "r2d2 3", "red", "3 red", "dark red 3")}") fails :pick_usage
}

test "try takes just the words and numbers that pick does" {
  word = each("", "red", "Straße", "Zoe\u{308}", "r3d", "red\u{3164}", "dark red", ",red,")
  number = each("", "0", "1", "08", "9", "+1", "one", "1 1")
  picked = parse("pick {word} {number}") catch _ {
    expect parse("try {word} {number}") fails :try_usage
    return
  }

  expect picked is :act(:play(:pick(pick)))
    and parse("TRY {word} {number}") == :act(:try_pick(pick))
}

test "a word or a name keeps the letters that were typed" {
  expect parse("pick Weiß 1") == :act(:play(:pick(Pick { word: "weiß", number: 1 })))
  expect parse("pick İki 1") == :act(:play(:pick(Pick { word: "iki", number: 1 })))
  expect parse("join İstanbul İpek") == :join("istanbul", "ipek")
}

// This tries every letter that has a case, and all the others up to the rarer Chinese ones.
test "any letter is one step of a count, and makes a name that can be typed back" {
  for code in 0..0x2_0000 {
    c = Char.of(u32(code)) else continue
    if not unicode.is_letter(c) or unicode.is_default_ignorable(c) { continue }

    // A few are just another way to write a letter and a separate mark, which is refused.
    if unicode.nfc("{c}").char_count() > 1 { continue }

    expect parse("pick {c} 1") is :act(:play(:pick(pick))) and pick.word.char_count() == 1
    expect parse("join flat {c}") is :join(_, name) and parse("skip {name}") == :act(:skip(name))
  }
}

test "a number has to be on the teller" {
  number = each("0", "9", "-1", "+1", "one", "9".repeat(30))
  expect parse("pick red {number}") fails :pick_usage
  expect parse("write bins {number}") fails :write_usage
}

test "a message keeps its case and commas" {
  expect parse(" SAY  Bob, take my bins ") == :act(:say("Bob, take my bins"))
  expect parse("\u{a0} say hi") == :act(:say("hi"))
}
