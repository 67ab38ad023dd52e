test "case and spacing don't matter" {
  expect parse("  JOIN\tFlat2   Ann ") == :join("flat2", "ann")
  expect parse("   ") == :nothing
}

test "a name is the same however its accents were typed" {
  expect parse("join flat Zo\u{eb}") == :join("flat", "zo\u{eb}")
  expect parse("join flat Zoe\u{308}") == :join("flat", "zo\u{eb}")
}

test "a name is one short word" {
  expect parse("join flat {"a".repeat(20)}") is :join(_, _)
  name = each("", "ann lee", "ann:", "a".repeat(21))
  expect parse("join flat {name}") fails :join_usage
}

test "control characters and broken UTF-8 are refused" {
  expect parse("help \u{1b}[2J") fails :unprintable
  expect parse("help\rquit") fails :unprintable
  expect parse([0xff]) fails :unprintable
}

test "no line makes the parser panic" (line: List<u8>) {
  _ = parse(line) catch _ { return }
}
