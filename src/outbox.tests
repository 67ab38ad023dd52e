test "one week's moves aren't counted, but a second week's are, like any other news" {
  var outbox = Outbox {}
  for _ in 0..3 { outbox.add_exempt("x".repeat(50_000), week: 1) }
  is_second_week = each(false, true)
  (count, size, is_last) = each((65, 1000, false), (66, 1000, true), (1, 100_000, true))
  text = "x".repeat(size)
  for _ in 0..count {
    if is_second_week { outbox.add_exempt(text, week: 2) } else { outbox.add(text) }
  }

  expect outbox.is_last == is_last
}
