test "pieces that one attempt's check confuses are told apart by the next, even at one width" {
  attempt = each(0, 1)
  var confused = 0, confused_again = 0
  for number in 0..1 << 14 {
    other = "aġviq {number}"
    if not Check.of("aġviq", attempt, 8).matches(other) { continue }
    confused += 1
    if Check.of("aġviq", attempt + 1, 8).matches(other) { confused_again += 1 }
  }

  // By chance, 64 are confused, and one in 256 of those again.
  expect 32 <= confused <= 128 and confused_again <= 2
}
