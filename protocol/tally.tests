fn tally_of(stale_words: [Str]) -> Tally {
  var tally = Tally.new()
  for stale in stale_words { tally.add(differ_by_one_byte(stale, "aġviq")) }
  tally
}

test "three dropped or extra bytes suggest more, and two don't" {
  expect tally_of(["ġviq", "aġvi", "aġviiq"]).suggests_bytes()
  expect not tally_of(["ġviq", "aġvi"]).suggests_bytes()
}

test "a wrong letter isn't taken for a byte, even if the sizes are one apart" {
  wrong = each("agviq", "aġviŋ", "aġvik", "aviq")
  expect not tally_of(["ġviq", "aġvi", "aġviiq", wrong]).suggests_bytes()
}

test "a few wrong letters among many bytes don't change the verdict, and many do" {
  bytes = List<Str>.filled(1000, "aġvq")
  expect tally_of(bytes + List<Str>.filled(5, "agviq")).suggests_bytes()
  expect not tally_of(bytes + List<Str>.filled(30, "agviq")).suggests_bytes()
}
