import ./check { Check }
import ./span { Span }

fn tally_of(stale_words: [Str]) -> Tally {
  var tally = Tally.new()
  for stale in stale_words { tally.add(differ_by_one_byte(stale, "aġviq")) }
  tally
}

test "three dropped or extra bytes suggest more, and two don't" {
  expect tally_of(["ġviq", "aġvi", "aġviiq"]).suggests_bytes()
  expect not tally_of(["ġviq", "aġvi"]).suggests_bytes()
}

test "a wrong letter isn't taken for a byte, even if the sizes are one apart" {
  wrong = each("agviq", "aġviŋ", "aġvik", "aviq")
  expect not tally_of(["ġviq", "aġvi", "aġviiq", wrong]).suggests_bytes()
}

test "a few wrong letters among many bytes don't change the verdict, and many do" {
  bytes = List<Str>.filled(1000, "aġvq")
  expect tally_of(bytes + List<Str>.filled(5, "agviq")).suggests_bytes()
  expect not tally_of(bytes + List<Str>.filled(30, "agviq")).suggests_bytes()
}

fn pieces_of(count: Size, stale_size: Size) -> List<Piece> {
  piece = Piece { span: Span.whole(500), stale: Span.whole(stale_size), check: Check.of("", 0, 16) }
  List.filled(count, piece)
}

test "before any repair, bytes are guessed if many pieces, and most of them, are one byte off" {
  expect Tally.new().outlook(pieces_of(24, 499) + pieces_of(8, 500), 64) == :bytes
  expect Tally.new().outlook(pieces_of(23, 499) + pieces_of(9, 500), 64) == :unsure
  expect Tally.new().outlook(pieces_of(31, 499), 64) == :too_few
}

test "bytes aren't guessed if a round trip costs more than they'd save, or after a wrong letter" {
  expect Tally.new().outlook(pieces_of(100, 499), 1000) == :unsure
  expect tally_of(["agviq"]).outlook(pieces_of(100, 499), 64) == :letters
}
