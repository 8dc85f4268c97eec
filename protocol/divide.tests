import random
import ./anchors { anchors_of }
import ./piece { RuledOut }

fn sample() -> List<u8> {
  var rng = random.new(1)
  rng.bytes(400)
}

// Divides the text in four. Returns the start, end and growth of each piece that's left open, and
// whether it would be repaired.
fn left_open(
  stale: [u8],
  text: [u8],
  ruled_out: RuledOut = :nothing,
) -> List<(Int, Int, Int, Bool)> {
  span = Span.whole(text.size)
  checks = List.filled_by(4, i => Check.of(span.part(i, 4).of(text), 0, 32))
  piece = Piece { span, stale: Span.whole(stale.size), check: none, ruled_out }
  var draft = Draft.new()
  open = divide(piece, Division { anchors: anchors_of(text, 4), checks }, stale, edit draft)

  // What was kept, and what's still open, make up the text.
  for each in open { draft.put(each.span.start, each.span.of(text)) }
  expect draft.finish(stale, text.size) == text
  open.map(it => (it.span.start, it.span.end, it.growth(), it.may_be_one_byte()))
}

test "only the parts with edits stay open" {
  text = sample()
  expect left_open(text, text) == []
  expect left_open(concat([text[..50], text[51..250], "!", text[250..]]), text)
    == [(0, 100, 1, true), (200, 300, -1, true)]
}

test "a part that matches makes up for a lost anchor" {
  text = sample()
  expect left_open(concat([text[..102], text[103..350], text[351..]]), text)
    == [(100, 200, 1, true), (300, 400, 1, true)]
}

test "two damaged parts with no anchor between them become one piece" {
  text = sample()
  expect left_open(concat([text[..50], text[51..102], text[103..]]), text) == [(0, 200, 2, false)]
  expect left_open([], text) == [(0, 400, 400, false)]
}

test "an edit that a repair has failed on isn't offered for repair again" {
  text = sample()
  expect left_open(
    concat([text[..150], "?", text[152..]]),
    text,
    each(RuledOut.one_byte, :one_slip),
  ) == [(100, 200, 1, false)]
}

test "an edit is offered for repair if none was tried on it" {
  text = sample()
  stale = concat([text[..150], "?", text[152..]])
  expect left_open(stale, text) == [(100, 200, 1, true)]
}

test "stale text beyond either end is dropped" {
  expect left_open(concat(["before", sample(), "after"]), sample()) == []
}

test "a part that matches at the piece's end outranks false anchors inside it" {
  var text = sample()
  text[200..208].copy_from(sample()[50..58])
  text[300..308].copy_from(sample()[60..68])
  expect left_open(text[..100], text) == [(100, 400, 300, false)]

  // This one is in step with the piece's end, so it's believed.
  text[300..308].copy_from(sample()[2..10])
  expect locate(text[..100], 400, anchors_of(text, 4)) == [:lost, :lost, :at(2)]
  expect left_open(text[..100], text) == [(100, 400, 300, false)]
}
