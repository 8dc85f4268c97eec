import random
import ./anchors { anchors_of }

fn noise(seed: Int, size: Size) -> List<u8> {
  var rng = random.new(seed)
  rng.bytes(size)
}

// The piece is cut every 1,000 bytes.
fn places_in(stale: [u8], piece: [u8]) -> List<Size?> {
  locate(stale, piece.size, anchors_of(piece, piece.size / 1000)).map(offset_of)
}

fn offset_of(place: Place) -> Size? {
  if place is :at(at) { at } else { none }
}

test "anchors follow the drift of small edits" {
  piece = noise(1, 4000)
  expect places_in(piece, piece) == [1000, 2000, 3000]
  stale = concat([piece[..500], piece[503..2500], "extra", piece[2500..]])
  expect places_in(stale, piece) == [997, 1997, 3002]
}

test "an edit to an anchor loses only that anchor" {
  piece = noise(1, 4000)
  expect places_in(concat([piece[..2003], piece[2004..]]), piece) == [1000, none, 2999]
}

test "anchors are found beyond a long passage that was added or removed" {
  piece = noise(1, 4000)
  expect places_in(concat([piece[..1500], piece[2500..]]), piece) == [1000, none, 2000]
  expect places_in(concat([piece[..1500], noise(2, 5000), piece[1500..]]), piece)
    == [1000, 7000, 8000]
}

test "anchors that have drifted far from both ends are found" {
  piece = noise(1, 4000)
  expect places_in(concat([noise(2, 700), piece, noise(3, 900)]), piece) == [1700, 2700, 3700]
}

test "when a passage has moved, the larger side keeps its anchors" {
  piece = noise(1, 6000)
  expect places_in(concat([piece[2500..], piece[..2500]]), piece) == [none, none, 500, 1500, 2500]
}

test "a distant match is ignored if it's alone" {
  piece = noise(1, 4000)
  expect places_in(concat([noise(2, 300), piece[3000..3100], noise(3, 3600)]), piece)
    == [none, none, none]
}

test "anchors that match twice are placed where they agree with each other" {
  piece = noise(1, 4000)
  expect places_in(concat([piece[500..3500], piece[500..3500], noise(2, 300)]), piece)
    == [3500, 4500, 5500]
  twice = piece[..2500] + piece[..2500]
  expect places_in(concat([noise(2, 700), twice, noise(3, 900)]), twice) == [1700, 2700, 3700, 4700]
}

test "an anchor isn't placed if two of its matches would fit between its neighbors" {
  piece = noise(1, 4000)
  stale = concat([piece[..1500], noise(2, 510), piece[2000..2100], noise(3, 400), piece[1500..]])
  expect places_in(stale, piece) == [1000, none, 4010]
}

test "a distant match is ignored if the anchors on both sides disagree with it" {
  piece = noise(1, 6000)
  stale = concat([piece[..1500], piece[3000..3100], noise(2, 2900), piece[4500..]])
  expect places_in(stale, piece) == [1000, none, none, none, 5000]
}

test "in a text that repeats, the nearest match is chosen" {
  piece = "aya ya yaŋa! ".repeat(300).bytes[..4000]
  expect places_in(piece[2..], piece) == [998, 1998, 2998]
}

test "in a refrain that has lost a long passage, the nearest match is chosen" {
  piece = "aya ya yaŋa! ".repeat(300).bytes[..4000]
  expect places_in(piece[2..3500], piece) == [998, 1998, 2998]
}

// Each line has 100 bytes, and begins with the same 50, so every cut falls on markup.
fn marked_lines() -> List<u8> {
  var text = List<u8>()
  for line in 1..=40 { text += noise(0, 50) + noise(line, 50) }
  text
}

test "anchors in markup aren't placed once lines have moved, though a match is near" {
  piece = marked_lines()
  expect places_in(noise(50, 210) + piece, piece) == [none, none, none]
}

test "anchors in markup aren't placed if one line was added and one removed, so the sizes agree" {
  piece = marked_lines()
  expect places_in(noise(50, 120) + piece[..3880], piece) == [none, none, none]
}

test "anchors in markup are placed if the edits are too small to have moved a line" {
  piece = marked_lines()
  expect places_in(noise(50, each(3, 45)) + piece, piece).all(place => place is not none)
}

test "an anchor in markup is told from one in new text" {
  piece = marked_lines()[..2500] + noise(50, 1500)
  expect locate(noise(51, 210) + marked_lines(), 4000, anchors_of(piece, 4))
    == [:common, :common, :lost]
}

test "whatever the anchors, places are in order and inside the piece" (
  stale: List<u8>,
  piece: List<u8>,
) {
  if piece.size < 16 { return }
  found = locate(stale, piece.size, anchors_of(piece, piece.size / 8)).filter_map(offset_of)
  expect found.is_sorted() and found.all(at => at < stale.size)
}
