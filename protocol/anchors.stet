// Anchors, which tell the receiver where the sender's cuts fall in its own copy of a piece.
//
// An anchor is a short hash of the bytes that follow a cut. Offsets here count from the piece's
// start, and an anchor's *drift* is how much later it comes in the stale piece than in the
// sender's.

import ./check { Width }
import ./questions { PartCount, min_part_size }
import ./span { Span }

// A larger piece has more places for a false match, and more to lose by one.
pub fn anchor_width(piece_size: Size) -> Width {
  (u64(piece_size).bit_width() * 3 / 2).clamp(10, 56)
}

// Returns an anchor for each cut between the piece's parts.
pub fn anchors_of(piece: [u8], count: PartCount) -> List<Int> {
  layout = Layout.of(piece.size, count)
  List.filled_by(count - 1, index => layout.hash_at(piece, layout.cut(index)))
}

// Returns where each anchor is in the stale piece, or none for one that isn't found. The places
// are in order. They're only good guesses, which the parts' checks confirm.
pub fn locate(stale: [u8], piece_size: Size, anchors: [Int]) -> List<Size?> {
  layout = Layout.of(piece_size, anchors.size + 1)
  var places = List<Size?>(), drift = 0, from = 0
  for index, anchor in anchors {
    // A passage that was added or removed leaves the anchors after it in step with the piece's end.
    cut = layout.cut(index)
    place = layout.find_near(stale, anchor, from, cut + drift)
      else layout.find_near(stale, anchor, from, cut + stale.size - piece_size)
    places.push(place)
    if place is some(at) { (drift, from) = (at - cut, at + 1) }
  }

  places
}

// The sizes that follow from how a piece is divided.
data Layout {
  piece: Span,
  count: PartCount,
  width: Width,

  // How many bytes an anchor spans. A longer window repeats less often in a text.
  window: Int,

  // How far from its expected place an anchor is looked for.
  reach: Int,
} where window >= 8

fn Layout.of(piece_size: Size, count: PartCount) -> Layout {
  require piece_size / count >= min_part_size

  part_size = piece_size / count
  Layout {
    piece: Span.whole(piece_size),
    count,
    width: anchor_width(piece_size),
    window: (part_size / 16).clamp(8, 32),
    reach: 8 + part_size / 8,
  }
}

fn Layout.cut(self, anchor_index: Int) -> Size { @piece.cut(anchor_index + 1, @count) }

// Only the window's first and last words are hashed. That's quick to do at every offset of a
// search, and an edit between them that keeps the size doesn't lose the anchor.
inline fn Layout.hash_at(self, text: [u8], at: Int) -> Int {
  first = text.load_le64(at) *% 0x9e37_79b9_7f4a_7c15
  last = text.load_le64(at + @window - 8)
  Int(((first.rotate_left(29) ^ last) *% 0xbf58_476d_1ce4_e5b9) >> (64 - @width))
}

// Returns the match that's nearest to `expected`, and not before `from`. Stories repeat their
// phrases, so the first match is often the wrong one.
fn Layout.find_near(self, stale: [u8], anchor: Int, from: Int, expected: Int) -> Size? {
  last = stale.size - @window
  for distance in 0..=@reach {
    for at in [expected + distance, expected - distance] {
      if from <= at <= last and @hash_at(stale, at) == anchor { return at }
    }
  }

  none
}
