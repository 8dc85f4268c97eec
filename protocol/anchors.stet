// Anchors, which tell the receiver where the sender's cuts fall in its own copy of a piece.
//
// An anchor is a short hash of the bytes that follow a cut. Offsets here count from the piece's
// start, and an anchor's *drift* is how much later it comes in the stale piece than in the
// sender's.

import ./check { Width }
import ./questions { PartCount, min_part_size }
import ./span { Span }

// A larger piece has more places for a false match, and more to lose by one.
pub fn anchor_width(piece_size: Size) -> Width {
  (u64(piece_size).bit_width() * 3 / 2).clamp(10, 56)
}

// Returns an anchor for each cut between the piece's parts.
pub fn anchors_of(piece: [u8], count: PartCount) -> List<Int> {
  layout = Layout.of(piece.size, count)
  List.filled_by(count - 1, index => layout.hash_at(piece, layout.cut(index)))
}

// Returns where each anchor is in the stale piece, or none for one that isn't found. The places
// are in order. They're only good guesses, which the parts' checks confirm.
pub fn locate(stale: [u8], piece_size: Size, anchors: [Int]) -> List<Size?> {
  layout = Layout.of(piece_size, anchors.size + 1)
  var places = List<Size?>(), drift = 0, from = 0
  for index, anchor in anchors {
    // A passage that was added or removed leaves the anchors after it in step with the piece's end.
    cut = layout.cut(index)
    place = layout.find_near(stale, anchor, from, cut + drift)
      else layout.find_near(stale, anchor, from, cut + stale.size - piece_size)
    places.push(place)
    if place is some(at) { (drift, from) = (at - cut, at + 1) }
  }

  // One lost anchor was probably hit by an edit, but a run of them may have drifted out of reach.
  var first = 0
  for end in 0..=places.size {
    if end < places.size and places[end] is none { continue }
    if end - first >= 2 {
      start = if places.get(first - 1) is some(some(at)) { at + 1 } else { 0 }
      stop = if places.get(end) is some(some(at)) { at } else { stale.size }
      for sighting in layout.find_far(stale[start..stop], anchors[first..end]) {
        places[first + sighting.index] = start + sighting.at
      }
    }

    first = end + 1
  }

  places
}

// The sizes that follow from how a piece is divided.
data Layout {
  piece: Span,
  count: PartCount,
  width: Width,

  // How many bytes an anchor spans. A longer window repeats less often in a text.
  window: Int,

  // How far from its expected place an anchor is looked for.
  reach: Int,
} where window >= 8

fn Layout.of(piece_size: Size, count: PartCount) -> Layout {
  require piece_size / count >= min_part_size

  part_size = piece_size / count
  Layout {
    piece: Span.whole(piece_size),
    count,
    width: anchor_width(piece_size),
    window: (part_size / 16).clamp(8, 32),
    reach: 8 + part_size / 8,
  }
}

fn Layout.cut(self, anchor_index: Int) -> Size { @piece.cut(anchor_index + 1, @count) }

// Only the window's first and last words are hashed. That's quick to do at every offset of a
// search, and an edit between them that keeps the size doesn't lose the anchor.
inline fn Layout.hash_at(self, text: [u8], at: Int) -> Int {
  first = text.load_le64(at) *% 0x9e37_79b9_7f4a_7c15
  last = text.load_le64(at + @window - 8)
  Int(((first.rotate_left(29) ^ last) *% 0xbf58_476d_1ce4_e5b9) >> (64 - @width))
}

// Returns the match that's nearest to `expected`, and not before `from`. Stories repeat their
// phrases, so the first match is often the wrong one.
fn Layout.find_near(self, stale: [u8], anchor: Int, from: Int, expected: Int) -> Size? {
  last = stale.size - @window
  for distance in 0..=@reach {
    for at in [expected + distance, expected - distance] {
      if from <= at <= last and @hash_at(stale, at) == anchor { return at }
    }
  }

  none
}

// An anchor, by its position in a list, and where it was found.
data Sighting { index: Size, at: Size }

// Looks through all of `text` in one pass. An anchor that matches in two places could be in either,
// and one that no other supports may be a stock phrase, so neither is returned.
fn Layout.find_far(self, text: [u8], anchors: [Int]) -> List<Sighting> {
  // Nearly every offset is ruled out by this table, without a search of the map.
  mask = (1 << min(u64(anchors.size).bit_width() + 7, @width)) - 1
  var may_match = List.filled(mask + 1, false)
  for anchor in anchors { may_match[anchor & mask] = true }

  var matches = Map.of(anchors, anchor => (anchor, Matches.nowhere))
  for at in 0..text.size - @window + 1 {
    hash = @hash_at(text, at)
    if may_match[hash & mask] and edit matches.get(hash) is some(seen) {
      seen = if seen is :nowhere { :once(at) } else { :often }
    }
  }

  var sightings = List<Sighting>()
  for index, anchor in anchors {
    if matches.get(anchor) is some(:once(at)) { sightings.push(Sighting { index, at }) }
  }

  chain = longest_in_order(sightings)
  if chain.size >= 2 { chain } else { [] }
}

type Matches = nowhere | once(Size) | often

// Returns as many of the sightings as can be kept with their places rising. Those that are left out
// are false, or in passages that have moved.
fn longest_in_order(sightings: [Sighting]) -> List<Sighting> {
  // ends[n] is the sighting that ends a chain of n + 1 at the earliest place.
  var ends = List<Size>(), previous = List<Size?>()
  for i, sighting in sightings {
    length = ends.partition_point(end => sightings[end].at < sighting.at)
    previous.push(ends.get(length - 1))
    if length == ends.size { ends.push(i) } else { ends[length] = i }
  }

  var chain = List<Sighting>(), link = ends.last()
  for _ in ends {
    i = link else panic("a chain is shorter than its place in `ends` says")
    chain.push(sightings[i])
    link = previous[i]
  }

  chain.reverse()
  chain
}
