// Finds where a piece's anchors match in the receiver's copy of it.
//
// Offsets count from the piece's start. A match's *drift* is how much later it comes in the stale
// piece than its anchor does in the sender's.

import ./anchors { Layout }
import ./questions { min_part_size }

// An anchor that matches more often than this is *common*, as one in markup or a refrain is.
const max_copies = 8

// A shorter stretch that repeats may be just indentation, and not a refrain.
const min_verse_size = 64

// The usual sizes of a line with its markup.
pub const min_line_size = 32
const max_line_size = 512

pub type Drift = Int where -(1 << 56) <= it <= 1 << 56

pub data Search {
  stale: [u8],
  anchors: [Int],
  layout: Layout,

  // How far from its expected place an anchor is first looked for. Edits in both directions add up
  // like a random walk, and a wider search would only find more repeated phrases.
  reach: Size,
} where anchors.size == layout.count - 1

pub fn Search.new(stale: [u8], piece_size: Size, anchors: [Int]) -> Search {
  require 0 < anchors.size < 1 << 48, piece_size / (anchors.size + 1) >= min_part_size

  layout = Layout.of(piece_size, anchors.size + 1)
  Search { stale, anchors, layout, reach: 4 + layout.part_size().isqrt() }
}

// The drift of the piece's end. That of its start is 0.
pub fn Search.end_drift(self) -> Drift { @stale.size - @layout.piece.size() }

// Returns the match that's nearest to `expected`, and not before `from`. Stories repeat their
// phrases, so the first match is often the wrong one.
pub fn Search.find_near(self, anchor: Int, from: Size, expected: Int) -> Size? {
  require -(1 << 58) <= expected <= 1 << 58
  claim if result is some(at) { at < @stale.size }

  last = @stale.size - @layout.window

  // The reach follows from the size that the sender announced, and may go far beyond the text.
  nearest = max(max(from - expected, expected - last), 0)
  farthest = min(max(last - expected, expected - from), @reach)
  for distance in nearest..=farthest {
    for at in [expected + distance, expected - distance] {
      if from <= at <= last and @layout.hash_at(@stale, at) == anchor { return at }
    }
  }

  none
}

// Returns the match of anchor `index` whose drift is in this range, if it has just one.
pub fn Search.find_only(self, index: Size, least_drift: Int, most_drift: Int) -> Size? {
  require index < @anchors.size, least_drift <= 1 << 58, most_drift <= 1 << 58

  cut = @layout.cut(index)
  var only: Size? = none
  for at in max(cut + least_drift, 0)..=min(cut + most_drift, @stale.size - @layout.window) {
    if @layout.hash_at(@stale, at) != @anchors[index] { continue }
    if only is not none { return none }
    only = at
  }

  only
}

// Whether the anchor matches again within a line, as one in markup does.
pub fn Search.recurs(self, anchor: Int, at: Size) -> Bool {
  for later in at + 1..=min(at + max_line_size, @stale.size - @layout.window) {
    if @layout.hash_at(@stale, later) == anchor { return true }
  }

  false
}

// Returns where each anchor matches, in order. For a common one, that's only the first few places.
pub fn Search.find_everywhere(self) -> List<List<Size>> {
  claim result.size == @anchors.size

  // Nearly every offset is ruled out by this table, without a search of the map.
  mask = (1 << min(u64(@anchors.size).bit_width() + 7, @layout.width)) - 1
  var may_match = List.filled(mask + 1, false)
  for anchor in @anchors { may_match[anchor & mask] = true }

  var matches = Map.of(@anchors, anchor => (anchor, List<Size>()))
  for at in 0..@stale.size - @layout.window + 1 {
    hash = @layout.hash_at(@stale, at)
    if may_match[hash & mask] and edit matches.get(hash) is some(found) {
      if not is_common(found) { found.push(at) }
    }
  }

  @anchors.map(anchor => matches.get(anchor) else List<Size>())
}

pub fn is_common(found: [Size]) -> Bool { found.size > max_copies }

// Whether all the text between two of an anchor's matches then repeats. With markup it doesn't.
pub fn Search.is_refrain(self, found: [Size]) -> Bool {
  if not is_common(found) { return false }
  for i in 1..found.size {
    size = max(found[i] - found[i - 1], min_verse_size)
    verse = @stale.slice(found[i], found[i] + size) else break
    if @stale.slice(found[i - 1], found[i - 1] + size) == verse { return true }
  }

  false
}
