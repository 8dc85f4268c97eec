// Anchors, which tell the receiver where the sender's cuts fall in its own copy of a piece.
//
// An anchor is a short hash of the bytes that follow a cut. Offsets here count from the piece's
// start, and an anchor's *drift* is how much later it comes in the stale piece than in the
// sender's.

import ./chain { Drift, Sighting, likeliest_chain }
import ./check { Width }
import ./questions { PartCount, min_part_size }
import ./slips { max_run }
import ./span { Span }

// An anchor that matches more often than this is *common*, as one in markup or a refrain is.
const max_copies = 8

// A shorter stretch that repeats may be just indentation, and not a refrain.
const min_verse_size = 64

// The usual sizes of a line with its markup. A jump of under half a line stays in the right one.
const min_line_size = 32
const max_line_size = 512

// An anchor that isn't placed is `common` or else `lost`. Only lost ones suggest new text.
pub type Place = at(Size) | common | lost

// A larger piece has more places for a false match, and more to lose by one.
pub fn anchor_width(piece_size: Size) -> Width {
  (u64(piece_size).bit_width() * 3 / 2).clamp(10, 56)
}

// Returns an anchor for each cut between the piece's parts.
pub fn anchors_of(piece: [u8], count: PartCount) -> List<Int> {
  require piece.size / count >= min_part_size
  claim result.size == count - 1

  layout = Layout.of(piece.size, count)
  List.filled_by(count - 1, index => layout.hash_at(piece, layout.cut(index)))
}

// Returns where each anchor is in the stale piece, if that can be told. The places are in order.
// They're only good guesses, which the parts' checks confirm.
//
// A wrong place costs more than none. It cuts stale text off from the part that needs it, which is
// then sent again, while an anchor that's left out only takes a finer split.
pub fn locate(stale: [u8], piece_size: Size, anchors: [Int]) -> List<Place> {
  require 0 < anchors.size < 1 << 48, piece_size / (anchors.size + 1) >= min_part_size
  claim result.size == anchors.size

  layout = Layout.of(piece_size, anchors.size + 1)
  end_drift = stale.size - piece_size
  var places = List<Place>(), drift = 0, from = 0, is_doubtful = false
  for index, anchor in anchors {
    // A passage that was added or removed leaves the anchors after it in step with the piece's end.
    cut = layout.cut(index)
    place = layout.find_near(stale, anchor, from, cut + drift)
      else layout.find_near(stale, anchor, from, cut + end_drift)
    if place is some(at) {
      jump = (at - cut - drift).abs()
      if jump > layout.reach or (jump > min_line_size / 2 and layout.recurs(stale, anchor, at)) {
        is_doubtful = true
      }

      (drift, from) = (at - cut, at + 1)
    } else if places.last() is some(:lost) {
      is_doubtful = true
    }

    places.push(if place is some(at) { :at(at) } else { :lost })
  }

  // One lost anchor was probably hit by an edit. But a run of them may have drifted out of reach,
  // and where the drift jumps, a repeated phrase may have stood in for an anchor in a new passage,
  // or one line's markup for another's.
  if is_doubtful or (end_drift - drift).abs() > layout.reach {
    return layout.locate_far(stale, anchors) else places
  }

  places
}

// The sizes that follow from how a piece is divided.
data Layout {
  piece: Span,
  count: PartCount,
  width: Width,

  // How many bytes an anchor spans. A longer window repeats less often in a text.
  window: Int,

  // How far from its expected place an anchor is first looked for. Edits in both directions add up
  // like a random walk, and a wider search would only find more repeated phrases.
  reach: Size,
} where 8 <= window <= 32

fn Layout.of(piece_size: Size, count: PartCount) -> Layout {
  require piece_size / count >= min_part_size
  claim result.piece == Span.whole(piece_size) and result.count == count
  claim result.window <= piece_size / count

  part_size = piece_size / count
  Layout {
    piece: Span.whole(piece_size),
    count,
    width: anchor_width(piece_size),
    window: (part_size / 16).clamp(8, 32),
    reach: 4 + part_size.isqrt(),
  }
}

fn Layout.cut(self, anchor_index: Int) -> Size {
  require 0 <= anchor_index < @count - 1
  claim result + @piece.size() / @count <= @piece.end

  @piece.cut(anchor_index + 1, @count)
}

// Only the window's first and last words are hashed. That's quick to do at every offset of a
// search, and an edit between them that keeps the size doesn't lose the anchor.
inline fn Layout.hash_at(self, text: [u8], at: Int) -> Int {
  require 0 <= at <= text.size - @window

  first = text.load_le64(at) *% 0x9e37_79b9_7f4a_7c15
  last = text.load_le64(at + @window - 8)
  Int(((first.rotate_left(29) ^ last) *% 0xbf58_476d_1ce4_e5b9) >> (64 - @width))
}

// Returns the match that's nearest to `expected`, and not before `from`. Stories repeat their
// phrases, so the first match is often the wrong one.
fn Layout.find_near(self, stale: [u8], anchor: Int, from: Size, expected: Int) -> Size? {
  require -(1 << 58) <= expected <= 1 << 58
  claim if result is some(at) { at < stale.size }

  last = stale.size - @window

  // The reach follows from the size that the sender announced, and may go far beyond the text.
  nearest = max(max(from - expected, expected - last), 0)
  farthest = min(max(last - expected, expected - from), @reach)
  for distance in nearest..=farthest {
    for at in [expected + distance, expected - distance] {
      if from <= at <= last and @hash_at(stale, at) == anchor { return at }
    }
  }

  none
}

// Whether the anchor matches again within a line, as one in markup does.
fn Layout.recurs(self, stale: [u8], anchor: Int, at: Size) -> Bool {
  for later in at + 1..=min(at + max_line_size, stale.size - @window) {
    if @hash_at(stale, later) == anchor { return true }
  }

  false
}

// Places the anchors by where they match in the whole piece. Returns none if the piece is just a
// refrain, in which the nearest match is as good as any.
fn Layout.locate_far(self, stale: [u8], anchors: [Int]) -> List<Place>? {
  require anchors.size == @count - 1
  claim if result is some(places) { places.size == anchors.size }

  matches = @find_everywhere(stale, anchors)
  end_drift = stale.size - @piece.size()
  likeliest = likeliest_chain(@sightings_of(matches, stale.size), end_drift)
  chain = @without_ambiguous(likeliest, matches, end_drift)
  if chain.is_empty() and matches.any(found => is_refrain(stale, found)) { return none }

  var places = List<Place>(), ahead = chain[..], before: Drift = 0, from = 0
  for index, found in matches {
    var place: Place = if is_common(found) { :common } else { :lost }
    if ahead is [next, ..] and next.index == index {
      (place, before, ahead) = (:at(next.at), next.drift, ahead[1..])
    } else if found.size > 1 {
      (until, after) = ahead.first().map(it => (it.at, it.drift)) else (stale.size, end_drift)
      only = @find_between(stale, anchors[index], @cut(index), before, after)
      if only is some(at) and from <= at <= until { place = :at(at) }
    }

    if place is :at(at) { from = at }
    places.push(place)
  }

  places
}

// Returns where each anchor matches, in order. For a common one, that's only the first few places.
fn Layout.find_everywhere(self, text: [u8], anchors: [Int]) -> List<List<Size>> {
  claim result.size == anchors.size

  // Nearly every offset is ruled out by this table, without a search of the map.
  mask = (1 << min(u64(anchors.size).bit_width() + 7, @width)) - 1
  var may_match = List.filled(mask + 1, false)
  for anchor in anchors { may_match[anchor & mask] = true }

  var matches = Map.of(anchors, anchor => (anchor, List<Size>()))
  for at in 0..text.size - @window + 1 {
    hash = @hash_at(text, at)
    if may_match[hash & mask] and edit matches.get(hash) is some(found) {
      if not is_common(found) { found.push(at) }
    }
  }

  anchors.map(anchor => matches.get(anchor) else List<Size>())
}

fn is_common(found: [Size]) -> Bool { found.size > max_copies }

// Whether all the text between two of an anchor's matches then repeats. With markup it doesn't.
fn is_refrain(stale: [u8], found: [Size]) -> Bool {
  if not is_common(found) { return false }
  for i in 1..found.size {
    size = max(found[i] - found[i - 1], min_verse_size)
    verse = stale.slice(found[i], found[i] + size) else break
    if stale.slice(found[i - 1], found[i - 1] + size) == verse { return true }
  }

  false
}

// Returns every match of the anchors that aren't common.
fn Layout.sightings_of(self, matches: [List<Size>], stale_size: Size) -> List<Sighting> {
  require matches.size == @count - 1
  claim every sighting in result { sighting.index < matches.size }

  var sightings = List<Sighting>()
  for index, found in matches {
    if is_common(found) { continue }
    for at in found {
      // Three bits are taken off, since a stock phrase can stand in for an anchor that's gone.
      evidence = u64(stale_size / found.size / 8).bit_width()
      sightings.push(Sighting { index, at, drift: at - @cut(index), evidence })
    }
  }

  sightings
}

// Drops each sighting if another match of its anchor would also fit between its neighbors. The less
// it's in step with either of them, the farther off the other matches have to be.
fn Layout.without_ambiguous(
  self,
  chain: [Sighting],
  matches: [List<Size>],
  end_drift: Drift,
) -> List<Sighting> {
  proved require every sighting in chain { sighting.index < matches.size }

  var kept = List<Sighting>()
  for i, sighting in chain {
    back = (chain.get(i - 1)?.drift else 0) - sighting.drift
    on = (chain.get(i + 1)?.drift else end_drift) - sighting.drift
    step = min(back.abs(), on.abs())
    has_rival = matches[sighting.index].any(at => {
      shift = at - sighting.at
      outside = max(min(back, on) - shift, shift - max(back, on)) - @reach
      shift != 0 and outside.ceil_div(64) <= step
    })

    if not has_rival { kept.push(sighting) }
  }

  kept
}

// Returns the anchor's match whose drift is within a slip of being between these two, if it has
// just one. Where they're far apart, the anchor may be in a new passage, so no match is trusted.
fn Layout.find_between(
  self,
  stale: [u8],
  anchor: Int,
  cut: Size,
  before: Drift,
  after: Drift,
) -> Size? {
  if (after - before).abs() > @reach + @piece.size() / @count / 8 { return none }

  first = max(cut + min(before, after) - max_run, 0)
  last = min(cut + max(before, after) + max_run, stale.size - @window)
  var only: Size? = none
  for at in first..=last {
    if @hash_at(stale, at) != anchor { continue }
    if only is not none { return none }
    only = at
  }

  only
}
