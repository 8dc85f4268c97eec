// The receiver's guess at where a piece's anchors belong. The sender doesn't depend on it, so this,
// search.stet and chain.stet may be tuned without a new version.

import ./chain { offsets_along, trusted_chain }
import ./questions { min_part_size }
import ./search { Search, is_common, min_line_size }

// An anchor that isn't placed is `common` or else `lost`. Only lost ones suggest new text.
pub type Place = at(Size) | common | lost

// Returns where each anchor is in the stale piece, if that can be told. The places are in order.
// They're only good guesses, which the parts' checks confirm.
//
// A wrong place costs more than none. It cuts stale text off from the part that needs it, which is
// then sent again, while an anchor that's left out only takes a finer split.
pub fn locate(stale: [u8], piece_size: Size, anchors: [Int]) -> List<Place> {
  require 0 < anchors.size < 1 << 48, piece_size / (anchors.size + 1) >= min_part_size
  claim result.size == anchors.size

  search = Search.new(stale, piece_size, anchors)
  near = locate_near(search)
  if has_lost_run(near) or has_doubtful_jump(near, search) { return locate_far(search) else near }

  near
}

// Places each anchor at the match that's most nearly in step with the anchor before it.
fn locate_near(search: Search) -> List<Place> {
  claim result.size == search.anchors.size

  var places = List<Place>(), drift = 0, from = 0
  places.reserve(search.anchors.size)
  for index, anchor in search.anchors {
    // A passage that was added or removed leaves the anchors after it in step with the piece's end.
    cut = search.layout.cut(index)
    found = search.find_near(anchor, from, cut + drift)
      else search.find_near(anchor, from, cut + search.end_drift())
    if found is some(at) {
      places.push(:at(at))
      (drift, from) = (at - cut, at + 1)
    } else {
      places.push(:lost)
    }
  }

  places
}

// One lost anchor was probably hit by an edit, but a run of them may have drifted out of reach.
fn has_lost_run(places: [Place]) -> Bool {
  for i in 1..places.size {
    if places[i - 1] is :lost and places[i] is :lost { return true }
  }

  false
}

// Whether the drift jumps suspiciously anywhere from the piece's start to its end.
fn has_doubtful_jump(places: [Place], search: Search) -> Bool {
  require places.size == search.anchors.size

  var last_drift = 0
  for index, place in places {
    :at(at) = place else continue
    drift = at - search.layout.cut(index)
    jump = (drift - last_drift).abs()

    // A repeated phrase may have stood in for an anchor that's in a new passage.
    if jump > search.reach { return true }

    // One line's markup may have stood in for another's, unless the jump is under half a line.
    if jump > min_line_size / 2 and search.recurs(search.anchors[index], at) { return true }
    last_drift = drift
  }

  (search.end_drift() - last_drift).abs() > search.reach
}

// Places the anchors by where they match in the whole piece. Returns none if the piece is just a
// refrain, in which the nearest match is as good as any.
fn locate_far(search: Search) -> List<Place>? {
  claim if result is some(places) { places.size == search.anchors.size }

  matches = search.find_everywhere()
  chain = trusted_chain(search, matches)
  if chain.is_empty() and matches.any(found => search.is_refrain(found)) { return none }

  offsets = offsets_along(chain, search, matches)
  List.filled_by(matches.size, index => place_of(offsets[index], matches[index]))
}

fn place_of(offset: Size?, found: [Size]) -> Place {
  if offset is some(at) { :at(at) } else if is_common(found) { :common } else { :lost }
}
