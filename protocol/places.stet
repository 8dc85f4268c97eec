// The receiver's guess at where a piece's anchors belong. The sender doesn't depend on it, so this,
// search.stet and chain.stet may be tuned without a new version.

import ./chain { offsets_along, trusted_chain }
import ./questions { min_part_size }
import ./search { Search, is_common, min_line_size }

// An anchor that isn't placed is `common` or else `lost`. Only lost ones suggest new text.
pub type Place = at(Size) | common | lost

// Returns where each anchor is in the stale piece, if that can be told. The places are in order.
// They're only good guesses, which the parts' checks confirm.
//
// A wrong place costs more than none. It cuts stale text off from the part that needs it, which is
// then sent again, while an anchor that's left out only takes a finer split.
pub fn locate(stale: [u8], piece_size: Size, anchors: [Int]) -> List<Place> {
  require 0 < anchors.size < 1 << 48, piece_size / (anchors.size + 1) >= min_part_size
  claim result.size == anchors.size

  search = Search.new(stale, piece_size, anchors)
  end_drift = search.end_drift()
  var places = List<Place>(), drift = 0, from = 0, is_doubtful = false
  for index, anchor in anchors {
    // A passage that was added or removed leaves the anchors after it in step with the piece's end.
    cut = search.layout.cut(index)
    place = search.find_near(anchor, from, cut + drift)
      else search.find_near(anchor, from, cut + end_drift)
    if place is some(at) {
      jump = (at - cut - drift).abs()
      if jump > search.reach or (jump > min_line_size / 2 and search.recurs(anchor, at)) {
        is_doubtful = true
      }

      (drift, from) = (at - cut, at + 1)
    } else if places.last() is some(:lost) {
      is_doubtful = true
    }

    places.push(if place is some(at) { :at(at) } else { :lost })
  }

  // One lost anchor was probably hit by an edit. But a run of them may have drifted out of reach,
  // and where the drift jumps, a repeated phrase may have stood in for an anchor in a new passage,
  // or one line's markup for another's.
  if is_doubtful or (end_drift - drift).abs() > search.reach {
    return locate_far(search) else places
  }

  places
}

// Places the anchors by where they match in the whole piece. Returns none if the piece is just a
// refrain, in which the nearest match is as good as any.
fn locate_far(search: Search) -> List<Place>? {
  claim if result is some(places) { places.size == search.anchors.size }

  matches = search.find_everywhere()
  chain = trusted_chain(search, matches)
  if chain.is_empty() and matches.any(found => search.is_refrain(found)) { return none }

  offsets = offsets_along(chain, search, matches)
  List.filled_by(matches.size, index => place_of(offsets[index], matches[index]))
}

fn place_of(offset: Size?, found: [Size]) -> Place {
  if offset is some(at) { :at(at) } else if is_common(found) { :common } else { :lost }
}
