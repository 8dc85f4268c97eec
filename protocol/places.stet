// The receiver's guess at where a piece's anchors belong. The sender doesn't depend on it, so this,
// search.stet and chain.stet may be tuned without a new version.

import ./chain { Sighting, likeliest_chain }
import ./questions { min_part_size }
import ./search { Drift, Search, is_common, min_line_size }
import ./slips { max_run }

// An anchor that isn't placed is `common` or else `lost`. Only lost ones suggest new text.
pub type Place = at(Size) | common | lost

// Returns where each anchor is in the stale piece, if that can be told. The places are in order.
// They're only good guesses, which the parts' checks confirm.
//
// A wrong place costs more than none. It cuts stale text off from the part that needs it, which is
// then sent again, while an anchor that's left out only takes a finer split.
pub fn locate(stale: [u8], piece_size: Size, anchors: [Int]) -> List<Place> {
  require 0 < anchors.size < 1 << 48, piece_size / (anchors.size + 1) >= min_part_size
  claim result.size == anchors.size

  search = Search.new(stale, piece_size, anchors)
  end_drift = search.end_drift()
  var places = List<Place>(), drift = 0, from = 0, is_doubtful = false
  for index, anchor in anchors {
    // A passage that was added or removed leaves the anchors after it in step with the piece's end.
    cut = search.layout.cut(index)
    place = search.find_near(anchor, from, cut + drift)
      else search.find_near(anchor, from, cut + end_drift)
    if place is some(at) {
      jump = (at - cut - drift).abs()
      if jump > search.reach or (jump > min_line_size / 2 and search.recurs(anchor, at)) {
        is_doubtful = true
      }

      (drift, from) = (at - cut, at + 1)
    } else if places.last() is some(:lost) {
      is_doubtful = true
    }

    places.push(if place is some(at) { :at(at) } else { :lost })
  }

  // One lost anchor was probably hit by an edit. But a run of them may have drifted out of reach,
  // and where the drift jumps, a repeated phrase may have stood in for an anchor in a new passage,
  // or one line's markup for another's.
  if is_doubtful or (end_drift - drift).abs() > search.reach {
    return locate_far(search) else places
  }

  places
}

// Places the anchors by where they match in the whole piece. Returns none if the piece is just a
// refrain, in which the nearest match is as good as any.
fn locate_far(search: Search) -> List<Place>? {
  claim if result is some(places) { places.size == search.anchors.size }

  matches = search.find_everywhere()
  end_drift = search.end_drift()
  likeliest = likeliest_chain(sightings_of(search, matches), end_drift)
  chain = without_ambiguous(search, likeliest, matches, end_drift)
  if chain.is_empty() and matches.any(found => search.is_refrain(found)) { return none }

  var places = List<Place>(), ahead = chain[..], before: Drift = 0, from = 0
  for index, found in matches {
    var place: Place = if is_common(found) { :common } else { :lost }
    if ahead is [next, ..] and next.index == index {
      (place, before, ahead) = (:at(next.at), next.drift, ahead[1..])
    } else if found.size > 1 {
      (until, after) =
        ahead.first().map(it => (it.at, it.drift)) else (search.stale.size, end_drift)
      only = find_between(search, search.anchors[index], search.layout.cut(index), before, after)
      if only is some(at) and from <= at <= until { place = :at(at) }
    }

    if place is :at(at) { from = at }
    places.push(place)
  }

  places
}

// Returns every match of the anchors that aren't common.
fn sightings_of(search: Search, matches: [List<Size>]) -> List<Sighting> {
  require matches.size == search.layout.count - 1
  claim every sighting in result { sighting.index < matches.size }

  var sightings = List<Sighting>()
  for index, found in matches {
    if is_common(found) { continue }
    for at in found {
      // Three bits are taken off, since a stock phrase can stand in for an anchor that's gone.
      evidence = u64(search.stale.size / found.size / 8).bit_width()
      sightings.push(Sighting { index, at, drift: at - search.layout.cut(index), evidence })
    }
  }

  sightings
}

// Drops each sighting if another match of its anchor would also fit between its neighbors. The less
// it's in step with either of them, the farther off the other matches have to be.
fn without_ambiguous(
  search: Search,
  chain: [Sighting],
  matches: [List<Size>],
  end_drift: Drift,
) -> List<Sighting> {
  proved require every sighting in chain { sighting.index < matches.size }

  var kept = List<Sighting>()
  for i, sighting in chain {
    back = (chain.get(i - 1)?.drift else 0) - sighting.drift
    on = (chain.get(i + 1)?.drift else end_drift) - sighting.drift
    step = min(back.abs(), on.abs())
    has_rival = matches[sighting.index].any(at => {
      shift = at - sighting.at
      outside = max(min(back, on) - shift, shift - max(back, on)) - search.reach
      shift != 0 and outside.ceil_div(64) <= step
    })

    if not has_rival { kept.push(sighting) }
  }

  kept
}

// Returns the anchor's match whose drift is within a slip of being between these two, if it has
// just one. Where they're far apart, the anchor may be in a new passage, so no match is trusted.
fn find_between(search: Search, anchor: Int, cut: Size, before: Drift, after: Drift) -> Size? {
  if (after - before).abs() > search.reach + search.layout.piece.size() / search.layout.count / 8 {
    return none
  }

  first = max(cut + min(before, after) - max_run, 0)
  last = min(cut + max(before, after) + max_run, search.stale.size - search.layout.window)
  var only: Size? = none
  for at in first..=last {
    if search.layout.hash_at(search.stale, at) != anchor { continue }
    if only is not none { return none }
    only = at
  }

  only
}
