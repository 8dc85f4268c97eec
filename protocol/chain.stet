// Chooses among the places where a piece's anchors match, by how well they agree with each other.

import ./search { Drift, Search, is_common }
import ./slips { max_run }

// A sighting is only trusted if it's this many times nearer to being in step than any other match
// of its anchor. A jump is scored by its bits, so a smaller ratio is a lead of under six bits.
const rival_ratio = 64

// A jump in drift may be a new passage, and an anchor in one has only false matches. But a passage
// that's an eighth of a part long holds a cut only one time in eight, which is worth the risk.
const new_passage_odds = 8

// A place where an anchor matches. `index` is the anchor's position in its list, and `evidence` is
// how unlikely the match would be by chance, in bits.
pub data Sighting { index: Size, at: Size, drift: Drift, evidence: Bits }

pub type Bits = Int where 0 <= it <= 64

// The best chain that leads to some point, by its score and its last sighting.
data Link { score: Int, last: Size? }

// What lies between two sightings: the anchors, the stale offsets and the drifts.
data Gap {
  first_index: Int,
  end_index: Size,
  first_at: Size,
  last_at: Size,
  least_drift: Drift,
  most_drift: Drift,
} where first_index >= 0

// Where there's no sighting, the piece's own start or end stands in for one.
fn Gap.between(before: Sighting?, after: Sighting?, search: Search) -> Gap {
  drift_before = before?.drift else 0
  drift_after = after?.drift else search.end_drift()
  Gap {
    first_index: (before?.index else -1) + 1,
    end_index: after?.index else search.anchors.size,
    first_at: before?.at else 0,
    last_at: after?.at else search.stale.size,
    least_drift: min(drift_before, drift_after),
    most_drift: max(drift_before, drift_after),
  }
}

// Returns the matches that agree best, apart from any that another could replace. `matches` has a
// list for each anchor.
pub fn trusted_chain(search: Search, matches: [List<Size>]) -> List<Sighting> {
  require matches.size == search.anchors.size
  claim every sighting in result { sighting.index < matches.size }

  likeliest = likeliest_chain(sightings_of(search, matches), search.end_drift())
  without_ambiguous(likeliest, search, matches)
}

// Returns each anchor's offset, if it's in the chain or the chain leaves room for just one match.
pub fn offsets_along(chain: [Sighting], search: Search, matches: [List<Size>]) -> List<Size?> {
  require matches.size == search.anchors.size
  proved require every sighting in chain { sighting.index < matches.size }
  claim result.size == matches.size

  var offsets = List<Size?>.filled(matches.size, none)
  for sighting in chain { offsets[sighting.index] = sighting.at }
  for i in 0..=chain.size {
    fill_gap(edit offsets, Gap.between(chain.get(i - 1), chain.get(i), search), search, matches)
  }

  offsets
}

// Returns every match of the anchors that aren't common.
fn sightings_of(search: Search, matches: [List<Size>]) -> List<Sighting> {
  require matches.size == search.anchors.size
  claim every sighting in result { sighting.index < matches.size }

  var sightings = List<Sighting>()
  for index, found in matches {
    if is_common(found) { continue }
    for at in found {
      // Three bits are taken off, since a stock phrase can stand in for an anchor that's gone.
      evidence = u64(search.stale.size / found.size / 8).bit_width()
      sightings.push(Sighting { index, at, drift: at - search.layout.cut(index), evidence })
    }
  }

  sightings
}

// Returns the sightings, in order in both texts, whose evidence most outweighs the jumps in drift
// from the piece's start to its end. The rest are false, or in passages that were moved or copied.
//
// This takes time by the square of the sightings, but a split's anchors only grow with the square
// root of its piece's size.
fn likeliest_chain(sightings: [Sighting], end_drift: Drift) -> List<Sighting> {
  claim every sighting in result { sightings.has(sighting) }

  var links = List<Link>()
  for sighting in sightings {
    link = best_link(sightings, links, sighting.drift, it => it.comes_before(sighting))
    links.push(Link { ..link, score: link.score + sighting.evidence })
  }

  var chain = List<Sighting>(), last = best_link(sightings, links, end_drift, _ => true).last
  while last is some(i) {
    decreases (last else -1) + 1

    chain.push(sightings[i])
    last = links[i].last
  }

  chain.reverse()
  chain
}

fn Sighting.comes_before(self, other: Sighting) -> Bool { @index < other.index and @at < other.at }

// Whether each link leads back to an earlier sighting, and has a score that can't overflow.
spec fn are_sound(links: [Link]) -> Bool {
  every i, link in links {
    (link.last else -1) < i and -64 <= link.score <= 64 * (i + 1)
  }
}

// Returns the best way to reach this drift, from the piece's start or a sighting that has a link.
fn best_link(
  sightings: [Sighting],
  links: [Link],
  drift: Drift,
  may_precede: fn(Sighting) -> Bool,
) -> Link {
  proved require links.size <= sightings.size and are_sound(links)
  claim (result.last else -1) < links.size and -64 <= result.score <= 64 * links.size

  var best = Link { score: -jump_bits(0, drift), last: none }
  for i, link in links {
    score = link.score - jump_bits(sightings[i].drift, drift)
    if score > best.score and may_precede(sightings[i]) { best = Link { score, last: i } }
  }

  best
}

// One long passage that was added or removed is likelier than several shorter ones.
fn jump_bits(from: Drift, to: Drift) -> Bits { u64((to - from).abs()).bit_width() }

// Drops each sighting if another match of its anchor would also fit between its neighbors.
fn without_ambiguous(chain: [Sighting], search: Search, matches: [List<Size>]) -> List<Sighting> {
  proved require every sighting in chain { sighting.index < matches.size }

  var kept = List<Sighting>()
  for i, sighting in chain {
    gap = Gap.between(chain.get(i - 1), chain.get(i + 1), search)
    if not sighting.has_rival(matches[sighting.index], gap, search.reach) { kept.push(sighting) }
  }

  kept
}

// Whether another of these matches has a drift that's in the gap, or near it. The less the sighting
// itself is in step with either side of the gap, the more counts as near.
fn Sighting.has_rival(self, found: [Size], gap: Gap, reach: Size) -> Bool {
  misfit = min((@drift - gap.least_drift).abs(), (@drift - gap.most_drift).abs())
  margin = reach + rival_ratio * i128(misfit)
  cut = @at - @drift
  found.any(at => at != @at and gap.least_drift - margin <= at - cut <= gap.most_drift + margin)
}

// Places each of the gap's anchors that has several matches, but only one that fits the gap. If the
// drift jumps far across the gap, no match is trusted.
fn fill_gap(edit offsets: [Size?], gap: Gap, search: Search, matches: [List<Size>]) {
  require gap.end_index <= offsets.size, offsets.size == matches.size == search.anchors.size

  jump = gap.most_drift - gap.least_drift
  if jump > search.reach + search.layout.part_size() / new_passage_odds { return }

  var earliest = gap.first_at
  for index in gap.first_index..gap.end_index {
    if matches[index].size <= 1 { continue }

    // A slip on each side of the anchor can take its drift a little outside the gap's.
    at = search.find_only(index, gap.least_drift - max_run, gap.most_drift + max_run) else continue
    if earliest <= at <= gap.last_at {
      offsets[index] = at
      earliest = at
    }
  }
}
