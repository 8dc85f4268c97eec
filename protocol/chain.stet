// Chooses among the places where a piece's anchors match, by how well they agree with each other.

import ./search { Drift }

// A place where an anchor matches. `index` is the anchor's position in its list, and `evidence` is
// how unlikely the match would be by chance, in bits.
pub data Sighting { index: Size, at: Size, drift: Drift, evidence: Bits }

pub type Bits = Int where 0 <= it <= 64

// The best chain that leads to some point, by its score and its last sighting.
data Link { score: Int, last: Size? }

// Returns the sightings, in order in both texts, whose evidence most outweighs the jumps in drift
// from the piece's start to its end. The rest are false, or in passages that were moved or copied.
//
// This takes time by the square of the sightings, but a split's anchors only grow with the square
// root of its piece's size.
pub fn likeliest_chain(sightings: [Sighting], end_drift: Drift) -> List<Sighting> {
  claim every sighting in result { sightings.has(sighting) }

  var links = List<Link>()
  for sighting in sightings {
    link = best_link(sightings, links, sighting.drift, it => it.comes_before(sighting))
    links.push(Link { ..link, score: link.score + sighting.evidence })
  }

  var chain = List<Sighting>(), last = best_link(sightings, links, end_drift, _ => true).last
  while last is some(i) {
    decreases (last else -1) + 1

    chain.push(sightings[i])
    last = links[i].last
  }

  chain.reverse()
  chain
}

fn Sighting.comes_before(self, other: Sighting) -> Bool { @index < other.index and @at < other.at }

// Whether each link leads back to an earlier sighting, and has a score that can't overflow.
spec fn are_sound(links: [Link]) -> Bool {
  every i, link in links {
    (link.last else -1) < i and -64 <= link.score <= 64 * (i + 1)
  }
}

// Returns the best way to reach this drift, from the piece's start or a sighting that has a link.
fn best_link(
  sightings: [Sighting],
  links: [Link],
  drift: Drift,
  may_precede: fn(Sighting) -> Bool,
) -> Link {
  proved require links.size <= sightings.size and are_sound(links)
  claim (result.last else -1) < links.size and -64 <= result.score <= 64 * links.size

  var best = Link { score: -jump_bits(0, drift), last: none }
  for i, link in links {
    score = link.score - jump_bits(sightings[i].drift, drift)
    if score > best.score and may_precede(sightings[i]) { best = Link { score, last: i } }
  }

  best
}

// One long passage that was added or removed is likelier than several shorter ones.
fn jump_bits(from: Drift, to: Drift) -> Bits { u64((to - from).abs()).bit_width() }
