fn is_in_order(chain: [Sighting]) -> Bool {
  for i in 1..chain.size {
    if chain[i - 1].index >= chain[i].index or chain[i - 1].at >= chain[i].at { return false }
  }

  true
}

fn score_of(chain: [Sighting], end_drift: Drift) -> Int {
  var score = 0, drift = 0
  for sighting in chain {
    score += sighting.evidence - jump_bits(drift, sighting.drift)
    drift = sighting.drift
  }

  score - jump_bits(drift, end_drift)
}

test "the chain scores as well as any that's in order" (matches: List<(u8, u8)>, end_drift: i8) {
  // Each anchor has two matches, and the cuts are 50 bytes apart.
  sightings = List.filled_by(min(matches.size, 8), i => {
    (at, evidence) = matches[i]
    Sighting { index: i / 2, at, drift: at - 50 * (i / 2 + 1), evidence: evidence % 16 }
  })

  chain = likeliest_chain(sightings, end_drift)
  expect is_in_order(chain) and chain.all(it => sightings.has(it))

  var others: List<List<Sighting>> = [[]]
  for sighting in sightings {
    others += others.map(it => it + [sighting]).filter(is_in_order)
  }

  expect others.all(other => score_of(other, end_drift) <= score_of(chain, end_drift))
}
