// Compares the versions' prices for evenly spread corrections. Those depend on how the splits
// happen to line up with the gaps, so this tries many sizes, each a twentieth more than the last.

import random
import ../bench/costs { price_of, traffic_of }
import ../bench/samples { Flaw }

const sync_count = 3

fn main() -> u8 {
  flaws = [Flaw.dropped_byte, :extra_byte] + samples.wrong_letters
  var size = 100_000, too_dear = 0
  while size <= 1_200_000 {
    texts = List.filled_by(sync_count, seed => samples.transcript(seed, size))
    for flaw in flaws {
      limit = if samples.wrong_letters.has(flaw) { 75 } else { 150 }
      for (gap, wander) in [(800, 1), (1000, 1), (1000, 1000), (1200, 100)] {
        share = percentage(texts, flaw, gap, wander)
        if share <= limit { continue }
        Console.print("{share}% for {flaw} in each {gap} of {size} bytes, wandering by {wander}")
        too_dear += 1
      }
    }

    size += size / 20
  }

  Console.print("{too_dear} prices were over their limits")
  if too_dear == 0 { 0 } else { 1 }
}

// Returns version 2's price as a percentage of version 1's, rounded up. The flaws are `gap` bytes
// apart, and each is then moved on by less than `wander`.
fn percentage(texts: [List<u8>], flaw: Flaw, gap: Int, wander: Int) -> Int {
  var prices = [0, 0], rng = random.new(gap)
  for corrected in texts {
    places = List.filled_by(corrected.size / gap, i => gap * i + gap / 2 + rng.below(wander))
    stale = samples.spoiled_at(corrected, places, flaw)
    for version in 1..=2 {
      prices[version - 1] += price_of(traffic_of(corrected, stale, version))
    }
  }

  (100 * prices[1]).ceil_div(prices[0])
}
