// Syncs a whole archive's worth of text, to catch time or traffic that grows too fast with size.

import ../bench/costs { traffic_of }
import ../bench/samples

fn main() -> u8 {
  corrected = samples.transcript(1, 20_000_000)
  passes = [
    costs_at_most([30, 48], corrected, samples.spoiled(corrected, 1, 1, :random_byte)),
    costs_at_most(
      [1_200_000, 600_000],
      corrected,
      samples.spoiled(corrected, 1, 20_000, :random_run),
    ),
    costs_at_most([20_200_000, 20_200_000], corrected, samples.transcript(2, corrected.size)),
  ]

  if passes.has(false) { 1 } else { 0 }
}

// There's a limit for each version.
fn costs_at_most(limits: [Int; 2], corrected: [u8], stale: [u8]) -> Bool {
  for i, limit in limits {
    traffic = traffic_of(corrected, stale, version: i + 1)
    Console.print("{traffic}")
    if traffic.total() > limit { return false }
  }

  true
}
