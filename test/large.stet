// Syncs a whole archive's worth of text, to catch time or traffic that grows too fast with size.

import tinysync
import ../bench/samples

fn main() -> u8 {
  corrected = samples.transcript(1, 20_000_000)
  passes = [
    costs_at_most(30, corrected, samples.misspelled(corrected, 1, 1, :bytes)),
    costs_at_most(1_200_000, corrected, samples.misspelled(corrected, 1, 20_000, :mixed)),
    costs_at_most(20_200_000, corrected, samples.transcript(2, corrected.size)),
  ]

  if passes.has(false) { 1 } else { 0 }
}

fn costs_at_most(limit: Int, corrected: [u8], stale: [u8]) -> Bool {
  outcome = tinysync.sync(corrected, stale)
  Console.print("{outcome.traffic}")
  outcome.text == corrected and outcome.traffic.total() <= limit
}
