// Counts how often version 2 restarts when round trips are costly, and so splits have many parts.

import tinysync { Options }
import ../bench/costs { traffic_of }
import ../bench/samples

const sync_count = 400

fn main() -> u8 {
  var restarted = 0
  for seed in 0..sync_count {
    corrected = samples.transcript(seed, 1_000_000)
    stale = samples.spoiled(corrected, seed, 1000, samples.random_flaws[seed % 3])
    traffic = traffic_of(corrected, stale, 2, Options { round_trip_cost: 20_000 })
    if traffic.restarts > 0 { restarted += 1 }
  }

  Console.print("{restarted} of {sync_count} syncs restarted")
  if 100 * restarted <= 3 * sync_count { 0 } else { 1 }
}
