// Syncs large texts under each limit on exchanges. Version 1's checks are often fooled when round
// trips are costly, so some of these syncs need the exchange that's kept for the whole text.

import tinysync { Options }
import ../bench/costs { traffic_of }
import ../bench/samples

fn main() -> u8 {
  var restarted = 0
  for seed in 0..10 {
    corrected = samples.transcript(seed, 10_000_000)
    stale = samples.spoiled(corrected, seed, 10_000, :random_run)
    for max_exchanges in 3..=8 {
      options = Options { round_trip_cost: 20_000, max_exchanges }
      traffic = traffic_of(corrected, stale, 1, options)
      if traffic.exchanges == max_exchanges and traffic.restarts > 0 { restarted += 1 }
    }
  }

  Console.print("{restarted} syncs restarted, and finished in their last exchange")
  if restarted > 0 { 0 } else { 1 }
}
