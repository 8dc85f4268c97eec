// What a sync costs, for the tests and the scripts.

import tinysync { Options, Traffic, Version }

// Returns the traffic of a sync, which has to bring the text and keep to its limit on exchanges.
pub fn traffic_of(
  corrected: [u8],
  stale: [u8],
  version: Version,
  options: Options = Options {},
) -> Traffic {
  outcome = tinysync.sync(corrected, stale, options, version)
  if outcome.text != corrected { panic("the texts differ after a sync") }
  if outcome.traffic.exchanges > options.max_exchanges { panic("a sync went past its limit") }
  outcome.traffic
}

// A sync's price is its bytes, and 64 for each exchange.
pub fn price_of(traffic: Traffic) -> Int { traffic.total() + 64 * traffic.exchanges }
