// Mends one slip in the largest texts, and among one letter repeated, where a careless search would
// take time in proportion to the square of the size.

import tinysync
import ../bench/samples

fn main() -> u8 {
  many = "a".repeat(10_000_000)
  archive = samples.transcript(1, 100_000_000)
  passes = [
    is_quick(2s, "{many}ŋ{many}", "{many}n{many}"),
    is_quick(2s, "{many}aaa{many}", "{many}{many}"),
    is_quick(2s, "{many}{many}ŋ", "{many}{many}"),
    is_quick(10s, archive, concat([archive[..archive.size - 4], "???"])),
  ]

  if passes.has(false) { 1 } else { 0 }
}

fn is_quick(limit: Duration, corrected: [u8], stale: [u8]) -> Bool {
  start = Clock.monotonic()
  outcome = tinysync.sync(corrected, stale, version: 2)
  elapsed = Clock.monotonic() - start
  traffic = outcome.traffic
  Console.print("{traffic} in {elapsed}")
  outcome.text == corrected and traffic.exchanges == 2 and traffic.total() <= 48 and elapsed < limit
}
