// What version 2 costs beside version 1. A sync's price is its bytes, and 64 for each exchange.

import ../bench/costs { price_of, traffic_of }
import ../bench/samples { Flaw }

// Returns version 2's price for 20 transcripts as a percentage of version 1's, rounded up.
fn percentage(size: Size, spoil: fn([u8], Int) -> List<u8>) -> Int {
  var old_price = 0, new_price = 0
  for seed in 0..20 {
    corrected = samples.transcript(seed, size)
    stale = spoil(corrected, seed)
    old_price += price_of(traffic_of(corrected, stale, 1))
    new_price += price_of(traffic_of(corrected, stale, 2))
  }

  (100 * new_price).ceil_div(old_price)
}

test "a wrong letter in every 1,000 bytes costs at most 55% as much" {
  flaw = each(samples.wrong_letters)
  expect percentage(100_000, (text, seed) => samples.spoiled(text, seed, 100, flaw)) <= 55
}

test "dropped and extra bytes cost at most a third more" {
  size = each(30_000, 100_000, 300_000)
  expect percentage(size, (text, seed) => samples.spoiled(text, seed, size / 1000, :random_byte))
    <= 133
}

test "300 plain letters for special ones in 30 KB cost at most 75% as much" {
  expect percentage(30_000, (text, seed) => samples.spoiled(text, seed, 300, :plain_for_special))
    <= 75
}

test "an empty text, an unrelated one or a missing passage costs at most 5% more" {
  expect percentage(100_000, (_, _) => List<u8>()) <= 105
  expect percentage(100_000, (text, seed) => samples.transcript(seed + 100, text.size)) <= 105
  expect percentage(100_000, (text, seed) => text[..4500 * seed] + text[4500 * seed + 5000..])
    <= 105
}

test "a correction in every 25th line is within version 2's limits" {
  (word, most) = each(("aġvq", 2034), ("aġviiq", 1863), ("agviq", 7801), ("aġvik", 7319))
  corrected = samples.numbered_lines(3200)
  stale = samples.respelled(corrected, 25, word)
  expect corrected.size == 104_493 and price_of(traffic_of(corrected, stale, 2)) <= most
}

test "a dropped or extra byte at every 1,000th place costs at most half more" {
  size = each(100_000, 128_000, 160_000, 1_000_000)
  flaw = each(Flaw.dropped_byte, :extra_byte)
  places = List.filled_by(size / 1000, i => 1000 * i + 500)
  expect percentage(size, (text, _) => samples.spoiled_at(text, places, flaw)) <= 150
}

// slow/even_prices.stet has larger sizes and other spacings.
test "evenly spread corrections are within their limits however the splits line up with them" {
  size = 4000 * each(25..=50)
  (flaw, limit) = each<(Flaw, Int)>((:dropped_byte, 150), (:plain_for_special, 75))
  places = List.filled_by(size / 1000, i => 1000 * i + 500)
  expect percentage(size, (text, _) => samples.spoiled_at(text, places, flaw)) <= limit
}
