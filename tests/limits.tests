// Syncs with a limit on exchanges.

import tinysync { ExchangeLimit, Options, Receiver, Sender, sync }
import ../bench/costs { traffic_of }
import ../bench/samples { RandomFlaw }
import ./carrier { carry, conversation, unmatchable_greeting }
import ./texts { numbered, twenty_slips }

test "the least limit is 3, and there's no greatest" {
  expect ExchangeLimit.of(each(Int.min_value(), -1, 0, 1, 2)) is none
  expect ExchangeLimit.of(3) == 3
  greatest = Options { max_exchanges: Int.max_value() }
  expect traffic_of(numbered, twenty_slips, 1, greatest).exchanges == 8
}

test "leaving the limit out means no limit" {
  expect Options {} == Options { max_exchanges: tinysync.no_limit }
  outcome = sync(numbered, twenty_slips)
  expect outcome.text == numbered.bytes and outcome.traffic.exchanges == 8
}

test "twenty slips take eight exchanges, and a limit of ten changes no message" {
  var free = Receiver.new(copy twenty_slips.bytes)
  var limited = Receiver.new(copy twenty_slips.bytes, Options { max_exchanges: 10 })
  sender = Sender.new(copy numbered.bytes)
  expect conversation(sender, edit limited) == conversation(sender, edit free)
  expect free.traffic.exchanges == 8 and free.traffic.total() == 1453
  expect free.text == numbered.bytes and limited.text == numbered.bytes
}

test "a lower limit is paid for in bytes" {
  (version, limit, most_bytes) = each((1, 7, 2200), (1, 6, 5700), (1, 3, 32_000), (2, 3, 32_000))
  traffic = traffic_of(numbered, twenty_slips, version, Options { max_exchanges: limit })
  expect traffic.total() <= most_bytes
}

test "a limit of four leaves room to narrow down a wrong word" {
  stale = numbered.replace("500. aġviq aŋun iqaluk", "500. aġviq aŋun qimmiqpaitlu")
  version = each(1, 2)
  expect sync(numbered, stale, version: version).traffic.exchanges == 5
  expect traffic_of(numbered, stale, version, Options { max_exchanges: 4 }).total() <= 2100
}

test "the least limit costs nothing if the receiver has all of the text, or none of it" {
  (stale, exchanges, bytes) = each((numbered, 1, 23), ("", 2, 31_917))
  traffic = traffic_of(numbered, stale, each(1, 2), Options { max_exchanges: 3 })
  expect traffic.exchanges == exchanges and traffic.total() == bytes
}

test "a refused message uses up none of the limit" {
  sender = Sender.new(copy numbered.bytes)
  var quiet = Receiver.new(copy twenty_slips.bytes, Options { max_exchanges: 6 })
  var pestered = copy quiet
  for _ in 0..7 {
    expect pestered.receive(sender.first_message()[..5]) fails :malformed
  }

  expect conversation(sender, edit pestered) == conversation(sender, edit quiet)
  expect pestered.text == numbered.bytes and pestered.traffic.refused == 35
}

test "under the least limit, a lone slip is still mended from a checksum" {
  (version, wrong) = each((1, "aġvq"), (1, "aġviiq"), (2, "aġvq"), (2, "agviq"), (2, "aġvik"))
  stale = numbered.replace("500. aġviq", "500. {wrong}")
  traffic = traffic_of(numbered, stale, version, Options { max_exchanges: 3 })
  expect traffic.exchanges == 2 and traffic.total() <= 48
}

test "slips that only seem to be one leave time to send the whole text" {
  stale = numbered.replace("100. aġ", "100. a").replace("900. aġ", "900. aaġ")
  traffic = traffic_of(numbered, stale, each(1, 2), Options { max_exchanges: 3 })
  expect traffic.exchanges == 3 and traffic.total() <= numbered.size + 48
}

test "a sync whose checksum never matches fails within the limit, and keeps the old text" {
  limit = each(3..=12)
  stale = each(numbered, twenty_slips, "")
  var sender = Sender.new(copy numbered.bytes, each(1, 2))
  var receiver = Receiver.new(copy stale.bytes, Options { max_exchanges: limit })
  var last_message = List<u8>()
  expect carry(unmatchable_greeting(sender), edit sender, message => {
    last_message = copy message
    receiver.receive(message)
  }) fails :checksum_mismatch

  expect last_message == numbered.bytes
  expect receiver.text == stale.bytes and receiver.traffic.exchanges < limit
  expect receiver.receive(last_message) fails :already_over
}

test "every limit is kept, and one with two to spare changes no message" (
  seed: u32,
  size: u16,
  count: u8,
  flaw: RandomFlaw,
) {
  corrected = samples.transcript(seed, size / 16)
  stale = samples.spoiled(corrected, seed, count / 4, flaw)
  version = each(1, 2)
  round_trip_cost = each<u32>(0, 64, 2000)
  var free = Receiver.new(stale, Options { round_trip_cost })
  usual = conversation(Sender.new(corrected, version), edit free)
  for limit in 3..=free.traffic.exchanges + 3 {
    var limited = Receiver.new(stale, Options { round_trip_cost, max_exchanges: limit })
    said = conversation(Sender.new(corrected, version), edit limited)
    expect limited.text == corrected and said.size <= limit
    if limit >= free.traffic.exchanges + 2 { expect said == usual }
  }
}
