// Exactly what some syncs take, so that a change in the receiver's choices is noticed. The figures
// aren't promises, and tuning may change them. README.md has the promised limits.

import tinysync { Options, Receiver, Sender, Traffic }
import ../bench/costs { traffic_of }
import ../bench/samples { respelled, transcript }
import ./texts { numbered, twenty_slips }

fn expect_cost(traffic: Traffic, bytes: Int, exchanges: Int, restarts: Int = 0) {
  expect (traffic.total(), traffic.exchanges, traffic.restarts) == (bytes, exchanges, restarts)
}

test "under a limit of 4, a text that only seems one slip off is sent whole, even at a high cost" {
  (version, limit, bytes, exchanges) = each((1, 4, 7585, 3), (2, 4, 31_932, 3), (2, 5, 7644, 4))
  stale = respelled(numbered, 50, "aġvik")
  options = Options { round_trip_cost: 1000, max_exchanges: limit }
  expect_cost(traffic_of(numbered, stale, version, options), bytes, exchanges)
}

test "a restart under a limit can carry the text twice" {
  corrected = transcript(21, 100_000)
  stale = samples.spoiled(corrected, 21, 100, :random_run)
  options = Options { round_trip_cost: 1000, max_exchanges: 4 }
  expect_cost(traffic_of(corrected, stale, 1, options), 143_832, 4, restarts: 1)
}

test "a sender answers for as long as it's asked" {
  var sender = Sender.new(copy numbered.bytes)

  // This reply asks for a repair of the whole text.
  for _ in 0..1000 { expect sender.receive([17]) is some([29, 43, 1]) }
}

test "after a damaged reply that the sender accepts, every retry at either end is malformed" {
  var sender = Sender.new(copy numbered.bytes), receiver = Receiver.new(copy twenty_slips.bytes)
  reply = receiver.receive(sender.first_message())
  expect reply == [197, 3]

  answer = sender.receive([197, 2]) else panic("the sender stopped")
  expect answer.size == 57
  for _ in 0..10 { expect receiver.receive(answer) fails :malformed }
  expect receiver.text == twenty_slips.bytes and not receiver.is_done()
  expect receiver.traffic
    == Traffic { from_sender: 592, refused: 570, from_receiver: 2, exchanges: 1 }
  expect sender.receive(reply) fails :malformed
}

test "a wrong letter is mended at once in a text of 56 bytes, and not in one of 55" {
  (size, bytes, exchanges) = each((56, 35, 2), (55, 80, 3))
  corrected = numbered.bytes[..size]
  expect_cost(traffic_of(corrected, corrected.replace("1. aġ", "1. ag"), 2), bytes, exchanges)
}

test "a title and a note cost little around eight copies of a story, but not around nine" {
  (copies, version, bytes) = each((8, 1, 1345), (8, 2, 1347), (9, 1, 47_061), (9, 2, 47_169))
  stale = concat(List.filled(copies, transcript(0, 5000)))
  corrected = transcript(2, 500) + stale + transcript(3, 500)
  expect_cost(traffic_of(corrected, stale, version), bytes, 5)
}

test "a few wrong letters among many dropped bytes cost less in version 2" {
  (version, bytes, exchanges) = each((1, 1559, 8), (2, 1328, 6))
  corrected = samples.numbered_lines(3200)
  stale = respelled(respelled(corrected, 400, "agviq"), 25, "aġvq")
  expect_cost(traffic_of(corrected, stale, version), bytes, exchanges)
}

test "wrong letters and deleted lines together cost little in a text with markup" {
  (version, bytes, exchanges) = each((1, 2981, 9), (2, 2396, 8))
  corrected = samples.marked_up(numbered.trim_end(), :tagged, n => n % 70 == 0)
  stale = samples.marked_up(twenty_slips.trim_end(), :tagged, _ => false)
  expect corrected.size == 69_900
  expect_cost(traffic_of(corrected, stale, version), bytes, exchanges)
}
