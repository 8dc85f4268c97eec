// Texts that differ by one slip, in version 2.

import tinysync { Options, Receiver, Sender, Traffic, sync }
import ../bench/samples
import ../protocol/vt
import ../protocol/wire { Greeting, checksum_of }
import ./carrier { conversation_from }
import ./texts { one_byte_short, refrain, verse }

fn with_line_500(right: Str, wrong: Str) -> List<u8> {
  concat([verse.repeat(499), verse.replace(right, wrong), verse.repeat(500)])
}

fn expect_quick_sync(corrected: [u8], stale: [u8]) {
  outcome = sync(corrected, stale, version: 2)
  expect outcome.text == corrected
  expect outcome.traffic.exchanges == 2 and outcome.traffic.total() <= 48
}

test "a wrong, dropped or extra letter takes two exchanges and 48 bytes, whichever text has it" {
  other = each(
    with_line_500("aġviq", "agviq"),
    with_line_500("aġviq", "aġvik"),
    with_line_500("aġviq", "aġivq"),
    with_line_500("aŋun", "aun"),
    with_line_500("ḷ", "ł\u{323}"),
    with_line_500("ġ", "g\u{307}"),
    concat(["ł\u{323}", refrain]),
    copy refrain[..refrain.size - 4],
    one_byte_short,
  )

  expect_quick_sync(refrain, other)
  expect_quick_sync(other, refrain)
}

test "a slip of each size, in each place of a short text, takes two exchanges and 48 bytes" {
  corrected = each(samples.transcript(1, 100), List.filled(100, u8('a')))
  dropped = each(0..=4)
  added = "????"[..each(0..=4)]
  if dropped == 0 and added.is_empty() { return }
  for at in 0..=100 - dropped {
    expect_quick_sync(corrected, concat([corrected[..at], added, corrected[at + dropped..]]))
  }
}

type Run = List<u8> where it.size <= 4

test "any one slip takes two exchanges and 48 bytes" (
  around: List<u8>,
  place: u16,
  right: Run,
  wrong: Run,
) {
  text = around + samples.transcript(place, 100)
  at = place % (text.size + 1)
  if right == wrong { return }
  expect_quick_sync(
    concat([text[..at], right, text[at..]]),
    concat([text[..at], wrong, text[at..]]),
  )
}

test "identical texts take one exchange, and no more bytes than in version 1" {
  traffic = sync(refrain, refrain, version: 2).traffic
  expect traffic == Traffic { from_sender: 22, from_receiver: 1, exchanges: 1 }
}

test "a change that's too long to be a slip is still mended" {
  outcome = sync(refrain, with_line_500("iqaluk", "tuttu"), version: 2)
  expect outcome.text == refrain and outcome.traffic.refused == 0
  expect outcome.traffic.exchanges
    <= sync(refrain, with_line_500("iqaluk", "tuttu")).traffic.exchanges
}

test "one dropped or extra byte is repaired from the same sizes as in version 1" {
  options = Options { round_trip_cost: each(0, 64, 300) }
  shortest = options.round_trip_cost / 2 + 10
  for size in shortest..shortest + 30 {
    corrected = refrain[..size]
    for stale in [copy corrected[1..], concat([corrected, "?"])] {
      outcome = sync(corrected, stale, options, version: 2)
      expect outcome.text == corrected and outcome.traffic.exchanges == 2

      // The greeting takes up to 21 bytes, and the text wasn't just sent after it.
      expect outcome.traffic.from_sender < 20 + size
    }
  }
}

test "a syndrome's wrong repair isn't taken, even if it passes the greeting's check" {
  corrected = refrain[..400]
  stale = concat([corrected[..100], "??", corrected[103..]])
  wrong = vt.restore_dropped(stale, vt.syndrome_of(corrected)) else panic("there's no repair")
  greeting = Greeting { ..Greeting.of(wrong, 2), checksum: checksum_of(corrected) }
  var receiver = Receiver.new(stale)
  _ = conversation_from(greeting.encode(), Sender.new(copy corrected, version: 2), edit receiver)
  expect receiver.text == corrected and receiver.traffic.restarts == 0
}
