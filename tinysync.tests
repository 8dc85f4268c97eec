import ./bench/samples
import ./protocol/answers
import ./protocol/check { Check }
import ./protocol/vt
import ./tests/carrier { carry, conversation_from, unmatchable_greeting }

const story = "Aġviq tikitchuq Utqiaġviŋmun. Siḷa alappaaq. Aŋun sikł̣aqaqtuq. Akłaq niġiruq.\n"

test "any text becomes any other" (corrected: List<u8>, stale: List<u8>) {
  expect sync(corrected, stale, version: each(1, 2)).text == corrected
}

test "identical texts finish in one exchange" {
  text = each("", story, story.repeat(1000))
  outcome = sync(text, text, version: each(1, 2))
  expect outcome.text == text.bytes
  expect outcome.traffic.exchanges == 1 and outcome.traffic.total() <= 24
}

test "one dropped or extra byte is mended in two exchanges, wherever it is" {
  corrected = story.repeat(4).bytes
  for at in 0..corrected.size {
    short = concat([corrected[..at], corrected[at + 1..]])
    long = concat([corrected[..at], "q", corrected[at..]])
    for stale in [short, long] {
      outcome = sync(corrected, stale)
      expect outcome.text == corrected
      expect outcome.traffic == Traffic { from_sender: 24, from_receiver: 2, exchanges: 2 }
    }
  }
}

test "a text of 42 bytes is long enough to be repaired, and one of 20 is sent whole" {
  expect sync(story.bytes[..42], story.bytes[1..42]).traffic.from_sender == 20 + 2
  expect sync(story.bytes[..20], story.bytes[1..20]).traffic.from_sender == 20 + 20
}

test "scattered corrections are mended" (seed: u32, size: u16, count: u8) {
  corrected = samples.transcript(seed, size / 4)
  stale = samples.spoiled(corrected, seed, count, each(samples.random_flaws))
  expect sync(corrected, stale, version: each(1, 2)).text == corrected
}

test "a correction costs tens of bytes, and all of them share a few round trips" {
  corrected = samples.transcript(1, 100_000)
  stale = samples.spoiled(corrected, 1, 100, each(samples.random_flaws))

  // Version 2 may spend an exchange on finding that the whole text is more than one slip off.
  (version, most_exchanges) = each((1, 10), (2, 11))
  outcome = sync(corrected, stale, version: version)
  expect outcome.text == corrected
  expect outcome.traffic.total() <= 100 * 90 and outcome.traffic.exchanges <= most_exchanges
}

test "at the default cost, a sync seldom needs a restart" {
  corrected = samples.transcript(1, 10_000)
  flaw = each(samples.random_flaws)
  version = each(1, 2)
  var restarts = 0
  for seed in 0..300 {
    stale = samples.spoiled(corrected, seed, 100, flaw)
    restarts += sync(corrected, stale, version: version).traffic.restarts
  }

  expect restarts <= 300 / 50
}

test "no sync costs much more than sending the text" {
  size = each(0, 1, 30, 200, 3000, 30_000)
  corrected = samples.transcript(1, size)
  gap = each(2, 8, 16, 24, 32, 64)
  stale =
    each(samples.spoiled(corrected, 1, size / gap, :random_run), samples.transcript(gap, size))
  outcome = sync(corrected, stale, Options { round_trip_cost: each(0, 64) }, each(1, 2))
  expect outcome.text == corrected
  expect outcome.traffic.total() <= size + size / 4 + 100
}

// Slips this close together leave a few parts whole, so more questions keep looking worthwhile and
// only the budget stops them.
test "evenly spaced slips don't lure a sync past its budget" {
  size = each(1000, 3000, 10_000)
  gap = each(8, 10, 12, 14, 16)
  slip = each("", "?", "??")
  corrected = samples.transcript(1, size)
  var stale = List<u8>()
  for at, byte in corrected {
    if at % gap == gap - 1 { stale.extend(slip) } else { stale.push(byte) }
  }

  round_trip_cost = each<u32>(0, 64)
  version = each(1, 2)
  outcome = sync(corrected, stale, Options { round_trip_cost }, version)

  // A short check is fooled in about one such sync in 200, and these two happen to be among them.
  is_fooled = size == 10_000 and gap == 10 and slip != "" and round_trip_cost == 0 and version == 1
  expect outcome.text == corrected and outcome.traffic.restarts == if is_fooled { 1 } else { 0 }
  expect outcome.traffic.total() <= size + size / 4 + 100
}

test "a passage that's added, removed or moved costs about its own size at most" {
  text = samples.transcript(1, 50_000)
  other = samples.transcript(2, 5000)
  (stale, new_bytes) = each(
    (concat([text[..20_000], text[25_000..]]), 5000),
    (concat([text[..20_000], other, text[20_000..]]), 0),
    (concat([other, text, other]), 0),
    (concat([text[45_000..], text[..45_000]]), 5000),
    (concat([text[5000..], text[..5000]]), 5000),
  )

  outcome = sync(text, stale, version: each(1, 2))
  expect outcome.text == text and outcome.traffic.total() <= new_bytes + 1000
}

// In each of these, a stock phrase once passed for an anchor, and doubled the traffic or worse.
test "repeated phrases don't lead the anchors astray" {
  crowded = samples.transcript(167, 100_000)
  expect sync(crowded, samples.spoiled(crowded, 167, 2000, :random_byte)).traffic.total() <= 32_000
  moved = samples.transcript(14, 100_000)
  expect sync(moved, concat([moved[80_000..], moved[..80_000]])).traffic.total() <= 21_000
  grown = samples.transcript(186, 100_000)
  expect sync(grown, concat([grown[..74_400], grown[79_400..]])).traffic.total() <= 6000
}

test "a text that the receiver has none of is sent outright at once" {
  traffic = sync(story.repeat(100), "", version: each(1, 2)).traffic
  expect traffic.exchanges == 2 and traffic.total() <= 100 * story.size + 24
}

test "an empty text is sent as an empty message, which the link has to carry" {
  var near = Sender.new([], each(1, 2)), far = Receiver.new(copy story.bytes)
  expect near.receive(far.receive(near.first_message())) == List<u8>()
  expect not far.is_done()
  expect near.receive(far.receive([])) is none
  expect far.is_done() and far.text.is_empty()
}

test "costlier round trips mean fewer of them" {
  corrected = samples.transcript(1, 100_000)
  stale = samples.spoiled(corrected, 1, 20, :random_run)
  usual = sync(corrected, stale).traffic
  hurried = sync(corrected, stale, Options { round_trip_cost: 2000 }).traffic
  expect hurried.exchanges <= 5 < usual.exchanges and usual.total() < hurried.total()
  expect sync(corrected, stale, Options { round_trip_cost: u32.max_value() }).traffic.exchanges == 2
}

test "a short piece is sent outright beside the repairs, and doesn't cost another round trip" {
  corrected = samples.transcript(1, 10_000)
  var stale = copy corrected
  stale[9100] = '?'
  for at in [7100, 5100, 3100, 1100] { _ = stale.remove(at) }

  // The first question leaves five pieces of 200 bytes, and four of them can be repaired.
  outcome = sync(corrected, stale, Options { round_trip_cost: 500 })
  expect outcome.text == corrected and outcome.traffic.exchanges == 3
  expect outcome.traffic.total() <= 500
}

test "special letters come through byte for byte" {
  // The last two pairs are one letter written in two ways, and neither is normalized to the other.
  (right, wrong) = each(
    ("ġ", "g"),
    ("ŋ", "ng"),
    ("ł", "l"),
    ("ł̣", "ł"),
    ("ḷ", ""),
    ("ñ", "n\u{303}"),
    ("l\u{323}", "ḷ"),
  )

  around = story.repeat(10)
  corrected = "{around}a{right}a{around}"
  stale = "{around}a{wrong}a{around}"
  version = each(1, 2)
  expect sync(corrected, stale, version: version).text == corrected.bytes
  expect sync(stale, corrected, version: version).text == stale.bytes
}

test "a wrong repair that passes its check is caught by the checksum, and mended again" {
  corrected = story.repeat(4).bytes
  stale = concat([corrected[..100], "??", corrected[103..]])

  // This greeting has the checksum of the corrected text, and the check of the wrong repair.
  wrong = vt.restore_dropped(stale, vt.syndrome_of(corrected)) else panic("there's no repair")
  greeting = wire.Greeting { ..wire.Greeting.of(wrong), checksum: wire.checksum_of(corrected) }
  max_exchanges = each<ExchangeLimit>(no_limit, 3, 4, 5)
  var far = Receiver.new(stale, Options { max_exchanges })
  _ = conversation_from(greeting.encode(), Sender.new(copy corrected), edit far)
  expect far.text == corrected and far.traffic.restarts == 1
  expect far.traffic.exchanges <= max_exchanges
}

test "a slip that passes a part's check is found by the restart's checks, and mended cheaply" {
  corrected = samples.transcript(1, 4000)
  part = corrected[..1000]
  first_check = Check.of(part, 0, answers.check_width(0, 1))
  var stale = copy corrected
  for number in 0..1 << 16 {
    stale.store_le16(500, u16(number))
    if stale != corrected and first_check.matches(stale[..part.size]) { break }
  }

  // With round trips free, the first question splits the text in four.
  outcome = sync(corrected, stale, Options { round_trip_cost: 0 })
  expect outcome.text == corrected and outcome.traffic.restarts == 1
  expect outcome.traffic.total() <= 400

  // With a second slip to send outright, the wrong draft leaves just one exchange of this limit.
  stale[3500] = '?'
  hurried = sync(corrected, stale, Options { round_trip_cost: 0, max_exchanges: 4 })
  expect hurried.text == corrected and hurried.traffic.restarts == 1
  expect hurried.traffic.exchanges == 4
}

test "the traffic is what crossed the link, and the text changes only at the end" {
  corrected = story.repeat(20)
  stale = corrected.replace("ḷ", "l")
  version = each(1, 2)
  var near = Sender.new(copy corrected.bytes, version), far = Receiver.new(copy stale.bytes)
  said = carry(near.first_message(), edit near, message => {
    expect far.text == stale.bytes and not far.is_done()
    far.receive(message)
  })

  seen = Traffic {
    from_sender: said.sum(it => it.message.size),
    from_receiver: said.sum(it => it.reply.size),
    exchanges: said.size,
  }

  expect far.text == corrected.bytes and far.is_done()
  expect far.traffic == seen and sync(corrected, stale, version: version).traffic == seen
  expect far.receive(said[said.size - 1].message) fails :already_over
  expect near.receive([0]) fails :already_over
}

test "a text that never matches its checksum is never adopted" {
  stale = story.replace("ġ", "g")
  near = Sender.new(copy story.bytes, each(1, 2))
  var far = Receiver.new(copy stale.bytes)
  message = unmatchable_greeting(near)
  expect conversation_from(message, near, edit far) fails :checksum_mismatch
  expect far.text == stale.bytes and not far.is_done()
  expect far.receive(message) fails :already_over
}
