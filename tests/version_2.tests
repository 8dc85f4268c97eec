// Messages recorded from the first build that spoke version 2. As with version 1, a change to what
// the sender says here, or to what a reply means, needs a new version.

import codec
import sha256
import tinysync { Options, Receiver, Sender }
import ../protocol/answers { Widths, answer_bits }
import ../protocol/slips { modulus_of }
import ./recorded { bytes_of, halve_each, word_list }

// This needs a thorough question, splits, slips that are mended and one that isn't, a joined part
// and a piece that's sent outright.
fn stale_copy(corrected: [u8]) -> List<u8> {
  concat([
    corrected[..100],
    corrected[101..378],
    "??????",
    corrected[383..700],
    "!",
    corrected[700..1300],
    "g",
    corrected[1302..],
  ])
}

// Each of the sender's messages, and the receiver's reply to it.
const recording: List<(Text, Text)> = [
  ("025ffcd2708d48cd8a3dec4896539bd7ffce89df0b", "81"),
  ("3a7d99347805ff84ff9edb417000", "35"),
  ("9fec5640dde4a5dbfc9c83e3", "253008"),
  ("5e025af54621f4bbce4714c80738933d3479a099bf05", "c16030"),
  ("100a2d91438ea3821d6326fd58f02eb34a03", "eb"),
  ("b402d1a18e8bd543609e04", "5701"),
  ("65b777e75536c9", "39"),
  ("a361710a31342e2061c4a17669", "04"),
]

test "a version 2 sender says just what was recorded" {
  var sender = Sender.new(word_list(1503), version: 2)
  var said: List<u8>? = sender.first_message()
  for (message, reply) in recording {
    expect said == bytes_of(message)
    said = sender.receive(bytes_of(reply))
  }

  expect said is none
}

test "a receiver gives version 2's recorded replies, and ends up with the text" {
  corrected = word_list(1503)
  var receiver = Receiver.new(stale_copy(corrected), Options { round_trip_cost: 0 })
  for (message, reply) in recording {
    expect codec.hex(receiver.receive(bytes_of(message))) == reply
  }

  expect receiver.is_done() and receiver.text == corrected
}

// The residues in these were also worked out with Python's long integers.
test "the checksums of pieces of each size are as recorded" {
  (size, slip, thorough, one_byte) = each(
    (24, "68864c979104", "144cd4c738240028980a908f15", "140c"),
    (100, "91967f71a901", "b7919034e753a1e87670db3b05", "b711"),
    (500, "fbdb0fbdbe2e", "61d7aa0eaf06cf656f022eedf600", "61d700"),
    (1001, "48cb53a13310", "487871f5c8872d550a4a59bcd702", "487801"),
    (1600, "2be0a4b5f36700", "04079d61694d78826c2660e7ee05", "040705"),
    (100_000, "60990ea09c653c", "334c201234eb198d192dfb48cd6600", "334c2000"),
    (5_000_000, "d50bebcc069de605", "b58383bd17903a6b2b3a692ae47318", "b583833d"),
  )

  var sender = Sender.new(word_list(size), version: 2)
  expect sender.receive([0b100000_1]) == bytes_of(slip)
  expect sender.receive([0b1000000_1]) == bytes_of(thorough)
  expect sender.receive([0b1000_1]) == bytes_of(one_byte)
}

test "a split in few parts is answered as in version 1, in each attempt" {
  text = word_list(each(24, 100, 1600, 100_000))
  var old_sender = Sender.new(text), new_sender = Sender.new(text, version: 2)
  for reply in [u8(0b0_10_10_1), 0b0_10_10_10, 0b0_10_10_10] {
    expect new_sender.receive([reply]) == old_sender.receive([reply])
  }
}

// Each digest is the start of the answers' SHA-256.
test "splits in many parts, and rounds of many questions, are as recorded" {
  (count, first_reply, digest) = each(
    (8, "e5", "b8ce27c664490562"),
    (100, "058e", "01796e3844c499c8"),
    (5000, "05808703", "e32a89d5ea745018"),
    (70_000, "0500f81601", "ef84d23d5093a8fc"),
  )

  // The first reply asks for `count` parts, and the second for each of those in two.
  var sender = Sender.new(word_list(16 * count), version: 2)
  first = sender.receive(bytes_of(first_reply)) else panic("the sender stopped")
  second = sender.receive(halve_each(count)) else panic("the sender stopped")
  expect codec.hex(sha256.sha256(first + second)[..8]) == digest
}

test "the widths and moduli for what's too large to record haven't changed" {
  widths = Widths.of(2, 0, 1)
  expect [24, 30, 48].map(power => answer_bits(1 << power, :slip, widths)) == [62, 68, 86]
  expect [20, 37, 38].map(power => widths.for_split(1 << power)) == [29, 46, 47]
  expect modulus_of(68) == 0xe_7f5c_5cb8_3a46_37ff
    and modulus_of(88) == 0xe7_f5c5_cb83_a463_78ec_e9ff
}
