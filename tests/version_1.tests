// Messages recorded from the first build that spoke version 1. Two villages may run different
// builds, so a change to what the sender says here, or to what a reply means, needs a new version.
// Tuning the receiver's choices doesn't, but keep the old recordings for the sender's tests.

import codec
import sha256
import tinysync { Options, Receiver, Sender }
import ../protocol/anchors { anchor_width }
import ../protocol/answers { check_width }
import ./recorded { bytes_of, halve_each, word_list }

// This needs splits, repairs in both directions, a joined part and pieces that are sent outright.
fn stale_copy(corrected: [u8]) -> List<u8> {
  concat([
    corrected[..100],
    corrected[101..378],
    "??",
    corrected[379..700],
    "!",
    corrected[700..1300],
    "g",
    corrected[1302..],
  ])
}

// Each of the sender's messages, and the receiver's reply to it.
const recording: List<(Text, Text)> = [
  ("015ffcd2708d48cd8a3dec4896539bd7ffce89df0b", "35"),
  ("9fec5640dde4a5dbfc9c83e3", "253002"),
  ("5e025af54621f4bbce4714c80738937d7112", "31460d"),
  ("fa929704fa11a42c7b052517d501c07eac5d", "ebf5"),
  ("b402d1a11e17574f02e349c0da613404a6ef5e172500", "576f"),
  ("65b7f7ce55d9494699721c1d", "3903"),
  ("a361710a31342e2061c4a176692061c58b756e2073696bc582", "04"),
]

test "a version 1 sender says just what was recorded" {
  var sender = Sender.new(word_list(1503))
  var said: List<u8>? = sender.first_message()
  for (message, reply) in recording {
    expect said == bytes_of(message)
    said = sender.receive(bytes_of(reply))
  }

  expect said is none
}

test "a receiver gives version 1's recorded replies, and ends up with the text" {
  corrected = word_list(1503)
  var receiver = Receiver.new(stale_copy(corrected), Options { round_trip_cost: 0 })
  for (message, reply) in recording {
    expect codec.hex(receiver.receive(bytes_of(message))) == reply
  }

  expect receiver.is_done() and receiver.text == corrected
}

// An anchor's window and width, and a weight's width, all depend on the size of the piece.
test "the answers about pieces of each size, and in each attempt, are as recorded" {
  (size, first_split, second_split, third_repair) = each(
    (24, "68e41670bb75fd", "68e4c6c9c30238d7521da30e517951aa9e8ec40903", "140c"),
    (100, "821bddae4f3670", "821b8d3477ac53d2e6615401f293eed4576bbdcc07", "b711"),
    (500, "a1e21f4c9aca8722", "a1e21ff0638debc10be8849ac3583199bd50bc928f03", "61d700"),
    (1001, "0e739102a5f4695c03", "0e7391c2f7b2fddf48efee15996a110bbc58ef7b9e34", "487801"),
    (1600, "7ce8b1acfbc3374909", "7ce8b1ac7b4fec49998aef0293987ba4269b3307fdbd", "040705"),
    (
      100_000,
      "0a2e82898d7b4f95920e36",
      "0a2e82898d7babbf45827a2743abc9773a7c2f17df297f4a03",
      "334c2000",
    ),
    (
      5_000_000,
      "cec47a5d11c28a18cc65fbab0c",
      "cec47a5d11c28a18cc45b2c963ae6055e4362e05db0a6cf34e9f01",
      "b583833d",
    ),
  )

  // These ask for three parts, restart and ask for three parts, and restart and ask for a repair.
  var sender = Sender.new(word_list(size))
  expect sender.receive([0b0_10_10_1]) == bytes_of(first_split)
  expect sender.receive([0b0_10_10_10]) == bytes_of(second_split)
  expect sender.receive([0b1000_10]) == bytes_of(third_repair)
}

// The checks' width depends on how many questions there are. The answers are too long to
// write out, so each digest is the start of their SHA-256.
test "rounds of many questions are as recorded" {
  (count, first_reply, digest) = each(
    (8, "e5", "b8ce27c664490562"),
    (100, "058e", "dd1ce86e83fddf2a"),
    (5000, "05808703", "d123c5b8216e5f4a"),
    (70_000, "0500f81601", "a4fc788c74631f4c"),
  )

  // The first reply asks for `count` parts, and the second for each of those in two.
  var sender = Sender.new(word_list(16 * count))
  first = sender.receive(bytes_of(first_reply)) else panic("the sender stopped")
  second = sender.receive(halve_each(count)) else panic("the sender stopped")
  expect codec.hex(sha256.sha256(first + second)[..8]) == digest
}

test "the widths for pieces and rounds that are too large to record haven't changed" {
  expect [24, 30, 36, 37, 48].map(power => anchor_width(1 << power)) == [37, 46, 55, 56, 56]
  expect [20, 28, 35, 36, 45].map(power => check_width(0, 1 << power)) == [32, 40, 47, 48, 48]
}
