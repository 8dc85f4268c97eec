import random

type Run = List<u8> where it.size <= 4

fn mended(stale: [u8], text: [u8], width: ResidueWidth = max_width) -> List<u8>? {
  repair(stale, text.size, Residue.of(text, width))
}

test "a residue is the text as one number, low byte first" {
  expect Residue.of([], 40).value == 0
  expect Residue.of([1, 2, 3, 4, 5], 48).value == 0x05_0403_0201

  // These were worked out with Python's long integers.
  expect modulus_of(40) == 0xe7_f5c5_cbff
  expect Residue.of("aġviq aŋun iqaluk siḷa\n", 40).value == 0x56_5e08_df3a
  expect Residue.of("aġviq aŋun iqaluk siḷa\n", 88).value == 0xc3_a329_7599_7c41_0943_5406
}

test "any slip is undone" (before: List<u8>, right: Run, wrong: Run, after: List<u8>) {
  text = concat([before, right, after])
  if text.size >= max_run { expect mended(concat([before, wrong, after]), text) == text }
}

test "a slip of each size is undone in each place, among the lowest and highest bytes" {
  around = List.filled(12, each(u8(0), 255))
  right = List.filled(each(0..=4), each(u8(0), 255))
  wrong = List.filled(each(0..=4), each(u8(0), 1, 255))
  for at in 0..=around.size {
    text = concat([around[..at], right, around[at..]])
    for width in [64, max_width] {
      expect mended(concat([around[..at], wrong, around[at..]]), text, width) == text
    }
  }
}

test "a change that's too long, or two that are apart, isn't taken for a slip" {
  expect mended("aġviq aŋun tuttu siḷa", "aġviq aŋun iqaluk siḷa") is none
  expect mended("aġviq aŋun Iqaluq siḷa", "aġviq aŋun iqaluk siḷa") is none
  expect mended("aġvik aŋun ikaluk siḷa", "aġviq aŋun iqaluk siḷa") is none
}

test "whatever the residue, a repair has it" (stale: List<u8>, growth: u8, value: u32) {
  size = stale.size + growth % 9 - 4
  if size < max_run { return }

  // So narrow a residue fits almost anywhere.
  wanted = Residue { width: 33, value: modulus_of(33) - 1 - value }
  if repair(stale, size, wanted) is some(text) {
    expect text.size == size and Residue.of(text, 33) == wanted
  }
}

// The chance at the widest is far too small to measure, so this checks the rule that gives it. Each
// of the 1,000 places before the slip fits once in modulus / 2^32 times.
test "a wrong place fits as seldom as chance says, even among one letter repeated" {
  width = each(44, 46, 48)
  var rng = random.new(width), fooled = 0
  stale = each(rng.bytes(1004), List.filled(1004, u8('a')))
  for _ in 0..500 {
    text = concat([stale[..1000], rng.bytes(4)])
    if mended(stale, text, width) != text { fooled += 1 }
  }

  expected = 500 * 1000 / (modulus_of(width) >> 32)
  expect expected / 2 <= fooled <= 3 * expected / 2
}
