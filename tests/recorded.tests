// What the recordings of both versions share.

import codec

// The recordings depend on this text, so it's not shared with other tests.
pub fn word_list(size: Size) -> List<u8> {
  var text = List<u8>(), line = 1
  while text.size < size {
    text.extend("{line}. aġviq {line * line % 997} aŋun sikł̣aq\n")
    line += 1
  }

  text.truncate(size)
  text
}

pub fn bytes_of(hex: Str) -> List<u8> { codec.from_hex(hex) else panic("a recording isn't in hex") }

// The bit for `more`, and then the bits 0, 1 and 1 for each part.
pub fn halve_each(part_count: Size) -> List<u8> {
  var reply = List.filled(3 * part_count / 8 + 1, u8(0))
  for bit in 0..=3 * part_count {
    if bit % 3 != 1 { reply[bit / 8] |= u8(1) << (bit % 8) }
  }

  reply
}
