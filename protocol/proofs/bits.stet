// How fields relate to the numbers that low_bits reads and writes.

part of bits

proof fn field_splits(value: Int, low: Int, high: Int) {
  require value >= 0, low >= 0, high >= 0
  claim field(value, low + high) == field(value, low) + field(value >> low, high)
  decreases low

  if low > 0 { field_splits(value / 2, low - 1, high) }
}

proof fn unary_is_a_field(zeros: Int) {
  require zeros >= 0
  claim field(1 << zeros, zeros + 1) == unary(zeros)
  decreases zeros

  if zeros > 0 { unary_is_a_field(zeros - 1) }
}

proof fn zeros_are_a_field(width: Int) {
  claim every bit in field(0, width) { bit == 0 }
  decreases width

  if width > 0 { zeros_are_a_field(width - 1) }
}

proof fn written_field(out: [u8], word: u64, start: Int, width: Int, value: Int) {
  require value >= 0,
    width >= 0,
    written_number(out, out.size, word, start, width) == value % pow2(width)
  claim every at in 0..width {
    written_bit(out, out.size, word, start + at) == field(value, width)[at]
  }

  decreases width

  if width > 0 { written_field(out, word, start + 1, width - 1, value / 2) }
}

proof fn number_is_a_field(message: [u8], start: Int, width: Int) {
  require 0 <= start, 0 <= width, start + width <= 8 * message.size
  claim field(number_at(message, start, width), width) == bits_of(message)[start..start + width]
  decreases width

  if width > 0 { number_is_a_field(message, start + 1, width - 1) }
}

proof fn field_has_its_value(message: [u8], start: Int, width: Int, value: Int) {
  require 0 <= start <= 8 * message.size, 0 <= width
  claim if 0 <= value < 1 << width and field(value, width).is_prefix_of(bits_of(message)[start..]) {
    number_at(message, start, width) == value
  }

  decreases width

  if width > 0 and start < 8 * message.size {
    field_has_its_value(message, start + 1, width - 1, value / 2)
  }
}
