// Strings of bits, lowest first, and padded with zeros to a whole byte. Replies and answers are
// made of these.
//
// Each kind of field has a spec function that gives its bits. Its writer claims to append those,
// and its reader claims that if they come next, it returns the same value and moves past them.

part proofs/bits

import cursor/low_bits { bit_at, number_at, written_bit, written_number }
import ./wire { Problem }

// The most bits that can be read at once.
pub type FieldWidth = Int where 0 <= it <= 57

pub spec fn bits_of(bytes: [u8]) -> [Int] {
  claim result.size == 8 * bytes.size

  range_list(0, 8 * bytes.size).map(at => bit_at(bytes, at))
}

pub spec fn field(value: Int, width: Int) -> [Int] {
  decreases width
  claim result.size == max(width, 0)

  if width <= 0 { [] } else { [value % 2] + field(value / 2, width - 1) }
}

pub spec fn unary(zeros: Int) -> [Int] {
  decreases zeros
  claim result.size == max(zeros, 0) + 1
  claim every at in 0..result.size { result[at] == Int(at >= zeros) }

  if zeros <= 0 { [1] } else { [0] + unary(zeros - 1) }
}

pub spec fn is_padding(bits: [Int]) -> Bool {
  bits.size < 8 and every bit in bits { bit == 0 }
}

// Whether the message is just these bits.
pub spec fn spells(message: [u8], bits: [Int]) -> Bool {
  bits.is_prefix_of(bits_of(message)) and is_padding(bits_of(message)[bits.size..])
}

// Whether `code` is at this position in `bits`.
pub spec fn holds(bits: [Int], at: Int, code: [Int]) -> Bool {
  0 <= at <= bits.size - code.size and bits[at..at + code.size] == code
}

pub type Writer { inner: low_bits.Writer }

pub spec fn Writer.bits(self) -> [Int] {
  range_list(0, @inner.position())
    .map(at => written_bit(@inner.out, @inner.out.size, @inner.buffer, at))
}

// The bytes that are already final.
pub spec fn Writer.bytes(self) -> [u8] { @inner.out }

// Returns a writer whose bits will follow these bytes.
pub fn Writer.new(take start: List<u8>) -> Writer {
  claim result.bits() == bits_of(start) and result.bytes() == start

  Writer { inner: low_bits.Writer.append_to(start) }
}

pub fn Writer.put(edit self, value: Int, width: FieldWidth) {
  claim if 0 <= value < 1 << width { @bits() == (old self).bits() + field(value, width) }
  claim @bits().size == (old self).bits().size + width and (old self).bits().is_prefix_of(@bits())
  claim (old self).bytes().is_prefix_of(@bytes())

  @put_short(value, min(width, 32))
  if width > 32 { @put_short(value >> 32, width - 32) }
  proof if width > 32 and value >= 0 { field_splits(value, 32, width - 32) }
}

inline fn Writer.put_short(edit self, value: Int, width: Int) {
  require 0 <= width <= 32
  claim if value >= 0 { @bits() == (old self).bits() + field(value, width) }
  claim @bits().size == (old self).bits().size + width and (old self).bits().is_prefix_of(@bits())
  claim (old self).bytes().is_prefix_of(@bytes())

  spec start = @inner.position()
  @inner.put(value, width)
  proof if value >= 0 {
    written_field(@inner.out, @inner.buffer, start, width, value)
  }
}

// Writes this many zeros and then a one.
pub fn Writer.put_unary(edit self, zeros: Int) {
  require 0 <= zeros <= 56
  claim @bits() == (old self).bits() + unary(zeros)

  proof unary_is_a_field(zeros)
  @put(1 << zeros, zeros + 1)
}

pub fn Writer.finish(take self) -> List<u8> {
  claim spells(result, (old self).bits()) and (old self).bytes().is_prefix_of(result)

  @inner.align()
  @inner.finish()
}

pub type Reader { pub readonly message: [u8], pub readonly position: Int }
  where 0 <= position <= 8 * message.size

// The bits that haven't been read.
pub spec fn Reader.rest(self) -> [Int] { bits_of(@message)[@position..] }

// Returns a reader of the bits that follow the message's first `start` bytes.
pub fn Reader.new(message: [u8], start: Size) -> Reader {
  require start <= message.size

  Reader { message, position: 8 * start }
}

pub fn Reader.read(edit self, width: FieldWidth) -> Int fails Problem {
  claim @message == old @message
  claim if old @position + width > 8 * @message.size {
    fails :malformed
  } else {
    succeeds
      and 0 <= result < 1 << width
      and @position == old @position + width
      and (old self).rest() == field(result, width) + @rest()
  }

  claim every value: Int {
    if 0 <= value < 1 << width and field(value, width).is_prefix_of((old self).rest()) {
      succeeds and result == value
    }
  } by {
    field_has_its_value(@message, old @position, width, value)
  }

  if @position + width > 8 * @message.size { fail :malformed }
  var inner = low_bits.reader(@message)
  value = {
    inner.skip(@position)
    inner.unsigned(width)
  } catch _ {
    never
  }

  proof number_is_a_field(@message, @position, width)
  @position += width
  value
}

// Returns how many zeros come before the next one, which has to be fewer than `limit`.
pub fn Reader.read_unary(edit self, limit: Size) -> Int fails Problem {
  claim @message == old @message
  claim if succeeds { 0 <= result < limit } else { fails :malformed }
  claim every zeros in 0..limit {
    if unary(zeros).is_prefix_of((old self).rest()) {
      succeeds and result == zeros and (old self).rest() == unary(zeros) + @rest()
    }
  }

  for zeros in 0..limit {
    invariant @message == old @message and @position == old @position + zeros

    if @read(1) == 1 { return zeros }
  }

  fail :malformed
}

// Fails unless all that's left is padding.
pub fn Reader.finish(take self) fails Problem {
  claim if succeeds { 8 * @message.size - old @position < 8 } else { fails :malformed }
  claim if is_padding((old self).rest()) { succeeds }

  left = 8 * @message.size - @position
  proof zeros_are_a_field(left)
  if left >= 8 or @read(left) != 0 { fail :malformed }
}
