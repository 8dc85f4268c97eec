// Checksums that undo one *slip*, which is a run of up to four bytes in place of another.
//
// A text is read as one long number, low byte first, and its *residue* is that number modulo a
// smaller one. For any place in the stale text, the sender's residue says what number would have to
// stand there. At the slip that number fits in four bytes, and anywhere else it very seldom does.

part proofs/slips

import ./vt { is_one_byte_off }

// The most bytes on either side of a slip.
pub const max_run = 4

// A residue has a run's 32 bits, and more to tell its place from the others.
pub const max_width = 88
pub type ResidueWidth = Int where 32 < it <= max_width

// The first safe prime above 2^88 × e / 3 whose low byte is 255. A modulus with a pattern, such as
// 2^61 - 1, would give the same residue to one slip in many places.
const widest_modulus: i128 = 0xe7_f5c5_cb83_a463_78ec_e9ff

// With a low byte of 255, it's quick to divide by 256.
pub fn modulus_of(width: ResidueWidth) -> i128 {
  claim 1 << 32 < result < 1 << width and result % 256 == 255

  (widest_modulus >> (max_width - width)) / 256 * 256 + 255
}

pub data Residue { width: ResidueWidth, value: i128 } where 0 <= value < modulus_of(width)

// The definition of a residue.
pub spec fn residue_of(text: [u8], width: ResidueWidth) -> Int {
  claim 0 <= result < modulus_of(width)

  number_of(text) % modulus_of(width)
}

pub spec fn Residue.is_of(self, text: [u8]) -> Bool { @value == residue_of(text, @width) }

spec fn number_of(text: [u8]) -> Int {
  claim result >= 0

  if text.size == 0 { 0 } else { text[0] + 256 * number_of(text[1..]) }
}

// Whether `text` is `stale` with one run of up to four bytes in place of another.
pub spec fn is_one_slip_off(stale: [u8], text: [u8]) -> Bool {
  claim not result or (text.size - stale.size).abs() <= 4

  any at in 0..stale.size + 1 {
    any old_size in 0..5 {
      any new_size in 0..5 { slips_at(stale, text, at, old_size, new_size) }
    }
  }
}

spec fn slips_at(stale: [u8], text: [u8], at: Int, old_size: Int, new_size: Int) -> Bool {
  0 <= at <= at + old_size <= stale.size
    and at <= at + new_size <= text.size
    and text[..at] == stale[..at]
    and text[at + new_size..] == stale[at + old_size..]
}

// Whether `text` is one slip off from `stale`, and is the only such text with its size and residue.
pub spec fn is_singled_out(stale: [u8], text: [u8], width: ResidueWidth) -> Bool {
  is_one_slip_off(stale, text) and every other: List<u8> {
    if other.size == text.size
        and is_one_slip_off(stale, other)
        and residue_of(other, width) == residue_of(text, width) {
      other == text
    }
  }
}

pub fn Residue.of(text: [u8], width: ResidueWidth) -> Residue {
  claim result.width == width and result.is_of(text)

  modulus = modulus_of(width)
  word_count = text.size / 4
  var value = i128(0)
  for at in reverse 4 * word_count..text.size {
    invariant value == number_of(text[at..]) % modulus

    value = (256 * value + text[at]) % modulus
  }

  for word in reverse 0..word_count {
    invariant value == number_of(text[4 * word..]) % modulus

    value = ((1 << 32) * value + text.load_le32(4 * word)) % modulus
  }

  Residue { width, value }
}

// Returns a text with this size and residue that's one slip off from `stale`, or none if there
// isn't one. It reads `stale` twice at most, whatever the residue is.
pub fn repair(stale: [u8], size: Size, wanted: Residue) -> List<u8>? {
  require size >= max_run, -max_run <= size - stale.size <= max_run
  claim if result is some(text) {
    text.size == size and is_one_slip_off(stale, text) and wanted.is_of(text)
  }

  // Wherever the slip is, it's found, unless a wrong one that comes first has the same residue.
  claim every text: List<u8> {
    if text.size == size and is_one_slip_off(stale, text) and wanted.is_of(text) {
      result is not none
    }
  }

  // A shorter slip is also a longest one, with some of the bytes around it on both sides.
  new_size = max_run + min(size - stale.size, 0)
  old_size = max_run - max(size - stale.size, 0)
  (at, run) = try find_run(stale, old_size, new_size, wanted)

  var text = List<u8>()
  text.reserve(size)
  text.extend(stale[..at])
  text.extend(run.le_bytes()[..new_size])
  text.extend(stale[at + old_size..])
  prove slips_at(stale, text, at, old_size, new_size)
  text
}

// Returns the first place where `new_size` bytes in place of `old_size` would give the text this
// residue, and those bytes as a number.
fn find_run(stale: [u8], old_size: Size, new_size: Size, wanted: Residue) -> (Size, u32)? {
  require old_size <= min(max_run, stale.size), new_size <= max_run
  claim if result is some((at, run)) {
    at + old_size <= stale.size and run < scale_of(new_size) and every text: List<u8> {
      if slips_at(stale, text, at, old_size, new_size)
          and number_of(text[at..at + new_size]) == run {
        wanted.is_of(text)
      }
    }
  }

  claim result is not none or is_ruled_out(stale, old_size, new_size, wanted, stale.size + 1)

  modulus = modulus_of(wanted.width)
  scale = 1 << (8 * new_size)
  rest = Residue.of(stale[old_size..], wanted.width)
  var run = (wanted.value + scale * (modulus - rest.value)) % modulus
  last = stale.size - old_size
  for at in 0..last {
    invariant 0 <= run < modulus
    invariant is_needed(run + scale * number_of(stale[at + old_size..]), stale, at, wanted)
    invariant is_ruled_out(stale, old_size, new_size, wanted, at)

    proof run_decides(stale, at, old_size, new_size, wanted, run)
    if run < scale { return (at, u32(run)) }

    // The run moves along by one, so it loses a byte at its low end and gains one at its high end.
    next = divided_by_256(run + modulus + (scale * stale[at + old_size] - stale[at]), modulus)
    proof next_run_is_needed(stale, at, old_size, scale, wanted, run, next)
    run = next
  }

  proof run_decides(stale, last, old_size, new_size, wanted, run)
  if run < scale { (last, u32(run)) } else { none }
}

// Adds the multiple of the modulus that clears the number's low byte, and then divides exactly.
inline fn divided_by_256(number: i128, modulus: i128) -> i128 {
  proved require 0 <= number < 257 * modulus - 255
    and 0 < modulus < 1 << 88
    and modulus % 256 == 255
  claim 0 <= result < modulus and 256 * result % modulus == number % modulus

  quotient = (number >> 8) + (number & 255) * ((modulus >> 8) + 1)
  if quotient >= modulus { quotient - modulus } else { quotient }
}
