// Why a residue says what bytes belong at each place.

part of slips

spec fn scale_of(size: Int) -> Int {
  claim result >= 1

  if size <= 0 { 1 } else { 256 * scale_of(size - 1) }
}

proof fn number_splits(text: [u8], at: Int) {
  require 0 <= at <= text.size
  claim number_of(text) == number_of(text[..at]) + scale_of(at) * number_of(text[at..])
  claim number_of(text[..at]) < scale_of(at)
  decreases at

  if at > 0 { number_splits(text[1..], at - 1) }
}

proof fn multiple_vanishes(number: Int, times: Int, modulus: Int) {
  require number >= 0, modulus > 0, number + times * modulus >= 0
  claim (number + times * modulus) % modulus == number % modulus
}

// Adding the same to both sides keeps two remainders equal, or unequal.
proof fn sum_cancels(one: Int, other: Int, added: Int, modulus: Int) {
  require one >= 0, other >= 0, added >= 0, modulus > 0
  claim ((one + added) % modulus == (other + added) % modulus) == (one % modulus == other % modulus)
}

// So does putting the same byte before both, since multiplying by (modulus + 1) / 256 undoes that.
proof fn byte_cancels(byte: u8, one: Int, other: Int, modulus: Int) {
  require one >= 0, other >= 0, modulus > 0, modulus % 256 == 255
  claim ((byte + 256 * one) % modulus == (byte + 256 * other) % modulus)
    == (one % modulus == other % modulus)
}

// Whether a text that starts as `stale` does, up to `at`, has the wanted residue exactly when the
// rest of it has the residue of this number.
spec fn is_needed(number: Int, stale: [u8], at: Int, wanted: Residue) -> Bool {
  0 <= at <= stale.size and every text: List<u8> {
    if text.size >= at and text[..at] == stale[..at] {
      wanted.is_of(text)
        == (residue_of(text[at..], wanted.width) == number % modulus_of(wanted.width))
    }
  }
}

proof fn next_run_is_needed(
  stale: [u8],
  at: Int,
  old_size: Int,
  scale: Int,
  wanted: Residue,
  run: Int,
  next: Int,
) {
  require 0 <= at <= at + old_size < stale.size, scale > 0, run >= 0, next >= 0

  spec modulus = modulus_of(wanted.width)
  spec moved = run + modulus + scale * stale[at + old_size] - stale[at]
  spec rest = number_of(stale[at + old_size + 1..])
  spec before = run + scale * number_of(stale[at + old_size..])
  spec after = next + scale * rest

  require is_needed(before, stale, at, wanted), 256 * next % modulus == moved % modulus

  claim is_needed(after, stale, at + 1, wanted)

  sum_cancels(256 * next, moved, stale[at] + 256 * scale * rest, modulus)
  multiple_vanishes(before, 1, modulus)
  prove every text: List<u8> {
    if text.size > at and text[..at + 1] == stale[..at + 1] {
      wanted.is_of(text) == (residue_of(text[at + 1..], wanted.width) == after % modulus)
    }
  } by {
    byte_cancels(stale[at], number_of(text[at + 1..]), after, modulus)
  }
}

// Whether no slip of these sizes that starts before `end` gives the wanted residue.
spec fn is_ruled_out(stale: [u8], old_size: Int, new_size: Int, wanted: Residue, end: Int) -> Bool {
  every at in 0..end {
    every text: List<u8> {
      not slips_at(stale, text, at, old_size, new_size) or not wanted.is_of(text)
    }
  }
}

// A slip here gives the wanted residue exactly when its new bytes are this run.
proof fn run_decides(
  stale: [u8],
  at: Int,
  old_size: Int,
  new_size: Int,
  wanted: Residue,
  run: Int,
) {
  require 0 <= at <= at + old_size <= stale.size, 0 <= new_size <= 4

  spec modulus = modulus_of(wanted.width)
  spec rest = scale_of(new_size) * number_of(stale[at + old_size..])

  require 0 <= run < modulus, is_needed(run + rest, stale, at, wanted)

  claim every text: List<u8> {
    if slips_at(stale, text, at, old_size, new_size) {
      wanted.is_of(text) == (number_of(text[at..at + new_size]) == run)
        and number_of(text[at..at + new_size]) < scale_of(new_size)
    }
  } by {
    number_splits(text[at..], new_size)
    prove scale_of(new_size) <= 1 << 32
    sum_cancels(number_of(text[at..at + new_size]), run, rest, modulus)
  }
}

pub proof fn one_byte_is_a_slip(stale: [u8], text: [u8]) {
  require is_one_byte_off(stale, text)
  claim is_one_slip_off(stale, text)
}
