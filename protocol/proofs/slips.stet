// Why a residue says what bytes belong at each place.

part of slips

spec fn scale_of(size: Int) -> Int {
  claim result >= 1

  if size <= 0 { 1 } else { 256 * scale_of(size - 1) }
}

proof fn number_splits(text: [u8], at: Int) {
  require 0 <= at <= text.size
  claim number_of(text) == number_of(text[..at]) + scale_of(at) * number_of(text[at..])
  claim number_of(text[..at]) < scale_of(at)
  decreases at

  if at > 0 {
    number_splits(text[1..], at - 1)
    prove text[..at][1..] == text[1..][..at - 1] and text[1..][at - 1..] == text[at..]
  }
}

proof fn word_is_a_number(text: [u8], at: Size) {
  require at + 4 <= text.size <= 1 << 48
  claim text.load_le32(at) == number_of(text[at..][..4]) and scale_of(4) == 1 << 32
}

proof fn run_is_a_number(run: u32, size: Int) {
  require 0 <= size <= 4, run < scale_of(size)
  claim number_of(run.le_bytes()[..size]) == run by { cases size }
}

proof fn multiple_vanishes(number: Int, times: Int, modulus: Int) {
  require number >= 0, modulus > 0, number + times * modulus >= 0
  claim (number + times * modulus) % modulus == number % modulus

  division_is_unique(number + times * modulus, modulus, number / modulus + times, number % modulus)
}

proof fn reduces_early(number: Int, scale: Int, low: Int, modulus: Int) {
  require number >= 0, scale >= 0, low >= 0, modulus > 0
  claim (scale * (number % modulus) + low) % modulus == (scale * number + low) % modulus

  multiple_vanishes(scale * (number % modulus) + low, scale * (number / modulus), modulus)
}

// Adding the same to both sides keeps two remainders equal, or unequal.
proof fn sum_cancels(one: Int, other: Int, added: Int, modulus: Int) {
  require one >= 0, other >= 0, added >= 0, modulus > 0
  claim ((one + added) % modulus == (other + added) % modulus) == (one % modulus == other % modulus)

  reduces_early(one, 1, added, modulus)
  reduces_early(other, 1, added, modulus)
  if (one + added) % modulus == (other + added) % modulus {
    multiple_vanishes(other, (one + added) / modulus - (other + added) / modulus, modulus)
  }
}

// So does putting the same byte before both, since multiplying by (modulus + 1) / 256 undoes that.
proof fn byte_cancels(byte: u8, one: Int, other: Int, modulus: Int) {
  require one >= 0, other >= 0, modulus > 0, modulus % 256 == 255
  claim ((byte + 256 * one) % modulus == (byte + 256 * other) % modulus)
    == (one % modulus == other % modulus)

  sum_cancels(256 * one, 256 * other, byte, modulus)
  for_both(one, modulus)
  for_both(other, modulus)
}

proof fn for_both(number: Int, modulus: Int) {
  require number >= 0, modulus > 0, modulus % 256 == 255
  claim 256 * (number % modulus) % modulus == 256 * number % modulus
  claim (modulus + 1) / 256 * (256 * number % modulus) % modulus == number % modulus

  reduces_early(number, 256, 0, modulus)
  reduces_early(256 * number, (modulus + 1) / 256, 0, modulus)
  multiple_vanishes(number, number, modulus)
}

// Whether a text that starts as `stale` does, up to `at`, has the wanted residue exactly when the
// rest of it has the residue of this number.
spec fn is_needed(number: Int, stale: [u8], at: Int, wanted: Residue) -> Bool {
  0 <= at <= stale.size and every text: List<u8> {
    if text.size >= at and text[..at] == stale[..at] {
      wanted.is_of(text)
        == (residue_of(text[at..], wanted.width) == number % modulus_of(wanted.width))
    }
  }
}

proof fn first_run_is_needed(stale: [u8], old_size: Int, scale: Int, wanted: Residue, run: Int) {
  require 0 <= old_size <= stale.size, scale > 0

  spec modulus = modulus_of(wanted.width)
  spec rest = number_of(stale[old_size..])

  require run == (wanted.value + scale * (modulus - rest % modulus)) % modulus

  claim is_needed(run + scale * rest, stale, 0, wanted)

  reduces_early(rest, scale, run, modulus)
  reduces_early(
    wanted.value + scale * (modulus - rest % modulus),
    1,
    scale * (rest % modulus),
    modulus,
  )
  multiple_vanishes(wanted.value, scale, modulus)
  prove (run + scale * rest) % modulus == wanted.value
}

proof fn next_run_is_needed(
  stale: [u8],
  at: Int,
  old_size: Int,
  scale: Int,
  wanted: Residue,
  run: Int,
  next: Int,
) {
  require 0 <= at <= at + old_size < stale.size, scale > 0, run >= 0, next >= 0

  spec modulus = modulus_of(wanted.width)
  spec moved = run + modulus + scale * stale[at + old_size] - stale[at]
  spec rest = number_of(stale[at + old_size + 1..])
  spec before = run + scale * number_of(stale[at + old_size..])
  spec after = next + scale * rest

  require is_needed(before, stale, at, wanted), 256 * next % modulus == moved % modulus

  claim is_needed(after, stale, at + 1, wanted)

  prove number_of(stale[at + old_size..]) == stale[at + old_size] + 256 * rest
  sum_cancels(256 * next, moved, stale[at] + 256 * scale * rest, modulus)
  multiple_vanishes(before, 1, modulus)
  prove (stale[at] + 256 * after) % modulus == before % modulus
  prove every text: List<u8> {
    if text.size > at and text[..at + 1] == stale[..at + 1] {
      wanted.is_of(text) == (residue_of(text[at + 1..], wanted.width) == after % modulus)
    }
  } by {
    prove text[..at] == stale[..at]
    prove number_of(text[at..]) == stale[at] + 256 * number_of(text[at + 1..])
    byte_cancels(stale[at], number_of(text[at + 1..]), after, modulus)
  }
}

// Whether no slip of these sizes that starts before `end` gives the wanted residue.
spec fn is_ruled_out(stale: [u8], old_size: Int, new_size: Int, wanted: Residue, end: Int) -> Bool {
  every at in 0..end {
    every text: List<u8> {
      not slips_at(stale, text, at, old_size, new_size) or not wanted.is_of(text)
    }
  }
}

// A slip here gives the wanted residue exactly when its new bytes are this run.
proof fn run_decides(
  stale: [u8],
  at: Int,
  old_size: Int,
  new_size: Int,
  wanted: Residue,
  run: Int,
) {
  require 0 <= at <= at + old_size <= stale.size, 0 <= new_size <= 4

  spec modulus = modulus_of(wanted.width)
  spec rest = scale_of(new_size) * number_of(stale[at + old_size..])

  require 0 <= run < modulus, is_needed(run + rest, stale, at, wanted)

  claim every text: List<u8> {
    if slips_at(stale, text, at, old_size, new_size) {
      wanted.is_of(text) == (number_of(text[at..at + new_size]) == run)
        and number_of(text[at..at + new_size]) < scale_of(new_size)
    }
  } by {
    number_splits(text[at..], new_size)
    prove text[at..][..new_size] == text[at..at + new_size]
      and text[at..][new_size..] == stale[at + old_size..]
    prove scale_of(new_size) <= 1 << 32 by { cases new_size }
    sum_cancels(number_of(text[at..at + new_size]), run, rest, modulus)
  }
}

// Any slip can be widened until one of its sides has four bytes.
proof fn slip_widens(stale: [u8], text: [u8]) {
  require text.size >= 4, is_one_slip_off(stale, text)

  spec new_size = 4 + min(text.size - stale.size, 0)
  spec old_size = 4 - max(text.size - stale.size, 0)
  claim any at in 0..stale.size + 1 { slips_at(stale, text, at, old_size, new_size) }

  prove every at in 0..stale.size + 1 {
    every dropped in 0..5 {
      every added in 0..5 {
        if slips_at(stale, text, at, dropped, added) {
          slips_at(stale, text, min(at, text.size - new_size), old_size, new_size)
        }
      }
    }
  }
}

pub proof fn one_byte_is_a_slip(stale: [u8], text: [u8]) {
  require is_one_byte_off(stale, text)
  claim is_one_slip_off(stale, text)

  prove every at in 0..text.size {
    if stale == text.without(at) { slips_at(stale, text, at, 0, 1) }
  }

  prove every at in 0..stale.size {
    if text == stale.without(at) { slips_at(stale, text, at, 1, 0) }
  }
}
