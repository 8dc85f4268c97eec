// Why a syndrome undoes one edit.

part of vt

spec fn rises_before(text: [u8], end: Int) -> Int {
  claim 0 <= result <= max(end - 1, 0)

  if end <= 0 { 0 } else { rises_before(text, end - 1) + Int(rises_at(text, end - 1)) }
}

spec fn rises_after(text: [u8], at: Int) -> Int {
  rises_before(text, text.size) - rises_before(text, min(at + 1, text.size))
}

// How much weight the text gains when `byte` goes in at `at`.
spec fn gain(text: [u8], at: Int, byte: u8) -> Int {
  require 0 <= at <= text.size

  rises_after(text, at)
    + (if at > 0 and byte >= text[at - 1] { at } else { 0 })
    - (if rises_at(text, at) { at } else { 0 })
    + (if at < text.size and text[at] >= byte { at + 1 } else { 0 })
}

// Between two positions, a text that always rises is sorted, and one that never does falls.
proof fn rises_between(text: [u8], first: Int, last: Int) {
  require 0 <= first <= last < text.size

  spec count = rises_before(text, last + 1) - rises_before(text, first + 1)
  claim 0 <= count <= last - first
  claim if count == 0 { text[last] <= text[first] - (last - first) }
  claim if count == last - first {
    every i in first..last + 1 { text[first] <= text[i] <= text[last] }
  }

  decreases last - first

  if first < last { rises_between(text, first, last - 1) }
}

proof fn weight_until(text: [u8], at: Int, byte: u8, end: Int) {
  require 0 <= at <= text.size, 0 <= end <= text.size + 1

  spec longer = inserted(text, at, byte)
  claim if end <= at { weight_before(longer, end) == weight_before(text, end) }
  claim if end == at + 1 {
    weight_before(longer, end)
      == weight_before(text, at) + if at > 0 and byte >= text[at - 1] { at } else { 0 }
  }

  claim if end > at + 1 {
    weight_before(longer, end)
      == weight_before(text, end - 1) + gain(text, at, byte) - rises_after(text, end - 2)
  }

  decreases end

  if end > 0 { weight_until(text, at, byte, end - 1) }
}

proof fn insertion_gains(text: [u8], at: Int, byte: u8) {
  require 0 <= at <= text.size
  claim weight_before(inserted(text, at, byte), text.size + 1)
    == weight_before(text, text.size) + gain(text, at, byte)
  claim 0 <= gain(text, at, byte) <= text.size
  claim inserted(text, at, byte).sum() == text.sum() + byte

  weight_until(text, at, byte, text.size + 1)
  if at < text.size { rises_between(text, at, text.size - 1) }
}

// The heart of the code: two places give the same gain only within one run of that byte.
proof fn gain_finds_the_run(text: [u8], early: Int, late: Int, byte: u8) {
  require 0 <= early < late <= text.size, gain(text, early, byte) == gain(text, late, byte)
  claim inserted(text, early, byte) == inserted(text, late, byte)

  rises_between(text, early, late - 1)

  // Every byte between the places is this one, so it doesn't matter where it goes in.
  prove every i in early..late { text[i] == byte }
}

proof fn remainder_moves(base: Int, step: Int, modulus: Int) {
  require modulus > 0, base >= 0, 0 <= step <= modulus
  claim (base + step) % modulus
    == if base % modulus + step < modulus {
      base % modulus + step
    } else {
      base % modulus + step - modulus
    }
}

// No two texts with one syndrome become the same text by losing a byte.
proof fn one_text_per_syndrome(
  short: [u8],
  a: Int,
  a_byte: u8,
  b: Int,
  b_byte: u8,
  syndrome: Syndrome,
) {
  require 0 <= a <= short.size, 0 <= b <= short.size
  require has_syndrome(inserted(short, a, a_byte), syndrome)
  require has_syndrome(inserted(short, b, b_byte), syndrome)
  claim inserted(short, a, a_byte) == inserted(short, b, b_byte)

  insertion_gains(short, a, a_byte)
  insertion_gains(short, b, b_byte)

  // The sum says what the byte is, and then the weight says where.
  prove a_byte == b_byte
  remainder_moves(weight_before(short, short.size), gain(short, a, a_byte), short.size + 1)
  remainder_moves(weight_before(short, short.size), gain(short, b, a_byte), short.size + 1)
  if a < b { gain_finds_the_run(short, a, b, a_byte) }
  if b < a { gain_finds_the_run(short, b, a, a_byte) }
}

// Nor do they by gaining one.
proof fn one_shorter_text_per_syndrome(long: [u8], a: Int, b: Int, syndrome: Syndrome) {
  require 0 <= a < b < long.size
  require has_syndrome(long.without(a), syndrome), has_syndrome(long.without(b), syndrome)
  claim long.without(a) == long.without(b)

  // Each shorter text is the same core with one byte put in.
  spec core = long[..a] + long[a + 1..b] + long[b + 1..]

  // These say which byte each one has, and where.
  prove long.without(a) == inserted(core, b - 1, long[b])
  prove long.without(b) == inserted(core, a, long[a])
  one_text_per_syndrome(core, b - 1, long[b], a, long[a], syndrome)
}

// How much weight the text loses with the byte at `at`.
spec fn loss(text: [u8], at: Int) -> Int {
  require 0 <= at < text.size

  rises_after(text, at)
    + (if rises_at(text, at) { at } else { 0 })
    + (if rises_at(text, at + 1) { at } else { 0 })
    - (if 0 < at < text.size - 1 and text[at + 1] >= text[at - 1] { at } else { 0 })
}

proof fn removal_loses(text: [u8], at: Int) {
  require 0 <= at < text.size
  claim weight_before(text.without(at), text.size - 1)
    == weight_before(text, text.size) - loss(text, at)
  claim 0 <= loss(text, at) < text.size
  claim text.without(at).sum() == text.sum() - text[at]

  spec short = text.without(at)
  prove inserted(short, at, text[at]) == text
  insertion_gains(short, at, text[at])
  if at + 1 < text.size { same_rises(text, at + 1, short, at, text.size - at - 1) }
}

// Runs of the same bytes have as many rises.
proof fn same_rises(a: [u8], a_start: Int, b: [u8], b_start: Int, size: Int) {
  require size > 0, 0 <= a_start <= a.size - size, 0 <= b_start <= b.size - size
  require every i in 0..size { a[a_start + i] == b[b_start + i] }
  claim rises_before(a, a_start + size) - rises_before(a, a_start + 1)
    == rises_before(b, b_start + size) - rises_before(b, b_start + 1)
  decreases size

  if size > 1 { same_rises(a, a_start, b, b_start, size - 1) }
}

// Whether an edit at `at` could shift the weight by this much.
spec fn is_possible(text: [u8], at: Int, shift: Int) -> Bool {
  shift == 0
    or -1 <= shift - rises_after(text, at) <= 1
    or -1 <= shift - at - rises_after(text, at) <= 1
}

proof fn shift_is_step(base: Int, step: Int, wanted: Int, modulus: Int) {
  require base >= 0, 0 <= step < modulus, wanted >= 0
  claim ((base + step) % modulus == wanted)
    == (wanted < modulus and step == ((wanted - base) % modulus + modulus) % modulus)
}

proof fn shift_is_loss(base: Int, step: Int, wanted: Int, modulus: Int) {
  require 0 <= step <= base, step <= modulus, modulus > 0, wanted >= 0
  claim ((base - step) % modulus == wanted)
    == (wanted < modulus and step % modulus == ((base - wanted) % modulus + modulus) % modulus)
}

// A block's own rises say how many come after each of its positions, near enough.
proof fn block_bounds_rises(text: [u8], start: Int, end: Int) {
  require 0 <= start < end <= text.size + 1

  spec block = text[start..min(end + 1, text.size)]
  claim rises_after(text, end) == rises_after(text, start) - rises_before(block, block.size)
  claim every at in start..end {
    0 <= rises_after(text, end) <= rises_after(text, at) <= rises_after(text, start)
      and start + rises_after(text, start)
        <= at + rises_after(text, at)
        <= end + rises_after(text, end)
  }
}

// The syndrome says which byte was dropped, and how much weight putting it back has to add.
proof fn syndrome_sets_gain(short: [u8], wanted: Syndrome, byte: u8, shift: Int) {
  spec size = short.size + 1

  require (short.sum() + byte) % 256 == wanted.sum
  require shift == ((wanted.weight - weight_before(short, short.size)) % size + size) % size

  claim every at in 0..size {
    every other: u8 {
      if has_syndrome(inserted(short, at, other), wanted) {
        other == byte and gain(short, at, byte) == shift and is_possible(short, at, shift)
      }
    }
  } by {
    insertion_gains(short, at, other)
    shift_is_step(weight_before(short, short.size), gain(short, at, other), wanted.weight, size)
  }
}

proof fn gain_sets_text(short: [u8], place: Int, byte: u8) {
  require 0 <= place <= short.size
  claim every at in 0..short.size + 1 {
    if gain(short, at, byte) == gain(short, place, byte) {
      inserted(short, at, byte) == inserted(short, place, byte)
    }
  } by {
    if at < place { gain_finds_the_run(short, at, place, byte) }
    if place < at { gain_finds_the_run(short, place, at, byte) }
  }
}

// The syndrome says which byte is extra, and how much weight has to go with it.
proof fn syndrome_sets_loss(long: [u8], wanted: Syndrome, byte: u8, shift: Int) {
  spec size = long.size - 1

  require size > 0, (Int(wanted.sum) + byte) % 256 == long.sum() % 256
  require shift == ((weight_before(long, long.size) - wanted.weight) % size + size) % size

  claim every at in 0..long.size {
    has_syndrome(long.without(at), wanted)
        == (long[at] == byte and wanted.weight < size and loss(long, at) % size == shift)
      and (loss(long, at) % size != shift or is_possible(long, at, shift))
  } by {
    removal_loses(long, at)
    shift_is_loss(weight_before(long, long.size), loss(long, at), wanted.weight, size)
  }
}

proof fn syndrome_sets_shorter_text(long: [u8], place: Int, wanted: Syndrome) {
  require 0 <= place < long.size
  claim every at in 0..long.size {
    if has_syndrome(long.without(at), wanted) and has_syndrome(long.without(place), wanted) {
      long.without(at) == long.without(place)
    }
  } by {
    // The extra byte may be on either side of the place that was found.
    if at < place { one_shorter_text_per_syndrome(long, at, place, wanted) }
    if place < at { one_shorter_text_per_syndrome(long, place, at, wanted) }
  }
}
