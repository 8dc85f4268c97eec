// Varshamov-Tenengolts checksums for bytes (Tenengolts, 1984), which undo one dropped or extra
// byte.
//
// A text *rises* at each position whose byte is at least the one before it. The syndrome is the sum
// of the bytes, which says what byte was dropped or added, and the sum of the positions of the
// rises, which says where. No two texts of one size and syndrome can lose or gain a byte and become
// the same text.

part proofs/vt

// `sum` is modulo 256, and `weight` is modulo the text's size.
pub data Syndrome { sum: u8, weight: Size }

// The definition of a syndrome, which the code is proved against.
pub spec fn has_syndrome(text: [u8], syndrome: Syndrome) -> Bool {
  text.size > 0 and syndrome.sum == text.sum() % 256 and syndrome.weight == weight_of(text)
}

pub spec fn weight_of(text: [u8]) -> Int {
  claim 0 <= result < max(text.size, 1)

  weight_before(text, text.size) % max(text.size, 1)
}

// The sum of the positions before `end` at which the text rises.
spec fn weight_before(text: [u8], end: Int) -> Int {
  claim result >= 0

  if end <= 0 {
    0
  } else {
    weight_before(text, end - 1) + if rises_at(text, end - 1) { end - 1 } else { 0 }
  }
}

spec fn rises_at(text: [u8], at: Int) -> Bool { 0 < at < text.size and text[at] >= text[at - 1] }

pub spec fn inserted(text: [u8], at: Int, byte: u8) -> [u8] {
  require 0 <= at <= text.size

  text[..at] + [byte] + text[at..]
}

// Whether `stale` is the text with one byte dropped, or with one extra.
pub spec fn is_one_byte_off(stale: [u8], text: [u8]) -> Bool {
  (any at in 0..text.size { stale == text.without(at) })
    or any at in 0..stale.size { text == stale.without(at) }
}

// Positions within a block fit in 16 bits, and so does their sum, which keeps vector lanes narrow.
const block_size = 256

// A weight is modulo the size, so an empty text has no syndrome.
pub fn syndrome_of(text: [u8]) -> Syndrome {
  require text.size > 0
  claim has_syndrome(text, result)

  totals = totals_of(text)
  Syndrome { sum: totals.sum, weight: Int(totals.weight % text.size) }
}

// Returns the text with this syndrome that `short` lacks one byte of, or none if there isn't one.
pub fn restore_dropped(short: [u8], wanted: Syndrome) -> List<u8>? {
  // Whichever byte was dropped, and wherever from, the answer is the text that lost it.
  claim every at in 0..short.size + 1 {
    every byte: u8 {
      if has_syndrome(inserted(short, at, byte), wanted) {
        result is some(text) and text == inserted(short, at, byte)
      }
    }
  }

  claim if result is some(text) { text.size == short.size + 1 and is_one_byte_off(short, text) }

  totals = totals_of(short)
  byte = wanted.sum -% totals.sum
  shift = modulo(wanted.weight - totals.weight, short.size + 1)
  proof syndrome_sets_gain(short, wanted, byte, shift)
  place = try find_place(short, totals.rises, shift, (at, later_rises) => {
    gains(short, at, byte, later_rises, shift)
  })

  proof gain_sets_text(short, place, byte)
  var text = List<u8>()
  text.reserve(short.size + 1)
  text.extend(short[..place])
  text.push(byte)
  text.extend(short[place..])
  prove short == text.without(place)
  text
}

// Returns the text with this syndrome that `long` has one byte more than, or none if there isn't
// one.
pub fn remove_extra(long: [u8], wanted: Syndrome) -> List<u8>? {
  require long.size > 1

  // Whichever byte was added, and wherever, the answer is the text that gained it.
  claim every at in 0..long.size {
    if has_syndrome(long.without(at), wanted) { result is some(text) and text == long.without(at) }
  }

  claim if result is some(text) { text.size == long.size - 1 and is_one_byte_off(long, text) }

  size = long.size - 1
  totals = totals_of(long)
  byte = totals.sum -% wanted.sum
  shift = modulo(totals.weight - wanted.weight, size)
  proof syndrome_sets_loss(long, wanted, byte, shift)
  place = try find_place(long, totals.rises, shift, (at, later_rises) => {
    loses(long, at, byte, later_rises, shift)
  })

  proof syndrome_sets_shorter_text(long, place, wanted)
  var text = List<u8>()
  text.reserve(size)
  text.extend(long[..place])
  text.extend(long[place + 1..])
  prove text == long.without(place)
  text
}

// Returns the text with this size and syndrome that's one byte off from `stale`, or none if there
// isn't one.
pub fn repair(stale: [u8], size: Size, wanted: Syndrome) -> List<u8>? {
  require size > 0, size == stale.size + 1 or size == stale.size - 1
  claim if result is some(text) { text.size == size and is_one_byte_off(stale, text) }
  claim every text: List<u8> {
    if text.size == size and is_one_byte_off(stale, text) and has_syndrome(text, wanted) {
      result == text
    }
  } by {
    prove every at in 0..text.size { inserted(text.without(at), at, text[at]) == text }
  }

  if size > stale.size { restore_dropped(stale, wanted) } else { remove_extra(stale, wanted) }
}

// A text's own syndrome undoes any one dropped byte, and any one extra byte.
pub proof fn undoes_one_edit(stale: [u8], text: [u8]) {
  require text.size > 0, is_one_byte_off(stale, text)
  claim repair(stale, text.size, syndrome_of(text)) is some(mended) and mended == text
}

// Whether putting `byte` in at `at` adds `shift` to the weight.
inline fn gains(short: [u8], at: Size, byte: u8, later_rises: Size, shift: Int) -> Bool {
  claim if at <= short.size and later_rises == rises_after(short, at) {
    result == (gain(short, at, byte) == shift)
  }

  shift == shift_by(byte, at, short.get(at - 1), short.get(at), later_rises)
}

// Whether `byte` is at `at`, and taking it out takes `shift` from the weight.
inline fn loses(long: [u8], at: Size, byte: u8, later_rises: Size, shift: Int) -> Bool {
  require long.size > 1
  claim if later_rises == rises_after(long, at) {
    result == (at < long.size and long[at] == byte and loss(long, at) % (long.size - 1) == shift)
  }

  if long.get(at) != byte { return false }
  after = long.get(at + 1)
  moved_rises = later_rises - rise(byte, after)
  shift == shift_by(byte, at, long.get(at - 1), after, moved_rises) % (long.size - 1)
}

// Returns how much weight a text gains when `byte` goes in at `at`, between `before` and `after`.
// The rises beyond `after` each move along by one.
fn shift_by(byte: u8, at: Size, before: u8?, after: u8?, moved_rises: Int) -> Int {
  require -1 <= moved_rises <= 1 << 56

  moved_rises + at * (rise(before, byte) - rise(before, after)) + (at + 1) * rise(byte, after)
}

fn rise(first: u8?, second: u8?) -> Int { Int(first is some(a) and second is some(b) and b >= a) }

// Returns the first position, up to and including the text's size, that `fits`, which is also told
// how many rises come after that position.
//
// An edit shifts the weight by the number of later rises, or by that plus its position, give or
// take one. The first only falls along the text and the second only grows, so counting a block's
// rises rules out nearly every block without trying its positions.
inline fn find_place(text: [u8], rises: Int, shift: Int, fits: fn(Size, Size) -> Bool) -> Size? {
  proved require rises == rises_before(text, text.size)
  claim if result is some(at) { at <= text.size and fits(at, rises_after(text, at)) }
  claim if result is none {
    every at in 0..text.size + 1 {
      not is_possible(text, at, shift) or not fits(at, rises_after(text, at))
    }
  }

  var later_rises = rises
  for start in 0..text.size + 1 by block_size {
    invariant later_rises == rises_after(text, start)
    invariant every at in 0..min(start, text.size + 1) {
      not is_possible(text, at, shift) or not fits(at, rises_after(text, at))
    }

    end = min(start + block_size, text.size + 1)
    rises_left = later_rises - count_rises(text[start..min(end + 1, text.size)])
    proof block_bounds_rises(text, start, end)
    is_in_reach = rises_left - 1 <= shift <= later_rises + 1
      or start + later_rises - 1 <= shift <= end + rises_left + 1

    // A shift of 0 may really be one of the text's whole size, which any block can cause.
    if is_in_reach or shift == 0 {
      for at in start..end {
        invariant later_rises == rises_after(text, at)
        invariant every tried in start..at { not fits(tried, rises_after(text, tried)) }

        if fits(at, later_rises) { return at }
        later_rises -= rise(text.get(at), text.get(at + 1))
      }
    }

    later_rises = rises_left
  }

  none
}

// Unlike `%`, this is never negative.
fn modulo(number: i128, modulus: Size) -> Int {
  require modulus > 0

  Int((number % modulus + modulus) % modulus)
}

data Totals { sum: u8, rises: Int, weight: i128 }

simd fn totals_of(text: [u8]) -> Totals {
  claim result.sum == text.sum() % 256
  claim result.rises == rises_before(text, text.size)
  claim result.weight == weight_before(text, text.size)

  var totals = Totals { sum: text.first() else 0, rises: 0, weight: 0 }
  for start in 1..text.size by block_size {
    spec done = min(start, text.size)

    invariant totals.sum == text[..done].sum() % 256
    invariant totals.rises == rises_before(text, done)

    size = min(block_size, text.size - start)
    block = text[start..start + size]
    previous = text[start - 1..start - 1 + size]

    // Only `sum` really wraps. The other two can't, but a guard would stop the vector code.
    var sum = u8(0), rises = u16(0), weight = u16(0)
    for i in 0..size {
      invariant rises <= i and weight <= 255 * i
      invariant sum == block[..i].sum() % 256
      invariant totals.rises + rises == rises_before(text, start + i)
      invariant totals.weight + start * rises + weight == weight_before(text, start + i)

      is_rise = block[i] >= previous[i]
      sum = sum +% block[i]
      rises = rises +% u16(is_rise)
      weight = weight +% if is_rise { u16(i) } else { 0 }
    }

    totals.sum = totals.sum +% sum
    totals.rises += rises
    totals.weight += i128(start) * rises + weight
  }

  totals
}

simd fn count_rises(block: [u8]) -> Int {
  require block.size <= block_size + 1
  claim result == rises_before(block, block.size)

  var rises = u16(0)
  for i in 1..block.size { rises = rises +% u16(block[i] >= block[i - 1]) }

  rises
}
