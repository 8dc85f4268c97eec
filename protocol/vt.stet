// Varshamov-Tenengolts checksums for bytes (Tenengolts, 1984), which undo one dropped or extra
// byte.
//
// A text *rises* at each position whose byte is at least the one before it. The syndrome is the sum
// of the bytes, which says what byte was dropped or added, and the sum of the positions of the
// rises, which says where. No two texts of one size and syndrome can lose or gain a byte and become
// the same text.

// `sum` is modulo 256, and `weight` is modulo the text's size.
pub data Syndrome { sum: u8, weight: Size }

// Positions within a block fit in 16 bits, and so does their sum, which keeps vector lanes narrow.
const block_size = 256

// A weight is modulo the size, so an empty text has no syndrome.
pub fn syndrome_of(text: [u8]) -> Syndrome {
  require text.size > 0

  totals = totals_of(text)
  Syndrome { sum: totals.sum, weight: Int(totals.weight % text.size) }
}

// Returns the text with this syndrome that `short` lacks one byte of, or none if there isn't one.
pub fn restore_dropped(short: [u8], wanted: Syndrome) -> List<u8>? {
  totals = totals_of(short)
  byte = wanted.sum -% totals.sum
  shift = residue(wanted.weight - totals.weight, short.size + 1)
  place = try find_place(short, totals.rises, shift, (at, later_rises) => {
    shift == shift_by(byte, at, short.get(at - 1), short.get(at), later_rises)
  })

  var text = List<u8>()
  text.reserve(short.size + 1)
  text.extend(short[..place])
  text.push(byte)
  text.extend(short[place..])
  text
}

// Returns the text with this syndrome that `long` has one byte more than, or none if there isn't
// one.
pub fn remove_extra(long: [u8], wanted: Syndrome) -> List<u8>? {
  require long.size > 1

  size = long.size - 1
  totals = totals_of(long)
  byte = totals.sum -% wanted.sum
  shift = residue(totals.weight - wanted.weight, size)
  place = try find_place(long, totals.rises, shift, (at, later_rises) => {
    if long.get(at) != byte { return false }
    after = long.get(at + 1)
    moved_rises = later_rises - rise(byte, after)
    shift == shift_by(byte, at, long.get(at - 1), after, moved_rises) % size
  })

  var text = List<u8>()
  text.reserve(size)
  text.extend(long[..place])
  text.extend(long[place + 1..])
  text
}

// Returns how much weight a text gains when `byte` goes in at `at`, between `before` and `after`.
// The rises beyond `after` each move along by one.
fn shift_by(byte: u8, at: Int, before: u8?, after: u8?, moved_rises: Int) -> Int {
  moved_rises + at * (rise(before, byte) - rise(before, after)) + (at + 1) * rise(byte, after)
}

fn rise(first: u8?, second: u8?) -> Int { Int(first is some(a) and second is some(b) and b >= a) }

// Returns the first position, up to and including the text's size, that `fits`, which is also told
// how many rises come after that position.
//
// An edit shifts the weight by the number of later rises, or by that plus its position, give or
// take one. The first only falls along the text and the second only grows, so counting a block's
// rises rules out nearly every block without trying its positions.
inline fn find_place(text: [u8], rises: Int, shift: Int, fits: fn(Int, Int) -> Bool) -> Size? {
  var later_rises = rises
  for start in 0..=text.size by block_size {
    end = min(start + block_size, text.size + 1)
    rises_left = later_rises - count_rises(text[start..min(end + 1, text.size)])
    is_in_reach = rises_left - 1 <= shift <= later_rises + 1
      or start + later_rises - 1 <= shift <= end + rises_left + 1

    // A shift of 0 may really be one of the text's whole size, which any block can cause.
    if is_in_reach or shift == 0 {
      for at in start..end {
        if fits(at, later_rises) { return at }
        later_rises -= rise(text.get(at), text.get(at + 1))
      }
    }

    later_rises = rises_left
  }

  none
}

fn residue(number: i128, modulus: Int) -> Int { Int((number % modulus + modulus) % modulus) }

data Totals { sum: u8, rises: Int, weight: i128 }

simd fn totals_of(text: [u8]) -> Totals {
  var totals = Totals { sum: text.first() else 0, rises: 0, weight: 0 }
  for start in 1..text.size by block_size {
    size = min(block_size, text.size - start)
    block = text[start..start + size]
    previous = text[start - 1..start - 1 + size]

    // Only `sum` really wraps. The other two can't, but a guard would stop the vector code.
    var sum = u8(0), rises = u16(0), weight = u16(0)
    for i in 0..size {
      is_rise = block[i] >= previous[i]
      sum = sum +% block[i]
      rises = rises +% u16(is_rise)
      weight = weight +% if is_rise { u16(i) } else { 0 }
    }

    totals.sum = totals.sum +% sum
    totals.rises += rises
    totals.weight += i128(start) * rises + weight
  }

  totals
}

simd fn count_rises(block: [u8]) -> Int {
  require block.size <= block_size + 1

  var rises = u16(0)
  for i in 1..block.size { rises = rises +% u16(block[i] >= block[i - 1]) }
  rises
}
