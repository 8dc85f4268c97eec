// Checksums that undo one *slip*, which is a run of up to four bytes in place of another.
//
// A text is read as one long number, low byte first, and its *residue* is that number modulo a
// smaller one. For any place in the stale text, the sender's residue says what number would have to
// stand there. At the slip that number fits in four bytes, and anywhere else it very seldom does.

// The most bytes on either side of a slip.
pub const max_run = 4

// A residue has a run's 32 bits, and more to tell its place from the others.
pub const max_width = 88
pub type ResidueWidth = Int where 32 < it <= max_width

// The first safe prime above 2^88 × e / 3 whose low byte is 255. A modulus with a pattern, such as
// 2^61 - 1, would give the same residue to one slip in many places.
const widest_modulus: i128 = 0xe7_f5c5_cb83_a463_78ec_e9ff

// With a low byte of 255, it's quick to divide by 256.
pub fn modulus_of(width: ResidueWidth) -> i128 {
  (widest_modulus >> (max_width - width)) / 256 * 256 + 255
}

pub data Residue { width: ResidueWidth, value: i128 } where 0 <= value < modulus_of(width)

// The definition of a residue.
pub spec fn Residue.is_of(self, text: [u8]) -> Bool {
  @value == number_of(text) % modulus_of(@width)
}

pub spec fn number_of(text: [u8]) -> Int {
  claim result >= 0

  if text.size == 0 { 0 } else { text[0] + 256 * number_of(text[1..]) }
}

pub fn Residue.of(text: [u8], width: ResidueWidth) -> Residue {
  modulus = modulus_of(width)
  word_count = text.size / 4
  var value = i128(0)
  for at in reverse 4 * word_count..text.size { value = (256 * value + text[at]) % modulus }
  for word in reverse 0..word_count {
    value = ((1 << 32) * value + text.load_le32(4 * word)) % modulus
  }

  Residue { width, value }
}

// Returns a text with this size and residue that's one slip off from `stale`, or none if there
// isn't one. It reads `stale` twice at most, whatever the residue is.
pub fn repair(stale: [u8], size: Size, wanted: Residue) -> List<u8>? {
  require size >= max_run, (size - stale.size).abs() <= max_run

  // A shorter slip is also a longest one, with some of the bytes around it on both sides.
  new_size = max_run + min(size - stale.size, 0)
  old_size = max_run - max(size - stale.size, 0)
  (at, run) = try find_run(stale, old_size, new_size, wanted)

  var text = List<u8>()
  text.reserve(size)
  text.extend(stale[..at])
  text.extend(run.le_bytes()[..new_size])
  text.extend(stale[at + old_size..])
  text
}

// Returns the first place where `new_size` bytes in place of `old_size` would give the text this
// residue, and those bytes as a number.
fn find_run(stale: [u8], old_size: Size, new_size: Size, wanted: Residue) -> (Size, u32)? {
  require old_size <= min(max_run, stale.size), new_size <= max_run

  modulus = modulus_of(wanted.width)
  scale = 1 << (8 * new_size)
  rest = Residue.of(stale[old_size..], wanted.width)
  var run = (wanted.value - scale * rest.value).floor_mod(modulus)
  last = stale.size - old_size
  for at in 0..last {
    if run < scale { return (at, u32(run)) }

    // The run moves along by one, so it loses a byte at its low end and gains one at its high end.
    run = divided_by_256(run + (scale * stale[at + old_size] - stale[at]), modulus)
  }

  if run < scale { (last, u32(run)) } else { none }
}

// Adds the multiple of the modulus that clears the number's low byte, and then divides exactly.
inline fn divided_by_256(number: i128, modulus: i128) -> i128 {
  quotient = (number >> 8) + (number & 255) * ((modulus >> 8) + 1)
  if quotient >= modulus { quotient - modulus } else { quotient }
}
