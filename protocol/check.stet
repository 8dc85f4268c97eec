// Short hashes that say whether a piece is probably right. One that's wrongly trusted spoils only a
// draft, which then fails the whole-text checksum and costs another attempt.

import xxh

// A sync makes up to three attempts. The second has other, wider checks, and the last asks for the
// whole text outright.
pub const last_attempt = 2
pub type Attempt = Int where 0 <= it <= last_attempt

pub type Width = Int where 1 <= it <= 56

pub data Check { attempt: Attempt, width: Width, value: Int } where 0 <= value < 1 << width

pub fn Check.of(piece: [u8], attempt: Attempt, width: Width) -> Check {
  Check { attempt, width, value: Int(xxh.xxh64(piece, u64(attempt)) >> (64 - width)) }
}

pub fn Check.matches(self, piece: [u8]) -> Bool { Check.of(piece, @attempt, @width) == self }
