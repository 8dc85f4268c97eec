// Anchors, which tell the receiver where the sender's cuts fall in its own copy of a piece.
//
// An anchor is a short hash of the bytes that follow a cut. All of this file is part of the
// messages, so a change here needs a new version. places.stet has the receiver's guesswork, which
// may be tuned.

import ./check { Width }
import ./questions { PartCount, min_part_size }
import ./span { Span }

// A larger piece has more places for a false match, and more to lose by one.
pub fn anchor_width(piece_size: Size) -> Width {
  (u64(piece_size).bit_width() * 3 / 2).clamp(10, 56)
}

// Returns an anchor for each cut between the piece's parts.
pub fn anchors_of(piece: [u8], count: PartCount) -> List<Int> {
  require piece.size / count >= min_part_size
  claim result.size == count - 1

  layout = Layout.of(piece.size, count)
  List.filled_by(count - 1, index => layout.hash_at(piece, layout.cut(index)))
}

// The sizes that follow from how a piece is divided.
pub data Layout {
  piece: Span,
  count: PartCount,
  width: Width,

  // How many bytes an anchor spans. A longer window repeats less often in a text.
  window: Int,
} where 8 <= window <= 32

pub fn Layout.of(piece_size: Size, count: PartCount) -> Layout {
  require piece_size / count >= min_part_size
  claim result.piece == Span.whole(piece_size) and result.count == count
  claim result.window <= piece_size / count

  Layout {
    piece: Span.whole(piece_size),
    count,
    width: anchor_width(piece_size),
    window: (piece_size / count / 16).clamp(8, 32),
  }
}

pub fn Layout.part_size(self) -> Size { @piece.size() / @count }

pub fn Layout.cut(self, anchor_index: Int) -> Size {
  require 0 <= anchor_index < @count - 1
  claim result + @piece.size() / @count <= @piece.end

  @piece.cut(anchor_index + 1, @count)
}

// Only the window's first and last words are hashed. That's quick to do at every offset of a
// search, and an edit between them that keeps the size doesn't lose the anchor.
pub inline fn Layout.hash_at(self, text: [u8], at: Int) -> Int {
  require 0 <= at <= text.size - @window

  first = text.load_le64(at) *% 0x9e37_79b9_7f4a_7c15
  last = text.load_le64(at + @window - 8)
  Int(((first.rotate_left(29) ^ last) *% 0xbf58_476d_1ce4_e5b9) >> (64 - @width))
}
