import ./check { Check }
import ./span { Span }

// A run of the sender's text that the receiver doesn't have yet, and the run of the stale text
// that seems to correspond to it.
pub data Piece {
  span: Span,
  stale: Span,

  // The check that a repair has to pass, or none if a repair isn't worth trying.
  check: Check?,

  // How many of the last division's parts this is. It's more than one if anchors were lost.
  part_count: Size = 1,

  // Whether every part of the last division was damaged, so that this likely holds many edits.
  is_crowded: Bool = false,
}

// How many more bytes the sender has than the receiver.
pub fn Piece.growth(self) -> Int { @span.size() - @stale.size() }

pub fn Piece.seems_one_edit(self) -> Bool { @check is not none and @growth().abs() == 1 }
