import ./check { Check }
import ./slips { max_run }
import ./span { Span, are_inside, sizes_add_up, total_size }
import ./wire { max_text_size }

// What a repair that failed has shown that a piece's edits aren't.
pub type RuledOut = nothing | one_byte | one_slip

// A run of the sender's text that the receiver doesn't have yet, and the run of the stale text
// that seems to correspond to it.
pub data Piece {
  span: Span,
  stale: Span,

  // The check that a repair has to pass, or none if there's been no check of just this piece.
  check: Check?,
  ruled_out: RuledOut = :nothing,

  // How many of the last division's parts this is. It's more than one if anchors were lost.
  part_count: Size = 1,

  // Whether most of those anchors were only too common to place, so that this needn't be new text.
  is_familiar: Bool = false,

  // Whether every part of the last division was damaged, so that this likely holds many edits.
  is_crowded: Bool = false,

  // Whether this is all that the last division left, so that its edits are close together.
  is_narrowed: Bool = false,

  // Whether this is the text that the greeting was about.
  is_whole_text: Bool = false,
} where part_count > 0 and span.end <= max_text_size

pub spec fn open_spans(pieces: [Piece]) -> [Span] { pieces.map(piece => piece.span) }

pub spec fn stale_spans(pieces: [Piece]) -> [Span] { pieces.map(piece => piece.stale) }

pub spec fn has_whole_text(pieces: [Piece]) -> Bool {
  any piece in pieces { piece.is_whole_text }
}

// How many more bytes the sender has than the receiver.
pub fn Piece.growth(self) -> Int { @span.size() - @stale.size() }

pub fn Piece.may_be_one_byte(self) -> Bool {
  @check is not none and @ruled_out is :nothing and @growth().abs() == 1
}

pub fn Piece.may_be_one_slip(self) -> Bool {
  @check is not none and @ruled_out is not :one_slip and @growth().abs() <= max_run
}

// How many of the sender's bytes are in these pieces.
pub fn open_size(pieces: [Piece]) -> Size {
  proved require are_inside(open_spans(pieces), max_text_size)
  claim result == total_size(open_spans(pieces)) and result <= max_text_size

  proof sizes_add_up(open_spans(pieces), max_text_size)
  prove pieces.sum(size_of) == total_size(open_spans(pieces))
  pieces.sum(size_of)
}

fn size_of(piece: Piece) -> Size { piece.span.size() }
