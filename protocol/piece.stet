import ./check { Check }
import ./slips { max_run }
import ./span { Span, are_inside, sizes_add_up, total_size }
import ./wire { max_text_size }

// What a repair that failed has shown that a piece's edits aren't.
pub type RuledOut = nothing | one_byte | one_slip

// A run of the sender's text that the receiver doesn't have yet, and the run of the stale text
// that seems to correspond to it.
pub data Piece {
  span: Span,
  stale: Span,

  // The check that a repair has to pass, or none if there's been no check of just this piece.
  check: Check?,
  ruled_out: RuledOut = :nothing,

  // Whether this is the text that the greeting was about.
  is_whole_text: Bool = false,
  hints: Hints = Hints {},
} where span.end <= max_text_size

// What the division that left a piece suggests about it. Hints only steer the choice of question,
// so a wrong one costs traffic and nothing else.
pub data Hints {
  // How many of the division's parts the piece is. It's more than one if anchors weren't placed.
  part_count: Size = 1,

  // Whether most of those anchors were only too common to place, so that it needn't be new text.
  is_familiar: Bool = false,
  spread: Spread = :unknown,
} where part_count > 0

// How a piece's edits seem to lie.
pub type Spread =
  | crowded   // Every part of the division was damaged, so it likely holds many edits.
  | narrowed  // The rest of what was divided matched, so its edits are close together.
  | unknown

pub spec fn open_spans(pieces: [Piece]) -> [Span] { pieces.map(piece => piece.span) }

pub spec fn stale_spans(pieces: [Piece]) -> [Span] { pieces.map(piece => piece.stale) }

pub spec fn has_whole_text(pieces: [Piece]) -> Bool {
  any piece in pieces { piece.is_whole_text }
}

// How many more bytes the sender has than the receiver.
pub fn Piece.growth(self) -> Int { @span.size() - @stale.size() }

pub fn Piece.may_be_one_byte(self) -> Bool {
  @check is not none and @ruled_out is :nothing and @growth().abs() == 1
}

pub fn Piece.may_be_one_slip(self) -> Bool {
  @check is not none and @ruled_out is not :one_slip and @growth().abs() <= max_run
}

// How many of the sender's bytes are in these pieces.
pub fn open_size(pieces: [Piece]) -> Size {
  proved require are_inside(open_spans(pieces), max_text_size)
  claim result == total_size(open_spans(pieces)) and result <= max_text_size

  proof sizes_add_up(open_spans(pieces), max_text_size)
  prove pieces.sum(size_of) == total_size(open_spans(pieces))
  pieces.sum(size_of)
}

fn size_of(piece: Piece) -> Size { piece.span.size() }
