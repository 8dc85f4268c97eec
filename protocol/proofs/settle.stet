// Which answers are sure to settle a piece, and how the draft is kept in step with the open pieces.

part of settle

// Whether the answer is sure to settle its piece as these bytes.
spec fn yields(answer: Answer, piece: Piece, stale: [u8], bytes: [u8]) -> Bool {
  answer.is_true_of(bytes) and match answer {
    :outright(_) => true
    :one_byte(_) => can_undo_byte(piece, stale, bytes)
    :slip(residue) => can_undo_slip(piece, stale, bytes, residue.width)
    :thorough(_, _) => is_sure_to_mend(:thorough, piece, stale, bytes)
    :split(_) => false
  }
}

pub spec fn is_sure_to_mend(ask: Ask, piece: Piece, stale: [u8], bytes: [u8]) -> Bool {
  (ask is :one_byte | :thorough and can_undo_byte(piece, stale, bytes))
    or (ask is :thorough and can_undo_slip(piece, stale, bytes, max_width))
}

// Whether the piece's stale bytes are one byte off from these, which pass its check.
spec fn can_undo_byte(piece: Piece, stale: [u8], bytes: [u8]) -> Bool {
  piece.stale.end <= stale.size
    and bytes.size == piece.span.size()
    and is_one_byte_off(stale[piece.stale.start..piece.stale.end], bytes)
    and piece.ruled_out is :nothing
    and piece.check is some(check)
    and check.matches(bytes)
}

// Whether they're one slip off from these, and no other slip would fool a residue of this width.
spec fn can_undo_slip(piece: Piece, stale: [u8], bytes: [u8], width: ResidueWidth) -> Bool {
  piece.stale.end <= stale.size
    and bytes.size == piece.span.size()
    and is_singled_out(stale[piece.stale.start..piece.stale.end], bytes, width)
    and piece.check is some(check)
    and check.matches(bytes)
}

// The size of the pieces that the first `count` answers may leave open.
pub spec fn size_at_stake(round: Round, count: Int) -> Int {
  require 0 <= count <= round.questions.size

  round.questions[..count].sum(it => if it.ask is :outright { 0 } else { it.span.size() })
}

// Whether the first `count` answers could leave these pieces open.
spec fn is_left_after(open: [Piece], round: Round, count: Int) -> Bool {
  require 0 <= count <= round.questions.size

  are_in_order(open_spans(open))
    and open.size <= total_size(open_spans(open)) <= size_at_stake(round, count)
    and every span in open_spans(open) {
      count > 0
        and span.start < span.end <= round.questions[count - 1].span.end
        and span.is_made_of(parts_of(round.questions[..count]))
    }
}

proof fn left_grows(open: [Piece], left: [Piece], round: Round, i: Int) {
  require 0 <= i < round.questions.size, are_in_order(spans_of(round.questions))

  spec question = round.questions[i]
  spec parts = question.span.parts(question.ask.parts_left())

  require is_left_after(open, round, i), are_runs(open_spans(left), question.span, parts)

  claim is_left_after(open + left, round, i + 1)

  spec earlier = parts_of(round.questions[..i])
  prove open_spans(open + left) == open_spans(open) + open_spans(left)
  prove every span in open_spans(open) { span.is_made_of(earlier + parts) }
  prove every span in open_spans(left) { span.is_made_of(earlier + parts) }
  runs_add_up(open_spans(left), question.span, parts)
}

proof fn runs_add_up(spans: [Span], whole: Span, parts: [Span]) {
  require are_runs(spans, whole, parts)
  claim spans.size <= total_size(spans) <= if parts.size == 0 { 0 } else { whole.size() }
  claim spans.size == 0 or total_size(spans) <= spans[spans.size - 1].end - whole.start
  decreases spans.size

  if spans.size > 0 { runs_add_up(spans[..spans.size - 1], whole, parts) }
}

// No answer is shorter than it would be with these checks.
const narrowest = Widths { version: 1, least: 1 }

// Whether the draft gained just the bytes of `pieces` that aren't still open, and took them from
// their stale bytes or from answers of this size.
spec fn is_accounted_for(
  open: [Piece],
  pieces: [Piece],
  bits: Int,
  before: Draft,
  after: Draft,
) -> Bool {
  8 * (after.size() + total_size(stale_spans(open)))
      <= 8 * (before.size() + total_size(stale_spans(pieces))) + bits
    and every at: Int {
      after.size_before(at) + total_before(open_spans(open), at)
        == before.size_before(at) + total_before(open_spans(pieces), at)
    }
}

proof fn account_grows(
  open: [Piece],
  left: [Piece],
  pieces: [Piece],
  round: Round,
  i: Int,
  first: Draft,
  before: Draft,
  after: Draft,
) {
  require 0 <= i < pieces.size, are_about(round.questions, pieces)
  require is_accounted_for(open, pieces[..i], round.bits_until(i), first, before)
  require is_accounted_for(
    left,
    [pieces[i]],
    answer_bits(pieces[i].span.size(), round.questions[i].ask, narrowest),
    before,
    after,
  )
  claim is_accounted_for(open + left, pieces[..i + 1], round.bits_until(i + 1), first, after)

  prove pieces[..i + 1] == pieces[..i] + [pieces[i]]
}

// Whether all of the piece is left, and the draft is as it was, if a repair failed. Nothing else
// leaves the whole text open.
spec fn stays_whole(
  piece: Piece,
  question: Question,
  left: [Piece],
  before: Draft,
  after: Draft,
) -> Bool {
  if has_whole_text(left) or (question.ask.is_repair() and left.size > 0) {
    left is [only] and only.span == piece.span and identical(after, before)
  } else {
    true
  }
}
