// Turns the sender's answers into bytes of the draft, and pieces that are still open.

part proofs/settle

import ./answers { Answer, Round, Widths, answer_bits }
import ./divide { divide }
import ./draft { Draft }
import ./piece { Piece, RuledOut, has_whole_text, open_spans, stale_spans }
import ./plan { are_about }
import ./questions { Ask, Question, parts_of, spans_of }
import ./slips { Residue, ResidueWidth, is_singled_out, max_run, max_width, one_byte_is_a_slip }
import ./span { Span, all_end_by, are_in_order, are_runs, total_before, total_size }
import ./tally { Tally, differ_by_one_byte }
import ./vt { Syndrome, has_syndrome, is_one_byte_off }

// Adds what the answers settle to the draft, and returns the pieces that are still open.
pub fn settle_all(
  answers: [Answer],
  round: ProofOnly<Round>,
  pieces: [Piece],
  stale: [u8],
  edit draft: Draft,
  edit tally: Tally,
) -> List<Piece> {
  proved require are_about(round.questions, pieces) and are_in_order(spans_of(round.questions))
  proved require answers.size == pieces.size
    and every i, answer in answers { answer.suits(round.questions[i]) }
  proved require all_end_by(stale_spans(pieces), stale.size) and draft.keeps_within(stale.size)
  claim is_left_after(result, round, pieces.size)
  claim is_accounted_for(result, pieces, round.bits_until(pieces.size), old draft, draft)
  claim all_end_by(stale_spans(result), stale.size) and draft.keeps_within(stale.size)
  claim has_whole_text(pieces) or not has_whole_text(result)
  claim if pieces is [piece] {
    stays_whole(piece, round.questions[0], result, old draft, draft)
  }

  claim every bytes: List<u8> {
    if (old draft).is_empty() and answers is [answer] and yields(answer, pieces[0], stale, bytes) {
      result.is_empty() and draft.is_just(bytes)
    }
  }

  var open = List<Piece>()
  for i, answer in answers {
    // Each byte of the pieces so far is either in the draft or still open.
    invariant is_accounted_for(open, pieces[..i], round.bits_until(i), old draft, draft)

    // The claims about a lone piece follow from `settle`'s, since nothing comes before it.
    invariant i > 0 or (open.is_empty() and identical(draft, old draft))

    spec before = draft
    left = settle(pieces[i], proof_only(round.questions[i]), answer, stale, edit draft, edit tally)
    proof left_grows(open, left, round, i)
    proof account_grows(open, left, pieces, round, i, old draft, before, draft)
    open.append(left)
  }

  open
}

// Adds what one answer settles to the draft, and returns what's still open of its piece.
fn settle(
  piece: Piece,
  question: ProofOnly<Question>,
  answer: Answer,
  stale: [u8],
  edit draft: Draft,
  edit tally: Tally,
) -> List<Piece> {
  proved require are_about([question], [piece]) and answer.suits(question)
  proved require piece.stale.end <= stale.size and draft.keeps_within(stale.size)
  claim are_runs(open_spans(result), piece.span, piece.span.parts(question.ask.parts_left()))
  claim is_accounted_for(
    result,
    [piece],
    answer_bits(piece.span.size(), question.ask, narrowest),
    old draft,
    draft,
  )
  claim all_end_by(stale_spans(result), stale.size) and draft.keeps_within(stale.size)
  claim piece.is_whole_text or not has_whole_text(result)
  claim stays_whole(piece, question, result, old draft, draft)
  claim every bytes: List<u8> {
    if yields(answer, piece, stale, bytes) {
      result.is_empty() and (not (old draft).is_empty() or draft.is_just(bytes))
    }
  }

  mended = match answer {
    :outright(bytes) => {
      draft.put(piece.span.start, bytes)
      return []
    }
    :split(division) => return divide(piece, division, stale, edit draft)
    :one_byte(syndrome) => undo_byte(piece, stale, syndrome)
    :slip(residue) => undo_slip(piece, stale, residue)
    :thorough(syndrome, residue) => undo_thoroughly(piece, stale, syndrome, residue)
  }

  tried: RuledOut = if answer is :one_byte(_) { :one_byte } else { :one_slip }
  bytes = mended else return [Piece { ..piece, ruled_out: tried }]
  tally.add(answer is :one_byte(_) or differ_by_one_byte(piece.stale.of(stale), bytes))
  draft.put(piece.span.start, bytes)
  []
}

// A piece with several edits usually has a repair too, but a wrong one, which its check catches.
fn undo_byte(piece: Piece, stale: [u8], syndrome: Syndrome) -> List<u8>? {
  require piece.may_be_one_byte(), piece.span.size() > 0, piece.stale.end <= stale.size
  claim if result is some(bytes) {
    bytes.size == piece.span.size() and is_one_byte_off(piece.stale.of(stale), bytes)
  }

  claim every bytes: List<u8> {
    if can_undo_byte(piece, stale, bytes) and has_syndrome(bytes, syndrome) { result == bytes }
  }

  bytes = try vt.repair(piece.stale.of(stale), piece.span.size(), syndrome)
  check = try piece.check
  if check.matches(bytes) { bytes } else { none }
}

fn undo_slip(piece: Piece, stale: [u8], residue: Residue) -> List<u8>? {
  require piece.may_be_one_slip(), piece.span.size() >= max_run, piece.stale.end <= stale.size
  claim if result is some(bytes) { bytes.size == piece.span.size() }
  claim every bytes: List<u8> {
    if can_undo_slip(piece, stale, bytes, residue.width) and residue.is_of(bytes) {
      result == bytes
    }
  }

  bytes = try slips.repair(piece.stale.of(stale), piece.span.size(), residue)
  check = try piece.check
  if check.matches(bytes) { bytes } else { none }
}

// The syndrome goes first, since it can't be fooled about one dropped or extra byte. Its repair of
// any other slip is wrong, and would pass the piece's short check too often without the residue.
fn undo_thoroughly(piece: Piece, stale: [u8], syndrome: Syndrome, residue: Residue) -> List<u8>? {
  require piece.may_be_one_slip(), piece.span.size() >= max_run, piece.stale.end <= stale.size
  claim if result is some(bytes) { bytes.size == piece.span.size() }
  claim every bytes: List<u8> {
    if is_sure_to_mend(:thorough, piece, stale, bytes)
        and has_syndrome(bytes, syndrome)
        and residue.width == max_width
        and residue.is_of(bytes) {
      result == bytes
    }
  }

  if piece.may_be_one_byte()
      and undo_byte(piece, stale, syndrome) is some(bytes)
      and Residue.of(bytes, residue.width) == residue {
    proof one_byte_is_a_slip(piece.stale.of(stale), bytes)
    return bytes
  }

  undo_slip(piece, stale, residue)
}
