// How the budget and the draft are kept in step with the open pieces.

part of mending

// The bits that are kept back in case a question settles nothing.
spec fn kept_for(question: Question) -> Int {
  claim result >= 0

  if question.ask is :outright { return 0 }
  8 * question.span.size() + max_mark_bits * question.ask.parts_left()
}

// Whether the budget covers the answers, and then sending all that they may leave open. It may be
// short by the padding of the last reply, and in the last round by that of two more messages.
spec fn can_pay_for(round: Round, budget: Int) -> Bool {
  padding = if are_all_outright(round.questions) { 25 } else { 9 }
  8 * budget + padding >= round.bits_until(round.questions.size) + round.questions.sum(kept_for)
}

proof fn costs_add_up(round: Round) {
  spec questions = round.questions
  spec widths = round.widths()
  claim round.bits_until(questions.size) + questions.sum(kept_for) + questions.sum(code_bits_of)
    == 8 * total_size(spans_of(questions)) + questions.sum(it => overhead_of(it, widths))
  claim round.bits_until(questions.size) >= 0 and questions.sum(kept_for) >= 0
  claim if are_all_outright(questions) {
    questions.sum(code_bits_of) == 0 and questions.sum(it => overhead_of(it, widths)) == 0
  }

  prove questions[..questions.size] == questions
}

// The size of the pieces that the first `count` answers may leave open.
spec fn size_at_stake(round: Round, count: Int) -> Int {
  require 0 <= count <= round.questions.size

  round.questions[..count].sum(it => if it.ask is :outright { 0 } else { it.span.size() })
}

proof fn answers_are_paid_for(round: Round, budget: Int, size: Int) {
  require can_pay_for(round, budget), can_answer_all(round.questions, size)

  spec left = budget - round.answer_size()
  spec at_stake = size_at_stake(round, round.questions.size)
  claim left >= -max_overdraft
  claim at_stake == 0
    or 8 * left >= 8 * at_stake + max_mark_bits * parts_of(round.questions).size - 16

  parts_are_in_order(round.questions, size)
  prove round.questions[..round.questions.size] == round.questions
  prove round.questions.sum(kept_for)
    == 8 * at_stake + max_mark_bits * round.questions.sum(it => it.ask.parts_left())
  prove if are_all_outright(round.questions) {
    at_stake == 0
      and round.bits_until(round.questions.size) == 8 * round.questions.sum(it => it.span.size())
  }
}

// Whether the first `count` answers could leave these pieces open.
spec fn is_left_after(open: [Piece], round: Round, count: Int) -> Bool {
  require 0 <= count <= round.questions.size

  are_in_order(open_spans(open))
    and open.size <= total_size(open_spans(open)) <= size_at_stake(round, count)
    and every span in open_spans(open) {
      count > 0
        and span.start < span.end <= round.questions[count - 1].span.end
        and span.is_made_of(parts_of(round.questions[..count]))
    }
}

proof fn left_grows(open: [Piece], left: [Piece], round: Round, i: Int) {
  require 0 <= i < round.questions.size, are_in_order(spans_of(round.questions))

  spec question = round.questions[i]
  spec parts = question.span.parts(question.ask.parts_left())

  require is_left_after(open, round, i), are_runs(open_spans(left), question.span, parts)

  claim is_left_after(open + left, round, i + 1)

  spec earlier = parts_of(round.questions[..i])
  prove open_spans(open + left) == open_spans(open) + open_spans(left)
  prove every span in open_spans(open) { span.is_made_of(earlier + parts) }
  prove every span in open_spans(left) { span.is_made_of(earlier + parts) }
  runs_add_up(open_spans(left), question.span, parts)
}

proof fn runs_add_up(spans: [Span], whole: Span, parts: [Span]) {
  require are_runs(spans, whole, parts)
  claim spans.size <= total_size(spans) <= if parts.size == 0 { 0 } else { whole.size() }
  claim spans.size == 0 or total_size(spans) <= spans[spans.size - 1].end - whole.start
  decreases spans.size

  if spans.size > 0 { runs_add_up(spans[..spans.size - 1], whole, parts) }
}

// No answer is shorter than it would be with these checks.
const narrowest = Widths { version: 1, least: 1 }

// Whether the draft gained just the bytes of `pieces` that aren't still open, and took them from
// their stale bytes or from answers of this size.
spec fn is_accounted_for(
  open: [Piece],
  pieces: [Piece],
  bits: Int,
  before: Draft,
  after: Draft,
) -> Bool {
  8 * (after.size() + total_size(stale_spans(open)))
      <= 8 * (before.size() + total_size(stale_spans(pieces))) + bits
    and every at: Int {
      after.size_before(at) + total_before(open_spans(open), at)
        == before.size_before(at) + total_before(open_spans(pieces), at)
    }
}

proof fn account_grows(
  open: [Piece],
  left: [Piece],
  pieces: [Piece],
  round: Round,
  i: Int,
  first: Draft,
  before: Draft,
  after: Draft,
) {
  require 0 <= i < pieces.size, are_about(round.questions, pieces)
  require is_accounted_for(open, pieces[..i], round.bits_until(i), first, before)
  require is_accounted_for(
    left,
    [pieces[i]],
    answer_bits(pieces[i].span.size(), round.questions[i].ask, narrowest),
    before,
    after,
  )
  claim is_accounted_for(open + left, pieces[..i + 1], round.bits_until(i + 1), first, after)

  prove pieces[..i + 1] == pieces[..i] + [pieces[i]]
}

// Whether all of the piece is left, and the draft is as it was, if a repair failed. Nothing else
// leaves the whole text open.
spec fn stays_whole(
  piece: Piece,
  question: Question,
  left: [Piece],
  before: Draft,
  after: Draft,
) -> Bool {
  if has_whole_text(left) or (question.ask.is_repair() and left.size > 0) {
    left is [only] and only.span == piece.span and identical(after, before)
  } else {
    true
  }
}

spec fn is_one_short_repair(round: Round) -> Bool {
  round.questions is [question] and question.ask.is_repair() and question.span.size() <= 1 << 32
}

proof fn one_repair_is_short(round: Round) {
  require is_one_short_repair(round)
  claim round.answer_size() <= 16
}
