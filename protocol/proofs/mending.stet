// The terms of mending.stet's claims, and how the budget is kept in step with the open pieces.

part of mending

// What holds whenever questions are waiting for answers, if the receiver's own text has this size.
pub spec fn Mending.is_sound(self, text_size: Int) -> Bool {
  can_answer_all(@round.questions, @size)
    and are_in_version(@round.questions, @round.version)
    and are_about(@round.questions, @pieces)
    and @can_finish_from(@pieces, text_size)
    and -max_overdraft <= @budget <= budget_for(@size)
    and can_pay_for(@round, @budget)
    and splits_pay(@round.questions, @round.widths(), 8 * @round_trip_cost)
    and (@round.attempt < last_attempt or @is_asking_for_all())
    and (not has_whole_text(@pieces) or @is_all_open())
}

// Whether the answers, and then the whole text if their draft is wrong, fit in the exchanges left.
pub spec fn Mending.can_end_within(self, room: Room) -> Bool {
  match room {
    :ample => true
    :two_more => are_all_outright(@round.questions)
      or (@is_all_open() and @round.questions is [question] and question.ask.is_repair())
    :one_more => @is_asking_for_all()
    :no_more => false
  }
}

spec fn Mending.is_all_open(self) -> Bool {
  @draft.is_empty() and @pieces is [piece] and piece.span == Span.whole(@size)
}

spec fn Mending.is_asking_for_all(self) -> Bool {
  @draft.is_empty() and @round.questions == [Question { span: Span.whole(@size), ask: :outright }]
}

// Whether the draft and these pieces cover the sender's text exactly once, and refer only to stale
// bytes that exist.
spec fn Mending.can_finish_from(self, pieces: [Piece], text_size: Int) -> Bool {
  stale_size = if @failed_draft is some(failed) { failed.size } else { text_size }
  all_end_by(stale_spans(pieces), stale_size)
    and @draft.keeps_within(stale_size)
    and every at: Int {
      @draft.size_before(at) + total_before(open_spans(pieces), at) == min(at, @size) - min(at, 0)
    }
}

// Whether the first question is sure to mend the text.
pub spec fn is_mended_at_once(
  stale: [u8],
  corrected: [u8],
  version: Version,
  round_trip_cost: Int,
) -> Bool {
  (is_one_byte_off(stale, corrected)
      and is_worth_repairing(corrected.size, max_one_byte_bits, round_trip_cost))
    or (version == 2
      and is_singled_out(stale, corrected, max_width)
      and is_worth_repairing(corrected.size, max_thorough_bits, round_trip_cost))
}

// Whether all that's left is one repair, which will turn the stale text into the corrected one.
pub spec fn Mending.is_one_repair_from(self, stale: [u8], corrected: [u8]) -> Bool {
  @failed_draft is none
    and @draft.is_empty()
    and @round.questions is [question]
    and question.span == Span.whole(@size)
    and @pieces is [piece]
    and piece.stale.start == 0
    and piece.stale.end == stale.size
    and is_sure_to_mend(question.ask, piece, stale, corrected)
}

// The bytes in the draft, and the stale bytes that may yet go into it.
pub spec fn Mending.held(self) -> Int { @draft.size() + total_size(stale_spans(@pieces)) }

// The bits that are kept back in case a question settles nothing.
spec fn kept_for(question: Question) -> Int {
  claim result >= 0

  if question.ask is :outright { return 0 }
  8 * question.span.size() + max_mark_bits * question.ask.parts_left()
}

// Whether the budget covers the answers, and then sending all that they may leave open. It may be
// short by the padding of the last reply, and in the last round by that of two more messages.
spec fn can_pay_for(round: Round, budget: Int) -> Bool {
  padding = if are_all_outright(round.questions) { 25 } else { 9 }
  8 * budget + padding >= round.bits_until(round.questions.size) + round.questions.sum(kept_for)
}

proof fn costs_add_up(round: Round) {
  spec questions = round.questions
  spec widths = round.widths()
  claim round.bits_until(questions.size) + questions.sum(kept_for) + questions.sum(code_bits_of)
    == 8 * total_size(spans_of(questions)) + questions.sum(it => overhead_of(it, widths))
  claim round.bits_until(questions.size) >= 0 and questions.sum(kept_for) >= 0
  claim if are_all_outright(questions) {
    questions.sum(code_bits_of) == 0 and questions.sum(it => overhead_of(it, widths)) == 0
  }

  prove questions[..questions.size] == questions
}

proof fn answers_are_paid_for(round: Round, budget: Int, size: Int) {
  require can_pay_for(round, budget), can_answer_all(round.questions, size)

  spec left = budget - round.answer_size()
  spec at_stake = size_at_stake(round, round.questions.size)
  claim left >= -max_overdraft
  claim at_stake == 0
    or 8 * left >= 8 * at_stake + max_mark_bits * parts_of(round.questions).size - 16

  parts_are_in_order(round.questions, size)
  prove round.questions[..round.questions.size] == round.questions
  prove round.questions.sum(kept_for)
    == 8 * at_stake + max_mark_bits * round.questions.sum(it => it.ask.parts_left())
  prove if are_all_outright(round.questions) {
    at_stake == 0
      and round.bits_until(round.questions.size) == 8 * round.questions.sum(it => it.span.size())
  }
}

spec fn is_one_short_repair(round: Round) -> Bool {
  round.questions is [question] and question.ask.is_repair() and question.span.size() <= 1 << 32
}

proof fn one_repair_is_short(round: Round) {
  require is_one_short_repair(round)
  claim round.answer_size() <= 16
}
