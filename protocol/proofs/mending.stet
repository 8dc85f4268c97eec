// How the budget is kept in step with the open pieces.

part of mending

// The bits that are kept back in case a question settles nothing.
spec fn kept_for(question: Question) -> Int {
  claim result >= 0

  if question.ask is :outright { return 0 }
  8 * question.span.size() + max_mark_bits * question.ask.parts_left()
}

// Whether the budget covers the answers, and then sending all that they may leave open. It may be
// short by the padding of the last reply, and in the last round by that of two more messages.
spec fn can_pay_for(round: Round, budget: Int) -> Bool {
  padding = if are_all_outright(round.questions) { 25 } else { 9 }
  8 * budget + padding >= round.bits_until(round.questions.size) + round.questions.sum(kept_for)
}

proof fn costs_add_up(round: Round) {
  spec questions = round.questions
  spec widths = round.widths()
  claim round.bits_until(questions.size) + questions.sum(kept_for) + questions.sum(code_bits_of)
    == 8 * total_size(spans_of(questions)) + questions.sum(it => overhead_of(it, widths))
  claim round.bits_until(questions.size) >= 0 and questions.sum(kept_for) >= 0
  claim if are_all_outright(questions) {
    questions.sum(code_bits_of) == 0 and questions.sum(it => overhead_of(it, widths)) == 0
  }

  prove questions[..questions.size] == questions
}

proof fn answers_are_paid_for(round: Round, budget: Int, size: Int) {
  require can_pay_for(round, budget), can_answer_all(round.questions, size)

  spec left = budget - round.answer_size()
  spec at_stake = size_at_stake(round, round.questions.size)
  claim left >= -max_overdraft
  claim at_stake == 0
    or 8 * left >= 8 * at_stake + max_mark_bits * parts_of(round.questions).size - 16

  parts_are_in_order(round.questions, size)
  prove round.questions[..round.questions.size] == round.questions
  prove round.questions.sum(kept_for)
    == 8 * at_stake + max_mark_bits * round.questions.sum(it => it.ask.parts_left())
  prove if are_all_outright(round.questions) {
    at_stake == 0
      and round.bits_until(round.questions.size) == 8 * round.questions.sum(it => it.span.size())
  }
}

spec fn is_one_short_repair(round: Round) -> Bool {
  round.questions is [question] and question.ask.is_repair() and question.span.size() <= 1 << 32
}

proof fn one_repair_is_short(round: Round) {
  require is_one_short_repair(round)
  claim round.answer_size() <= 16
}
