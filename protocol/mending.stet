// An attempt's rounds and its budget, from the greeting or a restart to a finished draft.

part proofs/mending

import ./answers { Round }
import ./check { Attempt, last_attempt }
import ./draft { Draft }
import ./limit { Room }
import ./piece { Piece, has_whole_text, open_size, open_spans, stale_spans }
import ./plan {
  Terms, are_about, are_all_outright, is_worth_repairing, max_one_byte_bits, max_thorough_bits,
  overhead_of, plan, splits_pay,
}
import ./questions {
  Question, Reply, are_in_version, can_answer_all, code_bits_of, max_mark_bits, parts_after,
  parts_are_in_order, parts_of, spans_of,
}
import ./settle { is_sure_to_mend, settle_all, size_at_stake }
import ./slips { is_singled_out, max_width }
import ./span { Span, all_end_by, are_in_order, are_inside, total_before, total_size }
import ./tally { Tally }
import ./vt { is_one_byte_off }
import ./wire { Greeting, Problem, Version, max_text_size }

pub type Mending {
  pub readonly round_trip_cost: u32,

  // The size of the sender's text.
  pub readonly size: Size,

  // The questions that are waiting for answers, and the piece that each is about.
  pub readonly round: Round,
  pieces: List<Piece> = [],

  // The bytes that this attempt may still use, in both directions.
  pub readonly budget: Int,
  draft: Draft,
  tally: Tally = Tally.new(),

  // A draft that failed the checksum is still nearly right, so the next attempt starts from it.
  failed_draft: List<u8>? = none,
} where size <= max_text_size

pub type Progress = ask(List<u8>) | drafted(List<u8>)

// A plan doesn't allow for the padding of messages, so an attempt can end this far over its budget.
pub const max_overdraft = 3

// However the texts differ, questions may add only a quarter to the cost of sending one outright.
// The 64 bytes let a short text have a few too.
pub fn budget_for(size: Size) -> Int { size + size / 4 + 64 }

// Returns the mending, and the reply to the greeting.
pub fn Mending.begin(
  greeting: Greeting,
  stale_size: Size,
  round_trip_cost: u32,
  room: Room,
) -> (Mending, List<u8>) {
  require greeting.size <= max_text_size
  proved require room is :ample | :two_more
  spec mending_after = result.0
  spec sent = result.1
  claim mending_after.is_sound(stale_size) and mending_after.held() == stale_size
  claim mending_after.size == greeting.size and mending_after.round.attempt == 0
  claim mending_after.round_trip_cost == round_trip_cost and mending_after.can_end_within(room)
  claim mending_after.round.version == greeting.version
  claim mending_after.round.is_asked_by(sent, [Span.whole(greeting.size)], 0, greeting.size)
  claim sent.size > 0 and mending_after.budget == budget_for(greeting.size) - sent.size
  claim every stale: List<u8>, corrected: List<u8> {
    if stale.size == stale_size
        and corrected.size == greeting.size
        and greeting.check.matches(corrected)
        and is_mended_at_once(stale, corrected, greeting.version, round_trip_cost) {
      mending_after.is_one_repair_from(stale, corrected) and sent.size <= 2
    }
  }

  whole = Span.whole(greeting.size)
  var mending = Mending.new(greeting.version, 0, whole.size(), round_trip_cost)
  piece = Piece {
    span: whole,
    stale: Span.whole(stale_size),
    check: greeting.check,
    is_whole_text: true,
  }

  reply = mending.ask_about([piece], [whole], room)
  (mending, reply)
}

// Begins another attempt and returns the reply that says so, or none if that was the last or no
// exchange is left for one.
pub fn Mending.restart(edit self, take failed_draft: List<u8>, room: Room) -> List<u8>? {
  require failed_draft.size == @size
  claim (result is none) == (old @round.attempt == last_attempt or room is :no_more)
  claim if result is some(reply) {
    (every text_size: Size { @is_sound(text_size) })
      and @size == old @size
      and @round_trip_cost == old @round_trip_cost
      and @can_end_within(room)
      and @held() == @size
      and @round.version == old @round.version
      and @round.attempt == old @round.attempt + 1
      and @round.questions.size == 1
      and Reply.restart(@round.questions[0]).is_said_by(reply, [Span.whole(@size)], @size)
      and reply.size > 0
      and @budget == budget_for(@size) - reply.size
  }

  if @round.attempt == last_attempt or room is :no_more { return none }
  whole = Span.whole(@size)
  self = Mending.new(@round.version, @round.attempt + 1, @size, @round_trip_cost)
  @failed_draft = failed_draft
  @ask_about([Piece { span: whole, stale: whole, check: none }], [whole], room, is_restart: true)
}

fn Mending.new(version: Version, attempt: Attempt, size: Size, round_trip_cost: u32) -> Mending {
  require size <= max_text_size

  round = Round { version, attempt, questions: [] }
  Mending { round_trip_cost, size, round, budget: budget_for(size), draft: Draft.new() }
}

// Takes in the sender's answers. A message that's refused changes nothing.
pub fn Mending.advance(edit self, text: [u8], message: [u8], room: Room) -> Progress fails Problem {
  proved require @is_sound(text.size) and @can_end_within(room.earlier())
  claim if fails { fails :malformed and identical(self, old self) }
  claim @size == old @size and @round.attempt == old @round.attempt
  claim @round_trip_cost == old @round_trip_cost and @round.version == old @round.version
  claim if succeeds and result is :ask(reply) {
    @is_sound(text.size)
      and @can_end_within(room)
      and @round.is_asked_by(reply, parts_of(old @round.questions), @round.attempt, @size)
      and reply.size > 0
      and @budget == old @budget - message.size - reply.size
      and @held() <= (old self).held() + message.size
  }

  claim if succeeds and result is :drafted(draft) {
    draft.size == @size <= (old self).held() + message.size
      and old @budget - message.size >= -max_overdraft
  }

  // The sender's answers are accepted. If they're the whole text, or after the one repair that was
  // needed, the draft is the sender's text.
  claim every corrected: List<u8> {
    if corrected.size == @size and (old @round).is_answered_by(message, corrected) {
      succeeds
        and if (old self).is_asking_for_all() or (old self).is_one_repair_from(text, corrected) {
          result is :drafted(draft) and draft == corrected
        }
    }
  }

  claim if succeeds and is_one_short_repair(old @round) { message.size <= 16 }

  answers = @round.read_answers(message)
  proof if is_one_short_repair(@round) { one_repair_is_short(@round) }
  proof answers_are_paid_for(@round, @budget, @size)
  @budget -= message.size
  stale = if @failed_draft is some(failed) { failed[..] } else { text }
  open = settle_all(answers, proof_only(@round), @pieces, stale, edit @draft, edit @tally)
  if open.is_empty() { return :drafted(@draft.finish(stale, @size)) }

  parts = parts_after(@round.questions)
  proof parts_are_in_order(@round.questions, @size)
  :ask(@ask_about(open, parts, room))
}

// Plans the next round, and returns the reply that asks for it.
fn Mending.ask_about(
  edit self,
  take pieces: List<Piece>,
  parts: [Span],
  room: Room,
  is_restart: Bool = false,
) -> List<u8> {
  proved require pieces.size > 0 and are_inside(open_spans(pieces), @size) and are_in_order(parts)
  proved require every span in open_spans(pieces) { span.is_made_of(parts) }
  proved require not is_restart or (open_spans(pieces) == parts == [Span.whole(@size)])
  proved require @budget <= budget_for(@size)
  proved require 8 * @budget >= 8 * total_size(open_spans(pieces)) + max_mark_bits * parts.size - 16
  claim identical(self, Mending { ..old self, round: @round, pieces: old pieces, budget: @budget })
  claim @round.version == old @round.version and @round.attempt == old @round.attempt
  claim can_answer_all(@round.questions, @size) and are_about(@round.questions, @pieces)
  claim are_in_version(@round.questions, @round.version)
  claim splits_pay(@round.questions, @round.widths(), 8 * @round_trip_cost)
  claim @round.attempt < last_attempt or are_all_outright(@round.questions)
  claim room is :ample
    or are_all_outright(@round.questions)
    or (room is :two_more and has_whole_text(@pieces) and @round.questions[0].ask.is_repair())
  claim if old pieces is [piece]
      and piece.is_whole_text
      and room is :ample | :two_more
      and @round.attempt == 0
      and parts.size == 1
      and old @budget == budget_for(@size) {
    if @round.version == 2
        and piece.may_be_one_slip()
        and is_worth_repairing(piece.span.size(), max_thorough_bits, @round_trip_cost) {
      @round.questions[0].ask is :thorough and result.size <= 2
    } else if piece.may_be_one_byte()
        and is_worth_repairing(piece.span.size(), max_one_byte_bits, @round_trip_cost) {
      @round.questions[0].ask is :one_byte | :thorough and result.size <= 2
    }
  }

  claim if is_restart {
    Reply.restart(@round.questions[0]).is_said_by(result, parts, @size)
  } else {
    Reply.more(@round.questions).is_said_by(result, parts, @size)
  }

  claim result.size > 0 and @budget == old @budget - result.size
  claim @budget >= -max_overdraft and can_pay_for(@round, @budget)

  // Enough of the budget is always kept back to send every open piece outright.
  kept_back = 8 * open_size(pieces) + max_mark_bits * parts.size
  terms = Terms {
    version: @round.version,
    attempt: @round.attempt,
    round_trip_bits: 8 * Int(@round_trip_cost),
    spare_bits: 8 * @budget - kept_back,
    outlook: @tally.outlook(pieces, @round_trip_cost),
    room,
  }

  @round.questions = plan(pieces, terms)
  @pieces = pieces
  prove spans_of(@round.questions) == open_spans(@pieces)
  proof costs_add_up(@round)

  reply: Reply = if is_restart { :restart(@round.questions[0]) } else { :more(@round.questions) }
  message = reply.encode(parts)
  @budget -= message.size
  message
}
