// The end that has the corrected text. It makes no decisions, and just answers what it's asked.

import ./answers { Round, answers_are_short }
import ./check { Attempt, last_attempt }
import ./questions {
  Question, Reply, are_in_version, can_answer_all, parts_after, parts_are_in_order, parts_of,
}
import ./span { Span, are_inside }
import ./wire { Greeting, Problem, Version, greets_with }

pub type Sender {
  text: List<u8>,
  pub readonly version: Version,

  // The parts that the next reply will mark.
  parts: List<Span>,
  attempt: Attempt = 0,
  is_confirmed: Bool = false,
}
  claim are_inside(@parts, @text.size)

pub spec fn Sender.corrected(self) -> [u8] { @text }

// Whether the sender is new, and this is its greeting.
internal spec fn Sender.has_greeted(self, message: [u8]) -> Bool {
  not @is_confirmed
    and @attempt == 0
    and @parts == [Span.whole(@text.size)]
    and greets_with(message, @text)
    and message[0] == @version
}

// Whether the sender's last message was this one, and answered these questions.
internal spec fn Sender.has_answered(self, round: Round, message: [u8]) -> Bool {
  not @is_confirmed
    and @version == round.version
    and @attempt == round.attempt
    and @parts == parts_of(round.questions)
    and round.is_answered_by(message, @text)
}

// Whether this reply asks the sender these questions.
internal spec fn Sender.is_asked(self, round: Round, reply: [u8]) -> Bool {
  not @is_confirmed
    and @version == round.version
    and are_in_version(round.questions, @version)
    and round.is_asked_by(reply, @parts, @attempt, @text.size)
}

internal spec fn Sender.is_told_done(self, reply: [u8]) -> Bool {
  not @is_confirmed and Reply.done.is_said_by(reply, @parts, @text.size)
}

// Every receiver accepts version 1. One that hasn't upgraded refuses version 2 as :unknown_version.
pub fn Sender.new(take text: List<u8>, version: Version = 1) -> Sender {
  whole = Span.whole(text.size)
  Sender { text, version, parts: [whole] }
}

// Returns the message that begins a sync.
pub fn Sender.first_message(self) -> List<u8> { Greeting.of(@text, @version).encode() }

// Returns the next message to send, or none if the reply says that the texts now match. A reply
// that's refused changes nothing.
pub fn Sender.receive(edit self, reply: [u8]) -> List<u8>? fails Problem {
  claim terminates
  claim if fails { identical(self, old self) }
  claim @text == old @text and @version == old @version

  // It understands what a receiver says, and answers what was asked.
  claim if (old self).is_told_done(reply) { succeeds and result is none }
  claim every round: Round {
    if (old self).is_asked(round, reply) {
      succeeds and result is some(message) and @has_answered(round, message)
    }
  }

  // No reply, however hostile, draws an answer of more than twice the text.
  claim if succeeds and result is some(message) { message.size <= 2 * @text.size }

  // It stops only when it's told that the texts match, and then refuses everything.
  claim @is_confirmed == (old @is_confirmed or (succeeds and result is none))
  claim (fails :already_over) == old @is_confirmed

  if @is_confirmed { fail :already_over }
  match Reply.decode(reply, @parts, @text.size) {
    :more(questions) => {
      if not questions.all(question => question.ask.is_in(@version)) { fail :malformed }
      @answer(questions)
    }
    :restart(question) => {
      if @attempt == last_attempt or not question.ask.is_in(@version) { fail :malformed }
      @attempt += 1
      @answer([question])
    }
    :done => {
      @is_confirmed = true
      none
    }
  }
}

fn Sender.answer(edit self, take questions: List<Question>) -> List<u8> {
  proved require can_answer_all(questions, @text.size)
  claim result.size <= 2 * @text.size

  round = Round { version: @version, attempt: @attempt, questions }
  proof parts_are_in_order(round.questions, @text.size)
  proof answers_are_short(round, @text.size)
  @parts = parts_after(round.questions)
  round.answer(@text)
}
