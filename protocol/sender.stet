// The end that has the corrected text. It makes no decisions, and just answers what it's asked.

import ./answers { Round }
import ./check { Attempt, last_attempt }
import ./questions { Question, Reply, parts_after }
import ./span { Span }
import ./wire { Greeting, Problem }

pub type Sender {
  text: List<u8>,

  // The parts that the next reply will mark.
  parts: List<Span>,
  attempt: Attempt = 0,
  is_confirmed: Bool = false,
}

pub fn Sender.new(take text: List<u8>) -> Sender {
  whole = Span.whole(text.size)
  Sender { text, parts: [whole] }
}

// Returns the message that begins a sync.
pub fn Sender.first_message(self) -> List<u8> { Greeting.of(@text).encode() }

// Returns the next message to send, or none if the reply says that the texts now match. A reply
// that's refused changes nothing.
pub fn Sender.receive(edit self, reply: [u8]) -> List<u8>? fails Problem {
  claim if fails { identical(self, old self) }
  claim @text == old @text

  // It stops only when it's told that the texts match, and then refuses everything.
  claim @is_confirmed == (old @is_confirmed or (succeeds and result is none))
  claim (fails :already_over) == old @is_confirmed

  if @is_confirmed { fail :already_over }
  match Reply.decode(reply, @parts, @text.size) {
    :more(questions) => @answer(questions)
    :restart(question) => {
      if @attempt == last_attempt { fail :malformed }
      @attempt += 1
      @answer([question])
    }
    :done => {
      @is_confirmed = true
      none
    }
  }
}

fn Sender.answer(edit self, take questions: List<Question>) -> List<u8> {
  @parts = parts_after(questions)
  Round { attempt: @attempt, questions }.answer(@text)
}
