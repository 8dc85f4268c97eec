// The end that has the corrected text. It makes no decisions, and just answers what it's asked.

import ./questions { Question, Reply }
import ./span { Span }
import ./wire { Greeting, Problem }

pub type Sender { text: List<u8>, greeting: Greeting, is_confirmed: Bool = false }

pub fn Sender.new(take text: List<u8>) -> Sender {
  greeting = Greeting.of(text)
  Sender { text, greeting }
}

// Returns the message that begins a sync.
pub fn Sender.first_message(self) -> List<u8> { @greeting.encode() }

// Returns the next message to send, or none if the reply says that the texts now match. A reply
// that's refused changes nothing.
pub fn Sender.receive(edit self, reply: [u8]) -> List<u8>? fails Problem {
  if @is_confirmed { fail :already_over }
  match Reply.decode(reply, [Span.whole(@text.size)], @text.size) {
    :done => {
      @is_confirmed = true
      none
    }
    :more([Question { ask: :outright, .. }]) => copy @text
    else => fail :malformed
  }
}
