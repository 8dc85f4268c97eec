// The end whose text is out of date. This is the only module that can replace that text.

import ./questions { Question, Reply }
import ./span { Span }
import ./traffic { Traffic }
import ./wire { Greeting, Problem, checksum_of }

type Stage = waiting | mending(Greeting) | done | failed

pub type Receiver {
  // The text that the receiver began with, until it's done, and then the sender's.
  pub readonly text: List<u8>,
  pub readonly traffic: Traffic = Traffic {},
  stage: Stage = :waiting,
}

pub fn Receiver.new(take text: List<u8>) -> Receiver { Receiver { text } }

// Whether the text is known to match the sender's.
pub fn Receiver.is_done(self) -> Bool { @stage is :done }

// Returns the reply to send back, which has to be sent even when the receiver is done. After
// :checksum_mismatch the sync is over. Any other failure changes nothing.
pub fn Receiver.receive(edit self, message: [u8]) -> List<u8> fails Problem {
  reply = match @stage {
    :waiting => @greet(message)
    :mending(greeting) => @adopt(message, greeting)
    :done | :failed => fail :already_over
  }

  @traffic.from_sender += message.size
  @traffic.from_receiver += reply.size
  @traffic.exchanges += 1
  reply
}

fn Receiver.greet(edit self, message: [u8]) -> List<u8> fails Problem {
  greeting = Greeting.decode(message)
  if checksum_of(@text) == greeting.checksum {
    @stage = :done
    return Reply.done.encode([])
  }

  @stage = :mending(greeting)
  whole = Span.whole(greeting.size)
  Reply.more([Question { span: whole, ask: :outright }]).encode([whole])
}

fn Receiver.adopt(edit self, draft: [u8], greeting: Greeting) -> List<u8> fails Problem {
  if draft.size != greeting.size { fail :malformed }
  if checksum_of(draft) != greeting.checksum {
    @stage = :failed
    fail :checksum_mismatch
  }

  @text = copy draft
  @stage = :done
  Reply.done.encode([])
}
