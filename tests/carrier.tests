// Carries a sync's messages from end to end, for the tests that need to see or meddle with them.

import tinysync { Problem, Receiver, Sender }

pub data Exchange { message: List<u8>, reply: List<u8> }

// Runs a sync until the sender stops, and returns what was said. `deliver` stands for the receiver.
pub fn carry(
  greeting: [u8],
  edit sender: Sender,
  deliver: fn([u8]) -> List<u8> fails Problem,
) -> List<Exchange> {
  var message = copy greeting, said = List<Exchange>()
  loop {
    reply = deliver(message)
    said.push(Exchange { message, reply })
    message = sender.receive(reply) else return said
  }
}

// Runs a sync that begins with this greeting, in place of the sender's own.
pub fn conversation_from(
  greeting: [u8],
  take sender: Sender,
  edit receiver: Receiver,
) -> List<Exchange> {
  carry(greeting, edit sender, message => receiver.receive(message))
}

pub fn conversation(sender: Sender, edit receiver: Receiver) -> List<Exchange> {
  conversation_from(sender.first_message(), sender, edit receiver)
}

// Returns the sender's greeting with a bit of its checksum flipped, so that no draft can match it.
pub fn unmatchable_greeting(sender: Sender) -> List<u8> {
  var greeting = sender.first_message()
  greeting[1] ^= 1
  greeting
}
