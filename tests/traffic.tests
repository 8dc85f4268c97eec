// What the receiver counts when a sync goes wrong.

import tinysync { Receiver, Sender }

const transcript = "aġviq aŋun iqaluk siḷa\n".repeat(1000).into_bytes()

// Flips a bit of the greeting's checksum, so that no draft can match it. Runs the first three
// exchanges, and returns the fourth message, which is the whole text.
fn last_message_after_flip(edit receiver: Receiver) -> List<u8> {
  var sender = Sender.new(transcript)
  var message = sender.first_message()
  message[1] ^= 1
  for _ in 0..3 {
    message = sender.receive(receiver.receive(message)) else panic("the sync ended early")
  }

  message
}

test "the message that fails the checksum is counted, and nothing after it is" {
  var receiver = Receiver.new(transcript)
  message = last_message_after_flip(edit receiver)
  expect receiver.receive(message) fails :checksum_mismatch
  expect receiver.text == transcript and receiver.traffic.total() == 27_231

  traffic = receiver.traffic
  expect receiver.receive(message) fails :already_over
  expect receiver.traffic == traffic
}
