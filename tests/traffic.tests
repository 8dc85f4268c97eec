// What the receiver counts when a sync goes wrong.

import tinysync { Receiver, Sender, Traffic }
import ../bench/samples
import ./carrier { carry, unmatchable_greeting }
import ./texts { one_byte_short, refrain }

fn exchange(message: [u8], edit sender: Sender, edit receiver: Receiver) -> List<u8> {
  sender.receive(receiver.receive(message)) else panic("the sync ended early")
}

// Runs a sync that can't succeed up to its fourth message, the whole text, and returns that.
fn last_message_after_flip(edit receiver: Receiver) -> List<u8> {
  var sender = Sender.new(refrain)
  var message = unmatchable_greeting(sender)
  for _ in 0..3 { message = exchange(message, edit sender, edit receiver) }
  message
}

test "the message that fails the checksum is counted, and nothing after it is" {
  var receiver = Receiver.new(refrain)
  message = last_message_after_flip(edit receiver)
  expect receiver.receive(message) fails :checksum_mismatch
  expect receiver.text == refrain and receiver.traffic.total() == 27_231

  traffic = Traffic {
    from_sender: 27_226,
    refused: 27_000,
    from_receiver: 5,
    exchanges: 3,
    restarts: 2,
  }

  expect receiver.traffic == traffic
  expect receiver.receive(message) fails :already_over
  expect receiver.traffic == traffic
}

test "only the last of several drafts that fail the checksum is refused" {
  var receiver = Receiver.new([])
  message = last_message_after_flip(edit receiver)
  expect receiver.receive(message) fails :checksum_mismatch
  expect receiver.text.is_empty()
  expect receiver.traffic
    == Traffic { from_sender: 54_160, refused: 27_000, from_receiver: 4, exchanges: 3, restarts: 2 }
}

test "a greeting of an unknown version is counted, and isn't an exchange" {
  var sender = Sender.new(refrain), receiver = Receiver.new(one_byte_short)
  var foreign = sender.first_message()
  foreign[0] = 9
  expect receiver.receive(foreign) fails :unknown_version(9)
  expect receiver.traffic == Traffic { from_sender: 22, refused: 22 }

  message = exchange(sender.first_message(), edit sender, edit receiver)
  _ = receiver.receive(message)
  expect receiver.is_done() and receiver.text == refrain
  expect receiver.traffic
    == Traffic { from_sender: 47, refused: 22, from_receiver: 2, exchanges: 2 }
}

test "a message that's cut short is counted, and one that comes after the end isn't" {
  var sender = Sender.new(refrain), receiver = Receiver.new(one_byte_short)
  message = exchange(sender.first_message(), edit sender, edit receiver)
  expect receiver.receive(message[..message.size - 1]) fails :malformed
  expect receiver.traffic == Traffic { from_sender: 24, refused: 2, from_receiver: 1, exchanges: 1 }

  _ = receiver.receive(message)
  expect receiver.is_done() and receiver.text == refrain
  traffic = Traffic { from_sender: 27, refused: 2, from_receiver: 2, exchanges: 2 }
  expect receiver.traffic == traffic
  expect receiver.receive(message) fails :already_over
  expect receiver.traffic == traffic
}

test "refused bytes use up no allowance" {
  var sender = Sender.new(refrain), receiver = Receiver.new(one_byte_short)
  message = exchange(sender.first_message(), edit sender, edit receiver)
  for _ in 0..100 { expect receiver.receive([0; 1000]) fails :malformed }
  _ = receiver.receive(message)
  expect receiver.is_done() and receiver.text == refrain
  expect receiver.traffic
    == Traffic { from_sender: 100_025, refused: 100_000, from_receiver: 2, exchanges: 2 }
}

test "a flood before every message of a long sync alters no reply" (seed: u32) {
  corrected = samples.transcript(seed, 3000)
  stale = samples.spoiled(corrected, seed, 20, :random_run)
  flood = List.filled(10 * corrected.size, u8(0))
  var sender = Sender.new(corrected, each(1, 2))
  var quiet = Receiver.new(stale), flooded = Receiver.new(stale)
  _ = carry(sender.first_message(), edit sender, message => {
    expect flooded.receive(flood) fails :malformed | :unknown_version(0)
    reply = quiet.receive(message)
    expect flooded.receive(message) == reply
    reply
  })

  expect flooded.is_done() and flooded.text == corrected
}

test "over a sound link, nothing is refused" {
  outcome = tinysync.sync(refrain, one_byte_short)
  expect outcome.text == refrain
  expect outcome.traffic == Traffic { from_sender: 25, refused: 0, from_receiver: 2, exchanges: 2 }
}
