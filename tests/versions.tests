// How the two ends come to speak the same version.

import codec
import tinysync { Problem, Receiver, Sender, Traffic }
import ./carrier { conversation, conversation_from, unmatchable_greeting }
import ./texts { one_byte_short, refrain }

test "unasked, both ends speak version 1 as they always have" {
  var receiver = Receiver.new(one_byte_short)
  expect receiver.version is none
  said = conversation(Sender.new(refrain), edit receiver)
  expect said.map(it => (codec.hex(it.message), codec.hex(it.reply)))
    == [("01d55230d7378b0305b3db54bd1e1ae8ced923f8d201", "11"), ("40dc05", "04")]
  expect receiver.text == refrain and receiver.version == 1
  expect receiver.traffic == Traffic { from_sender: 25, from_receiver: 2, exchanges: 2 }
}

test "a receiver speaks the version that it's greeted in" {
  version = each(1, 2)
  sender = Sender.new(refrain, version)
  var receiver = Receiver.new(each(refrain, one_byte_short, []))
  expect sender.first_message()[0] == version
  _ = conversation(sender, edit receiver)
  expect receiver.text == refrain and receiver.version == version
}

test "a first message that's refused sets no version, and a version 1 sender can follow" {
  var receiver = Receiver.new(one_byte_short)
  greeting = Sender.new(refrain, version: 2).first_message()
  expect receiver.receive(concat([[3], greeting[1..]])) fails :unknown_version(3)
  expect receiver.receive(greeting[..5]) fails :malformed
  expect receiver.version is none

  _ = conversation(Sender.new(refrain, version: 1), edit receiver)
  expect receiver.is_done() and receiver.text == refrain and receiver.version == 1
  expect receiver.traffic
    == Traffic { from_sender: 52, refused: 27, from_receiver: 2, exchanges: 2 }
}

test "the version lasts through both restarts, and after a failure" {
  version = each(1, 2)
  sender = Sender.new(refrain, version)
  var receiver = Receiver.new(one_byte_short)
  greeting = unmatchable_greeting(sender)
  expect conversation_from(greeting, sender, edit receiver) fails :checksum_mismatch
  expect receiver.traffic.restarts == 2 and receiver.version == version

  other = Sender.new(refrain, 3 - version).first_message()
  expect receiver.receive(other) fails :already_over
  expect receiver.version == version
}

test "the refusal of a version names both that are known" {
  expect "{Problem.unknown_version(3)}" == "the sender speaks version 3, and this end 1 and 2"
}

test "only a version 2 sender answers questions about slips" {
  // These ask about a slip, ask thoroughly, and do each of those in a restart.
  reply = each<List<u8>>([0b100000_1], [0b1000000_1], [0b100000_10], [0b000000_10, 0b1])
  var old_sender = Sender.new(refrain), new_sender = Sender.new(refrain, version: 2)
  for _ in 0..3 { expect old_sender.receive(reply) fails :malformed }
  expect new_sender.receive(reply) is not none

  // The refusals have used up no restart.
  expect old_sender.receive([0b100_10]) == refrain
}
