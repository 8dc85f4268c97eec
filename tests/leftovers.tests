// Syncs over a link that still holds messages from an earlier sync.

import tinysync { Receiver, Sender }
import ./carrier { conversation }
import ./texts { numbered, twenty_slips }

// The packets that are on their way to one end. From here to the tests is README.md's caller.
type Link { packets: Deque<List<u8>> = Deque() }
type LinkDown {}

fn Link.send(edit self, number: u32, message: [u8]) {
  @packets.push_back(concat([number.le_bytes(), message]))
}

// Returns the next message of this sync, and drops what carries another number.
fn Link.next(edit self, number: u32) -> List<u8> {
  loop {
    packet = @packets.pop_front() else fail LinkDown {}
    if packet.strip_prefix(number.le_bytes()) is some(message) { return copy message }
  }
}

fn run(number: u32, edit sender: Sender, edit receiver: Receiver, edit out: Link, edit back: Link) {
  out.send(number, sender.first_message())
  loop {
    back.send(number, receiver.receive(out.next(number)))
    message = sender.receive(back.next(number)) else break
    out.send(number, message)
  }
}

test "an earlier sync's first message is dropped, and the receiver gets the new text" {
  version = each(1, 2)
  var out = Link {}, back = Link {}
  out.send(1, Sender.new(copy twenty_slips.bytes, version).first_message())
  var sender = Sender.new(copy numbered.bytes, version)
  var receiver = Receiver.new(copy twenty_slips.bytes)
  run(2, edit sender, edit receiver, edit out, edit back)
  expect receiver.is_done() and receiver.text == numbered.bytes
}

test "a leftover with this sync's number makes both ends report success wrongly" {
  version = each(1, 2)
  var out = Link {}, back = Link {}
  out.send(1, Sender.new(copy twenty_slips.bytes, version).first_message())
  var sender = Sender.new(copy numbered.bytes, version)
  var receiver = Receiver.new(copy twenty_slips.bytes)
  run(1, edit sender, edit receiver, edit out, edit back)
  expect receiver.is_done() and receiver.text == twenty_slips.bytes
}

test "whatever an earlier sync left on the link, the new one goes as if it hadn't" {
  editions = [numbered, twenty_slips, twenty_slips[1..]].map(text => copy text.bytes)
  var earlier_receiver = Receiver.new(each(editions))
  earlier = conversation(Sender.new(each(editions), each(1, 2)), edit earlier_receiver)
  var out = Link {}, back = Link {}
  for exchange in earlier.last_items(each(0, 1, earlier.size)) { out.send(1, exchange.message) }
  for exchange in earlier.last_items(each(0, 1, earlier.size)) { back.send(1, exchange.reply) }

  version = each(1, 2)
  var sender = Sender.new(copy numbered.bytes, version)
  var receiver = Receiver.new(copy twenty_slips.bytes)
  run(2, edit sender, edit receiver, edit out, edit back)
  expect receiver.is_done() and receiver.text == numbered.bytes
  expect receiver.traffic == tinysync.sync(numbered, twenty_slips, version: version).traffic
}
