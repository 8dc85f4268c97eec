// What happens when the link, or the other end, can't be trusted. These tests meddle with the
// replies as well as the messages, so they carry them by hand.

import tinysync { ExchangeLimit, Options, Receiver, Sender, Traffic, Version, no_limit }
import ../bench/samples
import ../protocol/wire { Greeting }

type Harm = flip(u16) | cut(u8) | append(u8) | replace(List<u8>) | repeat_last

fn harmed(message: [u8], last: [u8], harm: Harm) -> List<u8> {
  var bytes = copy message
  match harm {
    :flip(bit) => if bytes.size > 0 { bytes[bit / 8 % message.size] ^= u8(1) << (bit % 8) }
    :cut(size) => bytes.truncate(size)
    :append(byte) => bytes.push(byte)
    :replace(other) => bytes = other
    :repeat_last => bytes = copy last
  }

  bytes
}

// Syncs two texts that need splits, repairs and outright pieces. Messages in both directions are
// counted together, and the one at `turn` is harmed. Returns the receiver when either end stops.
fn sync_harming(
  version: Version,
  turn: Int,
  harm: Harm,
  limit: ExchangeLimit = no_limit,
) -> Receiver {
  corrected = samples.transcript(3, 600)

  // Version 2 would mend two wrong bytes from a checksum, and send nothing outright.
  wrong = if version == 1 { "??" } else { "??????" }
  stale = concat([corrected[..90], corrected[91..300], wrong, corrected[301..]])
  var sender = Sender.new(corrected, version)
  var receiver = Receiver.new(stale, Options { round_trip_cost: 0, max_exchanges: limit })
  var message = sender.first_message(), reply = List<u8>(), last_message = List<u8>()
  for exchange in 0..100 {
    arrived = if turn == 2 * exchange { harmed(message, last_message, harm) } else { message }
    last_reply = reply
    reply = receiver.receive(arrived) catch _ {
      expect receiver.text == stale or receiver.is_done()
      return receiver
    }

    expect receiver.text == if receiver.is_done() { corrected } else { stale }
    expect exchange + 1 < limit or receiver.is_done()
    returned = if turn == 2 * exchange + 1 { harmed(reply, last_reply, harm) } else { reply }
    last_message = message
    message = (sender.receive(returned) catch _ { return receiver }) else return receiver
  }

  panic("the sync didn't end")
}

type Turn = Int where 0 <= it < 14

test "a harmed message leaves the old text or the right one" (turn: Turn, harm: Harm) {
  _ = sync_harming(each(1, 2), turn, harm)
}

test "a flip of any one bit leaves the old text or the right one" {
  set_time_limit(120s)
  version = each(1, 2)
  exchanges = sync_harming(version, -1, :repeat_last).traffic.exchanges
  var recovered = 0
  for turn in 0..2 * exchanges {
    for bit in 0..8 * 32 {
      receiver = sync_harming(version, turn, :flip(u16(bit)))
      if receiver.is_done() and receiver.traffic.restarts > 0 { recovered += 1 }
    }
  }

  // A flip in a piece that's sent outright can only be caught by the whole-text checksum.
  expect recovered > 0
}

test "a harmed message never takes a sync past its limit" (turn: Turn, harm: Harm) {
  _ = sync_harming(each(1, 2), turn, harm, each(3..=7))
}

test "a flip in the next-to-last exchange of a limit is mended in the last" {
  limit = each(3..=5)
  receiver = sync_harming(each(1, 2), 2 * (limit - 2), :flip(0), limit)
  expect receiver.is_done() and receiver.traffic.exchanges == limit
}

test "after refusing a message, each end still accepts the real one" {
  corrected = samples.transcript(3, 5000)
  stale = samples.spoiled(corrected, 3, 10, :random_run)
  version = each(1, 2)
  var sender = Sender.new(corrected, version), receiver = Receiver.new(stale)
  var message = sender.first_message(), refused = 0
  loop {
    expect receiver.receive(message[..message.size - 1]) fails :malformed
    expect receiver.receive(message + [0]) fails :malformed
    refused += 2 * message.size
    reply = receiver.receive(message)
    expect sender.receive(reply[..reply.size - 1]) fails :malformed
    expect sender.receive(reply + [0]) fails :malformed
    message = sender.receive(reply) else break
  }

  expect receiver.text == corrected
  sound = tinysync.sync(corrected, stale, version: version).traffic
  expect receiver.traffic == Traffic { ..sound, from_sender: sound.from_sender + refused, refused }
}

// A receiver, with a meter on its link.
type Metered { receiver: Receiver, seen: Traffic = Traffic {}, is_over: Bool = false }

// Returns the receiver's reply, or none if it failed.
fn Metered.deliver(edit self, message: [u8]) -> List<u8>? {
  if @is_over {
    expect @receiver.receive(message) fails :already_over
    return none
  }

  @seen.from_sender += message.size
  reply = @receiver.receive(message) catch problem {
    @seen.refused += message.size
    @is_over = problem is :checksum_mismatch
    return none
  }

  @seen.from_receiver += reply.size
  @seen.exchanges += 1
  @is_over = @receiver.is_done()
  reply
}

// Each message is sent until it gets a reply. A wrong checksum makes the sync end in a mismatch.
test "the traffic is what a meter on the link shows, whatever arrives" (harms: List<Harm?>) {
  corrected = samples.transcript(3, 600)
  stale = samples.spoiled(corrected, 3, 3, :random_run)
  var sender = Sender.new(corrected, each(1, 2)), link = Metered { receiver: Receiver.new(stale) }
  var message = sender.first_message(), last_message = List<u8>()
  message[1] ^= each(0, 1)
  for harm in harms + List<Harm?>.filled(20, none) {
    arrived = if harm is some(it) { harmed(message, last_message, it) } else { message }
    reply = link.deliver(arrived)
    expect Traffic { ..link.receiver.traffic, restarts: 0 } == link.seen
    if reply is some(bytes) and (sender.receive(bytes) catch _ { none }) is some(next) {
      last_message = replace(edit message, next)
    }
  }
}

test "no room is taken for a size that's only announced" {
  var receiver = Receiver.new(samples.transcript(3, each(0, 5000)))
  _ = receiver.receive(Greeting { ..Greeting.of("", each(1, 2)), size: 1 << 48 }.encode())
  expect receiver.receive("short") fails :malformed
}

// The search for anchors once reached as far as the announced size suggested, past the stale text.
// That took this test far past its time limit.
test "no time is taken for a size that's only announced" {
  // These are the sizes of the answers to four splits, each finer than the last.
  (version, sizes) = each((1, [129, 393, 1183, 3555]), (2, [131, 411, 1271, 3869]))
  for seed in 0..50 {
    var receiver = Receiver.new(samples.transcript(seed, 5000))
    _ = receiver.receive(Greeting { ..Greeting.of("", version), size: 1 << 48 }.encode())
    for size in sizes { expect receiver.receive(List.filled(size, u8(0))) succeeds }
  }
}

test "a sender allows only two restarts" {
  var sender = Sender.new(copy "aġviq".bytes, each(1, 2))
  restart: [u8; 1] = [0b100_10]
  for _ in 0..2 { expect sender.receive(restart) == copy "aġviq".bytes }
  expect sender.receive(restart) fails :malformed
}
