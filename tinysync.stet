// Brings a distant copy of a text up to date, with little traffic and no shared history.
//
// A Sender and a Receiver take turns to make messages, which the caller carries between them.

pub module

import ./protocol/receiver
import ./protocol/sender
import ./protocol/traffic
import ./protocol/wire

pub type Sender = sender.Sender
pub type Receiver = receiver.Receiver
pub type Options = receiver.Options
pub type Traffic = traffic.Traffic
pub type Problem = wire.Problem

pub data Outcome { text: List<u8>, traffic: Traffic }

// Runs both ends in one process, and returns the receiver's new text and the traffic it took.
pub fn sync(corrected: [u8], stale: [u8], options: Options = Options {}) -> Outcome fails Problem {
  claim if succeeds { wire.checksum_of(result.text) == wire.checksum_of(corrected) }
  claim if corrected == stale {
    succeeds and result.text == stale and result.traffic.exchanges == 1
  }

  var near = Sender.new(copy corrected), far = Receiver.new(copy stale, options)
  var reply = far.receive(near.first_message())
  while not far.is_done() {
    invariant far.wanted() == wire.checksum_of(corrected)
    invariant if corrected == stale {
      far.is_done() and far.text == stale and far.traffic.exchanges == 1
    }

    reply = far.receive(near.receive(reply) else panic("the sender finished before the receiver"))
  }

  Outcome { text: far.text, traffic: far.traffic }
}
