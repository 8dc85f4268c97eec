// Brings a distant copy of a text up to date, with little traffic and no shared history.
//
// A Sender and a Receiver take turns to make messages, which the caller carries between them.

pub module

import ./protocol/receiver
import ./protocol/sender
import ./protocol/traffic
import ./protocol/wire

pub type Sender = sender.Sender
pub type Receiver = receiver.Receiver
pub type Options = receiver.Options
pub type Traffic = traffic.Traffic
pub type Problem = wire.Problem

pub data Outcome { text: List<u8>, traffic: Traffic }

// Runs both ends in one process, and returns the receiver's new text and the traffic it took.
pub fn sync(corrected: [u8], stale: [u8], options: Options = Options {}) -> Outcome fails Problem {
  var near = Sender.new(copy corrected), far = Receiver.new(copy stale, options)
  var message = near.first_message()
  loop { message = near.receive(far.receive(message)) else break }

  Outcome { text: far.text, traffic: far.traffic }
}
