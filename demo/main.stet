// Shows each exchange of a sync, of a built-in sample or of two files. It changes neither file.
//
//   demo [CORRECTED STALE]

import io
import tinysync { Receiver, Sender }

const words = "aġviq aġnaq aŋun akłaq iqaluk nanuq qayaq quyanaq sikł̣aq siḷa tuttu umiaq"

fn main() -> u8 {
  match Env.args() {
    [] => show_sample()
    [corrected, stale] => show(io.read("{corrected}"), io.read("{stale}"))
    else => {
      Log.line("usage: demo [CORRECTED STALE]")
      return 2
    }
  }

  0
}

// A word list with numbered lines. The stale copy lacks a letter, has an extra one, and has g for
// ġ.
fn show_sample() {
  corrected = List.filled_by(100, i => "{i + 1}. {words}\n").join("")
  stale = corrected
    .replace("12. aġviq", "12. aġvq")
    .replace("47. aġviq", "47. aġviiq")
    .replace("83. aġviq", "83. agviq")
  show(copy corrected.bytes, copy stale.bytes)
}

fn show(take corrected: List<u8>, take stale: List<u8>) {
  var sender = Sender.new(corrected), receiver = Receiver.new(stale)

  // In two villages, each message and each reply would cross the link here.
  var message = sender.first_message()
  loop {
    reply = receiver.receive(message)
    Console.print("sent {message.size.with_noun("byte", "bytes")}, and got {reply.size} back")
    message = sender.receive(reply) else break
  }

  traffic = receiver.traffic
  exchanges = traffic.exchanges.with_noun("exchange", "exchanges")
  Console.print("matched {receiver.text.size} bytes with {traffic.total()}, in {exchanges}")
}
