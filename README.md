# tinysync
Brings a distant copy of a transcript up to date over a thin link, with no shared history. The two
ends compare short anchors to divide the text until each piece seems to hold one edit. A
Varshamov-Tenengolts checksum then restores a dropped byte or removes an extra one, without being
told where. Any other difference is narrowed down and sent outright. All of a round's questions go
in one message. Texts are plain bytes, so ġ, ł̣, ñ and ŋ arrive exactly as they were written.

## Using it
Add the package with `stet add DIR village/tinysync`. `sync` runs both ends in one process:

    import village/tinysync

    fn main() {
      corrected = "aġviq aŋun iqaluk siḷa\n".repeat(100)
      stale = corrected[..1150] + corrected[1151..]  // One byte has been dropped.
      outcome = tinysync.sync(corrected, stale)
      Console.print("{outcome.text == corrected.bytes}")  // true
      Console.print("{outcome.traffic.total()} bytes")  // 26 bytes
    }

Over a real link, one village has a `Sender` and the other a `Receiver`. They do no input or output
themselves. You carry their messages, whole, once and in order:

    var sender = tinysync.Sender.new(copy corrected.bytes)
    var receiver = tinysync.Receiver.new(copy stale.bytes)
    var message = sender.first_message()
    loop {
      reply = receiver.receive(message)
      message = sender.receive(reply) else break
    }

    Console.print("{receiver.is_done()} after {receiver.traffic.exchanges}")  // true after 2

| Name | What it is |
|-|-|
| `receiver.text` | The old text until `is_done()`, and then the sender's. A sync goes one way, so edits that only the receiver had are lost. |
| `receiver.traffic` | Bytes `from_sender` and `from_receiver`, their `total()`, `exchanges` (round trips) and `restarts`. |
| `Options { round_trip_cost: 64 }` | The last argument of `sync` or `Receiver.new`. It's what a round trip is worth in bytes, so raise it on a slow link to get fewer exchanges for more traffic. |
| `Problem` | How a call fails. After `:malformed`, `:unknown_version` or `:already_over`, nothing has changed. `:checksum_mismatch` ends the sync, and the receiver keeps its old text. |

Messages aren't encrypted or signed, so use a link whose other end you trust.

The demo prints each exchange for a built-in sample, or for two files that you name, the corrected
one first:

    stet build demo/main.stet -o tmp/demo
    tmp/demo

## What it costs
These are from bench/main.stet, on made-up transcripts. The times are for both ends, on one core.

| Text | Differences | Bytes sent | Exchanges | Time |
|-|-|-:|-:|-:|
| 100 KB | none | 23 | 1 | 0.1 ms |
| 100 KB | 1 dropped or extra byte | 28 | 2 | 0.2 ms |
| 100 KB | 100 dropped or extra bytes | 1,407 | 9 | 0.3 ms |
| 100 KB | 100 changes like g to ġ | 5,734 | 10 | 0.4 ms |
| 100 KB | a new passage of 5 KB | 5,454 | 5 | 0.2 ms |
| 100 KB | an unrelated text | 101,087 | 5 | 0.5 ms |
| 100 MB | 100,000 dropped or extra bytes | 1,901,402 | 15 | 0.4 s |

Changing g to ġ replaces one byte with two, which the checksum can't undo, so it costs more. Nothing
is compressed, and a passage that has moved is sent again.

## What's proved
These are about calls that return. That they do, without a crash, is only tested.
- Whatever messages arrive, the receiver's text changes only to one that has the whole-text checksum
  from the sender's first message, and a failure leaves it as it was. The proof rests on the receiver
  comparing the checksums in every sync. The checksum is the first 16 bytes of the text's SHA-256,
  which is only tested.
- The text that `sync` returns has the corrected text's checksum.
- `sync` finishes identical texts in one exchange.
- The receiver's traffic counts each message that it accepts, and each reply, once.
- The choice for each piece is to send it outright whenever that's cheaper than the estimated cost
  of asking, or the question's answer would be as long as the piece. The estimate, and how those
  choices are put into a round, are only tested.

## What's only tested
- Texts that differ do end up the same, byte for byte.
- One dropped or extra byte is undone wherever it is. That's tried on every short text of three
  letters, at every position of longer ones, and against a plain search.
- A sync with no restart costs at most a quarter more than the text, plus 100 bytes.
- Damaged, repeated or hostile messages crash neither end, and a size that's only announced takes no
  memory.

The message formats are described at the top of wire.stet, questions.stet and answers.stet, in
protocol/.
