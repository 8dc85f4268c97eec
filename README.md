# tinysync
Brings a distant copy of a transcript up to date over a thin link, with no shared history. The two
ends compare short anchors to divide the text until each piece seems to hold one edit. A
Varshamov-Tenengolts checksum then restores a dropped byte or removes an extra one, without being
told where. Any other difference is narrowed down and sent outright. All of a round's questions go
in one message. Texts are plain bytes, so ġ, ł̣, ñ and ŋ arrive exactly as they were written.

## Using it
Add the package with `stet add DIR village/tinysync`. `sync` runs both ends in one process:

    import village/tinysync

    fn main() {
      corrected = "aġviq aŋun iqaluk siḷa\n".repeat(100)
      stale = corrected[..1150] + corrected[1151..]  // One byte has been dropped.
      outcome = tinysync.sync(corrected, stale)
      Console.print("{outcome.text == corrected.bytes}")  // true
      Console.print("{outcome.traffic.total()} bytes")  // 26 bytes
    }

Over a real link, one village has a `Sender` and the other a `Receiver`. They do no input or output
themselves. You carry their messages, whole, once and in order, even one that's empty:

    var sender = tinysync.Sender.new(copy corrected.bytes)
    var receiver = tinysync.Receiver.new(copy stale.bytes)
    var message = sender.first_message()
    loop {
      reply = receiver.receive(message)
      message = sender.receive(reply) else break
    }

    Console.print("{receiver.is_done()} after {receiver.traffic.exchanges}")  // true after 2

| Name | What it is |
|-|-|
| `receiver.text` | The old text until `is_done()`, and then the sender's. A sync goes one way, so edits that only the receiver had are lost. |
| `receiver.traffic` | Bytes `from_sender` and `from_receiver`, their `total()`, `exchanges` (round trips) and `restarts`. `refused` is how many of the bytes in `from_sender` were in messages that the receiver failed on. |
| `Options { round_trip_cost: 64 }` | The last argument of `sync` or `Receiver.new`. It's what a round trip is worth in bytes, so raise it on a slow link to get fewer exchanges for more traffic. That makes restarts likelier on large texts: at 20,000, about 9% of syncs of 1 MB restart, and 35% of 10 MB (see "What it costs"). |
| `Problem` | How a call fails. After `:malformed` or `:unknown_version`, only the receiver's traffic has changed, and the sync can go on. `:checksum_mismatch` ends the sync, and the receiver keeps its old text. `:already_over` changes nothing. `sync` never fails. |

The traffic counts every message that the receiver is given until the sync is done or has failed, and
is then final. A message that fails with `:malformed`, `:unknown_version` or `:checksum_mismatch` is
refused. It gets no reply, so it isn't an exchange. `refused` stops at 2^55 bytes (32 PiB), and refused
bytes beyond that are left out of `from_sender` too.

Messages aren't encrypted or signed, so use a link whose other end you trust.

The demo prints each exchange for a built-in sample, or for two files that you name, the corrected
one first:

    stet build demo/main.stet -o tmp/demo
    tmp/demo

## What it costs
These are from bench/main.stet, on made-up transcripts. The times are for both ends, on one core.

| Text | Differences | Bytes sent | Exchanges | Time |
|-|-|-:|-:|-:|
| 100 KB | none | 23 | 1 | 0.1 ms |
| 100 KB | 1 dropped or extra byte | 28 | 2 | 0.2 ms |
| 100 KB | 100 dropped or extra bytes | 1,400 | 8 | 0.3 ms |
| 100 KB | 100 changes like g to ġ | 5,734 | 10 | 0.4 ms |
| 100 KB | a new passage of 5 KB | 5,454 | 5 | 0.2 ms |
| 100 KB | an unrelated text | 101,087 | 5 | 0.5 ms |
| 100 MB | 100,000 dropped or extra bytes | 1,901,417 | 14 | 0.4 s |

Changing g to ġ replaces one byte with two, which the checksum can't undo, so it costs more. Nothing
is compressed, and a passage that has moved is sent again. Anchors are hard to place in a text that's
mostly one refrain, so many slips in one can cost several times as much, up to the whole text.

Raising `round_trip_cost` makes it likelier that a draft fails the whole-text checksum, and the sync
restarts. The text still arrives right, and at a cost of 20,000 it takes about two more exchanges.
This is how many syncs restarted, with a slip for every 1,000 bytes:

| Text | Syncs at each cost | Cost 64 | Cost 2,000 | Cost 20,000 |
|-|-:|-:|-:|-:|
| 1 MB | 1,000 | 1% | 8% | 9% |
| 10 MB | 400 | 2% | 14% | 35% |

## What's proved
The proofs rely on the claims of Stet's std, cursor and xxh packages, and on there being enough
memory.

Over a sound link, as in `sync`, for any two texts and any options:
- The sync finishes and doesn't fail, and `refused` is 0. The receiver then has a text with the size
  and the whole-text checksum of the sender's.
- Identical texts finish in one exchange.
- One dropped or extra byte is mended exactly, in two exchanges, wherever it is. That's for a text of
  at least 42 bytes, or in general `round_trip_cost / 2 + 10`. The Varshamov-Tenengolts repair itself
  is proved for any text that isn't empty.
- There are at most two restarts, and the traffic is at most a quarter more than the text, plus 100
  bytes, for each attempt.

Whatever messages arrive, however damaged or hostile:
- Neither end crashes, and `receive` always returns.
- The receiver's text changes only to one that has the checksum from the sender's first message. This
  rule is checked on every sync, and the proof is that nothing gets around that check.
- The receiver's traffic counts each message and each reply once, up to the ceiling on refused bytes.
  Once the sync is over, nothing changes.
- A message that the receiver refuses adds its size to `from_sender` and `refused`, and changes
  nothing else, except that `:checksum_mismatch` ends the sync. A reply that the sender refuses
  changes nothing.
- After `:malformed` or `:unknown_version`, the receiver gives every later message the reply or the
  failure that it would have, and ends with the same text.
- The traffic that wasn't refused stays within the limit above, for the size that was announced.
- The receiver's new text, and its draft of it, are never longer than its old text plus the bytes that
  it has accepted. No answer from the sender is more than twice as long as its text.
- A round's plan asks for a piece outright whenever that's cheaper than the estimated cost of a
  question, or the question's answer would be as long as the piece.
- Pieces are divided only if sending them would cost at least as much as their questions, their
  answers and `round_trip_cost` together. Weighing repairs against a round trip is only tested.
- A restart's checks are wider than the first attempt's, short of 2^36 questions in one round.

The checksum is the first 16 bytes of the text's SHA-256. Apart from identical texts and one-byte
repairs, getting the sender's text *byte for byte* rests on no other text having the same checksum,
which can't be proved.

## What's only tested
- Texts with several differences are cheap to sync, and at the default `round_trip_cost` they seldom
  need a restart. That depends on the anchors and checks finding what the texts share, and on the
  estimates of cost. The proofs would allow such a text to be sent whole.
- A restart's checks are different hashes from the ones that were fooled.
- The bytes of version 1 don't change from build to build. tests/version_1.tests has recordings.
- A size that's only announced takes no memory and no time. Nothing proves a limit on the time that a
  message takes, or on the working memory beyond the texts above.
- The SHA-256 that std gives is the standard one, by one known value.

The message formats are described at the top of wire.stet, questions.stet and answers.stet, in
protocol/.
