# tinysync
tinysync is a Stet package that brings a distant copy of a transcript up to date over a thin link.
One village has a corrected text, and another has an older copy. The two ends find the differences
and mend them, usually for a small part of what sending the text would cost. They need no shared
history. It works best on many small spelling corrections. Texts are plain bytes, so ġ, ł̣, ñ and ŋ
arrive exactly as they were written.

## Syncing two copies
The village with the corrected text makes a `Sender`, and the other makes a `Receiver`. They do no
input or output themselves, so your program carries their messages. Add the package to your project
with `stet add DIR village/tinysync`, where DIR is this folder. This is a whole program:

```stet
import village/tinysync { Receiver, Sender }

fn main() {
  corrected = "aġviq aŋun iqaluk siḷa\n".repeat(100)
  stale = corrected[..1150] + corrected[1151..]  // One byte has been dropped.

  var sender = Sender.new(copy corrected.bytes)
  var receiver = Receiver.new(copy stale.bytes)

  // Between two villages, each message and each reply would cross the link here.
  var message = sender.first_message()
  loop {
    reply = receiver.receive(message)
    message = sender.receive(reply) else break  // It's none once the texts match.
  }

  traffic = receiver.traffic
  Console.print("done: {receiver.is_done()}, same text: {receiver.text == corrected.bytes}")
  Console.print("{traffic.total()} bytes in {traffic.exchanges} exchanges")
}
```

It mends a text of 2,700 bytes, and prints:

```text
done: true, same text: true
26 bytes in 2 exchanges
```

An *exchange* is one message from the sender and the receiver's reply, so it's one round trip. The
receiver tells you how the sync went:
- `receiver.text` is the old text until `is_done()` is true, and then it's the sender's. A sync goes
  one way, so edits that only the receiver had are lost.
- `receiver.traffic` has the bytes `from_sender` and `from_receiver`, their `total()`, and the
  numbers of `exchanges` and `restarts`. It counts every message that the receiver is given until
  the sync is done or has failed, and is then final.
- `receiver.version` is the version of the first message that it accepted, or none before that. It
  stays the same through restarts, and once the sync is over.

There are two versions of the messages. Version 1, the default, mends a dropped or extra byte from a
checksum, without being told where it is. Version 2 does the same for any *slip*, which is a run of
up to four bytes in place of another, such as g for ġ or a missing ŋ (see "Choosing a version").

`Receiver.new` can take `Options` after the text. Their `round_trip_cost` says how many bytes a
round trip is worth to you, and `max_exchanges` sets a limit on exchanges (see "Saving round
trips").

If both texts are in one process, `tinysync.sync(corrected, stale)` runs both ends for you, and
returns the new `text` and the `traffic`. It never fails.

The demo prints each exchange for a built-in sample, or for two files that you name, the corrected
one first:

    stet build demo/main.stet -o tmp/demo
    tmp/demo

## Over a real link
Carry each message and each reply whole, once and in order, even one that's empty. Keep out any from
an earlier sync, since **a leftover can fake a success** (see "Numbering each sync"). Messages
aren't encrypted or signed, so use a link whose other end you trust. A `Sender` or a `Receiver`
serves one sync, so make new ones to try again after a broken link.

Either end's `receive` can fail with a `Problem`:
- After `:malformed` or `:unknown_version`, only the receiver's traffic has changed, and the sync
  goes on if the real message follows.
- `:checksum_mismatch` ends the sync, and the receiver keeps its old text.
- `:already_over` means that the sync had ended, and it changes nothing.

A message that the receiver fails on before the sync is over is *refused*. It gets no reply, so it
isn't an exchange, and `traffic.refused` says how many of the bytes in `from_sender` were in such
messages. That count stops at 2^55 bytes (32 PiB), and refused bytes beyond it are left out of
`from_sender` too.

Your program has to decide when to give up:
- **Bound your retries.** A sender may accept a damaged reply, and answer a question that wasn't
  asked. Every answer may then be `:malformed`, however often you deliver it, and so may the real
  reply. Neither end says that the sync is lost.
- **A sender answers for as long as it's asked.** Only the receiver limits traffic, so a faulty or
  hostile one can keep a sender going until you stop it.
- **A receiver that fails has no reply,** so the sender isn't told, and you have to end its wait.

## What's proved
The proofs rely on the claims of Stet's std, cursor and xxh packages, and on there being enough
memory. They cover any two texts, any cost, any limit and either version.

The receiver asks about pieces of the text, or has them sent outright. It builds a draft with the
help of short checks, and then tests it by the *whole-text checksum*, which is the first 16 bytes of
a SHA-256. If the draft fails, the sync *restarts*.

Over a sound link, as in `sync`:
- The sync succeeds, within its limit on exchanges, and `refused` is 0.
- The receiver ends with a text that has the size and the whole-text checksum of the sender's. That
  makes it the same *byte for byte* unless two texts share a checksum, which no proof can rule out.
- Identical texts finish in one exchange.
- If the only difference is one dropped or extra byte, it's mended exactly, in two exchanges,
  wherever it is. The text has to have at least `round_trip_cost / 2 + 10` bytes, which is 42 by
  default.
- In version 2, the same goes for one slip, in a text of at least `round_trip_cost / 2 + 24` bytes,
  which is 56 by default. That supposes that the slip fools neither the whole-text checksum nor the
  *residue*, the 88-bit checksum that finds it.
- Each of those two repairs takes at most 48 bytes in all, for a text of up to 4 GiB.
- The traffic is at most a quarter more than the text, plus 100 bytes. Each restart may cost as much
  again, and there are at most two, so a sync can cost well over the text's size.

Whatever messages arrive, however damaged or hostile:
- Neither end crashes, and `receive` always returns.
- The receiver's text changes only to one that has the checksum from the first message that it
  accepted. This rule is checked on every sync, and the proof is that nothing gets around that
  check.
- The receiver's version is that of the first message it accepts, and never changes. It fails with
  `:unknown_version` exactly when it has none yet, and a message begins with neither 1 nor 2.
- The receiver's traffic counts each message and each reply once, up to the ceiling on refused
  bytes. Once the sync is over, nothing changes.
- A message that the receiver refuses adds its size to `from_sender` and `refused`, and changes
  nothing else, except that `:checksum_mismatch` ends the sync. A reply that the sender refuses
  changes nothing.
- After `:malformed` or `:unknown_version`, the receiver goes on as if that message had never come,
  and ends with the same text.
- The receiver's exchanges never pass its limit, though the sync may fail or stay unfinished.
- A limit changes no reply in a sync that would otherwise succeed two or more exchanges short of it.
- The receiver's traffic, apart from refused bytes, stays within the bound above. That goes by the
  size that the sender announced, which may be false.
- The receiver's new text, and its draft of it, are never longer than its old text plus the bytes
  that it has accepted.
- No answer from the sender is more than twice as long as its text. Nothing limits how many answers
  it gives, and it believes any reply that says that the texts match.
- The receiver asks for a piece outright whenever that's cheaper than its own estimate for a
  question, or the question's answer would be as long as the piece.
- Pieces are divided only if sending them would cost at least as much as their questions, their
  answers and `round_trip_cost` together. Weighing repairs against a round trip is only tested.
- After a restart the short checks have more bits, unless an earlier round had 2^36 questions or
  more.

## What's only tested
- Texts with several differences are cheap to sync, and at the default `round_trip_cost` they seldom
  need a restart. That depends on the anchors and checks finding what the texts share, and on the
  estimates of cost. The proofs would allow such a text to be sent whole.
- What a limit on exchanges costs in bytes, within the proved bound on traffic.
- What repeated stories and markup cost. The tests allow a few syncs in a hundred to be dearer.
- Version 2's prices beside version 1's, and that it seldom restarts at a high `round_trip_cost`.
  slow/even_prices.stet, which is run by hand, tries evenly spread corrections at many sizes.
- A caller that gives a limit under 3 doesn't compile, or panics before its sync begins.
- The program in "Syncing two copies" runs as it's shown.
- The caller in "Numbering each sync" isn't affected by what an earlier sync left on the link.
- A residue is fooled as seldom as chance says. For one slip in 100 MB that's less than once in 500
  million syncs, which is worked out, and only tested on narrower residues.
- Finding a slip takes time in proportion to the text, even if that's one letter repeated.
- A restart's checks are different hashes from the ones that were fooled.
- The bytes of each version don't change from build to build, so that an older build can follow
  version 1. tests/version_1.tests and tests/version_2.tests have recordings.
- A size that's only announced takes no memory and no time. Nothing proves a limit on the time that
  a message takes, or on the working memory beyond the texts above.
- The SHA-256 that std gives is the standard one, by one known value.

## Numbering each sync
**A message that's left over from an earlier sync can make both ends report success though their
texts differ.** Nothing in a message says which sync it's from, so the ends can't detect that. If an
old first message reaches a new receiver that already has that text, the receiver is done, and the
new sender believes its reply. An old reply can stop a new sender in the same way.

To guard against it, give each sync a number, put that before every message in both directions, and
drop whatever carries another. Use a new number for each try, even after a crash or a broken link.
Both ends have to know it beforehand: the receiver's village might choose it, and send it when it
asks for a sync. A receiver mustn't take it from the first message that arrives, which may be the
leftover.

Here a `Link` stands for one direction of yours:

    type Link { packets: Deque<List<u8>> = Deque() }
    type LinkDown {}

    fn Link.send(edit self, number: u32, message: [u8]) {
      @packets.push_back(concat([number.le_bytes(), message]))
    }

    // Returns the next message of this sync, and drops what carries another number.
    fn Link.next(edit self, number: u32) -> List<u8> {
      loop {
        packet = @packets.pop_front() else fail LinkDown {}
        if packet.strip_prefix(number.le_bytes()) is some(message) { return copy message }
      }
    }

    fn run(number: u32, edit sender: Sender, edit receiver: Receiver, edit out: Link, edit back: Link) {
      out.send(number, sender.first_message())
      loop {
        back.send(number, receiver.receive(out.next(number)))
        message = sender.receive(back.next(number)) else break
        out.send(number, message)
      }
    }

The numbers are your own framing, so `traffic` counts neither them nor what you drop.

## How it works
The two ends compare short hashes, called *anchors*, to divide the text until each piece seems to
hold one edit. A Varshamov-Tenengolts checksum then restores a dropped byte or removes an extra one,
and in version 2 a residue undoes any slip. Any other difference is narrowed down and sent outright.
All of a round's questions go in one message.

## Choosing a version
A sender speaks version 1 unless it's asked for version 2, which is cheaper for wrong letters. A
receiver needs no telling.

    outcome = tinysync.sync(corrected, stale, version: 2)
    var sender = tinysync.Sender.new(copy corrected.bytes, version: 2)

A village with the older build can send to you as it always has. When you send, its receiver refuses
version 2 with `:unknown_version`, and can then go on with a version 1 sender. A receiver that fails
has no reply, so over a real link you have to carry that refusal back yourself.

    var sender = tinysync.Sender.new(copy corrected.bytes, version: 2)
    var reply = receiver.receive(sender.first_message()) catch :unknown_version(_) {
      sender = tinysync.Sender.new(copy corrected.bytes, version: 1)
      receiver.receive(sender.first_message())
    }

    while sender.receive(reply) is some(message) { reply = receiver.receive(message) }

That costs one more round trip and about 22 bytes, which the receiver counts as `refused`.

## Saving round trips
`round_trip_cost` is 64 bytes unless you set it. Raise it on a slow link to get fewer exchanges for
more traffic. In version 1 that makes restarts likelier on large texts (see "What it costs").

To be sure of when a sync will end, give the receiver a limit, and pay for it in bytes. That works
in both versions and with any `round_trip_cost`. The sender isn't told, and needn't upgrade.

    options = tinysync.Options { max_exchanges: 6 }
    outcome = tinysync.sync(corrected, stale, options)
    var receiver = tinysync.Receiver.new(copy stale.bytes, options)

There's no limit unless you set one. It's on `traffic.exchanges`, so a refused message uses up none
of it. The least is 3. A lower literal doesn't compile, and a lower variable panics, so pass a
number that someone typed through `tinysync.ExchangeLimit.of(n)` and refuse it if that's none. The
options don't take none, so a caller that skips that step doesn't compile. To say "no limit"
outright, give `tinysync.no_limit`.

    max_exchanges = tinysync.ExchangeLimit.of(typed) else fail LimitTooLow {}
    options = tinysync.Options { max_exchanges }

Once two exchanges are left, the receiver has the pieces that are still open sent outright. The last
exchange is kept for the whole text, in case the draft fails the whole-text checksum, so a hurried
sync usually ends one short of its limit. A sync that would end two or more short isn't changed at
all. If the only difference is one dropped or extra byte, or in version 2 one slip, it's mended from
a checksum under any limit, unless the text is too short for its `round_trip_cost` (see "What's
proved").

These are from bench/main.stet, with changes like g to ġ. Each cell has the bytes sent and the
exchanges.

| Limit | 20 in 32 KB, version 1 | 20 in 32 KB, version 2 | 100 in 100 KB, version 1 | 100 in 100 KB, version 2 |
|-|-:|-:|-:|-:|
| none | 1,453 / 8 | 732 / 4 | 5,808 / 9 | 2,209 / 9 |
| 8 | 1,559 / 7 | 732 / 4 | 7,911 / 7 | 4,077 / 7 |
| 7 | 2,180 / 6 | 732 / 4 | 16,762 / 6 | 12,387 / 6 |
| 6 | 5,644 / 5 | 732 / 4 | 35,356 / 5 | 23,835 / 5 |
| 5 | 26,174 / 4 | 5,591 / 4 | 55,308 / 4 | 55,310 / 4 |
| 4 | 31,991 / 3 | 31,993 / 3 | 100,103 / 3 | 100,105 / 3 |
| 3 | 31,917 / 2 | 31,917 / 2 | 100,024 / 2 | 100,024 / 2 |
| 6, at a cost of 1,000 | 2,656 / 5 | 1,299 / 3 | 13,856 / 5 | 5,743 / 5 |
| 4, at a cost of 1,000 | 7,944 / 3 | 7,988 / 3 | 47,627 / 3 | 47,726 / 3 |

**With a tight limit, raise `round_trip_cost` too,** as in the last two rows. A limit doesn't change
the early questions, but a higher cost divides the text more finely, so less of it is left to send.
A limit can still be dear in two ways:
- **A restart under a limit can carry the text twice.** With one or two exchanges left, it asks for
  the whole text, though much of that may just have been sent outright. One sync of 100 KB with 100
  slips takes 143,832 bytes, under a limit of 4 and at a cost of 1,000. In version 1, a higher cost
  makes such a restart likelier.
- **Under a limit of 4, a text that only seems to be one slip off is sent whole,** and a higher
  `round_trip_cost` doesn't help. It seems so if the two sizes are one byte apart, or in version 2
  from none to four. Trying to mend that one slip takes the exchange that would have divided it.
  With k for q 20 times in the 32 KB text, at a cost of 1,000, version 2 takes 31,932 bytes, and
  7,644 under a limit of 5.

## What it costs
Call a sync's *price* its bytes plus 64 for each exchange. These limits are promised, and tested:

| Differences | Version 2's price is on average at most |
|-|-|
| 100 wrong letters at random places in 100 KB | 55% of version 1's |
| 300 plain letters for special ones, at random places in 30 KB | 75% of version 1's |
| 100 dropped or extra bytes at random places in 100 KB | a third more than version 1's |
| an empty or unrelated text, or a missing passage, in 100 KB | 5% more than version 1's |
| a wrong letter in about every 1,000 bytes, evenly spread through 100 KB | 75% of version 1's |
| a dropped or extra byte in about every 1,000, evenly spread through 100 KB | half more than version 1's |

They hold for texts of about those sizes or more, and shorter ones have none. Three more promises
are tested too:
- A story that's in the text two or three times costs about what different stories do.
- Markup around each line makes deleting lines at most a few times dearer than in plain text.
- At a `round_trip_cost` of 20,000, at most 3% of version 2's syncs of 1 MB restart.

The next figures are measured by bench/main.stet, on made-up transcripts. Each cell has the bytes
sent, the exchanges, and the time for both ends on one core.

| Text | Differences | Version 1 | Version 2 |
|-|-|-:|-:|
| 100 KB | none | 23 / 1 / 0.2 ms | 23 / 1 / 0.2 ms |
| 30 KB | 1 change like g to ġ | 193 / 6 / 0.1 ms | 38 / 2 / 0.4 ms |
| 30 KB | 300 changes like g to ġ | 10,624 / 8 / 0.6 ms | 6,724 / 8 / 0.6 ms |
| 100 KB | 100 changes like g to ġ | 5,808 / 9 / 0.5 ms | 2,209 / 9 / 0.9 ms |
| 100 KB | 100 of k for q, or q for k | 5,424 / 8 / 0.5 ms | 2,216 / 9 / 2.5 ms |
| 100 KB | 100 dropped special letters | 5,622 / 8 / 0.4 ms | 2,135 / 8 / 0.7 ms |
| 100 KB | 100 swapped pairs of bytes | 5,546 / 8 / 0.5 ms | 2,180 / 10 / 2.4 ms |
| 100 KB | 1 dropped or extra byte | 28 / 2 / 0.4 ms | 39 / 2 / 1.2 ms |
| 100 KB | 100 dropped or extra bytes | 1,400 / 8 / 0.4 ms | 1,832 / 9 / 0.9 ms |
| 100 KB | a new passage of 5 KB | 5,454 / 5 / 0.4 ms | 5,463 / 5 / 0.3 ms |
| 100 KB | an unrelated text | 101,087 / 5 / 0.7 ms | 101,209 / 6 / 2.2 ms |
| 128 KB | 128 changes like g to ġ, evenly spread | 10,036 / 8 / 0.7 ms | 6,010 / 6 / 0.7 ms |
| 128 KB | 128 dropped bytes, evenly spread | 986 / 4 / 0.5 ms | 988 / 4 / 0.5 ms |
| a 50 KB story, twice | a new title and note, of 500 bytes each | 1,410 / 5 / 0.4 ms | 1,412 / 5 / 0.4 ms |
| 100 KB | a tenth of the lines deleted | 1,883 / 7 / 0.6 ms | 1,885 / 7 / 0.6 ms |
| the same in ELAN's XML, 350 KB | a tenth of the lines deleted | 1,573 / 6 / 3.3 ms | 1,613 / 6 / 3.1 ms |
| 100 MB | 1 change like g to ġ | 530 / 8 / 0.4 s | 41 / 2 / 1.8 s |
| 100 MB | 100,000 changes like g to ġ | 7,428,407 / 14 / 1.3 s | 2,685,455 / 15 / 1.5 s |
| 100 MB | 100,000 dropped or extra bytes | 1,900,938 / 14 / 0.6 s | 2,034,761 / 16 / 0.9 s |

With a wrong letter for every 1,000 bytes, at random places, version 2's price is on average 41 to
45% of version 1's at 100 KB, and under 40% at 1 MB. A short text saves less, since more of its
price is exchanges: it's 50 to 60% at 30 KB, and 58 to 72% at 10 KB. If the letters are evenly
spread through 100 KB or more, it's up to about 65%.

**Version 1 is the cheaper when every correction is one dropped or extra byte.** Version 2 then
costs on average about a sixth more for 100 of them at random places, and up to 40% more if there
are only a handful. With one in every 1,000 bytes, evenly spread through 100 KB or more, it usually
costs about the same. Version 1 is also a few bytes, and sometimes an exchange, cheaper for new
passages and unrelated texts, and it usually takes less time.

Nothing is compressed, and **these still cost much more than what's new in them:**

| Kind | Example | Bytes in version 1 | Bytes in version 2 |
|-|-|-:|-:|
| A passage that has moved, or gained a copy, is sent again. | 20 KB moved in 100 KB | 20,671 | 20,705 |
| Anchors are hard to place in a passage that's there more than eight times, as a refrain is. Changes at both ends of such a text, or very many slips in it, can cost all of it or a little more. | a 5 KB story 20 times, with the title and note above | 102,087 | 102,193 |
| Where the markup is renumbered, every line has changed. | one line added at the top of the XML above, so that each ID goes up by one | 76,224 | 47,961 |

In version 1, raising `round_trip_cost` makes it likelier that a draft fails the whole-text
checksum, and the sync restarts. The text still arrives right, and at a cost of 20,000 it takes
about two more exchanges. This is how many syncs restarted, with a slip for every 1,000 bytes:

| Version | Text | Syncs at each cost | Cost 64 | Cost 2,000 | Cost 20,000 |
|-|-|-:|-:|-:|-:|
| 1 | 1 MB | 1,000 | 1% | 9% | 9% |
| 1 | 10 MB | 400 | 2% | 12% | 33% |
| 2 | 1 MB | 1,000 | 0.8% | 0.4% | 0.2% |
| 2 | 10 MB | 400 | 1% | 0.5% | 0.3% |

## Where things are
| Path | What it has |
|-|-|
| tinysync.stet | This is all that callers see, with the claims about a whole sync. |
| protocol/ | These are the two ends. The message formats are described at the top of wire.stet, questions.stet and answers.stet, and the residue in slips.stet. A module's own tests are beside it. |
| tests/ | These test whole syncs, a subject to a file, and `stet test` runs them. They share the texts in texts.tests and the loop in carrier.tests. |
| test/ | These are scripts, which `stet test --scripts` builds and runs. They check what a test can't: texts of many megabytes, real time, and callers that mustn't compile. Stet fixes the folder's name. |
| slow/ | This has a script that's too slow for test/, so it's run by hand. |
| bench/ | This has the benchmark. The tests and scripts also use its samples.stet to make texts, and its costs.stet to measure syncs. |
