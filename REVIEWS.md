# Reviews

## 2027-01-08, at 685ddfb
One bug, in what version 2 costs. I saw no wrong text adopted, no panic and no limit passed.

Below, *n lines* are "1. aġviq aŋun iqaluk siḷa" up to "n. aġviq aŋun iqaluk siḷa", each with its
newline. T is 1,000 lines, and G is T with g for ġ in every 50th. `samples` is bench/samples.stet.

### Bug: version 2 breaks its limits on price when corrections are spread evenly
**Input.** The sender has 3,200 lines (104,493 bytes). The receiver has "aġvq" for "aġviq" in every
25th line, which is 128 dropped bytes. The options are the default.

**Right answer.** Version 1 takes 1,036 bytes and 5 exchanges, a price of 1,356, so version 2's price
should be at most 1,808. NOTES.md allows a third more for 100 dropped or extra bytes in 100 KB, and
for texts of "about those sizes or more". README.md says about a fifth more, and 40% at worst.

**What it did.** Version 2 took 5,681 bytes and 7 exchanges, a price of 6,129, or 4.5 times version
1's. The text arrived right.

It happens in texts that aren't a refrain too. This is version 2's price as a share of version 1's,
each added up over `samples.transcript(seed, size)` for seeds 0 to 19. Bold is over the limit.

| The receiver's text | Limit | 100,000 bytes | 128,000 | 1,000,000 | 8,000,000 |
|-|-:|-:|-:|-:|-:|
| lacks the bytes at offsets 500, 1,500 and so on | 133% | **138%** | **492%** | 124% | 114% |
| has an extra a before each of those bytes | 133% | 133% | **412%** | **412%** | **438%** |
| has k for the first q from each of those offsets | 55% | 27% | **61%** | 50% | 49% |
| lacks an a at a random place in each 1,000 bytes | 133% | **134%** | **358%** | **173%** | **152%** |
| lacks as many, at random places in the whole text | 133% | 123% | 124% | 123% | 122% |

The first row is over its limit at 21 of the 26 sizes from 100,000 to 200,000, in steps of 4,000.

### For the owner to decide
These come from gaps that README.md, NOTES.md or a claim leaves open, so I don't count them as bugs.
1. **Under a limit, a sound link can carry the text twice.** The sender has
   `samples.transcript(2, 10_000_000)`, and the receiver `samples.misspelled(text, 2, 10_000, :mixed)`.
   In version 1 at a cost of 20,000, that takes 616,211 bytes with no limit. It restarts, and takes
   14,691,805 under a limit of 6 and 19,978,578 under 4. Ten of seeds 0 to 19 did so, and none in
   version 2. Each restart has its own allowance, but rule 5 says that a sync never costs much more
   than the text, and README.md advises a higher cost with a tight limit, which makes this likelier.
2. **Under a limit of 4, a higher cost doesn't help if the two sizes are close.** The sender has T,
   and the receiver has "aġvik" in every 50th line. At a cost of 1,000, version 2 sends the whole text
   (31,932 bytes) where version 1 takes 7,585. With just "tuttu" for "iqaluk" in line 500, both
   versions send it whole, though a limit of 5 takes 830 bytes at most. NOTES.md names this, but
   README.md's advice doesn't, and k for q is one of the commonest corrections.
3. **A first message left over from an earlier sync ends the new one with no warning.** A receiver
   that holds G gets an old sender's first message for G, and its reply goes to a new sender of T.
   That sender returns none and the receiver is done, though the texts differ. The real first
   message then only gets `:already_over`. NOTES.md says that such delivery may make a sync fail, but
   here both ends report success.
4. **Only the receiver limits traffic.** A sender that was given one request for a repair 100,000
   times answered each time. A faulty or hostile peer can keep it sending until its caller stops it.

### What I tried
All of it ran from callers outside the project, which added the package with `stet add`.
- 360,000 syncs of up to about 128 KB, in both versions, at costs from 0 to 2^32 - 1, with no limit
  and limits of 3 to 13. The texts were stories, refrains, random bytes, one repeated byte and
  nothing. Each text arrived right, within its limit and allowance, with the traffic that a meter
  showed. A limit with two exchanges to spare changed no message.
- CR LF line ends, decomposed letters, a byte order mark, a text doubled or inside another, and
  moved, shuffled, added and dropped lines, at 100 KB and 10 MB.
- Texts of 100 MB that were reversed, one letter repeated, or had g for every ġ. The slowest took 6 s.
- 300,000 syncs under limits, with flipped, cut, repeated and reflected messages and flipped replies.
  The receiver always kept its old text or ended with the right one.
- 3,000 pairs of texts in each direction with the builds from before version 2 and before limits.
- How often syncs restart, for seven kinds of correction, and the demo on an empty file, a missing
  one and a pipe.
