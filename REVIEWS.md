# Reviews

## 2027-01-08, at 685ddfb
One bug, in what version 2 costs. I saw no wrong text adopted, no panic and no limit passed.

Below, *n lines* are "1. aġviq aŋun iqaluk siḷa" up to "n. aġviq aŋun iqaluk siḷa", each with its
newline. T is 1,000 lines, and G is T with g for ġ in every 50th. `samples` is bench/samples.stet.

### Bug: version 2 breaks its limits on price when corrections are spread evenly
**Input.** The sender has 3,200 lines (104,493 bytes). The receiver has "aġvq" for "aġviq" in every
25th line, which is 128 dropped bytes. The options are the default.

**Right answer.** Version 1 takes 1,036 bytes and 5 exchanges, a price of 1,356, so version 2's price
should be at most 1,808. NOTES.md allows a third more for 100 dropped or extra bytes in 100 KB, and
for texts of "about those sizes or more". README.md says about a fifth more, and 40% at worst.

**What it did.** Version 2 took 5,681 bytes and 7 exchanges, a price of 6,129, or 4.5 times version
1's. The text arrived right.

It happens in texts that aren't a refrain too. This is version 2's price as a share of version 1's,
each added up over `samples.transcript(seed, size)` for seeds 0 to 19. Bold is over the limit.

| The receiver's text | Limit | 100,000 bytes | 128,000 | 1,000,000 | 8,000,000 |
|-|-:|-:|-:|-:|-:|
| lacks the bytes at offsets 500, 1,500 and so on | 133% | **138%** | **492%** | 124% | 114% |
| has an extra a before each of those bytes | 133% | 133% | **412%** | **412%** | **438%** |
| has k for the first q from each of those offsets | 55% | 27% | **61%** | 50% | 49% |
| lacks an a at a random place in each 1,000 bytes | 133% | **134%** | **358%** | **173%** | **152%** |
| lacks as many, at random places in the whole text | 133% | 123% | 124% | 123% | 122% |

The first row is over its limit at 21 of the 26 sizes from 100,000 to 200,000, in steps of 4,000.

### For the owner to decide
These come from gaps that README.md, NOTES.md or a claim leaves open, so I don't count them as bugs.
1. **Under a limit, a sound link can carry the text twice.** The sender has
   `samples.transcript(2, 10_000_000)`, and the receiver `samples.misspelled(text, 2, 10_000, :mixed)`.
   In version 1 at a cost of 20,000, that takes 616,211 bytes with no limit. It restarts, and takes
   14,691,805 under a limit of 6 and 19,978,578 under 4. Ten of seeds 0 to 19 did so, and none in
   version 2. Each restart has its own allowance, but rule 5 says that a sync never costs much more
   than the text, and README.md advises a higher cost with a tight limit, which makes this likelier.
2. **Under a limit of 4, a higher cost doesn't help if the two sizes are close.** The sender has T,
   and the receiver has "aġvik" in every 50th line. At a cost of 1,000, version 2 sends the whole text
   (31,932 bytes) where version 1 takes 7,585. With just "tuttu" for "iqaluk" in line 500, both
   versions send it whole, though a limit of 5 takes 830 bytes at most. NOTES.md names this, but
   README.md's advice doesn't, and k for q is one of the commonest corrections.
3. **A first message left over from an earlier sync ends the new one with no warning.** A receiver
   that holds G gets an old sender's first message for G, and its reply goes to a new sender of T.
   That sender returns none and the receiver is done, though the texts differ. The real first
   message then only gets `:already_over`. NOTES.md says that such delivery may make a sync fail, but
   here both ends report success.
4. **Only the receiver limits traffic.** A sender that was given one request for a repair 100,000
   times answered each time. A faulty or hostile peer can keep it sending until its caller stops it.

### What I tried
All of it ran from callers outside the project, which added the package with `stet add`.
- 360,000 syncs of up to about 128 KB, in both versions, at costs from 0 to 2^32 - 1, with no limit
  and limits of 3 to 13. The texts were stories, refrains, random bytes, one repeated byte and
  nothing. Each text arrived right, within its limit and allowance, with the traffic that a meter
  showed. A limit with two exchanges to spare changed no message.
- CR LF line ends, decomposed letters, a byte order mark, a text doubled or inside another, and
  moved, shuffled, added and dropped lines, at 100 KB and 10 MB.
- Texts of 100 MB that were reversed, one letter repeated, or had g for every ġ. The slowest took 6 s.
- 300,000 syncs under limits, with flipped, cut, repeated and reflected messages and flipped replies.
  The receiver always kept its old text or ended with the right one.
- 3,000 pairs of texts in each direction with the builds from before version 2 and before limits.
- How often syncs restart, for seven kinds of correction, and the demo on an empty file, a missing
  one and a pipe.

## 2027-01-08, at ed68abe
A second look at the same code, where the review above didn't go. One more bug, also in cost. I saw
no wrong text adopted and no panic. T, G and `samples` are as above.

### Bug: if a story is in the text twice, two small changes can cost the whole text
**Input.** A is `samples.transcript(0, 50_000)`. The receiver has A twice over. The sender has the
same, with a title before it, `transcript(2, 100)`, and a note after it, `transcript(3, 100)`. The
options are the default.

**Right answer.** About 500 bytes. The title alone takes 326, and the note alone 323. Together they
take 506 if both ends have `transcript(1, 50_000)` for the second A. README.md says that such a
difference is "narrowed down", and that texts with several differences are cheap to sync. It calls
that only tested, but the exceptions that it gives are a passage that has moved, and many slips in a
text that's mostly one refrain. This is neither.

**What it did.** Version 1 took 101,287 bytes and version 2 took 101,393, for a text of 100,200. The
text arrived right.

This is how many of 100 syncs cost more than the whole text, in version 1. Version 2 is much the
same. A has the seeds 0 to 99, and the title and the note have 500 bytes each, and A's seed plus 200
and 300. With another story for the second A, no sync took over 1,800 bytes.

| The receiver has | The sender has | A of 5 KB | 50 KB | 500 KB |
|-|-|-:|-:|-:|
| A, A | title, A, A, note | 52 | 59 | 11 |
| A, A, as if pasted twice by mistake | title, A, note | 50 | 66 | 22 |
| title, A, A, note | A, A, so nothing is new | 53 | 67 | 13 |

### For the owner to decide
1. **Transcripts kept in XML can cost a hundred times as much.** The receiver has
   `samples.transcript(74, 100_000)`, and the sender lacks each line whose number N, from 1, has
   N % 50 < 5. That takes 1,859 bytes. With each line wrapped at both ends as below, in the style of
   ELAN, it takes 250,842 for a text of 314,802, though nothing is new. That's the worst of seeds 0
   to 99, and the median is 12,558, against 1,753 unwrapped. README.md's warning about refrains may
   cover this, but a reader wouldn't think of markup.
   ```
           <ANNOTATION>
               <ALIGNABLE_ANNOTATION ANNOTATION_ID="aN">
                   <ANNOTATION_VALUE>the line</ANNOTATION_VALUE>
               </ALIGNABLE_ANNOTATION>
           </ANNOTATION>
   ```
2. **After `:malformed`, a sync can't always go on, and the caller can't tell.** The sender has T,
   and the receiver G, with a limit of 6. The first reply, [197, 3], arrives as [197, 2], and the
   sender accepts it. The receiver refused the answer all 1,000 times that I gave it, and stayed at
   one exchange. The sender refused the real reply too. NOTES.md lets such a sync fail, but neither
   end says that it has, so a caller that retries on `:malformed` never stops. Of 9,144 replies with
   one bit flipped, the sender accepted 1,699, and each of those led to a later refusal.
3. **A limit that's too low can become no limit.** `Options { max_exchanges: ExchangeLimit.of(2) }`
   compiles with no warning, and T and G then take 8 exchanges. README.md says to refuse none, but
   this is the shortest way to use the call that it recommends.

### What I tried
All of it ran from callers outside the project, apart from the demo and the benchmark.
- Wrong letters, and lines added and dropped, in plain, timed, SRT, XML, TextGrid, JSON, padded and
  UTF-16 transcripts. 22,000 pairs of texts with passages moved, copied, cut or added.
- Version 2's limits on price, with corrections at random places, at 49 sizes from 30 KB to 6 MB.
  They held at the sizes that they're given for.
- Changes of spelling throughout a text, such as ng for ŋ, at 100 KB and 1 MB. At the default cost,
  under 3% of each kind restarted, and at 20,000 at most 1% did in version 2.
- 196,875 syncs with a slip of each size at each place of short texts, in version 2 under a limit
  of 3. None took more than two exchanges or 48 bytes.
- Each bit of each message and reply of 60 syncs, flipped in turn. None ended in a false success.
- Texts of 2.2 GB and 4.4 GB, which took about a minute at most. Both ends together needed 3 to 4
  times the text in memory, and up to 8 times for 100 MB with millions of slips.
- Replies that ask for the finest split, which took a sender to 8 times its text, and a first message
  that announces 2^48 bytes, after which the receiver accepted only 16 KB of made-up answers.
- README.md's tables of bytes and exchanges against the benchmark, which agree, and the demo on a
  link, a folder and a name that isn't UTF-8.
