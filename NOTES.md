# Notes

## Open questions about the spec
None.

## Rules that must always hold
These hold in both versions of the messages, unless they name one, and with any limit on exchanges.
1. My transcript is replaced only by a text whose whole-text checksum matches the sender's. Until
   then, and after any failure, it's just as it was.
2. Over a sound link I end up with the sender's text byte for byte, special letters included.
3. If our texts are already the same, we finish in one exchange.
4. One dropped or extra byte is mended from a checksum, wherever it is, and in version 2 so is a
   changed, dropped or extra letter. Under a limit, that's for a slip that's alone in its text.
5. A piece is sent outright when that costs less than more questions, so a sync never costs much
   more than sending the text would.
6. The traffic that I'm shown is every byte that reached my receiver before the sync was over, and
   every byte that it replied, whether or not the sync worked. The link's own framing isn't counted,
   and README.md gives the ceiling on refused bytes.
7. No message, however damaged, crashes either end or makes it fill its memory.
8. Any two builds that speak the same version can sync with each other, whichever sends. Every
   build speaks version 1, so that includes a village that hasn't upgraded.
9. If the real message follows one that was refused as malformed or of an unknown version, the sync
   goes on exactly as it would have.
10. A sync takes no more exchanges than I allow, and a limit that's too low never becomes no limit.
11. Each limit on price that I'm promised holds for the texts that it names.

## Other rules
- Pieces are compared by short checks, so a sync sometimes builds a draft that fails the whole-text
  checksum. At the default cost that's about one sync in a hundred, or a few for a text of many
  megabytes, and in version 1 it's more at a higher cost. The receiver then restarts from that draft
  with wider checks. If that fails too, it asks for the text outright, and after that it fails with
  `:checksum_mismatch`.
- In version 2, a slip that's alone in a text of up to 100 MB may fool a checksum in fewer than one
  sync in a million. Among scattered slips, up to one in a hundred fools its shorter residue, and is
  narrowed down and sent outright.
- With 100 wrong letters in 100 KB, version 2's price is at most 55% of version 1's, and with 300
  plain letters for special ones in 30 KB at most 75%. With 100 dropped or extra bytes in 100 KB
  it's at most a third more, and for an empty or unrelated text, or a missing passage, at most 5%
  more. These limits are for corrections at random places, in texts of about those sizes or more.
  Shorter ones have none.
- With about one correction in every 1,000 bytes, evenly spread through 100 KB or more, version 2's
  price is on average at most half more than version 1's for dropped or extra bytes, and at most 75%
  of it for wrong letters.
- A story that's in the text two or three times costs about what different stories do.
- Markup around each line makes deleting lines at most a few times dearer than in plain text.
- At a cost of 20,000, at most 3% of version 2's syncs of 1 MB restart.
- Once most of its repairs have been single bytes, a version 2 receiver asks for version 1's shorter
  checksum first. A wrong letter among them is then narrowed down once more before it's mended.
  Until it has seen a wrong letter, it may also do so when many pieces are one byte off, so evenly
  spread changes like g to ġ can take an exchange more than others.
- A version 1 sender refuses version 2's questions as `:malformed`, as the older build does.
- The pieces that need dividing are sent outright once another round would save less than
  `round_trip_cost` on them. Repairs may well finish in the round that asks for them, so when nothing
  is divided they have to save half of it. So a very short text is sent whole, even if it's just one
  byte off.
- An exchange is one message from the sender and the receiver's reply.
- A restart with one or two exchanges of a limit left asks for the whole text at once (rule 2). If
  that fails the checksum in the last one, the sync fails with `:checksum_mismatch`, even if it has
  restarted less than twice. So a restart under a limit may carry the text twice.
- A text that only seems to be one slip off spends an exchange on finding that out, so under a limit
  of 4 it's then sent whole.
- If the caller doesn't deliver messages whole, once and in order, a sync may fail, but the numbered
  rules still hold. It's the caller who gives up on a message that keeps being refused.
- A sender answers for as long as it's asked.
- A receiver that fails has no reply, so the sender isn't told. The caller has to end its wait.
- A Sender or a Receiver serves one sync. To try again after a broken link, make new ones.
