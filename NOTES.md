# Notes

## Open questions about the spec
None.

## Rules that must always hold
These hold in both versions of the messages, unless they name one.
1. My transcript is replaced only by a text whose whole-text checksum matches the sender's. Until
   then, and after any failure, it's just as it was.
2. Over a sound link I end up with the sender's text byte for byte, special letters included.
3. If our texts are already the same, we finish in one exchange.
4. One dropped or extra byte is mended from a checksum, wherever it is.
5. A piece is sent outright when that costs less than more questions, so a sync never costs much
   more than sending the text would.
6. The traffic that I'm shown is every byte that reached my receiver before the sync was over, and
   every byte that it replied, whether or not the sync worked. The link's own framing isn't counted,
   and README.md gives the ceiling on refused bytes.
7. No message, however damaged, crashes either end or makes it fill its memory.
8. Any two builds that speak the same version can sync with each other.
9. If the real message follows one that was refused as malformed or of an unknown version, the sync
   goes on exactly as it would have.
10. In version 2, a changed, dropped or extra letter is mended from checksums, wherever it is, and
    arrives byte for byte.
11. I can still sync with a village that hasn't upgraded, whichever of us sends.

## Other rules
- Pieces are compared by short checks, so a sync sometimes builds a draft that fails the whole-text
  checksum. At the default cost that's about one sync in a hundred, or a few for a text of many
  megabytes, and in version 1 it's more at a higher cost. The receiver then restarts from that draft
  with wider checks. If that fails too, it asks for the text outright, and after that it fails with
  `:checksum_mismatch`.
- A sender speaks version 1 unless it's asked for version 2. A receiver speaks the version of the
  first message that it accepts, restarts included, and refuses every version but 1 and 2.
- A *slip* is one run of up to four bytes in place of another, and either may be empty. In version 2,
  at the default cost, texts of 100 bytes to 100 MB that differ by one slip finish in two exchanges
  and 48 bytes. A checksum may be fooled, in fewer than one sync in a million.
- A sync's *price* is its bytes plus 64 for each exchange. With a wrong letter in every 1,000 bytes,
  version 2's is at most 55% of version 1's. With only dropped or extra bytes it's at most a third
  more, and for an empty or unrelated text, or a missing passage, at most 5% more.
- Finding a slip takes time in proportion to the text, even if that's one letter repeated.
- At a cost of 20,000, at most 3% of version 2's syncs of 1 MB restart.
- Each restart has its own allowance of a quarter more than the text, plus 100 bytes.
- The pieces that need dividing are sent outright once another round would save less than
  `round_trip_cost` on them. Repairs may well finish in the round that asks for them, so when nothing
  is divided they have to save half of it. So a very short text is sent whole, even if it's just one
  byte off.
- An exchange is one message from the sender and the receiver's reply.
- If the caller doesn't deliver messages whole, once and in order, a sync may fail, but the numbered
  rules still hold.
- A receiver that fails has no reply, so the sender isn't told. The caller has to end its wait.
- A Sender or a Receiver serves one sync. To try again after a broken link, make new ones.
