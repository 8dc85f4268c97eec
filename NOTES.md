# Notes

## Open questions about the spec
None.

## Rules that must always hold
1. My transcript is replaced only by a text whose whole-text checksum matches the sender's. Until
   then, and after any failure, it's just as it was.
2. Over a sound link I end up with the sender's text byte for byte, special letters included.
3. If our texts are already the same, we finish in one exchange.
4. One dropped or extra byte is mended from a checksum, wherever it is.
5. A piece is sent outright when that costs less than more questions, so a sync never costs much
   more than sending the text would.
6. The traffic that I'm shown is every byte that reached my receiver before the sync was over, and
   every byte that it replied, whether or not the sync worked. The link's own framing isn't counted,
   and README.md gives the ceiling on refused bytes.
7. No message, however damaged, crashes either end or makes it fill its memory.
8. Any two builds that speak the same version can sync with each other.
9. If the real message follows one that was refused as malformed or of an unknown version, the sync
   goes on exactly as it would have.

## Other rules
- Pieces are compared by short checks, so a sync sometimes builds a draft that fails the whole-text
  checksum. At the default cost that's about one sync in a hundred, or a few for a text of many
  megabytes, and it's more at a higher cost. The receiver then restarts from that draft with wider
  checks. If that fails too, it asks for the text outright, and after that it fails with
  `:checksum_mismatch`.
- Fewer restarts alone aren't worth a version 2 of the messages. Villages can't all upgrade at once,
  and the text arrives right.
- Each restart has its own allowance of a quarter more than the text, plus 100 bytes.
- The pieces that need dividing are sent outright once another round would save less than
  `round_trip_cost` on them. Repairs may well finish in the round that asks for them, so when nothing
  is divided they have to save half of it. So a very short text is sent whole, even if it's just one
  byte off.
- An exchange is one message from the sender and the receiver's reply.
- If the caller doesn't deliver messages whole, once and in order, a sync may fail, but the numbered
  rules still hold.
- A receiver that fails has no reply, so the sender isn't told. The caller has to end its wait.
- A Sender or a Receiver serves one sync. To try again after a broken link, make new ones.
