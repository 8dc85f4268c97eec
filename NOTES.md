# Notes

## Open questions about the spec
- **Are fewer restarts worth a version 2?** Checks widen with a round's questions, but not with their
  parts, and a raised `round_trip_cost` asks for many parts at once. With 10,000 slips in 10 MB, a cost
  of 20,000 restarts four syncs in ten, each for about two more exchanges. The text still arrives
  right. Widening the checks with the parts brought that to one in a hundred, for no more traffic,
  but it changes the messages, so every village would have to upgrade at once. It's been left as is.
- **Which way do corrections flow?** With no shared history there's nothing to merge against, so one
  end is the sender and the receiver's text becomes a copy of the sender's. Corrections that only
  the receiver had are lost.
- **What is one exchange?** It's taken to be one message from the sender and the receiver's reply.
- **Who deals with a lossy link?** The caller does. The package makes and reads messages, and expects
  them whole, once and in order. If they aren't, a sync may fail, but the rules below still hold.

## Rules that must always hold
1. My transcript is replaced only by a text whose whole-text checksum matches the sender's. Until
   then, and after any failure, it's just as it was.
2. Over a sound link I end up with the sender's text byte for byte, special letters included.
3. If our texts are already the same, we finish in one exchange.
4. One dropped or extra byte is mended from a checksum, wherever it is.
5. A piece is sent outright when that costs less than more questions, so a sync never costs much
   more than sending the text would.
6. The traffic that I'm shown is every byte that reached my receiver before the sync was over, and
   every byte that it replied, whether or not the sync worked. The link's own framing isn't counted,
   and README.md gives the ceiling on refused bytes.
7. No message, however damaged, crashes either end or makes it fill its memory.
8. Any two builds that speak the same version can sync with each other.
9. If the real message follows one that was refused as malformed or of an unknown version, the sync
   goes on exactly as it would have.

## Other rules
- Pieces are compared by short checks, so a sync sometimes builds a draft that fails the whole-text
  checksum. At the default cost that's about one sync in a hundred, or a few for a text of many
  megabytes, and it's more at a higher cost. The receiver then restarts from that draft with wider
  checks. If that fails too, it asks for the text outright, and after that it fails with
  `:checksum_mismatch`.
- Each restart has its own allowance of a quarter more than the text, plus 100 bytes.
- The pieces that need dividing are sent outright once another round would save less than
  `round_trip_cost` on them. Repairs may well finish in the round that asks for them, so when nothing
  is divided they have to save half of it. So a very short text is sent whole, even if it's just one
  byte off.
- A receiver that fails has no reply, so the sender isn't told. The caller has to end its wait.
- A Sender or a Receiver serves one sync. To try again after a broken link, make new ones.
