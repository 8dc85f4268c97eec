# Notes

## Open questions about the spec
None.

## Rules that must always hold
These hold in both versions of the messages, unless they name one, and with any limit on exchanges.
1. My transcript is replaced only by a text whose whole-text checksum matches the sender's. Until
   then, and after any failure, it's just as it was.
2. Over a sound link I end up with the sender's text byte for byte, special letters included.
3. If our texts are already the same, we finish in one exchange.
4. One dropped or extra byte is mended from a checksum, wherever it is, and in version 2 so is a
   changed, dropped or extra letter. Under a limit, that's for a slip that's alone in its text.
5. A piece is sent outright when that costs less than more questions, so a sync never costs much
   more than sending the text would.
6. The traffic that I'm shown is every byte that reached my receiver before the sync was over, and
   every byte that it replied, whether or not the sync worked. The link's own framing isn't counted,
   and README.md gives the ceiling on refused bytes.
7. No message, however damaged, crashes either end or makes it fill its memory.
8. Any two builds that speak the same version can sync with each other, whichever sends. Every
   build speaks version 1, so that includes a village that hasn't upgraded.
9. If the real message follows one that was refused as malformed or of an unknown version, the sync
   goes on exactly as it would have.
10. A sync takes no more exchanges than I allow, and a limit that's too low never becomes no limit.
11. Each limit on price that README.md promises holds for the texts that it names.

## Other rules
- After a draft fails the whole-text checksum, the receiver restarts from that draft with wider
  checks. If that fails too, it asks for the text outright, and after that it fails with
  `:checksum_mismatch`. It fails so sooner if a draft is wrong in the last exchange of its limit.
- In version 2, a slip that's alone in a text of up to 100 MB may fool a checksum in fewer than one
  sync in a million. Among scattered slips, up to one in a hundred fools its shorter residue, and is
  narrowed down and sent outright.
- Once most of its repairs have been single bytes, a version 2 receiver asks for version 1's shorter
  checksum first. A wrong letter among them is then narrowed down once more before it's mended.
  Until it has seen a wrong letter, it may also do so when many pieces are one byte off, so evenly
  spread changes like g to ġ can take an exchange more than others.
- A version 1 sender refuses version 2's questions as `:malformed`.
- The pieces that need dividing are sent outright once another round would save less than
  `round_trip_cost` on them. Repairs may well finish in the round that asks for them, so when nothing
  is divided they have to save half of it. So a very short text is sent whole, even if it's just one
  byte off.
- If the caller doesn't deliver messages whole, once and in order, a sync may fail, but the numbered
  rules still hold. After a leftover first message, the sender in rule 1 is the earlier one.
