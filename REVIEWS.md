# Reviews

## 2027-01-08, at 82fb905
**No bug was found.**

### What was tried
All of it ran in an optimized program that imports the package, with checks written from the rules and
not from the project's model.
- **30,000 small voyages** with AVX-512, and 5,000 with AVX2. They had blocks of 1 to 256 readings, many
  ties, the ends of an i32, limits of 0 and 2^32 - 1, and clocks set back. Each was restarted after every
  append, and then checked against the original readings, rules 2 to 8 of NOTES.md and a log that was
  never restarted. Another 4,400, of up to 1.2 MiB, compared occasional restarts.
- **Damage.** Every cut of a 3,856-byte copy in version 2, and every other value of each byte, was refused.
- **Edges.** Times at both ends of an Int, the longest interval, and a log with no sensors. A 4.4 GB log
  was filled, faded, made to discard and restarted, and every surviving reading was checked.
- **Memory.** For logs of 64 KiB to 65 MiB, the process's heap grew by no more than the log's space and 4 KiB.
- **Fading time,** from 16 MiB to 1 GiB, with 8, 24 and 256 readings a block, and from no events to all
  events. It grew about in step with the log. Three of the 1 GiB runs, of 8.6 billion readings each, were
  stopped at 100 s.

### For the owner to decide
README.md or NOTES.md names each of these, so none is counted as a bug. Each was seen, and could hurt a
user. Except in 4 and 5, the one sensor has interval 60, `max_error` 8 and `max_calm_change` 200. C is the
256 readings 0, 16 … 4,080, and E is 256 zeros with 4,080 at index 100.

1. **One wrong date hides which period was lost.** In 4,096 bytes, append 10, 11, 12 at 0, and 13 at
   4,000,000,000. Then append C 14 times without a pause from 240, marking the first. `discarded` gives 260
   readings from 0 to 4,000,000,000, though 259 of them were from 0 to 15,540. All 3,328 survivors lie inside
   that period. This is NOTES.md's open question.
2. **A long append can discard a block and leave another that could be narrowed.** In 1,280 bytes, append E
   three times, and then E and 0, 2 … 14 in one append. That discards 256 readings, and its last eight are
   exact, in 32 more bytes than they need. SPEC.md's rule holds for each block, but not for the call.
3. **Events lose bits before their room is needed.** In 1 MiB, append E 2,521 times. The last append lacks
   384 bytes, which one bit from 12 blocks would free. It takes a bit from 728 events, and leaves 22,912
   bytes free. If the voyage ends there, the rest were narrowed for nothing.
4. **Reading back is slow with very many sensors.** With 1,000 sensors that append C by turns, reading all
   of a faded 256 MiB log took 83 s, against 0.2 s with eight sensors.
5. **Short blocks make long pauses.** In 1 GiB, with eight 24-bit readings a block that may lose all their
   bits, the slowest `append` took 4.6 s. In 64 MiB it took 0.2 s, against 8 ms with full blocks.
6. **A forged copy can open and then panic.** Save the log from 1, set its lost count (bytes 80 to 87) to
   2^63 - 1, and recompute the CRC-64. It opens, and the next append of C panics with "the log has run out of
   numbers". The ticket on saving allowed for the counters' limits, but rule 10 of NOTES.md doesn't say so.
