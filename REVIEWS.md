# Reviews
The owner has decided all ten gaps below. Gaps 6, 7, 9 and 10 have been fixed, and the others stay as they are.

## 2027-01-08, at 82fb905
**No bug was found.**

### What was tried
All of it ran in an optimized program that imports the package, with checks written from the rules and
not from the project's model.
- **30,000 small voyages** with AVX-512, and 5,000 with AVX2. They had blocks of 1 to 256 readings, many
  ties, the ends of an i32, limits of 0 and 2^32 - 1, and clocks set back. Each was restarted after every
  append, and then checked against the original readings, rules 2 to 8 of NOTES.md and a log that was
  never restarted. Another 4,400, of up to 1.2 MiB, compared occasional restarts.
- **Damage.** Every cut of a 3,856-byte copy in version 2, and every other value of each byte, was refused.
- **Edges.** Times at both ends of an Int, the longest interval, and a log with no sensors. A 4.4 GB log
  was filled, faded, made to discard and restarted, and every surviving reading was checked.
- **Memory.** For logs of 64 KiB to 65 MiB, the process's heap grew by no more than the log's space and 4 KiB.
- **Fading time,** from 16 MiB to 1 GiB, with 8, 24 and 256 readings a block, and from no events to all
  events. It grew about in step with the log. Three of the 1 GiB runs, of 8.6 billion readings each, were
  stopped at 100 s.

### For the owner to decide
README.md or NOTES.md names each of these, so none is counted as a bug. Each was seen, and could hurt a
user. Except in 4 and 5, the one sensor has interval 60, `max_error` 8 and `max_calm_change` 200. C is the
256 readings 0, 16 … 4,080, and E is 256 zeros with 4,080 at index 100.

1. **One wrong date hides which period was lost.** In 4,096 bytes, append 10, 11, 12 at 0, and 13 at
   4,000,000,000. Then append C 14 times without a pause from 240, marking the first. `discarded` gives 260
   readings from 0 to 4,000,000,000, though 259 of them were from 0 to 15,540. All 3,328 survivors lie inside
   that period. This is NOTES.md's open question.
2. **A long append can discard a block and leave another that could be narrowed.** In 1,280 bytes, append E
   three times, and then E and 0, 2 … 14 in one append. That discards 256 readings, and its last eight are
   exact, in 32 more bytes than they need. SPEC.md's rule holds for each block, but not for the call.
3. **Events lose bits before their room is needed.** In 1 MiB, append E 2,521 times. The last append lacks
   384 bytes, which one bit from 12 blocks would free. It takes a bit from 728 events, and leaves 22,912
   bytes free. If the voyage ends there, the rest were narrowed for nothing.
4. **Reading back is slow with very many sensors.** With 1,000 sensors that append C by turns, reading all
   of a faded 256 MiB log took 83 s, against 0.2 s with eight sensors.
5. **Short blocks make long pauses.** In 1 GiB, with eight 24-bit readings a block that may lose all their
   bits, the slowest `append` took 4.6 s. In 64 MiB it took 0.2 s, against 8 ms with full blocks.
6. **A forged copy can open and then panic.** Save the log from 1, set its lost count (bytes 80 to 87) to
   2^63 - 1, and recompute the CRC-64. It opens, and the next append of C panics with "the log has run out of
   numbers". The ticket on saving allowed for the counters' limits, but rule 10 of NOTES.md doesn't say so.

## 2027-01-08, again, at 17c3869
**No bug was found.**

### What was tried
This review looked where the one above didn't, from programs that import the package.
- **Other builds.** 300 voyages with restarts gave the same answers and copies in development, plain,
  `--min`, AVX2 and release builds, in JavaScript and Wasm, and under valgrind, which reported nothing.
  Builds for aarch64 and RISC-V compile, but weren't run.
- **The release before marked appends** (492c24d) gave the same too. A log went from it to this one and
  back, growing in each, and it refused a copy in version 2 as a later format.
- **Changing one argument,** in 20,300 voyages whose sensors, block lengths and events change by season.
  More space or a larger `max_error` never lost more readings, and turning events off lost the same ones.
  Shifting the values, renumbering the sensors or giving every append the same time changed no error. One
  long append left the same copy as one for each 256 readings, and restarts just after sweeps changed nothing.
- **Time when the data changes.** A 16 MiB log was filled with one of 11 kinds of block, and then faded by
  each kind, in 242 mixes. Seven were repeated in 256 MiB, where an append took up to 2.5 times as long on
  average, and 8 µs in the slowest mix.
- **Real files and pipes,** with 64 MiB. A log that was piped through four processes, each appending, ended
  as one that never left the first. A file that was cut or overwritten while it was being opened was
  refused. A link, a file replaced by a rename, and a copy followed by another all opened as the right log.
  Saving and opening stayed within the space, also with a million sensors in 256 MiB.
- **Odd callers.** Four tasks read one log at once, and a reader scribbled on the rest of its buffer.
  Appending from a log's own visitor or writer doesn't compile.
- **README.md's two slots,** over 100,000 boots. 45,713 saves were cut short, often several in a row, some
  after an erase and some with pages missing. Each boot got the last whole save, except for 21 that got a
  newer one, which a later torn save had happened to complete.
- **100,000 forged block records,** with other sensors, sharpness and sweep progress. The 40,517 that opened
  all finished their voyages, and could be saved and opened again.

### For the owner to decide
The six above are still open. These four break no rule, but each was seen, and could hurt a user. The
sensor, C and E are as above.

7. **README.md's two slots start again from nothing without a warning.** Append one reading and save, four
   times. Flip a bit of the newest copy, as its `main` does, and then save again without a restart, cutting
   the power after 60 bytes. That save overwrites the only good copy, since the example never reads one back.
   The next boot has an empty log that reports no loss, because `open_newest` gives none for two damaged
   slots, just as for blank ones. Its saves then overwrite what might have been salvaged.
8. **A new event can be narrowed with room left to hold it exactly.** In 1,280 bytes, append C three times
   and then E, which discards the first C. E comes back ± 8 with 192 bytes free, and 128 would have kept it
   exact. Rule 5 of NOTES.md asks for this.
9. **Opening needs well over README.md's 11 KiB of stack.** That says "over 11". A small optimized program
   that opens the log of its first example reached 18,816 bytes. It reached 9,288 to read it, 6,728 to save
   it, and 2,248 just to append.
10. **`readings` can take 200 times the log's space.** In 4 MiB, append 131,000 blocks of 256 readings that
    count from 0 to 15 and repeat. With `readings` the process took 804 MiB, and with `each_reading` 4.2 MiB.
    The function's comment warns of this, but README.md's first example calls it to get one reading.
