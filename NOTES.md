# Notes

## Open questions
- **Should events outlive calm blocks?** SPEC.md says that blocks with sharp changes are narrowed
  last, and not which block is discarded first. The log discards the oldest, sharp or not. That
  leaves each sensor one unbroken history, and a noisy sensor can't push out all the others.
- **Should an event ever be narrowed to save an old calm block?** SPEC.md wants events kept at their
  original precision, and also no discard while any block can be narrowed. The log obeys the second.
  So once it has begun to discard, even a new event is usually stored at its minimum precision.
- **What is a minimum precision?** It's taken to be the largest error that a sensor's users accept,
  in the sensor's own units, and not a number of bits.
- **Does the fixed space include the allocator's rounding?** It's taken not to, nor the stack. The
  log asks for no more than its space, but is given up to about 4 KiB more: a full log of 2,097,408
  bytes has 2,101,248 resident, and by Stet's estimate one of 4,352 takes 5,344. Counting that would
  make its capacity depend on the allocator, and cost a small log up to a fifth of it.
- **Should a block lose a bit that frees nothing?** It does, so that blocks of any length fade at one
  pace. But a log of short blocks then fades all at once. In 64 KiB of blocks of eight 12-bit
  readings, the first append that doesn't fit takes 11 bits from every block, if the sensor allows
  it, and only the oldest few free any room. The alternative is to take only bits that free room.
- **Should events lose more than the new block needs?** They do, because a sweep frees up to 1/32 of
  the log at a time. In 1 MiB of 2,520 events, an append that needs a bit from 12 takes one from 728,
  and later calm blocks may be stored exactly in that room. The alternative is to move most of the
  log's detail on every append.
- **How should a sensor recover from a wrong clock?** It can't. After one append that's dated far
  ahead, its readings are refused until that time, even once that block has been discarded. The
  alternative is to let time go back, and then one period couldn't cover a sensor's losses.

## Rules that must always hold
1. The log never takes more memory than I gave it, even while it repacks.
2. What my sensor really read lies within the bounds that I get back, however often it was narrowed.
3. No reading comes back less precise than its sensor's minimum.
4. A block with a sharp change loses nothing while a calm block could still be narrowed.
5. Nothing is discarded while any block could still be narrowed, including the one being added.
6. Every reading that I added either comes back, with its time, or lies in a period that the log
   reports as discarded.

## Other rules
- "Oldest" goes by the order of the appends, across all sensors, and not by the readings' times.
- A change is measured from the sensor's previous reading, even if that was in an earlier block or
  before a pause. Only the block that has the later reading becomes sharp.
- Once a sweep has begun, it may free up to about 1/32 of the log more than the new block needs, so
  that a large log isn't moved on every append. Nothing more than is needed is ever discarded.
- A short block loses a bit in each sweep like any other, even if that frees nothing.
- A sensor's discarded periods are merged into one, which includes any pauses between them.
- Appending no readings to a known sensor does nothing, whatever the time.
- An append of over 256 readings acts like one append for each 256, so rules 4 and 5 hold at each of
  its blocks. A later block may be stored exactly in room that was made for an earlier one, by a
  discard or by narrowing sharp blocks.
