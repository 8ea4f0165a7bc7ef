# Notes

## Rules that must always hold
A block "can be narrowed" only if it could become smaller within its sensor's minimum precision. Its
bytes are counted as README.md says.

1. The log never takes more memory than I gave it, even while it repacks, is saved or is opened. That
   doesn't include the allocator's rounding or the stack.
2. What my sensor really read lies within the bounds that I get back, however often it was narrowed.
3. No reading comes back less precise than its sensor's minimum.
4. A block with a sharp change loses nothing while a calm block can still be narrowed.
5. Nothing is discarded while any block can still be narrowed, including the one being added.
6. Every reading that I added either comes back, with its time, or lies in a period that the log
   reports as discarded.
7. No block lacks a bit that it could have kept in the same bytes. That goes for calm and sharp
   blocks, and for the one being added, even when it pushes others out.
8. Saving and opening, at any moment and however often, changes no answer that the log gives, then or
   later.
9. A damaged or half-written copy never passes for a good one. Every cut and every single changed
   byte is refused, and other accidents get through once in four billion times at most.
10. Bytes that were made up to pass that check are refused, or give a working log, which no count of
    lost readings can crash.
11. A copy opens on any machine, and in every later release.
12. An append that doesn't start after its sensor's latest reading, which is the one that I appended
    last, is refused unless I mark it as coming after the clock was set back. A marked append is never
    refused for starting too early, and never alters the time of a reading that's already stored.
13. With the two slots of demo/slots.stet, a save never destroys my only good copy, and a lost history
    never passes for blank flash.
14. The stack that README.md tells me to allow is enough, in the builds that it names.

## Other rules
- The oldest block is discarded first, sharp or not. "Oldest" goes by the order of the appends, across
  all sensors, and not by the readings' times.
- By rule 5, a block that pushes another out is stored at its smallest, even if it's sharp and the
  discard leaves room to hold it exactly. So once the log has begun to discard, even a new event is
  usually stored at its smallest.
- A change is measured from the sensor's previous reading, even if that was in an earlier block or
  before a pause. Only the block that has the later reading becomes sharp.
- Once a sweep has begun, it may free up to about 1/32 of the log more than the new block needs,
  among events too, so that a large log isn't moved on every append.
- A short block takes the bytes that it would if every sweep took a bit from it.
- A sensor's discarded period includes any pauses between its lost readings, and a time that was lost
  twice is counted twice.
- Appending no readings to a known sensor does nothing, whatever the time, marked or not.
- An append of over 256 readings acts like one append for each 256.
- A copy's number can be any Int. The package doesn't compare numbers.
- A copy that's cut short is damaged, even if nothing is left of it. Bytes that start differently from
  a saved log aren't one, even if damage made them so.
- A copy is only said to have a later format, or to need more space, if its label is undamaged. The
  rest of it isn't read then.
- A reader may be asked for bytes past the copy's end, but isn't called again once it has delivered
  the last byte.
- `check_copy` goes by a copy's label and checksums, so a forged copy may pass it and still not open.
- If the two slots meet a copy that has a later format, or a boot gets to one that needs more space, that
  refusal is passed on, since the copy may be good.
