# buoylog
This Stet package keeps a log of integer sensor readings in a fixed amount of memory. It's meant for a device such as an Arctic buoy, which may stay under the ice for months longer than planned, with no way to empty its memory.

The log stores readings in *blocks* of up to 256. When it's full, it makes room by *narrowing* older blocks, which means repacking them at fewer bits, so the history gradually *fades*. It discards the oldest block only when none can be narrowed any more, and it records the period that was lost. Every value that you read back comes with an error bound.

You describe each sensor with three numbers:
- `interval` is the time from one reading to the next. Times are whole numbers in any unit that you choose.
- `max_error` is the sensor's *minimum precision*. It's the most that a value may ever differ from the original reading, in the sensor's own units. With 0, the readings stay exact.
- `max_calm_change` is the largest change from one reading to the next that you consider ordinary. A block that has a larger change is *sharp*, and is also called an *event*. Any other block is *calm*. Sharp blocks are narrowed last, so they keep their original precision for as long as a calm one can make room.

## A first log
Add the package to your program with `stet add PATH/TO/buoylog arctic/buoylog`. This program gives a log far more readings than it can hold, and then asks what was lost and what the oldest surviving reading is.

```stet
import arctic/buoylog { BuoyLog, Reading, Sensor }

data Found { reading: Reading }

// A visitor stops by failing. `log.readings(sensor)` would list the whole history first.
fn oldest_reading(log: BuoyLog, sensor: Int) -> Reading? {
  claim never allocates

  log.each_reading(sensor, reading => { fail Found { reading } }) catch Found(found) {
    return found.reading
  }

  none
}

fn main() {
  // It takes a reading every 60 seconds, and none may ever come back off by more than 8. A change
  // of over 200 from one reading to the next is sharp, so its block is narrowed last.
  thermometer = Sensor { interval: 60, max_error: 8, max_calm_change: 200 }
  var log = BuoyLog.new(4096, [thermometer])

  // Sensor 0 gathers a block at a time, until it has made ten times as many bytes as the log has.
  for block in 0..40 {
    readings = List.filled_by(buoylog.block_size, i => i32(-1800 + i))
    log.append(0, block * buoylog.block_size * 60, readings)
  }

  if log.discarded(0) is some(lost) {
    Console.print("lost {lost.count} readings, from {lost.first} to {lost.last}")
  }

  if oldest_reading(log, 0) is some(oldest) {
    Console.print("at {oldest.time}: {oldest.value} ± {oldest.error}")
  }
}
```
```text
lost 4096 readings, from 0 to 245700
at 245760: -1793 ± 8
```

The log has kept the last 6,144 of the 10,240 readings. The oldest of those was really -1800, which is within 8 of the value that came back.

## The calls
| Call | What it does |
|-|-|
| `BuoyLog.new(space, sensors)` | Takes `space` bytes, once. Other calls name a sensor by its position in `sensors`. |
| `append(sensor, start, readings)` | Adds evenly spaced i32 readings, and makes room for them. They have to start after the sensor's latest, unless you add `clock_was_set_back: true`. |
| `readings(sensor)` | Returns the surviving readings in the order that you appended them, each with its `time`, `value` and `error`, the bounds `low` and `high`, and whether it's `in_sharp_block`. The list is outside the log's space. |
| `each_reading(sensor, visit)` | Visits the same readings without making a list. |
| `discarded(sensor)` | Returns the period that the sensor has lost, if any, from the earliest lost time to the latest, and how many readings it lost. A `count` that would pass 2^63 - 1 stays there, and then means "at least that many". |
| `sensor_count()`, `settings(sensor)` | Return how many sensors there are, and the `Sensor` that you gave for one. |
| `latest_time(sensor)` | Returns the time of the sensor's latest reading, which is the one that you appended last, even a discarded one, or none if it never had one. |
| `space()`, `free_space()` | Return the bytes that the log takes, and those that blocks aren't using. |
| `save(number, write)` | Hands a copy of the log to your writer, labeled with your number. |
| `read_label(start)` | Returns a copy's `number`, `space`, `free_space` and `sensor_count`, from its first 48 bytes. |
| `check_copy(read)` | Checks a whole copy for damage without opening it, and returns its label. It allocates nothing. |
| `BuoyLog.open(spare, read)` | Opens a copy from your reader, if its space is at most `spare`. |

Each `append` begins a new block, which has a 32-byte header and grows in steps of 32 bytes, so pass 256 readings at a time where you can. Of `space`, 128 bytes and 96 for each sensor go to bookkeeping, and at least 1,056 have to be left for blocks. The space doesn't include the stack (see below) or the allocator's rounding, so pass 4 KiB less than a hard limit. The log lives in memory, and is only saved when you save it.

**A list from `readings` takes up to 32 bytes for each reading,** outside the log's space. An optimized build can pack each into 25, which is still 800 MiB for a full 4 MiB log of readings that vary little. So on a buoy, use `each_reading`, which allocates nothing.

## If your clock was wrong
An ordinary append has to start after its sensor's latest reading, so one that's dated far ahead shuts that sensor out until then, even after that block has been discarded. Once the clock is right, *mark* one append for each sensor that's shut out, by passing `clock_was_set_back: true`:

```stet
log.append(0, 4_000_000_000, [13])                      // A bad satellite fix.
log.append(0, 240, [14, 15], clock_was_set_back: true)  // It may start at any time.
log.append(0, 360, [16])                                // This only has to start after 300.
```

The mark is for that one append, which is otherwise ordinary. No stored reading is replaced or given a new time, so the times that you read back may go back or repeat. A wrong date that's discarded stays in the sensor's discarded period, which then no longer shows just when the readings were lost, and surviving readings may lie inside it too. The readings that were lost are always the first that you appended, and `count` says how many.

## How it fades
The log narrows blocks in *sweeps*. A sweep goes from the oldest block to the newest, takes one bit from each, and repeats as room is needed. It passes over sharp blocks until no calm one can be narrowed. demo/main.stet draws this (`stet build demo/main.stet -o tmp/demo && tmp/demo`):

```text
Each mark is a block: # exact, ! exact event, 1-6 bits lost, _ discarded

day  80  #######!####################!#
day  96  1111111!11111111111111######!#######
day 112  3333333!33222222222222222222!2222222221111
day 128  4444444!44444444444444444444!43333333322221111##
day 144  5555555!55555555555555555555!555555555444433332111####
day 160  6666666!66666666666666666666!666666666666655554444333332222#
day 176  6666666!66666666666666666666!6666666666666666666666666666666665532
day 192  ____66666666666666666666666666666666666666666666666666666666666666666666
```

A block only gives up precision for room. One bit of a short block may free nothing, so the sweep leaves it alone, and a later sweep takes several bits at once. For example, 24 readings of 12 bits lose nothing in their first sweep and two bits in their second, which frees 32 bytes. A block *can be narrowed* only if it could become smaller within its sensor's minimum precision. One that can't stays as it is, and may be discarded while it's still exact.

## Saving and opening
`save` turns a log into bytes, which are called a *copy*, and `BuoyLog.open` turns a copy back into a log that goes on as if it had never stopped. A copy starts with a 48-byte *label*. The package touches no storage itself, so you pass it a function that writes or reads the bytes. If that fails, the call stops and the failure comes back to you.
- **Your writer** gets the copy in order, in pieces of 4,096 bytes and a last one that may be shorter. A copy is never longer than `space() - free_space()`.
- **Your reader** is given a buffer of 4,096 bytes. It puts as many of the next bytes there as it likes, and returns how many, or 0 if there are no more. Bytes after the copy's end are ignored.
- **A refusal** is a `BadCopy`, which is `not_a_log`, `later_format(version)`, `needs_space(bytes)` or `damaged`. A copy that's cut short or half overwritten is damaged. The label has a CRC-32 and the whole copy a CRC-64, which catch accidents but not forgeries. core/format.stet describes the bytes.
- **The format** is version 1 until a marked append takes some sensor's time back, and version 2 from then on. This release opens both. A release that only knows version 1 refuses version 2 as `later_format(2)`.

Opening takes the log's space, so drop any log that you already have first. `check_copy` takes none of it, so you can check a stored copy while your log is in use.

## Surviving a power cut
A power cut during a save can leave a damaged copy, so keep two slots in your storage and save to them by turns. [demo/slots.stet](demo/slots.stet) does that, and is meant to be copied into your program.
- **A save** first checks the copy that it means to keep, so it never overwrites the only good one. It fails with `SaveFailed` unless the new copy reads back as it was written.
- **A boot** opens the newest good copy, and only begins a new log if every byte of both slots is 255. Otherwise, if neither opens, it fails with `NoGoodCopy` and writes nothing. Whether to `begin_again` is then your choice.

`stet run demo/slots.stet` boots and saves several times. It damages the third copy, later damages both, and finally begins again:

```text
going on from copy 0, at 0
going on from copy 1, at 180
going on from copy 2, at 360
going on from copy 2, at 360
there's no good copy
going on from copy 0, at 0
```

## Stack
Allow this much stack for a call, whatever the log's size or contents. Add what your own code takes, including your visitor, writer or reader and any calls that it makes.

| For | Calls | Allow |
|-|-|-|
| Appending | `append`, `new`, and those that aren't listed below | 4 KiB |
| Reading | `each_reading`, `readings` | 12 KiB |
| Saving | `save` | 12 KiB |
| Checking | `check_copy`, `read_label` | 16 KiB |
| Opening | `open` | 24 KiB |

Each size is enough for a whole small program that makes a log and then makes that call, saving first if it needs a copy. If your program has more of these calls, add up their sizes, since the compiler may keep one call's buffers in your function's frame while it makes another.

These hold for optimized programs on x86-64 Linux, with any processor: those from `stet release` or `stet build`, either plain, with `--min` or with `--no-avx512`. They aren't promised for other builds, such as `--dev` and `stet run`, for other targets, or for a call that panics or runs out of memory. Nor are they for a program that uses tasks, or otherwise needs Stet's full runtime, whose allocator may go deeper.

## Speed
The package packs and unpacks blocks with vector instructions. It uses AVX-512 where there is any, and is nearly as fast with AVX2. Most of these times are from one core of a shared AMD EPYC, and are about a third lower when the machine is quiet.

bench/voyage.stet times a *voyage*, in which 16 tide sensors fill a log, fade it and discard its own size again. It reads everything back after each stage (`stet build bench/voyage.stet -o tmp/voyage && tmp/voyage 65536 20 visit`). With 64 MiB, a voyage takes about 155 ms:

| Filling | Fading | Discarding | Reading back three times |
|-|-|-|-|
| 25 ms | 33 ms | 28 ms | 69 ms with `each_reading`, or about 500 ms with `readings` |

bench/main.stet appends 12-bit readings from eight sensors, lets them fade to 5 bits, and checks each one that it reads back. These are its times for each reading:

| Log | Filling | Fading | Discarding | Reading back | Longest pause |
|-|-|-|-|-|-|
| 1 MiB | 1.0 ns | 1.4 ns | 0.3 ns | 1.5 ns | 0.05 ms |
| 64 MiB | 0.5 ns | 2.0 ns | 0.3 ns | 1.5 ns | 2 ms |
| 1 GiB | 0.9 ns | 3.4 ns | 0.3 ns | 1.5 ns | 50 ms |

While the log is fading, an occasional `append` has to move most of the bits that can still be lost, which is the pause. It's much longer if blocks have only a few readings, since many sweeps then run before one frees anything. With eight 24-bit readings in each block, all of whose bits could be lost, the longest pause was 0.2 s in 64 MiB and 4.6 s in 1 GiB.

**Reading suddenly becomes much slower once each sensor's blocks are 64 KiB apart,** as they are with a few hundred sensors. Below that distance, the log jumps from each of a sensor's blocks to the next. Beyond it, it has to pass every block between them, so reading each sensor passes the whole log. The distance counts each block at its smallest, as 24 bytes and the bits that it can never lose. For example, a full block that keeps 8 bits of each reading counts as 280 bytes, so if sensors append such blocks by turns, the cliff comes at 235 sensors. Blocks that keep more bits reach it sooner. These are the times to read all of a faded 64 MiB log of those blocks:

| 200 sensors | 240 sensors | 1,000 sensors |
|-|-|-|
| 0.03 s | 3.2 s | 13 s |

bench/restart.stet saves a full log to memory and opens it again (`stet build bench/restart.stet -o tmp/restart && tmp/restart 65536 256`). Opening is slower, since it unpacks and checks every block. With 64 MiB, and not counting your storage:

| Blocks | Saving | Opening |
|-|-|-|
| 256 readings, exact | 15 ms | 60 ms |
| 256 readings, faded | 16 ms | 70 ms |
| 24 readings, exact or faded | 32 ms | 150 ms |

## What's proved
These hold for any sensors and any series of appends, marked or not. That a restart keeps your readings, losses, latest times and settings is only tested. The proofs are about the code that runs, down to the packed bits. The claims are in buoylog.stet and proved.stet, and buoylog_spec.stet defines their terms.
- **Readings are true.** `readings` returns every reading that hasn't been discarded, in the order of the appends. Each has the time that you gave it, bounds that hold the original, and a `value` that's within `error` of it and of both bounds. No `error` is over the sensor's `max_error`. `each_reading` visits the same ones, unless its visitor fails.
- **Every loss is recorded.** What a sensor has lost is always the readings that were appended first. `discarded` has their count (or 2^63 - 1, if there are more), the earliest of their times and the latest, and is none only if there are none.
- **No bit is lost for nothing.** Every block would need more bytes to keep any bit that it has lost. A block takes 32 bytes for its header, plus the bits that it keeps of each reading. The readings are counted in whole groups of eight, and the total is rounded up to a multiple of 32 bytes. `free_space()` is exactly what the blocks and the bookkeeping leave of `space()`.
- **Sharp blocks go last.** A block is sharp exactly when it has a change over its sensor's limit. If adding a block takes a bit from a sharp one, then no calm one can be narrowed any more.
- **Discarding is the last resort.** If adding a block discards any, then none that's left can be narrowed, including the new one, and there's no room for the last that went.
- **A block that fits costs only its own bytes.** If `free_space()` has room for a new block at full precision, it falls by just that block's bytes. The block reads back exactly, and every other reading comes back as before.
- **A full log never refuses.** `append` refuses exactly the readings that have an unknown sensor, start too early without a mark, or whose last time or whole duration doesn't fit in an Int. A refusal changes nothing.
- **Only a mark takes time back.** An unmarked append is refused unless it starts after the reading that was appended last for its sensor. A marked one is never refused for starting too early, and changes no earlier reading's time. A sensor's times rise until a marked append takes them back.
- **It knows where to resume.** `latest_time` is the time of the last reading that was appended for the sensor, and is none only if there's none. `settings` returns what you gave `new`.
- **It works in place.** `append` never allocates, and never changes `space()`. Storing or repacking a block stays inside the memory that the log has, and damages no other block.
- **Nothing panics or hangs, short of two limits.** `new` panics with over 2^32 sensors. `append` panics at 2^63 bytes stored since the log was made or opened. No count of lost readings makes it panic. `append`, `readings` and `each_reading` always finish, and `each_reading` never allocates.
- **Saving is harmless.** `save` can't change the log, never allocates or panics, and always finishes. `read_label` never panics. For any bytes, `check_copy` finishes, and never allocates or panics.
- **Whatever opens is a working log.** For any bytes, even forged ones, and pieces of any size, `open` finishes, and doesn't panic short of those limits. If it returns a log, that log's `space()` is at most what you could spare, and the rules above hold for all that you append to it. That doesn't make a forged copy true. It may have made-up readings, times, sharp blocks and losses.

An append of over 256 readings adds several blocks. The rules on sharp blocks, discarding and a block that fits are proved for adding each one. For the whole append, it's proved that sharp blocks go last and discarding is the last resort among the blocks that were already there, and that no narrowing could have saved what it discards. Its own later blocks may stay exact, even though an earlier one caused a discard or narrowed a sharp block.

`each_reading`, `save`, `check_copy` and `open` are proved with simple visitors, writers and readers, including ones that fail. Yours could still allocate, panic or hang. The proofs don't cover running out of stack, or out of memory in `new`, `open` or `readings`. `stet add` still counts about 90 guards and 5 loops as unproved, since it doesn't use these claims. The guards stay in the build.

## What's only tested
No proof covers these, so they rest on tests.
- **That `space()` is what the log really takes.** It's a formula, which is proved to be within what you gave `new`. Tests compare it with the bytes that `new` asks for and with Stet's estimate of the log's memory, for many sizes and numbers of sensors. By that estimate, the allocator's rounding adds at most 4 KiB.
- **The order of fading:** that older blocks lose bits first, that short and long ones fade at one pace, and that narrowing stops when it should. The claims alone would let a block that doesn't fit take every other to its smallest, events included, and let a long append do that even if it fits. Tests generate series of appends, which are also called voyages, and compare the log with a plain version of it. They include hundreds of sensors, long appends, thousands of tiny blocks, a silent sensor, clocks that are set back, and the ends of an i32 and an Int. The answers from voyages of up to 64 MiB also have to match recorded checksums.
- **That a copy opens, and changes no answer.** The claims alone would let `open` refuse a good copy, or return a log with other readings. Generated voyages of every kind compare a log that's restarted again and again, as often as after every append, with one that never is. Their answers and their copies have to be the same. A script checks the readings of full 64 MiB logs after a restart. A recorded copy in each version of the format has to open as the log that it was made from.
- **A copy's length, its version, its pieces, and the failures of your writer and reader.** Tests also compare the bytes that `open` asks for with the log's space, and see that it asks for none if it can't have enough.
- **That damage is refused.** Tests cut a copy of each version at every length and change each of its bytes, and overwrite one with a newer one up to every byte. The label fixes where the copy ends, so a CRC notices any one changed byte. Other damage has to pass the CRC-64, which it does about once in 2^64 times.
- **That `check_copy` tells good copies from damaged ones.** It has to pass the copies of generated voyages and every forgery that opens, and refuse every cut and changed byte of a copy in each version.
- **That the two slots keep a good copy, and report a lost history.** Generated runs damage the slots, spoil writes and cut the power, and judge each save and boot by what the slots really open as.
- **The stack's sizes, and a list's.** test/stack.py reads the table above, and fails if any chain of calls in a small program's machine code could take more, in any of those builds. A test counts the 32 bytes that `readings` asks for each reading. The 25 were only measured by hand.
- **That `each_reading`'s last step calls your visitor.** The proof stops at `tell`, a one-line function that does so.
- **The machine code.** test/vectors.sh compares optimized builds with the plain version, and has them restart and open the recorded copies. It does so with AVX2, and with AVX-512 if the machine has it. No test runs on ARM or RISC-V.

## Working on the package
A change has to pass `stet prove --thorough`, and then `stet test --thorough --scripts`. NOTES.md has the rules that it must keep.

| Where | What's there |
|-|-|
| buoylog.stet, saving.stet, opening.stet | These have the public calls and their claims. |
| core/ | This has the storage, with each module's tests beside it. A block is kept in two parts: the bits that it keeps even at its smallest (ring.stet), and the bits that it may lose (detail.stet), which are all that a sweep repacks. |
| core/proofs/, proofs/ | The first has lemmas, and the second has the proofs that `stet prove` has saved. |
| tests/ | These are tests in Stet, which `stet test` runs, with their helpers and the recorded copies. Look in samples.stet and copies.stet before you write another helper. |
| test/ | These are scripts, which only run with `--scripts`. They check what only a built program shows, such as its vector instructions and its stack. |
| demo/, bench/ | These are the examples and the benchmarks. |

The spec functions, tests/model.stet and tests/rules.tests each work out their own answers. Keep them apart from the code and from each other, however alike they look, so that one slip can't change both sides of a check.
