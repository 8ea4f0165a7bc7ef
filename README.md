# buoylog
A log of integer sensor readings that stays within a fixed space. When it fills, it uses vector instructions to repack older blocks at fewer bits, down to each sensor's minimum precision. Blocks with sharp changes are narrowed last, and the oldest block is discarded only when none can be narrowed. Every value comes back with its error bound.

Add it to a Stet program with `stet add PATH/TO/buoylog arctic/buoylog`.

```stet
import arctic/buoylog { BuoyLog, Sensor }

fn main() {
  // A reading every 60 seconds, which may never be off by more than 8.
  thermometer = Sensor { interval: 60, max_error: 8, max_calm_change: 200 }
  var log = BuoyLog.new(4096, [thermometer])

  // Sensor 0 gathers a block at a time, until it has made ten times as many bytes as the log has.
  for block in 0..40 {
    readings = List.filled_by(buoylog.block_size, i => i32(-1800 + i))
    log.append(0, block * buoylog.block_size * 60, readings)
  }

  if log.discarded(0) is some(lost) {
    Console.print("lost {lost.count} readings, from {lost.first} to {lost.last}")
  }

  oldest = log.readings(0)[0]
  Console.print("at {oldest.time}: {oldest.value} ± {oldest.error}")
}
```
```text
lost 4096 readings, from 0 to 245700
at 245760: -1793 ± 8
```

| Call | What it does |
|-|-|
| `BuoyLog.new(space, sensors)` | Takes `space` bytes, once. Other calls name a sensor by its position in `sensors`. |
| `append(sensor, start, readings)` | Adds evenly spaced i32 readings, and makes room for them. They have to start after the sensor's latest. |
| `readings(sensor)` | Returns the surviving readings, each with its `time`, `value`, `error`, `low` and `high`. |
| `each_reading(sensor, visit)` | Visits the same readings without making a list. |
| `discarded(sensor)` | Returns the period that the sensor has lost, if any, and how many readings were in it. |
| `space()`, `free_space()` | The bytes that the log takes, and those that blocks aren't using. |

Each `append` begins a new block, which has a 32-byte header and grows in steps of 32 bytes, so pass 256 readings at a time where you can. Of `space`, 128 bytes and 96 for each sensor go to bookkeeping. It doesn't count the stack, or the allocator's rounding. The log lives in memory, and isn't saved anywhere.

## How it fades
A sweep goes from the oldest block to the newest, takes one bit from each, and repeats as room is needed. demo/main.stet draws it (`stet build demo/main.stet -o tmp/demo && tmp/demo`):

```text
Each mark is a block: # exact, ! exact event, 1-6 bits lost, _ discarded

day  80  #######!####################!#
day  96  1111111!11111111111111######!#######
day 112  3333333!33222222222222222222!2222222221111
day 128  4444444!44444444444444444444!43333333322221111##
day 144  5555555!55555555555555555555!555555555444433332111####
day 160  6666666!66666666666666666666!666666666666655554444333332222#
day 176  6666666!66666666666666666666!6666666666666666666666666666666665532
day 192  ____66666666666666666666666666666666666666666666666666666666666666666666
```

Each block is stored in two parts: the bits that it keeps even at its minimum precision, and the bits that it may lose. A sweep repacks only the second part. core/ring.stet and core/detail.stet describe the layout.

## Speed
These times are from one core of a shared AMD EPYC, and are about a third lower when the machine is quiet. The package uses AVX-512 where there is any, and is nearly as fast with AVX2.

bench/voyage.stet has 16 tide sensors fill a log, fade it and discard its own size again, and reads everything back after each stage (`stet build bench/voyage.stet -o tmp/voyage && tmp/voyage 65536 20 visit`). With 64 MiB, a voyage takes about 155 ms:

| Filling | Fading | Discarding | Reading back three times |
|-|-|-|-|
| 25 ms | 33 ms | 28 ms | 69 ms with `each_reading`, or about 500 ms with `readings` |

bench/main.stet appends 12-bit readings from eight sensors, lets them fade to 5 bits, and checks each one that it reads back. These are its times for each reading:

| Log | Filling | Fading | Discarding | Reading back | Longest pause |
|-|-|-|-|-|-|
| 1 MiB | 1.0 ns | 1.4 ns | 0.3 ns | 1.5 ns | 0.05 ms |
| 64 MiB | 0.5 ns | 2.0 ns | 0.3 ns | 1.5 ns | 2 ms |
| 1 GiB | 0.9 ns | 3.4 ns | 0.3 ns | 1.5 ns | 50 ms |

While the log is fading, an occasional `append` has to move most of the bits that can still be lost, which is the pause.

A reader jumps from each of a sensor's blocks to the next if they're within 64 KiB of each other. Otherwise it has to pass every block between them, which is slower.

## What's proved
These hold for calls that return.
- `append` never allocates, and never changes the log's size.
- `append` refuses exactly the readings that have an unknown sensor, start too early, or have times that overflow. A refusal changes nothing, and a full log is never a reason for one.
- The arithmetic of narrowing: at any width, a reading's code has bounds that hold the reading, and halving a code gives the code for the next width. A block may be narrowed exactly when it has a bit left and its errors would stay within its `max_error`. `error` is the farthest that `value` is from either bound. The faster arithmetic that readers use gives the same bounds, `value` and `error`.
- A block's header reads back as it was written, and its lowest and highest readings are found correctly.

## What's only tested
- That the vector code stores and halves those codes, and that a block's two parts always fit in the ring, are moved intact and are found again. The vector code is compared with a bit-by-bit version at every width.
- That sharp blocks are recognized and narrowed last, that nothing is discarded while a block can be narrowed, and that every loss is recorded. These, and each reading's time and bounds, are checked after every append of generated voyages, which are also compared with a plain version of the log. Voyages of up to 64 MiB are compared by checksum with the package as it was before it was tuned.
- That the bookkeeping fits in its share of the space, and that `append` always finishes.

Some indexes and sums are checked at run time, where only a bug in this package should make one panic.
