// Checks the rules in NOTES.md after every append, by what a reader can see. It knows nothing of
// sweeps.

import buoylog { BuoyLog, Period, Reading, Sensor }
import ./voyages { Batch, Oddity, Voyage, odd_voyage, voyage }

// A surviving block, and the largest error that any reading in its range could have.
data Survivor { is_sharp: Bool, error: Int, bytes: Int, can_narrow: Bool }

// README.md's count of a block's bytes, if its range is cut into steps of this size.
fn bytes_of(batch: Batch, range: Int, step: Int) -> Int {
  32 + (batch.readings.size.ceil_div(8) * ((range - 1) / step).bit_width()).round_up(32)
}

// Checks what comes back for one batch. The lowest reading's bounds are never cut short by the
// block's range unless they cover all of it, so they show how coarse the block is.
fn check_block(batch: Batch, settings: Sensor, stored: [Reading]) -> Survivor {
  var lowest = 0, highest = 0
  for i, original in batch.readings {
    reading = stored[i]
    expect reading.time == batch.start + i * settings.interval
    expect reading.low <= original <= reading.high
    expect (Int(original) - reading.value).abs() <= reading.error <= settings.max_error
    expect reading.in_sharp_block == batch.is_sharp

    if original < batch.readings[lowest] { lowest = i }
    if original > batch.readings[highest] { highest = i }
  }

  range = Int(batch.readings[highest]) - batch.readings[lowest] + 1
  step = 1 << (Int(stored[lowest].high) - stored[lowest].low).bit_width()
  bytes = bytes_of(batch, range, step)
  expect step == 1 or bytes_of(batch, range, step / 2) > bytes

  var coarsest = step
  while coarsest < range and min(2 * coarsest, range) / 2 <= settings.max_error { coarsest *= 2 }
  Survivor {
    is_sharp: batch.is_sharp,
    error: stored[lowest].error,
    bytes,
    can_narrow: bytes_of(batch, range, coarsest) < bytes,
  }
}

// Checks that each batch is either returned or reported, and returns the survivors by position.
fn check_history(log: BuoyLog, sensors: [Sensor], batches: [Batch]) -> Map<Int, Survivor> {
  var survivors = Map<Int, Survivor>()
  for id, settings in sensors {
    stored = log.readings(id)
    reported = log.discarded(id)
    var found = 0, lost: Period? = none
    for position, batch in batches {
      if batch.sensor != id { continue }
      count = batch.readings.size
      if reported is some(period) and (lost?.count else 0) < period.count {
        end = batch.start + (count - 1) * settings.interval
        expect period.first <= batch.start and end <= period.last
        lost = Period {
          first: min(batch.start, lost?.first else batch.start),
          last: max(end, lost?.last else end),
          count: (lost?.count else 0) + count,
        }
      } else {
        survivors[position] = check_block(batch, settings, stored[found..found + count])
        found += count
      }
    }

    expect found == stored.size and reported == lost
  }

  survivors
}

// How many appends narrowed a sharp block, and how many discarded a block.
data Tally { narrowed_sharp: Int = 0, discarded: Int = 0 }

fn check_voyage(trip: Voyage, edit tally: Tally) {
  var log = trip.empty_log(), before = Map<Int, Survivor>()
  space = log.space()
  for position, batch in trip.batches {
    batch.append_to(edit log)
    expect log.space() == space and 0 <= log.free_space() < space

    after = check_history(log, trip.sensors, trip.batches[..=position])
    expect after.has(position)
    expect log.free_space() == 32 * trip.rows - after.values().sum(block => block.bytes)

    if after.any((at, block) => block.is_sharp and block.error > (before.get(at)?.error else 0)) {
      expect after.all((_, block) => block.is_sharp or not block.can_narrow)
      tally.narrowed_sharp += 1
    }

    if after.size <= before.size {
      expect after.all((_, block) => not block.can_narrow)
      tally.discarded += 1
    }

    before = after
  }
}

test "the rules hold after every append" (seed: u64) {
  var tally = Tally {}
  check_voyage(voyage(seed), edit tally)
}

test "the voyages do reach sharp blocks and discards" {
  var tally = Tally {}
  for seed in 0..20 { check_voyage(voyage(u64(seed)), edit tally) }
  expect tally.narrowed_sharp >= 40 and tally.discarded >= 40
}

test "the rules hold at the ends of an i32 and an Int" (seed: u64) {
  var tally = Tally {}
  check_voyage(odd_voyage(seed, :extremes), edit tally)
}

test "the rules hold when clocks are set back" (seed: u64) {
  var tally = Tally {}
  check_voyage(voyage(seed).with_set_backs(seed), edit tally)
}

test "those voyages do discard readings whose times lie around surviving ones" {
  var overlaps = 0
  for seed in 0..20 {
    trip = voyage(u64(seed)).with_set_backs(u64(seed))
    var log = trip.empty_log()
    for batch in trip.batches { batch.append_to(edit log) }

    lost = log.discarded(0) else continue
    if log.readings(0).any(reading => lost.first <= reading.time <= lost.last) { overlaps += 1 }
  }

  expect overlaps >= 5
}

test "each kind of odd voyage does narrow calm and sharp blocks, and discards some" {
  oddity = each(Oddity.all)
  var calm = 0, sharp = 0, discarded = 0
  for seed in 0..4 {
    trip = odd_voyage(u64(seed), oddity)
    var log = trip.empty_log()
    for batch in trip.batches { log.append(batch.sensor, batch.start, batch.readings) }

    survivors = check_history(log, trip.sensors, trip.batches)
    calm += survivors.count((_, block) => not block.is_sharp and block.error > 0)
    sharp += survivors.count((_, block) => block.is_sharp and block.error > 0)
    discarded += trip.batches.size - survivors.size
  }

  expect calm > 0 and sharp > 0 and discarded > 0
}
