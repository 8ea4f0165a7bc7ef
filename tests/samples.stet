// The sensors, blocks and logs that the owner's examples are made of, and ways to look at them.

import buoylog { BuoyLog, Sensor }

pub const thermometer = Sensor { interval: 60, max_error: 8, max_calm_change: 200 }
pub const tide = Sensor { interval: 1, max_error: 16, max_calm_change: 5000 }

// Readings that rise from 0, by `step` at a time.
pub fn ramp(count: Size, step: Int) -> List<i32> { List.filled_by(count, i => i32(step * i)) }

// Each of these blocks needs 12 bits.
pub const short = ramp(24, 178)
pub const full = ramp(256, 16)

// The log of README.md's first example.
pub fn first_example() -> BuoyLog {
  var log = BuoyLog.new(4096, [thermometer])
  for block in 0..40 {
    log.append(0, block * 256 * 60, List.filled_by(256, i => i32(i - 1800)))
  }

  log
}

// A log of one sensor, whose blocks start at the times 0, 1,000, 2,000 and so on.
pub fn log_after(space: Size, settings: Sensor, blocks: [List<i32>]) -> BuoyLog {
  var log = BuoyLog.new(space, [settings])
  for i, block in blocks { log.append(0, 1000 * i, block) }
  log
}

// The bits that each surviving block has lost, oldest first, if each has its own thousand of times.
pub fn bits_lost(log: BuoyLog) -> List<Int> {
  log.readings(0)
    .chunks_by(reading => reading.time / 1000)
    .map(block => (block.map(reading => reading.error).max() else 0).bit_width())
}

// The message that a call is refused with, if it is.
pub fn refusal_of<T, E: Shown>(call: fn() -> T fails E) -> Text? {
  _ = call() catch e { return "{e}" }
  none
}
