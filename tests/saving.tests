// The owner's examples of saving a log and opening it again.

import buoylog { BuoyLog, Label, Sensor, read_label }
import sim
import ./copies { saved }
import ./voyages { voyage }

const full = List.filled_by(256, i => i32(16 * i))
const tide = Sensor { interval: 1, max_error: 16, max_calm_change: 5000 }
const thermometer = Sensor { interval: 60, max_error: 8, max_calm_change: 200 }

fn log_after(space: Size, blocks: [List<i32>]) -> BuoyLog {
  var log = BuoyLog.new(space, [tide])
  for i, block in blocks { log.append(0, 1000 * i, block) }
  log
}

// The log of README.md's first example.
fn first_example() -> BuoyLog {
  var log = BuoyLog.new(4096, [thermometer])
  for block in 0..40 {
    log.append(0, block * 256 * 60, List.filled_by(256, i => i32(i - 1800)))
  }

  log
}

test "a copy's start gives its number and its log's space" {
  number = each(7, Int.min_value(), Int.max_value())
  bytes = saved(first_example(), number)
  expect bytes.size <= 4064
  expect read_label(bytes[..buoylog.label_size])
    == Label { number, space: 4096, free_space: 32, sensor_count: 1 }
}

test "a copy doesn't hold the log's free space" {
  expect saved(log_after(67_108_864, [full])).size <= 640
  expect saved(BuoyLog.new(4096, [])).size <= 128
}

test "a copy takes its blocks' bytes, and less than the log's bookkeeping" (seed: u64) {
  trip = voyage(seed)
  var log = trip.empty_log()
  for batch in trip.batches {
    log.append(batch.sensor, batch.start, batch.readings)
    expect saved(log).size == 56 + 44 * trip.sensors.size + 32 * trip.rows - log.free_space()
  }
}

test "saving allocates nothing, and hands over at most 4,096 bytes at a time" {
  log = log_after(65_536, List.filled(158, full))
  var largest = 0
  expect sim.bytes_allocated(() => log.save(1, piece => { largest = max(largest, piece.size) }))
    == 0
  expect largest == 4096
}

data Broken {}

test "saving stops when its writer fails, and leaves the log as it was" {
  log = log_after(65_536, List.filled(158, full))
  before = log.readings(0)
  last_call = each(1, 2, 16)
  var calls = 0
  expect log.save(1, _ => {
    calls += 1
    if calls == last_call { fail Broken {} }
  }) fails Broken {}

  expect calls == last_call and log.readings(0) == before and log.free_space() == 1056
}
