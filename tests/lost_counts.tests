// Counts of lost readings near 2^63, which only a made-up copy can have.

import buoylog { BuoyLog, Period, Sensor }
import ./copies { opened, restarted, saved, seal }
import ./restarts { compare_logs }

const most = Int.max_value()
const full = List.filled_by(256, i => i32(16 * i))

// Opens a copy of the log that says a sensor has lost this many readings.
fn with_count(log: BuoyLog, sensor: Size, count: Int) -> BuoyLog {
  var bytes = saved(log)
  record_bytes = if bytes.le32(8) == 1 { 44 } else { 56 }
  bytes.store_le64(80 + record_bytes * sensor, u64(count))
  seal(edit bytes)
  opened(bytes)
}

fn after_wrong_date() -> BuoyLog {
  var log = BuoyLog.new(4096, [Sensor { interval: 60, max_error: 8, max_calm_change: 200 }])
  log.append(0, 0, [10, 11, 12])
  log.append(0, 4_000_000_000, [13])
  for i in 0..14 {
    log.append(0, 240 + 15_360 * i, full, clock_was_set_back: i == 0)
  }

  expect log.discarded(0)?.count == 260
  log
}

test "the largest count stays there, and the log goes on" {
  var log = with_count(after_wrong_date(), 0, most)
  log.append(0, 215_280, full)
  expect log.discarded(0) == Period { first: 0, last: 4_000_000_000, count: most }
  expect log.readings(0).size == 3328 and log.readings(0)[0].time == 30_960
  expect log.free_space() == 128
  compare_logs(restarted(log), log, 0)
}

test "a smaller count is exact until it gets there" {
  var log = with_count(after_wrong_date(), 0, most - 257)
  log.append(0, 215_280, full)
  expect log.discarded(0)?.count == most - 1

  log.append(0, 230_640, full)
  expect log.discarded(0)?.count == most
}
