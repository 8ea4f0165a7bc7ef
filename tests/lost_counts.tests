// Counts of lost readings near 2^63, which only a made-up copy can have.

import buoylog { BuoyLog, Period, Sensor }
import ./copies { opened, restarted, saved, seal }
import ./restarts { compare_logs }
import ./samples { full, thermometer }

const most = Int.max_value()

// Opens a copy of the log that says its first sensor has lost this many readings.
fn with_count(log: BuoyLog, count: Int) -> BuoyLog {
  var bytes = saved(log)
  bytes.store_le64(80, u64(count))
  seal(edit bytes)
  opened(bytes)
}

fn after_wrong_date() -> BuoyLog {
  var log = BuoyLog.new(4096, [thermometer])
  log.append(0, 0, [10, 11, 12])
  log.append(0, 4_000_000_000, [13])
  for i in 0..14 {
    log.append(0, 240 + 15_360 * i, full, clock_was_set_back: i == 0)
  }

  expect log.discarded(0)?.count == 260
  log
}

test "the largest count stays there, and the log goes on" {
  var log = with_count(after_wrong_date(), most)
  log.append(0, 215_280, full)
  expect log.discarded(0) == Period { first: 0, last: 4_000_000_000, count: most }
  expect log.readings(0).size == 3328 and log.readings(0)[0].time == 30_960
  expect log.free_space() == 128
  compare_logs(restarted(log), log, 0)
}

test "a smaller count is exact until it gets there" {
  var log = with_count(after_wrong_date(), most - 257)
  log.append(0, 215_280, full)
  expect log.discarded(0)?.count == most - 1

  log.append(0, 230_640, full)
  expect log.discarded(0)?.count == most
}

// Its first reading is at the least Int, so its period has time for any count in either version.
test "no count changes any other answer, and each is exact or the largest" (
  shortfall: u16,
  scale: u8,
  has_gone_back: Bool,
  sizes: [u8; 12],
) {
  var genuine = BuoyLog.new(1280, [Sensor { interval: 1, max_error: 8, max_calm_change: 200 }])
  genuine.append(0, Int.min_value(), [0])
  genuine.append(0, 0, full.repeat(5))
  lost = genuine.discarded(0) else panic("five blocks don't fit")
  extra = most - lost.count - (Int(shortfall % 1024) << (scale % 53))
  var log = with_count(genuine, lost.count + extra)

  for i, size in sizes {
    start = if has_gone_back { -2000 * i } else { 2000 * (i + 1) }
    readings = full[..=size].repeat(1 + i % 3)
    genuine.append(0, start, readings, has_gone_back)
    log.append(0, start, readings, has_gone_back)
    log = restarted(log)

    period = genuine.discarded(0) else panic("a loss stays")
    expect log.discarded(0)
      == Period { ..period, count: Int(min(i128(period.count) + extra, most)) }
    expect log.readings(0) == genuine.readings(0) and log.free_space() == genuine.free_space()
  }
}
