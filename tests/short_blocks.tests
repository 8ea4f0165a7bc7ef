// The owner's examples of short blocks, which only lose bits that free room.

import buoylog { BuoyLog, Period, Reading, Sensor }

fn ramp(count: Size, step: Int) -> List<i32> { List.filled_by(count, i => i32(step * i)) }

// Each of these needs 12 bits.
const burst = ramp(8, 585)
const short = ramp(24, 178)
const full = ramp(256, 16)
const jagged = List.filled_by(256, i => i32(i % 2 * 4095))

fn log_after(space: Size, max_error: u32, max_calm_change: u32, blocks: [List<i32>]) -> BuoyLog {
  var log = BuoyLog.new(space, [Sensor { interval: 1, max_error, max_calm_change }])
  for i, block in blocks { log.append(0, 1000 * i, block) }
  log
}

// The bits that each surviving block has lost, oldest first.
fn bits_lost(log: BuoyLog) -> List<Int> {
  log.readings(0)
    .chunks_by(reading => reading.time / 1000)
    .map(block => (block.map(reading => reading.error).max() else 0).bit_width())
}

test "events that can't become smaller stay exact, and the oldest is discarded" {
  log = log_after(65_536, 16, 10, List.filled(1021, burst))
  expect log.readings(0).map(reading => reading.value) == burst.repeat(1020)
  expect bits_lost(log) == List.filled(1020, 0)
  expect log.free_space() == 32 and log.discarded(0) == Period { first: 0, last: 7, count: 8 }
}

test "a few bursts lose all their bits at once, and the rest lose none" {
  log = log_after(65_536, 2048, 10, List.filled(1021, burst))
  expect bits_lost(log) == List.filled(60, 12) + List.filled(961, 0)
  expect log.readings(0)[..60 * 8].all(reading => reading.value == 2047 and reading.error == 2048)
  expect log.free_space() == 1888 and log.discarded(0) is none
}

test "calm blocks lose two bits or none, if the first frees nothing" {
  log = log_after(65_536, 16, 5000, List.filled(681, short))
  expect bits_lost(log) == List.filled(59, 2) + List.filled(622, 0)
  expect log.readings(0)[1] is Reading { time: 1, value: 177, error: 2, low: 176, high: 179, .. }
  expect log.free_space() == 1824 and log.discarded(0) is none
}

test "a block that pushes another out keeps all the bits that its bytes hold" {
  log = log_after(65_536, 16, 5000, List.filled(1021, short))
  expect bits_lost(log) == List.filled(1020, 2)
  expect log.free_space() == 32 and log.discarded(0) == Period { first: 0, last: 23, count: 24 }
}

test "a calm block that can't become smaller stays exact while events are narrowed" {
  log = log_after(1280, 16, 600, [burst, jagged, jagged, jagged])
  expect bits_lost(log) == [0, 3, 3, 2]
  expect log.readings(0).all(reading => reading.in_sharp_block == (reading.time >= 1000))
  expect log.free_space() == 0 and log.discarded(0) is none
}

test "a sweep that would free nothing from a block leaves its readings alone" {
  log = log_after(1472, 16, 5000, [short, full, full, full])
  expect bits_lost(log) == [0, 1, 1, 1]
  expect log.free_space() == 0 and log.discarded(0) is none
}

test "and it still counts toward the sweep that does" {
  log = log_after(1344, 16, 5000, [short, full, full, full])
  expect bits_lost(log) == [2, 2, 2, 2]
  expect log.free_space() == 0 and log.discarded(0) is none
}
