// The owner's examples of short blocks, which only lose bits that free room.

import buoylog { Period, Reading, Sensor }
import ./samples { bits_lost, full, log_after, ramp, short, tide }

// Like `short` and `full`, these need 12 bits.
const burst = ramp(8, 585)
const jagged = List.filled_by(256, i => i32(i % 2 * 4095))

// A burst is sharp for this sensor.
const touchy = Sensor { ..tide, max_calm_change: 10 }

test "events that can't become smaller stay exact, and the oldest is discarded" {
  log = log_after(65_536, touchy, List.filled(1021, burst))
  expect log.readings(0).map(reading => reading.value) == burst.repeat(1020)
  expect bits_lost(log) == List.filled(1020, 0)
  expect log.free_space() == 32 and log.discarded(0) == Period { first: 0, last: 7, count: 8 }
}

test "a few bursts lose all their bits at once, and the rest lose none" {
  log = log_after(65_536, Sensor { ..touchy, max_error: 2048 }, List.filled(1021, burst))
  expect bits_lost(log) == List.filled(60, 12) + List.filled(961, 0)
  expect log.readings(0)[..60 * 8].all(reading => reading.value == 2047 and reading.error == 2048)
  expect log.free_space() == 1888 and log.discarded(0) is none
}

test "calm blocks lose two bits or none, if the first frees nothing" {
  log = log_after(65_536, tide, List.filled(681, short))
  expect bits_lost(log) == List.filled(59, 2) + List.filled(622, 0)
  expect log.readings(0)[1] is Reading { time: 1, value: 177, error: 2, low: 176, high: 179, .. }
  expect log.free_space() == 1824 and log.discarded(0) is none
}

test "a block that pushes another out keeps all the bits that its bytes hold" {
  log = log_after(65_536, tide, List.filled(1021, short))
  expect bits_lost(log) == List.filled(1020, 2)
  expect log.free_space() == 32 and log.discarded(0) == Period { first: 0, last: 23, count: 24 }
}

test "a calm block that can't become smaller stays exact while events are narrowed" {
  log = log_after(1280, Sensor { ..tide, max_calm_change: 600 }, [burst, jagged, jagged, jagged])
  expect bits_lost(log) == [0, 3, 3, 2]
  expect log.readings(0).all(reading => reading.in_sharp_block == (reading.time >= 1000))
  expect log.free_space() == 0 and log.discarded(0) is none
}

test "a sweep that would free nothing from a block leaves its readings alone" {
  log = log_after(1472, tide, [short, full, full, full])
  expect bits_lost(log) == [0, 1, 1, 1]
  expect log.free_space() == 0 and log.discarded(0) is none
}

test "and it still counts toward the sweep that does" {
  log = log_after(1344, tide, [short, full, full, full])
  expect bits_lost(log) == [2, 2, 2, 2]
  expect log.free_space() == 0 and log.discarded(0) is none
}
