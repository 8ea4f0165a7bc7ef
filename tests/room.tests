// The owner's examples of a log's room, and of what events lose when it runs out.

import buoylog { BuoyLog, Period, Reading }
import ./samples { full, ramp, refusal_of, thermometer }

// A sharp block of 12 bits.
const event = List.filled_by(256, i => if i == 100 { i32(4080) } else { 0 })

// A thermometer's log after these appends, which run from time 0 without a pause.
fn unbroken_log(space: Size, appends: [List<i32>]) -> BuoyLog {
  var log = BuoyLog.new(space, [thermometer]), start = 0
  for readings in appends {
    log.append(0, start, readings)
    start += readings.size * thermometer.interval
  }

  log
}

// The bits that each full block has lost, which its lowest reading's error shows.
fn bits_lost_by(readings: [Reading]) -> List<Int> {
  readings.chunks(256).map(block => block[0].error.bit_width())
}

test "a log that's too small says what it needs, and spare bytes short of a row aren't used" {
  expect refusal_of(() => BuoyLog.new(1279, [thermometer]))
    == "a log for these sensors needs at least 1280 bytes"

  log = BuoyLog.new(4127, [thermometer])
  expect log.space() == 4096 and log.free_space() == 3872
}

test "appending no readings does nothing, but still needs a known sensor" {
  var log = BuoyLog.new(each(4096, 4127), [thermometer])
  expect refusal_of(() => log.append(1, 0, [])) == "the log has no sensor 1"
  expect log.append(0, 0, []) succeeds
  expect log.latest_time(0) is none and log.free_space() == 3872
}

test "an event that pushes a block out is narrowed, though that leaves room to keep it exact" {
  log = unbroken_log(1280, [full, full, full, event])
  expect log.discarded(0) == Period { first: 0, last: 15_300, count: 256 }
  expect log.free_space() == 192

  stored = log.readings(0).last_items(256)
  expect stored.all(reading => reading.in_sharp_block)
  expect stored.map(reading => (reading.value, reading.error))
    == event.map(value => if value == 0 { (i32(7), u32(8)) } else { (i32(4080), u32(0)) })
}

test "a sweep of a large log takes a bit from more events than the new block needs" {
  expect unbroken_log(1_048_576, List.filled(2520, event)).free_space() == 32

  log = unbroken_log(1_048_576, List.filled(2521, event))
  expect bits_lost_by(log.readings(0)) == List.filled(728, 1) + List.filled(1793, 0)
  expect log.discarded(0) is none and log.free_space() == 22_912
}

test "a long append's last block stays exact, though its first narrowed events and discarded one" {
  log = unbroken_log(1280, [event, event, event, event + ramp(8, 2)])
  expect log.discarded(0) == Period { first: 0, last: 15_300, count: 256 }
  expect log.free_space() == 128

  stored = log.readings(0)
  expect bits_lost_by(stored[..768]) == [4, 4, 4]
  expect stored[768..].map(reading => (reading.time, reading.value, reading.error))
    == List.filled_by(8, i => (61_440 + 60 * i, i32(2 * i), u32(0)))
}
