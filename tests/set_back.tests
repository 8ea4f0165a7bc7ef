// The owner's examples of appending after a sensor's clock was set back, and what's then discarded
// and saved.

import buoylog { BadTime, BuoyLog, Period, Sensor, UnknownSensor }
import ./copies { restarted, saved }
import ./restarts { compare_logs }
import ./samples { bits_lost, full, short, thermometer, tide }

// The time and the value of each of sensor 0's readings, which have to be exact, and the same
// whether they're listed or visited.
fn exact_readings(log: BuoyLog) -> List<(Int, i32)> {
  var visited = List<buoylog.Reading>()
  log.each_reading(0, reading => visited.push(reading))
  expect visited == log.readings(0) and visited.all(reading => reading.error == 0)
  visited.map(reading => (reading.time, reading.value))
}

fn after_a_bad_fix() -> BuoyLog {
  var log = BuoyLog.new(4096, [thermometer])
  log.append(0, 0, [10, 11, 12])
  log.append(0, 4_000_000_000, [13])
  expect log.append(0, 240, [14, 15]) fails BadTime.not_after(4_000_000_000)
  log.append(0, 240, [14, 15], clock_was_set_back: true)
  log
}

test "a marked append carries on after one that was dated far ahead" {
  log = after_a_bad_fix()
  expect exact_readings(log)
    == [(0, 10), (60, 11), (120, 12), (4_000_000_000, 13), (240, 14), (300, 15)]
  expect log.latest_time(0) == 300 and log.free_space() == 3712
}

test "the next ordinary append has to start after the marked one" {
  var log = after_a_bad_fix()
  expect log.append(0, 300, [16]) fails BadTime.not_after(300)
  log.append(0, 301, [16])
  expect log.latest_time(0) == 301
}

test "any append may be marked, so times may go back or repeat" {
  var log = BuoyLog.new(4096, [thermometer])
  log.append(0, 0, [1, 2, 3], clock_was_set_back: true)
  log.append(0, 60, [4, 5], clock_was_set_back: true)
  log.append(0, -60, [6], clock_was_set_back: true)
  expect exact_readings(log) == [(0, 1), (60, 2), (120, 3), (60, 4), (120, 5), (-60, 6)]
  expect log.latest_time(0) == -60
}

test "a mark is for one append and one sensor, and the append is otherwise ordinary" {
  var log = BuoyLog.new(4096, [thermometer, thermometer])
  for sensor in 0..2 { log.append(sensor, 1000, [0]) }

  log.append(0, 0, [], clock_was_set_back: true)
  expect log.append(0, Int.max_value(), [1, 2], clock_was_set_back: true) fails BadTime.overflow
  expect log.append(2, 0, [1], clock_was_set_back: true) fails UnknownSensor { sensor: 2 }
  expect log.append(0, 500, [1]) fails BadTime.not_after(1000)
  expect exact_readings(log) == [(1000, 0)] and log.free_space() == 3712

  reading = each(i32(200), 201)
  log.append(0, 0, [reading], clock_was_set_back: true)
  expect log.readings(0).map(r => r.in_sharp_block) == [false, reading == 201]
  expect log.append(1, 500, [1]) fails BadTime.not_after(1000)
}

test "a marked append may have several blocks" {
  var log = BuoyLog.new(4096, [thermometer])
  log.append(0, 1_000_000, [0])
  log.append(0, 0, List.filled_by(600, i => i32(i)), clock_was_set_back: true)
  expect exact_readings(log) == [(1_000_000, i32(0))] + List.filled_by(600, i => (60 * i, i32(i)))
  expect log.latest_time(0) == 35_940 and log.free_space() == 3136
}

test "blocks fade in the order of their appends, whatever their times" {
  var log = BuoyLog.new(1472, [tide])
  log.append(0, 4000, short)
  for start in [3000, 2000, 1000] { log.append(0, start, full, clock_was_set_back: true) }
  log.append(0, 0, short, clock_was_set_back: true)

  blocks = log.readings(0).chunks_by(reading => reading.time / 1000)
  expect blocks.map(block => block[0].time) == [4000, 3000, 2000, 1000, 0]
  expect bits_lost(log) == [2, 2, 2, 1, 0]
  expect log.free_space() == 0 and log.latest_time(0) == 23
}

// Sensor 0 has had a marked append of this many readings at each of these times, and lost them all.
fn after_losing(appends: [(Int, Int)]) -> BuoyLog {
  exact = Sensor { ..thermometer, max_error: 0 }
  var log = BuoyLog.new(1376, [exact, exact])
  for (start, count) in appends {
    log.append(0, start, full[..count], clock_was_set_back: true)
  }

  log.append(1, 0, full.repeat(3))
  expect log.readings(0).is_empty()
  log
}

test "the discarded period holds every lost reading, whatever the order of their times" {
  expect after_losing([(0, 3), (4_000_000_000, 1), (240, 2)]).discarded(0)
    == Period { first: 0, last: 4_000_000_000, count: 6 }
  expect after_losing([(-100, 2), (-900, 2)]).discarded(0)
    == Period { first: -900, last: -40, count: 4 }
  expect after_losing([(60, 1), (0, 3)]).discarded(0) == Period { first: 0, last: 120, count: 4 }
  expect after_losing([(7, 1), (7, 1), (7, 1)]).discarded(0)
    == Period { first: 7, last: 7, count: 3 }
  expect after_losing([(Int.max_value(), 1), (Int.min_value(), 1)]).discarded(0)
    == Period { first: Int.min_value(), last: Int.max_value(), count: 2 }
}

test "a sensor goes on from its marked append, even once that's discarded, or after a restart" {
  var log = after_losing([(0, 3), (4_000_000_000, 1), (240, 2)])
  if each(false, true) { log = restarted(log) }
  expect log.latest_time(0) == 300
  expect log.append(0, 300, [1]) fails BadTime.not_after(300)
  expect log.append(0, 301, [1]) succeeds
}

test "a log whose times go back opens as it was, and still refuses an early append" {
  var log = restarted(after_a_bad_fix())
  expect compare_logs(log, after_a_bad_fix(), 0) succeeds
  expect log.append(0, 300, [16]) fails BadTime.not_after(300)
}

test "a restart keeps any order of a few lost times" {
  times = [each(0..3), each(0..3), each(0..3)][..each(1..=3)].map(time => (time, 1))
  expect compare_logs(restarted(after_losing(times)), after_losing(times), 0) succeeds
}

test "marks that take no time back leave the copy as it would be without them" {
  var marked = BuoyLog.new(4096, [thermometer]), plain = BuoyLog.new(4096, [thermometer])
  for start in [0, 61] {
    marked.append(0, start, [1, 2], clock_was_set_back: true)
    plain.append(0, start, [1, 2])
  }

  marked.append(0, 0, [], clock_was_set_back: true)
  expect marked.append(0, Int.max_value(), [1, 2], clock_was_set_back: true) fails BadTime.overflow
  expect saved(marked) == saved(plain) and saved(marked).le32(8) == 1
}

test "a time that goes back makes the copy version 2, and 12 bytes longer for each sensor" {
  count = each(1, 1000)
  var log = BuoyLog.new(100_000, List.filled(count, thermometer))
  for _ in 0..2 { log.append(count - 1, 0, [1], clock_was_set_back: true) }

  bytes = saved(log)
  expect bytes.le32(8) == 2 and bytes.size == 56 + 56 * count + 64
  expect bytes.size <= log.space() - log.free_space()
}
