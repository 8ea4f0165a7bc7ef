import ./tests/samples { ramp, refusal_of }

const exact = Sensor { interval: 10, max_error: 0, max_calm_change: 100 }

// A log whose blocks have this many rows of 32 bytes.
fn log_of(rows: Size, sensors: [Sensor]) -> BuoyLog {
  BuoyLog.new(128 + 96 * sensors.size + 32 * rows, sensors)
}

// A full block that rises by 4 at a time. It needs 10 bits, and so 11 rows with its header.
const slope = ramp(256, 4)

test "readings come back exact while there's room" {
  var log = log_of(40, [exact, exact])
  log.append(0, 100, [5, -7])
  log.append(1, -3, [i32.min_value(), i32.max_value()])
  log.append(0, 111, [9])

  expect log.readings(0) == [
    Reading { time: 100, value: 5, error: 0, low: 5, high: 5, in_sharp_block: false },
    Reading { time: 110, value: -7, error: 0, low: -7, high: -7, in_sharp_block: false },
    Reading { time: 111, value: 9, error: 0, low: 9, high: 9, in_sharp_block: false },
  ]

  expect log.readings(1).map(reading => reading.value) == [i32.min_value(), i32.max_value()]
  expect log.discarded(0) is none
  expect log.free_space() == 35 * 32
}

test "a sensor can be read across a stretch of other blocks that's too long for a link" {
  var log = log_of(4000, [exact, exact])
  widest = List.filled_by(256, i => if i % 2 == 0 { i32.min_value() } else { i32.max_value() })
  for i in 0..3 {
    log.append(0, 10 * i, [i32(i)])
    log.append(1, 1_000_000 * i, widest.repeat(if i == 0 { 70 } else { 1 }))
  }

  expect log.readings(0).map(reading => reading.value) == [0, 1, 2]
}

test "a long batch is split into blocks" {
  var log = log_of(40, [exact])
  batch = List.filled_by(600, i => i32(i))
  log.append(0, 0, batch)
  expect log.readings(0).map(r => (r.time, r.value)) == batch.map(n => (10 * Int(n), n))
}

test "the oldest blocks are discarded, and each sensor's loss is recorded" {
  var log = log_of(33, [exact, exact])
  log.append(0, 0, slope)
  log.append(1, 5, slope)
  log.append(0, 9000, slope)
  expect log.free_space() == 0 and log.discarded(0) is none

  log.append(0, 20_000, slope)
  expect log.discarded(0) == Period { first: 0, last: 2550, count: 256 }
  expect log.discarded(1) is none

  log.append(0, 30_000, slope + slope)
  expect log.discarded(0) == Period { first: 0, last: 11_550, count: 512 }
  expect log.discarded(1) == Period { first: 5, last: 2555, count: 256 }
  expect log.readings(0)[0].time == 20_000 and log.readings(1).is_empty()
}

test "the smallest log holds the widest block" {
  expect BuoyLog.new(1279, [exact]) fails TooSmall { min_space: 1280 }

  var log = BuoyLog.new(1280, [exact])
  widest = List.filled_by(256, i => if i % 2 == 0 { i32.min_value() } else { i32.max_value() })
  log.append(0, 0, [1, 2] + widest + widest)
  log.append(0, 9000, widest)
  expect log.readings(0).map(reading => reading.value) == widest
}

test "an unknown sensor is refused" {
  var log = log_of(33, [exact])
  sensor = each(-1, 1)
  expect log.append(sensor, 0, [1]) fails UnknownSensor { .. }
  expect log.readings(sensor) fails UnknownSensor { .. }
  expect log.discarded(sensor) fails UnknownSensor { .. }
  expect log.settings(sensor) fails UnknownSensor { .. }
  expect log.latest_time(sensor) fails UnknownSensor { .. }
}

test "a log tells its sensors' settings" {
  log = log_of(33, [exact, coarse])
  expect log.sensor_count() == 2 and log.settings(0) == exact and log.settings(1) == coarse
  expect log_of(33, []).sensor_count() == 0
}

test "a log tells the time of each sensor's latest reading, even a discarded one" {
  var log = log_of(33, [exact, exact, exact])
  log.append(0, -10, [1, 2])
  log.append(1, 5, slope.repeat(3))
  log.append(2, 7, [])
  expect log.readings(0).is_empty()
  expect log.latest_time(0) == 0 and log.latest_time(1) == 7675 and log.latest_time(2) is none
}

test "a sensor's time only moves forward" {
  var log = log_of(33, [exact])
  log.append(0, 0, [1, 2])
  expect log.append(0, 10, [3]) fails BadTime.not_after(10)

  log.append(0, 500, [])
  log.append(0, 11, [3])
  expect log.readings(0).map(reading => reading.time) == [0, 10, 11]
}

test "an append that's dated far ahead shuts its sensor out, even once it's discarded" {
  var log = log_of(33, [exact, exact])
  log.append(0, 1_000_000, [1])
  log.append(1, 0, slope.repeat(3))
  expect log.readings(0).is_empty()
  expect log.append(0, 10, [2]) fails BadTime.not_after(1_000_000)
  expect log.append(0, 1_000_001, [2]) succeeds
}

test "times reach both ends of an Int, and no further" {
  var log = log_of(33, [exact, Sensor { ..exact, interval: Int.max_value() }])
  first = Int.min_value()
  last = Int.max_value()
  log.append(0, first, [1])
  expect log.append(0, last - 9, [2, 3]) fails BadTime.overflow
  expect log.append(1, 0, [1, 2, 3]) fails BadTime.overflow

  log.append(0, last - 10, [2, 3])
  expect log.readings(0).map(reading => reading.time) == [first, last - 10, last]
}

test "an append can't span more time than an Int holds, even if each of its times fits" {
  var log = log_of(33, [Sensor { ..exact, interval: Int.max_value() }])
  expect log.append(0, Int.min_value(), [1, 2, 3]) fails BadTime.overflow

  log.append(0, Int.min_value(), [1, 2])
  expect log.readings(0).map(reading => reading.time) == [Int.min_value(), -1]
}

// What the caller is told, if an append of this many readings is refused.
fn BuoyLog.refusal(
  edit self,
  sensor: Int,
  start: Int,
  count: Size,
  is_marked: Bool = false,
) -> Text? {
  refusal_of(() => @append(sensor, start, List.filled(count, i32(0)), is_marked))
}

const too_late =
  "the readings' last time, or the time from their first to their last, doesn't fit in an Int"

test "a refusal for too much time gives both of its causes" {
  var log = log_of(121, [Sensor { interval: Int.max_value(), max_error: 8, max_calm_change: 200 }])
  expect log.refusal(0, Int.min_value(), 3) == too_late
  expect log.refusal(0, 1, 2) == too_late
  expect log.refusal(0, Int.min_value(), 2) is none
  expect log.readings(0).map(reading => reading.time) == [Int.min_value(), -1]
}

test "an append is refused with a message that's true of it, or else accepted" (
  interval: Interval,
  latest: Int,
  start: Int,
  is_marked: Bool,
) {
  for (sensor, count) in [(0, 1), (0, 2), (0, 3), (0, 300), (1, 1)] {
    var log = log_of(33, [Sensor { ..exact, interval }])
    log.append(0, latest, [0])
    duration = i128(count - 1) * interval
    truths: List<(Text, Bool)> = [
      ("the log has no sensor {sensor}", sensor != 0),
      (
        "new readings have to start after the sensor's latest, at {latest}",
        start <= latest and not is_marked,
      ),
      (too_late, max(start + duration, duration) > Int.max_value()),
    ]

    if log.refusal(sensor, start, count, is_marked) is some(message) {
      expect truths.has((message, true))
    } else {
      expect truths.all(((_, is_true)) => not is_true)
    }
  }
}

type Found { time: Int }

test "a reader can stop early" {
  var log = log_of(33, [exact])
  log.append(0, 0, slope)
  expect log.each_reading(0, reading => {
    if reading.value >= 8 { fail Found { time: reading.time } }
  }) fails Found { time: 20 }
}

const coarse = Sensor { ..exact, max_error: 4 }  // This allows three bits to be dropped.

// Adds a block that carries on from the time and the level of the sensor's latest reading.
fn BuoyLog.add(edit self, sensor: Size, rises: [i32]) {
  channel = @channels[sensor]
  @append(sensor, channel.latest_time + 10, rises.map(rise => channel.latest_value + rise))
}

// The error in each of a sensor's full blocks, oldest first.
fn BuoyLog.errors(self, sensor: Size) -> List<u32> {
  @readings(sensor).chunks(256).map(block => block[0].error)
}

test "the oldest blocks fade first, and a new one stays exact if it can" {
  var log = log_of(53, [coarse])
  for _ in 0..4 { log.add(0, slope) }
  expect log.errors(0) == [0, 0, 0, 0]

  // It's two rows short, and each bit that a block loses frees one.
  log.add(0, slope)
  expect log.errors(0) == [1, 1, 0, 0, 0]

  // The sweep goes on from the third block, and has to pass the new one twice. Then one more row
  // would do, but it takes two, since it doesn't slide 36 rows for the sake of one.
  log.add(0, slope)
  expect log.errors(0) == [4, 4, 2, 2, 2, 2]
  expect log.readings(0)[3] is Reading { time: 40, value: 11, error: 4, low: 8, high: 15, .. }
  expect log.free_space() == 32 and log.discarded(0) is none
}

test "nothing is discarded until every block is at its minimum, even the new one" {
  var log = log_of(40, [coarse])
  for _ in 0..5 { log.add(0, slope) }
  expect log.errors(0) == [4, 4, 4, 4, 4] and log.discarded(0) is none

  log.add(0, slope)
  expect log.errors(0) == [4, 4, 4, 4, 4]
  expect log.discarded(0) == Period { first: 10, last: 2560, count: 256 }
}

test "a long append's later block stays exact in the room that its first one's discard left" {
  var log = log_of(33, [coarse])
  log.add(0, List.filled_by(256, i => i32(i << 23)))
  log.append(0, 9000, slope + slope.reversed())
  expect log.errors(0) == [4, 0] and log.discarded(0)?.count == 256
}

test "each sensor keeps its own minimum precision" {
  var log = log_of(33, [exact, coarse, Sensor { ..exact, max_error: 100 }])
  for _ in 0..5 {
    for sensor in 0..3 { log.add(sensor, slope) }
  }

  expect log.errors(0) == [0] and log.errors(1) == [4] and log.errors(2) == [64, 64]
}

// The slope with one reading far out of line. It takes as many rows as any other.
fn spike() -> List<i32> {
  var readings = slope
  readings[10] = 1000
  readings
}

test "a sharp block stays exact until every calm one is at its minimum" {
  var log = log_of(35, [coarse])
  log.add(0, spike())
  for _ in 0..3 { log.add(0, slope) }
  expect log.errors(0) == [0, 4, 4, 4]
}

test "a new sharp block is spared too, and the oldest sharp one is narrowed first" {
  var log = log_of(38, [coarse]), one_short = log_of(37, [coarse])
  for block in [slope, spike(), slope, spike()] {
    log.add(0, block)
    one_short.add(0, block)
  }

  expect log.errors(0) == [4, 0, 4, 0]
  expect one_short.errors(0) == [4, 1, 4, 0]
}

test "sharp blocks are narrowed before anything is discarded" {
  var log = log_of(33, [coarse])
  for block in [slope, spike(), spike(), spike()] { log.add(0, block) }
  expect log.discarded(0) is none

  log.add(0, spike())
  expect log.errors(0) == [4, 4, 4, 4] and log.discarded(0)?.count == 256
}

test "a change is sharp if it's over the limit, up or down, even between two blocks" {
  var log = log_of(33, [exact])
  blocks: List<List<i32>> = [[5000, 5100, 5000], [4900], [4799], [4799, 4900], [4900]]
  for i, block in blocks { log.append(0, 100 * i, block) }
  expect log.readings(0).filter(r => r.in_sharp_block).map(r => r.time) == [200, 300, 310]
}
