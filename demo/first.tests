import sim
import /tests/samples { thermometer }

test "getting the oldest reading of a full 4 MiB log takes no memory" {
  set_time_limit(120s)

  var log = BuoyLog.new(4_194_304, [thermometer])
  readings = List.filled_by(256, i => i32(i % 16))
  for block in 0..131_000 { log.append(0, block * 256 * 60, readings) }

  expect sim.bytes_allocated(() => { _ = oldest_reading(log, 0) }) == 0
  expect oldest_reading(log, 0) is some(Reading { time: 0, value: 7, error: 8, .. })
}

test "a sensor with no readings has no oldest" {
  expect oldest_reading(BuoyLog.new(4096, [thermometer]), 0) is none
}
