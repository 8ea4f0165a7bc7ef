import buoylog { BuoyLog, Sensor }
import bytes

// The estimate includes the allocator's rounding, so the ring is given a size that it doesn't
// round.
test "the bookkeeping fits in its share of the space" {
  count = each(0, 1, 2, 9, 15, 1000)
  space = 4096 + 128 + 96 * count
  sensor = Sensor { interval: 1, max_error: 2, max_calm_change: 9 }
  var log = BuoyLog.new(space, List.filled(count, sensor))
  expect log.free_space() == 4096

  for id in 0..count { log.append(id, 0, List.filled_by(600, i => i32(i))) }
  expect (bytes.memory_size(log) else panic("a log holds only numbers and lists")) <= space
}
