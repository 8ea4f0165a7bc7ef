import buoylog { BuoyLog, Sensor }
import bytes
import sim
import ./copies { opened, saved }
import ./voyages { Oddity, odd_voyage }

const gauge = Sensor { interval: 1, max_error: 2, max_calm_change: 9 }

// The estimate includes the allocator's rounding, so the ring is given a size that it doesn't
// round.
test "the bookkeeping fits in its share of the space" {
  count = each(0, 1, 2, 9, 15, 1000)
  space = 4096 + 128 + 96 * count
  var log = BuoyLog.new(space, List.filled(count, gauge))
  expect log.free_space() == 4096

  for id in 0..count { log.append(id, 0, List.filled_by(600, i => i32(i))) }
  expect measure(log) <= space
}

fn measure<T: Owned>(value: T) -> Int {
  bytes.memory_size(value) else panic("a log holds only numbers and lists")
}

// What the allocator adds to a request for this many bytes.
fn rounding(size: Size) -> Int {
  measure(List.filled(size, u8(0))) - measure(List<u8>()) - size
}

test "a log of any size takes only its space, and the allocator's rounding of its ring" (
  extra: u16,
  count: u8,
) {
  log = BuoyLog.new(1184 + 96 * Int(count) + extra, List.filled(count, gauge))
  expect measure(log) <= log.space() + rounding(log.free_space())
}

// Unlike the estimate, this counts a list's spare capacity, and what's freed again.
test "making a log asks for no more than its space" (extra: u16, count: u8) {
  space = 1184 + 96 * Int(count) + extra
  sensors = List.filled(count, gauge)
  own_fields = measure(BuoyLog.new(1184, []))
  asked = sim.bytes_allocated(() => { _ = BuoyLog.new(space, sensors) })
  expect own_fields + asked <= space
}

test "opening a log asks for no more than its space" (extra: u16, count: u8) {
  sensors = List.filled(count, gauge)
  var log = BuoyLog.new(1184 + 96 * Int(count) + extra, sensors)
  for id in 0..sensors.size { log.append(id, 0, List.filled_by(100, i => i32(i * id))) }

  stored = saved(log)
  own_fields = measure(BuoyLog.new(1184, []))
  asked = sim.bytes_allocated(() => { _ = opened(stored) })
  expect own_fields + asked <= log.space()
  expect measure(opened(stored)) == measure(log)
}

// A ring is rounded the most when it's one row over a power of two.
test "the allocator's rounding takes a log at most 4 KiB over its space" {
  count = each(1, 2, 65, 1025)
  space = (1 << each(10..=22)) + 32 + 128 + 96 * count
  expect measure(BuoyLog.new(space, List.filled(count, gauge))) <= space + 4096
}

test "a voyage doesn't change the memory that a log takes" {
  trip = odd_voyage(1, each(Oddity.all))
  var log = trip.empty_log()
  before = measure(log)
  for batch in trip.batches { log.append(batch.sensor, batch.start, batch.readings) }
  expect measure(log) == before
}

test "a list of readings asks for 32 bytes for each" (count: u16) {
  var log = BuoyLog.new(4096, [Sensor { interval: 1, max_error: 8, max_calm_change: 200 }])
  log.append(0, 0, List.filled_by(count, i => i32(i % 16)))
  var listed = 0
  asked = sim.bytes_allocated(() => { listed = log.readings(0).size })
  expect asked == 32 * listed
}
