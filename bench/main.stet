// Fills a large log several times over, timing each stage, and then checks every surviving reading.
// Its one argument is the log's size in KiB.

import buoylog { BuoyLog, Sensor, block_size }

const sensor_count = 8
const pattern_size = 1 << 16

data Usage {}
data Broken { rule: Text }

Usage is Shown {
  fn text(self) -> Text { "usage: bench KIB" }
}

// Readings that each sensor repeats: 12 bits of noise, with a spike in one block out of sixteen.
fn make_pattern() -> List<i32> {
  List.filled_by(pattern_size, i => {
    noise = i32((u32(i) *% 2_654_435_761) >> 20)
    if i % (16 * block_size) == 100 { noise + 50_000 } else { noise }
  })
}

// Each sensor has had the readings before `time`.
type Buoy { log: BuoyLog, pattern: List<i32>, time: Int = 0 }

// Appends a block for each sensor until `is_over`, and prints how long that took.
fn Buoy.run<E>(edit self, stage: Str, is_over: fn(BuoyLog, Int) -> Bool fails E) {
  first_time = @time
  started = Clock.monotonic()
  var slowest = 0s, latest = started
  loop {
    at = @time % pattern_size
    for sensor in 0..sensor_count { @log.append(sensor, @time, @pattern[at..at + block_size]) }
    @time += block_size

    now = Clock.monotonic()
    slowest = max(slowest, now - latest)
    latest = now
    if is_over(@log, @time) { break }
  }

  count = (@time - first_time) * sensor_count
  Console.print("{stage}: {rate(count, latest - started)}, longest pause {slowest}")
}

fn rate(count: Int, elapsed: Duration) -> Text {
  nanoseconds = elapsed.float_seconds() * 1e9 / F64(count)
  "{count.with_commas()} readings at {nanoseconds.to_fixed(2)} ns each"
}

fn Buoy.check(self) {
  started = Clock.monotonic()
  var survivors = 0
  for sensor in 0..sensor_count {
    lost = @log.discarded(sensor) else fail Broken { rule: "a loss wasn't recorded" }
    if lost.first != 0 or lost.count != lost.last + 1 { fail Broken { rule: "a period is wrong" } }

    var next = lost.count
    @log.each_reading(sensor, reading => {
      if reading.time != next { fail Broken { rule: "a reading is missing" } }
      if not (reading.low <= @pattern[next % pattern_size] <= reading.high) or reading.error > 64 {
        fail Broken { rule: "a reading's bounds are wrong" }
      }

      next += 1
    })

    if next != @time { fail Broken { rule: "the newest readings are missing" } }
    survivors += next - lost.count
  }

  Console.print("reading and checking: {rate(survivors, Clock.monotonic() - started)}")
}

fn main() {
  [argument] = Env.args() else fail Usage {}
  kib = argument.to_int() else fail Usage {}
  space = Size.of(kib.checked_mul(1024) else fail Usage {}) else fail Usage {}

  settings = Sensor { interval: 1, max_error: 64, max_calm_change: 10_000 }
  var buoy = Buoy {
    log: BuoyLog.new(space, List.filled(sensor_count, settings)),
    pattern: make_pattern(),
  }

  buoy.run("filling", (log, _) => log.free_space() < 5000)
  buoy.run("fading", (log, _) => log.discarded(0) is not none)
  end = 3 * buoy.time
  buoy.run("discarding", (_, time) => time >= end)
  buoy.check()
}
