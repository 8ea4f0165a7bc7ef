// Times saving a full log to memory and opening it again, once when it has just filled and once
// when it has faded. It fails if the opened log differs. Its arguments are the log's size in KiB,
// and the readings in each block. With `back` after those, every append sets its clock back.

import buoylog { BuoyLog, Sensor }

const sensor_count = 8

data Usage {}
data Differs {}

Usage is Shown {
  fn text(self) -> Text { "usage: restart KIB READINGS [back]" }
}

Differs is Shown {
  fn text(self) -> Text { "the opened log differs from the saved one" }
}

fn digest(log: BuoyLog) -> u64 {
  var sum = u64(log.free_space())
  for sensor in 0..sensor_count {
    lost = log.discarded(sensor)
    for n in [log.latest_time(sensor), lost?.first, lost?.last, lost?.count] {
      sum = (sum ^ u64.wrap(n else 0)) *% 0x100_0000_01b3
    }

    log.each_reading(sensor, reading => {
      sum = (sum ^ u64.wrap(reading.time ^ reading.low ^ (Int(reading.error) << 32)))
        *% 0x100_0000_01b3
    })
  }

  sum
}

fn restart(stage: Str, log: BuoyLog, edit storage: [u8]) -> BuoyLog {
  var size = 0, at = 0
  started = Clock.monotonic()
  log.save(1, piece => {
    storage[size..size + piece.size].copy_from(piece)
    size += piece.size
  })

  saved = Clock.monotonic()
  opened = BuoyLog.open(log.space(), (edit buffer) => {
    count = min(buffer.size, size - at)
    buffer[..count].copy_from(storage[at..at + count])
    at += count
    count
  })

  Console.print("{stage}: saving {saved - started}, opening {Clock.monotonic() - saved}")
  if digest(opened) != digest(log) { fail Differs {} }
  opened
}

// Gives each sensor a block of 12-bit noise in turn, until `is_over`.
fn sail<E>(edit log: BuoyLog, count: Size, goes_back: Bool, is_over: fn(BuoyLog) -> Bool fails E) {
  noise = List.filled_by(count, i => i32((u32(i) *% 2_654_435_761) >> 20))
  while not is_over(log) {
    for sensor in 0..sensor_count {
      start = (log.latest_time(sensor) else 0) + if goes_back { -count } else { 1 }
      log.append(sensor, start, noise, clock_was_set_back: goes_back)
    }
  }
}

fn main() {
  arguments = Env.args()
  [kib_text, count_text, ..] = arguments else fail Usage {}
  goes_back = match arguments[2..] {
    [] => false
    ["back"] => true
    else => fail Usage {}
  }

  kib = u32.of(kib_text.to_int() else fail Usage {}) else fail Usage {}
  count = count_text.to_int() else fail Usage {}
  if not (1 <= count <= buoylog.block_size) { fail Usage {} }

  settings = Sensor { interval: 1, max_error: 64, max_calm_change: 10_000 }
  var log = BuoyLog.new(Int(kib) * 1024, List.filled(sensor_count, settings))
  var storage = List.filled(log.space(), u8(255))
  sail(edit log, count, goes_back, now => now.free_space() < 5000)
  log = restart("filled", log, edit storage)
  sail(edit log, count, goes_back, now => now.discarded(0) is not none)
  _ = restart("faded", log, edit storage)
}
