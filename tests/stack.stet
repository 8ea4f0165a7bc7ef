// Small programs, each in a function of its own, whose machine code test/stack.py measures. Their
// visitors, writers and readers keep next to nothing on the stack.

import buoylog { BuoyLog, Sensor, check_copy, read_label }
import hint
import ./copies { deliver }

// The log of README.md's first example.
inline fn first_example() -> BuoyLog {
  var log = BuoyLog.new(4096, [Sensor { interval: 60, max_error: 8, max_calm_change: 200 }])
  for block in 0..40 {
    log.append(0, block * 256 * 60, List.filled_by(256, i => i32(i - 1800)))
  }

  log
}

inline fn read_back(log: BuoyLog) -> Int {
  var total = 0
  log.each_reading(0, reading => { total += reading.value })
  total + log.readings(0).size
}

inline fn save(log: BuoyLog) -> List<u8> {
  var bytes = List<u8>()
  log.save(1, piece => bytes.extend(piece))
  bytes
}

inline fn check(bytes: [u8]) -> Int {
  var at = 0
  check_copy((edit piece) => deliver(bytes, edit at, edit piece)).number + read_label(bytes).space
}

inline fn open(bytes: [u8]) -> BuoyLog {
  var at = 0
  BuoyLog.open(4096, (edit piece) => deliver(bytes, edit at, edit piece))
}

fn appending() -> Int {
  hint.no_inline()
  log = first_example()
  (log.discarded(0)?.count else 0) + (log.latest_time(0) else 0) + log.settings(0).interval
}

fn reading() -> Int {
  hint.no_inline()
  read_back(first_example())
}

fn saving() -> Int {
  hint.no_inline()
  check(save(first_example()))
}

// It makes all the other calls too, whose stack mustn't add to this one's.
fn opening() -> Int {
  hint.no_inline()
  bytes = save(first_example())
  check(bytes) + read_back(open(bytes))
}

fn main() {
  Console.print("{appending()} {reading()} {saving()} {opening()}")
}
