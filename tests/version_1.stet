// A copy that the first release to save logs wrote. Every later one has to open it, on any machine,
// so never change these bytes.

import buoylog { BuoyLog, Sensor }
import codec
import ./copies { opened, saved }
import ./restarts { compare_logs }

const hex = embed "version_1.hex"

fn recorded_copy() -> List<u8> {
  codec.from_hex(hex.replace("\n", "")) else panic("version_1.hex isn't hex")
}

pub fn noise(count: Size, bits: Int) -> List<i32> {
  List.filled_by(count, i => i32.wrap((i + 1) * 2_654_435_761) >> (32 - bits))
}

// Sensor 0 has lost its only block, and sensor 3 never had one. Sensor 1's blocks are sharp, some
// of them owe bits, and their sweep has paused. Sensor 2's are calm, and at their smallest.
fn recorded_log() -> BuoyLog {
  var log = BuoyLog.new(1728, [
    Sensor { interval: 1, max_error: 0, max_calm_change: u32.max_value() },
    Sensor { interval: 60, max_error: 100, max_calm_change: 0 },
    Sensor { interval: 7, max_error: 1000, max_calm_change: u32.max_value() },
    Sensor { interval: 1 << 40, max_error: 5, max_calm_change: 6 },
  ])

  log.append(0, -300, noise(256, 32))
  log.append(1, 0, noise(256, 14))
  for i, count in [24, 100, 200, 41] { log.append(1, 100_000 * (i + 1), noise(count, 13)) }
  for i, count in [24, 64, 1, 24, 3] { log.append(2, 1000 * i, noise(count, 12)) }
  log
}

// The copy opens as the log that it was made from, and goes on like it.
pub fn check_version_1() {
  var log = opened(recorded_copy()), expected = recorded_log()
  for i in 0..20 {
    compare_logs(log, expected, i)
    log.append(i % 3, 1_000_000 * (i + 1), noise(8 + i, 12))
    expected.append(i % 3, 1_000_000 * (i + 1), noise(8 + i, 12))
  }
}

test "a copy in version 1 of the format still opens" { expect check_version_1() succeeds }

// This one is for as long as `save` writes version 1 for a log whose times only rise.
test "and the same log is still saved as the same bytes" {
  expect saved(recorded_log(), -7) == recorded_copy()
}
