// A copy that the first release to set clocks back wrote. Every later one has to open it, on any
// machine, so never change these bytes.

import buoylog { BuoyLog, Sensor }
import codec
import ./copies { opened, saved }
import ./restarts { compare_logs }
import ./version_1 { noise }

const hex = embed "version_2.hex"

fn recorded_copy() -> List<u8> {
  codec.from_hex(hex.replace("\n", "")) else panic("version_2.hex isn't hex")
}

// Sensor 0 has lost all of its blocks, and its latest time is inside their period. Sensor 1's
// surviving blocks go back and repeat. Sensor 2 never went back, and sensor 3 has no readings.
fn recorded_log() -> BuoyLog {
  sensor = Sensor { interval: 60, max_error: 0, max_calm_change: 200 }
  var log = BuoyLog.new(1568, List.filled(4, sensor))
  for start in [-500, 4_000_000_000, 240] {
    log.append(0, start, noise(3, 12), clock_was_set_back: true)
  }

  log.append(1, 9000, noise(256, 32))
  log.append(2, 0, noise(24, 12))
  for start in [5000, 5000, -60] {
    log.append(1, start, noise(24, 12), clock_was_set_back: true)
  }

  log
}

// The copy opens as the log that it was made from, and goes on like it.
pub fn check_version_2() {
  var log = opened(recorded_copy()), expected = recorded_log()
  for i in 0..20 {
    compare_logs(log, expected, i)
    log.append(i % 3, 10_000 * (i + 1), noise(8 + i, 12))
    expected.append(i % 3, 10_000 * (i + 1), noise(8 + i, 12))
  }
}

test "a copy in version 2 of the format still opens" { expect check_version_2() succeeds }

// This one is for as long as `save` writes version 2.
test "and the same log is still saved as the same bytes" {
  expect saved(recorded_log(), -7) == recorded_copy()
}

test "it's refused if it's cut short, or any one of its bytes is changed" {
  var bytes = recorded_copy()
  change = each(u8(1), 3, 0x80, 0xff)
  for at in 0..bytes.size {
    expect opened(bytes[..at]) fails :damaged
    bytes[at] ^= change
    if at < 8 { expect opened(bytes) fails :not_a_log } else { expect opened(bytes) fails :damaged }
    bytes[at] ^= change
  }
}
