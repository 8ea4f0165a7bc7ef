// A copy in each version of the format, from the first release that wrote that version. Every later
// release has to open them, on any machine, so never change their bytes.

import buoylog { BuoyLog, Sensor }
import codec
import ./copies { opened }
import ./restarts { compare_logs }
import ./samples { thermometer }

// A recorded copy, and the log that it was made from. `gap` is a time that's later than any
// sensor's latest, and is left between further appends.
pub data Recording { bytes: List<u8>, log: BuoyLog, gap: Int }

const version_1_hex = embed "version_1.hex"
const version_2_hex = embed "version_2.hex"

fn from_hex(lines: [u8]) -> List<u8> {
  codec.from_hex(lines.replace("\n", "")) else panic("a recorded copy isn't hex")
}

fn noise(count: Size, bits: Int) -> List<i32> {
  List.filled_by(count, i => i32.wrap((i + 1) * 2_654_435_761) >> (32 - bits))
}

// Sensor 0 has lost its only block, and sensor 3 never had one. Sensor 1's blocks are sharp, some
// of them owe bits, and their sweep has paused. Sensor 2's are calm, and at their smallest.
pub fn version_1() -> Recording {
  var log = BuoyLog.new(1728, [
    Sensor { interval: 1, max_error: 0, max_calm_change: u32.max_value() },
    Sensor { interval: 60, max_error: 100, max_calm_change: 0 },
    Sensor { interval: 7, max_error: 1000, max_calm_change: u32.max_value() },
    Sensor { interval: 1 << 40, max_error: 5, max_calm_change: 6 },
  ])

  log.append(0, -300, noise(256, 32))
  log.append(1, 0, noise(256, 14))
  for i, count in [24, 100, 200, 41] { log.append(1, 100_000 * (i + 1), noise(count, 13)) }
  for i, count in [24, 64, 1, 24, 3] { log.append(2, 1000 * i, noise(count, 12)) }
  Recording { bytes: from_hex(version_1_hex), log, gap: 1_000_000 }
}

// Sensor 0 has lost all of its blocks, and its latest time is inside their period. Sensor 1's
// surviving blocks go back and repeat. Sensor 2 never went back, and sensor 3 has no readings.
pub fn version_2() -> Recording {
  var log = BuoyLog.new(1568, List.filled(4, Sensor { ..thermometer, max_error: 0 }))
  for start in [-500, 4_000_000_000, 240] {
    log.append(0, start, noise(3, 12), clock_was_set_back: true)
  }

  log.append(1, 9000, noise(256, 32))
  log.append(2, 0, noise(24, 12))
  for start in [5000, 5000, -60] {
    log.append(1, start, noise(24, 12), clock_was_set_back: true)
  }

  Recording { bytes: from_hex(version_2_hex), log, gap: 10_000 }
}

// The copy opens as the log that it was made from, and goes on like it.
pub fn Recording.check(self) {
  var log = opened(@bytes), expected = copy @log
  for i in 0..20 {
    compare_logs(log, expected, i)
    log.append(i % 3, @gap * (i + 1), noise(8 + i, 12))
    expected.append(i % 3, @gap * (i + 1), noise(8 + i, 12))
  }
}
