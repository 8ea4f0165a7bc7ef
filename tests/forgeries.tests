// Copies that were changed, and then given checksums that match.

import buoylog { BuoyLog, Sensor }
import crc
import random
import ./copies { opened, restarted, saved }
import ./restarts { compare_logs }
import ./voyages { odd_voyage, voyage }

fn seal(edit bytes: [u8]) {
  bytes.store_le32(44, crc.crc32(0, bytes[..44]))
  bytes.store_le64(bytes.size - 8, crc.crc64(0, bytes[..bytes.size - 8]))
}

fn check_readings(log: BuoyLog) {
  for sensor in 0..log.sensor_count() {
    max_error = log.settings(sensor).max_error
    var latest = log.discarded(sensor)?.last
    for reading in log.readings(sensor) {
      if latest is some(time) { expect time < reading.time }
      expect reading.low <= reading.value <= reading.high and reading.error <= max_error
      latest = reading.time
    }

    expect log.latest_time(sensor) == latest
  }
}

// The log can be read, saved and opened, and appended to until it has faded and discarded.
fn check_works(take log: BuoyLog) {
  check_readings(log)
  compare_logs(restarted(log), log, 0)
  noise = List.filled_by(600, i => i32.wrap(i * 2_654_435_761) >> (i / 256 * 10))
  for sensor in 0..log.sensor_count() {
    latest = log.latest_time(sensor) else 0
    duration = 599 * i128(log.settings(sensor).interval)

    // README.md gives these limits, on times and on the readings that a sensor can lose.
    if max(i128(latest) + 1, 0) + duration > Int.max_value() { continue }
    if any id in 0..log.sensor_count() {
      (log.discarded(id)?.count else 0) > Int.max_value() - 100_000
    } {
      return
    }

    log.append(sensor, latest + 1, noise)
    expect log.latest_time(sensor) == Int(latest + 1 + duration)
  }

  check_readings(log)
}

// Changes a few bytes of a voyage's copy at a time, and returns how many of those forgeries opened.
fn try_forgeries(seed: u64, count: Size) -> Int {
  var rng = random.new(seed), opened_count = 0
  trip = if rng.below(4) == 0 { odd_voyage(seed, :extremes) } else { voyage(seed) }
  var log = trip.empty_log()
  for batch in trip.batches[..rng.below(trip.batches.size)] {
    log.append(batch.sensor, batch.start, batch.readings)
  }

  genuine = saved(log)
  for _ in 0..count {
    var bytes = copy genuine
    for _ in 0..=rng.below(3) {
      // The records near the start are likelier to be hit than the codes.
      at = rng.below(min(bytes.size, 128 << rng.below(6)))
      bytes[at] = [0, 1, 255, bytes[at] +% 1, bytes[at] -% 1, u8(rng.below(256))][rng.below(6)]
    }

    seal(edit bytes)
    forged = opened(bytes, 16_384) catch _ { continue }
    expect forged.space() <= 16_384
    check_works(forged)
    opened_count += 1
  }

  opened_count
}

test "a forgery is refused, or gives a working log" (seed: u64) { _ = try_forgeries(seed, 10) }

test "some forgeries do open, and some don't" {
  var count = 0
  for seed in 0..10 { count += try_forgeries(u64(seed), 20) }
  expect 30 <= count <= 170
}

// It has lost 256 readings from 0 to 255, and has four blocks that have each lost three bits. Its
// sensor's record is at 48, and its first block's at 92.
fn small_copy() -> List<u8> {
  var log = BuoyLog.new(1280, [Sensor { interval: 1, max_error: 4, max_calm_change: 5000 }])
  log.append(0, 0, List.filled_by(1280, i => i32(i % 256 * 4)))
  saved(log)
}

fn forged(at: Size, byte: u8) -> List<u8> {
  var bytes = small_copy()
  bytes[at] = byte
  seal(edit bytes)
  bytes
}

test "a later format is refused as that" {
  expect opened(forged(8, 1)) succeeds
  expect opened(forged(8, 3)) fails :later_format(3)
}

test "what no log could have is refused" {
  (at, byte) = each(
    (20, 1),    // A space that isn't whole rows.
    (21, 4),    // A space that's too small for any log.
    (28, 64),   // Free space that the blocks don't leave.
    (39, 1),    // More sensors than the space holds.
    (48, 0),    // No interval.
    (48, 2),    // An interval that makes the blocks overlap.
    (56, 1),    // A precision that the blocks don't have.
    (80, 1),    // More lost readings than their period holds.
    (87, 255),  // Fewer than none.
    (93, 0),    // A block that starts among the lost readings.
    (105, 2),   // Codes beyond the highest reading.
    (108, 1),   // An unknown sensor.
    (114, 33),  // More bits dropped than there are.
    (115, 8),   // More detail than bits.
    (116, 1),   // A bit that's owed by a block with none to spare.
  )

  expect opened(forged(at, u8(byte))) fails :damaged
}
