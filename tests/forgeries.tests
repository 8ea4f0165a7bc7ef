// Copies that were changed, and then given checksums that match.

import buoylog { BuoyLog, Sensor }
import random
import ./copies { checked, opened, restarted, saved, seal }
import ./restarts { compare_logs }
import ./voyages { odd_voyage, voyage }

// Only a copy in version 2 may have times that go back.
fn check_readings(log: BuoyLog, may_go_back: Bool) {
  for sensor in 0..log.sensor_count() {
    max_error = log.settings(sensor).max_error
    var latest = log.discarded(sensor)?.last
    for reading in log.readings(sensor) {
      if latest is some(time) { expect may_go_back or time < reading.time }
      expect reading.low <= reading.value <= reading.high and reading.error <= max_error
      latest = reading.time
    }

    if may_go_back and log.readings(sensor).is_empty() and log.discarded(sensor) is some(lost) {
      expect log.latest_time(sensor) is some(time) and lost.first <= time <= lost.last
    } else {
      expect log.latest_time(sensor) == latest
    }
  }
}

// The log can be read, saved and opened, and appended to until it has faded and discarded.
fn check_works(take log: BuoyLog, may_go_back: Bool) {
  check_readings(log, may_go_back)
  compare_logs(restarted(log), log, 0)
  noise = List.filled_by(600, i => i32.wrap(i * 2_654_435_761) >> (i / 256 * 10))
  for sensor in 0..log.sensor_count() {
    latest = log.latest_time(sensor) else 0
    duration = 599 * i128(log.settings(sensor).interval)

    // README.md gives this limit on times.
    if max(i128(latest) + 1, 0) + duration > Int.max_value() { continue }

    log.append(sensor, latest + 1, noise)
    expect log.latest_time(sensor) == Int(latest + 1 + duration)
  }

  check_readings(log, may_go_back)
}

// Changes a few bytes of a voyage's copy at a time, and returns how many of those forgeries opened.
fn try_forgeries(seed: u64, count: Size, has_set_backs: Bool = false) -> Int {
  var rng = random.new(seed), opened_count = 0
  var trip = if rng.below(4) == 0 { odd_voyage(seed, :extremes) } else { voyage(seed) }
  if has_set_backs { trip = trip.with_set_backs(seed) }
  var log = trip.empty_log()
  for batch in trip.batches[..rng.below(trip.batches.size)] { batch.append_to(edit log) }

  genuine = saved(log)
  for _ in 0..count {
    var bytes = copy genuine
    for _ in 0..=rng.below(3) {
      // The records near the start are likelier to be hit than the codes.
      at = rng.below(min(bytes.size, 128 << rng.below(6)))
      bytes[at] = [0, 1, 255, bytes[at] +% 1, bytes[at] -% 1, u8(rng.below(256))][rng.below(6)]
    }

    seal(edit bytes)
    forged = opened(bytes, 16_384) catch _ { continue }
    expect forged.space() <= 16_384 and checked(bytes).space == forged.space()
    check_works(forged, may_go_back: bytes.le32(8) == 2)
    opened_count += 1
  }

  opened_count
}

test "a forgery is refused, or gives a working log" (seed: u64) { _ = try_forgeries(seed, 10) }

test "and so is one whose clocks were set back" (seed: u64) {
  _ = try_forgeries(seed, 10, has_set_backs: true)
}

test "some forgeries do open, and some don't" {
  has_set_backs = each(false, true)
  var count = 0
  for seed in 0..10 { count += try_forgeries(u64(seed), 20, has_set_backs) }
  expect 30 <= count <= 170
}

// It has lost 256 readings from 0 to 255, and has four blocks that have each lost three bits. Its
// sensor's record is at 48, and its first block's at 92.
fn faded_copy() -> List<u8> {
  var log = BuoyLog.new(1280, [Sensor { interval: 1, max_error: 4, max_calm_change: 5000 }])
  log.append(0, 0, List.filled_by(1280, i => i32(i % 256 * 4)))
  saved(log)
}

fn forged(at: Size, byte: u8) -> List<u8> {
  var bytes = faded_copy()
  bytes[at] = byte
  seal(edit bytes)
  bytes
}

test "a later format is refused as that" {
  expect opened(forged(8, 1)) succeeds
  expect opened(forged(8, 3)) fails :later_format(3)
}

test "what no log could have is refused" {
  (at, byte) = each(
    (20, 1),    // A space that isn't whole rows.
    (21, 4),    // A space that's too small for any log.
    (28, 64),   // Free space that the blocks don't leave.
    (39, 1),    // More sensors than the space holds.
    (48, 0),    // No interval.
    (48, 2),    // An interval that makes the blocks overlap.
    (56, 1),    // A precision that the blocks don't have.
    (80, 1),    // More lost readings than their period holds.
    (87, 255),  // Fewer than none.
    (93, 0),    // A block that starts among the lost readings.
    (105, 2),   // Codes beyond the highest reading.
    (108, 1),   // An unknown sensor.
    (114, 33),  // More bits dropped than there are.
    (115, 8),   // More detail than bits.
    (116, 1),   // A bit that's owed by a block with none to spare.
  )

  expect opened(forged(at, u8(byte))) fails :damaged
}

// Its sensor has lost a reading at 9 and then one at 5, and has no others. Its record is at 48.
fn set_back_copy() -> List<u8> {
  exact = Sensor { interval: 1, max_error: 0, max_calm_change: 0 }
  var log = BuoyLog.new(1376, [exact, exact])
  for start in [9, 5] { log.append(0, start, [0], clock_was_set_back: true) }
  log.append(1, 0, List.filled_by(768, i => i32(i % 256 * 4)))
  saved(log)
}

test "what no log could have is refused in version 2 too" {
  (at, byte) = each(
    (64, 10),  // A period that ends before it starts.
    (80, 1),   // One lost reading with two times.
    (92, 0),   // A latest time inside the period, of a sensor that never went back.
    (96, 4),   // A latest time before the period.
    (96, 10),  // One after it.
    (96, 7),   // A third time for two readings.
    (104, 2),  // Overlapping blocks of the other sensor, which never went back.
  )

  var bytes = set_back_copy()
  expect opened(bytes).latest_time(0) == 5
  bytes[at] = u8(byte)
  seal(edit bytes)
  expect opened(bytes) fails :damaged
}
