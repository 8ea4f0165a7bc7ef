// The owner's examples of saving a log and opening it again.

import buoylog { BuoyLog, Label, Period, Reading, Sensor, read_label }
import sim
import ./copies { Broken, deliver_or_break, opened, restarted, saved }
import ./damage { expect_damage_is_refused }
import ./samples { bits_lost, first_example, full, log_after, short, thermometer, tide }
import ./voyages { voyage }

test "a copy's start gives its number and its log's space" {
  number = each(7, Int.min_value(), Int.max_value())
  bytes = saved(first_example(), number)
  expect bytes.size <= 4064
  expect read_label(bytes[..buoylog.label_size])
    == Label { number, space: 4096, free_space: 32, sensor_count: 1 }
}

test "a copy doesn't hold the log's free space" {
  expect saved(log_after(67_108_864, tide, [full])).size <= 640
  expect saved(BuoyLog.new(4096, [])).size <= 128
}

test "a copy takes its blocks' bytes, and less than the log's bookkeeping" (seed: u64) {
  trip = voyage(seed)
  var log = trip.empty_log()
  for batch in trip.batches {
    log.append(batch.sensor, batch.start, batch.readings)
    expect saved(log).size == 56 + 44 * trip.sensors.size + 32 * trip.rows - log.free_space()
  }
}

test "saving allocates nothing, and hands over at most 4,096 bytes at a time" {
  log = log_after(65_536, tide, List.filled(158, full))
  var largest = 0
  expect sim.bytes_allocated(() => log.save(1, piece => { largest = max(largest, piece.size) }))
    == 0
  expect largest == 4096
}

test "saving stops when its writer fails, and leaves the log as it was" {
  log = log_after(65_536, tide, List.filled(158, full))
  before = log.readings(0)
  last_call = each(1, 2, 16)
  var calls = 0
  expect log.save(1, _ => {
    calls += 1
    if calls == last_call { fail Broken {} }
  }) fails Broken {}

  expect calls == last_call and log.readings(0) == before and log.free_space() == 1056
}

test "an opened log has what was saved, and goes on from its latest time" {
  after = each(0, 4096)
  bytes = saved(first_example(), 7) + List.filled(after, u8(255))
  var log = opened(bytes, 4096, each(1, 4096))
  expect log.sensor_count() == 1 and log.settings(0) == thermometer
  expect log.space() == 4096 and log.free_space() == 32
  expect log.discarded(0) == Period { first: 0, last: 245_700, count: 4096 }
  expect log.readings(0).size == 6144 and log.readings(0) == first_example().readings(0)
  expect log.readings(0)[0] is Reading { time: 245_760, value: -1793, error: 8, .. }
  expect log.latest_time(0) == 614_340
  expect log.append(0, 614_340, [1]) fails buoylog.BadTime.not_after(614_340)
  expect log.append(0, 614_341, [1]) succeeds
}

test "a short block still owes its bit after a restart" {
  var log = restarted(log_after(1472, tide, [short, full, full, full]))
  expect bits_lost(log) == [0, 1, 1, 1]

  log.append(0, 4000, short)
  expect bits_lost(log) == [2, 2, 2, 1, 0] and log.free_space() == 0
}

test "a sweep goes on from where it paused before a restart" {
  var log = restarted(log_after(65_536, tide, List.filled(158, full)))
  expect bits_lost(log) == List.filled(46, 1) + List.filled(112, 0) and log.free_space() == 1056

  for i in 158..161 { log.append(0, 1000 * i, full) }
  expect bits_lost(log) == List.filled(79, 1) + List.filled(82, 0) and log.free_space() == 864
}

test "a sensor's latest reading outlives its block and a restart" {
  var before = BuoyLog.new(1472, [u32(200), 5000, 0].map(max_calm_change => Sensor {
    interval: 1,
    max_error: 0,
    max_calm_change,
  }))

  before.append(0, 0, List.filled(8, i32(0)))
  for i in 0..3 { before.append(1, 1000 * i, full) }

  var log = restarted(before)
  expect log.readings(0).is_empty() and log.discarded(0) == Period { first: 0, last: 7, count: 8 }
  expect log.latest_time(0) == 7 and log.latest_time(1) == 2255 and log.latest_time(2) is none
  expect log.append(0, 7, [0]) fails buoylog.BadTime.not_after(7)

  reading = each(i32(200), 201)
  log.append(0, 8, [reading])
  expect log.readings(0)[0].in_sharp_block == (reading == 201)
}

test "a log that needs more than can be spared is refused before that's taken" {
  bytes = saved(log_after(67_108_864, tide, [full]))
  expect opened(bytes, 67_108_863) fails :needs_space(67_108_864)
  expect sim.bytes_allocated(() => {
    _ = opened(bytes, 67_108_863) catch _ { return }
  }) == 0

  log = opened(bytes, 100_000_000)
  expect log.space() == 67_108_864 and log.free_space() == 67_108_224
}

test "a new log survives a restart, even with no sensors" {
  count = each(0, 1)
  log = restarted(BuoyLog.new(67_108_864, List.filled(count, tide)))
  expect log.sensor_count() == count and log.space() == 67_108_864
  expect log.free_space() == 67_108_736 - 96 * count
  expect count == 0 or (log.latest_time(0) is none and log.readings(0).is_empty())
}

test "opening stops when its reader fails, and that isn't taken for damage" {
  bytes = saved(log_after(65_536, tide, List.filled(158, full)))
  good = bytes[..each(0, 20, 60, 5000, bytes.size - 1)]
  var at = 0
  expect BuoyLog.open(
    65_536,
    (edit piece) => deliver_or_break(good, edit at, edit piece),
  ) fails Broken {}
}

test "a reader isn't called again once it has delivered the copy" {
  bytes = saved(first_example())
  var at = 0
  expect BuoyLog.open(4096, (edit piece) => {
    deliver_or_break(bytes, edit at, edit piece[..1])
  }) succeeds
}

test "a copy is refused if it's cut to any shorter length, or any one of its bytes is changed" {
  expect_damage_is_refused(saved(first_example(), 7), bytes => { _ = opened(bytes) })
}

test "blank flash isn't a saved log" {
  blank = List.filled(4096, each(u8(0), 255))
  expect opened(blank) fails :not_a_log
  expect read_label(blank) fails :not_a_log
}

// These logs differ only in their last block, so nothing but the checksum can refuse a mixture.
test "a new label on an old copy's blocks is damaged" {
  old_copy = saved(log_after(4096, tide, [full, full]), 7)
  new_copy = saved(log_after(4096, tide, [full, full.reversed()]), 8)
  for cut in 0..=new_copy.size {
    left = concat([new_copy[..cut], old_copy[cut..]])
    if left != old_copy and left != new_copy { expect opened(left) fails :damaged }
  }
}
