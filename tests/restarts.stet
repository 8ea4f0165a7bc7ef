// Compares a log that's restarted again and again with one that never is.

import buoylog { BuoyLog }
import random
import ./copies { restarted, saved }
import ./model { Difference }
import ./voyages { Voyage }

// Restarts one of the logs after about one append in every `gap`. It compares their free space
// after every append, and all that they say on both sides of a restart and at the end.
pub fn compare_restarts(trip: Voyage, gap: Size) {
  var steady = trip.empty_log(), log = restarted(steady), rng = random.new(u64(trip.rows))
  for position, batch in trip.batches {
    batch.append_to(edit steady)
    batch.append_to(edit log)
    if log.free_space() != steady.free_space() {
      fail Difference { subject: "free space", position }
    }

    if rng.below(gap) == 0 or position == trip.batches.size - 1 {
      compare_logs(log, steady, position)
      log = restarted(log)
      compare_logs(log, steady, position)
    }
  }
}

pub fn compare_logs(log: BuoyLog, expected: BuoyLog, position: Int) {
  if log.space() != expected.space()
      or log.free_space() != expected.free_space()
      or log.sensor_count() != expected.sensor_count() {
    fail Difference { subject: "sizes", position }
  }

  for sensor in 0..log.sensor_count() {
    if log.settings(sensor) != expected.settings(sensor)
        or log.latest_time(sensor) != expected.latest_time(sensor)
        or log.discarded(sensor) != expected.discarded(sensor)
        or log.readings(sensor) != expected.readings(sensor) {
      fail Difference { subject: "answers for sensor {sensor}", position }
    }
  }

  // A copy also shows what only later appends would, such as the bits that a block owes.
  if saved(log) != saved(expected) { fail Difference { subject: "copies", position } }
}
