// Checking a copy without opening it.

import buoylog { BuoyLog, check_copy, read_label }
import ./copies { Broken, checked, deliver_or_break, saved }
import ./damage { expect_damage_is_refused }
import ./samples { full, tide }
import ./voyages { voyage }

test "a good copy passes, in pieces of any size and whatever follows it" (
  seed: u64,
  has_set_backs: Bool,
  after: List<u8>,
) {
  trip = if has_set_backs { voyage(seed).with_set_backs(seed) } else { voyage(seed) }
  var log = trip.empty_log()
  for batch in trip.batches { batch.append_to(edit log) }

  bytes = saved(log, 7) + after
  for step in [1, 100, 4096] { expect checked(bytes, step) == read_label(bytes) }
}

test "so does a new log's, even with no sensors" {
  count = each(0, 1, 300)
  expect checked(saved(BuoyLog.new(65_536, List.filled(count, tide)))).sensor_count == count
}

fn copy_in_version(version: Int) -> List<u8> {
  var log = BuoyLog.new(4096, [tide, tide])
  log.append(0, 0, full)
  log.append(0, if version == 1 { 256 } else { 0 }, [1, 2], clock_was_set_back: true)
  saved(log)
}

test "every cut and every changed byte is found" {
  expect_damage_is_refused(copy_in_version(each(1, 2)), bytes => { _ = checked(bytes) })
}

fn check_then_break(bytes: [u8]) {
  var at = 0
  _ = check_copy((edit piece) => deliver_or_break(bytes, edit at, edit piece))
}

test "a reader's failure isn't taken for damage, and it isn't called after the copy's end" {
  bytes = copy_in_version(1)
  expect check_then_break(bytes[..each(0, 20, 60, bytes.size - 1)]) fails Broken {}
  expect check_then_break(bytes) succeeds
}
