import ./copies { saved }
import ./damage { expect_damage_is_refused }

test "a copy in each version of the format still opens" {
  expect version_1().check() succeeds
  expect version_2().check() succeeds
}

// This one is for as long as `save` writes those versions.
test "and the same log is still saved as the same bytes" {
  for recording in [version_1(), version_2()] { expect saved(recording.log, -7) == recording.bytes }
}

test "a copy in version 2 is refused if it's cut short, or any one of its bytes is changed" {
  expect_damage_is_refused(version_2().bytes, bytes => { _ = opened(bytes) })
}
