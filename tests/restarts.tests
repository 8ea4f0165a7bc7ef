import ./voyages { odd_voyage, voyage }

test "restarting after every append changes no answer" (seed: u64) {
  expect compare_restarts(voyage(seed), 1) succeeds
}

test "nor does restarting now and then, where sweeps pause many times" (seed: u64) {
  expect compare_restarts(voyage(seed, 10), 40) succeeds
}

test "nor at the ends of an i32 and an Int" (seed: u64) {
  expect compare_restarts(odd_voyage(seed, :extremes), 4) succeeds
}

test "nor when clocks are set back" (seed: u64) {
  expect compare_restarts(voyage(seed).with_set_backs(seed), 1) succeeds
  expect compare_restarts(odd_voyage(seed, :extremes).with_set_backs(seed), 4) succeeds
}

// test/vectors.sh runs many more of these, in an optimized build.
test "nor with hundreds of sensors, tiny blocks or a long silence" {
  oddity = each(voyages.Oddity.many_sensors, :tiny_blocks, :silent_sensor)
  expect compare_restarts(odd_voyage(u64(each(0..4)), oddity), oddity.appends / 10) succeeds
}
