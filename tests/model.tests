import ./voyages { odd_voyage, voyage }

test "the log keeps exactly what the plain version does" (seed: u64) {
  expect compare(voyage(seed), 1) succeeds
}

test "and does so on longer voyages, where sweeps pause many times" (seed: u64) {
  expect compare(voyage(seed, 10), 50) succeeds
}

test "and with hundreds of sensors" (seed: u64) {
  expect compare(odd_voyage(seed, :many_sensors), 100) succeeds
}

test "and with appends of several blocks" (seed: u64) {
  expect compare(odd_voyage(seed, :long_appends), 1) succeeds
}

test "and with long runs of tiny blocks" (seed: u64) {
  expect compare(odd_voyage(seed, :tiny_blocks), 100) succeeds
}

test "and at the ends of an i32 and an Int" (seed: u64) {
  expect compare(odd_voyage(seed, :extremes), 1) succeeds
}

test "and when clocks are set back" (seed: u64) {
  expect compare(voyage(seed).with_set_backs(seed), 1) succeeds
}

test "and when that's before a long append, or at the ends of an Int" (seed: u64) {
  oddity = each(voyages.Oddity.long_appends, :extremes)
  expect compare(odd_voyage(seed, oddity).with_set_backs(seed), 10) succeeds
}

// The plain version passes every block in each sweep, so a log this large gets only a few voyages.
test "and with a sensor that's silent for thousands of blocks" {
  set_time_limit(120s)
  expect compare(odd_voyage(u64(each(0..4)), :silent_sensor), 500) succeeds
}

// A voyage of full blocks. Each is given as its sensor and its width. Sensor 0 stays exact, and
// sensor 1 may lose three bits.
fn planned_voyage(rows: Size, blocks: [(Int, Int)]) -> Voyage {
  exact = Sensor { interval: 1, max_error: 0, max_calm_change: u32.max_value() }
  batches = List.filled_by(blocks.size, position => {
    (sensor, width) = blocks[position]
    readings = List.filled_by(256, i => i32(((1 << width) - 1) * i / 255 - (1 << 31)))
    Batch { sensor, start: 256 * position, readings, is_sharp: false }
  })

  Voyage { rows, sensors: [exact, Sensor { ..exact, max_error: 4 }], batches }
}

test "a sweep pauses before an exact newest block, unless it's too large to slide for one row" {
  width = each(31, 32)
  expect compare(planned_voyage(22 + width, [(1, 10), (0, width), (1, 10), (0, 0)]), 1) succeeds
}

test "a run of exact blocks can be longer than one entry covers" {
  stretch = [(1, 10)] + List.filled(70, (0, 32))
  expect compare(
    planned_voyage(4680, stretch + stretch + List.filled(20, (1, 12)) + stretch),
    6,
  ) succeeds
}
