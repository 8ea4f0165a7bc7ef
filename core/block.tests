fn block_from(lowest: i32, highest: i32) -> Block {
  Block { sensor: 0, start: 0, count: 256, lowest, highest, is_sharp: false }
}

test "narrowing, worked by hand" {
  exact = block_from(-100, 900)
  expect exact.width() == 10 and exact.rows() == 11
  expect exact.bounds(7) == Bounds { low: -93, high: -93 }

  // Steps of 8 have an error of 4, and steps of 16 would be too coarse.
  faded = exact.smallest(4)
  expect faded.width() == 7 and faded.rows() == 8
  expect faded.bounds(1) == Bounds { low: -92, high: -85 }
  expect faded.bounds(1).middle() == -89 and faded.bounds(1).error() == 4

  // Bounds never go past the highest reading.
  expect faded.bounds(125) == Bounds { low: 900, high: 900 }
}

test "a sensor that allows no error is never narrowed" {
  expect block_from(0, 1000).droppable_bits(0) == 0
}

test "a block whose whole range is within the limit shrinks to its header" {
  expect block_from(0, 6).smallest(3).rows() == 1
  expect block_from(0, 7).smallest(3).rows() == 2
}

test "the widest block can lose all 32 bits" {
  widest = block_from(i32.min_value(), i32.max_value())
  expect widest.rows() == 33

  bounds = widest.smallest(1 << 31).bounds(0)
  expect bounds == Bounds { low: i32.min_value(), high: i32.max_value() }
  expect bounds.middle() == -1 and bounds.error() == 1 << 31
}

test "a short block stops at the last bit that frees a row" {
  // 24 readings need three rows at 12 or 11 bits, two at 10 down to 1, and one at none.
  short = Block { ..block_from(0, 4095), count: 24 }
  expect short.smallest(1).width() == 12
  expect short.smallest(2).width() == 10 and short.smallest(2047).width() == 10
  expect short.smallest(2048).width() == 0
}
