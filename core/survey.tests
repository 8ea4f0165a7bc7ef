test "a jump is found wherever it falls" {
  for at in 0..256 {
    readings = List.filled_by(256, i => if i < at { i32.max_value() } else { i32.min_value() })
    expect survey(readings, i32.max_value()).largest_change == u32.max_value()
  }
}

test "the largest change matches a plain version" (previous: i32, first: i32, rest: List<i32>) {
  all = [previous, first] + rest
  changes = List.filled_by(all.size - 1, i => (Int(all[i + 1]) - all[i]).abs())
  expect Int(survey(all[1..], previous).largest_change) == changes.max()
}

test "each extreme is found wherever it falls, in a block of any size" {
  for size in [1, 2, 16, 17, 18, 33, 100, 256] {
    for at in 0..size {
      up = List.filled_by(size, i => if i == at { i32(9) } else { i32(0) })
      down = up.map(reading => -reading)
      rest = if size == 1 { i32(9) } else { i32(0) }
      expect survey(up, 0) == Summary { lowest: rest, highest: 9, largest_change: 9 }
      expect survey(down, 0) == Summary { lowest: -9, highest: -rest, largest_change: 9 }
    }
  }
}
