test "the columns have each code's bounds" {
  block = Block {
    sensor: 0,
    start: 0,
    count: 126,
    lowest: -100,
    highest: 900,
    is_sharp: false,
    dropped: 3,
  }

  // Its seven bits are two of detail and five of base.
  readings = List.filled_by(block.count, i => i32(-100 + 8 * i))
  var memory = List.filled(200, u8(0)), columns = Columns.new()
  planes.pack(readings, -100, 3, 2, edit memory, 100)
  planes.pack(readings, -100, 5, 5, edit memory, 0)
  columns.fill(block, memory, 0, Place { at: 100, width: 2 })
  expect columns.lows[1] == -92 and columns.highs[1] == -85
  expect columns.values[1] == -89 and columns.errors[1] == 4
  expect columns.lows[125] == 900 and columns.highs[125] == 900 and columns.errors[125] == 0
}

test "a timetable stops at the last delay that fits in an Int" {
  expect Timetable.new(1).count == 256 and Timetable.new(Int.max_value() / 255).count == 256
  expect Timetable.new(Int.max_value() / 255 + 1).count == 255
  expect Timetable.new(Int.max_value()).delays[..3] == [0, Int.max_value(), 0]
}
