// Measures a block's readings in one vectorized pass.

pub data Summary { lowest: i32, highest: i32, largest_change: u32 }

// `previous` is the reading before the first, so that a jump between two blocks isn't missed.
pub simd fn survey(readings: [i32], previous: i32) -> Summary {
  require readings.size >= 1
  claim every reading in readings { result.lowest <= reading <= result.highest }
  claim readings.has(result.lowest) and readings.has(result.highest)

  var lowest = readings[0], highest = readings[0], largest_change = distance(previous, readings[0])
  for i in 1..readings.size {
    lowest = min(lowest, readings[i])
    highest = max(highest, readings[i])
    largest_change = max(largest_change, distance(readings[i - 1], readings[i]))
  }

  Summary { lowest, highest, largest_change }
}

// The subtraction wraps so that it stays in 32-bit lanes.
inline fn distance(a: i32, b: i32) -> u32 {
  claim result == (Int(a) - b).abs()

  u32.wrap(max(a, b) -% min(a, b))
}
