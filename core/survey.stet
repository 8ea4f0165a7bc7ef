// Measures a block's readings in one pass, which is vector code inside a `simd fn`.

const lanes = 16

pub data Summary { lowest: i32, highest: i32, largest_change: u32 }

// How far reading `i` is from the one before it.
pub spec fn change_at(readings: [i32], previous: i32, i: Int) -> Int {
  require 0 <= i < readings.size

  (Int(readings[i]) - if i == 0 { previous } else { readings[i - 1] }).abs()
}

// `previous` is the reading before the first, so that a jump between two blocks isn't missed.
pub inline fn survey(readings: [i32], previous: i32) -> Summary {
  require readings.size >= 1
  claim every reading in readings { result.lowest <= reading <= result.highest }
  claim readings.has(result.lowest) and readings.has(result.highest)
  claim every i in 0..readings.size { change_at(readings, previous, i) <= result.largest_change }
  claim any i in 0..readings.size { change_at(readings, previous, i) == result.largest_change }

  var lowest = readings[0], highest = readings[0], largest_change = distance(previous, readings[0])
  if readings.size <= lanes {
    for i in 1..readings.size {
      lowest = min(lowest, readings[i])
      highest = max(highest, readings[i])
      largest_change = max(largest_change, distance(readings[i - 1], readings[i]))
    }
  } else {
    var lows = [lowest; lanes], highs = [highest; lanes], changes = [largest_change; lanes]
    for start in 0..readings.size - 1 by lanes {
      // The last vector overlaps the one before, which leaves no readings to do one at a time.
      at = min(start, readings.size - 1 - lanes)
      for k in 0..lanes {
        lows[k] = min(lows[k], readings[at + k + 1])
        highs[k] = max(highs[k], readings[at + k + 1])
        changes[k] = max(changes[k], distance(readings[at + k], readings[at + k + 1]))
      }
    }

    for k in 0..lanes { lowest = min(lowest, lows[k]) }
    for k in 0..lanes { highest = max(highest, highs[k]) }
    for k in 0..lanes { largest_change = max(largest_change, changes[k]) }
  }

  Summary { lowest, highest, largest_change }
}

// The subtraction wraps so that it stays in 32-bit lanes.
inline fn distance(a: i32, b: i32) -> u32 {
  claim result == (Int(a) - b).abs()

  u32.wrap(max(a, b) -% min(a, b))
}
