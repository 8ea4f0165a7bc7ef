// A block's readings, with an array for each field. Filling those is vector code whatever a reader
// does with them, and leaves the reader's own loop with little but loads.

import cpu/simd512
import ./block { Block }
import ./planes { max_codes }

pub data Columns {
  values: [i32; max_codes] = [0; max_codes],
  errors: [u32; max_codes] = [0; max_codes],
  lows: [i32; max_codes] = [0; max_codes],
  highs: [i32; max_codes] = [0; max_codes],
}

pub simd fn Columns.fill(edit self, block: Block, codes: [u32; max_codes]) {
  simd512.enable()
  for i in 0..block.count.round_up(16) {
    estimate = block.estimate(codes[i])
    @values[i] = estimate.value
    @errors[i] = estimate.error
    @lows[i] = estimate.low
    @highs[i] = estimate.high
  }
}

// How long after a block's start each of its readings was taken. Only the first `count` delays fit
// in an Int.
pub type Timetable { interval: Int, count: Size, delays: [Int; max_codes] }
  claim @interval >= 1 and @count <= max_codes
  claim every i in 0..@count { @delays[i] == i * @interval }

pub fn Timetable.new(interval: Int) -> Timetable {
  require interval >= 1

  count = min(Int.max_value() / interval, max_codes - 1) + 1
  var delays = [0; max_codes]
  for i in 0..count { delays[i] = i * interval }
  Timetable { interval, count, delays }
}

pub inline fn Timetable.fits(self, block: Block) -> Bool {
  block.count <= @count and block.start.checked_add(@delays[block.count - 1]) is not none
}

pub inline fn Timetable.time(self, block: Block, i: Size) -> Int {
  proved require @fits(block) and i < block.count
  claim result == block.start + i * @interval

  block.start + @delays[i]
}
