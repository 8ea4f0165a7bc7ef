// A block's readings, with an array for each field. Filling those is vector code whatever a reader
// does with them, and leaves the reader's own loop with little but loads.

import cpu/simd512
import ./block { Block, Estimate, bits_make_the_code }
import ./detail { Place }
import ./planes { Unpacker, holds, max_codes }

pub type Columns {
  pub readonly values: [i32; max_codes] = [0; max_codes],
  pub readonly errors: [u32; max_codes] = [0; max_codes],
  pub readonly lows: [i32; max_codes] = [0; max_codes],
  pub readonly highs: [i32; max_codes] = [0; max_codes],
  unpacker: Unpacker = Unpacker.new(),
}

pub fn Columns.new() -> Columns { Columns {} }

pub spec fn Columns.estimate(self, i: Int) -> Estimate {
  require 0 <= i < max_codes

  Estimate { value: @values[i], error: @errors[i], low: @lows[i], high: @highs[i] }
}

// Whether the columns have what a reader should be told of these readings.
pub spec fn Columns.show(self, block: Block, readings: [i32]) -> Bool {
  readings.size <= max_codes
    and every i in 0..readings.size { @estimate(i) == block.estimate_of(readings[i]) }
}

// Whether a block's two parts hold the codes of these readings between them.
pub spec fn is_stored(
  block: Block,
  readings: [i32],
  memory: [u8],
  base_at: Int,
  detail: Place,
) -> Bool {
  split = block.dropped + detail.width
  block.covers(readings)
    and holds(memory, detail.at, readings, block.lowest, block.dropped, detail.width)
    and holds(memory, base_at, readings, block.lowest, split, block.width() - detail.width)
}

// Unpacks a block whose base has its codes at `base_at`.
pub simd fn Columns.fill(edit self, block: Block, memory: [u8], base_at: Size, detail: Place) {
  require detail.at + block.groups() * detail.width <= memory.size
  require base_at + block.groups() * (block.width() - detail.width) <= memory.size
  require detail.width <= block.width()
  claim never panics
  claim every readings: List<i32> {
    if is_stored(block, readings, memory, base_at, detail) { @show(block, readings) }
  }

  simd512.enable()
  @unpacker.clear()
  @unpacker.add(memory, detail.at, block.groups(), detail.width)
  @unpacker.add(memory, base_at, block.groups(), block.width() - detail.width)
  prove every readings: List<i32> {
    every i in 0..block.count {
      if is_stored(block, readings, memory, base_at, detail) {
        block.estimate(@unpacker.code(i)) == block.estimate_of(readings[i])
      }
    }
  } by {
    bits_make_the_code(block, readings[i], @unpacker.code(i))
  }

  @unpacker.each_code(block.count, (i, code) => {
    invariant every done in 0..i { @estimate(done) == block.estimate(@unpacker.code(done)) }

    estimate = block.estimate(code)
    @values[i] = estimate.value
    @errors[i] = estimate.error
    @lows[i] = estimate.low
    @highs[i] = estimate.high
  })
}

// How long after a block's start each of its readings was taken. Only the first `count` delays fit
// in an Int. The condition is what lets a reader's loop do without a test for overflow.
pub type Timetable { interval: Int, count: Size, delays: [Int; max_codes] }
  where interval >= 1 and count <= max_codes and every i in 0..count { delays[i] == i * interval }

// It has all of this interval's delays that fit.
pub spec fn Timetable.is_for(self, interval: Int) -> Bool {
  @interval == interval and @count == min(Int.max_value() / @interval + 1, max_codes)
}

pub fn Timetable.new(interval: Int) -> Timetable {
  require interval >= 1
  claim never panics
  claim result.is_for(interval)

  count = min(Int.max_value() / interval, max_codes - 1) + 1
  var delays = [0; max_codes]
  for i in 0..count { delays[i] = i * interval }
  Timetable { interval, count, delays }
}

pub inline fn Timetable.fits(self, block: Block) -> Bool {
  block.count <= @count and block.start.checked_add(@delays[block.count - 1]) is not none
}

pub inline fn Timetable.time(self, block: Block, i: Size) -> Int {
  require @fits(block) and i < block.count
  claim result == block.start + i * @interval

  block.start + @delays[i]
}

pub proof fn Timetable.fits_any_valid_block(self, interval: Int, block: Block) {
  spec duration = (block.count - 1) * interval

  require @is_for(interval), duration <= Int.max_value(), block.start + duration <= Int.max_value()

  claim @fits(block)
}
