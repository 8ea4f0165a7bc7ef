// A block is up to 256 readings from one sensor. This module has what its header says, and the
// arithmetic of narrowing.
//
// A reading is stored as a code: its distance from the block's lowest reading, without the
// `dropped` lowest bits. Narrowing cuts off a bit and never rounds, so a code that was narrowed
// five times is the one that dropping five bits at once would give, and errors don't add up.

import ./memory { differs_only, moved }
import ./planes { Bits, Count, Groups, codes_move, holds }

part proofs/block

// The log counts its space in rows. A block's first row pays for its header, and for its entry
// among the blocks that can still be narrowed.
pub const row_bytes = 32
pub const header_bytes = 24
pub const entry_bytes = row_bytes - header_bytes

// A reading was at least `low` and at most `high`.
pub data Bounds { low: i32, high: i32 } where low <= high

// The middle of the bounds, rounded down.
pub fn Bounds.middle(self) -> i32 { i32(@low + (Int(@high) - @low) / 2) }

// The farthest that anything within the bounds is from their middle.
pub fn Bounds.error(self) -> u32 {
  claim result == max(@high - @middle(), @middle() - @low)

  u32((Int(@high) - @low + 1) / 2)
}

pub data Block {
  sensor: u32,
  start: Int,  // The time of the first reading.
  count: Count,
  lowest: i32,
  highest: i32,
  is_sharp: Bool,

  // The lowest bits that each code leaves out. While a block is on its way into the ring, this also
  // counts the bits that it only owes (see detail.stet), which are stored all the same. `filled`
  // gives the header without those, which is what a reader or a copy gets.
  dropped: Bits = 0,
} where lowest <= highest

// The bits that each code takes.
pub fn Block.width(self) -> Bits { max(@span().bit_width() - @dropped, 0) }

pub fn Block.groups(self) -> Groups { planes.groups_for(@count) }

// The rows that the log counts for the block.
pub fn Block.rows(self) -> Size { rows_for(@groups(), @width()) }

pub fn rows_for(groups: Groups, width: Bits) -> Size {
  claim result * row_bytes >= header_bytes + entry_bytes + groups * width

  1 + (groups * width + row_bytes - 1) / row_bytes
}

// The bytes that its header and its codes take.
pub fn Block.stored_bytes(self) -> Size { header_bytes + @groups() * @width() }

fn Block.span(self) -> u32 { u32(Int(@highest) - @lowest) }

// The largest error that a reading could have with this many bits dropped.
spec fn Block.error_at(self, dropped: Bits) -> Int {
  (min((1 << dropped) - 1, Int(@span())) + 1) / 2
}

// Whether it could become smaller within its minimum precision.
pub spec fn Block.can_narrow(self, max_error: u32) -> Bool {
  opaque

  any dropped: Bits {
    @error_at(dropped) <= max_error and Block { ..self, dropped }.rows() < @rows()
  }
}

// How many bits the block has dropped once it's at its minimum precision.
fn Block.droppable_bits(self, max_error: u32) -> Bits {
  claim result <= @span().bit_width()
  claim every dropped in 0..=@span().bit_width() {
    (@error_at(dropped) <= max_error) == (dropped <= result)
  }

  if (Int(@span()) + 1) / 2 <= max_error { @span().bit_width() } else { max_error.bit_width() }
}

// Whether it's exact, or would need another row for one more bit.
pub spec fn Block.is_filled(self) -> Bool {
  opaque

  @dropped == 0 or Block { ..self, dropped: @dropped - 1 }.rows() > @rows()
}

// The block with as many of its bits as its rows can hold.
pub inline fn Block.filled(self) -> Block {
  claim result == Block { ..self, dropped: result.dropped } and result.dropped <= @dropped
  claim result.rows() == @rows()
  claim if @dropped <= @span().bit_width() { result.is_filled() }
  claim if @is_filled() { result == self }

  // Each bit of a full block takes a whole row, so it can skip the division.
  if @groups() == row_bytes { return self }
  widest = (@rows() - 1) * row_bytes / @groups()
  Block { ..self, dropped: max(@span().bit_width() - widest, 0) }
}

spec fn Block.is_smallest(self, max_error: u32) -> Bool {
  @dropped <= @droppable_bits(max_error) and @is_filled() and not @can_narrow(max_error)
}

// The block once it can't be narrowed. A short one may stop before its minimum precision.
pub inline fn Block.smallest(self, max_error: u32) -> Block {
  claim result == Block { ..self, dropped: result.dropped } and result.is_smallest(max_error)

  Block { ..self, dropped: @droppable_bits(max_error) }.filled()
}

// A reading's code, which the block's two parts hold between them.
spec fn Block.code_of(self, reading: Int) -> Int { (reading - @lowest) / (1 << @dropped) }

// The bounds of the readings that have this code.
pub fn Block.bounds(self, code: u32) -> Bounds {
  require code <= Int(@span()) >> @dropped

  low = @lowest + (Int(code) << @dropped)
  Bounds { low: i32(low), high: i32(min(low + (1 << @dropped) - 1, Int(@highest))) }
}

// What a reader is told of a reading.
pub data Estimate { value: i32, error: u32, low: i32, high: i32 }

// Works out a code's bounds, and their middle and error, without leaving 32-bit lanes. The sums
// wrap because two i32s can differ by as much as a u32 holds.
pub inline fn Block.estimate(self, code: u32) -> Estimate {
  claim if code <= Int(@span()) >> @dropped { result == @plain_estimate(code) }

  // With all 32 bits dropped, the only code is 0.
  above_lowest = code <<% min(@dropped, 31)
  low = @lowest +% i32.wrap(above_lowest)
  high = @lowest +% i32.wrap(min(above_lowest | u32((1 << @dropped) - 1), @span()))
  spread = u32.wrap(high -% low)
  Estimate { value: low +% i32(spread / 2), error: spread - spread / 2, low, high }
}

spec fn Block.plain_estimate(self, code: u32) -> Estimate {
  require code <= Int(@span()) >> @dropped

  bounds = @bounds(code)
  Estimate { value: bounds.middle(), error: bounds.error(), low: bounds.low, high: bounds.high }
}

// Whether this could be the header of these readings.
pub spec fn Block.covers(self, readings: [i32]) -> Bool {
  readings.size == @count and every reading in readings { @lowest <= reading <= @highest }
}

// Whether its range is no wider than theirs.
pub spec fn Block.has_ends_of(self, readings: [i32]) -> Bool {
  opaque

  readings.min() == @lowest and readings.max() == @highest
}

// What a reader should be told of one of the block's readings.
pub spec fn Block.estimate_of(self, reading: i32) -> Estimate {
  opaque

  @estimate(u32.wrap(@code_of(reading)))
}

// A block as it was added, which only proofs remember. `base` is its header at its smallest, and
// `position` is its place in the ring.
pub data Original { base: Block, max_error: u32, readings: List<i32>, position: Int }

pub spec fn Original.is_sound(self) -> Bool {
  @base.covers(@readings) and @base.has_ends_of(@readings) and @base.is_smallest(@max_error)
}

// The position after its base.
pub spec fn Original.end(self) -> Int { @position + @base.stored_bytes() }

// Whether its base, apart from the link, is at this address.
pub spec fn Original.is_at(self, memory: [u8], at: Int) -> Bool {
  @base.is_at(memory, at)
    and holds(memory, at + header_bytes, @readings, @base.lowest, @base.dropped, @base.width())
}

// Its header while it has this many bits of detail.
pub spec fn Original.with_detail(self, width: Int) -> Block {
  Block { ..@base, dropped: (@base.dropped - width).clamp(0, 32) }
}

pub spec fn is_rising(blocks: [Original]) -> Bool {
  every j in 0..blocks.size {
    every i in 0..j { blocks[i].position < blocks[j].position }
  }
}

// A header ends with a link, which is the distance to the sensor's next block. It's 0 if there's
// none, or if it's too far away.
pub const link_at = 22

pub inline fn store_link(edit memory: [u8], at: Size, distance: Size) {
  require at + header_bytes <= memory.size
  claim differs_only(old memory, memory, at + link_at, at + header_bytes)
  claim load_link(memory, at) == if distance <= u16.max_value() { distance } else { 0 }

  memory.store_le16(at + link_at, u16.of(distance) else 0)
}

pub inline fn load_link(memory: [u8], at: Size) -> Size {
  require at + header_bytes <= memory.size

  memory.load_le16(at + link_at)
}

pub spec fn Block.is_at(self, memory: [u8], at: Int) -> Bool {
  0 <= at <= memory.size - header_bytes
    and @start == Int.wrap(memory.load_le64(at))
    and @lowest == i32.wrap(memory.load_le32(at + 8))
    and @highest == i32.wrap(memory.load_le32(at + 12))
    and @sensor == memory.load_le32(at + 16)
    and @count - 1 == memory[at + 20]
    and @dropped * 2 + Int(@is_sharp) == memory[at + 21]
}

pub inline fn Block.store_header(self, edit memory: [u8], at: Size) {
  require at + header_bytes <= memory.size
  claim @is_at(memory, at) and Block.load_header(memory, at) == self
  claim load_link(memory, at) == 0
  claim differs_only(old memory, memory, at, at + header_bytes)

  memory.store_le64(at, u64.wrap(@start))
  memory.store_le32(at + 8, u32.wrap(@lowest))
  memory.store_le32(at + 12, u32.wrap(@highest))
  memory.store_le32(at + 16, @sensor)
  memory[at + 20] = u8(@count - 1)
  memory[at + 21] = u8(@dropped * 2 + Int(@is_sharp))
  store_link(edit memory, at, 0)
}

pub inline fn Block.load_header(memory: [u8], at: Size) -> Block {
  require at + header_bytes <= memory.size
  proved require any block: Block { block.is_at(memory, at) }
  claim never panics
  claim every block: Block {
    if block.is_at(memory, at) { result == block }
  }

  Block {
    sensor: memory.load_le32(at + 16),
    start: Int.wrap(memory.load_le64(at)),
    count: Int(memory[at + 20]) + 1,
    lowest: i32.wrap(memory.load_le32(at + 8)),
    highest: i32.wrap(memory.load_le32(at + 12)),
    is_sharp: memory[at + 21] % 2 == 1,
    dropped: Int(memory[at + 21] / 2),
  }
}

// At any width, a reading's code fits, and has bounds that hold the reading.
pub proof fn bounds_hold_the_reading(block: Block, reading: i32, code: u32) {
  require block.lowest <= reading <= block.highest, code == block.code_of(reading)
  claim code < 1 << block.width()
  claim code <= Int(block.span()) >> block.dropped
  claim block.bounds(code).low <= reading <= block.bounds(code).high
}

// A block stops narrowing if it has no bits left, if its lowest reading would go over the limit, or
// if no bit that it may still drop would free a row. This says that `droppable_bits` only stops for
// the first two, and `smallest` adds the third. Nothing calls it, but no other claim shows that the
// error which stops a block is one that a reader would really be told.
pub proof fn narrowing_goes_all_the_way(block: Block, max_error: u32) {
  require block.dropped >= block.droppable_bits(max_error), block.width() > 0
  claim Block { ..block, dropped: block.dropped + 1 }.bounds(0).error() > max_error
}

// Until a block is past its minimum precision, what a reader is told of a reading is true, and is
// within the sensor's limit.
pub proof fn estimate_is_true(block: Block, reading: i32, max_error: u32) {
  require block.lowest <= reading <= block.highest, block.dropped <= block.droppable_bits(max_error)

  spec told = block.estimate_of(reading)
  claim told.low <= reading <= told.high
  claim (Int(reading) - told.value).abs() <= told.error <= max_error
  claim told.low <= told.value <= told.high
  claim told.error == max(Int(told.high) - told.value, Int(told.value) - told.low)

  code = u32(block.code_of(reading))
  bounds_hold_the_reading(block, reading, code)
}
