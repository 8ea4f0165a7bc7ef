// Packs up to 256 codes into rows of 32 bytes, with vector instructions.
//
// A row has eight lanes of 32 bits. Code i goes in lane i % 8, so each group of eight neighbors is
// one vector. Within a lane the codes follow one another, lowest bit first, and a code that doesn't
// fit goes on in the same lane of the next row. All the lanes thus shift by the same amounts.
//
// The rows are a ring: the first comes after the last.

pub const lanes = 8
pub const max_codes = 256

pub type Row = [u32; lanes]
pub type Count = Int where 1 <= it <= max_codes
pub type Bits = Int where 0 <= it <= 32

// The number of rows that `count` codes of this width take.
pub fn packed_rows(count: Count, width: Bits) -> Size {
  (count.ceil_div(lanes) * width).ceil_div(32)
}

pub inline fn next_row(rows: [Row], at: Size) -> Size {
  if at + 1 < rows.size { at + 1 } else { 0 }
}

// Stores `(reading - lowest) >> dropped` for each reading, in the rows from `at` on. Each of those
// codes has to fit in `width` bits.
pub simd fn pack(
  readings: [i32],
  lowest: i32,
  dropped: Bits,
  width: Bits,
  edit rows: [Row],
  at: Size,
) {
  require dropped + width <= 32

  if width == 0 { return }
  var writer = Writer { at }, codes = [u32(0); lanes]
  for start in 0..readings.size by lanes {
    // The subtraction wraps because two i32s can differ by as much as a u32 holds.
    if start + lanes <= readings.size {
      for k in 0..lanes {
        codes[k] = u32.wrap(readings[start + k] -% lowest) >> dropped
      }
    } else {
      var last = [lowest; lanes]
      last[..readings.size - start].copy_from(readings[start..])
      for k in 0..lanes { codes[k] = u32.wrap(last[k] -% lowest) >> dropped }
    }

    writer.put(codes, width, edit rows)
  }

  writer.finish(edit rows)
}

// Reads `count` codes from the rows at `at`, into the start of `codes`.
pub simd fn unpack(rows: [Row], at: Size, count: Count, width: Bits, edit codes: [u32; max_codes]) {
  if width == 0 {
    codes.fill(0)
    return
  }

  var reader = Reader { at }
  for start in 0..count by lanes {
    group = reader.next(width, rows)
    for k in 0..lanes { codes[start + k] = group[k] }
  }
}

// Drops the lowest bit of each code in the rows at `from`, and stores the rest at `to`.
//
// The two may overlap, as long as `to` isn't the later: a row is written only once as many bits
// have been read, so no code is overwritten before its turn. That's why repacking needs no spare
// room.
pub simd fn repack(edit rows: [Row], from: Size, to: Size, count: Count, width: Bits) {
  require width >= 1

  if width == 1 { return }
  var reader = Reader { at: from }, writer = Writer { at: to }
  for _ in 0..count by lanes {
    var codes = reader.next(width, rows)
    for k in 0..lanes { codes[k] >>= 1 }
    writer.put(codes, width - 1, edit rows)
  }

  writer.finish(edit rows)
}

type Shift = Int where 0 <= it < 32

// The low `filled` bits of each lane of `pending` are waiting to be stored in row `at`.
type Writer { at: Size, pending: Row = [0; lanes], filled: Shift = 0 }

inline fn Writer.put(edit self, codes: Row, width: Bits, edit rows: [Row]) {
  for k in 0..lanes { @pending[k] |= codes[k] <<% @filled }
  if @filled + width < 32 {
    @filled += width
    return
  }

  rows[@at] = @pending
  @at = next_row(rows, @at)

  // It takes two shifts to move by 32 bits, which is the distance when nothing was pending.
  for k in 0..lanes { @pending[k] = (codes[k] >> 1) >> (31 - @filled) }
  @filled += width - 32
}

inline fn Writer.finish(self, edit rows: [Row]) {
  if @filled > 0 { rows[@at] = @pending }
}

// The low `left` bits of each lane of `pending` haven't been read, and row `at` comes after them.
type Reader { at: Size, pending: Row = [0; lanes], left: Shift = 0 }

inline fn Reader.next(edit self, width: Bits, rows: [Row]) -> Row {
  require width >= 1

  mask = u32.max_value() >> (32 - width)
  var codes = [u32(0); lanes]
  if width <= @left {
    for k in 0..lanes { codes[k] = @pending[k] & mask }
    for k in 0..lanes { @pending[k] >>= width }
    @left -= width
    return codes
  }

  row = rows[@at]
  @at = next_row(rows, @at)
  for k in 0..lanes { codes[k] = (@pending[k] | (row[k] <<% @left)) & mask }
  for k in 0..lanes { @pending[k] = (row[k] >> 1) >> (width - @left - 1) }
  @left += 32 - width
  codes
}
