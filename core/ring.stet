// Keeps blocks in a fixed ring of rows, oldest first and with no gaps between them. Each block is a
// header row followed by its codes. An offset counts rows from the start of the oldest block.

import ./block { Block, Bounds }
import ./packing { Row, lanes, max_codes }

// A header and 256 codes of 32 bits. A ring of this size has room for any block.
pub const min_rows = 33

pub type Ring {
  rows: List<Row>,
  head: Size = 0,  // The row where the oldest block starts.
  used: Size = 0,
} where min_rows <= rows.size and head < rows.size and used <= rows.size

pub fn Ring.new(size: Size) -> Ring {
  require size >= min_rows
  claim result.size() == size

  Ring { rows: List.filled(size, [u32(0); lanes]) }
}

pub fn Ring.size(self) -> Size { @rows.size }

pub fn Ring.free_rows(self) -> Size { @rows.size - @used }

// Stores the readings that `block` describes, and tells `on_discard` of each block that had to go.
pub fn Ring.add(edit self, block: Block, readings: [i32], on_discard: fn(Block)) {
  require readings.size == block.count
  claim @size() == (old self).size()

  while block.size() > @free_rows() { on_discard(@discard_oldest()) }

  header_row = @row_at(@used)
  codes_row = @row_at(@used + 1)
  @rows[header_row] = block.header()
  packing.pack(readings, block.lowest, block.dropped, block.width(), edit @rows, codes_row)
  @used += block.size()
}

// Visits a sensor's readings, oldest first, each with its block and its position in that block.
pub fn Ring.each_reading<E>(self, sensor: Size, visit: fn(Block, Size, Bounds) fails E) fails E {
  var offset: Size = 0, codes = [u32(0); max_codes]
  while offset < @used {
    decreases @used - offset

    block = @block_at(offset)
    if block.sensor == sensor {
      packing.unpack(@rows, @row_at(offset + 1), block.count, block.width(), edit codes)
      for i in 0..block.count { visit(block, i, block.bounds(codes[i])) }
    }

    offset += block.size()
  }
}

fn Ring.discard_oldest(edit self) -> Block {
  oldest = @block_at(0)
  @head = @row_at(oldest.size())
  @used -= oldest.size()
  oldest
}

fn Ring.row_at(self, offset: Size) -> Size {
  require offset <= @rows.size
  claim result < @rows.size

  if @head + offset < @rows.size { @head + offset } else { @head + offset - @rows.size }
}

inline fn Ring.block_at(self, offset: Size) -> Block { Block.from_header(@rows[@row_at(offset)]) }
