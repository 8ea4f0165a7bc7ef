// Keeps blocks in a fixed ring of rows, oldest first and with no gaps between them. Each block is a
// header row followed by its codes. An offset counts rows from the start of the oldest block.
//
// Room is made by a sweep, which goes from the oldest block to the newest and takes one bit from
// each. It pauses when there's room, and starts over when it reaches the end. So the older a block
// is, the more sweeps it has met, and the fewer bits it has. Calm blocks and sharp ones each have a
// sweep of their own, and the sharp one only runs when the calm one has nothing left to take.

import ./block { Block }
import ./columns { Columns }
import ./packing { Row, lanes, max_codes }

// A header and 256 codes of 32 bits. A ring of this size has room for any block.
pub const min_rows = 33

// A sweep that pauses has to slide all the newer blocks over the rows that it freed. To keep a
// large log from doing that for each block that's added, it only pauses once it has freed a row for
// every this many that it would slide.
const slide_ratio = 32

// No block of the sweep's kind before offset `first` can be narrowed. It goes on from offset
// `next`.
type Sweep { is_sharp: Bool, first: Size = 0, next: Size = 0 }

fn Sweep.narrows(self, block: Block) -> Bool { block.is_sharp == @is_sharp and block.can_narrow() }

// Records that the sweep has nothing to do before `end`.
fn Sweep.skip_to(edit self, end: Size) {
  @first = end
  @next = end
}

pub type Ring {
  rows: List<Row>,
  head: Size = 0,  // The row where the oldest block starts.
  used: Size = 0,
  calm: Sweep = Sweep { is_sharp: false },
  sharp: Sweep = Sweep { is_sharp: true },
} where min_rows <= rows.size and head < rows.size and used <= rows.size

pub fn Ring.new(size: Size) -> Ring {
  require size >= min_rows
  claim result.size() == size

  Ring { rows: List.filled(size, [u32(0); lanes]) }
}

pub fn Ring.size(self) -> Size { @rows.size }

pub fn Ring.free_rows(self) -> Size { @rows.size - @used }

// Stores the readings that `exact` describes, and tells `on_discard` of each block that had to go.
// The new block is the last in its sweep, so it may be narrowed before it's stored.
pub fn Ring.add(edit self, exact: Block, readings: [i32], on_discard: fn(Block)) {
  require readings.size == exact.count
  claim @size() == (old self).size()

  var block = exact

  // The calm sweep is never behind the sharp one, so it doesn't move the rows at that one's
  // offsets.
  @calm = @narrow_until_room(@calm, edit block)
  if not @has_room(block) {
    @sharp = @narrow_until_room(@sharp, edit block)
    @calm.skip_to(@used)
  }

  while not @has_room(block) {
    decreases @used

    on_discard(@discard_oldest())
  }

  header_row = @row_at(@used)
  codes_row = @row_at(@used + 1)
  @rows[header_row] = block.header()
  packing.pack(readings, block.lowest, block.dropped, block.width(), edit @rows, codes_row)
  @used += block.size()
}

// Visits a sensor's blocks, oldest first, each with its readings.
pub fn Ring.each_block<E>(self, sensor: Size, visit: fn(Block, Columns) fails E) fails E {
  var offset: Size = 0, codes = [u32(0); max_codes], columns = Columns {}
  while offset < @used {
    decreases @used - offset

    block = @block_at(offset)
    if block.sensor == sensor {
      packing.unpack(@rows, @row_at(offset + 1), block.count, block.width(), edit codes)
      columns.fill(block, codes)
      visit(block, columns)
    }

    offset += block.size()
  }
}

fn Ring.has_room(self, block: Block) -> Bool { block.size() <= @free_rows() }

// Narrows blocks of one kind until `incoming` fits, or until none is left that can be narrowed.
// Returns where the sweep stands.
fn Ring.narrow_until_room(edit self, take sweep: Sweep, edit incoming: Block) -> Sweep {
  claim @has_room(incoming) or (result.first >= @used and not result.narrows(incoming))

  while not @has_room(incoming) and (sweep.first < @used or sweep.narrows(incoming)) {
    @resume(edit sweep, incoming.size() - @free_rows())

    // If there's still no room, the sweep went past every stored block.
    if not @has_room(incoming) and sweep.narrows(incoming) { incoming.narrow() }
  }

  sweep
}

// Runs a sweep until it has freed `needed` rows or reached the end.
fn Ring.resume(edit self, edit sweep: Sweep, needed: Size) {
  // The rows from `to` up to `from` are the ones that have been freed.
  var from = sweep.next, to = sweep.next
  while from < @used and (from - to < needed or (from - to) * slide_ratio < @used - from) {
    var block = @block_at(from)
    old_size = block.size()
    if sweep.narrows(block) {
      @narrow_block(edit block, from, to)
    } else {
      @slide(from, to, old_size)
    }

    if sweep.first == to and not sweep.narrows(block) { sweep.first += block.size() }
    from += old_size
    to += block.size()
  }

  @slide(from, to, @used - from)
  @used -= from - to
  sweep.next = if to < @used { to } else { sweep.first }
}

// Repacks the block that's at offset `from` with one bit less, at offset `to`.
fn Ring.narrow_block(edit self, edit block: Block, from: Size, to: Size) {
  require to <= from

  packing.repack(edit @rows, @row_at(from + 1), @row_at(to + 1), block.count, block.width())
  block.narrow()
  @rows[@row_at(to)] = block.header()
}

// Moves `count` rows to an earlier offset, in pieces that don't cross the end of the ring.
fn Ring.slide(edit self, from: Size, to: Size, count: Size) {
  require to <= from

  if to == from { return }
  var moved: Size = 0
  while moved < count {
    source = @row_at(from + moved)
    target = @row_at(to + moved)
    piece = min(count - moved, @rows.size - max(source, target))
    @rows.copy_items(source, target, piece)
    moved += piece
  }
}

fn Ring.discard_oldest(edit self) -> Block {
  require @calm.first >= @used, @sharp.first >= @used

  oldest = @block_at(0)
  @head = @row_at(oldest.size())
  @used -= oldest.size()
  @calm.skip_to(@used)
  @sharp.skip_to(@used)
  oldest
}

fn Ring.row_at(self, offset: Size) -> Size {
  require offset <= @rows.size
  claim result < @rows.size

  if @head + offset < @rows.size { @head + offset } else { @head + offset - @rows.size }
}

inline fn Ring.block_at(self, offset: Size) -> Block { Block.from_header(@rows[@row_at(offset)]) }
