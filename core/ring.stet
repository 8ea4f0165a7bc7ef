// Keeps blocks in fixed memory. A block is stored in two parts. Its base is a header and the bits
// that it keeps even at its minimum precision, and so never changes. The rest is its detail.
//
// The bases form a ring, oldest first. An offset counts bytes from the start of the oldest. The
// detail goes in the gap after the newest, and since a block is only discarded when there's no
// detail left, the gap's far end stays put for as long as anything is stored against it.
//
// Room is counted in rows, as `Block.rows` says. A block's parts and its entry never take more
// bytes than its rows have, so whatever fits by that count also fits in the gap.

import ./block { Block, header_bytes, load_link, row_bytes, store_link }
import ./columns { Columns }
import ./detail { Detail }
import ./planes { Bits, max_codes }

// A header and 256 codes of 32 bits. A ring of this size has room for any block.
pub const min_rows = 33

// Names a block for good, by the bytes of all the bases that were ever stored before it.
pub type Position = Int where it >= 0

const cache_line = 64

pub type Ring {
  memory: List<u8>,
  size: Size,  // In rows.
  free_rows: Size,
  head: Size = 0,        // The address of the oldest base.
  used: Size = 0,        // The bytes of all the bases.
  origin: Position = 0,  // The position of the oldest base.

  // A base is never split, so the ring may turn this many bytes before the memory's end.
  skipped: u16 = 0,

  newest_rows: u8 = 0,  // What the newest block takes with no detail.
  detail: Detail = Detail.new(),
} where min_rows <= size and free_rows <= size

// A ring that no block will be added to needs no memory.
pub fn Ring.new(size: Size, will_be_used: Bool) -> Ring {
  require size >= min_rows
  claim result.size() == size

  Ring {
    memory: List.filled(if will_be_used { size * row_bytes } else { 0 }, u8(0)),
    size,
    free_rows: size,
  }
}

pub fn Ring.size(self) -> Size { @size }

pub fn Ring.free_rows(self) -> Size { @free_rows }

// Stores the readings that `exact` describes, and tells `on_discard` of each block that had to go.
// The new block is the last in its sweep, so it may be narrowed before it's stored. `previous` is
// the position of the sensor's latest block, and the new one's is returned.
pub fn Ring.add(
  edit self,
  exact: Block,
  max_error: u32,
  readings: [i32],
  previous: Position?,
  on_discard: fn(Block),
) -> Position {
  require readings.size == exact.count
  claim @size() == (old self).size()

  base = Block { ..exact, dropped: exact.droppable_bits(max_error) }
  var block = exact
  if base.rows() > @free_rows + @detail.rows {
    // The sweeps would take every bit that they can and still not make room, so none has to run.
    block.dropped = base.dropped
    @free_rows += @detail.rows
    @detail = Detail.new()
    while base.rows() > @free_rows {
      decreases @size - @free_rows

      on_discard(@discard_oldest())
    }

    @join_free_bytes()
  } else if exact.rows() > @free_rows {
    @narrow_until_room(edit block, base.dropped)
  }

  at = @address(@used)
  @detail.add(edit @memory, at + base.stored_bytes(), @top(), block, base, readings)
  base.store_header(edit @memory, at)
  planes.pack(readings, base.lowest, base.dropped, base.width(), edit @memory, at + header_bytes)
  position = @origin + @used
  if previous is some(earlier) and earlier >= @origin {
    store_link(edit @memory, @address(earlier - @origin), position - earlier)
  }

  @used += base.stored_bytes()
  @free_rows -= block.rows()
  @newest_rows = u8(base.rows())
  position
}

// Visits a sensor's blocks, oldest first, each with its readings. `latest` is the position of its
// latest block.
pub fn Ring.each_block<E>(self, sensor: Size, latest: Position, visit: fn(Block, Columns) fails E)
    fails E {
  var finder = @detail.finder(@memory, @top(), @used)
  var codes = [u32(0); max_codes], columns = Columns {}
  @each_base(sensor, latest, (offset, base) => {
    @prefetch(@follow(@follow(offset)), base.stored_bytes())
    place = @detail.find(@memory, edit finder, offset)
    block = Block { ..base, dropped: base.dropped - place.width }
    codes.fill(0)
    planes.unpack(@memory, place.at, block.groups(), 0, place.width, edit codes)
    at = @address(offset) + header_bytes
    planes.unpack(@memory, at, block.groups(), place.width, base.width(), edit codes)
    columns.fill(block, codes)
    visit(block, columns)
  })
}

// Visits the offset and the header of each of a sensor's blocks. It follows their links, and goes a
// block at a time where there's none.
inline fn Ring.each_base<E>(self, sensor: Size, latest: Position, visit: fn(Size, Block) fails E)
    fails E {
  var offset: Size = 0
  while offset <= latest - @origin {
    decreases latest - @origin - offset

    base = Block.load_header(@memory, @address(offset))
    var next = offset + base.stored_bytes()
    if base.sensor == sensor {
      visit(offset, base)
      next = max(next, @follow(offset))
    }

    offset = next
  }
}

// The offset that a block links to, or its own if it has no link.
inline fn Ring.follow(self, offset: Size) -> Size { offset + load_link(@memory, @address(offset)) }

inline fn Ring.prefetch(self, offset: Size, size: Size) {
  at = @address(offset)
  for ahead in 0..size + cache_line by cache_line { @memory.prefetch(at + ahead) }
}

// Narrows blocks until `incoming` fits, which it has to once none has any detail. It may drop up to
// `droppable` of its own bits.
fn Ring.narrow_until_room(edit self, edit incoming: Block, droppable: Bits) {
  while incoming.rows() > @free_rows {
    has_detail = incoming.dropped < droppable
    is_sharp = not (@detail.may_have_calm() or (has_detail and not incoming.is_sharp))
    needed = incoming.rows() - @free_rows
    freed = @detail.sweep(edit @memory, @top(), is_sharp, needed, @newest_rows)
    @free_rows += freed

    // If there's still no room, the sweep went past every stored block.
    if freed < needed and has_detail and incoming.is_sharp == is_sharp { incoming.dropped += 1 }
  }
}

inline fn Ring.discard_oldest(edit self) -> Block {
  oldest = Block.load_header(@memory, @head)
  @head = @address(oldest.stored_bytes())
  if @head == 0 { @skipped = 0 }
  @used -= oldest.stored_bytes()
  @origin += oldest.stored_bytes()
  @free_rows += oldest.rows()
  oldest
}

// Makes the gap as large as the free rows, so that it lasts until the next discard.
inline fn Ring.join_free_bytes(edit self) {
  needed = @free_rows * row_bytes
  if @top() - @address(@used) >= needed { return }
  if @used == 0 {
    @head = 0
    return
  }

  if not @has_turned() { @skipped = u16(@memory.size - @head - @used) }

  // Each base takes eight bytes less than its rows. That makes up for the skipped bytes unless the
  // blocks are few, so only a small ring is ever moved.
  if @top() - @address(@used) < needed {
    @memory.copy_items(@head, @head + @skipped, @end() - @head)
    @head += @skipped
    @skipped = 0
  }
}

// The address where the ring turns.
inline fn Ring.end(self) -> Size { @memory.size - @skipped }

inline fn Ring.has_turned(self) -> Bool { @head + @used >= @end() }

// The address where the gap ends.
inline fn Ring.top(self) -> Size {
  if @has_turned() { @head } else { @memory.size }
}

inline fn Ring.address(self, offset: Size) -> Size {
  if @head + offset < @end() { @head + offset } else { @head + offset - @end() }
}
