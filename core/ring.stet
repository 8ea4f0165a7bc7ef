// Keeps blocks in fixed memory. A block is stored in two parts. Its base is a header and the bits
// that it keeps even at its minimum precision, and so never changes. The rest is its detail.
//
// The bases form a ring, oldest first. An offset counts bytes from the start of the oldest. The
// detail goes in the gap after the newest, and since a block is only discarded when there's no
// detail left, the gap's far end stays put for as long as anything is stored against it.
//
// Room is counted in rows, as `Block.rows` says. A block's parts and its entry never take more
// bytes than its rows have, so whatever fits by that count also fits in the gap.

import cpu/simd512
import ./block { Block, Original, header_bytes, load_link, row_bytes, store_link }
import ./columns { Columns }
import ./detail { Detail, Listed, Place }
import ./planes { Bits }

// A header and 256 codes of 32 bits. A ring of this size has room for any block.
pub const min_rows = 33

// Names a block for good, by the bytes of all the bases that were ever stored before it.
pub type Position = Int where it >= 0

const cache_line = 64

pub type Ring {
  memory: List<u8>,
  size: Size,  // In rows.
  free_rows: Size,
  head: Size = 0,        // The address of the oldest base.
  used: Size = 0,        // The bytes of all the bases.
  origin: Position = 0,  // The position of the oldest base.

  // A base is never split, so the ring may turn this many bytes before the memory's end.
  skipped: u16 = 0,

  newest_rows: u8 = 0,  // What the newest block takes with no detail.

  // A proof-only field takes a byte, and here it fits in the padding.
  listed: ProofOnly<List<Listed>> = proof_only([]),

  detail: Detail = Detail.new(),
} where min_rows <= size and free_rows <= size
  claim @memory.size <= @size * row_bytes

// A ring that no block will be added to needs no memory.
pub fn Ring.new(size: Size, will_be_used: Bool) -> Ring {
  require size >= min_rows
  claim result.size() == size

  Ring {
    memory: List.filled(if will_be_used { size * row_bytes } else { 0 }, u8(0)),
    size,
    free_rows: size,
  }
}

pub fn Ring.size(self) -> Size { @size }

pub fn Ring.free_rows(self) -> Size { @free_rows }

// Stores the readings that `exact` describes, and tells `on_discard` of each block that had to go.
// The new block is the last in its sweep, so it may be narrowed before it's stored. `previous` is
// the position of the sensor's latest block, and the new one's is returned.
pub inline fn Ring.add(
  edit self,
  exact: Block,
  max_error: u32,
  readings: [i32],
  previous: Position?,
  on_discard: fn(Block),
) -> Position {
  require readings.size == exact.count
  claim @size() == (old self).size()

  base = Block { ..exact, dropped: exact.droppable_bits(max_error) }
  var block = exact
  if base.rows() > @free_rows + @detail.rows {
    // The sweeps would take every bit that they can and still not make room, so none has to run.
    block.dropped = base.dropped
    @free_rows += @detail.rows
    @detail = Detail.new()
    while base.rows() > @free_rows {
      decreases @size - @free_rows

      on_discard(@discard_oldest())
    }

    @join_free_bytes()
  } else if exact.rows() > @free_rows {
    @narrow_until_room(edit block, base.dropped)
  }

  at = @address(@used)
  @detail.add(
    edit @memory,
    at + base.stored_bytes(),
    @top(),
    block,
    base,
    readings,
    edit @listed,
    proof_only(Original { base, max_error, readings, position: @origin +% @used }),
  )
  base.store_header(edit @memory, at)
  planes.pack(readings, base.lowest, base.dropped, base.width(), edit @memory, at + header_bytes)
  position = @origin + @used
  if previous is some(earlier) and earlier >= @origin {
    store_link(edit @memory, @address(earlier - @origin), position - earlier)
  }

  @used += base.stored_bytes()
  @free_rows -= block.rows()
  @newest_rows = u8(base.rows())
  position
}

// Visits a sensor's blocks, oldest first, each with its readings. `latest` is the position of its
// latest block.
//
// The blocks are scattered, and waiting for one takes longer than unpacking it. So each is found
// and prefetched, and then waits in a short queue for its turn.
pub simd fn Ring.each_block<E>(
  self,
  sensor: Size,
  latest: Position,
  visit: fn(Block, Columns) fails E,
) fails E {
  simd512.enable()
  var trail = Trail { sensor, last: latest - @origin }
  var finder = @detail.finder(@memory, @top(), @used, @listed, proof_only(@origin))
  var columns = Columns.new()
  var queue = [Stored { at: 0, detail: Place { at: 0, width: 0 } }; queue_size]
  var found: Size = 0, visited: Size = 0
  loop {
    decreases 2 * max(trail.last + 1 - trail.next, 0) + found - visited

    if @next_on(edit trail) is some(offset) {
      stored = Stored {
        at: @address(offset),
        detail: @detail.find(
          @memory,
          edit finder,
          offset,
          @listed,
          proof_only(@listed[0].block),
          proof_only(@top()),
          proof_only(@used),
        ),
      }

      prefetch(@memory, stored.at, 9)
      if stored.detail.width > 0 { prefetch(@memory, stored.detail.at, 5) }
      queue[found % queue_size] = stored
      found += 1
      if found - visited < queue_size { continue }
    }

    if visited >= found { return }
    stored = queue[visited % queue_size]
    visited += 1
    base = Block.load_header(@memory, stored.at)
    block = Block { ..base, dropped: base.dropped - stored.detail.width }
    columns.fill(block, @memory, stored.at + header_bytes, stored.detail)
    visit(block, columns)
  }
}

// How many of a sensor's readings survive. `latest` is the position of its latest block.
pub fn Ring.count_readings(self, sensor: Size, latest: Position) -> Size {
  var trail = Trail { sensor, last: latest - @origin }, count: Size = 0
  while @next_on(edit trail) is some(offset) {
    count += Block.load_header(@memory, @address(offset)).count
  }

  count
}

const queue_size = 4

// The addresses of a block's two parts.
type Stored { at: Size, detail: Place }

// A search for a sensor's blocks, from offset `next` to offset `last`. `stride` is a running
// average of their links.
type Trail { sensor: Size, last: Int, next: Size = 0, stride: Int = 0 }

// Returns the offset of the sensor's next block. It follows links, and goes a block at a time where
// there's none.
inline fn Ring.next_on(self, edit trail: Trail) -> Size? {
  while trail.next <= trail.last {
    decreases trail.last - trail.next

    offset = trail.next
    at = @address(offset)
    base = Block.load_header(@memory, at)
    trail.next += base.stored_bytes()
    if base.sensor == trail.sensor {
      link = load_link(@memory, at)
      trail.next = max(trail.next, offset + link)

      // A link only leads one block on, which is too late to hide the wait for memory. But sensors
      // tend to keep their pace, so the block after that is likely to be near the next stride.
      trail.stride += (link - trail.stride) >> 3
      prefetch(@memory, at + link, 1)
      prefetch(@memory, at + link + trail.stride - 4 * cache_line, 12)
      return offset
    }
  }

  none
}

// The count is fixed at each call, since a loop that ends unpredictably costs more than it saves.
inline fn prefetch(memory: [u8], at: Int, lines: Size) {
  for line in 0..lines { memory.prefetch(at + line * cache_line) }
}

// Narrows blocks until `incoming` fits, which it has to once none has any detail. It may drop up to
// `droppable` of its own bits.
fn Ring.narrow_until_room(edit self, edit incoming: Block, droppable: Bits) {
  while incoming.rows() > @free_rows {
    has_detail = incoming.dropped < droppable
    is_sharp = not (@detail.may_have_calm() or (has_detail and not incoming.is_sharp))
    needed = incoming.rows() - @free_rows
    freed = @detail.sweep(edit @memory, @top(), is_sharp, needed, @newest_rows, edit @listed)
    @free_rows += freed

    // If there's still no room, the sweep went past every stored block.
    if freed < needed and has_detail and incoming.is_sharp == is_sharp { incoming.dropped += 1 }
  }
}

inline fn Ring.discard_oldest(edit self) -> Block {
  oldest = Block.load_header(@memory, @head)
  prefetch(@memory, @head + 32 * cache_line, 8)
  @head = @address(oldest.stored_bytes())
  if @head == 0 { @skipped = 0 }
  @used -= oldest.stored_bytes()
  @origin += oldest.stored_bytes()
  @free_rows += oldest.rows()
  oldest
}

// Makes the gap as large as the free rows, so that it lasts until the next discard.
inline fn Ring.join_free_bytes(edit self) {
  needed = @free_rows * row_bytes
  if @top() - @address(@used) >= needed { return }
  if @used == 0 {
    @head = 0
    return
  }

  if not @has_turned() { @skipped = u16(@memory.size - @head - @used) }

  // Each base takes eight bytes less than its rows. That makes up for the skipped bytes unless the
  // blocks are few, so only a small ring is ever moved.
  if @top() - @address(@used) < needed {
    @memory.copy_items(@head, @head + @skipped, @end() - @head)
    @head += @skipped
    @skipped = 0
  }
}

// The address where the ring turns.
inline fn Ring.end(self) -> Size { @memory.size - @skipped }

inline fn Ring.has_turned(self) -> Bool { @head + @used >= @end() }

// The address where the gap ends.
inline fn Ring.top(self) -> Size {
  if @has_turned() { @head } else { @memory.size }
}

inline fn Ring.address(self, offset: Size) -> Size {
  if @head + offset < @end() { @head + offset } else { @head + offset - @end() }
}
