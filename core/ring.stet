// Keeps blocks in fixed memory. A block is stored in two parts. Its base is a header and the bits
// that it keeps even at its smallest, and so never changes. The rest is its detail.
//
// The bases form a ring, oldest first. An offset counts bytes from the start of the oldest. The
// detail goes in the gap after the newest, and since a block is only discarded when there's no
// detail left, the gap's far end stays put for as long as anything is stored against it.
//
// Room is counted in rows, as `Block.rows` says. A block's parts and its entry never take more
// bytes than its rows have, so whatever fits by that count also fits in the gap.
//
// This file stores a block and finds its two parts again. ring_room.stet narrows and discards,
// ring_reader.stet reads one sensor's blocks, and ring_walk.stet goes through them all for a save.

import ./block {
  Block, Original, header_bytes, is_rising, link_at, load_link, row_bytes, store_link,
}
import ./columns { Columns, is_stored }
import ./detail { Detail, Finder, Listed, Place, Progress, ends_at, lists, room, rows_of, width_of }
import ./memory { differs_only, moved }
import ./planes { Bits }

part ring_room, ring_reader, ring_walk, ring_spec, proofs/ring

// A header and 256 codes of 32 bits. A ring of this size has room for any block.
pub const min_rows = 33

// Names a block for good, by the bytes of all the bases that were ever stored before it.
pub type Position = Int where it >= 0

const cache_line = 64

pub type Ring {
  memory: List<u8>,
  size: Size,  // In rows.
  free_rows: Size,
  head: Size = 0,        // The address of the oldest base.
  used: Size = 0,        // The bytes of all the bases.
  origin: Position = 0,  // The position of the oldest base.

  // A base is never split, so the ring may turn this many bytes before the memory's end.
  skipped: u16 = 0,

  newest_rows: u8 = 0,  // What the newest block takes with no detail.

  // The blocks that were discarded, those that are stored, and the detail's entries, each oldest
  // first. A proof-only field takes a byte, and here they fit in the padding.
  pub readonly lost: ProofOnly<List<Original>> = proof_only([]),
  pub readonly kept: ProofOnly<List<Original>> = proof_only([]),
  listed: ProofOnly<List<Listed>> = proof_only([]),

  detail: Detail = Detail.new(),
} where min_rows <= size and free_rows <= size
  claim @memory.size <= @size * row_bytes
  claim @used <= @memory.size - @skipped and (@head < @memory.size or @head == 0)

// A ring that no block will be added to needs no memory.
pub fn Ring.new(size: Size, will_be_used: Bool) -> Ring {
  require size >= min_rows
  claim result.size() == size and result.lost.size == 0 and result.kept.size == 0
  claim if will_be_used { result.is_valid() }

  Ring {
    memory: List.filled(if will_be_used { size * row_bytes } else { 0 }, u8(0)),
    size,
    free_rows: size,
  }
}

// An empty ring for a saved log's blocks. Position 0 stands for any that were discarded.
pub fn Ring.for_opening(size: Size, will_be_used: Bool, lost: ProofOnly<List<Original>>) -> Ring {
  require size >= min_rows
  claim result.size() == size and result.lost == lost and result.kept.size == 0
  claim result.first_position() == 1 and result.free_rows() == size
  claim if will_be_used { result.is_valid() }

  Ring { ..Ring.new(size, will_be_used), origin: 1, lost }
}

pub fn Ring.size(self) -> Size { @size }

pub fn Ring.free_rows(self) -> Size { @free_rows }

pub fn Ring.has_discarded(self, position: Position) -> Bool { position < @origin }

// Stores `readings` as a block that there's room for, and returns its position. `block` has the
// rows that it gets, and `base` is its smallest form. `previous` is the position of the sensor's
// latest block.
pub inline fn Ring.add(
  edit self,
  block: Block,
  base: Block,
  readings: [i32],
  previous: Position?,
  original: ProofOnly<Original>,
) -> Position {
  proved require @is_valid() and block.rows() <= @free_rows and @is_latest(base.sensor, previous)
  proved require @is_next(original, block, base, readings)
  claim never panics except [counter_is_full]
  claim terminates
  claim @is_valid() and @has_added(old self, original, block) and result == original.position
  claim @follows(old self)
  claim if (old self).barely_holds(base) { @has_no_room_for_lost() }

  proof @blocks_are_sound()
  position = @origin + @used
  @store(block, base, readings, original)
  if previous is some(earlier) and earlier >= @origin {
    @link(earlier, position, proof_only(base.sensor))
  }

  position
}

// It takes 2^63 stored bytes to get here.
pub fn counter_is_full() -> never { panic("the log has run out of numbers") }

// Stores a block that there's room for, with all the bits that its rows can hold.
inline fn Ring.store(
  edit self,
  block: Block,
  base: Block,
  readings: [i32],
  original: ProofOnly<Original>,
) {
  proved require @is_valid()
    and block.rows() <= @free_rows
    and @is_next(original, block, base, readings)
  claim never panics except [counter_is_full]
  claim @is_valid() and @has_added(old self, original, block)

  if (@origin + @used).checked_add(base.stored_bytes()) is none { counter_is_full() }
  proof {
    @blocks_are_sound()
    @detail.is_paid_for(@memory, @top(), @listed)
    prove block.width() == base.width() + base.dropped - block.dropped
    prove base.rows() <= block.rows()
    prove not lists(@listed, original)
    prove width_of(@listed, original) == 0
  }

  at = @address(@used)
  base_end = at + base.stored_bytes()
  @detail.add(edit @memory, base_end, @top(), block, base, readings, edit @listed, original)
  spec with_detail = @memory
  store_base(base, readings, edit @memory, at, original)
  proof {
    @detail.stays(with_detail, @memory, base_end, @top(), @listed)
    newest_comes(old @memory, @memory, @layout(), @kept, original, @top())
  }

  @used += base.stored_bytes()
  @free_rows -= block.rows()
  @newest_rows = u8(base.rows())
  @kept = proof_only(@kept + [original])
}

inline fn store_base(
  base: Block,
  readings: [i32],
  edit memory: [u8],
  at: Size,
  original: ProofOnly<Original>,
) {
  proved require original.is_sound() and original.base == base and original.readings == readings
  proved require at + base.stored_bytes() <= memory.size
  claim never panics
  claim original.is_at(memory, at) and link_of(memory, at) == 0
  claim differs_only(old memory, memory, at, at + base.stored_bytes())

  base.store_header(edit memory, at)
  planes.pack(readings, base.lowest, base.dropped, base.width(), edit memory, at + header_bytes)
}

// Links one of a sensor's blocks to its next.
inline fn Ring.link(edit self, from: Position, to: Position, sensor: ProofOnly<u32>) {
  proved require @is_valid() and from < to and @kept.any(block => block.position == to)
  proved require @kept.any(block => block.position == from and block.base.sensor == sensor)
  proved require every block in @kept {
    block.base.sensor != sensor or not (from < block.position < to)
  }

  claim never panics
  claim @is_valid() and identical(self, Ring { ..old self, memory: @memory })

  spec linked =
    @kept.first_where(block => block.position == from and block.base.sensor == sensor) else never
  proof block_is_stored(@memory, @layout(), @kept, @origin + @used, linked)
  store_link(edit @memory, @address(from - @origin), to - from)
  proof {
    link_changes(old @memory, @memory, @layout(), @kept, @origin + @used, linked)
    @detail.stays(old @memory, @memory, @address(@used), @top(), @listed)
  }
}

// The addresses of a block's two parts.
type Stored { at: Size, detail: Place }

inline fn Ring.locate(
  self,
  edit finder: Finder,
  offset: Size,
  block: ProofOnly<Original>,
) -> Stored {
  proved require @is_valid() and @kept.has(block) and block.position == @origin + offset
  proved require finder.can_find(@listed, @top(), @origin, @used, offset)
  claim never panics
  claim terminates
  claim finder.can_find(@listed, @top(), @origin, @used, offset) and result.locates(block, self)
  claim result.detail.width == 0 or finder.is_at_entry(@listed)

  proof block_is_stored(@memory, @layout(), @kept, @origin + @used, block)
  proof @blocks_are_apart(block)
  prove every item in @listed { lists(@listed, item.block) }
  Stored {
    at: @address(offset),
    detail: @detail.find(
      @memory,
      edit finder,
      offset,
      @listed,
      block,
      proof_only(@top()),
      proof_only(@used),
    ),
  }
}

// A block's header at the precision that it has now, which is its base's with its detail put back.
inline fn Ring.header_at(self, stored: Stored, original: ProofOnly<Original>) -> Block {
  proved require stored.locates(original, self)
  claim never panics
  claim result == @header_of(original)

  base = Block.load_header(@memory, stored.at)
  Block { ..base, dropped: base.dropped - stored.detail.width }
}

// The count is fixed at each call, since a loop that ends unpredictably costs more than it saves.
inline fn prefetch(memory: [u8], at: Int, lines: Size) {
  for line in 0..lines { memory.prefetch(at + line * cache_line) }
}

// The address where the ring turns.
inline fn Ring.end(self) -> Int { @memory.size - @skipped }

inline fn Ring.has_turned(self) -> Bool { @head + @used >= @end() }

// The address where the gap ends.
inline fn Ring.top(self) -> Size {
  if @has_turned() { @head } else { @memory.size }
}

inline fn Ring.address(self, offset: Size) -> Size {
  proved require offset <= @used
  claim result <= @memory.size

  if @head + offset < @end() { @head + offset } else { @head + offset - @end() }
}
