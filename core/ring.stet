// Keeps blocks in fixed memory. A block is stored in two parts. Its base is a header and the bits
// that it keeps even at its smallest, and so never changes. The rest is its detail.
//
// The bases form a ring, oldest first. An offset counts bytes from the start of the oldest. The
// detail goes in the gap after the newest, and since a block is only discarded when there's no
// detail left, the gap's far end stays put for as long as anything is stored against it.
//
// Room is counted in rows, as `Block.rows` says. A block's parts and its entry never take more
// bytes than its rows have, so whatever fits by that count also fits in the gap.

import ./block {
  Block, Original, header_bytes, is_rising, link_at, load_link, row_bytes, store_link,
}
import ./columns { Columns, is_stored }
import ./detail { Detail, Finder, Listed, Place, Progress, ends_at, lists, room, rows_of, width_of }
import ./memory { differs_only, moved }
import ./planes { Bits }

part ring_spec, proofs/ring

// A header and 256 codes of 32 bits. A ring of this size has room for any block.
pub const min_rows = 33

// Names a block for good, by the bytes of all the bases that were ever stored before it.
pub type Position = Int where it >= 0

const cache_line = 64

pub type Ring {
  memory: List<u8>,
  size: Size,  // In rows.
  free_rows: Size,
  head: Size = 0,        // The address of the oldest base.
  used: Size = 0,        // The bytes of all the bases.
  origin: Position = 0,  // The position of the oldest base.

  // A base is never split, so the ring may turn this many bytes before the memory's end.
  skipped: u16 = 0,

  newest_rows: u8 = 0,  // What the newest block takes with no detail.

  // The blocks that were discarded, those that are stored, and the detail's entries, each oldest
  // first. A proof-only field takes a byte, and here they fit in the padding.
  pub readonly lost: ProofOnly<List<Original>> = proof_only([]),
  pub readonly kept: ProofOnly<List<Original>> = proof_only([]),
  listed: ProofOnly<List<Listed>> = proof_only([]),

  detail: Detail = Detail.new(),
} where min_rows <= size and free_rows <= size
  claim @memory.size <= @size * row_bytes
  claim @used <= @memory.size - @skipped and (@head < @memory.size or @head == 0)

// A ring that no block will be added to needs no memory.
pub fn Ring.new(size: Size, will_be_used: Bool) -> Ring {
  require size >= min_rows
  claim result.size() == size and result.lost.size == 0 and result.kept.size == 0
  claim if will_be_used { result.is_valid() }

  Ring {
    memory: List.filled(if will_be_used { size * row_bytes } else { 0 }, u8(0)),
    size,
    free_rows: size,
  }
}

// An empty ring for a saved log's blocks. Position 0 stands for any that were discarded.
pub fn Ring.after_losses(size: Size, will_be_used: Bool, lost: ProofOnly<List<Original>>) -> Ring {
  require size >= min_rows
  claim result.size() == size and result.lost == lost and result.kept.size == 0
  claim result.first_position() == 1 and result.free_rows() == size
  claim if will_be_used { result.is_valid() }

  Ring { ..Ring.new(size, will_be_used), origin: 1, lost }
}

pub fn Ring.size(self) -> Size { @size }

pub fn Ring.free_rows(self) -> Size { @free_rows }

pub fn Ring.has_discarded(self, position: Position) -> Bool { position < @origin }

// Whether a block with this base would fit if every other were at its smallest too.
pub inline fn Ring.can_hold(self, base: Block) -> Bool { base.rows() <= @free_rows + @detail.rows }

// Discards the oldest block to make room for a base that the ring can't hold, and returns it. The
// sweeps would take every bit that they can and still not make room, so none has to run.
pub inline fn Ring.discard_oldest(edit self, incoming: ProofOnly<Block>) -> Block {
  proved require @is_valid() and not @can_hold(incoming)
  claim never panics
  claim @is_valid() and @size() == (old self).size()
  claim (old @kept).size > 0 and result == (old @kept)[0].base
  claim @kept == (old @kept)[1..] and @lost == old @lost + [(old @kept)[0]]
  claim @barely_holds(incoming) and @follows(old self)
  claim @is_faded() and @first_position() > (old @kept)[0].position >= (old self).first_position()

  proof @detail.is_paid_for(@memory, @top(), @listed)
  proof incoming.sizes_are_bounded()
  proof oldest_goes(@memory, @layout(), @kept, @origin + @used)
  @free_rows += @detail.rows
  @detail = Detail.new()
  @listed = proof_only([])

  oldest = Block.load_header(@memory, @head)
  prefetch(@memory, @head + 32 * cache_line, 8)
  @head = @address(oldest.stored_bytes())
  if @head == 0 { @skipped = 0 }
  @used -= oldest.stored_bytes()
  @origin += oldest.stored_bytes()
  @free_rows += oldest.rows()
  @lost = proof_only(@lost + [@kept[0]])
  @kept = proof_only(@kept[1..])

  @join_free_bytes()
  oldest
}

// Narrows blocks until there's room for `block`, whose smallest form is `base`. It's the last in
// each sweep, so it may be narrowed too, and is returned at the precision that it's left with.
pub inline fn Ring.make_room(edit self, block: Block, base: Block) -> Block {
  proved require @is_valid() and @can_hold(base)
  proved require block == Block { ..base, dropped: block.dropped } and block.dropped <= base.dropped
  claim never panics
  claim terminates
  claim @is_valid() and @has_same_blocks(old self) and @follows(old self)
  claim result == Block { ..base, dropped: result.dropped }
    and block.dropped <= result.dropped <= base.dropped
    and result.rows() <= @free_rows()

  // If it fits, nothing is narrowed.
  claim if block.rows() <= (old self).free_rows() { identical(self, old self) and result == block }

  // While a calm block has any detail, no sharp one loses a bit, and nor does a sharp new one.
  claim (@is_calm_faded() and (base.is_sharp or result == base)) or every other in @kept {
    not other.base.is_sharp or @detail_of(other) == (old self).detail_of(other)
  }

  claim @is_calm_faded() or not base.is_sharp or result == block

  proof @blocks_are_sound()
  var narrowed = block
  if block.rows() > @free_rows { @narrow_until_room(edit narrowed, base.dropped) }
  proof @detail.has_no_calm(@memory, @top(), @listed)
  narrowed
}

// Stores `readings` as a block that there's room for, and returns its position. `block` has the
// rows that it gets, and `base` is its smallest form. `previous` is the position of the sensor's
// latest block.
pub inline fn Ring.add(
  edit self,
  block: Block,
  base: Block,
  readings: [i32],
  previous: Position?,
  original: ProofOnly<Original>,
) -> Position {
  proved require @is_valid() and block.rows() <= @free_rows and @is_latest(base.sensor, previous)
  proved require @is_next(original, block, base, readings)
  claim never panics except [counter_is_full]
  claim terminates
  claim @is_valid() and @has_added(old self, original, block) and result == original.position
  claim @follows(old self)
  claim if (old self).barely_holds(base) { @has_no_room_for_lost() }

  proof @blocks_are_sound()
  position = @origin + @used
  @store(block, base, readings, original)
  if previous is some(earlier) and earlier >= @origin {
    @link(earlier, position, proof_only(base.sensor))
  }

  position
}

// Has the sweep of this kind go on after the blocks that have been added so far.
pub inline fn Ring.mark_swept(edit self, is_sharp: Bool) {
  proved require @is_valid()
  claim never panics
  claim terminates
  claim @is_valid() and @has_same_blocks(old self) and @free_rows() == (old self).free_rows()

  @detail.mark_swept(@memory, is_sharp, @listed, proof_only(@top()))
}

// It takes 2^63 stored bytes to get here.
pub fn counter_is_full() -> never { panic("the log has run out of numbers") }

// Stores a block that there's room for, with all the bits that its rows can hold.
inline fn Ring.store(
  edit self,
  block: Block,
  base: Block,
  readings: [i32],
  original: ProofOnly<Original>,
) {
  proved require @is_valid()
    and block.rows() <= @free_rows
    and @is_next(original, block, base, readings)
  claim never panics except [counter_is_full]
  claim @is_valid() and @has_added(old self, original, block)

  if (@origin + @used).checked_add(base.stored_bytes()) is none { counter_is_full() }
  proof {
    @blocks_are_sound()
    @detail.is_paid_for(@memory, @top(), @listed)
    prove block.width() == base.width() + base.dropped - block.dropped
    prove base.rows() <= block.rows()
    prove not lists(@listed, original)
    prove width_of(@listed, original) == 0
  }

  at = @address(@used)
  base_end = at + base.stored_bytes()
  @detail.add(edit @memory, base_end, @top(), block, base, readings, edit @listed, original)
  spec with_detail = @memory
  store_base(base, readings, edit @memory, at, original)
  proof {
    @detail.stays(with_detail, @memory, base_end, @top(), @listed)
    newest_comes(old @memory, @memory, @layout(), @kept, original, @top())
  }

  @used += base.stored_bytes()
  @free_rows -= block.rows()
  @newest_rows = u8(base.rows())
  @kept = proof_only(@kept + [original])
}

inline fn store_base(
  base: Block,
  readings: [i32],
  edit memory: [u8],
  at: Size,
  original: ProofOnly<Original>,
) {
  proved require original.is_sound() and original.base == base and original.readings == readings
  proved require at + base.stored_bytes() <= memory.size
  claim never panics
  claim original.is_at(memory, at) and link_of(memory, at) == 0
  claim differs_only(old memory, memory, at, at + base.stored_bytes())

  base.store_header(edit memory, at)
  planes.pack(readings, base.lowest, base.dropped, base.width(), edit memory, at + header_bytes)
}

// Links one of a sensor's blocks to its next.
inline fn Ring.link(edit self, from: Position, to: Position, sensor: ProofOnly<u32>) {
  proved require @is_valid() and from < to and @kept.any(block => block.position == to)
  proved require @kept.any(block => block.position == from and block.base.sensor == sensor)
  proved require every block in @kept {
    block.base.sensor != sensor or not (from < block.position < to)
  }

  claim never panics
  claim @is_valid() and identical(self, Ring { ..old self, memory: @memory })

  spec linked =
    @kept.first_where(block => block.position == from and block.base.sensor == sensor) else never
  proof block_is_stored(@memory, @layout(), @kept, @origin + @used, linked)
  store_link(edit @memory, @address(from - @origin), to - from)
  proof {
    link_changes(old @memory, @memory, @layout(), @kept, @origin + @used, linked)
    @detail.stays(old @memory, @memory, @address(@used), @top(), @listed)
  }
}

// Reads a sensor's blocks, oldest first.
//
// The blocks are scattered, and waiting for one takes longer than unpacking it. So each is found
// and prefetched, and then waits in a short queue for its turn.
pub type Reader {
  trail: Trail,
  finder: Finder,
  queue: [Stored; queue_size] = [Stored { at: 0, detail: Place { at: 0, width: 0 } }; queue_size],
  found: Size = 0,
  pub readonly visited: Size = 0,
}

// `latest` is the position of the sensor's latest block.
pub inline fn Ring.reader(self, sensor: Size, latest: Position) -> Reader {
  proved require @is_valid() and @is_latest(sensor, latest)
  claim never panics
  claim result.reads(self, sensor) and result.visited == 0

  proof @trail_starts(sensor, latest)
  Reader {
    trail: Trail { sensor, last: latest - @origin },
    finder: @detail.finder(@memory, @top(), @used, @listed, proof_only(@origin)),
  }
}

// Unpacks the reader's next block, if there is one, and returns its header.
pub inline fn Ring.read_block(
  self,
  edit reader: Reader,
  edit columns: Columns,
  sensor: ProofOnly<Int>,
) -> Block? {
  spec blocks = blocks_of(@kept, sensor)
  proved require @is_valid() and reader.reads(self, sensor)
  claim never panics
  claim terminates
  claim reader.reads(self, sensor) and reader.visited <= blocks.size
  claim if result is some(block) {
    reader.visited == old reader.visited + 1
      and block == @header_of(blocks[old reader.visited])
      and columns.show(block, blocks[old reader.visited].readings)
  } else {
    reader.visited == old reader.visited and reader.visited == blocks.size
  }

  @fill_queue(edit reader, sensor)
  if reader.visited >= reader.found { return none }
  stored = reader.queue[reader.visited % queue_size]
  original: ProofOnly<Original> = proof_only(blocks[reader.visited])
  reader.visited += 1
  @unpack(stored, edit columns, original)
}

inline fn Ring.fill_queue(self, edit reader: Reader, sensor: ProofOnly<Int>) {
  spec blocks = blocks_of(@kept, sensor)
  proved require @is_valid() and reader.reads(self, sensor)
  claim never panics
  claim terminates
  claim reader.reads(self, sensor) and reader.visited == old reader.visited
  claim reader.visited < reader.found or reader.found == blocks.size

  while reader.found - reader.visited < queue_size {
    invariant reader.reads(self, sensor) and reader.visited == old reader.visited
    decreases reader.visited + queue_size - reader.found

    offset = @next_on(edit reader.trail, proof_only(reader.found)) else return
    stored = @locate(edit reader.finder, offset, proof_only(blocks[reader.found]))
    prefetch(@memory, stored.at, 9)
    if stored.detail.width > 0 { prefetch(@memory, stored.detail.at, 5) }
    reader.queue[reader.found % queue_size] = stored
    reader.found += 1
  }
}

inline fn Ring.locate(
  self,
  edit finder: Finder,
  offset: Size,
  block: ProofOnly<Original>,
) -> Stored {
  proved require @is_valid() and @kept.has(block) and block.position == @origin + offset
  proved require finder.can_find(@listed, @top(), @origin, @used, offset)
  claim never panics
  claim terminates
  claim finder.can_find(@listed, @top(), @origin, @used, offset) and result.locates(block, self)
  claim result.detail.width == 0 or finder.is_at_entry(@listed)

  proof block_is_stored(@memory, @layout(), @kept, @origin + @used, block)
  proof @blocks_are_apart(block)
  prove every item in @listed { lists(@listed, item.block) }
  Stored {
    at: @address(offset),
    detail: @detail.find(
      @memory,
      edit finder,
      offset,
      @listed,
      block,
      proof_only(@top()),
      proof_only(@used),
    ),
  }
}

// A block's header at the precision that it has now, which is its base's with its detail put back.
inline fn Ring.header_at(self, stored: Stored, original: ProofOnly<Original>) -> Block {
  proved require stored.locates(original, self)
  claim never panics
  claim result == @header_of(original)

  proof unfold stored.locates(original, self)
  base = Block.load_header(@memory, stored.at)
  Block { ..base, dropped: base.dropped - stored.detail.width }
}

inline fn Ring.unpack(
  self,
  stored: Stored,
  edit columns: Columns,
  original: ProofOnly<Original>,
) -> Block {
  proved require stored.locates(original, self)
  claim never panics
  claim terminates
  claim result == @header_of(original) and columns.show(result, original.readings)

  block = @header_at(stored, original)
  proof unfold stored.locates(original, self)
  prove block.width() == original.base.width() + stored.detail.width
  prove is_stored(block, original.readings, @memory, stored.at + header_bytes, stored.detail)
  columns.fill(block, @memory, stored.at + header_bytes, stored.detail)
  block
}

// How many of a sensor's readings survive. `latest` is the position of its latest block.
pub fn Ring.count_readings(self, sensor: Size, latest: Position) -> Size {
  spec blocks = blocks_of(@kept, sensor)
  proved require @is_valid() and @is_latest(sensor, latest)
  claim never panics
  claim terminates

  proof @trail_starts(sensor, latest)
  var trail = Trail { sensor, last: latest - @origin }, count: Size = 0
  spec var found = 0
  while @next_on(edit trail, proof_only(found)) is some(offset) {
    decreases @used - trail.next

    proof block_is_stored(@memory, @layout(), @kept, @origin + @used, blocks[found])
    count += Block.load_header(@memory, @address(offset)).count
    spec found += 1
  }

  count
}

const queue_size = 4

// The addresses of a block's two parts.
type Stored { at: Size, detail: Place }

// A search for a sensor's blocks, from offset `next` to offset `last`. `stride` is a running
// average of their links.
type Trail { sensor: Size, last: Int, next: Size = 0, stride: Int = 0 }

// Returns the offset of the sensor's next block, when it has `found` that many. It follows links,
// and goes a block at a time where there's none.
inline fn Ring.next_on(self, edit trail: Trail, found: ProofOnly<Int>) -> Size? {
  spec blocks = blocks_of(@kept, old trail.sensor)
  proved require @is_valid() and trail.has_passed(self, found)
  claim never panics
  claim terminates
  claim trail.sensor == old trail.sensor and trail.next >= old trail.next
  claim if result is some(offset) {
    trail.has_passed(self, found + 1)
      and old trail.next <= offset < trail.next
      and blocks[found].position == @origin + offset
      and @kept.has(blocks[found])
  } else {
    trail.has_passed(self, found) and found == blocks.size
  }

  while trail.next <= trail.last {
    // The blocks that it steps over belong to other sensors.
    invariant trail.has_passed(self, found)
      and trail.sensor == old trail.sensor
      and trail.next >= old trail.next
    decreases trail.last - trail.next

    spec was = trail
    proof @trail_is_at(trail, found)
    spec block = @block_at(trail.next) else never
    proof block_is_stored(@memory, @layout(), @kept, @origin + @used, block)
    offset = trail.next
    at = @address(offset)
    base = Block.load_header(@memory, at)
    trail.next += base.stored_bytes()
    if base.sensor == trail.sensor {
      link = load_link(@memory, at)
      trail.next = max(trail.next, offset + link)

      // A link only leads one block on, which is too late to hide the wait for memory. But sensors
      // tend to keep their pace, so the block after that is likely to be near the next stride.
      trail.stride += (link - trail.stride) >> 3
      prefetch(@memory, at + link, 1)
      prefetch(@memory, at + link + trail.stride - 4 * cache_line, 12)
      proof @trail_goes_on(was, trail, found, block)
      return offset
    }

    proof @trail_goes_on(was, trail, found, block)
  }

  proof @trail_ends(trail, found)
  none
}

// The count is fixed at each call, since a loop that ends unpredictably costs more than it saves.
inline fn prefetch(memory: [u8], at: Int, lines: Size) {
  for line in 0..lines { memory.prefetch(at + line * cache_line) }
}

// Goes through the blocks of all the sensors, oldest first. The next is at `offset`.
pub type Walk { offset: Size = 0, finder: Finder }

// A block as it's stored, with the codes of its two parts.
pub data Packed {
  position: Position,
  header: Block,
  detail_width: Bits,
  progress: Progress,
  detail: [u8],
  base: [u8],
}

pub fn Ring.walk(self) -> Walk {
  proved require @is_valid()
  claim never panics
  claim result.has_passed(self, 0)

  proof run_is_in_order(@kept, @origin, @origin + @used)
  Walk { finder: @detail.finder(@memory, @top(), @used, @listed, proof_only(@origin)) }
}

// Returns the next block, if there is one, when the walk has `passed` that many.
pub fn Ring.next_packed(self, edit walk: Walk, passed: ProofOnly<Int>) -> Packed? {
  proved require @is_valid() and walk.has_passed(self, passed)
  claim never panics
  claim terminates
  claim if result is some(block) {
    walk.has_passed(self, passed + 1)
      and block.header == @header_of(@kept[passed])
      and block.detail_width <= block.header.width()
      and block.detail.size + block.base.size == block.header.groups() * block.header.width()
  } else {
    passed == @kept.size
  }

  proof run_is_in_order(@kept, @origin, @origin + @used)
  offset = walk.offset
  if offset == @used { return none }
  stored = @locate(edit walk.finder, offset, proof_only(@kept[passed]))
  header = @header_at(stored, proof_only(@kept[passed]))
  proof unfold stored.locates(@kept[passed], self)
  Stored { at, detail } = stored
  detail_bytes = header.groups() * detail.width
  base_bytes = header.stored_bytes() - detail_bytes
  prove base_bytes == @kept[passed].base.stored_bytes()
  walk.offset += base_bytes
  Packed {
    position: @origin + offset,
    header,
    detail_width: detail.width,
    progress: if detail.width > 0 {
      @detail.progress(@memory, walk.finder, @listed, proof_only(@top()))
    } else {
      Progress {}
    },
    detail: @memory[detail.at..detail.at + detail_bytes],
    base: @memory[at + header_bytes..at + base_bytes],
  }
}

// Narrows blocks until `incoming` fits, which it has to once none has any detail. It may drop up to
// `droppable` of its own bits, one for each sweep, and `store` puts back any that freed nothing.
fn Ring.narrow_until_room(edit self, edit incoming: Block, droppable: Bits) {
  proved require @is_valid() and incoming.dropped <= droppable
  proved require @can_hold(Block { ..incoming, dropped: droppable })
  claim never panics
  claim terminates

  // It stops only when there's room.
  claim incoming.rows() <= @free_rows
  claim @is_valid() and @has_narrowed(old self, old incoming, incoming, droppable)

  while incoming.rows() > @free_rows {
    invariant @is_valid() and @has_narrowed(old self, old incoming, incoming, droppable)
    decreases @detail.work_left(@listed) + droppable - incoming.dropped

    spec before = @memory
    has_detail = incoming.dropped < droppable
    is_sharp = not (@detail.may_have_calm() or (has_detail and not incoming.is_sharp))
    needed = incoming.rows() - @free_rows
    freed = @detail.sweep(edit @memory, @top(), is_sharp, needed, @newest_rows, edit @listed)
    proof gap_changes(before, @memory, @layout(), @kept, @origin + @used, @top())
    proof run_is_paid_for(@kept, @origin, @origin + @used)
    @free_rows += freed

    // If there's still no room, the sweep went past every stored block.
    if freed < needed and has_detail and incoming.is_sharp == is_sharp { incoming.dropped += 1 }
  }
}

// Makes the gap as large as the free rows, so that it lasts until the next discard.
inline fn Ring.join_free_bytes(edit self) {
  proved require @has_valid_bases()
    and @free_rows + base_rows(@kept) == @size
    and @free_rows < 2 * min_rows
  claim never panics
  claim @has_valid_bases() and @top() - @address(@used) >= @free_rows * row_bytes
  claim identical(self, Ring { ..old self, memory: @memory, head: @head, skipped: @skipped })

  proof run_is_paid_for(@kept, @origin, @origin + @used)
  needed = @free_rows * row_bytes
  if @top() - @address(@used) >= needed { return }
  if @used == 0 {
    @head = 0
    return
  }

  if not @has_turned() { @skipped = u16(@memory.size - @head - @used) }
  spec turned = @layout()
  proof ring_turns(@memory, (old self).layout(), @memory, turned, @kept, @origin + @used)

  // Each base takes eight bytes less than its rows. That makes up for the skipped bytes unless the
  // blocks are few, so only a small ring is ever moved.
  if @top() - @address(@used) < needed {
    @memory.copy_items(@head, @head + @skipped, @end() - @head)
    @head += @skipped
    @skipped = 0
    proof ring_turns(old @memory, turned, @memory, @layout(), @kept, @origin + @used)
  }
}

// The address where the ring turns.
inline fn Ring.end(self) -> Int { @memory.size - @skipped }

inline fn Ring.has_turned(self) -> Bool { @head + @used >= @end() }

// The address where the gap ends.
inline fn Ring.top(self) -> Size {
  if @has_turned() { @head } else { @memory.size }
}

inline fn Ring.address(self, offset: Size) -> Size {
  proved require offset <= @used
  claim result <= @memory.size

  if @head + offset < @end() { @head + offset } else { @head + offset - @end() }
}
