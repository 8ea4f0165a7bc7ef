// Follows one sensor's blocks through the ring, and unpacks them.

part of ring

const queue_size = 4

// The cache lines that are prefetched for a queued block. Nine hold the base of a full block that
// keeps about 16 bits, and five hold 8 bits of detail, even if it starts partway through a line.
// That covers most of bench/voyage.stet's blocks. The rest of a wider one is loaded when it's used.
const base_lines = 9
const detail_lines = 5

// The place of the block after next is only a guess. So its prefetch starts four lines early, and
// goes on for eight past the guess, which is about one base.
const early_lines = 4
const guess_lines = early_lines + 8

// Reads a sensor's blocks, oldest first.
//
// The blocks are scattered, and waiting for one takes longer than unpacking it. So each is found
// and prefetched, and then waits in a short queue for its turn.
pub type Reader {
  trail: Trail,
  finder: Finder,
  queue: [Stored; queue_size] = [Stored { at: 0, detail: Place { at: 0, width: 0 } }; queue_size],
  found: Size = 0,
  pub readonly visited: Size = 0,
}

// `latest` is the position of the sensor's latest block.
pub inline fn Ring.reader(self, sensor: Size, latest: Position) -> Reader {
  proved require @is_valid() and @is_latest(sensor, latest)
  claim never panics
  claim result.reads(self, sensor) and result.visited == 0

  proof @trail_starts(sensor, latest)
  Reader {
    trail: Trail { sensor, last: latest - @origin },
    finder: @detail.finder(@memory, @top(), @used, @listed, proof_only(@origin)),
  }
}

// Unpacks the reader's next block, if there is one, and returns its header.
pub inline fn Ring.read_block(
  self,
  edit reader: Reader,
  edit columns: Columns,
  sensor: ProofOnly<Int>,
) -> Block? {
  spec blocks = blocks_of(@kept, sensor)
  proved require @is_valid() and reader.reads(self, sensor)
  claim never panics
  claim terminates
  claim reader.reads(self, sensor) and reader.visited <= blocks.size
  claim if result is some(block) {
    reader.visited == old reader.visited + 1
      and block == @header_of(blocks[old reader.visited])
      and columns.show(block, blocks[old reader.visited].readings)
  } else {
    reader.visited == old reader.visited and reader.visited == blocks.size
  }

  @fill_queue(edit reader, sensor)
  if reader.visited >= reader.found { return none }
  stored = reader.queue[reader.visited % queue_size]
  original: ProofOnly<Original> = proof_only(blocks[reader.visited])
  reader.visited += 1
  @unpack(stored, edit columns, original)
}

inline fn Ring.fill_queue(self, edit reader: Reader, sensor: ProofOnly<Int>) {
  spec blocks = blocks_of(@kept, sensor)
  proved require @is_valid() and reader.reads(self, sensor)
  claim never panics
  claim terminates
  claim reader.reads(self, sensor) and reader.visited == old reader.visited
  claim reader.visited < reader.found or reader.found == blocks.size

  while reader.found - reader.visited < queue_size {
    invariant reader.reads(self, sensor) and reader.visited == old reader.visited
    decreases reader.visited + queue_size - reader.found

    offset = @next_on(edit reader.trail, proof_only(reader.found)) else return
    stored = @locate(edit reader.finder, offset, proof_only(blocks[reader.found]))
    prefetch(@memory, stored.at, base_lines)
    if stored.detail.width > 0 { prefetch(@memory, stored.detail.at, detail_lines) }
    reader.queue[reader.found % queue_size] = stored
    reader.found += 1
  }
}

inline fn Ring.unpack(
  self,
  stored: Stored,
  edit columns: Columns,
  original: ProofOnly<Original>,
) -> Block {
  proved require stored.locates(original, self)
  claim never panics
  claim terminates
  claim result == @header_of(original) and columns.show(result, original.readings)

  block = @header_at(stored, original)
  prove block.width() == original.base.width() + stored.detail.width
  prove is_stored(block, original.readings, @memory, stored.at + header_bytes, stored.detail)
  columns.fill(block, @memory, stored.at + header_bytes, stored.detail)
  block
}

// How many of a sensor's readings survive. `latest` is the position of its latest block.
pub fn Ring.count_readings(self, sensor: Size, latest: Position) -> Size {
  spec blocks = blocks_of(@kept, sensor)
  proved require @is_valid() and @is_latest(sensor, latest)
  claim never panics
  claim terminates

  proof @trail_starts(sensor, latest)
  var trail = Trail { sensor, last: latest - @origin }, count: Size = 0
  spec var found = 0
  while @next_on(edit trail, proof_only(found)) is some(offset) {
    decreases @used - trail.next

    proof block_is_stored(@memory, @layout(), @kept, @origin + @used, blocks[found])
    count += Block.load_header(@memory, @address(offset)).count
    spec found += 1
  }

  count
}

// A search for a sensor's blocks, from offset `next` to offset `last`. `stride` is a running
// average of their links.
type Trail { sensor: Size, last: Int, next: Size = 0, stride: Int = 0 }

// Returns the offset of the sensor's next block, when it has `found` that many. It follows links,
// and goes a block at a time where there's none.
inline fn Ring.next_on(self, edit trail: Trail, found: ProofOnly<Int>) -> Size? {
  spec blocks = blocks_of(@kept, old trail.sensor)
  proved require @is_valid() and trail.has_passed(self, found)
  claim never panics
  claim terminates
  claim trail.sensor == old trail.sensor and trail.next >= old trail.next
  claim if result is some(offset) {
    trail.has_passed(self, found + 1)
      and old trail.next <= offset < trail.next
      and blocks[found].position == @origin + offset
      and @kept.has(blocks[found])
  } else {
    trail.has_passed(self, found) and found == blocks.size
  }

  while trail.next <= trail.last {
    // The blocks that it steps over belong to other sensors.
    invariant trail.has_passed(self, found)
      and trail.sensor == old trail.sensor
      and trail.next >= old trail.next
    decreases trail.last - trail.next

    spec was = trail
    proof @trail_is_at(trail, found)
    spec block = @block_at(trail.next) else never
    proof block_is_stored(@memory, @layout(), @kept, @origin + @used, block)
    offset = trail.next
    at = @address(offset)
    base = Block.load_header(@memory, at)
    trail.next += base.stored_bytes()
    if base.sensor == trail.sensor {
      link = load_link(@memory, at)
      trail.next = max(trail.next, offset + link)

      // A link only leads one block on, which is too late to hide the wait for memory. But sensors
      // tend to keep their pace, so the block after that is likely to be near the next stride.
      trail.stride += (link - trail.stride) >> 3
      prefetch(@memory, at + link, 1)
      prefetch(@memory, at + link + trail.stride - early_lines * cache_line, guess_lines)
      proof @trail_goes_on(was, trail, found, block)
      return offset
    }

    proof @trail_goes_on(was, trail, found, block)
  }

  proof @trail_ends(trail, found)
  none
}
