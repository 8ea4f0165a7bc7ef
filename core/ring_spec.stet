// The terms that the ring's claims use.

part of ring

// The memory has both parts of every kept block, and the gap has room for the free rows.
pub spec fn Ring.is_valid(self) -> Bool {
  @has_valid_bases()
    and @free_rows + @detail.rows + base_rows(@kept) == @size
    and @detail.is_valid(@memory, @gap_end(), @listed)
    and @detail.lies_above(@gap_start())
    and ends_at(@listed, @origin + @used)
    and (every block: Original { not lists(@listed, block) or @kept.has(block) })
    and @gap_start() + @free_rows * row_bytes + room(@listed) <= @gap_end()
}

spec fn Ring.gap_start(self) -> Int { @layout().address(@origin + @used) }

spec fn Ring.gap_end(self) -> Int {
  if @head + @used >= @layout().end { @head } else { @memory.size }
}

spec fn Ring.has_valid_bases(self) -> Bool {
  end = @memory.size - @skipped
  @memory.size == @size * row_bytes
    and @head < end
    and @used <= end
    and (@skipped == 0 or @head + @used >= end)
    and @origin + @used <= Int.max_value()
    and is_run(@kept, @origin, @origin + @used)
    and has_bases(@memory, @layout(), @kept)
}

pub spec fn blocks_of(blocks: [Original], sensor: Int) -> [Original] {
  blocks.filter(block => block.base.sensor == sensor)
}

// A kept block's header, at the precision that it has now.
pub spec fn Ring.header_of(self, block: Original) -> Block { block.with_detail(@detail_of(block)) }

// How many bits of detail a kept block has.
pub spec fn Ring.detail_of(self, block: Original) -> Int { width_of(@listed, block) }

pub spec fn Ring.rows_of(self, blocks: [Original]) -> Int { rows_of(@listed, blocks) }

pub spec fn Ring.is_faded(self) -> Bool {
  every block in @kept { @detail_of(block) == 0 }
}

pub spec fn Ring.is_calm_faded(self) -> Bool {
  every block in @kept { block.base.is_sharp or @detail_of(block) == 0 }
}

// There wouldn't be room for `base` if the last block that was discarded had been kept.
pub spec fn Ring.barely_holds(self, base: Block) -> Bool {
  @detail.rows == 0 and @lost.last() is some(last) and @free_rows - last.base.rows() < base.rows()
}

// The last block that was discarded wouldn't fit, even if every block were at its smallest.
pub spec fn Ring.has_no_room_for_lost(self) -> Bool {
  @lost.last() is some(last) and base_rows(@kept) + last.base.rows() > @size
}

// Since `before`, no block has been added or discarded.
pub spec fn Ring.has_same_blocks(self, before: Ring) -> Bool {
  @size == before.size
    and @origin == before.origin
    and @used == before.used
    and @kept == before.kept
    and @lost == before.lost
    and @free_rows + @detail.rows == before.free_rows + before.detail.rows
}

// All that has happened since `before` is that `original` was added, in the rows of `block`.
pub spec fn Ring.has_added(self, before: Ring, original: Original, block: Block) -> Bool {
  @size == before.size
    and @origin == before.origin
    and @kept == before.kept + [original]
    and @lost == before.lost
    and @free_rows == before.free_rows - block.rows()
    and @detail_of(original) == original.base.dropped - block.filled().dropped
    and every other in before.kept { @detail_of(other) == before.detail_of(other) }
}

// Since `before`, blocks have only been added, narrowed or discarded.
pub spec fn Ring.follows(self, before: Ring) -> Bool {
  @size == before.size
    and @next_position() >= before.next_position()
    and @lost.size >= before.lost.size
    and (@lost.size > before.lost.size
      or (@lost == before.lost and base_rows(@kept) >= base_rows(before.kept)))
    and every block in @kept {
      block.position >= before.next_position()
        or (before.kept.has(block) and @detail_of(block) <= before.detail_of(block))
    }
}

pub spec fn Ring.first_position(self) -> Int { @origin }

pub spec fn Ring.next_position(self) -> Int { @origin + @used }

// Whether this is the position of the sensor's latest block, which may have been discarded.
pub spec fn Ring.is_latest(self, sensor: Int, latest: Int?) -> Bool {
  position = latest else -1
  (every block in @kept { block.base.sensor != sensor or block.position <= position })
    and (position < @origin
      or @kept.any(block => block.position == position and block.base.sensor == sensor))
}

// Whether `original` records these readings as the next block, and `block` is one of its headers.
pub spec fn Ring.is_next(
  self,
  original: Original,
  block: Block,
  base: Block,
  readings: [i32],
) -> Bool {
  original.is_sound()
    and original.base == base
    and original.readings == readings
    and original.position == @next_position()
    and block == Block { ..base, dropped: block.dropped }
    and block.dropped <= base.dropped
}

// All that has happened since `before` is that blocks were narrowed, including the one that `was`
// coming in. No sharp one was, unless no calm one has any detail left.
spec fn Ring.has_narrowed(self, before: Ring, was: Block, incoming: Block, droppable: Int) -> Bool {
  has_calm = @detail.may_have_calm() or (not incoming.is_sharp and incoming.dropped < droppable)
  @has_same_blocks(before)
    and incoming == Block { ..was, dropped: incoming.dropped }
    and was.dropped <= incoming.dropped <= droppable
    and (not (has_calm and was.is_sharp) or incoming == was)
    and every block: Original {
      @detail_of(block) <= before.detail_of(block)
        and (not (has_calm and block.base.is_sharp) or @detail_of(block) == before.detail_of(block))
    }
}

spec fn base_rows(blocks: [Original]) -> Int { blocks.sum(block => block.base.rows()) }

// The blocks follow one another from position `from` to `to`.
spec fn is_run(blocks: [Original], from: Int, to: Int) -> Bool {
  opaque

  if blocks.size == 0 { return from == to }
  blocks[0].is_sound() and blocks[0].position == from and is_run(blocks[1..], blocks[0].end(), to)
}

// Position `origin` is at the address `head`, and the ring turns at `end`.
spec data Layout { origin: Int, head: Int, end: Int }

spec fn Ring.layout(self) -> Layout {
  Layout { origin: @origin, head: @head, end: @memory.size - @skipped }
}

spec fn Layout.address(self, position: Int) -> Int {
  at = @head + position - @origin
  if at < @end { at } else { at - @end }
}

spec fn has_bases(memory: [u8], layout: Layout, blocks: [Original]) -> Bool {
  opaque

  every block in blocks { has_base(memory, layout, blocks, block) }
}

// The block's base is in its place and in one piece, and its link is right.
spec fn has_base(memory: [u8], layout: Layout, blocks: [Original], block: Original) -> Bool {
  at = layout.address(block.position)
  at + block.base.stored_bytes() <= layout.end
    and block.is_at(memory, at)
    and may_lead(blocks, block, block.position + link_of(memory, at))
}

spec fn link_of(memory: [u8], at: Int) -> Int {
  if 0 <= at <= memory.size - header_bytes { memory.load_le16(at + link_at) } else { 0 }
}

// A link has to lead to a block, and mustn't skip any of its own sensor's.
spec fn may_lead(blocks: [Original], from: Original, to: Int) -> Bool {
  blocks.any(block => block.position == to) and every block in blocks {
    block.base.sensor != from.base.sensor or not (from.position < block.position < to)
  }
}

// The reader has found the sensor's first blocks, and its queue has those that it hasn't visited.
pub spec fn Reader.reads(self, ring: Ring, sensor: Int) -> Bool {
  blocks = blocks_of(ring.kept, sensor)
  @trail.sensor == sensor
    and @trail.has_passed(ring, @found)
    and @finder.can_find(ring.listed, ring.gap_end(), ring.origin, ring.used, @trail.next)
    and @visited <= @found <= @visited + queue_size
    and every n in @visited..@found { @queue[n % queue_size].locates(blocks[n], ring) }
}

spec fn Stored.locates(self, block: Original, ring: Ring) -> Bool {
  opaque

  block.is_sound()
    and block.is_at(ring.memory, @at)
    and @at + block.base.stored_bytes() <= ring.memory.size
    and @detail.width == ring.detail_of(block)
    and @detail.has_detail_of(block, ring.memory)
}

// Just this many of the sensor's blocks are behind the trail.
spec fn Trail.has_passed(self, ring: Ring, count: Int) -> Bool {
  0 <= count <= blocks_of(ring.kept, @sensor).size
    and count <= @next <= ring.used
    and 0 <= @stride <= u16.max_value()
    and ring.is_on_trail(@sensor, ring.origin + @last, ring.origin + @next, count)
}

spec fn Ring.is_on_trail(self, sensor: Int, latest: Int, position: Int, count: Int) -> Bool {
  opaque

  @is_latest(sensor, latest)
    and (position == @next_position() or @kept.any(block => block.position == position))
    and every i, block in blocks_of(@kept, sensor) { (i < count) == (block.position < position) }
}

// Just this many blocks are behind the walk.
pub spec fn Walk.has_passed(self, ring: Ring, count: Int) -> Bool {
  0 <= count <= ring.kept.size
    and count <= @offset
    and ring.origin + @offset
      == (if count < ring.kept.size { ring.kept[count].position } else { ring.next_position() })
    and @finder.can_find(ring.listed, ring.gap_end(), ring.origin, ring.used, @offset)
}
