// Lemmas for ring.stet and its parts.

part of ring

proof fn run_is_paid_for(blocks: [Original], from: Int, to: Int) {
  require is_run(blocks, from, to)
  claim 0 <= to - from <= base_rows(blocks) * row_bytes
  claim from < to or blocks.size == 0

  if blocks.size > 0 { run_is_paid_for(blocks[1..], blocks[0].end(), to) }
}

// The blocks of a run lie within it, and don't overlap.
proof fn run_is_in_order(blocks: [Original], from: Int, to: Int) {
  require is_run(blocks, from, to)
  claim from <= to and every block in blocks {
    block.is_sound() and from <= block.position < block.end() <= to
  }

  claim every j in 0..blocks.size {
    every i in 0..j { blocks[i].end() <= blocks[j].position }
  }

  claim from == to or (blocks.size > 0 and blocks[0].position == from)
  claim every i in 0..blocks.size {
    blocks[i].end() == if i + 1 < blocks.size { blocks[i + 1].position } else { to }
  }

  if blocks.size > 0 { run_is_in_order(blocks[1..], blocks[0].end(), to) }
}

proof fn run_grows(blocks: [Original], from: Int, newest: Original) {
  require is_run(blocks, from, newest.position), newest.is_sound()
  claim is_run(blocks + [newest], from, newest.end())

  if blocks.size > 0 { run_grows(blocks[1..], blocks[0].end(), newest) }
}

pub proof fn Ring.blocks_are_sound(self) {
  require @is_valid()
  claim 0 <= @first_position() <= @next_position() <= Int.max_value()
  claim every block in @kept {
    block.is_sound() and @first_position() <= block.position < @next_position()
  }

  run_is_in_order(@kept, @origin, @origin + @used)
}

pub proof fn Ring.block_is_filled(self, block: Original) {
  require @is_valid(), @kept.has(block)
  claim block.is_sound() and @detail_of(block) <= block.base.dropped
  claim @header_of(block).is_filled()

  @blocks_are_sound()
  @detail.fills(@memory, @gap_end(), @listed, block)
}

pub proof fn Ring.rows_add_up(self) {
  require @is_valid()
  claim @free_rows() + @rows_of(@kept) == @size()

  prove is_rising(@kept) by { run_is_in_order(@kept, @origin, @origin + @used) }

  @detail.adds_up(@memory, @gap_end(), @listed, @kept)
}

proof fn block_is_stored(
  memory: [u8],
  layout: Layout,
  blocks: [Original],
  to: Int,
  block: Original,
) {
  require is_run(blocks, layout.origin, to), has_bases(memory, layout, blocks), blocks.has(block)
  claim has_base(memory, layout, blocks, block)
  claim block.is_sound() and layout.origin <= block.position and block.end() <= to

  run_is_in_order(blocks, layout.origin, to)
}

proof fn base_moves(
  before: [u8],
  was: Layout,
  after: [u8],
  layout: Layout,
  blocks: [Original],
  block: Original,
) {
  spec from = was.address(block.position)
  spec to = layout.address(block.position)

  require block.is_sound(), has_base(before, was, blocks, block)
  require to + block.base.stored_bytes() <= layout.end,
    moved(before, from, after, to, block.base.stored_bytes())

  claim has_base(after, layout, blocks, block)

  block.moves(before, from, after, to)
}

// The bases up to position `to` fit in the memory, and the gap after them reaches `top`.
spec fn Layout.has_gap(self, memory: [u8], to: Int, top: Int) -> Bool {
  0 <= @head < @end <= memory.size
    and to - @origin <= @end
    and (@head + to - @origin < @end or top <= @head)
}

// Nothing in the gap can change a base.
proof fn gap_changes(
  before: [u8],
  after: [u8],
  layout: Layout,
  blocks: [Original],
  to: Int,
  top: Int,
) {
  require is_run(blocks, layout.origin, to),
    has_bases(before, layout, blocks),
    layout.has_gap(before, to, top)
  require differs_only(before, after, layout.address(to), top)
  claim has_bases(after, layout, blocks)

  prove every block in blocks { has_base(after, layout, blocks, block) } by {
    block_is_stored(before, layout, blocks, to, block)
    base_moves(before, layout, after, layout, blocks, block)
  }
}

proof fn newest_comes(
  before: [u8],
  after: [u8],
  layout: Layout,
  blocks: [Original],
  newest: Original,
  top: Int,
) {
  spec at = layout.address(newest.position)

  require is_run(blocks, layout.origin, newest.position), has_bases(before, layout, blocks)
  require layout.has_gap(before, newest.position, top), differs_only(before, after, at, top)
  require newest.is_sound(), newest.is_at(after, at), link_of(after, at) == 0
  require at + newest.base.stored_bytes() <= layout.end

  claim is_run(blocks + [newest], layout.origin, newest.end())
    and has_bases(after, layout, blocks + [newest])

  run_grows(blocks, layout.origin, newest)
  run_is_in_order(blocks, layout.origin, newest.position)
  gap_changes(before, after, layout, blocks, newest.position, top)
  prove every block in blocks { has_base(after, layout, blocks + [newest], block) }
}

proof fn link_changes(
  before: [u8],
  after: [u8],
  layout: Layout,
  blocks: [Original],
  to: Int,
  linked: Original,
) {
  spec at = layout.address(linked.position)

  require is_run(blocks, layout.origin, to),
    has_bases(before, layout, blocks),
    layout.has_gap(before, to, 0)
  require blocks.has(linked), differs_only(before, after, at + link_at, at + header_bytes)
  require may_lead(blocks, linked, linked.position + link_of(after, at))

  claim has_bases(after, layout, blocks)

  block_is_stored(before, layout, blocks, to, linked)
  linked.moves(before, at, after, at)
  prove every block in blocks {
    block == linked or block.end() <= linked.position or linked.end() <= block.position
  } by {
    run_is_in_order(blocks, layout.origin, to)
  }

  prove every block in blocks { has_base(after, layout, blocks, block) } by {
    block_is_stored(before, layout, blocks, to, block)
    if block != linked { base_moves(before, layout, after, layout, blocks, block) }
  }
}

// The layout once the blocks before `position` are gone.
spec fn Layout.from(self, position: Int, size: Int) -> Layout {
  head = @address(position)
  Layout { origin: position, head, end: if head == 0 { size } else { @end } }
}

proof fn oldest_goes(memory: [u8], layout: Layout, blocks: [Original], to: Int) {
  require is_run(blocks, layout.origin, to),
    has_bases(memory, layout, blocks),
    layout.has_gap(memory, to, 0)
  require blocks.size > 0

  spec oldest = blocks[0]
  spec rest = blocks[1..]
  spec next = layout.from(oldest.end(), memory.size)
  claim oldest.base.is_at(memory, layout.head)
    and layout.head + oldest.base.stored_bytes() <= layout.end
  claim oldest.position == layout.origin and oldest.end() <= to
  claim is_run(rest, oldest.end(), to) and has_bases(memory, next, rest)
  claim base_rows(blocks) == oldest.base.rows() + base_rows(rest) and base_rows(rest) >= 0

  prove every block in rest { oldest.end() <= block.position } by {
    run_is_in_order(rest, oldest.end(), to)
  }

  prove every block in rest { has_base(memory, next, rest, block) } by {
    block_is_stored(memory, layout, blocks, to, block)
  }
}

// The ring can turn right after its newest base, and the bases before the turn can slide up.
proof fn ring_turns(
  before: [u8],
  was: Layout,
  after: [u8],
  layout: Layout,
  blocks: [Original],
  to: Int,
) {
  spec size = min(was.end - was.head, to - was.origin)

  require is_run(blocks, was.origin, to), has_bases(before, was, blocks), was.has_gap(before, to, 0)
  require layout.origin == was.origin, layout.head >= was.head, layout.end == layout.head + size
  require moved(before, was.head, after, layout.head, size), moved(before, 0, after, 0, was.head)

  claim has_bases(after, layout, blocks)

  prove every block in blocks { has_base(after, layout, blocks, block) } by {
    block_is_stored(before, was, blocks, to, block)

    base_moves(before, was, after, layout, blocks, block)
  }
}

proof fn Ring.blocks_are_apart(self, block: Original) {
  require @is_valid(), @kept.has(block)
  claim every other in @kept {
    other == block
      or other.position < block.position
      or block.position < block.end() <= other.position
  }

  claim block.end() == @next_position() or @kept.any(other => other.position == block.end())

  run_is_in_order(@kept, @origin, @origin + @used)
}

proof fn each_sensor_rises(blocks: [Original], sensor: Int) {
  require is_rising(blocks)
  claim is_rising(blocks_of(blocks, sensor))
}

proof fn Ring.trail_starts(self, sensor: Int, latest: Int) {
  require @is_valid(), @is_latest(sensor, latest)
  claim @is_on_trail(sensor, latest, @origin, 0)
  claim every block in @kept { block.position >= @origin }

  run_is_in_order(@kept, @origin, @origin + @used)
}

spec fn Ring.block_at(self, offset: Int) -> Original? {
  @kept.first_where(block => block.position == @origin + offset)
}

proof fn Ring.trail_is_at(self, trail: Trail, count: Int) {
  require @is_valid(), trail.has_passed(self, count), trail.next <= trail.last
  claim @block_at(trail.next) is not none

  @blocks_are_sound()
}

// A trail may step over a block, or follow the link of one of its own.
proof fn Ring.trail_goes_on(self, was: Trail, trail: Trail, count: Int, block: Original) {
  spec is_own = block.base.sensor == was.sensor
  spec next = @origin + trail.next

  require @is_valid(),
    was.has_passed(self, count),
    @kept.has(block),
    block.position == @origin + was.next
  require trail.sensor == was.sensor, trail.last == was.last, 0 <= trail.stride <= u16.max_value()
  require next == block.end() or (is_own and next > block.end() and may_lead(@kept, block, next))

  claim trail.has_passed(self, count + Int(is_own))
  claim if is_own { blocks_of(@kept, was.sensor)[count] == block }

  blocks = blocks_of(@kept, was.sensor)
  @blocks_are_sound()
  @blocks_are_apart(block)
  prove is_rising(@kept) by { run_is_in_order(@kept, @origin, @origin + @used) }
  each_sensor_rises(@kept, was.sensor)
  prove every other in blocks {
    other == block or other.position < block.position or next <= other.position
  }

  prove if is_own { count < blocks.size and blocks[count] == block }
}

proof fn Ring.trail_ends(self, trail: Trail, count: Int) {
  require trail.has_passed(self, count), trail.next > trail.last
  claim count == blocks_of(@kept, trail.sensor).size
}
