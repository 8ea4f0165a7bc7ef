// Makes room in the ring for a new block, by narrowing blocks or by discarding the oldest.

part of ring

// Whether a block with this base would fit if every other were at its smallest too.
pub inline fn Ring.can_hold(self, base: Block) -> Bool { base.rows() <= @free_rows + @detail.rows }

// Narrows blocks until there's room for `block`, whose smallest form is `base`. It's the last in
// each sweep, so it may be narrowed too, and is returned at the precision that it's left with.
pub inline fn Ring.make_room(edit self, block: Block, base: Block) -> Block {
  proved require @is_valid() and @can_hold(base)
  proved require block == Block { ..base, dropped: block.dropped } and block.dropped <= base.dropped
  claim never panics
  claim terminates
  claim @is_valid() and @has_same_blocks(old self) and @follows(old self)
  claim result == Block { ..base, dropped: result.dropped }
    and block.dropped <= result.dropped <= base.dropped
    and result.rows() <= @free_rows()

  // If it fits, nothing is narrowed.
  claim if block.rows() <= (old self).free_rows() { identical(self, old self) and result == block }

  // While a calm block has any detail, no sharp one loses a bit, and nor does a sharp new one.
  claim (@is_calm_faded() and (base.is_sharp or result == base)) or every other in @kept {
    not other.base.is_sharp or @detail_of(other) == (old self).detail_of(other)
  }

  claim @is_calm_faded() or not base.is_sharp or result == block

  var narrowed = block
  if block.rows() > @free_rows { @narrow_until_room(edit narrowed, base.dropped) }
  proof @detail.has_no_calm(@memory, @top(), @listed)
  narrowed
}

// Narrows blocks until `incoming` fits, which it has to once none has any detail. It may drop up to
// `droppable` of its own bits, one for each sweep, and `store` puts back any that freed nothing.
fn Ring.narrow_until_room(edit self, edit incoming: Block, droppable: Bits) {
  proved require @is_valid() and incoming.dropped <= droppable
  proved require @can_hold(Block { ..incoming, dropped: droppable })
  claim never panics
  claim terminates

  // It stops only when there's room.
  claim incoming.rows() <= @free_rows
  claim @is_valid() and @has_narrowed(old self, old incoming, incoming, droppable)

  while incoming.rows() > @free_rows {
    invariant @is_valid() and @has_narrowed(old self, old incoming, incoming, droppable)
    decreases @detail.work_left(@listed) + droppable - incoming.dropped

    spec before = @memory
    has_detail = incoming.dropped < droppable
    is_sharp = not (@detail.may_have_calm() or (has_detail and not incoming.is_sharp))
    needed = incoming.rows() - @free_rows
    freed = @detail.sweep(edit @memory, @top(), is_sharp, needed, @newest_rows, edit @listed)
    proof gap_changes(before, @memory, @layout(), @kept, @origin + @used, @top())
    proof run_is_paid_for(@kept, @origin, @origin + @used)
    @free_rows += freed

    // If there's still no room, the sweep went past every stored block.
    if freed < needed and has_detail and incoming.is_sharp == is_sharp { incoming.dropped += 1 }
  }
}

// Has the sweep of this kind go on after the blocks that have been added so far.
pub inline fn Ring.mark_swept(edit self, is_sharp: Bool) {
  proved require @is_valid()
  claim never panics
  claim terminates
  claim @is_valid() and @has_same_blocks(old self) and @free_rows() == (old self).free_rows()

  @detail.mark_swept(@memory, is_sharp, @listed, proof_only(@top()))
}

// Later discards read the headers that follow the oldest, and new bases are then written there, so
// each discard prefetches some of that memory. Eight cache lines are about one base, which keeps up
// with the discards. Starting 32 lines ahead gives them about four discards' time to arrive.
const discard_lines = 8
const lead_lines = 32

// Discards the oldest block to make room for a base that the ring can't hold, and returns it. The
// sweeps would take every bit that they can and still not make room, so none has to run.
pub inline fn Ring.discard_oldest(edit self, incoming: ProofOnly<Block>) -> Block {
  proved require @is_valid() and not @can_hold(incoming)
  claim never panics
  claim @is_valid() and @size() == (old self).size()
  claim (old @kept).size > 0 and result == (old @kept)[0].base
  claim @kept == (old @kept)[1..] and @lost == old @lost + [(old @kept)[0]]
  claim @barely_holds(incoming) and @follows(old self)
  claim @is_faded() and @first_position() > (old @kept)[0].position >= (old self).first_position()

  proof @detail.is_paid_for(@memory, @top(), @listed)
  proof incoming.sizes_are_bounded()
  proof oldest_goes(@memory, @layout(), @kept, @origin + @used)
  @free_rows += @detail.rows
  @detail = Detail.new()
  @listed = proof_only([])

  oldest = Block.load_header(@memory, @head)
  prefetch(@memory, @head + lead_lines * cache_line, discard_lines)
  @head = @address(oldest.stored_bytes())
  if @head == 0 { @skipped = 0 }
  @used -= oldest.stored_bytes()
  @origin += oldest.stored_bytes()
  @free_rows += oldest.rows()
  @lost = proof_only(@lost + [@kept[0]])
  @kept = proof_only(@kept[1..])

  @join_free_bytes()
  oldest
}

// Makes the gap as large as the free rows, so that it lasts until the next discard.
inline fn Ring.join_free_bytes(edit self) {
  proved require @has_valid_bases()
    and @free_rows + base_rows(@kept) == @size
    and @free_rows < 2 * min_rows
  claim never panics
  claim @has_valid_bases() and @top() - @address(@used) >= @free_rows * row_bytes
  claim identical(self, Ring { ..old self, memory: @memory, head: @head, skipped: @skipped })

  proof run_is_paid_for(@kept, @origin, @origin + @used)
  needed = @free_rows * row_bytes
  if @top() - @address(@used) >= needed { return }
  if @used == 0 {
    @head = 0
    return
  }

  if not @has_turned() { @skipped = u16(@memory.size - @head - @used) }
  spec turned = @layout()
  proof ring_turns(@memory, (old self).layout(), @memory, turned, @kept, @origin + @used)

  // Each base takes eight bytes less than its rows. That makes up for the skipped bytes unless the
  // blocks are few, so only a small ring is ever moved.
  if @top() - @address(@used) < needed {
    @memory.copy_items(@head, @head + @skipped, @end() - @head)
    @head += @skipped
    @skipped = 0
    proof ring_turns(old @memory, turned, @memory, @layout(), @kept, @origin + @used)
  }
}
