// Keeps the bits that blocks may still lose, which are their detail, and runs the sweeps that take
// them away. A sweep touches nothing else, so its work is a fraction of the log and keeps
// shrinking.
//
// A sweep goes from the oldest block to the newest and takes one bit from each. It pauses when
// there's room, and starts over when it reaches the end. So the older a block is, the more sweeps
// it has met, and the fewer bits it has. Calm blocks and sharp ones each have a sweep of their own,
// and the sharp one only runs when the calm one has nothing left to take.
//
// One bit of a short block may not free a row. The block then keeps that bit and owes it, until a
// sweep can free a row by taking all that it owes. So blocks of any length shrink at one pace.
//
// All of this lives in the ring's gap, which ends at the address `top`:
//
//     newest base | free | entries, oldest first | free | detail, newest first | top
//
// The entries are small, so they're the part that moves when one free stretch runs out.

import cpu/simd512
import ./block { Block, Original, entry_bytes, is_rising, row_bytes, rows_for }
import ./memory { differs_only, is_intact, moved }
import ./planes { Bits, Groups, codes_move, holds }

part detail_spec, proofs/detail

// A sweep that pauses has to slide all the newer detail over the bytes that it freed. To keep a
// large log from doing that for each block that's added, it only pauses once it has freed a row for
// every this many that the newer blocks take.
const slide_ratio = 32

// Describes one block, and covers a run of blocks after it that have no detail. `rows` is what the
// log counts for all of those, and `base_bytes` is what they take in the ring. The entries cover
// every block from the first entry's to the newest.
//
// The bits that are `owed` count in `detail_width`, but no longer in `width`.
type Entry {
  rows: u16,
  base_bytes: u16,
  groups: Groups,
  width: Bits,
  detail_width: Bits,
  owed: Bits,
  is_sharp: Bool,
}

inline fn Entry.load(memory: [u8], at: Size) -> Entry {
  proved require any entry: Entry { entry.is_at(memory, at) }
  claim never panics
  claim every entry: Entry {
    if entry.is_at(memory, at) { result == entry }
  }

  word = memory.load_le64(at)
  Entry {
    rows: u16.wrap(word),
    base_bytes: u16.wrap(word >> 16),
    groups: Int(u8.wrap(word >> 32)),
    width: Int(u8.wrap(word >> 40)),
    detail_width: Int(u8.wrap(word >> 48)),
    owed: Int((word >> 56) & 0x7f),
    is_sharp: word >> 63 == 1,
  }
}

inline fn Entry.store(self, edit memory: [u8], at: Size) {
  require at + entry_bytes <= memory.size
  claim @is_at(memory, at) and differs_only(old memory, memory, at, at + entry_bytes)

  run = u64(@rows) | (u64(@base_bytes) << 16)
  shape = u64(@groups) | (u64(@width) << 8) | (u64(@detail_width) << 16) | (u64(@owed) << 24)
  memory.store_le64(at, run | (shape << 32) | (u64(@is_sharp) << 63))
}

inline fn Entry.detail_bytes(self) -> Size { @groups * @detail_width }

inline fn Entry.own_rows(self) -> Size { rows_for(@groups, @width) }

// Owes one more bit, and returns the rows that this frees. If there are any, the detail has to drop
// all that it owes.
inline fn Entry.narrow(edit self) -> Size {
  freed = @own_rows() - rows_for(@groups, @width - 1)
  @width -= 1
  @owed += 1
  @rows -= u16(freed)
  freed
}

// A run of blocks has at most two rows for each 25 bytes of base, so `rows` is never the limit.
inline fn Entry.can_cover(self, next: Entry) -> Bool {
  Int(@base_bytes) + next.base_bytes <= u16.max_value()
}

pub type Detail {
  entries_at: Size = 0,
  count: Size = 0,
  size: Size = 0,  // The bytes of detail.

  // The rows that would be freed if all the detail were dropped.
  pub readonly rows: Size = 0,

  // No calm block before entry `calm_first` has detail. Each sweep goes on from its next entry. The
  // sharp one is never ahead of `calm_first`, so the calm one doesn't renumber its entries.
  calm_first: Size = 0,
  calm_next: Size = 0,
  sharp_next: Size = 0,
}

pub fn Detail.new() -> Detail { Detail {} }

inline fn Detail.address(self, index: Size) -> Int { @entries_at + index * entry_bytes }

pub fn Detail.may_have_calm(self) -> Bool { @calm_first < @count }

// Stores the bits that `block`'s rows can hold and `base` lacks, and owes those that `block` has
// dropped. It also keeps clear of the addresses below `base_end`, where the base is about to go.
pub inline fn Detail.add(
  edit self,
  edit memory: [u8],
  base_end: Size,
  top: Size,
  block: Block,
  base: Block,
  readings: [i32],
  edit listed: ProofOnly<List<Listed>>,
  original: ProofOnly<Original>,
) {
  proved require @is_valid(memory, top, listed) and ends_at(listed, original.position)
  proved require original.base == base
    and original.readings == readings
    and readings.size == base.count
  proved require block == Block { ..base, dropped: block.dropped } and block.dropped <= base.dropped
  proved require block.width() == base.width() + base.dropped - block.dropped and base.is_filled()
  proved require base_end - base.stored_bytes() + block.rows() * row_bytes + room(listed) <= top
  claim never panics
  claim @is_valid(memory, top, listed) and @lies_above(base_end)
  claim ends_at(listed, original.position + base.stored_bytes())
  claim differs_only(old memory, memory, base_end, top)
  claim @rows == old @rows + block.rows() - base.rows()
  claim room(listed) <= room(old listed) + block.rows() * row_bytes - base.stored_bytes()
  claim gains(old listed, listed, original, base.dropped - block.filled().dropped)

  filled = block.filled()
  entry = Entry {
    rows: u16(block.rows()),
    base_bytes: u16(base.stored_bytes()),
    groups: block.groups(),
    width: block.width(),
    detail_width: base.dropped - filled.dropped,
    owed: block.dropped - filled.dropped,
    is_sharp: block.is_sharp,
  }

  spec item = Listed { entry, block: original }
  prove item.is_sound()
  proof room_is_enough(listed)
  if entry.detail_width == 0 and @count == 0 { return }
  @size += entry.detail_bytes()
  @rows += block.rows() - base.rows()
  @move_entries_between(edit memory, base_end, top - @size - (@count + 1) * entry_bytes)
  proof entries_move(old memory, old @entries_at, memory, @entries_at, listed)
  @count += Int(@put(edit memory, @count, entry, edit listed, original))
  spec unpacked = memory
  planes.pack(readings, block.lowest, filled.dropped, entry.detail_width, edit memory, top - @size)
  proof {
    extending_adds(old listed, item)
    entries_move(unpacked, @entries_at, memory, @entries_at, listed)
    detail_stays(old memory, memory, top, old listed)
    detail_extends(memory, top, old listed, item)
  }
}

// Sees that the entries start from `first` to `last`.
inline fn Detail.move_entries_between(edit self, edit memory: [u8], first: Size, last: Size) {
  require first <= last
  proved require max(@entries_at, last) + @count * entry_bytes <= memory.size
  claim never panics
  claim first <= @entries_at <= last and self == Detail { ..old self, entries_at: @entries_at }
  claim moved(old memory, old @entries_at, memory, @entries_at, @count * entry_bytes)
  claim differs_only(old memory, memory, first, last + @count * entry_bytes)

  if first <= @entries_at <= last { return }
  middle = first + (last - first) / 2
  memory.copy_items(@entries_at, middle, @count * entry_bytes)
  @entries_at = middle
}

// Makes `entry` the one at `index`, and returns true. But if its block has no detail, the entry
// before it covers its blocks if it can, and if there's none before it, they need no entry.
inline fn Detail.put(
  self,
  edit memory: [u8],
  index: Size,
  entry: Entry,
  edit listed: ProofOnly<List<Listed>>,
  block: ProofOnly<Original>,
) -> Bool {
  proved require index == listed.size and @entries_at + (index + 1) * entry_bytes <= memory.size
  proved require has_entries(memory, @entries_at, listed) and is_chain(listed)
  proved require Listed { entry, block }.is_sound()
  claim never panics
  claim listed == extended(old listed, Listed { entry, block })
  claim listed.size == index + Int(result) and has_entries(memory, @entries_at, listed)
  claim differs_only(old memory, memory, @entries_at, @entries_at + listed.size * entry_bytes)

  listed = proof_only(extended(listed, Listed { entry, block }))
  if entry.detail_width == 0 {
    if index == 0 { return false }
    prove (old listed)[index - 1].entry.is_at(memory, @address(index - 1))
    var previous = Entry.load(memory, @address(index - 1))
    if previous.can_cover(entry) {
      previous.rows += entry.rows
      previous.base_bytes += entry.base_bytes
      previous.store(edit memory, @address(index - 1))
      return false
    }
  }

  entry.store(edit memory, @address(index))
  true
}

type Totals { rows: Int, base_bytes: Int, detail_bytes: Int }

// Adds up the entries from `first` on. It decodes them by hand, since `Entry.load` tests the ranges
// of their fields, and those tests keep the loop from being vectorized. The loop's invariants are
// proved from `Entry.is_word`, so they fail if this reads a size from the wrong bits.
simd fn Detail.totals(self, memory: [u8], first: Size, listed: ProofOnly<List<Listed>>) -> Totals {
  proved require first <= @count
    and @count == listed.size
    and has_entries(memory, @entries_at, listed)
  proved require @entries_at + @count * entry_bytes <= memory.size
  claim never panics
  claim result.base_bytes == base_size(listed[first..])
    and result.detail_bytes == detail_size(listed[first..])
  claim result.rows >= 0

  simd512.enable()
  entries = memory[@address(first)..@address(@count)]
  var rows = 0, base_bytes = 0, detail_bytes = 0
  for i in 0..entries.size / entry_bytes {
    invariant base_bytes == base_size(listed[first..first + i])
    invariant detail_bytes == detail_size(listed[first..first + i])

    word = entries.load_le64(i * entry_bytes)
    rows += Int(word & 0xffff)
    base_bytes += Int((word >> 16) & 0xffff)
    detail_bytes += Int((word >> 32) & 0xff) * Int((word >> 48) & 0xff)
  }

  Totals { rows, base_bytes, detail_bytes }
}

// Runs a sweep until it has freed `needed` rows or reached the end, and returns the rows that it
// freed. `newest_rows` is what the newest block takes with no detail.
pub simd fn Detail.sweep(
  edit self,
  edit memory: [u8],
  top: Size,
  is_sharp: Bool,
  needed: Size,
  newest_rows: Size,
  edit listed: ProofOnly<List<Listed>>,
) -> Size {
  proved require @is_valid(memory, top, listed) and needed >= 1
  proved require not (is_sharp and @may_have_calm())
  claim never panics
  claim terminates
  claim @is_valid(memory, top, listed) and fades(old listed, listed, is_sharp)
  claim @rows == old @rows - result and room(listed) <= room(old listed) - result * row_bytes
  claim every floor: Size {
    if (old self).lies_above(floor) {
      @lies_above(floor) and differs_only(old memory, memory, floor, top)
    }
  }

  claim every end: Int {
    if ends_at(old listed, end) { ends_at(listed, end) }
  }

  claim if @may_have_calm() { (old self).may_have_calm() }

  // It gets somewhere, unless it has nothing to take.
  claim @work_left(listed) <= (old self).work_left(old listed)
  claim if result > 0 or (old self).may_have_calm() or (is_sharp and old @rows > 0) {
    @work_left(listed) < (old self).work_left(old listed)
  }

  simd512.enable()
  if @count == 0 { return 0 }
  spec all = listed
  last = Entry.load(memory, @address(@count - 1))

  // The entries from `to` up to `from` have been freed, and so have the bytes from `source` up to
  // `target`.
  var from = if is_sharp { @sharp_next } else { @calm_next }, to = from, first = @calm_first
  ahead = @totals(memory, from, listed)
  proof splits(memory, @entries_at, top, all, from)
  spec start = from
  listed = proof_only(all[..from])
  bottom = top - @size
  var source = bottom + ahead.detail_bytes, target = source, newer_rows = ahead.rows, freed = 0
  while from < @count and not may_pause(freed, needed, newer_rows) {
    invariant start <= to <= from <= @count and to == listed.size
    invariant source == top - detail_size(all[..from]) and target == top - detail_size(listed)
    invariant bottom <= source <= target <= top
    invariant is_swept(all, start, from, listed, is_sharp, freed)
    invariant is_sharp or @calm_first <= first <= to
    invariant no_calm_detail(listed, if is_sharp { to } else { first })
    invariant if not is_sharp
        and start == @calm_first
        and bit_count(listed) == bit_count(all[..from]) {
      first == to
    }

    // The memory has what's been swept.
    invariant has_entries(memory, @entries_at, listed) and has_detail(memory, top, listed)

    // What's still to come hasn't been touched.
    invariant is_intact(old memory, memory, @entries_at + from * entry_bytes, source)

    // Nor has anything outside the entries and the detail.
    invariant differs_only(old memory, memory, @entries_at, top)

    // An entry frees at most one row, however many bits it owed.
    invariant 0 <= freed <= from and newer_rows >= -65_535 * from
    decreases @count - from

    spec before = memory
    spec done = listed
    block: ProofOnly<Original> = proof_only(all[from].block)
    proof next_is_intact(old memory, memory, @entries_at, top, all, from)
    var entry = Entry.load(memory, @address(from))
    from += 1
    newer_rows -= entry.rows
    source -= entry.detail_bytes()
    spec freed_before = freed
    freed += entry.sweep(edit memory, source, target, is_sharp, block)
    target -= entry.detail_bytes()

    spec item = Listed { entry, block }
    proof {
      sweep_goes_on(all, start, from - 1, done, is_sharp, freed_before, item)
      extending_adds(done, item)
      entries_move(before, @entries_at, memory, @entries_at, done)
      detail_stays(before, memory, top, done)
      detail_extends(memory, top, done, item)
    }

    spec repacked = memory
    prove is_intact(old memory, memory, @entries_at + from * entry_bytes, source)
    if @put(edit memory, to, entry, edit listed, block) {
      if first == to and (entry.is_sharp or entry.detail_width == 0) { first += 1 }
      to += 1
    }

    proof detail_stays(repacked, memory, top, listed)
  }

  // A sweep can also pause among the blocks that the last entry covers.
  has_paused =
    from < @count or (last.rows > last.own_rows() and may_pause(freed, needed, newest_rows))

  spec swept = memory
  proof splits(old memory, @entries_at, top, all, from)
  if from < @count { @close_up(edit memory, from, to, bottom, source, target) }
  proof {
    sweep_ends(all, start, from, listed, is_sharp, freed)
    entries_move(swept, @entries_at, memory, @entries_at, listed)
    detail_stays(swept, memory, top, listed)
    entries_join(old memory, memory, @entries_at, listed, all, from)
    detail_joins(old memory, memory, top, listed, all, from)
  }

  listed = proof_only(listed + all[from..])
  @count -= from - to
  @size -= target - source
  @rows -= freed
  if is_sharp {
    @sharp_next = if has_paused { to } else { 0 }
    @calm_first = @count
    @calm_next = @count
  } else {
    @calm_first = first
    @calm_next = if has_paused { to } else { first }
  }

  freed
}

// Moves a block's detail from `source` so that it ends at `end`, and narrows it if it's of the
// sweep's kind. Returns the rows that this frees.
inline fn Entry.sweep(
  edit self,
  edit memory: [u8],
  source: Int,
  end: Int,
  is_sharp: Bool,
  block: ProofOnly<Original>,
) -> Size {
  spec was = Listed { entry: old self, block }
  proved require was.is_sound() and was.is_at(memory, source)
  proved require 0 <= source and source + was.bytes() <= end <= memory.size
  claim never panics
  claim Listed { entry: self, block }.follows(was, is_sharp)
  claim Listed { entry: self, block }.is_at(memory, end - @detail_bytes())
  claim result == was.spare_rows() - Listed { entry: self, block }.spare_rows() and result <= 1
  claim differs_only(old memory, memory, source, end)

  if @is_sharp == is_sharp and @detail_width > 0 and @narrow() > 0 {
    earlier = @owed - 1
    if earlier > 0 {
      planes.drop_bits(edit memory, source, @groups, @detail_width, earlier)
    }

    @detail_width -= @owed
    @owed = 0
    from = source + @groups * earlier
    planes.repack(edit memory, from, end - @detail_bytes(), @groups, @detail_width + 1)
    return 1
  }

  target = end - @detail_bytes()
  if target != source { memory.copy_items(source, target, @detail_bytes()) }
  proof was.moves(old memory, source, memory, target)
  0
}

// Slides the entries from `from` on down to `to`, and the detail below `source` up to `target`.
inline fn Detail.close_up(
  self,
  edit memory: [u8],
  from: Size,
  to: Size,
  bottom: Int,
  source: Int,
  target: Int,
) {
  proved require to <= from <= @count
  proved require @entries_at + @count * entry_bytes <= bottom <= source <= target <= memory.size
  claim never panics
  claim moved(old memory, bottom, memory, bottom + target - source, source - bottom)
  claim moved(old memory, @address(from), memory, @address(to), (@count - from) * entry_bytes)
  claim differs_only(old memory, memory, @address(to), target)

  memory.copy_items(bottom, bottom + target - source, source - bottom)
  if to < from {
    memory.copy_items(@address(from), @address(to), (@count - from) * entry_bytes)
  }
}

inline fn may_pause(freed: Int, needed: Size, newer_rows: Int) -> Bool {
  freed >= needed and freed * slide_ratio >= newer_rows
}

// Where a block's detail is.
pub data Place { at: Size, width: Bits }

// Finds the detail of blocks, in order. Entry `index` is for the block at `offset` in the ring, and
// its detail ends at the address `end`.
pub type Finder { index: Size, offset: Size, end: Size }

// `used` is the offset where the newest block's base ends.
pub fn Detail.finder(
  self,
  memory: [u8],
  top: Size,
  used: Size,
  listed: ProofOnly<List<Listed>>,
  origin: ProofOnly<Int>,
) -> Finder {
  proved require @is_valid(memory, top, listed) and ends_at(listed, origin + used)
  proved require listed.size == 0 or listed[0].block.position >= origin
  claim never panics
  claim result.can_find(listed, top, origin, used, 0)

  proof chain_spans(listed)
  Finder { index: 0, offset: used - @totals(memory, 0, listed).base_bytes, end: top }
}

// Each call needs a later offset than the one before.
pub inline fn Detail.find(
  self,
  memory: [u8],
  edit finder: Finder,
  offset: Size,
  listed: ProofOnly<List<Listed>>,
  block: ProofOnly<Original>,
  top: ProofOnly<Int>,
  used: ProofOnly<Size>,
) -> Place {
  spec origin = block.position - offset
  proved require @is_valid(memory, top, listed) and ends_at(listed, origin + used) and offset < used
  proved require finder.can_find(listed, top, origin, used, offset)
  proved require every item in listed {
    item.block.position != block.position or item.block == block
  }

  claim never panics
  claim terminates
  claim finder.can_find(listed, top, origin, used, offset)
  claim result.width == width_of(listed, block) and result.has_detail_of(block, memory)
  claim result.width == 0 or finder.is_at_entry(listed)

  while finder.offset < offset {
    invariant finder.can_find(listed, top, origin, used, offset)
    decreases @count - finder.index

    proof next_is_intact(memory, memory, @entries_at, top, listed, finder.index)
    entry = Entry.load(memory, @address(finder.index))
    finder.index += 1
    finder.offset += entry.base_bytes
    finder.end -= entry.detail_bytes()
  }

  proof width_is_found(listed, block, finder.index)
  if finder.offset > offset { return Place { at: 0, width: 0 } }
  proof next_is_intact(memory, memory, @entries_at, top, listed, finder.index)
  entry = Entry.load(memory, @address(finder.index))
  Place { at: finder.end - entry.detail_bytes(), width: entry.detail_width }
}

// How far the sweeps have got with a block: the bits that it owes, and whether the sweep that's
// under way has passed it. A block with no detail has made none.
pub data Progress { owed: Bits = 0, is_swept: Bool = false }

// The progress of the block whose detail has just been found.
pub inline fn Detail.progress(
  self,
  memory: [u8],
  finder: Finder,
  listed: ProofOnly<List<Listed>>,
  top: ProofOnly<Int>,
) -> Progress {
  proved require @is_valid(memory, top, listed) and finder.is_at_entry(listed)
  claim never panics

  proof next_is_intact(memory, memory, @entries_at, top, listed, finder.index)
  entry = Entry.load(memory, @address(finder.index))
  next = if entry.is_sharp { @sharp_next } else { @calm_next }
  Progress { owed: entry.owed, is_swept: finder.index < next }
}

// Has the sweep of this kind go on after the blocks that have been added so far. The sharp one
// still stops at any calm detail, though no log that was really saved has any behind it.
pub fn Detail.mark_swept(
  edit self,
  memory: [u8],
  is_sharp: Bool,
  listed: ProofOnly<List<Listed>>,
  top: ProofOnly<Int>,
) {
  proved require @is_valid(memory, top, listed)
  claim never panics
  claim terminates
  claim @is_valid(memory, top, listed) and @rows == old @rows
  claim every floor: Int { @lies_above(floor) == (old self).lies_above(floor) }

  if not is_sharp {
    @calm_next = @count
    return
  }

  while @calm_first < @count {
    decreases @count - @calm_first

    entry = Entry.load(memory, @address(@calm_first))
    if not entry.is_sharp and entry.detail_width > 0 { break }
    @calm_first += 1
  }

  @calm_next = max(@calm_next, @calm_first)
  @sharp_next = @calm_first
}
