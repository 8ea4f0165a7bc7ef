// Keeps the bits that blocks may still lose, which are their detail, and runs the sweeps that take
// them away. A sweep touches nothing else, so its work is a fraction of the log and keeps
// shrinking.
//
// A sweep goes from the oldest block to the newest and takes one bit from each. It pauses when
// there's room, and starts over when it reaches the end. So the older a block is, the more sweeps
// it has met, and the fewer bits it has. Calm blocks and sharp ones each have a sweep of their own,
// and the sharp one only runs when the calm one has nothing left to take.
//
// All of this lives in the ring's gap, which ends at the address `top`:
//
//     newest base | free | entries, oldest first | free | detail, newest first | top
//
// The entries are small, so they're the part that moves when one free stretch runs out.

import cpu/simd512
import ./block { Block, entry_bytes, rows_for }
import ./planes { Bits, Groups }

// A sweep that pauses has to slide all the newer detail over the bytes that it freed. To keep a
// large log from doing that for each block that's added, it only pauses once it has freed a row for
// every this many that the newer blocks take.
const slide_ratio = 32

// Describes one block, and covers a run of blocks after it that have no detail. `rows` is what the
// log counts for all of those, and `base_bytes` is what they take in the ring. The entries cover
// every block from the first entry's to the newest.
type Entry {
  rows: u16,
  base_bytes: u16,
  groups: Groups,
  width: Bits,
  detail_width: Bits,
  is_sharp: Bool,
}

inline fn Entry.load(memory: [u8], at: Size) -> Entry {
  word = memory.load_le64(at)
  Entry {
    rows: u16.wrap(word),
    base_bytes: u16.wrap(word >> 16),
    groups: Int(u8.wrap(word >> 32)),
    width: Int(u8.wrap(word >> 40)),
    detail_width: Int(u8.wrap(word >> 48)),
    is_sharp: word >> 56 == 1,
  }
}

inline fn Entry.store(self, edit memory: [u8], at: Size) {
  run = u64(@rows) | (u64(@base_bytes) << 16)
  shape = u64(@groups) | (u64(@width) << 8) | (u64(@detail_width) << 16) | (u64(@is_sharp) << 24)
  memory.store_le64(at, run | (shape << 32))
}

inline fn Entry.detail_bytes(self) -> Size { @groups * @detail_width }

inline fn Entry.own_rows(self) -> Size { rows_for(@groups, @width) }

// Drops one bit, and returns the rows that this frees. The detail has to be repacked to match.
inline fn Entry.narrow(edit self) -> Size {
  freed = @own_rows() - rows_for(@groups, @width - 1)
  @width -= 1
  @detail_width -= 1
  @rows -= u16(freed)
  freed
}

// A run of blocks has at most two rows for each 25 bytes of base, so `rows` is never the limit.
inline fn Entry.can_cover(self, next: Entry) -> Bool {
  Int(@base_bytes) + next.base_bytes <= u16.max_value()
}

pub type Detail {
  entries_at: Size = 0,
  count: Size = 0,
  size: Size = 0,  // The bytes of detail.

  // The rows that would be freed if all the detail were dropped.
  pub readonly rows: Size = 0,

  // No calm block before entry `calm_first` has detail. Each sweep goes on from its next entry. The
  // sharp one is never ahead of `calm_first`, so the calm one doesn't renumber its entries.
  calm_first: Size = 0,
  calm_next: Size = 0,
  sharp_next: Size = 0,
}

pub fn Detail.new() -> Detail { Detail {} }

inline fn Detail.address(self, index: Size) -> Size { @entries_at + index * entry_bytes }

pub fn Detail.may_have_calm(self) -> Bool { @calm_first < @count }

// Stores the bits that `block` has and `base` lacks. It also keeps clear of the addresses below
// `base_end`, where the base is about to go.
pub inline fn Detail.add(
  edit self,
  edit memory: [u8],
  base_end: Size,
  top: Size,
  block: Block,
  base: Block,
  readings: [i32],
) {
  entry = Entry {
    rows: u16(block.rows()),
    base_bytes: u16(base.stored_bytes()),
    groups: block.groups(),
    width: block.width(),
    detail_width: base.dropped - block.dropped,
    is_sharp: block.is_sharp,
  }

  if entry.detail_width == 0 and @count == 0 { return }
  @size += entry.detail_bytes()
  @rows += block.rows() - base.rows()
  @move_entries_between(edit memory, base_end, top - @size - (@count + 1) * entry_bytes)
  @count += Int(@put(edit memory, @count, entry))
  planes.pack(readings, block.lowest, block.dropped, entry.detail_width, edit memory, top - @size)
}

// Sees that the entries start from `first` to `last`.
inline fn Detail.move_entries_between(edit self, edit memory: [u8], first: Size, last: Size) {
  require first <= last

  if first <= @entries_at <= last { return }
  middle = first + (last - first) / 2
  memory.copy_items(@entries_at, middle, @count * entry_bytes)
  @entries_at = middle
}

// Makes `entry` the one at `index`, and returns true. But if its block has no detail, the entry
// before it covers its blocks if it can, and if there's none before it, they need no entry.
inline fn Detail.put(self, edit memory: [u8], index: Size, entry: Entry) -> Bool {
  if entry.detail_width == 0 {
    if index == 0 { return false }
    var previous = Entry.load(memory, @address(index - 1))
    if previous.can_cover(entry) {
      previous.rows += entry.rows
      previous.base_bytes += entry.base_bytes
      previous.store(edit memory, @address(index - 1))
      return false
    }
  }

  entry.store(edit memory, @address(index))
  true
}

type Totals { rows: Int, base_bytes: Int, detail_bytes: Int }

// Adds up the entries from `first` on.
simd fn Detail.totals(self, memory: [u8], first: Size) -> Totals {
  simd512.enable()
  entries = memory[@address(first)..@address(@count)]
  var rows = 0, base_bytes = 0, detail_bytes = 0
  for i in 0..entries.size / entry_bytes {
    word = entries.load_le64(i * entry_bytes)
    rows += Int(word & 0xffff)
    base_bytes += Int((word >> 16) & 0xffff)
    detail_bytes += Int((word >> 32) & 0xff) * Int((word >> 48) & 0xff)
  }

  Totals { rows, base_bytes, detail_bytes }
}

// Runs a sweep until it has freed `needed` rows or reached the end, and returns the rows that it
// freed. `newest_rows` is what the newest block takes with no detail.
pub simd fn Detail.sweep(
  edit self,
  edit memory: [u8],
  top: Size,
  is_sharp: Bool,
  needed: Size,
  newest_rows: Size,
) -> Size {
  simd512.enable()
  if @count == 0 { return 0 }
  last = Entry.load(memory, @address(@count - 1))

  // The entries from `to` up to `from` have been freed, and so have the bytes from `source` up to
  // `target`.
  var from = if is_sharp { @sharp_next } else { @calm_next }, to = from, first = @calm_first
  ahead = @totals(memory, from)
  bottom = top - @size
  var source = bottom + ahead.detail_bytes, target = source, newer_rows = ahead.rows, freed = 0
  while from < @count and not may_pause(freed, needed, newer_rows) {
    var entry = Entry.load(memory, @address(from))
    from += 1
    newer_rows -= entry.rows
    source -= entry.detail_bytes()
    if entry.is_sharp == is_sharp and entry.detail_width > 0 {
      freed += entry.narrow()
      target -= entry.detail_bytes()
      planes.repack(edit memory, source, target, entry.groups, entry.detail_width + 1)
    } else {
      target -= entry.detail_bytes()
      if target != source { memory.copy_items(source, target, entry.detail_bytes()) }
    }

    if @put(edit memory, to, entry) {
      if first == to and (entry.is_sharp or entry.detail_width == 0) { first += 1 }
      to += 1
    }
  }

  // A sweep can also pause among the blocks that the last entry covers.
  has_paused =
    from < @count or (last.rows > last.own_rows() and may_pause(freed, needed, newest_rows))

  if from < @count {
    memory.copy_items(bottom, bottom + target - source, source - bottom)
    if to < from {
      memory.copy_items(@address(from), @address(to), (@count - from) * entry_bytes)
    }
  }

  @count -= from - to
  @size -= target - source
  @rows -= freed
  if is_sharp {
    @sharp_next = if has_paused { to } else { 0 }
    @calm_first = @count
    @calm_next = @count
  } else {
    @calm_first = first
    @calm_next = if has_paused { to } else { first }
  }

  freed
}

inline fn may_pause(freed: Int, needed: Size, newer_rows: Int) -> Bool {
  freed >= needed and freed * slide_ratio >= newer_rows
}

// Where a block's detail is.
pub data Place { at: Size, width: Bits }

// Finds the detail of blocks, in order. Entry `index` is for the block at `offset` in the ring, and
// its detail ends at the address `end`.
pub type Finder { index: Size, offset: Size, end: Size }

// `used` is the offset where the newest block's base ends.
pub fn Detail.finder(self, memory: [u8], top: Size, used: Size) -> Finder {
  Finder { index: 0, offset: used - @totals(memory, 0).base_bytes, end: top }
}

// Each call needs a later offset than the one before.
pub inline fn Detail.find(self, memory: [u8], edit finder: Finder, offset: Size) -> Place {
  while finder.offset < offset {
    entry = Entry.load(memory, @address(finder.index))
    finder.index += 1
    finder.offset += entry.base_bytes
    finder.end -= entry.detail_bytes()
  }

  if finder.offset > offset { return Place { at: 0, width: 0 } }
  entry = Entry.load(memory, @address(finder.index))
  Place { at: finder.end - entry.detail_bytes(), width: entry.detail_width }
}
