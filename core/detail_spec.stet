// The terms that detail.stet's claims use. They describe the memory by a list that only proofs
// keep.

part of detail

// An entry, and the block that it describes.
pub type Listed { entry: Entry, pub readonly block: Original }

// The memory has these entries and their blocks' detail, and the counts are theirs.
pub spec fn Detail.is_valid(self, memory: [u8], top: Int, listed: [Listed]) -> Bool {
  @count == listed.size
    and @size == detail_size(listed)
    and @rows == spare_rows(listed)
    and @entries_at + @count * entry_bytes + @size <= top <= memory.size
    and is_chain(listed)
    and has_entries(memory, @entries_at, listed)
    and has_detail(memory, top, listed)
    and @sharp_next <= @calm_first <= @calm_next <= @count
    and no_calm_detail(listed, @calm_first)
}

pub spec fn Detail.lies_above(self, floor: Int) -> Bool { @count == 0 or floor <= @entries_at }

// A limit on the sweeps that can still run. Each takes a bit or is owed one, or starts over, or
// finds that no calm block has any detail.
pub spec fn Detail.work_left(self, listed: [Listed]) -> Int {
  claim result >= 0

  calm = if @calm_first < @count { 1 + Int(@calm_first < @calm_next) } else { 0 }
  4 * bit_count(listed) + calm + Int(@sharp_next > 0)
}

// How many bits of detail a block has.
pub spec fn width_of(listed: [Listed], block: Original) -> Int {
  claim result >= 0

  listed.sum(item => if item.block == block { item.entry.detail_width } else { 0 })
}

// The rows that these blocks take, with their detail.
pub spec fn rows_of(listed: [Listed], blocks: [Original]) -> Int {
  blocks.sum(block => block.with_detail(width_of(listed, block)).rows())
}

pub spec fn lists(listed: [Listed], block: Original) -> Bool {
  listed.any(item => item.block == block)
}

// `added` has gained `width` bits of detail, and no other block has changed.
pub spec fn gains(before: [Listed], after: [Listed], added: Original, width: Int) -> Bool {
  every block: Original {
    width_of(after, block) == width_of(before, block) + (if block == added { width } else { 0 })
      and (not lists(after, block) or lists(before, block) or block == added)
  }
}

// No block has gained detail, and only those of one kind have lost any.
pub spec fn fades(before: [Listed], after: [Listed], is_sharp: Bool) -> Bool {
  every block: Original {
    width_of(after, block) <= width_of(before, block)
      and (block.base.is_sharp == is_sharp or width_of(after, block) == width_of(before, block))
      and (not lists(after, block) or lists(before, block))
  }
}

// The entries cover the ring up to this position.
pub spec fn ends_at(listed: [Listed], end: Int) -> Bool {
  listed.size == 0 or listed[listed.size - 1].end() == end
}

// The bytes that the listed blocks' rows pay for, beyond their bases.
pub spec fn room(listed: [Listed]) -> Int { listed.sum(item => item.room()) }

spec fn spare_rows(listed: [Listed]) -> Int { listed.sum(item => item.spare_rows()) }

spec fn base_size(listed: [Listed]) -> Int { listed.sum(item => Int(item.entry.base_bytes)) }

spec fn detail_size(listed: [Listed]) -> Int {
  claim result >= 0

  listed.sum(item => item.bytes())
}

spec fn bit_count(listed: [Listed]) -> Int {
  claim result >= 0

  listed.sum(item => item.bits())
}

// The bits of detail that it doesn't owe yet.
spec fn Listed.bits(self) -> Int {
  claim result >= 0

  max(@entry.detail_width - @entry.owed, 0)
}

spec fn Listed.bytes(self) -> Int {
  claim result >= 0

  @entry.groups * @entry.detail_width
}

spec fn Listed.room(self) -> Int { @entry.own_rows() * row_bytes - @block.base.stored_bytes() }

spec fn Listed.spare_rows(self) -> Int { @entry.own_rows() - @block.base.rows() }

spec fn Listed.end(self) -> Int { @block.position + @entry.base_bytes }

// The entry agrees with its block. The others that it covers have at least 12 bytes for each row.
spec fn Listed.is_sound(self) -> Bool {
  base = @block.base
  @block.readings.size == base.count
    and @entry.groups == base.groups()
    and @entry.is_sharp == base.is_sharp
    and @entry.width + @entry.owed == base.width() + @entry.detail_width
    and (@entry.owed == 0 or @entry.owed < @entry.detail_width)
    and may_owe(@block, @entry.detail_width, @entry.owed)
    and @entry.detail_width <= base.dropped
    and 0 <= 12 * (@entry.rows - @entry.own_rows()) <= @entry.base_bytes - base.stored_bytes()
}

// The block has every bit that its rows can hold, and those that it owes take no extra row.
spec fn may_owe(block: Original, detail_width: Int, owed: Int) -> Bool {
  opaque

  stored = block.with_detail(detail_width)
  block.base.is_filled()
    and stored.is_filled()
    and block.with_detail(detail_width - owed).rows() == stored.rows()
}

// Each entry is sound, and starts where the one before it ends.
spec fn is_chain(listed: [Listed]) -> Bool {
  opaque

  (every item in listed { item.is_sound() })
    and (every i in 1..listed.size { listed[i - 1].end() == listed[i].block.position })
}

spec fn no_calm_detail(listed: [Listed], count: Int) -> Bool {
  every i in 0..min(count, listed.size) { not listed[i].can_lose(false) }
}

spec fn Listed.can_lose(self, is_sharp: Bool) -> Bool {
  @entry.is_sharp == is_sharp and @entry.detail_width > 0
}

spec fn has_entries(memory: [u8], at: Int, listed: [Listed]) -> Bool {
  opaque

  every i in 0..listed.size { listed[i].entry.is_at(memory, at + i * entry_bytes) }
}

spec fn Entry.is_at(self, memory: [u8], at: Int) -> Bool {
  0 <= at <= memory.size - entry_bytes and @is_word(memory.load_le64(at))
}

spec fn Entry.is_word(self, word: u64) -> Bool {
  @rows == u16.wrap(word)
    and @base_bytes == u16.wrap(word >> 16)
    and @groups == u8.wrap(word >> 32)
    and @width == u8.wrap(word >> 40)
    and @detail_width == u8.wrap(word >> 48)
    and @owed == (word >> 56) & 0x7f
    and @is_sharp == (word >> 63 == 1)
}

spec fn has_detail(memory: [u8], top: Int, listed: [Listed]) -> Bool {
  opaque

  every i in 0..listed.size { listed[i].is_at(memory, top - detail_size(listed[..i + 1])) }
}

spec fn Listed.is_at(self, memory: [u8], at: Int) -> Bool {
  is_detail(memory, at, @block, @entry.detail_width)
}

spec fn is_detail(memory: [u8], at: Int, block: Original, width: Int) -> Bool {
  holds(memory, at, block.readings, block.base.lowest, block.base.dropped - width, width)
}

pub spec fn Place.has_detail_of(self, block: Original, memory: [u8]) -> Bool {
  @width <= block.base.dropped
    and @at + block.base.groups() * @width <= memory.size
    and (@width == 0 or is_detail(memory, @at, block, @width))
}

// The finder stands at an entry, and has only passed those before `offset`.
pub spec fn Finder.can_find(
  self,
  listed: [Listed],
  top: Int,
  origin: Int,
  used: Int,
  offset: Int,
) -> Bool {
  @index <= listed.size
    and @end == top - detail_size(listed[..@index])
    and @offset
      == (if @index < listed.size { listed[@index].block.position - origin } else { used })
    and (@index == 0 or listed[@index - 1].block.position < origin + offset)
}

pub spec fn Finder.is_at_entry(self, listed: [Listed]) -> Bool { @index < listed.size }
