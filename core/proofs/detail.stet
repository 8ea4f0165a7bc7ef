// Lemmas for detail.stet.

part of detail

// What `Detail.put` does to the list.
spec fn extended(listed: [Listed], item: Listed) -> [Listed] {
  if item.entry.detail_width > 0 { return listed + [item] }
  if listed.size == 0 { return listed }
  last = listed[listed.size - 1]
  if not last.entry.can_cover(item.entry) { return listed + [item] }
  listed[..listed.size - 1] + [last.covering(item)]
}

spec fn Listed.covering(self, next: Listed) -> Listed {
  rows = @entry.rows +% next.entry.rows
  base_bytes = @entry.base_bytes +% next.entry.base_bytes
  Listed { entry: Entry { ..@entry, rows, base_bytes }, block: @block }
}

proof fn Listed.is_paid_for(self) {
  require @is_sound()
  claim @room() >= entry_bytes + @bytes() and @room() >= @spare_rows() * row_bytes >= 0
  claim if @entry.detail_width == 0 { @spare_rows() == 0 and @bytes() == 0 }
}

// What the listed blocks' rows pay for is enough for their entries and their detail.
proof fn room_is_enough(listed: [Listed]) {
  require is_chain(listed)
  claim room(listed) >= listed.size * entry_bytes + detail_size(listed)
  claim room(listed) >= spare_rows(listed) * row_bytes >= 0

  if listed.size > 0 {
    chain_at(listed, listed.size - 1)
    room_is_enough(listed[..listed.size - 1])
  }
}

proof fn chain_at(listed: [Listed], i: Int) {
  require is_chain(listed), 0 <= i < listed.size
  claim listed[i].is_sound()
    and is_chain(listed[..i])
    and ends_at(listed[..i], listed[i].block.position)
  claim i + 1 == listed.size or listed[i].end() == listed[i + 1].block.position
}

proof fn chain_spans(listed: [Listed]) {
  require is_chain(listed)
  claim listed.size == 0 or ends_at(listed, listed[0].block.position + base_size(listed))

  if listed.size > 0 { chain_spans(listed[..listed.size - 1]) }
}

// A block's entry, if it has one, is the first that isn't before it.
proof fn width_is_found(listed: [Listed], block: Original, index: Int) {
  require is_chain(listed), 0 <= index <= listed.size
  require index == 0 or listed[index - 1].block.position < block.position
  require index == listed.size or listed[index].block.position >= block.position
  claim width_of(listed, block)
    == if index < listed.size and listed[index].block == block {
      listed[index].entry.detail_width
    } else {
      0
    }

  prove every i in 0..listed.size { i == index or listed[i].block.position != block.position }
}

proof fn extending_adds(listed: [Listed], item: Listed) {
  require is_chain(listed), item.is_sound(), ends_at(listed, item.block.position)

  spec longer = extended(listed, item)
  claim is_chain(longer) and ends_at(longer, item.end())
  claim detail_size(longer) == detail_size(listed) + item.bytes()
  claim spare_rows(longer) == spare_rows(listed) + item.spare_rows()
  claim bit_count(longer) == bit_count(listed) + item.bits()
  claim room(longer) <= room(listed) + item.room()
  claim gains(listed, longer, item.block, item.entry.detail_width)
  claim longer.size == listed.size or longer == listed + [item]
  claim every i in 0..listed.size { longer[i].can_lose(false) == listed[i].can_lose(false) }

  unfold is_chain(listed)
  item.is_paid_for()
  if item.entry.detail_width == 0 and listed.size > 0 {
    last = listed[listed.size - 1]
    prove if last.entry.can_cover(item.entry) { last.covering(item).is_sound() }
    prove listed == listed[..listed.size - 1] + [last]
  }
}

proof fn entries_move(before: [u8], from: Int, after: [u8], to: Int, listed: [Listed]) {
  require has_entries(before, from, listed),
    moved(before, from, after, to, listed.size * entry_bytes)
  claim has_entries(after, to, listed)
}

proof fn entries_join(
  before: [u8],
  after: [u8],
  at: Int,
  done: [Listed],
  all: [Listed],
  from: Int,
) {
  require 0 <= from <= all.size, has_entries(before, at, all), has_entries(after, at, done)
  require moved(
    before,
    at + from * entry_bytes,
    after,
    at + done.size * entry_bytes,
    (all.size - from) * entry_bytes,
  )
  claim has_entries(after, at, done + all[from..])
}

proof fn Listed.moves(self, before: [u8], from: Int, after: [u8], to: Int) {
  require @is_sound(), @is_at(before, from), moved(before, from, after, to, @bytes())
  claim @is_at(after, to)

  width = @entry.detail_width
  codes_move(
    before,
    from,
    after,
    to,
    @block.readings,
    @block.base.lowest,
    @block.base.dropped - width,
    width,
  )
}

proof fn size_at(listed: [Listed], i: Int) {
  require 0 <= i < listed.size
  claim detail_size(listed[..i + 1]) == detail_size(listed[..i]) + listed[i].bytes()
  claim detail_size(listed[..i + 1]) <= detail_size(listed)
}

proof fn detail_stays(before: [u8], after: [u8], top: Int, listed: [Listed]) {
  spec bottom = top - detail_size(listed)

  require is_chain(listed), has_detail(before, top, listed)
  require moved(before, bottom, after, bottom, detail_size(listed))

  claim has_detail(after, top, listed)

  prove every i in 0..listed.size {
    listed[i].is_at(after, top - detail_size(listed[..i + 1]))
  } by {
    at = top - detail_size(listed[..i + 1])
    listed[i].moves(before, at, after, at)
  }
}

proof fn detail_extends(memory: [u8], top: Int, listed: [Listed], item: Listed) {
  require has_detail(memory, top, listed),
    item.is_at(memory, top - detail_size(listed) - item.bytes())
  claim has_detail(memory, top, extended(listed, item))
}

proof fn detail_joins(
  before: [u8],
  after: [u8],
  top: Int,
  done: [Listed],
  all: [Listed],
  from: Int,
) {
  require 0 <= from <= all.size,
    is_chain(all),
    has_detail(before, top, all),
    has_detail(after, top, done)

  spec size = detail_size(all[from..])

  require moved(before, top - detail_size(all), after, top - detail_size(done) - size, size)
  decreases all.size - from

  claim has_detail(after, top, done + all[from..])

  if from < all.size {
    item = all[from]
    item.moves(
      before,
      top - detail_size(all[..from + 1]),
      after,
      top - detail_size(done) - item.bytes(),
    )
    detail_joins(before, after, top, done + [item], all, from + 1)
  }
}

proof fn splits(memory: [u8], at: Int, top: Int, all: [Listed], from: Int) {
  require 0 <= from <= all.size,
    is_chain(all),
    has_entries(memory, at, all),
    has_detail(memory, top, all)
  claim has_entries(memory, at, all[..from]) and has_detail(memory, top, all[..from])
  claim detail_size(all) == detail_size(all[..from]) + detail_size(all[from..])
  claim every is_sharp: Bool { is_swept(all, from, from, all[..from], is_sharp, 0) }
}

// Entry `i` and its detail are still there, if nothing between them has been touched.
proof fn next_is_intact(before: [u8], after: [u8], at: Int, top: Int, all: [Listed], i: Int) {
  require 0 <= i < all.size,
    is_chain(all),
    has_entries(before, at, all),
    has_detail(before, top, all)

  spec address = at + i * entry_bytes
  spec end = top - detail_size(all[..i])

  require at + all.size * entry_bytes + detail_size(all) <= top
  require is_intact(before, after, address, end)

  claim all[i].is_sound()
    and all[i].entry.is_at(after, address)
    and all[i].is_at(after, end - all[i].bytes())
  claim detail_size(all[..i]) + all[i].bytes() == detail_size(all[..i + 1])
  claim detail_size(all[..i + 1]) <= detail_size(all)
  claim i + 1 == all.size or all[i].end() == all[i + 1].block.position
  claim all[i].end() <= all[all.size - 1].end()

  size_at(all, i)
  all[i].moves(before, end - all[i].bytes(), after, end - all[i].bytes())
}

// What a sweep makes of one entry.
spec fn Listed.follows(self, was: Listed, is_sharp: Bool) -> Bool {
  if not was.can_lose(is_sharp) { return self == was }
  @is_sound()
    and @block == was.block
    and @end() == was.end()
    and @bits() == was.bits() - 1
    and @entry.detail_width <= was.entry.detail_width
    and @bytes() <= was.bytes()
}

// A sweep that began at entry `start` has made `done` of the entries before `from`.
spec fn is_swept(
  all: [Listed],
  start: Int,
  from: Int,
  done: [Listed],
  is_sharp: Bool,
  freed: Int,
) -> Bool {
  opaque

  if not (0 <= start <= from <= all.size) { return false }
  passed = all[..from]
  is_chain(done)
    and (if from == 0 { done.size == 0 } else { ends_at(done, all[from - 1].end()) })
    and fades(passed, done, is_sharp)
    and spare_rows(done) == spare_rows(passed) - freed
    and room(done) <= room(passed) - freed * row_bytes
    and bit_count(done) <= bit_count(passed)
    and (bit_count(done) < bit_count(passed)
      or (freed == 0 and every i in start..from { not all[i].can_lose(is_sharp) }))
}

proof fn totals_join(a: [Listed], b: [Listed]) {
  claim detail_size(a + b) == detail_size(a) + detail_size(b)
  claim spare_rows(a + b) == spare_rows(a) + spare_rows(b)
  claim bit_count(a + b) == bit_count(a) + bit_count(b)
  claim room(a + b) == room(a) + room(b)
  claim every block: Original {
    width_of(a + b, block) == width_of(a, block) + width_of(b, block)
      and lists(a + b, block) == (lists(a, block) or lists(b, block))
  }
}

proof fn sweep_goes_on(
  all: [Listed],
  start: Int,
  from: Int,
  done: [Listed],
  is_sharp: Bool,
  freed: Int,
  item: Listed,
) {
  require 0 <= from < all.size, is_chain(all), is_swept(all, start, from, done, is_sharp, freed)
  require item.follows(all[from], is_sharp)

  spec more = all[from].spare_rows() - item.spare_rows()
  claim is_chain(done)
    and ends_at(done, item.block.position)
    and bit_count(done) <= bit_count(all[..from])
  claim bit_count(all[..from + 1]) == bit_count(all[..from]) + all[from].bits()
  claim is_swept(all, start, from + 1, extended(done, item), is_sharp, freed + more)

  unfold is_swept(all, start, from, done, is_sharp, freed)
  chain_at(all, from)
  extending_adds(done, item)
  prove all[..from + 1] == all[..from] + [all[from]]
  totals_join(all[..from], [all[from]])
  prove fades(all[..from + 1], extended(done, item), is_sharp)
}

proof fn sweep_ends(
  all: [Listed],
  start: Int,
  from: Int,
  done: [Listed],
  is_sharp: Bool,
  freed: Int,
) {
  require 0 <= from <= all.size,
    all.size > 0,
    is_chain(all),
    is_swept(all, start, from, done, is_sharp, freed)

  spec joined = done + all[from..]
  claim is_chain(joined)
    and ends_at(joined, all[all.size - 1].end())
    and fades(all, joined, is_sharp)
  claim detail_size(joined) == detail_size(done) + detail_size(all[from..])
  claim spare_rows(joined) == spare_rows(all) - freed and spare_rows(joined) >= 0
  claim room(joined) <= room(all) - freed * row_bytes
  claim bit_count(all) - bit_count(joined) == bit_count(all[..from]) - bit_count(done)
  claim bit_count(joined) < bit_count(all) or (bit_count(joined) == bit_count(all) and freed == 0)
  claim if is_sharp and start == 0 and from == all.size and no_calm_detail(all, all.size) {
    bit_count(joined) < bit_count(all) or spare_rows(all) == 0
  }

  room_is_enough(joined)
  prove all == all[..from] + all[from..]
  totals_join(done, all[from..])
  if every i in 0..all.size { all[i].entry.detail_width == 0 } { nothing_is_spare(all) }
}

proof fn nothing_is_spare(listed: [Listed]) {
  require is_chain(listed), every i in 0..listed.size { listed[i].entry.detail_width == 0 }
  claim spare_rows(listed) == 0

  if listed.size > 0 { nothing_is_spare(listed[..listed.size - 1]) }
}

pub proof fn Detail.is_paid_for(self, memory: [u8], top: Int, listed: [Listed]) {
  require @is_valid(memory, top, listed)
  claim room(listed) >= @rows * row_bytes

  room_is_enough(listed)
}

// Nothing outside the gap can change the detail.
pub proof fn Detail.stays(self, before: [u8], after: [u8], floor: Int, top: Int, listed: [Listed]) {
  require @is_valid(before, top, listed), @lies_above(floor), after.size == before.size
  require moved(before, floor, after, floor, top - floor)
  claim @is_valid(after, top, listed)

  detail_stays(before, after, top, listed)
}

pub proof fn Detail.has_no_calm(self, memory: [u8], top: Int, listed: [Listed]) {
  require @is_valid(memory, top, listed)
  claim @may_have_calm()
    or every block: Original { block.base.is_sharp or width_of(listed, block) == 0 }

  unfold is_chain(listed)
}

// A block whose base lacks no bit doesn't with its detail either.
pub proof fn Detail.fills(self, memory: [u8], top: Int, listed: [Listed], block: Original) {
  require @is_valid(memory, top, listed), block.base.is_filled()
  claim width_of(listed, block) <= block.base.dropped
  claim block.with_detail(width_of(listed, block)).is_filled()

  if listed.find_where(item => item.block == block) is some(i) {
    chain_at(listed, i)
    width_is_found(listed, block, i)
  }
}

// The detail's rows are all that these blocks take beyond their bases.
pub proof fn Detail.adds_up(self, memory: [u8], top: Int, listed: [Listed], blocks: [Original]) {
  require @is_valid(memory, top, listed), is_rising(blocks)
  require every item in listed { blocks.has(item.block) }
  claim rows_of(listed, blocks) == blocks.sum(block => block.base.rows()) + @rows

  spare_rows_add_up(listed, blocks)
}

proof fn spare_rows_add_up(listed: [Listed], blocks: [Original]) {
  require is_chain(listed), is_rising(blocks), every item in listed { blocks.has(item.block) }
  claim rows_of(listed, blocks) == blocks.sum(block => block.base.rows()) + spare_rows(listed)

  if listed.last() is some(last) {
    earlier = listed[..listed.size - 1]
    width_is_found(listed, last.block, earlier.size)
    spare_rows_add_up(earlier, blocks)
    entry_counts_once(earlier, last, blocks)
  }
}

proof fn entry_counts_once(listed: [Listed], item: Listed, blocks: [Original]) {
  require item.is_sound(), width_of(listed, item.block) == 0, is_rising(blocks)
  claim rows_of(listed + [item], blocks)
    == rows_of(listed, blocks) + if blocks.has(item.block) { item.spare_rows() } else { 0 }

  if blocks.last() is some(last) {
    earlier = blocks[..blocks.size - 1]
    entry_counts_once(listed, item, earlier)
    prove blocks == earlier + [last] and not earlier.has(last)
    totals_join(listed, [item])
    prove item.block.with_detail(item.entry.detail_width).rows() == item.entry.own_rows()
  }
}
