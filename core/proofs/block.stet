// Lemmas for block.stet.

part of block

// A number that has the bits which the block keeps of a reading is that reading's code.
pub proof fn bits_make_the_code(block: Block, reading: i32, code: u32) {
  require block.lowest <= reading <= block.highest
  require every b in 0..32 {
    has_bit32(code, b)
      == (b < block.width() and has_bit32(u32.wrap(reading -% block.lowest), block.dropped + b))
  }

  claim block.estimate(code) == block.estimate_of(reading)

  distance = u32.wrap(reading -% block.lowest)
  prove distance == Int(reading) - block.lowest
  expected = u32(block.code_of(reading))
  prove expected == u64(distance) >> block.dropped
  bits_decide(code, distance, block.dropped, block.width())
}

proof fn bits_decide(code: u32, distance: u32, dropped: Bits, width: Bits) {
  require u64(distance) >> dropped < u64(1) << width
  require every b in 0..32 {
    has_bit32(code, b) == (b < width and has_bit32(distance, dropped + b))
  }

  claim code == u64(distance) >> dropped by bits
}

// A base can be moved, and its link can change.
pub proof fn Original.moves(self, before: [u8], from: Int, after: [u8], to: Int) {
  require @is_sound(), @is_at(before, from), moved(before, from, after, to, link_at)
  require moved(
    before,
    from + header_bytes,
    after,
    to + header_bytes,
    @base.stored_bytes() - header_bytes,
  )
  claim @is_at(after, to)

  codes_move(
    before,
    from + header_bytes,
    after,
    to + header_bytes,
    @readings,
    @base.lowest,
    @base.dropped,
    @base.width(),
  )
}

pub proof fn Block.sizes_are_bounded(self) {
  claim 1 <= @rows() <= 33
  claim header_bytes <= @stored_bytes() <= @rows() * row_bytes - entry_bytes
}

// Losing detail never lets a block be narrowed again.
pub proof fn Original.stays_smallest(self, before: Int, after: Int) {
  require after <= before
  claim @with_detail(before).can_narrow(@max_error)
    or not @with_detail(after).can_narrow(@max_error)

  prove @with_detail(after).rows() <= @with_detail(before).rows()
}

pub proof fn Block.needs_more_rows(self, dropped: Bits) {
  require @is_filled(), dropped < @dropped
  claim Block { ..self, dropped }.rows() > @rows()
}
