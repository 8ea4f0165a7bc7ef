// Walks through every block in the ring without unpacking any, for a save.

part of ring

// Goes through the blocks of all the sensors, oldest first. The next is at `offset`.
pub type Walk { offset: Size = 0, finder: Finder }

// A block as it's stored, with the codes of its two parts.
pub data Packed {
  position: Position,
  header: Block,
  detail_width: Bits,
  progress: Progress,
  detail: [u8],
  base: [u8],
}

pub fn Ring.walk(self) -> Walk {
  proved require @is_valid()
  claim never panics
  claim result.has_passed(self, 0)

  proof run_is_in_order(@kept, @origin, @origin + @used)
  Walk { finder: @detail.finder(@memory, @top(), @used, @listed, proof_only(@origin)) }
}

// Returns the next block, if there is one, when the walk has `passed` that many.
pub fn Ring.next_packed(self, edit walk: Walk, passed: ProofOnly<Int>) -> Packed? {
  proved require @is_valid() and walk.has_passed(self, passed)
  claim never panics
  claim terminates
  claim if result is some(block) {
    walk.has_passed(self, passed + 1)
      and block.header == @header_of(@kept[passed])
      and block.detail_width <= block.header.width()
      and block.detail.size + block.base.size == block.header.groups() * block.header.width()
  } else {
    passed == @kept.size
  }

  proof run_is_in_order(@kept, @origin, @origin + @used)
  offset = walk.offset
  if offset == @used { return none }
  stored = @locate(edit walk.finder, offset, proof_only(@kept[passed]))
  header = @header_at(stored, proof_only(@kept[passed]))
  proof unfold stored.locates(@kept[passed], self)
  Stored { at, detail } = stored
  detail_bytes = header.groups() * detail.width
  base_bytes = header.stored_bytes() - detail_bytes
  prove base_bytes == @kept[passed].base.stored_bytes()
  walk.offset += base_bytes
  Packed {
    position: @origin + offset,
    header,
    detail_width: detail.width,
    progress: if detail.width > 0 {
      @detail.progress(@memory, walk.finder, @listed, proof_only(@top()))
    } else {
      Progress {}
    },
    detail: @memory[detail.at..detail.at + detail_bytes],
    base: @memory[at + header_bytes..at + base_bytes],
  }
}
