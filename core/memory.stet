// Words for claims about stretches of memory.

// `after` is like `before`, except from address `from` up to `to`.
pub spec fn differs_only(before: [u8], after: [u8], from: Int, to: Int) -> Bool {
  after.size == before.size
    and every at in 0..after.size { from <= at < to or after[at] == before[at] }
}

// The `size` bytes that were at address `from` are now at `to`.
pub spec fn moved(before: [u8], from: Int, after: [u8], to: Int, size: Int) -> Bool {
  0 <= from <= before.size - size
    and 0 <= to <= after.size - size
    and every at in to..to + size { after[at] == before[at - to + from] }
}

// The bytes from address `from` up to `to` are as they were.
pub spec fn is_intact(before: [u8], after: [u8], from: Int, to: Int) -> Bool {
  0 <= from
    and to <= before.size
    and after.size == before.size
    and every at in from..to { after[at] == before[at] }
}
