// Claims about a whole use of the log. Nothing calls these functions.

import ./buoylog { BadCopy, BuoyLog, Label, PieceSize, Reading, UnknownSensor, check_copy }
import ./core/ring { counter_is_full }

// `each_reading` doesn't allocate, panic or run forever, and fails only for an unknown sensor. That
// can't be claimed of every call, since a caller's `visit` may do any of those, so it's claimed of
// one whose `visit` does none.
pub fn latest_reading(log: BuoyLog, sensor: Int) -> Reading? fails UnknownSensor {
  claim never allocates
  claim never panics
  claim terminates
  claim fails == not (0 <= sensor < log.sensors().size)

  var latest: Reading? = none
  log.each_reading(sensor, reading => { latest = reading })
  latest
}

pub data Found { reading: Reading }

// The same goes for a visitor that stops early by failing. This one also has `each_reading`'s own
// claims proved for a visitor that can fail.
pub fn first_event(log: BuoyLog, sensor: Int) -> Reading? fails UnknownSensor {
  claim never allocates
  claim never panics
  claim terminates
  claim fails == not (0 <= sensor < log.sensors().size)

  log.each_reading(sensor, reading => {
    if reading.in_sharp_block { fail Found { reading } }
  }) catch Found(found) {
    return found.reading
  }

  none
}

pub data SlotIsFull {}

// Saving doesn't allocate, panic or run forever, with a writer that does none of those.
pub fn save_to(log: BuoyLog, number: Int, edit slot: [u8]) fails SlotIsFull {
  claim never allocates
  claim never panics
  claim terminates

  var at: Size = 0
  log.save(number, piece => {
    if piece.size > slot.size - at { fail SlotIsFull {} }
    slot[at..at + piece.size].copy_from(piece)
    at += piece.size
  })
}

pub data Unreadable {}

// A reader that delivers as many bytes as each of `steps` says, and then fails.
type Source { bytes: [u8], steps: [Size], at: Size = 0, calls: Size = 0 }

inline fn Source.deliver(edit self, edit buffer: [u8]) -> PieceSize fails Unreadable {
  require buffer.size <= 4096

  step = @steps.get(@calls) else fail Unreadable {}
  @calls += 1
  rest = @bytes.slice(@at, @bytes.size) else fail Unreadable {}
  piece = rest.first_items(min(step, buffer.size))
  buffer[..piece.size].copy_from(piece)
  @at += piece.size
  piece.size
}

// Whatever the bytes are, and however they're cut into pieces, opening doesn't panic or run
// forever. Its result is a BuoyLog like any other, so every claim about one holds of it.
pub fn open_from(bytes: [u8], steps: [Size], spare: Int) -> BuoyLog fails BadCopy | Unreadable {
  claim never panics except [counter_is_full]
  claim terminates
  claim if succeeds { result.space() <= spare }

  var source = Source { bytes, steps }
  BuoyLog.open(spare, (edit buffer) => source.deliver(edit buffer))
}

// Nor does checking them, which takes no memory beside a log that's in use.
pub fn check_from(bytes: [u8], steps: [Size]) -> Label fails BadCopy | Unreadable {
  claim never allocates
  claim never panics
  claim terminates

  var source = Source { bytes, steps }
  check_copy((edit buffer) => source.deliver(edit buffer))
}
