// Saves a log in two slots by turns, so that it survives a power cut during a save, or damage to
// one copy. Copy it into your program, with your own storage in place of Flash.

import buoylog { BuoyLog, PieceSize, Sensor, check_copy, label_size, read_label }

const space = 4096
const thermometer = Sensor { interval: 60, max_error: 8, max_calm_change: 200 }

// This stands in for your storage. A slot as large as the log's space holds any copy of it.
data Flash {
  slots: [[u8; space]; 2] = [[255; space]; 2],
  worn: List<(Size, u8)> = [],  // Places in a slot that end up as this byte, whatever is written.
}

fn Flash.write(edit self, slot: Int, edit at: Int, piece: [u8]) {
  @slots[slot][at..at + piece.size].copy_from(piece)
  for (place, byte) in @worn { @slots[slot][place] = byte }
  at += piece.size
}

fn Flash.read(self, slot: Int, edit at: Int, edit buffer: [u8]) -> PieceSize {
  count = min(buffer.size, space - at)
  buffer[..count].copy_from(@slots[slot][at..at + count])
  at += count
  count
}

fn Flash.open(self, slot: Int) -> BuoyLog {
  var at = 0
  BuoyLog.open(space, (edit buffer) => @read(slot, edit at, edit buffer))
}

// The number of the copy in a slot, if that copy is whole and undamaged.
fn Flash.good_number(self, slot: Int) -> Int? {
  var at = 0
  label = {
    check_copy((edit buffer) => @read(slot, edit at, edit buffer))
  } catch :not_a_log | :damaged {
    return none
  }

  label.number
}

data SaveFailed {}
data NoGoodCopy {}

// A log, with the slot and the number of the copy that its next save has to leave alone.
data Buoy { log: BuoyLog, slot: Int = 1, number: Int = 0 }

fn Buoy.new() -> Buoy { Buoy { log: BuoyLog.new(space, [thermometer]) } }

// It never overwrites the only good copy. If it fails, the log is as it was, and you can try again.
fn Buoy.save(edit self, edit flash: Flash) {
  // The newest copy may have gone bad since it was written.
  if flash.good_number(@slot) is none and flash.good_number(1 - @slot) is some(number) {
    @slot = 1 - @slot
    @number = max(@number, number)
  }

  target = 1 - @slot
  var at = 0
  @log.save(@number + 1, piece => flash.write(target, edit at, piece))

  // Saving again gives the same pieces, to compare with what was stored.
  at = 0
  @log.save(@number + 1, piece => {
    if flash.slots[target][at..at + piece.size] != piece { fail SaveFailed {} }
    at += piece.size
  })

  @slot = target
  @number += 1
}

// Opens the newest good copy, and only begins a new log on blank flash. It writes nothing.
//
// Only a blank or damaged slot is passed over. After any other failure the copy may be good, and
// going on from the older one would overwrite it.
fn Buoy.boot(flash: Flash) -> Buoy {
  numbers = [0, 1].filter_map(slot => {
    label = read_label(flash.slots[slot][..label_size]) catch :not_a_log | :damaged { return none }
    (label.number, slot)
  })

  for (number, slot) in numbers.sorted().reversed() {
    log = flash.open(slot) catch :damaged { continue }
    return Buoy { log, slot, number }
  }

  if flash.slots.any(slot => slot.any(byte => byte != 255)) { fail NoGoodCopy {} }
  Buoy.new()
}

// This wipes both slots, or a later save that's cut short could mend an old copy and bring it back.
// Zeros aren't blank, so a boot goes on reporting the loss until a save is whole.
fn Buoy.begin_again(edit flash: Flash) -> Buoy {
  for edit slot in flash.slots { slot.fill(0) }
  Buoy.new()
}

fn Buoy.work(edit self, edit flash: Flash) {
  start = @log.latest_time(0).map(time => time + 60) else 0
  Console.print("going on from copy {@number}, at {start}")

  @log.append(0, start, [-1800, -1799, -1797])
  @save(edit flash) catch SaveFailed(_) { Console.print("the save failed") }
}

fn main() {
  var flash = Flash {}
  for boot in 0..5 {
    var buoy = Buoy.boot(flash) catch NoGoodCopy(_) {
      Console.print("there's no good copy")
      break
    }

    buoy.work(edit flash)
    if boot == 2 { flash.slots[buoy.slot][100] ^= 1 }  // The third copy is damaged.
    if boot == 3 {
      for edit slot in flash.slots { slot[100] ^= 1 }  // Now both are.
    }
  }

  // Only do this once you've chosen to give up the history, since it leaves nothing to salvage.
  var buoy = Buoy.begin_again(edit flash)
  buoy.work(edit flash)
}
