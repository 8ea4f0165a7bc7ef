import buoylog { BuoyLog, PieceSize, Sensor, label_size, read_label }

const space = 4096
const thermometer = Sensor { interval: 60, max_error: 8, max_calm_change: 200 }

// This stands in for your storage. A slot as large as the log's space holds any copy of it.
data Flash {
  slots: [[u8; space]; 2] = [[255; space]; 2],
  worn: List<(Size, u8)> = [],  // Places in a slot that end up as this byte, whatever is written.
}

fn Flash.write(edit self, slot: Int, edit at: Int, piece: [u8]) {
  @slots[slot][at..at + piece.size].copy_from(piece)
  for (place, byte) in @worn { @slots[slot][place] = byte }
  at += piece.size
}

fn Flash.read(self, slot: Int, edit at: Int, edit buffer: [u8]) -> PieceSize {
  count = min(buffer.size, space - at)
  buffer[..count].copy_from(@slots[slot][at..at + count])
  at += count
  count
}

fn Flash.open(self, slot: Int) -> BuoyLog {
  var at = 0
  BuoyLog.open(space, (edit buffer) => @read(slot, edit at, edit buffer))
}

// A log, with the slot and the number of its newest good copy.
data Buoy { log: BuoyLog, slot: Int = 1, number: Int = 0 }

// It never overwrites the newest good copy, even when it tries again after a failure.
fn Buoy.save(edit self, edit flash: Flash) {
  var at = 0
  @log.save(@number + 1, piece => flash.write(1 - @slot, edit at, piece))
  @slot = 1 - @slot
  @number += 1
}

// Only a blank or damaged slot is passed over. After any other failure the copy may be good, and
// going on from the older one would overwrite it.
fn open_newest(flash: Flash) -> Buoy? {
  numbers = [0, 1].filter_map(slot => {
    label = read_label(flash.slots[slot][..label_size]) catch :not_a_log | :damaged { return none }
    (label.number, slot)
  })

  for (number, slot) in numbers.sorted().reversed() {
    log = flash.open(slot) catch :damaged { continue }
    return Buoy { log, slot, number }
  }

  none
}

fn Buoy.boot(flash: Flash) -> Buoy {
  open_newest(flash) else Buoy { log: BuoyLog.new(space, [thermometer]) }
}

fn main() {
  var flash = Flash {}
  for boot in 0..4 {
    var buoy = Buoy.boot(flash)
    start = buoy.log.latest_time(0).map(time => time + 60) else 0
    Console.print("going on from copy {buoy.number}, at {start}")

    buoy.log.append(0, start, [-1800, -1799, -1797])
    buoy.save(edit flash)
    if boot == 2 { flash.slots[buoy.slot][100] ^= 1 }  // The third copy is damaged.
  }
}
