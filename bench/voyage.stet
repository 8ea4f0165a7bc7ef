// Times whole voyages of 16 sensors that measure tides. Each goes on until the log has filled,
// faded and discarded its own size again, and every history is read back after each of those
// stages. The answers go to standard output as checksums, and the times to standard error. One
// block in ten is short, unless the last argument is `full`.

import buoylog { BuoyLog, Reading, Sensor, block_size }
import math { tau }
import random

const sensor_count = 16
const signal_size = 1 << 16  // A sensor's signal repeats after this many readings.
const largest_block_bytes = 32 + 4 * block_size

data Usage {}

Usage is Shown {
  fn text(self) -> Text { "usage: voyage KIB VOYAGES visit|list [full]" }
}

// Whether histories are read by `each_reading` or by `readings`.
type Reader = visit | list

// A sensor, which has made `count` readings so far.
type Instrument { settings: Sensor, signal: List<i32>, count: Size = 0 }

// The sensors' blocks are from 8 to 20 bits wide. Two stay exact, and the rest may lose 2 to 8.
fn make_instrument(id: Size, edit rng: random.Rng) -> Instrument {
  range = 1 << (8 + id * 7 % sensor_count * 12 / 15)
  spare_bits = if id % 8 == 5 { 0 } else { 2 + id * 3 % 7 }
  tide_count = F64(170 + 9 * id)

  var signal = List.filled_by(signal_size, i => {
    phase = tau * F64(i) / F64(signal_size)
    level = F64(range) * (0.3 * (tide_count * phase).sin() + 3.0 * phase.sin())
    spike = if rng.below(30 * 238) == 0 { range / 4 } else { 0 }
    i32((level.round().to_int() else panic("a sine is small")) + rng.below(range / 16) + spike)
  })

  signal.append(copy signal[..block_size])
  Instrument {
    settings: Sensor {
      interval: 10 + 5 * id,
      max_error: u32((1 << spare_bits) / 2),
      max_calm_change: u32(range / 8),
    },
    signal,
  }
}

type Buoy { log: BuoyLog, rng: random.Rng, has_short_blocks: Bool, next: Size = 0 }

// Has the sensors append in turn for as long as `goes_on` says, and returns how long that took.
fn Buoy.sail<E>(
  edit self,
  edit instruments: [Instrument],
  goes_on: fn(BuoyLog) -> Bool fails E,
) -> Duration {
  started = Clock.monotonic()
  while goes_on(@log) {
    edit instrument = instruments[@next]
    draw = @rng.below(1390)
    count = if @has_short_blocks and draw < 139 { 6 + draw } else { block_size }
    at = instrument.count % signal_size
    start = instrument.count * instrument.settings.interval
    @log.append(@next, start, instrument.signal[at..at + count])
    instrument.count += count
    @next = (@next + 1) % sensor_count
  }

  Clock.monotonic() - started
}

// Every field counts, and mixing in the time ties each value to its place.
fn digest(reading: Reading) -> u32 {
  bounds = u32.wrap(reading.low) +% (u32.wrap(reading.high) ^ reading.error)
  (u32.wrap(reading.time) ^ u32.wrap(reading.value)) +% bounds +% u32(reading.in_sharp_block)
}

// `room` covers only the free space and the losses.
type Checksums { all: u64 = 0, room: u64 = 0 }

fn mix(edit checksum: u64, n: Int) { checksum = (checksum ^ u64.wrap(n)) *% 0x100_0000_01b3 }

// Folds all that the log says into `checksums`, and returns how long that took.
fn read_back(log: BuoyLog, reader: Reader, edit checksums: Checksums) -> Duration {
  started = Clock.monotonic()
  for sensor in 0..sensor_count {
    var sum = u32(0)
    match reader {
      :visit => log.each_reading(sensor, reading => { sum +%= digest(reading) })
      :list => for reading in log.readings(sensor) { sum +%= digest(reading) }
    }

    mix(edit checksums.all, sum)
    lost = log.discarded(sensor)
    for n in [log.free_space(), lost?.first else 0, lost?.last else 0, lost?.count else 0] {
      mix(edit checksums.all, n)
      mix(edit checksums.room, n)
    }
  }

  Clock.monotonic() - started
}

fn main() {
  arguments = Env.args()
  [kib_text, voyages_text, reader_name, ..] = arguments else fail Usage {}
  has_short_blocks = match arguments[3..] {
    [] => true
    ["full"] => false
    else => fail Usage {}
  }

  kib = u32.of(kib_text.to_int() else fail Usage {}) else fail Usage {}
  voyages = voyages_text.to_int() else fail Usage {}
  reader = Reader.from_name(reader_name) else fail Usage {}
  if voyages < 1 { fail Usage {} }

  var rng = random.new(1), checksums = Checksums {}
  var instruments = List.filled_by(sensor_count, id => make_instrument(id, edit rng))
  var filling = 0s, fading = 0s, discarding = 0s, reading = 0s
  started = Clock.monotonic()
  for voyage in 0..voyages {
    for edit instrument in instruments { instrument.count = 0 }
    var buoy = Buoy {
      log: BuoyLog.new(Int(kib) * 1024, instruments.map(instrument => instrument.settings)),
      rng: random.new(u64(voyage)),
      has_short_blocks,
    }

    filling += buoy.sail(edit instruments, log => log.free_space() >= largest_block_bytes)
    reading += read_back(buoy.log, reader, edit checksums)

    // The oldest block is the first sensor's.
    fading += buoy.sail(edit instruments, log => log.discarded(0) is none)
    reading += read_back(buoy.log, reader, edit checksums)

    held = instruments[0].count
    discarding += buoy.sail(edit instruments, log => (log.discarded(0)?.count else 0) < held)
    reading += read_back(buoy.log, reader, edit checksums)
  }

  total = Clock.monotonic() - started
  Console.print("checksum {checksums.all.hex(16)}, room {checksums.room.hex(16)}")
  Log.line("a voyage takes {total / voyages}")
  Log.line("filling {filling / voyages}, fading {fading / voyages}")
  Log.line("discarding {discarding / voyages}, reading {reading / voyages}")
}
