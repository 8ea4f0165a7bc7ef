// Compares the log with a plain version that keeps the original readings in a list. It catches what
// the rules allow but a user wouldn't want, such as narrowing too much, or in the wrong order.

import buoylog { BuoyLog, Period, Reading, Sensor }
import ./voyages { Batch, Oddity, Voyage, odd_voyage, voyage }

// The block's readings are known to within a multiple of `step`.
type Entry { batch: Batch, lowest: Int, range: Int, max_error: Int, step: Int = 1, swept: Bool }

fn Entry.rows(self) -> Int {
  var width = 0
  while (@step << width) < @range { width += 1 }
  1 + (@batch.readings.size.ceil_div(8) * width).ceil_div(32)
}

fn Entry.can_narrow(self, is_sharp: Bool) -> Bool {
  @batch.is_sharp == is_sharp and @step < @range and min(2 * @step, @range) / 2 <= @max_error
}

fn Entry.reading(self, i: Size, interval: Int) -> Reading {
  low = @batch.readings[i] - (@batch.readings[i] - @lowest) % @step
  high = min(low + @step, @lowest + @range) - 1
  value = (low + high).floor_div(2)
  Reading {
    time: @batch.start + i * interval,
    value: i32(value),
    error: u32(high - value),
    low: i32(low),
    high: i32(high),
    in_sharp_block: @batch.is_sharp,
  }
}

type Model {
  sensors: List<Sensor>,
  free_rows: Int,
  entries: List<Entry> = [],
  discarded: Map<Int, Period> = Map(),
}

fn Model.narrow(edit self, at: Size) {
  @free_rows += @entries[at].rows()
  @entries[at].step *= 2
  @entries[at].swept = true
  @free_rows -= @entries[at].rows()
}

// The new block is the last entry, and a sweep only takes it if there's still no room.
fn Model.sweep(edit self, is_sharp: Bool) {
  free_before = @free_rows
  stored = @entries.size - 1
  var newer_rows = @entries[..stored].sum(entry => entry.rows())
  for at in 0..stored {
    if @free_rows >= 0 and 32 * (@free_rows - free_before) >= newer_rows { return }
    newer_rows -= @entries[at].rows()
    if @entries[at].can_narrow(is_sharp) and not @entries[at].swept { @narrow(at) }
  }

  if @free_rows < 0 and @entries[stored].can_narrow(is_sharp) { @narrow(stored) }
  for edit entry in @entries {
    if entry.batch.is_sharp == is_sharp { entry.swept = false }
  }
}

fn Model.discard_oldest(edit self) {
  oldest = @entries.remove(0)
  @free_rows += oldest.rows()

  batch = oldest.batch
  before = @discarded.get(batch.sensor)
  @discarded[batch.sensor] = Period {
    first: before?.first else batch.start,
    last: batch.start + (batch.readings.size - 1) * @sensors[batch.sensor].interval,
    count: (before?.count else 0) + batch.readings.size,
  }
}

fn Model.append(edit self, batch: Batch) {
  lowest = Int(batch.readings.min() else panic("a batch has readings"))
  highest = Int(batch.readings.max() else panic("a batch has readings"))
  max_error = Int(@sensors[batch.sensor].max_error)
  entry = Entry { batch, lowest, range: highest - lowest + 1, max_error, swept: false }
  @free_rows -= entry.rows()
  @entries.push(entry)

  for is_sharp in [false, true] {
    while @free_rows < 0 and @entries.any(other => other.can_narrow(is_sharp)) { @sweep(is_sharp) }
  }

  while @free_rows < 0 { @discard_oldest() }
}

fn Model.readings(self, sensor: Size) -> List<Reading> {
  @entries.filter(entry => entry.batch.sensor == sensor).flat_map(entry => {
    List.filled_by(entry.batch.readings.size, i => entry.reading(i, @sensors[sensor].interval))
  })
}

// Compares the free space and the losses after every append, and the readings after every `stride`.
fn compare(trip: Voyage, stride: Size) {
  var log = trip.empty_log(), model = Model { sensors: trip.sensors, free_rows: trip.rows }
  var first = 0
  for position, batch in trip.batches {
    model.append(batch)
    if batch.is_continued { continue }
    joined = trip.batches[first..=position]
    log.append(batch.sensor, joined[0].start, joined.flat_map(block => block.readings))
    first = position + 1
    expect log.free_space() == 32 * model.free_rows

    for sensor in 0..trip.sensors.size {
      expect log.discarded(sensor) == model.discarded.get(sensor)
      if (trip.batches.size - 1 - position) % stride == 0 {
        expect log.readings(sensor) == model.readings(sensor)
      }
    }
  }
}

test "the log keeps exactly what the plain version does" (seed: u64) { compare(voyage(seed), 1) }

test "and does so on longer voyages, where sweeps pause many times" (seed: u64) {
  compare(voyage(seed, 10), 50)
}

test "and with hundreds of sensors" (seed: u64) { compare(odd_voyage(seed, :many_sensors), 100) }

test "and with appends of several blocks" (seed: u64) {
  compare(odd_voyage(seed, :long_appends), 1)
}

test "and with long runs of tiny blocks" (seed: u64) {
  compare(odd_voyage(seed, :tiny_blocks), 100)
}

test "and at the ends of an i32 and an Int" (seed: u64) { compare(odd_voyage(seed, :extremes), 1) }

// The plain version passes every block in each sweep, so a log this large gets only a few voyages.
test "and with a sensor that's silent for thousands of blocks" {
  set_time_limit(120s)
  compare(odd_voyage(u64(each(0..4)), :silent_sensor), 500)
}

// A voyage of full blocks. Each is given as its sensor and its width. Sensor 0 stays exact, and
// sensor 1 may lose three bits.
fn planned_voyage(rows: Size, blocks: [(Int, Int)]) -> Voyage {
  exact = Sensor { interval: 1, max_error: 0, max_calm_change: u32.max_value() }
  batches = List.filled_by(blocks.size, position => {
    (sensor, width) = blocks[position]
    readings = List.filled_by(256, i => i32(((1 << width) - 1) * i / 255 - (1 << 31)))
    Batch { sensor, start: 256 * position, readings, is_sharp: false }
  })

  Voyage { rows, sensors: [exact, Sensor { ..exact, max_error: 4 }], batches }
}

test "a sweep pauses before an exact newest block, unless it's too large to slide for one row" {
  width = each(31, 32)
  compare(planned_voyage(22 + width, [(1, 10), (0, width), (1, 10), (0, 0)]), 1)
}

test "a run of exact blocks can be longer than one entry covers" {
  stretch = [(1, 10)] + List.filled(70, (0, 32))
  compare(planned_voyage(4680, stretch + stretch + List.filled(20, (1, 12)) + stretch), 6)
}
