// Compares the log with a plain version that keeps the original readings in a list. It catches what
// the rules allow but a user wouldn't want, such as narrowing too much, or in the wrong order.

import ./voyages { Batch, voyage }

// The block's readings are known to within a multiple of `step`.
type Entry { batch: Batch, lowest: Int, range: Int, max_error: Int, step: Int = 1, swept: Bool }

fn Entry.rows(self) -> Int {
  var width = 0
  while (@step << width) < @range { width += 1 }
  1 + (@batch.readings.size.ceil_div(8) * width).ceil_div(32)
}

fn Entry.can_narrow(self, is_sharp: Bool) -> Bool {
  @batch.is_sharp == is_sharp and @step < @range and min(2 * @step, @range) / 2 <= @max_error
}

fn Entry.bounds(self, reading: i32) -> (Int, Int) {
  low = reading - (reading - @lowest) % @step
  (low, min(low + @step, @lowest + @range) - 1)
}

type Model { rows: Int, entries: List<Entry> = [] }

fn Model.free_rows(self) -> Int { @rows - @entries.sum(entry => entry.rows()) }

// The new block is the last entry, and a sweep only takes it if there's still no room.
fn Model.sweep(edit self, is_sharp: Bool) {
  free_before = @free_rows()
  stored = @entries.size - 1
  for at in 0..stored {
    newer_rows = @entries[at..stored].sum(entry => entry.rows())
    if @free_rows() >= 0 and 32 * (@free_rows() - free_before) >= newer_rows { return }

    edit entry = @entries[at]
    if entry.can_narrow(is_sharp) and not entry.swept {
      entry.step *= 2
      entry.swept = true
    }
  }

  if @free_rows() < 0 and @entries[stored].can_narrow(is_sharp) { @entries[stored].step *= 2 }
  for edit entry in @entries {
    if entry.batch.is_sharp == is_sharp { entry.swept = false }
  }
}

fn Model.append(edit self, batch: Batch, max_error: Int) {
  lowest = Int(batch.readings.min() else panic("a batch has readings"))
  highest = Int(batch.readings.max() else panic("a batch has readings"))
  @entries.push(Entry { batch, lowest, range: highest - lowest + 1, max_error, swept: false })

  for is_sharp in [false, true] {
    while @free_rows() < 0 and @entries.any(entry => entry.can_narrow(is_sharp)) {
      @sweep(is_sharp)
    }
  }

  while @free_rows() < 0 { _ = @entries.remove(0) }
}

test "the log keeps exactly what the plain version does" (seed: u64) {
  trip = voyage(seed)
  var log = trip.empty_log(), model = Model { rows: trip.rows }
  for batch in trip.batches {
    log.append(batch.sensor, batch.start, batch.readings)
    model.append(batch, trip.sensors[batch.sensor].max_error)
    expect log.free_space() == 32 * model.free_rows()

    for sensor in 0..trip.sensors.size {
      entries = model.entries.filter(entry => entry.batch.sensor == sensor)
      expected = entries.flat_map(entry => entry.batch.readings.map(n => entry.bounds(n)))
      expect log.readings(sensor).map(reading => (Int(reading.low), Int(reading.high))) == expected
    }
  }
}
