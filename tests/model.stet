// Compares the log with a plain version that keeps the original readings in a list. It catches what
// the rules allow but a user wouldn't want, such as narrowing too much, or in the wrong order.

import buoylog { BadTime, BuoyLog, Period, Reading, Sensor }
import ./voyages { Batch, Voyage }

// Each sweep doubles `step`, whether or not that frees anything, and the block takes the rows that
// steps of that size need.
type Entry { batch: Batch, lowest: Int, range: Int, max_error: Int, step: Int = 1, swept: Bool }

fn Entry.rows(self) -> Int { @rows_at(@step) }

fn Entry.rows_at(self, step: Int) -> Int {
  var width = 0
  while (step << width) < @range { width += 1 }
  1 + (@batch.readings.size.ceil_div(8) * width).ceil_div(32)
}

fn Entry.can_sweep(self, is_sharp: Bool) -> Bool {
  @batch.is_sharp == is_sharp and @step < @range and min(2 * @step, @range) / 2 <= @max_error
}

// The readings come back in the finest steps that take no more rows.
fn Entry.readings(self, interval: Int) -> List<Reading> {
  rows = @rows()
  var step = @step
  while step > 1 and @rows_at(step / 2) == rows { step /= 2 }
  List.filled_by(@batch.readings.size, i => @reading(i, step, interval))
}

fn Entry.reading(self, i: Size, step: Int, interval: Int) -> Reading {
  low = @batch.readings[i] - (@batch.readings[i] - @lowest) % step
  high = min(low + step, @lowest + @range) - 1
  value = (low + high).floor_div(2)
  Reading {
    time: @batch.start + i * interval,
    value: i32(value),
    error: u32(high - value),
    low: i32(low),
    high: i32(high),
    in_sharp_block: @batch.is_sharp,
  }
}

type Model {
  sensors: List<Sensor>,
  free_rows: Int,
  entries: List<Entry> = [],
  discarded: Map<Int, Period> = Map(),
  latest_times: Map<Int, Int> = Map(),
}

fn Model.narrow(edit self, at: Size) {
  @free_rows += @entries[at].rows()
  @entries[at].step *= 2
  @entries[at].swept = true
  @free_rows -= @entries[at].rows()
}

// The new block is the last entry, and a sweep only takes it if there's still no room.
fn Model.sweep(edit self, is_sharp: Bool) {
  free_before = @free_rows
  stored = @entries.size - 1
  var newer_rows = @entries[..stored].sum(entry => entry.rows())
  for at in 0..stored {
    if @free_rows >= 0 and 32 * (@free_rows - free_before) >= newer_rows { return }
    newer_rows -= @entries[at].rows()
    if @entries[at].can_sweep(is_sharp) and not @entries[at].swept { @narrow(at) }
  }

  if @free_rows < 0 and @entries[stored].can_sweep(is_sharp) { @narrow(stored) }
  for edit entry in @entries {
    if entry.batch.is_sharp == is_sharp { entry.swept = false }
  }
}

fn Model.times(self, batch: Batch) -> List<Int> {
  List.filled_by(batch.readings.size, i => batch.start + i * @sensors[batch.sensor].interval)
}

fn Model.discard_oldest(edit self) {
  oldest = @entries.remove(0)
  @free_rows += oldest.rows()

  batch = oldest.batch
  before = @discarded.get(batch.sensor)
  var times = @times(batch)
  if before is some(period) { times.extend([period.first, period.last]) }
  @discarded[batch.sensor] = Period {
    first: times.min() else panic("a batch has readings"),
    last: times.max() else panic("a batch has readings"),
    count: Int(min(i128(before?.count else 0) + batch.readings.size, Int.max_value())),
  }
}

fn Model.append(edit self, batch: Batch) {
  lowest = Int(batch.readings.min() else panic("a batch has readings"))
  highest = Int(batch.readings.max() else panic("a batch has readings"))
  max_error = Int(@sensors[batch.sensor].max_error)
  entry = Entry { batch, lowest, range: highest - lowest + 1, max_error, swept: false }
  @free_rows -= entry.rows()
  @entries.push(entry)
  @latest_times[batch.sensor] = @times(batch).last() else panic("a batch has readings")

  for is_sharp in [false, true] {
    while @free_rows < 0 and @entries.any(other => other.can_sweep(is_sharp)) { @sweep(is_sharp) }
  }

  while @free_rows < 0 { @discard_oldest() }
}

fn Model.readings(self, sensor: Size) -> List<Reading> {
  @entries
    .filter(entry => entry.batch.sensor == sensor)
    .flat_map(entry => entry.readings(@sensors[sensor].interval))
}

fn visited(log: BuoyLog, sensor: Size) -> List<Reading> {
  var readings = List<Reading>()
  log.each_reading(sensor, reading => readings.push(reading))
  readings
}

// Whether an unmarked append at time `latest` is refused, for not being after it.
fn refuses(edit log: BuoyLog, sensor: Size, latest: Int) -> Bool {
  log.append(sensor, latest, [0]) catch BadTime(reason) {
    return reason == BadTime.not_after(latest)
  }

  false
}

// What first differed, and after which batch.
pub data Difference { subject: Text, position: Int }

// Compares the free space, the latest time and the losses after every append, and the readings
// after every `stride`.
pub fn compare(trip: Voyage, stride: Size) {
  var log = trip.empty_log(), model = Model { sensors: trip.sensors, free_rows: trip.rows }
  var first = 0
  for position, batch in trip.batches {
    model.append(batch)
    if batch.is_continued { continue }
    joined = trip.batches[first..=position]
    Batch { ..joined[0], readings: joined.flat_map(block => block.readings) }.append_to(edit log)
    first = position + 1

    latest = model.latest_times[batch.sensor]
    if log.latest_time(batch.sensor) != latest or not refuses(edit log, batch.sensor, latest) {
      fail Difference { subject: "latest time", position }
    }

    if log.free_space() != 32 * model.free_rows {
      fail Difference { subject: "free space", position }
    }

    for sensor in 0..trip.sensors.size {
      if log.discarded(sensor) != model.discarded.get(sensor) {
        fail Difference { subject: "losses of sensor {sensor}", position }
      }

      if (trip.batches.size - 1 - position) % stride != 0 { continue }
      expected = model.readings(sensor)
      if log.readings(sensor) != expected or visited(log, sensor) != expected {
        fail Difference { subject: "readings of sensor {sensor}", position }
      }
    }
  }
}
