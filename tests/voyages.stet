// Generated voyages: a small log, its sensors, and the blocks that they produce.

import buoylog { BuoyLog, Sensor }
import random

// A block as its sensor produced it. If it `is_continued`, the next one belongs to the same append.
// If it `is_marked`, it begins an append that comes after the clock was set back.
pub data Batch {
  sensor: Int,
  start: Int,
  readings: List<i32>,
  is_sharp: Bool,
  is_continued: Bool = false,
  is_marked: Bool = false,
}

pub fn Batch.append_to(self, edit log: BuoyLog) {
  log.append(@sensor, @start, @readings, clock_was_set_back: @is_marked)
}

pub data Voyage { rows: Size, sensors: List<Sensor>, batches: List<Batch> }

pub fn Voyage.empty_log(self) -> BuoyLog {
  BuoyLog.new(128 + 96 * @sensors.size + 32 * @rows, @sensors)
}

// The time of a batch's last reading.
pub fn Voyage.end_of(self, batch: Batch) -> Int {
  batch.start + (batch.readings.size - 1) * @sensors[batch.sensor].interval
}

// The same voyage, with some appends marked and moved to another time. The sensor's later appends
// move with them.
pub fn Voyage.with_set_backs(self, seed: u64) -> Voyage {
  var rng = random.new(~seed), batches = copy @batches
  gap = [1, 3, 12][rng.below(3)]
  for sensor in 0..@sensors.size {
    final = @batches.last_where(batch => batch.sensor == sensor) else continue
    var shift = i128(0), previous: Batch? = none
    for edit batch in batches {
      if batch.sensor != sensor { continue }
      if not (previous?.is_continued else false) and rng.below(gap) == 0 {
        // It starts no later than leaves time for the rest of the voyage.
        limit = Int.max_value() - (@end_of(final) - batch.start)
        start = min(@draw_start(edit rng, previous else batch), limit)
        shift = max(start, Int.min_value()) - batch.start
        batch.is_marked = true
      }

      batch.start = Int(batch.start + shift)
      previous = batch
    }
  }

  Voyage { ..self, batches }
}

// A time that ties with the previous batch, is near it, is far from it, or is at an end of an Int.
fn Voyage.draw_start(self, edit rng: random.Rng, previous: Batch) -> i128 {
  latest = i128(@end_of(previous))
  match rng.below(8) {
    0 => previous.start
    1 => latest
    2 => latest + 1
    3 => latest + any_size(edit rng, 40)
    4 => [Int.min_value(), Int.max_value()][rng.below(2)]
    5 => latest - any_size(edit rng, 40)
    else => latest - rng.below(2000)
  }
}

// A number of up to `bits` bits, with each length as likely as the others.
fn any_size(edit rng: random.Rng, bits: Int) -> Int { rng.below(1 << rng.below(bits + 1)) }

fn no_readings(sensors: [Sensor]) -> List<Int?> { List.filled(sensors.size, none) }

fn has_sharp_change(readings: [i32], settings: Sensor, edit latest: Int?) -> Bool {
  var is_sharp = false
  for reading in readings {
    if latest is some(before) and (before - reading).abs() > settings.max_calm_change {
      is_sharp = true
    }

    latest = Int(reading)
  }

  is_sharp
}

// Makes a voyage that's long enough to fill its log, fade it and go around the ring. `scale`
// multiplies both its length and its log's size.
pub fn voyage(seed: u64, scale: Size = 1) -> Voyage {
  var rng = random.new(seed)
  bits = [4, 12, 32][rng.below(3)]
  sensors = List.filled_by(1 + rng.below(3), _ => Sensor {
    interval: 1 + rng.below(5),
    max_error: u32(any_size(edit rng, bits)),
    max_calm_change: u32(rng.below(1 << bits)),
  })

  var batches = List<Batch>(), time = -5000, latest = no_readings(sensors)
  for _ in 0..30 * scale {
    sensor = rng.below(sensors.size)
    count = if rng.below(2) == 0 { 256 } else { 1 + any_size(edit rng, 8) }
    spread = 1 + [0, any_size(edit rng, bits), rng.below(1 << bits)][min(rng.below(8), 2)]
    readings = List.filled_by(count, _ => i32(rng.below(spread) - spread / 2))
    is_sharp = has_sharp_change(readings, sensors[sensor], edit latest[sensor])
    batches.push(Batch { sensor, start: time, readings, is_sharp })
    time += count * sensors[sensor].interval + rng.below(3)
  }

  Voyage { rows: 33 + rng.below(90 * scale), sensors, batches }
}

// The kinds of voyage that `voyage` never makes. A log has from 33 to `33 + extra_rows` rows. With
// a silent sensor it has the most, so that the silence is longer than a link or an entry reaches.
pub table Oddity | sensors: Size | appends: Size | extra_rows: Size {
  many_sensors   | 300           | 400           | 1500
  long_appends   | 3             | 20            | 400
  tiny_blocks    | 5             | 1500          | 600
  silent_sensor  | 3             | 9000          | 11_000
  extremes       | 8             | 60            | 120
}

fn Oddity.draw_sensor(self, edit rng: random.Rng, position: Size) -> Size {
  if self is not :silent_sensor { return rng.below(@sensors) }
  if position % 3500 < 20 { rng.below(@sensors) } else { 1 + position / 3500 % 2 }
}

fn Oddity.draw_count(self, edit rng: random.Rng) -> Size {
  match self {
    :long_appends => 256 * (1 + rng.below(5)) + [-1, 0, 1, rng.below(256)][rng.below(4)]
    :tiny_blocks | :silent_sensor => if rng.below(200) == 0 { 256 } else { 1 + rng.below(4) }
    :many_sensors | :extremes => if rng.below(3) == 0 { 256 } else { 1 + any_size(edit rng, 8) }
  }
}

fn any_limit(edit rng: random.Rng, bits: Int) -> u32 {
  choice = if rng.below(4) == 0 { rng.below(2) } else { 2 + rng.below(2) }
  [0, u32.max_value(), u32(any_size(edit rng, bits)), u32(rng.below(1 << bits))][choice]
}

// Readings that reach the bottom of an i32, reach its top, or lie anywhere between.
fn bunched_readings(edit rng: random.Rng, count: Size, bits: Int, place: Int) -> List<i32> {
  spread = 1 + if rng.below(2) == 0 { any_size(edit rng, bits) } else { rng.below(1 << bits) }
  slack = (1 << 32) - spread
  lowest = i32.min_value() + [0, slack, rng.below(slack + 1)][place]
  var readings = List.filled_by(count, _ => i32(lowest + rng.below(spread)))
  readings[rng.below(count)] = i32(if place == 0 { lowest } else { lowest + spread - 1 })
  readings
}

// Makes a voyage of this kind. In all of them, readings are bunched at the ends of an i32, and each
// sensor's times either start at the least Int or end at the greatest.
pub fn odd_voyage(seed: u64, oddity: Oddity) -> Voyage {
  var rng = random.new(seed)
  bits = [4, 12, 32][rng.below(3)]
  sensors = List.filled_by(oddity.sensors, _ => Sensor {
    interval: 1 + any_size(edit rng, 46),
    max_error: any_limit(edit rng, bits),
    max_calm_change: any_limit(edit rng, bits),
  })

  var batches = List<Batch>(), latest = no_readings(sensors)
  var last_times = List.filled(sensors.size, -1)
  for position in 0..oddity.appends {
    id = oddity.draw_sensor(edit rng, position)
    count = oddity.draw_count(edit rng)
    place = if rng.below(10) == 0 { rng.below(3) } else { id % 2 }
    all = bunched_readings(edit rng, count, bits, place)
    start = last_times[id] + 1 + if latest[id] is none { 0 } else { any_size(edit rng, 40) }
    for at in 0..count by 256 {
      readings = all[at..min(at + 256, count)]
      batches.push(Batch {
        sensor: id,
        start: start + at * sensors[id].interval,
        readings,
        is_sharp: has_sharp_change(readings, sensors[id], edit latest[id]),
        is_continued: at + 256 < count,
      })
    }

    last_times[id] = start + (count - 1) * sensors[id].interval
  }

  shifts = last_times.map(last => [Int.min_value(), Int.max_value() - max(last, 0)][rng.below(2)])
  for edit batch in batches { batch.start += shifts[batch.sensor] }

  extra_rows = if oddity is :silent_sensor {
    oddity.extra_rows
  } else {
    rng.below(oddity.extra_rows)
  }

  Voyage { rows: 33 + extra_rows, sensors, batches }
}
