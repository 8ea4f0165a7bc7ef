// Generated voyages: a small log, its sensors, and the blocks that they produce.

import buoylog { BuoyLog, Sensor }
import random

// A block as its sensor produced it.
pub data Batch { sensor: Int, start: Int, readings: List<i32>, is_sharp: Bool }

pub data Voyage { rows: Size, sensors: List<Sensor>, batches: List<Batch> }

pub fn Voyage.empty_log(self) -> BuoyLog {
  BuoyLog.new(128 + 96 * @sensors.size + 32 * @rows, @sensors)
}

// A number of up to `bits` bits, with each length as likely as the others.
fn any_size(edit rng: random.Rng, bits: Int) -> Int { rng.below(1 << rng.below(bits + 1)) }

// Makes a voyage that's long enough to fill its log, fade it and go around the ring. `scale`
// multiplies both its length and its log's size.
pub fn voyage(seed: u64, scale: Size = 1) -> Voyage {
  var rng = random.new(seed)
  bits = [4, 12, 32][rng.below(3)]
  sensors = List.filled_by(1 + rng.below(3), _ => Sensor {
    interval: 1 + rng.below(5),
    max_error: u32(any_size(edit rng, bits)),
    max_calm_change: u32(rng.below(1 << bits)),
  })

  var batches = List<Batch>(), time = -5000, latest = Map<Int, Int>()
  for _ in 0..30 * scale {
    sensor = rng.below(sensors.size)
    count = if rng.below(2) == 0 { 256 } else { 1 + any_size(edit rng, 8) }
    spread = 1 + [0, any_size(edit rng, bits), rng.below(1 << bits)][min(rng.below(8), 2)]
    readings = List.filled_by(count, _ => i32(rng.below(spread) - spread / 2))

    var is_sharp = false
    for reading in readings {
      if latest.get(sensor) is some(before) {
        if (before - reading).abs() > sensors[sensor].max_calm_change { is_sharp = true }
      }

      latest[sensor] = reading
    }

    batches.push(Batch { sensor, start: time, readings, is_sharp })
    time += count * sensors[sensor].interval + rng.below(3)
  }

  Voyage { rows: 33 + rng.below(90 * scale), sensors, batches }
}
