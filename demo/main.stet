// A buoy has memory for about three months, and stays under the ice for seven. This draws how its
// temperature history fades, and then reads it back.

import buoylog { BuoyLog, Reading, Sensor, block_size }
import random

const interval = 15  // Times are in minutes since the buoy was set out.
const day = 24 * 60

const temperature = 0  // In thousandths of a degree.
const pressure = 1     // In pascals.

const sensors = [
  Sensor { interval, max_error: 32, max_calm_change: 200 },
  Sensor { interval, max_error: 20, max_calm_change: 500 },
]

// Warm eddies reach the buoy at these times, and last for six hours.
const eddies = [20 * day, 75 * day]

fn tide(time: Int, size: F64) -> Int {
  (size * (F64(time) / 118.6).sin()).round().to_int() else panic("a sine is small")
}

fn measure(sensor: Int, time: Int, edit rng: random.Rng) -> i32 {
  noise = rng.below(30)
  if sensor == pressure { return i32(250_000 + tide(time, 400.0) + noise) }
  warmth = if eddies.any(start => start <= time < start + 6 * 60) { 1500 } else { 0 }
  i32(-1400 + tide(time, 300.0) + warmth + noise)
}

// The character for a block, which `main` explains.
fn mark(block: [Reading]) -> Text {
  bits_lost = (block.map(reading => reading.error).max() else 0).bit_width()
  if bits_lost > 0 { "{bits_lost}" } else if block[0].in_sharp_block { "!" } else { "#" }
}

fn draw(log: BuoyLog, time: Int) {
  lost = "_".repeat((log.discarded(temperature)?.count else 0) / block_size)
  marks = log.readings(temperature).chunks(block_size).map(block => mark(block))
  Console.print("day {"{time / day}".pad_start(3)}  {lost}{marks.join("")}")
}

fn main() {
  var log = BuoyLog.new(24 * 1024, sensors), rng = random.new(1)

  Console.print("Each mark is a block: # exact, ! exact event, 1-6 bits lost, _ discarded\n")
  for block in 1..=78 {
    start = (block - 1) * block_size * interval
    for sensor in [temperature, pressure] {
      readings = List.filled_by(block_size, i => measure(sensor, start + i * interval, edit rng))
      log.append(sensor, start, readings)
    }

    if block >= 30 and block % 6 == 0 { draw(log, start + block_size * interval) }
  }

  if log.discarded(temperature) is some(lost) {
    Console.print(
      "\nDiscarded {lost.count} readings, from day {lost.first / day} to {lost.last / day}."
    )
  }

  Console.print("The second eddy arrives:")
  log.each_reading(temperature, reading => {
    if (reading.time - eddies[1]).abs() <= interval {
      Console.print("  minute {reading.time}: {reading.value} ± {reading.error}")
    }
  })
}
