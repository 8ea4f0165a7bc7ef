import buoylog { BuoyLog, Reading, Sensor }

data Found { reading: Reading }

// A visitor stops by failing. `log.readings(sensor)` would list the whole history first.
fn oldest_reading(log: BuoyLog, sensor: Int) -> Reading? {
  claim never allocates

  log.each_reading(sensor, reading => { fail Found { reading } }) catch Found(found) {
    return found.reading
  }

  none
}

fn main() {
  // It takes a reading every 60 seconds, and none may ever come back off by more than 8. A change
  // of over 200 from one reading to the next is sharp, so its block is narrowed last.
  thermometer = Sensor { interval: 60, max_error: 8, max_calm_change: 200 }
  var log = BuoyLog.new(4096, [thermometer])

  // Sensor 0 gathers a block at a time, until it has made ten times as many bytes as the log has.
  for block in 0..40 {
    readings = List.filled_by(buoylog.block_size, i => i32(-1800 + i))
    log.append(0, block * buoylog.block_size * 60, readings)
  }

  if log.discarded(0) is some(lost) {
    Console.print("lost {lost.count} readings, from {lost.first} to {lost.last}")
  }

  if oldest_reading(log, 0) is some(oldest) {
    Console.print("at {oldest.time}: {oldest.value} ± {oldest.error}")
  }
}
