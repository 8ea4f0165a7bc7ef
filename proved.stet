// Claims about a whole use of the log. Nothing calls these functions.

import ./buoylog { BuoyLog, Reading, UnknownSensor }

// `each_reading` doesn't allocate, panic or run forever, and fails only for an unknown sensor. That
// can't be claimed of every call, since a caller's `visit` may do any of those, so it's claimed of
// one whose `visit` does none.
pub fn latest_reading(log: BuoyLog, sensor: Int) -> Reading? fails UnknownSensor {
  claim never allocates
  claim never panics
  claim terminates
  claim fails == not (0 <= sensor < log.sensors().size)

  var latest: Reading? = none
  log.each_reading(sensor, reading => { latest = reading })
  latest
}

pub data Found { reading: Reading }

// The same goes for a visitor that stops early by failing. This one also has `each_reading`'s own
// claims proved for a visitor that can fail.
pub fn first_event(log: BuoyLog, sensor: Int) -> Reading? fails UnknownSensor {
  claim never allocates
  claim never panics
  claim terminates
  claim fails == not (0 <= sensor < log.sensors().size)

  log.each_reading(sensor, reading => {
    if reading.in_sharp_block { fail Found { reading } }
  }) catch Found(found) {
    return found.reading
  }

  none
}
