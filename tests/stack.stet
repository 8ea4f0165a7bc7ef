// What the small programs that test/stack.py measures do. Their visitors, writers and readers keep
// next to nothing on the stack.

import buoylog { BuoyLog, check_copy, read_label }
import ./copies { deliver }
import ./samples { first_example }

fn read_back(log: BuoyLog) -> Int {
  var total = 0
  log.each_reading(0, reading => { total += reading.value })
  total + log.readings(0).size
}

fn save(log: BuoyLog) -> List<u8> {
  var bytes = List<u8>()
  log.save(1, piece => bytes.extend(piece))
  bytes
}

fn check(bytes: [u8]) -> Int {
  var at = 0
  check_copy((edit piece) => deliver(bytes, edit at, edit piece)).number + read_label(bytes).space
}

fn open(bytes: [u8]) -> BuoyLog {
  var at = 0
  BuoyLog.open(4096, (edit piece) => deliver(bytes, edit at, edit piece))
}

pub fn appending() -> Int {
  log = first_example()
  (log.discarded(0)?.count else 0) + (log.latest_time(0) else 0) + log.settings(0).interval
}

pub fn reading() -> Int { read_back(first_example()) }

pub fn saving() -> Int { save(first_example()).size }

pub fn checking() -> Int { check(save(first_example())) }

pub fn opening() -> Int { open(save(first_example())).free_space() }
