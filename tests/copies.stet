// Keeps a log's copy in a list.

import buoylog { BuoyLog }

pub fn saved(log: BuoyLog, number: Int = 0) -> List<u8> {
  var bytes = List<u8>()
  log.save(number, piece => bytes.extend(piece))
  bytes
}
