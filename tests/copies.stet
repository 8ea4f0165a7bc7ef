// Keeps a log's copy in a list, and opens it from there.

import buoylog { BuoyLog, Label, PieceSize, check_copy }
import crc

pub fn saved(log: BuoyLog, number: Int = 0) -> List<u8> {
  var bytes = List<u8>()
  log.save(number, piece => bytes.extend(piece))
  bytes
}

// Moves as many bytes as it can from `at` on into `piece`.
pub fn deliver(bytes: [u8], edit at: Int, edit piece: [u8]) -> PieceSize {
  if at >= bytes.size { return 0 }
  count = min(piece.size, bytes.size - at)
  piece[..count].copy_from(bytes[at..at + count])
  at += count
  count
}

pub data Broken {}

// The same, but it fails if it's called once all the bytes have been delivered.
pub fn deliver_or_break(bytes: [u8], edit at: Int, edit piece: [u8]) -> PieceSize {
  if at == bytes.size { fail Broken {} }
  deliver(bytes, edit at, edit piece)
}

// Its reader delivers `step` bytes at a time.
pub fn opened(bytes: [u8], spare: Int = 1 << 20, step: PieceSize = 4096) -> BuoyLog {
  var at = 0
  BuoyLog.open(spare, (edit piece) => deliver(bytes, edit at, edit piece[..step]))
}

pub fn checked(bytes: [u8], step: PieceSize = 4096) -> Label {
  var at = 0
  check_copy((edit piece) => deliver(bytes, edit at, edit piece[..step]))
}

pub fn restarted(log: BuoyLog) -> BuoyLog { opened(saved(log), log.space()) }

// Puts the checksums of a changed copy right.
pub fn seal(edit bytes: [u8]) {
  bytes.store_le32(44, crc.crc32(0, bytes[..44]))
  bytes.store_le64(bytes.size - 8, crc.crc64(0, bytes[..bytes.size - 8]))
}
