// The format of a saved log. Every release has to open this version, so a change to any of it, or
// to the packing in planes.stet, needs a new version beside it.
//
// Numbers are little-endian.

import crc

const magic = "BuoyLog\0"
const version = 1

// Why a copy was refused. `later_format` has the copy's version, and `needs_space` its log's space.
pub type BadCopy = not_a_log | later_format(Int) | needs_space(Int) | damaged

BadCopy is Shown {
  fn text(self) -> Text {
    match self {
      :not_a_log => "this isn't a saved log"
      :later_format(found) =>
        "the copy has format {found}, and this release only knows up to {version}"
      :needs_space(space) => "the saved log needs {space} bytes"
      :damaged => "the copy is damaged or cut short"
    }
  }
}

// A copy starts with the number that it was saved with, and with what its log said of itself.
pub data Label { number: Int, space: Size, free_space: Size, sensor_count: Size }

// Later versions have to keep the label's size, and the places of its magic, version and CRC-32.
// That's how this release tells their copies from damaged ones.
pub const label_bytes = 48
const label_check_at = 44

pub fn Label.encode(self) -> [u8; label_bytes] {
  var bytes = [u8(0); label_bytes]
  bytes[..8].copy_from(magic)
  bytes.store_le32(8, version)
  bytes.store_le64(12, u64.wrap(@number))
  bytes.store_le64(20, u64(@space))
  bytes.store_le64(28, u64(@free_space))
  bytes.store_le64(36, u64(@sensor_count))
  bytes.store_le32(label_check_at, crc.crc32(0, bytes[..label_check_at]))
  bytes
}

pub fn Label.decode(bytes: [u8]) -> Label fails BadCopy {
  claim never panics

  if not magic.bytes.starts_with(bytes.first_items(magic.size)) { fail :not_a_log }
  if bytes.le32(label_check_at) != crc.crc32(0, bytes.first_items(label_check_at)) { fail :damaged }
  found = bytes.load_le32(8)
  if found > version { fail :later_format(found) }
  if found != version { fail :damaged }
  Label {
    number: load_int(bytes, 12),
    space: Size.of(load_int(bytes, 20)) else fail :damaged,
    free_space: Size.of(load_int(bytes, 28)) else fail :damaged,
    sensor_count: Size.of(load_int(bytes, 36)) else fail :damaged,
  }
}

inline fn load_int(bytes: [u8], at: Size) -> Int {
  require at + 8 <= bytes.size

  Int.wrap(bytes.load_le64(at))
}
