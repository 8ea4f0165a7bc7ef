// The format of a saved log. Every release has to open these versions, so a change to any of it, or
// to the packing in planes.stet, needs a new version beside them.
//
//     label | a record for each sensor | a record and the codes of each block, oldest first | CRC-64
//
// A block's codes are its detail and then its base, and zeros fill their last row. So a block takes
// just the bytes that the log counts for it, and the label says where the copy ends. No damage
// after the label can move the checksum.
//
// Numbers are little-endian. Nothing says where a block was in memory.

import crc
import ../buoylog { Interval, Period, Sensor }
import ./block { Block, row_bytes }
import ./detail { Progress }
import ./planes { Bits }

const magic = "BuoyLog\0"

// In version 1, each sensor's times only rise. Version 2 adds to a sensor's record.
const rising_version = 1
const set_back_version = 2
const newest_version = set_back_version

// The version to save a log in. The later one is only written once some sensor's time has gone
// back. A release that doesn't know it then says that the copy has a later format, and not that
// it's damaged.
pub fn version_for(has_gone_back: Bool) -> u32 {
  if has_gone_back { set_back_version } else { rising_version }
}

// Why a copy was refused. `later_format` has the copy's version, and `needs_space` its log's space.
pub type BadCopy = not_a_log | later_format(Int) | needs_space(Int) | damaged

BadCopy is Shown {
  fn text(self) -> Text {
    match self {
      :not_a_log => "this isn't a saved log"
      :later_format(found) =>
        "the copy has format {found}, and this release only knows up to {newest_version}"
      :needs_space(space) => "the saved log needs {space} bytes"
      :damaged => "the copy is damaged or cut short"
    }
  }
}

// A copy starts with the number that it was saved with, and with what its log said of itself.
pub data Label { number: Int, space: Size, free_space: Size, sensor_count: Size }

// Later versions have to keep the label's size, and the places of its magic, version and CRC-32.
// That's how this release tells their copies from damaged ones.
pub const label_bytes = 48
const label_check_at = 44

pub fn Label.encode(self, version: u32) -> [u8; label_bytes] {
  var bytes = [u8(0); label_bytes]
  bytes[..8].copy_from(magic)
  bytes.store_le32(8, version)
  bytes.store_le64(12, u64.wrap(@number))
  bytes.store_le64(20, u64(@space))
  bytes.store_le64(28, u64(@free_space))
  bytes.store_le64(36, u64(@sensor_count))
  bytes.store_le32(label_check_at, crc.crc32(0, bytes[..label_check_at]))
  bytes
}

// Checks the label that these bytes start with, and returns it with the version of its copy.
pub fn label_and_version(bytes: [u8]) -> (Label, u32) fails BadCopy {
  claim never panics
  claim if succeeds { bytes.size >= label_bytes }

  if not magic.bytes.starts_with(bytes.first_items(magic.size)) { fail :not_a_log }
  if bytes.le32(label_check_at) != crc.crc32(0, bytes.first_items(label_check_at)) { fail :damaged }
  version = bytes.load_le32(8)
  if version > newest_version { fail :later_format(version) }
  if version < rising_version { fail :damaged }
  label = Label {
    number: load_int(bytes, 12),
    space: Size.of(load_int(bytes, 20)) else fail :damaged,
    free_space: Size.of(load_int(bytes, 28)) else fail :damaged,
    sensor_count: Size.of(load_int(bytes, 36)) else fail :damaged,
  }

  (label, version)
}

// Importers can call a Label's methods, so this one's result has to stay a plain Label.
pub fn Label.decode(bytes: [u8]) -> Label fails BadCopy {
  claim never panics

  label_and_version(bytes).0
}

// `latest_time` is there if the sensor's time has gone back and its latest block was discarded.
// Otherwise that block has it, or the discarded period ends at it.
pub data SensorRecord {
  settings: Sensor,
  discarded: Period,
  latest_value: i32,
  has_gone_back: Bool,
  latest_time: Int?,
}

pub const sensor_record_bytes = 56

// How much of a sensor's record is in a copy. The rest is zeros.
pub fn saved_sensor_bytes(version: u32) -> Size {
  if version == rising_version { 44 } else { sensor_record_bytes }
}

pub fn SensorRecord.encode(self) -> [u8; sensor_record_bytes] {
  var bytes = [u8(0); sensor_record_bytes]
  bytes.store_le64(0, u64(@settings.interval))
  bytes.store_le32(8, @settings.max_error)
  bytes.store_le32(12, @settings.max_calm_change)
  bytes.store_le64(16, u64.wrap(@discarded.first))
  bytes.store_le64(24, u64.wrap(@discarded.last))
  bytes.store_le64(32, u64.wrap(@discarded.count))
  bytes.store_le32(40, u32.wrap(@latest_value))
  bytes[44] = u8(@has_gone_back)
  if @latest_time is some(time) {
    bytes[45] = 1
    bytes.store_le64(48, u64.wrap(time))
  }

  bytes
}

pub fn SensorRecord.decode(bytes: [u8; sensor_record_bytes]) -> SensorRecord fails BadCopy {
  claim never panics

  SensorRecord {
    settings: Sensor {
      interval: Interval.of(load_int(bytes, 0)) else fail :damaged,
      max_error: bytes.load_le32(8),
      max_calm_change: bytes.load_le32(12),
    },
    discarded: Period {
      first: load_int(bytes, 16),
      last: load_int(bytes, 24),
      count: load_int(bytes, 32),
    },
    latest_value: i32.wrap(bytes.load_le32(40)),
    has_gone_back: bytes[44] != 0,
    latest_time: if bytes[45] != 0 { load_int(bytes, 48) } else { none },
  }
}

// `header` has the precision that the block is stored at. A sensor's latest block also has the
// exact value of its last reading, which the next change is measured from.
pub data BlockRecord { header: Block, detail_width: Bits, progress: Progress, latest_value: i32? }
  where detail_width <= header.width()

pub fn BlockRecord.encode(self) -> [u8; row_bytes] {
  var bytes = [u8(0); row_bytes]
  bytes.store_le64(0, u64.wrap(@header.start))
  bytes.store_le32(8, u32.wrap(@header.lowest))
  bytes.store_le32(12, u32.wrap(@header.highest))
  bytes.store_le32(16, @header.sensor)
  bytes[20] = u8(@header.count - 1)
  bytes[21] = u8(@header.is_sharp)
  bytes[22] = u8(@header.dropped)
  bytes[23] = u8(@detail_width)
  bytes[24] = u8(@progress.owed)
  bytes[25] = u8(@progress.is_swept)
  if @latest_value is some(value) {
    bytes[26] = 1
    bytes.store_le32(28, u32.wrap(value))
  }

  bytes
}

pub fn BlockRecord.decode(bytes: [u8; row_bytes]) -> BlockRecord fails BadCopy {
  claim never panics

  lowest = i32.wrap(bytes.load_le32(8))
  highest = i32.wrap(bytes.load_le32(12))
  if lowest > highest { fail :damaged }
  header = Block {
    sensor: bytes.load_le32(16),
    start: load_int(bytes, 0),
    count: Int(bytes[20]) + 1,
    lowest,
    highest,
    is_sharp: bytes[21] != 0,
    dropped: Bits.of(bytes[22]) else fail :damaged,
  }

  if bytes[23] > header.width() { fail :damaged }
  BlockRecord {
    header,
    detail_width: bytes[23],
    progress: Progress { owed: Bits.of(bytes[24]) else fail :damaged, is_swept: bytes[25] != 0 },
    latest_value: if bytes[26] != 0 { i32.wrap(bytes.load_le32(28)) } else { none },
  }
}

// The bytes that follow the record.
pub fn BlockRecord.code_bytes(self) -> Size { (@header.rows() - 1) * row_bytes }

inline fn load_int(bytes: [u8], at: Size) -> Int {
  require at + 8 <= bytes.size

  Int.wrap(bytes.load_le64(at))
}
