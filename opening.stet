// Opens a saved log. Its bytes are never trusted as the log's memory: each block is unpacked,
// checked, and stored by the code that stores an appended one. So whatever the bytes were, a log
// that opens keeps the rules that every other does.

part of buoylog

// How many bytes a reader has delivered, from 0 to 4,096.
pub type PieceSize = pieces.PieceSize

// Opens a copy that `save` made, if its log's space is at most `spare`. `read` is given a buffer of
// 4,096 bytes. It puts the copy's next bytes at the start of that, as many as it likes, and returns
// how many, or 0 if there are no more.
pub fn BuoyLog.open<E>(spare: Int, read: fn(edit [u8]) -> PieceSize fails E) -> BuoyLog
    fails BadCopy | E {
  claim if succeeds { result.space() <= spare }

  var input = Input.new()
  (label, version) = read_start(edit input, read)
  if label.space > spare { fail BadCopy.needs_space(label.space) }
  if label.sensor_count > 1 << 32 or label.space < min_space(label.sensor_count) {
    fail BadCopy.damaged
  }

  var channels = List<Channel>(), sensor_buffer = [u8(0); format.sensor_record_bytes]
  channels.reserve_exact(label.sensor_count)
  for id in 0..label.sensor_count {
    invariant channels.size == id and every channel in channels { channel.has_only_losses() }

    read_all(edit input, edit sensor_buffer[..format.saved_sensor_bytes(version)], read)
    channels.push(Channel.from_record(SensorRecord.decode(sensor_buffer)))
  }

  var log = BuoyLog.without_blocks(label.space, channels), columns = Columns.new()
  var block_buffer = [u8(0); row_bytes], codes = [u8(0); 4 * block_size]
  while log.free_space() > label.free_space {
    decreases log.free_space()

    read_all(edit input, edit block_buffer, read)
    record = BlockRecord.decode(block_buffer)
    read_all(edit input, edit codes[..record.code_bytes()], read)
    log.restore_block(record, codes, edit columns)
  }

  if log.space() != label.space or log.free_space() != label.free_space { fail BadCopy.damaged }
  if not input.ends_well(read) { fail BadCopy.damaged }
  log
}

// Checks a whole copy for damage without allocating, and returns its label. `read` is as for
// `open`. It doesn't unpack the blocks, so `open` may still refuse a copy whose checksums were
// forged.
pub fn check_copy<E>(read: fn(edit [u8]) -> PieceSize fails E) -> Label fails BadCopy | E {
  var input = Input.new()
  (label, version) = read_start(edit input, read)
  for_sensors = label.sensor_count * format.saved_sensor_bytes(version)
  for_blocks = label.space - bookkeeping_bytes(label.sensor_count) - label.free_space
  if for_blocks < 0 { fail BadCopy.damaged }

  var left = for_sensors + for_blocks, passed = [u8(0); 256]
  while left > 0 {
    count = min(left, passed.size)
    read_all(edit input, edit passed[..count], read)
    left -= count
  }

  if not input.ends_well(read) { fail BadCopy.damaged }
  label
}

// Reads a copy's label, and returns it with the copy's version.
fn read_start<E>(edit input: Input, read: fn(edit [u8]) -> PieceSize fails E) -> (Label, u32)
    fails BadCopy | E {
  var start = [u8(0); label_size]
  size = input.fill(edit start, read)
  format.label_and_version(start[..size])
}

fn read_all<E>(edit input: Input, edit bytes: [u8], read: fn(edit [u8]) -> PieceSize fails E)
    fails BadCopy | E {
  if input.fill(edit bytes, read) < bytes.size { fail BadCopy.damaged }
}

// The channel of a sensor whose surviving blocks are still to come.
fn Channel.from_record(record: SensorRecord) -> Channel fails BadCopy {
  claim if succeeds { result.has_only_losses() }

  channel = Channel {
    settings: record.settings,
    has_readings: record.discarded.count > 0,
    has_gone_back: record.has_gone_back,
    latest_value: record.latest_value,
    latest_time: record.latest_time else record.discarded.last,
    discarded: record.discarded,
  }

  if not channel.has_possible_losses() { fail :damaged }
  channel
}

// Whether the lost readings could reach both ends of their period, and finish at the latest time.
// Unless the sensor's time has gone back, each has to be later than the one before.
fn Channel.has_possible_losses(self) -> Bool {
  Period { first, last, count } = @discarded
  if count <= 0 { return count == 0 }
  if count == 1 { return first == @latest_time == last }
  if not @has_gone_back {
    return count <= i128(last) - first + 1 and @latest_time == last
  }

  first <= @latest_time <= last and (count > 2 or @latest_time == first or @latest_time == last)
}

// A log that has its sensors and any losses, and whose surviving blocks are still to come.
fn BuoyLog.without_blocks(space: Size, take channels: List<Channel>) -> BuoyLog {
  proved require channels.size <= 1 << 32 and space >= min_space(channels.size)
  proved require every channel in channels { channel.has_only_losses() }
  claim never panics
  claim result.space() <= space

  rows = (space - bookkeeping_bytes(channels.size)) / row_bytes
  empty = Ring.for_opening(rows, channels.size > 0, proof_only(losses_of(channels, channels.size)))
  proof losses_are_accounted_for(channels, empty)
  BuoyLog { ring: empty, channels }
}

simd fn BuoyLog.restore_block(
  edit self,
  record: BlockRecord,
  codes: [u8; 4 * block_size],
  edit columns: Columns,
) fails BadCopy {
  claim never allocates
  claim never panics except [counter_is_full]
  claim terminates
  claim @space() == (old self).space()
  claim if succeeds { @free_space() < (old self).free_space() }

  simd512.enable()
  header = record.header
  channel = @channels.get(header.sensor) else fail :damaged
  channel.check_times(header.start, header.count, channel.has_gone_back) catch _ { fail :damaged }

  base_at = header.groups() * record.detail_width
  columns.fill(header, codes, base_at, Place { at: 0, width: record.detail_width })
  all = stand_ins(record, columns)
  readings = all[..header.count]

  // Only the original readings could say whether it's sharp.
  exact = Block {
    ..channel.describe(header.sensor, header.start, readings),
    is_sharp: header.is_sharp,
  }

  base = exact.smallest(channel.settings.max_error)

  // It goes into the ring with the bits that it owes counted as dropped.
  dropped = header.dropped + record.progress.owed
  if dropped > base.dropped { fail :damaged }
  block = Block { ..exact, dropped }
  if block.filled() != header or block.rows() > @ring.free_rows() { fail :damaged }

  @store_block(block, base, readings)
  if record.progress.is_swept { @ring.mark_swept(header.is_sharp) }
}

// Readings that are stored just as the originals were. Each is the lowest that has its code, except
// that one has to be the block's highest, and the last may have to be the sensor's latest.
inline fn stand_ins(record: BlockRecord, columns: Columns) -> [i32; block_size] {
  Block { count, highest, .. } = record.header
  var readings = columns.lows, unknown = count
  if record.latest_value is some(value) {
    readings[count - 1] = value
    unknown = count - 1
  }

  if readings[count - 1] != highest
      and columns.highs[..unknown].find_last_where(high => high == highest) is some(i) {
    readings[i] = highest
  }

  readings
}
