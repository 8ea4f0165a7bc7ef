// A log of sensor readings that stays within a fixed space. When it's full, it repacks older blocks
// at fewer bits, and only discards one when none can be narrowed any more.
//
// A panic under the ice would lose the whole log, so give every public call `claim never panics`.
// `must only panic explicitly` would have importers prove the same for their own closures, which
// can fail their release (test/importer.sh).

pub module

import cpu/simd512
import ./core/block { Block, Original, estimate_is_true, row_bytes }
import ./core/columns { Columns, Timetable }
import ./core/detail { Place }
import ./core/format { BlockRecord, SensorRecord }
import ./core/pieces { Input, Output }
import ./core/planes { max_codes }
import ./core/ring { Position, Reader, Ring, blocks_of, counter_is_full }
import ./core/survey { change_at, survey }

part saving, opening, buoylog_spec, core/proofs/buoylog, core/proofs/opening

// The most readings that a block holds.
pub const block_size = max_codes

// The bookkeeping's share of the space. A BuoyLog's own fields take 152 bytes, and a Channel 64, so
// they fit if there's a sensor. A log with none leaves its ring without memory.
const log_bytes = 128
const channel_bytes = 96

// Times are whole numbers in any unit that you choose, such as seconds since 1970.
pub type Interval = Int where it >= 1

pub data Sensor {
  // The time from one reading to the next.
  interval: Interval,
  // The minimum precision: how far a stored value may ever be from the reading. With 0, the
  // sensor's readings stay exact.
  max_error: u32,
  // A larger change than this from one reading to the next is sharp, and its block is narrowed
  // last. With `u32.max_value()`, no change is.
  max_calm_change: u32,
}

// The original reading was from `low` to `high`, and so is at most `error` away from `value`.
// `in_sharp_block` says that it, or another reading in its block, was a sharp change.
pub data Reading { time: Int, value: i32, error: u32, low: i32, high: i32, in_sharp_block: Bool }

// `count` of a sensor's readings. The earliest of their times is `first`, and the latest is `last`.
// A count of `Int.max_value()` means at least that many.
pub data Period { first: Int, last: Int, count: Int }

pub data TooSmall { min_space: Int }
pub data UnknownSensor { sensor: Int }

// `not_after` has the time of the sensor's latest reading. `overflow` is for a last time or a
// duration that doesn't fit in an Int.
pub type BadTime = not_after(Int) | overflow

TooSmall is Shown {
  fn text(self) -> Text { "a log for these sensors needs at least {@min_space} bytes" }
}

UnknownSensor is Shown {
  fn text(self) -> Text { "the log has no sensor {@sensor}" }
}

BadTime is Shown {
  fn text(self) -> Text {
    match self {
      :not_after(latest) => "new readings have to start after the sensor's latest, at {latest}"
      :overflow =>
        "the readings' last time, or the time from their first to their last, doesn't fit in an Int"
    }
  }
}

pub type BuoyLog { ring: Ring, channels: List<Channel> }
  // With no sensors, it never uses its ring.
  claim @channels.size == 0 or (@ring.is_valid() and accounts_for(@channels, @ring))
  // Its space came from a Size, so a label can hold it.
  claim bookkeeping_bytes(@channels.size) + @ring.size() * row_bytes <= 1 << 56

// What the log keeps for a sensor, apart from its blocks. Blocks are discarded oldest first, so one
// period covers all that a sensor has lost, and recording a loss never needs more room.
//
// The fields aren't optionals, which would take more room.
type Channel {
  settings: Sensor,
  has_readings: Bool = false,
  has_gone_back: Bool = false,  // Whether a block ever started at or before the latest time.
  latest_value: i32 = 0,
  latest_time: Int = 0,
  latest_block: Position = 0,
  discarded: Period = Period { first: 0, last: 0, count: 0 },
}

// Makes a log that takes at most `space` bytes, bookkeeping included. Other calls name a sensor by
// its position in `sensors`.
pub fn BuoyLog.new(space: Size, sensors: [Sensor]) -> BuoyLog fails TooSmall {
  // A block's header has 32 bits for its sensor.
  require sensors.size <= 1 << 32
  claim never panics

  // These are README.md's numbers, written out so that a slip in the constants can't change them.
  spec for_blocks = space - 128 - 96 * sensors.size
  claim fails == (for_blocks < 32 + 4 * 256)
  claim if succeeds { space - 32 < result.space() <= space }
  claim if succeeds { for_blocks - 32 < result.free_space() <= for_blocks }
  claim if succeeds {
    result.free_space() == result.space() - 128 - 96 * sensors.size
  }

  claim if succeeds {
    result.sensors() == sensors and every id in 0..sensors.size {
      result.appended(id).size == 0 and not result.has_gone_back(id)
    }
  }

  if space < min_space(sensors.size) { fail TooSmall { min_space: min_space(sensors.size) } }
  BuoyLog {
    ring: Ring.new((space - bookkeeping_bytes(sensors.size)) / row_bytes, sensors.size > 0),
    channels: List.filled_by(sensors.size, i => Channel { settings: sensors[i] }),
  }
}

fn bookkeeping_bytes(sensor_count: Size) -> Int { log_bytes + sensor_count * channel_bytes }

fn min_space(sensor_count: Size) -> Int {
  bookkeeping_bytes(sensor_count) + ring.min_rows * row_bytes
}

// The bytes that the log takes, which never change.
pub fn BuoyLog.space(self) -> Int {
  claim never panics

  bookkeeping_bytes(@channels.size) + @ring.size() * row_bytes
}

// The bytes that no block is using.
pub fn BuoyLog.free_space(self) -> Int {
  claim never panics

  @ring.free_rows() * row_bytes
}

// Adds readings that were taken at `start`, and then once in each of the sensor's intervals. It
// never fails for lack of room.
//
// Each call begins a new block, with a header of 32 bytes. So gather `block_size` readings, or a
// multiple of that, where you can.
//
// They have to start after the sensor's latest reading, unless you say that its
// `clock_was_set_back`. Either way, the last of them becomes its latest.
pub fn BuoyLog.append(
  edit self,
  sensor: Int,
  start: Int,
  readings: [i32],
  clock_was_set_back: Bool = false,
) fails UnknownSensor | BadTime {
  claim never allocates
  claim never panics except [counter_is_full]
  claim terminates
  claim @space() == (old self).space()
  claim fails == not (old self).accepts(sensor, start, readings.size, clock_was_set_back)
  claim if fails { identical(self, old self) }
  claim if succeeds { @has_gained(old self, sensor, start, readings) }
  claim if succeeds { @has_spared_earlier_blocks(old self) }

  // Rule 12 of NOTES.md, by what was appended and not by what the log remembers of it.
  spec is_early = readings.size > 0
    and (old self).appended(sensor).last() is some(latest)
    and start <= latest.time
  claim if is_early and not clock_was_set_back { fails }
  claim if clock_was_set_back { never fails BadTime.not_after(_) }
  claim @goes_back_only(old self, sensor, is_early)

  // A longer append keeps these rules at each of its blocks, as `add_block` claims.
  claim if succeeds and 1 <= readings.size <= block_size {
    @has_made_room_fairly(old self) and @is_exact_if_it_fits(old self, readings)
  }

  channel = @channel(sensor)
  proof channel_is_right(@channels, @ring, sensor)
  if readings.is_empty() { return }
  channel.check_times(start, readings.size, clock_was_set_back)

  interval = channel.settings.interval
  for at in 0..readings.size by block_size {
    // The blocks so far hold just the readings before `at`.
    invariant @has_gained(old self, sensor, start, readings[..min(at, readings.size)])
    invariant at >= readings.size
      or @accepts(sensor, start + at * interval, readings.size - at, at == 0 and clock_was_set_back)
    invariant at > 0 or identical(self, old self)

    // A later block can't undo the rules, since the earlier ones never get a bit back.
    invariant @has_spared_earlier_blocks(old self) and @ring.follows(old @ring)

    proof timed_joins(start, interval, readings, at, min(at + block_size, readings.size))
    spec before = self
    @add_block(sensor, start + at * interval, readings[at..min(at + block_size, readings.size)])
    proof @goes_on_sparing(old self, before)
  }
}

// Fails unless `count` readings from time `start` can be the sensor's next.
inline fn Channel.check_times(self, start: Int, count: Size, may_go_back: Bool) fails BadTime {
  require count >= 1

  if @goes_back(start) and not may_go_back { fail :not_after(@latest_time) }
  duration = (count - 1).checked_mul(@settings.interval) else fail :overflow
  if start.checked_add(duration) is none { fail :overflow }
}

inline fn Channel.goes_back(self, start: Int) -> Bool { @has_readings and start <= @latest_time }

// Whether `count` readings can be appended. It doesn't depend on how full the log is.
spec fn BuoyLog.accepts(self, sensor: Int, start: Int, count: Int, is_marked: Bool) -> Bool {
  channel = @channels.get(sensor) else return false
  if count == 0 { return true }
  if not is_marked and channel.has_readings and start <= channel.latest_time { return false }
  times_fit(start, count, channel.settings.interval)
}

simd fn BuoyLog.add_block(edit self, sensor: Size, start: Int, readings: [i32]) {
  require 1 <= readings.size <= block_size
  proved require @accepts(sensor, start, readings.size, is_marked: true)
  claim never panics except [counter_is_full]
  claim terminates
  claim @space() == (old self).space() and @has_gained(old self, sensor, start, readings)
  claim @channels[sensor].latest_time
    == start + (readings.size - 1) * @channels[sensor].settings.interval
  claim @goes_back_only(old self, sensor, (old @channels)[sensor].goes_back(start))
  claim @has_made_room_fairly(old self) and @is_exact_if_it_fits(old self, readings)
  claim @ring.follows(old @ring)
  claim @ring.lost == (old @ring).lost or @ring.has_no_room_for_lost()
  claim @ring.kept.last() is some(added)
    and added.base.is_sharp == (old @channels)[sensor].finds_sharp(readings)

  simd512.enable()
  channel = @channels[sensor]
  exact = channel.describe(u32(sensor), start, readings)
  base = exact.smallest(channel.settings.max_error)

  // A block that pushes others out is stored at its smallest too.
  wanted = if @ring.can_hold(base) { exact } else { base }
  @discard_until_room(base)
  block = @ring.make_room(wanted, base)
  spec before = self
  spec original = @next_original(base, readings)
  @store_block(block, base, readings)

  // The rules are much quicker to prove one at a time.
  proof {
    before.ring.blocks_are_sound()
    prove Block { ..base, dropped: 0 } == exact and base.rows() <= exact.rows()
    prove not before.ring.kept.has(original)
    @only_detail_can_be_narrowed()
    prove @spares_sharp_blocks(old self)
    prove @discards_last(old self)
    prove @loses_nothing_if_it_fits(old self)
    prove @discards_no_more_than_needed(old self)
    prove @is_exact_if_it_fits(old self, readings) by {
      if exact.rows() <= (old self).ring.free_rows() { @tells_more(old self, original) }
    }
  }
}

// Stores a block that there's room for, whether it's new or from a copy, as its sensor's latest.
inline fn BuoyLog.store_block(edit self, block: Block, base: Block, readings: [i32]) {
  spec added = (old self).next_original(base, readings)
  proved require is_known(@channels, added) and @ring.is_next(added, block, base, readings)
  proved require block.rows() <= @ring.free_rows()
  claim never panics except [counter_is_full]
  claim terminates
  claim @ring.has_added(old @ring, added, block) and @ring.follows(old @ring)
  claim if (old @ring).barely_holds(base) { @ring.has_no_room_for_lost() }
  claim @has_gained(old self, base.sensor, base.start, readings)
  claim every id in 0..@channels.size {
    if id == base.sensor {
      @channels[id].has_added((old @channels)[id], added)
    } else {
      @channels[id] == (old @channels)[id]
    }
  }

  previous = @channels[base.sensor].latest_position()
  position = @ring.add(block, base, readings, previous, proof_only(added))
  @channels[base.sensor].record_latest(base, position, readings[readings.size - 1])
  proof block_is_recorded(old @channels, old @ring, @channels, @ring, added)
}

// The header of these readings, if they're the sensor's next.
inline fn Channel.describe(self, sensor: u32, start: Int, readings: [i32]) -> Block {
  require 1 <= readings.size <= block_size
  claim never panics
  claim result.sensor == sensor and result.start == start and result.dropped == 0
  claim result.covers(readings) and result.is_sharp == @finds_sharp(readings)
  claim result.has_ends_of(readings) and result.rows() * row_bytes == exact_bytes(readings)

  summary = survey(readings, if @has_readings { @latest_value } else { readings[0] })
  Block {
    sensor,
    start,
    count: readings.size,
    lowest: summary.lowest,
    highest: summary.highest,
    is_sharp: summary.largest_change > @settings.max_calm_change,
  }
}

inline fn BuoyLog.discard_until_room(edit self, base: Block) {
  proved require @channels.size > 0
  claim never panics
  claim terminates
  claim @ring.can_hold(base) and @has_same_history(old self) and @ring.follows(old @ring)
  claim if (old @ring).can_hold(base) {
    identical(self, old self)
  } else {
    @ring.is_faded() and @ring.barely_holds(base)
  }

  while not @ring.can_hold(base) {
    invariant @ring.is_valid() and accounts_for(@channels, @ring) and @has_same_history(old self)

    spec left = @ring.kept.size

    decreases left

    spec before = self
    lost = @ring.discard_oldest(proof_only(base))
    @channels[lost.sensor].record_discard(lost)
    proof loss_is_recorded(before.channels, before.ring, @channels, @ring)
  }
}

fn Channel.latest_position(self) -> Position? {
  if @has_readings { @latest_block } else { none }
}

fn Channel.record_latest(edit self, block: Block, position: Position, value: i32) {
  proved require times_fit(block.start, block.count, @settings.interval)

  if @goes_back(block.start) { @has_gone_back = true }
  @has_readings = true
  @latest_value = value
  @latest_time = @last_time(block)
  @latest_block = position
}

fn Channel.last_time(self, block: Block) -> Int {
  proved require times_fit(block.start, block.count, @settings.interval)
  claim never panics

  block.start + (block.count - 1) * @settings.interval
}

fn Channel.record_discard(edit self, block: Block) {
  proved require times_fit(block.start, block.count, @settings.interval)

  // If the clock was set back, the block may lie before or among those that were lost earlier.
  is_first = @discarded.count == 0
  last = @last_time(block)
  if is_first or block.start < @discarded.first { @discarded.first = block.start }
  if is_first or last > @discarded.last { @discarded.last = last }
  @discarded.count = @discarded.count.saturating_add(block.count)
}

// Returns the sensor's surviving readings, in the order that they were appended. The list is
// outside the log's space, and at up to 32 bytes a reading can be hundreds of times its size.
pub simd fn BuoyLog.readings(self, sensor: Int) -> List<Reading> fails UnknownSensor {
  claim never panics
  claim terminates
  claim fails == not (0 <= sensor < @sensors().size)
  claim if succeeds { result == @told(sensor) }

  // This doesn't use `each_reading`, since a proof can't follow a list through its callback.
  simd512.enable()
  channel = @channel(sensor)
  proof @can_be_read(sensor)
  var readings = List<Reading>()
  if not channel.has_readings { return readings }
  readings.reserve_exact(@ring.count_readings(sensor, channel.latest_block))

  timetable = Timetable.new(channel.settings.interval)
  var reader = @ring.reader(sensor, channel.latest_block), columns = Columns.new()
  while @read_block(edit reader, edit columns, timetable, proof_only(sensor)) is some(block) {
    invariant reader.reads(@ring, sensor) and readings.size == @count_in(sensor, reader.visited)
    invariant readings.is_prefix_of(@told(sensor))
    decreases @ring.size() * row_bytes - reader.visited

    spec first = readings.size
    for i in 0..block.count {
      invariant readings.size == first + i and readings.is_prefix_of(@told(sensor))

      readings.push(reading_at(block, columns, timetable, i))
    }
  }

  readings
}

// Visits the same readings in the same order, without allocating. It stops if `visit` fails.
// proved.stet has the claims that depend on what `visit` does.
pub simd fn BuoyLog.each_reading<E>(self, sensor: Int, visit: fn(Reading) fails E)
    fails UnknownSensor | E {
  claim before tell(reading, _) { @told(sensor).get(tell.calls.size) == reading } except [visit]
  claim if succeeds { tell.calls.size == @told(sensor).size } except [visit]

  simd512.enable()
  channel = @channel(sensor)
  proof @can_be_read(sensor)
  if not channel.has_readings { return }

  timetable = Timetable.new(channel.settings.interval)
  var reader = @ring.reader(sensor, channel.latest_block), columns = Columns.new()
  while @read_block(edit reader, edit columns, timetable, proof_only(sensor)) is some(block) {
    invariant reader.reads(@ring, sensor) and tell.calls.size == @count_in(sensor, reader.visited)
    decreases @ring.size() * row_bytes - reader.visited

    // `visit` is compiled into this loop, so a simple one is vectorized along with it.
    spec first = tell.calls.size
    for i in 0..block.count {
      invariant tell.calls.size == first + i

      tell(reading_at(block, columns, timetable, i), visit)
    }
  }
}

// Unpacks a sensor's next block, if it has one.
inline fn BuoyLog.read_block(
  self,
  edit reader: Reader,
  edit columns: Columns,
  timetable: Timetable,
  sensor: ProofOnly<Int>,
) -> Block? {
  spec first = @count_in(sensor, old reader.visited)
  proved require 0 <= sensor < @channels.size and reader.reads(@ring, sensor)
  proved require timetable.is_for(@channels[sensor].settings.interval)
  claim never panics
  claim terminates
  claim reader.reads(@ring, sensor)
  claim if result is some(block) { timetable.fits(block) }
  claim if result is some(block) {
    reader.visited == old reader.visited + 1
      and @count_in(sensor, reader.visited) == first + block.count
      and every i in 0..block.count {
        @told(sensor).get(first + i) == reading_at(block, columns, timetable, i)
      }
  } else {
    first == @told(sensor).size
  }

  block = try @ring.read_block(edit reader, edit columns, sensor)
  proof @block_is_told(sensor, reader.visited - 1)
  proof timetable.fits_any_valid_block(@channels[sensor].settings.interval, block)

  // `append` has checked this. Testing it once here saves a test for each reading.
  if not timetable.fits(block) { never }
  block
}

inline fn reading_at(block: Block, columns: Columns, timetable: Timetable, i: Size) -> Reading {
  require timetable.fits(block) and i < block.count

  Reading {
    time: timetable.time(block, i),
    value: columns.values[i],
    error: columns.errors[i],
    low: columns.lows[i],
    high: columns.highs[i],
    in_sharp_block: block.is_sharp,
  }
}

// A claim can't name a callback's calls, so they all go through here.
inline fn tell<E>(reading: Reading, visit: fn(Reading) fails E) fails E { visit(reading) }

// Returns the period that holds the sensor's discarded readings, or none if it has lost nothing.
// They were the first to be appended, and all the rest survive. If the clock was set back, some of
// those may lie in the period too.
pub fn BuoyLog.discarded(self, sensor: Int) -> Period? fails UnknownSensor {
  claim never panics
  claim fails == not (0 <= sensor < @sensors().size)
  claim if succeeds {
    if result is some(period) { period.spans(@lost(sensor)) } else { @lost(sensor).size == 0 }
  }

  period = @channel(sensor).discarded
  proof channel_is_right(@channels, @ring, sensor)
  if period.count > 0 { period } else { none }
}

pub fn BuoyLog.sensor_count(self) -> Size {
  claim never panics
  claim result == @sensors().size

  @channels.size
}

// Returns the settings that the log was given for a sensor.
pub fn BuoyLog.settings(self, sensor: Int) -> Sensor fails UnknownSensor {
  claim never panics
  claim fails == not (0 <= sensor < @sensors().size)
  claim if succeeds { result == @sensors()[sensor] }

  @channel(sensor).settings
}

// Returns the time of the reading that was appended last for the sensor, even if that was
// discarded, or none if it never had one. Its next readings have to start after that, unless
// they're marked.
pub fn BuoyLog.latest_time(self, sensor: Int) -> Int? fails UnknownSensor {
  claim never panics
  claim fails == not (0 <= sensor < @sensors().size)
  claim if succeeds { (result is none) == (@appended(sensor).size == 0) }
  claim if succeeds and result is some(time) {
    @appended(sensor).last() is some(latest) and latest.time == time
  }

  channel = @channel(sensor)
  if channel.has_readings { channel.latest_time } else { none }
}

fn BuoyLog.channel(self, sensor: Int) -> Channel fails UnknownSensor {
  @channels.get(sensor) else fail UnknownSensor { sensor }
}

// A reader is told of every surviving reading, in order, and each is true to what was appended.
pub proof fn readers_are_told_the_truth(log: BuoyLog, sensor: Int) {
  require 0 <= sensor < log.sensors().size
  claim log.told(sensor).size == log.surviving(sensor).size
  claim every i, reading in log.told(sensor) {
    log.surviving(sensor).get(i) is some(sample)
      and reading.is_true_to(sample, log.sensors()[sensor].max_error)
  }

  log.blocks_are_true(sensor, blocks_of(log.ring.kept, sensor))
}

// Until a marked append takes a sensor's time back, its times rise. So its discarded period runs
// from the first reading that it lost to the last.
pub proof fn times_rise_until_set_back(log: BuoyLog, sensor: Int, period: Period) {
  require 0 <= sensor < log.sensors().size, not log.has_gone_back(sensor)

  spec lost = log.lost(sensor)
  claim is_in_order(log.appended(sensor))
  claim if period.spans(lost) {
    period.first == lost[0].time and period.last == lost[lost.size - 1].time
  }
}

// Rule 7 of NOTES.md: a block would need more bytes to keep any bit that it has lost. And those are
// the bytes that it really takes, since all the rest of the log's room is free.
pub proof fn no_bit_is_lost_for_nothing(log: BuoyLog) {
  require log.sensors().size > 0
  claim every block in log.ring.kept {
    every fewer in 0..log.dropped(block) {
      block_bytes(block.readings, fewer) > log.bytes_of(block)
    }
  }

  claim log.free_space() + log.ring.kept.sum(block => log.bytes_of(block))
    == log.space() - 128 - 96 * log.sensors().size

  prove every block in log.ring.kept {
    every fewer in 0..log.dropped(block) {
      block_bytes(block.readings, fewer) > log.bytes_of(block)
    }
  } by {
    log.block_lacks_no_bit(block, fewer)
  }

  log.ring.rows_add_up()
  log.bytes_add_up(log.ring.kept)
}
