// The terms that buoylog.stet's claims use. They rest on the original readings of every block that
// was ever added, which only proofs keep.

part of buoylog

// What a sensor really read, and when.
pub spec data Sample { time: Int, value: i32 }

pub spec fn BuoyLog.sensors(self) -> [Sensor] { @channels.map(channel => channel.settings) }

// All that was ever appended for a sensor: first what's been discarded, and then what survives.
pub spec fn BuoyLog.appended(self, sensor: Int) -> [Sample] { @lost(sensor) + @surviving(sensor) }

pub spec fn BuoyLog.lost(self, sensor: Int) -> [Sample] {
  samples_of(@channels, @ring.lost, sensor)
}

pub spec fn BuoyLog.surviving(self, sensor: Int) -> [Sample] {
  samples_of(@channels, @ring.kept, sensor)
}

// What a reader is told of the surviving readings, at the precision that each block has now.
pub spec fn BuoyLog.told(self, sensor: Int) -> [Reading] {
  channel = @channels.get(sensor) else return []
  @told_of(blocks_of(@ring.kept, sensor), channel.settings.interval)
}

// Since `before`, these readings have been appended for this sensor, and none for any other.
pub spec fn BuoyLog.has_gained(
  self,
  before: BuoyLog,
  sensor: Int,
  start: Int,
  readings: [i32],
) -> Bool {
  has_same_sensors(before.channels, @channels) and every id, channel in @channels {
    @appended(id)
      == before.appended(id)
        + if id == sensor { timed(start, channel.settings.interval, readings) } else { [] }
  }
}

// Whether a marked append has ever taken the sensor's time back.
pub spec fn BuoyLog.has_gone_back(self, sensor: Int) -> Bool {
  @channels.get(sensor) is some(channel) and channel.has_gone_back
}

// Since `before`, no other sensor's time has first gone back, and this one's only if it `may_have`.
pub spec fn BuoyLog.goes_back_only(self, before: BuoyLog, sensor: Int, may_have: Bool) -> Bool {
  every id in 0..@channels.size {
    (id == sensor and may_have) or @has_gone_back(id) == before.has_gone_back(id)
  }
}

// Rules 2 and 3 of NOTES.md: it has the sample's time, its bounds hold the sample's value, and both
// they and its value are as precise as its sensor asks.
pub spec fn Reading.is_true_to(self, sample: Sample, max_error: Int) -> Bool {
  @time == sample.time
    and @low <= sample.value <= @high
    and (Int(sample.value) - @value).abs() <= @error <= max_error
    and @low <= @value <= @high
    and @error == max(Int(@high) - @value, Int(@value) - @low)
}

// The rules for adding one block to the log `before`.
pub spec fn BuoyLog.has_made_room_fairly(self, before: BuoyLog) -> Bool {
  @spares_sharp_blocks(before)
    and @discards_last(before)
    and @loses_nothing_if_it_fits(before)
    and @discards_no_more_than_needed(before)
}

// Rule 4: if a sharp block has lost a bit since `before`, then no calm one can be narrowed.
pub spec fn BuoyLog.spares_sharp_blocks(self, before: BuoyLog) -> Bool {
  (every block in @ring.kept {
    not block.base.is_sharp or @dropped(block) == before.dropped(block)
  }) or (every block in @ring.kept { block.base.is_sharp or not @can_narrow(block) })
}

// Rule 5: if a block has been discarded since `before`, then none can be narrowed.
pub spec fn BuoyLog.discards_last(self, before: BuoyLog) -> Bool {
  @ring.lost == before.ring.lost or every block in @ring.kept { not @can_narrow(block) }
}

// A log that narrowed and discarded all that it could would keep those two rules, but not these.
pub spec fn BuoyLog.loses_nothing_if_it_fits(self, before: BuoyLog) -> Bool {
  added = @ring.kept.last() else return false
  Block { ..added.base, dropped: 0 }.rows() > before.ring.free_rows()
    or (@ring.lost == before.ring.lost
      and every block in @ring.kept { @dropped(block) == before.dropped(block) })
}

pub spec fn BuoyLog.discards_no_more_than_needed(self, before: BuoyLog) -> Bool {
  @ring.lost == before.ring.lost
    or (@ring.lost.last() is some(last) and last.base.rows() > @ring.free_rows())
}

// Rules 4 and 5 for an append of any length, among the blocks that were there `before`. And nothing
// was discarded that any amount of narrowing could have saved.
pub spec fn BuoyLog.has_spared_earlier_blocks(self, before: BuoyLog) -> Bool {
  is_sharp_intact = every block in @ring.kept {
    not (before.ring.kept.has(block) and block.base.is_sharp)
      or @dropped(block) == before.dropped(block)
  }

  (is_sharp_intact or @has_faded(before, false))
    and (@ring.lost == before.ring.lost
      or (@has_faded(before, false) and @has_faded(before, true) and @ring.has_no_room_for_lost()))
}

// No block of this kind that was there `before` can be narrowed any more.
spec fn BuoyLog.has_faded(self, before: BuoyLog, is_sharp: Bool) -> Bool {
  every block in @ring.kept {
    not (before.ring.kept.has(block) and block.base.is_sharp == is_sharp and @can_narrow(block))
  }
}

// What a caller sees when a block fits: it takes only its own bytes, every earlier reading is told
// as it was, and the new ones are told exactly.
pub spec fn BuoyLog.is_exact_if_it_fits(self, before: BuoyLog, readings: [i32]) -> Bool {
  exact_bytes(readings) > before.free_space()
    or (@free_space() == before.free_space() - exact_bytes(readings)
      and every id in 0..@channels.size { adds_exact_readings(before.told(id), @told(id)) })
}

pub spec fn exact_bytes(readings: [i32]) -> Int { block_bytes(readings, 0) }

// A header, and the bits that the readings' range needs for each reading, less those that were
// dropped. The readings are counted in eights.
pub spec fn block_bytes(readings: [i32], dropped: Int) -> Int {
  opaque

  range = Int(readings.max() else 0) - (readings.min() else 0)
  32 + 32 * (readings.size.ceil_div(8) * max(range.bit_width() - dropped, 0)).ceil_div(32)
}

spec fn adds_exact_readings(before: [Reading], after: [Reading]) -> Bool {
  before.is_prefix_of(after) and every i in before.size..after.size { after[i].error == 0 }
}

// Rule 6: the period counts the samples as far as an Int can, has them all, and starts and ends at
// one of them.
pub spec fn Period.spans(self, samples: [Sample]) -> Bool {
  @count == min(samples.size, Int.max_value())
    and (any i in 0..samples.size { samples[i].time == @first })
    and (any i in 0..samples.size { samples[i].time == @last })
    and every sample in samples { @first <= sample.time <= @last }
}

// What the proofs remember of these readings, if they're the next block to be stored.
spec fn BuoyLog.next_original(self, base: Block, readings: [i32]) -> Original {
  max_error = @channels.get(base.sensor)?.settings.max_error else 0
  Original { base, max_error, readings, position: @ring.next_position() }
}

// How many bits a block has lost, or 0 if it hasn't been added yet.
spec fn BuoyLog.dropped(self, block: Original) -> Int {
  if @ring.kept.has(block) { block.base.dropped - @ring.detail_of(block) } else { 0 }
}

spec fn BuoyLog.bytes_of(self, block: Original) -> Int {
  block_bytes(block.readings, @dropped(block))
}

// Whether a block could become smaller within its sensor's minimum precision.
spec fn BuoyLog.can_narrow(self, block: Original) -> Bool {
  @ring.header_of(block).can_narrow(block.max_error)
}

// Whether these readings have a sharp change, if they're the sensor's next.
spec fn Channel.finds_sharp(self, readings: [i32]) -> Bool {
  any i in 0..readings.size {
    change_at(readings, if @has_readings { @latest_value } else { readings[0] }, i)
      > @settings.max_calm_change
  }
}

spec fn timed(start: Int, interval: Int, readings: [i32]) -> [Sample] {
  opaque

  claim result.size == readings.size
  claim every i in 0..readings.size {
    result[i] == Sample { time: start + i * interval, value: readings[i] }
  }

  range_list(0, readings.size)
    .map(i => Sample { time: start + i * interval, value: readings.get(i) else 0 })
}

spec fn samples_in(blocks: [Original], interval: Int) -> [Sample] {
  last = blocks.last() else return []
  samples_in(blocks[..blocks.size - 1], interval) + timed(last.base.start, interval, last.readings)
}

spec fn BuoyLog.told_of(self, blocks: [Original], interval: Int) -> [Reading] {
  last = blocks.last() else return []
  @told_of(blocks[..blocks.size - 1], interval)
    + estimates(@ring.header_of(last), interval, last.readings)
}

// How many readings are in a sensor's first few surviving blocks.
spec fn BuoyLog.count_in(self, sensor: Int, block_count: Int) -> Int {
  channel = @channels.get(sensor) else return 0
  blocks = blocks_of(@ring.kept, sensor)
  @told_of(blocks[..max(min(block_count, blocks.size), 0)], channel.settings.interval).size
}

spec fn estimates(block: Block, interval: Int, readings: [i32]) -> [Reading] {
  opaque

  claim result.size == readings.size
  claim every i in 0..readings.size {
    result[i] == reading_of(block, block.start + i * interval, readings[i])
  }

  timed(block.start, interval, readings).map(sample => reading_of(block, sample.time, sample.value))
}

spec fn reading_of(block: Block, time: Int, value: i32) -> Reading {
  estimate = block.estimate_of(value)
  Reading {
    time: if Int.min_value() <= time <= Int.max_value() { time } else { 0 },
    value: estimate.value,
    error: estimate.error,
    low: estimate.low,
    high: estimate.high,
    in_sharp_block: block.is_sharp,
  }
}

spec fn samples_of(channels: [Channel], blocks: [Original], sensor: Int) -> [Sample] {
  if not (0 <= sensor < channels.size) { return [] }
  samples_in(blocks_of(blocks, sensor), channels[sensor].settings.interval)
}

spec fn history_of(channels: [Channel], ring: Ring, sensor: Int) -> [Sample] {
  samples_of(channels, ring.lost, sensor) + samples_of(channels, ring.kept, sensor)
}

spec fn has_same_sensors(before: [Channel], after: [Channel]) -> Bool {
  after.size == before.size
    and every id in 0..after.size { after[id].settings == before[id].settings }
}

// All that has happened since `before` is that blocks were discarded or narrowed.
spec fn BuoyLog.has_same_history(self, before: BuoyLog) -> Bool {
  @ring.size() == before.ring.size()
    and @channels.size == before.channels.size
    and every id in 0..@channels.size {
      @channels[id] == Channel { ..before.channels[id], discarded: @channels[id].discarded }
        and @appended(id) == before.appended(id)
    }
}

// The channels agree with the ring's blocks, both kept and lost.
spec fn accounts_for(channels: [Channel], ring: Ring) -> Bool {
  opaque

  channels.size <= 1 << 32
    and (every block in ring.kept { is_known(channels, block) })
    and (every id in 0..channels.size { is_right(channels, ring, id) })
}

// The block has a sensor and that sensor's limit, and its times fit in an Int.
spec fn is_known(channels: [Channel], block: Original) -> Bool {
  if block.base.sensor >= channels.size { return false }
  settings = channels[block.base.sensor].settings
  block.max_error == settings.max_error
    and times_fit(block.base.start, block.base.count, settings.interval)
}

spec fn times_fit(start: Int, count: Int, interval: Int) -> Bool {
  duration = (count - 1) * interval
  duration <= Int.max_value() and start + duration <= Int.max_value()
}

spec fn is_right(channels: [Channel], ring: Ring, id: Int) -> Bool {
  require 0 <= id < channels.size

  channel = channels[id]
  ring.is_latest(id, if channel.has_readings { channel.latest_block } else { none })
    and channel.has_seen(history_of(channels, ring, id))
    and channel.discarded.has_ends_of(samples_of(channels, ring.lost, id))
}

spec fn Channel.has_seen(self, samples: [Sample]) -> Bool {
  (@has_gone_back or is_in_order(samples))
    and @has_readings == (samples.size > 0)
    and (samples.size == 0
      or samples[samples.size - 1] == Sample { time: @latest_time, value: @latest_value })
}

spec fn Period.has_ends_of(self, samples: [Sample]) -> Bool {
  opaque

  @count == min(samples.size, Int.max_value()) and (@count == 0 or @spans(samples))
}

pub spec fn is_in_order(samples: [Sample]) -> Bool {
  opaque

  every j in 0..samples.size {
    every i in 0..j { samples[i].time < samples[j].time }
  }
}
