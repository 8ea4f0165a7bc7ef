// Lemmas for buoylog.stet.

part of buoylog

proof fn timed_joins(start: Int, interval: Int, readings: [i32], at: Int, end: Int) {
  require 0 <= at <= end <= readings.size
  claim timed(start, interval, readings[..end])
    == timed(start, interval, readings[..at])
      + timed(start + at * interval, interval, readings[at..end])
}

proof fn samples_join(a: [Original], b: [Original], interval: Int) {
  claim samples_in(a + b, interval) == samples_in(a, interval) + samples_in(b, interval)

  if b.size > 0 { samples_join(a, b[..b.size - 1], interval) }
}

// What a block adds to a sensor's samples, at either end of a list.
proof fn samples_grow(channels: [Channel], blocks: [Original], block: Original, id: Int) {
  require 0 <= id < channels.size

  spec interval = channels[id].settings.interval
  spec more = if block.base.sensor == id {
    timed(block.base.start, interval, block.readings)
  } else {
    []
  }

  claim samples_of(channels, blocks + [block], id) == samples_of(channels, blocks, id) + more
  claim samples_of(channels, [block] + blocks, id) == more + samples_of(channels, blocks, id)

  samples_join(blocks_of([block], id), blocks_of(blocks, id), interval)
}

proof fn order_is_kept(samples: [Sample], start: Int, interval: Int, readings: [i32]) {
  require is_in_order(samples),
    interval >= 1,
    samples.size == 0 or samples[samples.size - 1].time < start
  claim is_in_order(samples + timed(start, interval, readings))
}

// `period` is `was`, widened to hold a block's readings.
proof fn period_widens(
  was: Period,
  period: Period,
  samples: [Sample],
  block: Original,
  interval: Int,
) {
  require was.has_ends_of(samples), period.is_widened(was, block.base, interval)
  require interval >= 1, block.readings.size == block.base.count

  spec more = timed(block.base.start, interval, block.readings)
  claim period.has_ends_of(samples + more)
}

proof fn channel_is_right(channels: [Channel], ring: Ring, id: Int) {
  require accounts_for(channels, ring), 0 <= id < channels.size

  spec lost = samples_of(channels, ring.lost, id)
  claim is_right(channels, ring, id) and id < 1 << 32
  claim lost.size == 0 or channels[id].discarded.spans(lost)
}

proof fn block_is_known(channels: [Channel], ring: Ring, block: Original) {
  require accounts_for(channels, ring), ring.is_valid(), ring.kept.has(block)
  claim is_known(channels, block) and block.is_sound()

  ring.blocks_are_sound()
}

proof fn loss_is_recorded(was: [Channel], before: Ring, channels: [Channel], ring: Ring) {
  require accounts_for(was, before), before.is_valid(), before.kept.size > 0

  spec block = before.kept[0]

  require ring.kept == before.kept[1..], ring.lost == before.lost + [block]
  require ring.first_position() > block.position >= before.first_position()
  require channels.size == was.size
  require every id in 0..channels.size {
    if id == block.base.sensor {
      channels[id].has_lost(was[id], block.base)
    } else {
      channels[id] == was[id]
    }
  }

  claim accounts_for(channels, ring)
  claim every id in 0..channels.size {
    history_of(channels, ring, id) == history_of(was, before, id)
  }

  block_is_known(was, before, block)
  prove before.kept == [block] + ring.kept

  prove every id in 0..channels.size {
    history_of(channels, ring, id) == history_of(was, before, id) and is_right(channels, ring, id)
  } by {
    channel_is_right(was, before, id)
    samples_grow(was, before.lost, block, id)
    samples_grow(was, ring.kept, block, id)
    if id == block.base.sensor {
      lost = samples_of(was, before.lost, id)
      period_widens(
        was[id].discarded,
        channels[id].discarded,
        lost,
        block,
        was[id].settings.interval,
      )
    }

    prove history_of(channels, ring, id) == history_of(was, before, id)
  }
}

// What `record_discard` does.
spec fn Channel.has_lost(self, before: Channel, block: Block) -> Bool {
  self == Channel { ..before, discarded: @discarded }
    and @discarded.is_widened(before.discarded, block, @settings.interval)
}

spec fn Period.is_widened(self, before: Period, block: Block, interval: Int) -> Bool {
  end = block.start + (block.count - 1) * interval
  @first == (if before.count == 0 { block.start } else { min(before.first, block.start) })
    and @last == (if before.count == 0 { end } else { max(before.last, end) })
    and @count == min(before.count + block.count, Int.max_value())
}

// What `record_latest` does.
spec fn Channel.has_added(self, before: Channel, block: Original) -> Bool {
  @settings == before.settings
    and @discarded == before.discarded
    and @has_readings
    and @latest_block == block.position
    and @latest_value == block.readings.last()
    and @latest_time == block.base.start + (block.base.count - 1) * @settings.interval
    and @has_gone_back == (before.has_gone_back or before.goes_back(block.base.start))
}

proof fn block_is_recorded(
  was: [Channel],
  before: Ring,
  channels: [Channel],
  ring: Ring,
  block: Original,
) {
  require accounts_for(was, before), is_known(was, block), block.is_sound()
  require before.is_valid(), block.position == before.next_position()
  require ring.kept == before.kept + [block], ring.lost == before.lost
  require ring.first_position() == before.first_position(), channels.size == was.size
  require every id in 0..channels.size {
    if id == block.base.sensor {
      channels[id].has_added(was[id], block)
    } else {
      channels[id] == was[id]
    }
  }

  spec more = timed(block.base.start, was[block.base.sensor].settings.interval, block.readings)
  claim accounts_for(channels, ring)
  claim every id in 0..channels.size {
    history_of(channels, ring, id)
      == history_of(was, before, id) + if id == block.base.sensor { more } else { [] }
  }

  before.blocks_are_sound()

  prove every id in 0..channels.size {
    history_of(channels, ring, id)
      == history_of(was, before, id) + if id == block.base.sensor { more } else { [] }
  }

  prove every id in 0..channels.size { is_right(channels, ring, id) } by {
    if id == block.base.sensor and not channels[id].has_gone_back {
      order_is_kept(
        history_of(was, before, id),
        block.base.start,
        was[id].settings.interval,
        block.readings,
      )
    }
  }
}

proof fn BuoyLog.only_detail_can_be_narrowed(self) {
  require @channels.size > 0
  claim every block in @ring.kept { @ring.detail_of(block) > 0 or not @can_narrow(block) }

  @ring.blocks_are_sound()
}

proof fn BuoyLog.can_be_read(self, sensor: Int) {
  require 0 <= sensor < @channels.size

  spec channel = @channels[sensor]
  claim if channel.has_readings {
    @ring.is_latest(sensor, channel.latest_block)
  } else {
    @told(sensor).size == 0
  }

  @ring.blocks_are_sound()
}

proof fn BuoyLog.told_grows(self, blocks: [Original], count: Int, interval: Int) {
  require 0 <= count <= blocks.size
  claim @told_of(blocks[..count], interval).is_prefix_of(@told_of(blocks, interval))

  if count < blocks.size { @told_grows(blocks[..blocks.size - 1], count, interval) }
}

// The readings of a sensor's block `n` come right after those of the blocks before it.
proof fn BuoyLog.block_is_told(self, sensor: Int, n: Int) {
  spec blocks = blocks_of(@ring.kept, sensor)

  require 0 <= sensor < @channels.size, 0 <= n < blocks.size

  spec block = blocks[n]
  spec interval = @channels[sensor].settings.interval
  spec first = @told_of(blocks[..n], interval).size
  claim block.base.sensor == sensor
    and is_known(@channels, block)
    and block.readings.size == block.base.count
  claim first + block.base.count == @told_of(blocks[..n + 1], interval).size
  claim first + block.base.count <= @told(sensor).size
  claim every i in 0..block.readings.size {
    @told(sensor).get(first + i)
      == reading_of(@ring.header_of(block), block.base.start + i * interval, block.readings[i])
  }

  block_is_known(@channels, @ring, block)
  @told_grows(blocks, n + 1, interval)
}

proof fn BuoyLog.blocks_are_true(self, sensor: Int, blocks: [Original]) {
  require 0 <= sensor < @channels.size
  require every block in blocks { @ring.kept.has(block) and block.base.sensor == sensor }

  spec settings = @channels[sensor].settings
  spec told = @told_of(blocks, settings.interval)
  spec samples = samples_in(blocks, settings.interval)
  claim told.size == samples.size
    and every i in 0..told.size { told[i].is_true_to(samples[i], settings.max_error) }

  if blocks.last() is some(last) {
    @blocks_are_true(sensor, blocks[..blocks.size - 1])
    block_is_known(@channels, @ring, last)
    header = @ring.header_of(last)
    more = timed(last.base.start, settings.interval, last.readings)
    prove every i in 0..more.size {
      estimates(header, settings.interval, last.readings)[i].is_true_to(more[i], settings.max_error)
    } by {
      estimate_is_true(header, last.readings[i], settings.max_error)
      prove 0 <= i * settings.interval <= (last.base.count - 1) * settings.interval
    }
  }
}

proof fn BuoyLog.tells_the_same(self, before: BuoyLog, blocks: [Original], interval: Int) {
  require every block in blocks { @ring.detail_of(block) == before.ring.detail_of(block) }
  claim @told_of(blocks, interval) == before.told_of(blocks, interval)

  if blocks.size > 0 { @tells_the_same(before, blocks[..blocks.size - 1], interval) }
}

// A block has been added with all of its bits, and no other has changed.
proof fn BuoyLog.tells_more(self, before: BuoyLog, added: Original) {
  require has_same_sensors(before.channels, @channels), @ring.kept == before.ring.kept + [added]
  require every block in before.ring.kept { @ring.detail_of(block) == before.ring.detail_of(block) }
  require added.is_sound(), @ring.detail_of(added) == added.base.dropped
  claim every id in 0..@channels.size { adds_exact_readings(before.told(id), @told(id)) }

  header = @ring.header_of(added)
  prove every i in 0..added.readings.size { header.estimate_of(added.readings[i]).error == 0 } by {
    estimate_is_true(header, added.readings[i], 0)
  }

  prove every id in 0..@channels.size { adds_exact_readings(before.told(id), @told(id)) } by {
    @tells_the_same(before, blocks_of(before.ring.kept, id), @channels[id].settings.interval)
  }
}

// An append that has got from `first` to `before` adds one more block.
proof fn BuoyLog.goes_on_sparing(self, first: BuoyLog, before: BuoyLog) {
  require first.channels.size > 0, before.channels.size > 0, @channels.size > 0
  require before.has_spared_earlier_blocks(first), before.ring.follows(first.ring)
  require @spares_sharp_blocks(before), @discards_last(before), @ring.follows(before.ring)
  require @ring.lost == before.ring.lost or @ring.has_no_room_for_lost()
  claim @has_spared_earlier_blocks(first) and @ring.follows(first.ring)

  first.ring.blocks_are_sound()
  prove every block in @ring.kept {
    not first.ring.kept.has(block)
      or (before.ring.kept.has(block) and (before.can_narrow(block) or not @can_narrow(block)))
  } by {
    if first.ring.kept.has(block) {
      block.stays_smallest(before.ring.detail_of(block), @ring.detail_of(block))
    }
  }
}

// A header counts the same bytes as README.md.
proof fn rows_are_bytes(block: Original, dropped: Int) {
  require block.is_sound(), 0 <= dropped <= 32
  claim Block { ..block.base, dropped }.rows() * row_bytes == block_bytes(block.readings, dropped)
}

proof fn BuoyLog.block_lacks_no_bit(self, block: Original, fewer: Int) {
  require @channels.size > 0, @ring.kept.has(block), 0 <= fewer < @dropped(block)
  claim block_bytes(block.readings, fewer) > @bytes_of(block)

  @ring.block_is_filled(block)
  rows_are_bytes(block, fewer)
  @ring.header_of(block).needs_more_rows(fewer)
}

proof fn BuoyLog.bytes_add_up(self, blocks: [Original]) {
  require @channels.size > 0, every block in blocks { @ring.kept.has(block) }
  claim blocks.sum(block => @bytes_of(block)) == @ring.rows_of(blocks) * row_bytes

  if blocks.last() is some(last) {
    @bytes_add_up(blocks[..blocks.size - 1])
    @ring.block_is_filled(last)
    rows_are_bytes(last, @dropped(last))
  }
}
