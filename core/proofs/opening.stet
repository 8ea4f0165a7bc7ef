// Lemmas for opening.stet.
//
// The log's claims rest on the readings that it has lost, and a copy has only their period. So the
// proofs make up readings that have that period, each in a block of its own.

part of buoylog

// What `Channel.from_record` returns.
spec fn Channel.has_only_losses(self) -> Bool {
  @has_possible_losses() and @has_readings == (@discarded.count > 0) and @latest_block == 0
}

// A proof's Int has no limit, and a block's start does.
type Time = Int where Int.min_value() <= it <= Int.max_value()

spec fn lone_reading(sensor: u32, start: Time, value: i32) -> Original {
  base = Block { sensor, start, count: 1, lowest: value, highest: value, is_sharp: false }
  Original { base, max_error: 0, readings: [value], position: 0 }
}

// One is at time `first`, and any others are one unit apart, up to time `last`.
spec fn made_up(sensor: u32, first: Time, last: Time, count: Int, value: i32) -> [Original] {
  claim every block in result { block.base.sensor == sensor }

  if count <= 0 { return [] }
  if count == 1 or last <= first { return [lone_reading(sensor, first, value)] }
  made_up(sensor, first, last - 1, count - 1, value) + [lone_reading(sensor, last, value)]
}

// For a sensor whose time has gone back. They finish at time `latest`, and those before that are at
// the period's ends.
spec fn made_up_in_any_order(
  sensor: u32,
  first: Time,
  last: Time,
  latest: Time,
  count: Int,
  value: i32,
) -> [Original] {
  claim every block in result { block.base.sensor == sensor }

  if count <= 0 { return [] }
  previous = if count == 2 and latest == last { first } else { last }
  made_up_in_any_order(sensor, first, last, previous, count - 1, value)
    + [lone_reading(sensor, latest, value)]
}

spec fn Channel.losses(self, sensor: u32) -> [Original] {
  Period { first, last, count } = @discarded
  if @has_gone_back {
    made_up_in_any_order(sensor, first, last, @latest_time, count, @latest_value)
  } else {
    made_up(sensor, first, last, count, @latest_value)
  }
}

// The losses of the first few sensors.
spec fn losses_of(channels: [Channel], count: Int) -> [Original] {
  if not (1 <= count <= min(channels.size, 1 << 32)) { return [] }
  losses_of(channels, count - 1) + channels[count - 1].losses(u32(count - 1))
}

proof fn made_up_has_the_period(
  sensor: u32,
  first: Time,
  last: Time,
  count: Int,
  value: i32,
  interval: Int,
) {
  require 1 <= count <= last - first + 1, interval >= 1
  decreases count

  spec samples = samples_in(made_up(sensor, first, last, count, value), interval)
  claim samples.size == count and is_in_order(samples) and samples[0].time == first
  claim samples[count - 1] == Sample { time: if count == 1 { first } else { last }, value }

  if count > 1 {
    made_up_has_the_period(sensor, first, last - 1, count - 1, value, interval)
  }
}

proof fn any_order_has_the_period(
  sensor: u32,
  first: Time,
  last: Time,
  latest: Time,
  count: Int,
  value: i32,
  interval: Int,
) {
  require count >= 1, first <= latest <= last, interval >= 1
  require count != 2 or latest == first or latest == last
  decreases count

  spec samples =
    samples_in(made_up_in_any_order(sensor, first, last, latest, count, value), interval)
  claim samples.size == count and samples[count - 1] == Sample { time: latest, value }
  claim every i in 0..count { first <= samples[i].time <= last }
  claim count == 1
    or (min(samples[0].time, samples[1].time) == first
      and max(samples[0].time, samples[1].time) == last)

  if count > 1 {
    previous = if count == 2 and latest == last { first } else { last }
    any_order_has_the_period(sensor, first, last, previous, count - 1, value, interval)
  }
}

proof fn losses_are_apart(channels: [Channel], count: Int, id: Int) {
  require 0 <= count <= channels.size <= 1 << 32, 0 <= id < channels.size
  claim blocks_of(losses_of(channels, count), id)
    == if id < count { channels[id].losses(u32(id)) } else { [] }

  if count > 0 {
    losses_are_apart(channels, count - 1, id)
    last = channels[count - 1].losses(u32(count - 1))
    prove blocks_of(last, id) == if id == count - 1 { last } else { [] }
  }
}

proof fn losses_are_accounted_for(channels: [Channel], ring: Ring) {
  require channels.size <= 1 << 32, every channel in channels { channel.has_only_losses() }
  require ring.lost == losses_of(channels, channels.size), ring.kept.size == 0
  require ring.first_position() == 1
  claim accounts_for(channels, ring)

  prove every id in 0..channels.size { is_right(channels, ring, id) } by {
    channel = channels[id]
    lost = channel.discarded
    losses_are_apart(channels, channels.size, id)
    if lost.count > 0 and channel.has_gone_back {
      any_order_has_the_period(
        u32(id),
        lost.first,
        lost.last,
        channel.latest_time,
        lost.count,
        channel.latest_value,
        channel.settings.interval,
      )
    } else if lost.count > 0 {
      made_up_has_the_period(
        u32(id),
        lost.first,
        lost.last,
        lost.count,
        channel.latest_value,
        channel.settings.interval,
      )
    }
  }
}
