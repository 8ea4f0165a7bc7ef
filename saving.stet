// Saves a log as bytes. core/format.stet describes them.

part of buoylog

pub type Label = format.Label
pub type BadCopy = format.BadCopy

// The bytes at the start of a copy that `read_label` needs.
pub const label_size = format.label_bytes

// Hands a copy of the log to `write`, in order and without allocating. Each piece has 4,096 bytes,
// apart from the last. It stops if `write` fails. `number` is yours to choose, and goes in the
// label.
pub fn BuoyLog.save<E>(self, number: Int, write: fn([u8]) fails E) fails E {
  var output = Output.new()
  label = Label { number, space: @space(), free_space: @free_space(), sensor_count: @channels.size }
  version = format.version_for(@channels.any(channel => channel.has_gone_back))
  output.put(label.encode(version), write)
  for channel in @channels {
    output.put(@record_of(channel).encode()[..format.saved_sensor_bytes(version)], write)
  }

  if @channels.size > 0 { @save_blocks(edit output, write) }
  output.finish(write)
}

fn BuoyLog.record_of(self, channel: Channel) -> SensorRecord {
  Channel { settings, discarded, latest_value, has_gone_back, .. } = channel
  needs_time = has_gone_back and @ring.has_discarded(channel.latest_block)
  latest_time = if needs_time { channel.latest_time } else { none }
  SensorRecord { settings, discarded, latest_value, has_gone_back, latest_time }
}

const padding = [u8(0); row_bytes]

fn BuoyLog.save_blocks<E>(self, edit output: Output, write: fn([u8]) fails E) fails E {
  proved require @channels.size > 0

  var walk = @ring.walk()
  spec var passed = 0
  while @ring.next_packed(edit walk, proof_only(passed)) is some(block) {
    spec left = @ring.kept.size - passed

    decreases left

    channel = @channels[block.header.sensor]
    record = BlockRecord {
      header: block.header,
      detail_width: block.detail_width,
      progress: block.progress,
      latest_value: if block.position == channel.latest_block {
        channel.latest_value
      } else {
        none
      },
    }

    output.put(record.encode(), write)
    output.put(block.detail, write)
    output.put(block.base, write)
    output.put(padding[..record.code_bytes() - block.detail.size - block.base.size], write)
    spec passed += 1
  }
}

// Reads the label from the first `label_size` bytes of a copy. The rest of the copy may still be
// damaged, which `check_copy` or opening it would show.
pub fn read_label(start: [u8]) -> Label fails BadCopy {
  claim never panics

  Label.decode(start)
}
