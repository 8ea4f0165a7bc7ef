const label = Label { number: 7, space: 4096, free_space: 32, sensor_count: 1 }

test "a label comes back as it was, whatever follows it" (any_label: Label, rest: List<u8>) {
  version = each(u32(1), 2)
  bytes = concat([any_label.encode(version), rest])
  expect Label.decode(bytes) == any_label and label_and_version(bytes) == (any_label, version)
}

test "a label that's cut short is damaged" {
  expect Label.decode(label.encode(1)[..each(0..label_bytes)]) fails :damaged
}

test "a changed byte is never taken for a later format" (change: u8) {
  if change == 0 { return }
  version = each(u32(1), 2)
  for at in 0..label_bytes {
    var bytes = label.encode(version)
    bytes[at] ^= change
    if at < 8 {
      expect Label.decode(bytes) fails :not_a_log
    } else {
      expect Label.decode(bytes) fails :damaged
    }
  }
}

// A label that has one byte changed, and its check mended.
fn forged(at: Size, byte: u8) -> [u8; label_bytes] {
  var bytes = label.encode(1)
  bytes[at] = byte
  bytes.store_le32(label_check_at, crc.crc32(0, bytes[..label_check_at]))
  bytes
}

test "a later format is named, and one that never existed is damaged" {
  expect Label.decode(forged(8, 3)) fails :later_format(3)
  expect Label.decode(forged(8, 0)) fails :damaged
}

test "a size that no log has is damaged" {
  expect Label.decode(forged(each(27, 35, 43), each(2, 255))) fails :damaged
}
