import random

const untouched = u8(0xa5)

// The counts at the edges of a group, a vector and a block.
const counts = [1, 7, 8, 9, 100, 248, 255, 256]

// Where the codes start.
const at = 600

// Memory that holds the codes from `start` on, and has `size` bytes. It follows the layout one bit
// at a time.
fn plain_bytes(codes: [u32], width: Int, start: Int, size: Size) -> List<u8> {
  groups = codes.size.ceil_div(8)
  var bytes = List.filled(size, untouched), plane_start = start, low_bit = 0
  bytes[start..start + groups * width].fill(0)
  while low_bit < width {
    plane_width = if low_bit == 0 and width % 8 != 0 { width % 8 } else { 8 }
    for i, code in codes {
      for bit in 0..plane_width {
        position = i / groups * plane_width + bit
        value = u8((code >> (low_bit + bit)) & 1) << (position % 8)
        bytes[plane_start + position / 8 * groups + i % groups] |= value
      }
    }

    plane_start += plane_width * groups
    low_bit += plane_width
  }

  bytes
}

fn random_codes(count: Size, width: Bits) -> List<u32> {
  var rng = random.new(u64(count * 33 + width))
  List.filled_by(count, _ => u32(rng.below(1 << width)))
}

fn Unpacker.codes(self, count: Count) -> List<u32> {
  var codes = [u32(0); max_codes]
  @each_code(count, (i, code) => { codes[i] = code })
  copy codes[..count]
}

test "the layout, worked by hand" {
  // Two groups make two lanes. The first has the codes 0, 1, 2, 3 and 3, and the second 0, 1, 2, 3.
  var bytes = List.filled(5, untouched)
  pack([10, 11, 12, 13, 14, 15, 16, 17, 16], 10, 1, 2, edit bytes, 0)
  expect bytes == [0b11_10_01_00, 0b11_10_01_00, 0b11, 0, untouched]
}

test "pack and unpack follow the layout at every width, and at the memory's end" {
  room_after = each(0, 300)
  for width in 0..=32 {
    for count in counts {
      codes = random_codes(count, width)
      size = at + groups_for(count) * width + room_after
      expected = plain_bytes(codes, width, at, size)

      // Each reading has the code as its top bits, with ones below it.
      shift = 32 - width
      readings = codes.map(code => i32(-(1 << 31) + ((Int(code) + 1) << shift) - 1))
      var bytes = List.filled(size, untouched)
      pack(readings, i32.min_value(), shift, width, edit bytes, at)
      expect bytes == expected

      var unpacker = Unpacker.new()
      unpacker.add(expected, at, groups_for(count), width)
      expect unpacker.codes(count) == codes
    }
  }
}

test "codes can be stored in two parts, split at any bit" {
  codes = random_codes(100, 32)
  readings = codes.map(code => i32.wrap(code))
  var bytes = List.filled(2 * at, untouched), unpacker = Unpacker.new()
  for split in 0..=32 {
    pack(readings, 0, 0, split, edit bytes, 0)
    pack(readings, 0, split, 32 - split, edit bytes, at)
    unpacker.clear()
    unpacker.add(bytes, 0, groups_for(100), split)
    unpacker.add(bytes, at, groups_for(100), 32 - split)
    expect unpacker.codes(100) == codes
  }
}

test "pack leaves out the bits above its width" {
  var bytes = List.filled(3, untouched)
  pack([0b1111_000, 0b1111_000], 0, 0, 3, edit bytes, 0)
  expect bytes == [0, 0, 0]
}

test "repacking in place or overlapping halves each code, and changes no other byte" {
  distance = each(0, 1, 170)
  room_after = each(0, 300)
  for width in 1..=32 {
    for count in counts {
      codes = random_codes(count, width)
      groups = groups_for(count)
      to = at + groups + distance
      end = to + groups * (width - 1)
      var bytes = plain_bytes(codes, width, at, end + room_after)

      narrower = plain_bytes(codes.map(code => code / 2), width - 1, to, end)
      var expected = copy bytes
      expected[to..end].copy_from(narrower[to..])

      repack(edit bytes, at, to, groups, width)
      expect bytes == expected
    }
  }
}

test "dropping any number of bits leaves the rest of each code, ending where it did" {
  room_after = each(0, 300)
  width = each(1, 12, 32)
  for dropped in 0..=width {
    for count in counts {
      codes = random_codes(count, width)
      size = at + groups_for(count) * width + room_after
      to = at + groups_for(count) * dropped
      expected =
        plain_bytes(codes.map(code => u32(Int(code) >> dropped)), width - dropped, to, size)

      var bytes = plain_bytes(codes, width, at, size)
      drop_bits(edit bytes, at, groups_for(count), width, dropped)
      expect bytes[..at] == expected[..at] and bytes[to..] == expected[to..]
    }
  }
}
