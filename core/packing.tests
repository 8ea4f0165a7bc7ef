import random

const untouched = u32(0xdead_beef)

// The counts at the edges of a group, a row and a block.
const counts = [1, 7, 8, 9, 100, 255, 256]

fn empty_ring() -> List<Row> { List.filled(40, [untouched; lanes]) }

// A ring that holds the codes from row `at` on. It follows the layout one bit at a time.
fn plain_ring(codes: [u32], width: Int, at: Int) -> List<Row> {
  var rows = empty_ring()
  for i in 0..((codes.size + 7) / 8 * width + 31) / 32 { rows[(at + i) % rows.size] = [0; lanes] }
  for i, code in codes {
    for bit in 0..width {
      position = i / 8 * width + bit
      rows[(at + position / 32) % rows.size][i % 8] |= ((code >> bit) & 1) << (position % 32)
    }
  }

  rows
}

fn random_codes(count: Size, width: Bits) -> List<u32> {
  var rng = random.new(u64(count * 33 + width))
  List.filled_by(count, _ => u32(rng.below(1 << width)))
}

test "the layout, worked by hand" {
  var rows = empty_ring()
  pack([10, 11, 12, 13, 14, 15, 16, 17, 16], 10, 1, 2, edit rows, 0)
  expect rows[0] == [0b11_00, 0, 1, 1, 2, 2, 3, 3]
  expect rows[1] == [untouched; lanes]
}

test "pack and unpack follow the layout at every width, and around the ring's end" {
  for width in 0..=32 {
    for count in counts {
      codes = random_codes(count, width)
      expected = plain_ring(codes, width, 37)

      // Each reading has the code as its top bits, with ones below it.
      dropped = 32 - width
      readings = codes.map(code => i32(-(1 << 31) + ((Int(code) + 1) << dropped) - 1))
      var rows = empty_ring()
      pack(readings, i32.min_value(), dropped, width, edit rows, 37)
      expect rows == expected

      var unpacked = [untouched; max_codes]
      unpack(expected, 37, count, width, edit unpacked)
      expect unpacked[..count] == codes
    }
  }
}

test "repacking in place or overlapping halves each code, and writes no other row" {
  distance = each(0, 1, 5)
  for width in 1..=32 {
    for count in counts {
      codes = random_codes(count, width)
      from = 38
      to = from - distance
      var rows = plain_ring(codes, width, from)

      narrower = plain_ring(codes.map(code => code / 2), width - 1, to)
      var expected = copy rows
      for i in to..to + packed_rows(count, width - 1) { expected[i % 40] = narrower[i % 40] }

      repack(edit rows, from, to, count, width)
      expect rows == expected
    }
  }
}
