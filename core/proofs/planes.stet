// Lemmas for planes.stet.

part of planes

// Codes can be moved, and nothing outside their own bytes can change them.
pub proof fn codes_move(
  before: [u8],
  from: Int,
  after: [u8],
  to: Int,
  readings: [i32],
  lowest: i32,
  shift: Int,
  width: Bits,
) {
  require holds(before, from, readings, lowest, shift, width)
  require moved(before, from, after, to, (readings.size + 7) / 8 * width)
  claim holds(after, to, readings, lowest, shift, width)

  low_planes_move(before, from, after, to, groups_for(readings.size), width, width)
}

// The plane that starts at bit `start` of the codes has their next bits.
proof fn codes_have_plane(bytes: [u8], at: Int, groups: Groups, width: Bits, start: Bits) {
  require start < width, start == 0 or (width - start) % 8 == 0
  claim every i in 0..group_size * groups {
    every b in start..start + lowest_plane(width - start) {
      code_bit(bytes, at, groups, width, i, b)
        == plane_bit(bytes, at + start * groups, groups, lowest_plane(width - start), i, b - start)
    }
  }
}

// The codes' bits below `end` depend only on the bytes of their own planes.
proof fn low_planes_move(
  before: [u8],
  from: Int,
  after: [u8],
  to: Int,
  groups: Groups,
  width: Bits,
  end: Bits,
) {
  require end == 0 or (end <= width and (width - end) % 8 == 0)
  require moved(before, from, after, to, groups * end)
  claim every i in 0..group_size * groups {
    every b in 0..end {
      code_bit(after, to, groups, width, i, b) == code_bit(before, from, groups, width, i, b)
    }
  } by {
    stop = b + 1 + (width - b - 1) % 8
    start = max(stop - 8, 0)
    plane_moves(before, from + start * groups, after, to + start * groups, groups, stop - start)
  }
}

// A plane's codes depend only on its own bytes.
proof fn plane_moves(before: [u8], from: Int, after: [u8], to: Int, groups: Groups, width: Int) {
  require 0 <= width <= 8, moved(before, from, after, to, groups * width)
  claim every i in 0..group_size * groups {
    every b in 0..width {
      plane_bit(after, to, groups, width, i, b) == plane_bit(before, from, groups, width, i, b)
    }
  }
}

proof fn bit_is_in_plane(groups: Groups, width: Int, step: Int, lane: Int, b: Int) {
  require 0 <= step < group_size, 0 <= lane < groups, 0 <= b < width <= 8
  claim 0 <= (step * width + b) / 8 < width
  claim 0 <= (step * width + b) / 8 * groups + lane < groups * width
}
