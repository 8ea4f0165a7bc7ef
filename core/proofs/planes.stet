// Lemmas for planes.stet.

part of planes

// Codes can be moved, and nothing outside their own bytes can change them.
pub proof fn codes_move(
  before: [u8],
  from: Int,
  after: [u8],
  to: Int,
  readings: [i32],
  lowest: i32,
  shift: Int,
  width: Bits,
) {
  require holds(before, from, readings, lowest, shift, width)
  require moved(before, from, after, to, (readings.size + 7) / 8 * width)
  claim holds(after, to, readings, lowest, shift, width)

  unfold holds(before, from, readings, lowest, shift, width)
  low_planes_move(before, from, after, to, groups_for(readings.size), width, width)
}

// The plane that starts at bit `start` of the codes has their next bits.
proof fn codes_have_plane(bytes: [u8], at: Int, groups: Groups, width: Bits, start: Bits) {
  require start < width, start == 0 or (width - start) % 8 == 0
  claim every i in 0..group_size * groups {
    every b in start..start + lowest_plane(width - start) {
      code_bit(bytes, at, groups, width, i, b)
        == plane_bit(bytes, at + start * groups, groups, lowest_plane(width - start), i, b - start)
    }
  }
}

// The codes' bits below `end` depend only on the bytes of their own planes.
proof fn low_planes_move(
  before: [u8],
  from: Int,
  after: [u8],
  to: Int,
  groups: Groups,
  width: Bits,
  end: Bits,
) {
  require end == 0 or (end <= width and (width - end) % 8 == 0)
  require moved(before, from, after, to, groups * end)
  claim every i in 0..group_size * groups {
    every b in 0..end {
      code_bit(after, to, groups, width, i, b) == code_bit(before, from, groups, width, i, b)
    }
  } by {
    stop = b + 1 + (width - b - 1) % 8
    start = max(stop - 8, 0)
    prove stop <= end
    prove groups * stop <= groups * end
    plane_moves(before, from + start * groups, after, to + start * groups, groups, stop - start)
  }
}

// To halve the codes, it's enough to halve their lowest plane and move the others.
proof fn codes_are_halved(
  before: [u8],
  from: Int,
  after: [u8],
  to: Int,
  groups: Groups,
  width: Bits,
) {
  spec lowest = (width - 1) % 8 + 1

  require width >= 1
  require moved(
    before,
    from + groups * lowest,
    after,
    to + groups * (lowest - 1),
    groups * (width - lowest),
  )
  require every i in 0..group_size * groups {
    every b in 0..lowest - 1 {
      plane_bit(after, to, groups, lowest - 1, i, b)
        == plane_bit(before, from, groups, lowest, i, b + 1)
    }
  }

  claim every i in 0..group_size * groups {
    every b in 0..width - 1 {
      code_bit(after, to, groups, width - 1, i, b)
        == code_bit(before, from, groups, width, i, b + 1)
    }
  } by {
    if b + 1 >= lowest {
      start = b - 6 + (width - b - 2) % 8
      prove lowest <= start <= width - 8
      prove groups * lowest <= groups * start <= groups * (width - 8)
      plane_moves(before, from + start * groups, after, to + (start - 1) * groups, groups, 8)
    } else {
      prove b + 2 + (width - b - 2) % 8 == lowest
    }
  }
}

// A plane's codes depend only on its own bytes.
proof fn plane_moves(before: [u8], from: Int, after: [u8], to: Int, groups: Groups, width: Int) {
  require 0 <= width <= 8, moved(before, from, after, to, groups * width)
  claim every i in 0..group_size * groups {
    every b in 0..width {
      plane_bit(after, to, groups, width, i, b) == plane_bit(before, from, groups, width, i, b)
    }
  } by {
    bit_is_in_plane(groups, width, i / groups, i % groups, b)
  }
}

proof fn bit_is_in_plane(groups: Groups, width: Int, step: Int, lane: Int, b: Int) {
  require 0 <= step < group_size, 0 <= lane < groups, 0 <= b < width <= 8
  claim 0 <= (step * width + b) / 8 < width
  claim 0 <= (step * width + b) / 8 * groups + lane < groups * width
}

proof fn bits_shifted_up(row: u8, code: u8, bit: Int) {
  require 0 <= bit < 8
  claim every b in 0..8 {
    has_bit32(row | (code <<% bit), b) == (has_bit32(row, b) or has_bit32(code, b - bit))
  }
}

proof fn bits_shifted_down(row: u8, code: u8, bit: Int) {
  require 0 <= bit < 8
  claim every b in 0..8 {
    has_bit32(row | (code >> bit), b) == (has_bit32(row, b) or has_bit32(code, b + bit))
  }
}

proof fn bits_masked(code: u8, width: PlaneWidth) {
  claim every b in 0..32 {
    has_bit32(code & u8((1 << width) - 1), b) == (b < width and has_bit32(code, b))
  }
}

proof fn bits_cut(code: u32, low_bit: Shift) {
  claim every b in 0..8 {
    has_bit32(u8.wrap(code >> low_bit), b) == has_bit32(code, low_bit + b)
  }
}

proof fn bits_joined(code: u32, piece: u8, shift: Shift) {
  claim every b in 0..32 {
    has_bit32(code | (u32(piece) <<% shift), b)
      == (has_bit32(code, b) or (b < shift + 8 and has_bit32(piece, b - shift)))
  }
}

// Adding a plane to an unpacker adds its bits to each code.
proof fn code_grows(before: Unpacker, after: Unpacker, i: Int) {
  require 0 <= i < max_codes, after.count == before.count + 1
  require every p in 0..before.count {
    after.planes[p][i] == before.planes[p][i] and after.shifts[p] == before.shifts[p]
  }

  claim after.code(i)
    == before.code(i) | (u32(after.planes[before.count][i]) <<% after.shifts[before.count])

  prove every count in 0..=before.count { after.code_from(count, i) == before.code_from(count, i) }
}
