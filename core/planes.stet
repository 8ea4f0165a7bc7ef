// Packs up to 256 codes into bytes, with vector instructions. Eight codes make a group, and each
// group takes exactly one byte for each bit of the width.
//
// The codes are cut into planes of eight bits, counting from the top, so only the lowest plane can
// be narrower. That one is stored first. A plane has a lane of bytes for each group, and a row for
// each bit of its width. Code i goes in lane i % groups. Within a lane the codes follow one
// another, lowest bit first, and one that doesn't fit goes on in the same lane of the next row. All
// the lanes thus shift by the same amounts, and a row of any block fits in one vector.

import cpu/simd512

pub const max_codes = 256
const group_size = 8
const lanes = max_codes / group_size

pub type Count = Int where 1 <= it <= max_codes
pub type Groups = Int where 1 <= it <= lanes
pub type Bits = Int where 0 <= it <= 32

type PlaneWidth = Int where 1 <= it <= 8
type Shift = Int where 0 <= it < 32
type Vector = [u8; lanes]

// A byte for each code, in order.
type Plane = [u8; max_codes]

// The same, with each lane's first code in the first vector, and so on.
type Steps = [Vector; group_size]

// A short row is still loaded and stored as a whole vector, so a plane's code may touch this many
// bytes. Near the end of the memory, it works on a copy.
const reach = max_codes + lanes

pub fn groups_for(count: Count) -> Groups { (count + group_size - 1) / group_size }

inline fn lowest_plane(width: Bits) -> PlaneWidth {
  require width >= 1

  (width - 1) % 8 + 1
}

// Stores `width` bits of `reading - lowest` for each reading, from bit `shift` up. It changes only
// the bytes that they take, from `at` on.
pub simd fn pack(
  readings: [i32],
  lowest: i32,
  shift: Bits,
  width: Bits,
  edit bytes: [u8],
  at: Size,
) {
  require 1 <= readings.size <= max_codes, shift + width <= 32

  simd512.enable()
  groups = groups_for(readings.size)
  var plane = [u8(0); max_codes], done: Bits = 0
  while done < width {
    // The subtraction wraps because two i32s can differ by as much as a u32 holds.
    low_bit = shift + done
    if readings.size == max_codes {
      for i in 0..max_codes {
        plane[i] = u8.wrap(u32.wrap(readings[i] -% lowest) >> low_bit)
      }
    } else {
      for i, reading in readings { plane[i] = u8.wrap(u32.wrap(reading -% lowest) >> low_bit) }
    }

    plane_width = lowest_plane(width - done)
    start = at + done * groups
    if start <= bytes.size - reach {
      pack_plane(plane, groups, plane_width, edit bytes[start..start + reach])
    } else {
      pack_last_plane(plane, groups, plane_width, edit bytes[start..])
    }

    done += plane_width
  }
}

// Codes of up to 32 bits have this many planes at most, if they're stored in two parts.
const max_planes = 5

// Puts codes back together from their parts. It holds `count` planes, with `width` bits in all, and
// each goes at its own shift.
pub type Unpacker {
  planes: [Plane; max_planes] = [[0; max_codes]; max_planes],
  shifts: [Shift; max_planes] = [0; max_planes],
  count: Int where 0 <= it <= max_planes = 0,
  width: Bits = 0,
}

pub fn Unpacker.new() -> Unpacker { Unpacker {} }

pub inline fn Unpacker.clear(edit self) {
  @count = 0
  @width = 0
}

// Reads the codes at `at`, as the bits above those that it has.
pub inline fn Unpacker.add(edit self, bytes: [u8], at: Size, groups: Groups, width: Bits) {
  var done: Bits = 0
  while done < width {
    plane_width = lowest_plane(width - done)
    start = at + done * groups
    if start <= bytes.size - reach {
      unpack_plane(bytes[start..start + reach], groups, plane_width, edit @planes[@count])
    } else {
      unpack_last_plane(bytes[start..], groups, plane_width, edit @planes[@count])
    }

    @shifts[@count] = @width + done
    @count += 1
    done += plane_width
  }

  @width += width
}

// Visits the first `count` codes, and maybe a few after them that mean nothing.
pub inline fn Unpacker.each_code(self, count: Count, visit: fn(Size, u32)) {
  match @count {
    0 => @combine(0, count, visit)
    1 => @combine(1, count, visit)
    2 => @combine(2, count, visit)
    3 => @combine(3, count, visit)
    4 => @combine(4, count, visit)
    else => @combine(5, count, visit)
  }
}

inline fn Unpacker.combine(self, plane_count: Size, count: Count, visit: fn(Size, u32)) {
  require plane_count <= max_planes

  shifts = @shifts
  for chunk in 0..(count + 15) / 16 {
    var codes = [u32(0); 16]
    for p in 0..max_planes {
      if p < plane_count {
        shift = if p == 0 { 0 } else { shifts[p] }
        for k in 0..16 { codes[k] |= u32(@planes[p][16 * chunk + k]) <<% shift }
      }
    }

    for k in 0..16 { visit(16 * chunk + k, codes[k]) }
  }
}

// Drops the lowest bit of each code at `from`, and stores the rest at `to`. The two may overlap, as
// long as the new codes don't end before the old ones: each plane is read before it's overwritten.
// That's why repacking needs no spare room.
pub simd fn repack(edit bytes: [u8], from: Size, to: Size, groups: Groups, width: Bits) {
  require width >= 1, to >= from + groups

  simd512.enable()
  plane_width = lowest_plane(width)
  if plane_width < width {
    lowest_size = plane_width * groups
    bytes.copy_items(from + lowest_size, to + lowest_size - groups, width * groups - lowest_size)
  }

  if to <= bytes.size - reach {
    repack_plane(edit bytes, from, to, groups, plane_width)
  } else {
    repack_last_plane(edit bytes, from, to, groups, plane_width)
  }
}

// Compiles `run` for each width, so that all of its shifts are constants.
inline fn specialize(width: PlaneWidth, run: fn(PlaneWidth)) {
  match width {
    1 => run(1)
    2 => run(2)
    3 => run(3)
    4 => run(4)
    5 => run(5)
    6 => run(6)
    7 => run(7)
    else => run(8)
  }
}

inline fn pack_plane(plane: Plane, groups: Groups, width: PlaneWidth, edit bytes: [u8]) {
  require bytes.size == reach

  var steps = [[u8(0); lanes]; group_size]
  for step in 0..group_size {
    for k in 0..lanes { steps[step][k] = plane[step * groups + k] }
  }

  specialize(width, fixed => store(steps, groups, fixed, edit bytes))
}

inline fn unpack_plane(bytes: [u8], groups: Groups, width: PlaneWidth, edit plane: Plane) {
  require bytes.size == reach

  specialize(width, fixed => {
    steps = load(bytes, groups, fixed)
    for step in 0..group_size {
      for k in 0..lanes { plane[step * groups + k] = steps[step][k] }
    }
  })
}

inline fn repack_plane(edit bytes: [u8], from: Size, to: Size, groups: Groups, width: PlaneWidth) {
  require from <= to <= bytes.size - reach

  specialize(width, fixed => if fixed > 1 {
    var steps = load(bytes[from..from + reach], groups, fixed)
    for step in 0..group_size {
      for k in 0..lanes { steps[step][k] >>= 1 }
    }

    store(steps, groups, fixed - 1, edit bytes[to..to + reach])
  })
}

simd fn pack_last_plane(plane: Plane, groups: Groups, width: PlaneWidth, edit bytes: [u8]) {
  var padded = [u8(0); reach]
  pack_plane(plane, groups, width, edit padded)
  bytes[..width * groups].copy_from(padded[..width * groups])
}

simd fn unpack_last_plane(bytes: [u8], groups: Groups, width: PlaneWidth, edit plane: Plane) {
  var padded = [u8(0); reach]
  padded[..width * groups].copy_from(bytes[..width * groups])
  unpack_plane(padded, groups, width, edit plane)
}

simd fn repack_last_plane(
  edit bytes: [u8],
  from: Size,
  to: Size,
  groups: Groups,
  width: PlaneWidth,
) {
  var padded = [u8(0); reach]
  padded[..width * groups].copy_from(bytes[from..from + width * groups])
  repack_plane(edit padded, 0, 0, groups, width)
  bytes[to..to + (width - 1) * groups].copy_from(padded[..(width - 1) * groups])
}

// Stores the low `width` bits of each code.
inline fn store(steps: Steps, groups: Groups, width: PlaneWidth, edit bytes: [u8]) {
  require bytes.size == reach

  mask = u8((1 << width) - 1)
  var rows = [[u8(0); lanes]; group_size]
  for step in 0..group_size {
    row = step * width / 8
    bit = step * width % 8
    for k in 0..lanes { rows[row][k] |= (steps[step][k] & mask) <<% bit }
    if bit + width > 8 {
      for k in 0..lanes { rows[row + 1][k] |= (steps[step][k] & mask) >> (8 - bit) }
    }
  }

  // Each short row spills into the next, and the last spills into bytes that have to be put back.
  var after = [u8(0); lanes]
  for k in 0..lanes { after[k] = bytes[width * groups + k] }
  for row in 0..group_size {
    if row < width {
      for k in 0..lanes { bytes[row * groups + k] = rows[row][k] }
    }
  }

  for k in 0..lanes { bytes[width * groups + k] = after[k] }
}

inline fn load(bytes: [u8], groups: Groups, width: PlaneWidth) -> Steps {
  require bytes.size == reach

  mask = u8((1 << width) - 1)
  var steps = [[u8(0); lanes]; group_size]
  for step in 0..group_size {
    row = step * width / 8
    bit = step * width % 8
    for k in 0..lanes { steps[step][k] = bytes[row * groups + k] >> bit }
    if bit + width > 8 {
      for k in 0..lanes {
        steps[step][k] |= bytes[(row + 1) * groups + k] <<% (8 - bit)
      }
    }

    for k in 0..lanes { steps[step][k] &= mask }
  }

  steps
}
