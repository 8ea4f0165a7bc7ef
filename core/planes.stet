// Packs up to 256 codes into bytes, with vector instructions. Eight codes make a group, and each
// group takes exactly one byte for each bit of the width.
//
// The codes are cut into planes of eight bits, counting from the top, so only the lowest plane can
// be narrower. That one is stored first. A plane has a stripe of bytes for each bit of its width,
// and each group has a lane, which is one byte of every stripe. Code i goes in lane i % groups.
// Within a lane the codes follow one another, lowest bit first, and one that doesn't fit goes on in
// the same lane of the next stripe. All the lanes thus shift by the same amounts, and a stripe of
// any block fits in one vector.

import cpu/simd512
import ./memory { differs_only, moved }

part proofs/planes

pub const max_codes = 256
const group_size = 8
const lanes = max_codes / group_size

pub type Count = Int where 1 <= it <= max_codes
pub type Groups = Int where 1 <= it <= lanes
pub type Bits = Int where 0 <= it <= 32

type PlaneWidth = Int where 1 <= it <= 8
type Shift = Int where 0 <= it < 32
type Vector = [u8; lanes]

// A byte for each code, in order.
type Plane = [u8; max_codes]

// The same, with each lane's first code in the first vector, and so on.
type Steps = [Vector; group_size]

// A short stripe is still loaded and stored as a whole vector, so a plane's code may touch this
// many bytes. Near the end of the memory, it works on a copy.
const reach = max_codes + lanes

pub fn groups_for(count: Count) -> Groups { (count + group_size - 1) / group_size }

inline fn lowest_plane(width: Bits) -> PlaneWidth {
  require width >= 1

  (width - 1) % 8 + 1
}

// Whether the bytes at `at` have `width` bits of each `reading - lowest`, from bit `shift` up.
pub spec fn holds(
  bytes: [u8],
  at: Int,
  readings: [i32],
  lowest: i32,
  shift: Int,
  width: Int,
) -> Bool {
  opaque

  1 <= readings.size <= max_codes and every i in 0..readings.size {
    every b in 0..width {
      code_bit(bytes, at, groups_for(readings.size), width, i, b)
        == has_bit32(u32.wrap(readings[i] -% lowest), shift + b)
    }
  }
}

// Bit `b` of code `i`, among the codes at `at`. This is the layout above, and the claims on `pack`,
// `repack` and the Unpacker are all in its terms.
pub spec fn code_bit(bytes: [u8], at: Int, groups: Groups, width: Int, i: Int, b: Int) -> Bool {
  end = b + 1 + (width - b - 1) % 8
  start = max(end - 8, 0)
  plane_bit(bytes, at + start * groups, groups, end - start, i, b - start)
}

// Bit `b` of code `i`, in the plane at `at`.
spec fn plane_bit(bytes: [u8], at: Int, groups: Groups, width: Int, i: Int, b: Int) -> Bool {
  lane_bit(bytes, at, groups, i % groups, i / groups * width + b)
}

// Bit `n` of a lane, counting through its stripes.
spec fn lane_bit(bytes: [u8], at: Int, groups: Int, lane: Int, n: Int) -> Bool {
  has_bit32(bytes.get(at + n / 8 * groups + lane) else 0, n % 8)
}

// Stores `width` bits of `reading - lowest` for each reading, from bit `shift` up. It changes only
// the bytes that they take, from `at` on.
pub simd fn pack(
  readings: [i32],
  lowest: i32,
  shift: Bits,
  width: Bits,
  edit bytes: [u8],
  at: Size,
) {
  require 1 <= readings.size <= max_codes, shift + width <= 32
  require at + groups_for(readings.size) * width <= bytes.size
  claim never panics
  claim differs_only(old bytes, bytes, at, at + groups_for(readings.size) * width)
  claim holds(bytes, at, readings, lowest, shift, width)

  simd512.enable()
  groups = groups_for(readings.size)
  var plane = [u8(0); max_codes], done: Bits = 0
  while done < width {
    invariant every i in 0..readings.size {
      every b in 0..done {
        code_bit(bytes, at, groups, width, i, b)
          == has_bit32(u32.wrap(readings[i] -% lowest), shift + b)
      }
    }

    cut_plane(readings, lowest, shift + done, edit plane)
    plane_width = lowest_plane(width - done)
    spec before = bytes
    write_plane(plane, groups, plane_width, edit bytes, at + done * groups)
    proof low_planes_move(before, at, bytes, at, groups, width, done)
    done += plane_width
  }
}

// Takes eight bits of `reading - lowest` for each reading, from `low_bit` up.
inline fn cut_plane(readings: [i32], lowest: i32, low_bit: Shift, edit plane: Plane) {
  require readings.size <= max_codes
  claim every i in 0..readings.size {
    every b in 0..8 {
      has_bit32(plane[i], b) == has_bit32(u32.wrap(readings[i] -% lowest), low_bit + b)
    }
  }

  // The subtraction wraps because two i32s can differ by as much as a u32 holds.
  if readings.size == max_codes {
    for i in 0..max_codes {
      plane[i] = u8.wrap(u32.wrap(readings[i] -% lowest) >> low_bit)
    }
  } else {
    for i, reading in readings { plane[i] = u8.wrap(u32.wrap(reading -% lowest) >> low_bit) }
  }
}

// Codes of up to 32 bits have this many planes at most, if they're stored in two parts.
const max_planes = 5

// Puts codes back together from their parts. It holds `count` planes, with `width` bits in all, and
// each goes at its own shift.
pub type Unpacker {
  planes: [Plane; max_planes] = [[0; max_codes]; max_planes],
  shifts: [Shift; max_planes] = [0; max_planes],
  count: Int where 0 <= it <= max_planes = 0,
  pub readonly width: Bits = 0,
}
  claim if @count == 0 { @width == 0 } else { @shifts[0] == 0 }

// Code `i`, from the parts that it has so far.
pub spec fn Unpacker.code(self, i: Int) -> u32 { @code_from(@count, i) }

spec fn Unpacker.code_from(self, plane_count: Int, i: Int) -> u32 {
  if not (1 <= plane_count <= max_planes and 0 <= i < max_codes) { return 0 }
  last = plane_count - 1
  @code_from(last, i) | (u32(@planes[last][i]) <<% @shifts[last])
}

pub spec fn Unpacker.plane_count(self) -> Int { @count }

pub fn Unpacker.new() -> Unpacker { Unpacker {} }

pub inline fn Unpacker.clear(edit self) {
  claim @width == 0 and @plane_count() == 0
  claim every i in 0..max_codes { @code(i) == 0 }

  @count = 0
  @width = 0
}

// Reads the codes at `at`, as the bits above those that it has.
pub inline fn Unpacker.add(edit self, bytes: [u8], at: Size, groups: Groups, width: Bits) {
  require at + groups * width <= bytes.size
  proved require @width + width <= 32 and @plane_count() + (width + 7) / 8 <= max_planes
  claim never panics
  claim @width == old @width + width
    and @plane_count() == (old self).plane_count() + (width + 7) / 8
  claim every i in 0..group_size * groups {
    every b in 0..32 {
      has_bit32(@code(i), b)
        == (has_bit32((old self).code(i), b)
          or (old @width <= b < @width and code_bit(bytes, at, groups, width, i, b - old @width)))
    }
  }

  var done: Bits = 0
  while done < width {
    invariant done == 0 or (done <= width and (width - done) % 8 == 0)
    invariant @width == old @width + done and @count == old @count + (done + 7) / 8
    invariant every i in 0..group_size * groups {
      every b in 0..32 {
        has_bit32(@code(i), b)
          == (has_bit32((old self).code(i), b)
            or (old @width <= b < @width and code_bit(bytes, at, groups, width, i, b - old @width)))
      }
    }

    plane_width = lowest_plane(width - done)
    proof codes_have_plane(bytes, at, groups, width, done)
    @add_plane(bytes, at + done * groups, groups, plane_width)
    done += plane_width
  }
}

inline fn Unpacker.add_plane(edit self, bytes: [u8], at: Int, groups: Groups, width: PlaneWidth) {
  require 0 <= at <= bytes.size - groups * width, @count < max_planes, @width + width <= 32
  claim never panics
  claim @width == old @width + width and @count == old @count + 1
  claim every i in 0..group_size * groups {
    every b in 0..32 {
      has_bit32(@code(i), b)
        == (has_bit32((old self).code(i), b)
          or (old @width <= b < @width and plane_bit(bytes, at, groups, width, i, b - old @width)))
    }
  }

  read_plane(bytes, at, groups, width, edit @planes[@count])
  @shifts[@count] = @width
  @count += 1
  @width += width
}

// Visits the first `count` codes, and maybe a few after them that mean nothing.
pub inline fn Unpacker.each_code(self, count: Count, visit: fn(Int, u32)) {
  match @count {
    0 => @combine(0, count, visit)
    1 => @combine(1, count, visit)
    2 => @combine(2, count, visit)
    3 => @combine(3, count, visit)
    4 => @combine(4, count, visit)
    else => @combine(5, count, visit)
  }
}

inline fn Unpacker.combine(self, plane_count: Size, count: Count, visit: fn(Int, u32)) {
  require plane_count == @count

  for chunk in 0..(count + 15) / 16 {
    codes = @chunk(plane_count, chunk)
    for k in 0..16 { visit(16 * chunk + k, codes[k]) }
  }
}

inline fn Unpacker.chunk(self, plane_count: Size, chunk: Size) -> [u32; 16] {
  require plane_count == @count, chunk < max_codes / 16
  claim every k in 0..16 { result[k] == @code(16 * chunk + k) }

  var codes = [u32(0); 16]
  for p in 0..max_planes {
    invariant every k in 0..16 { codes[k] == @code_from(min(p, @count), 16 * chunk + k) }

    if p < plane_count {
      shift = if p == 0 { 0 } else { @shifts[p] }
      for k in 0..16 { codes[k] |= u32(@planes[p][16 * chunk + k]) <<% shift }
    }
  }

  codes
}

// Drops the lowest bit of each code at `from`, and stores the rest at `to`. The two may overlap, as
// long as the new codes don't end before the old ones: each plane is read before it's overwritten.
// That's why repacking needs no spare room.
pub inline fn repack(edit bytes: [u8], from: Size, to: Size, groups: Groups, width: Bits) {
  require width >= 1, to >= from + groups
  require to + groups * (width - 1) <= bytes.size
  claim never panics
  claim differs_only(old bytes, bytes, to, to + groups * (width - 1))
  claim every i in 0..group_size * groups {
    every b in 0..width - 1 {
      code_bit(bytes, to, groups, width - 1, i, b)
        == code_bit(old bytes, from, groups, width, i, b + 1)
    }
  }

  plane_width = lowest_plane(width)
  if plane_width < width {
    lowest_size = plane_width * groups
    bytes.copy_items(from + lowest_size, to + lowest_size - groups, width * groups - lowest_size)
  }

  spec shifted = bytes
  proof plane_moves(old bytes, from, shifted, from, groups, plane_width)
  if to <= bytes.size - reach {
    repack_plane(edit bytes, from, to, groups, plane_width)
  } else {
    repack_last_plane(edit bytes, from, to, groups, plane_width)
  }
}

// Drops the `count` lowest bits of each code at `at`. The new codes end where the old ones did.
pub simd fn drop_bits(edit bytes: [u8], at: Size, groups: Groups, width: Bits, count: Bits) {
  require count <= width, at + groups * width <= bytes.size
  claim never panics
  claim differs_only(old bytes, bytes, at, at + groups * width)
  claim every i in 0..group_size * groups {
    every b in 0..width - count {
      code_bit(bytes, at + groups * count, groups, width - count, i, b)
        == code_bit(old bytes, at, groups, width, i, b + count)
    }
  }

  simd512.enable()
  for done in 0..count {
    from = at + groups * done
    repack(edit bytes, from, from + groups, groups, width - done)
  }
}

// Compiles `run` for each width, so that all of its shifts are constants.
inline fn specialize(width: PlaneWidth, run: fn(PlaneWidth)) {
  match width {
    1 => run(1)
    2 => run(2)
    3 => run(3)
    4 => run(4)
    5 => run(5)
    6 => run(6)
    7 => run(7)
    else => run(8)
  }
}

inline fn write_plane(plane: Plane, groups: Groups, width: PlaneWidth, edit bytes: [u8], at: Int) {
  require 0 <= at <= bytes.size - groups * width
  claim never panics
  claim differs_only(old bytes, bytes, at, at + groups * width)
  claim every i in 0..group_size * groups {
    every b in 0..width {
      plane_bit(bytes, at, groups, width, i, b) == has_bit32(plane[i], b)
    }
  }

  if at <= bytes.size - reach {
    pack_plane(plane, groups, width, edit bytes[at..at + reach])
  } else {
    pack_last_plane(plane, groups, width, edit bytes[at..])
  }
}

inline fn read_plane(bytes: [u8], at: Int, groups: Groups, width: PlaneWidth, edit plane: Plane) {
  require 0 <= at <= bytes.size - groups * width
  claim never panics
  claim every i in 0..group_size * groups {
    every b in 0..8 {
      has_bit32(plane[i], b) == (b < width and plane_bit(bytes, at, groups, width, i, b))
    }
  }

  if at <= bytes.size - reach {
    unpack_plane(bytes[at..at + reach], groups, width, edit plane)
  } else {
    unpack_last_plane(bytes[at..], groups, width, edit plane)
  }
}

inline fn pack_plane(plane: Plane, groups: Groups, width: PlaneWidth, edit bytes: [u8]) {
  require bytes.size == reach
  claim differs_only(old bytes, bytes, 0, groups * width)
  claim every i in 0..group_size * groups {
    every b in 0..width {
      plane_bit(bytes, 0, groups, width, i, b) == has_bit32(plane[i], b)
    }
  }

  var steps = [[u8(0); lanes]; group_size]
  for step in 0..group_size {
    invariant every done in 0..step {
      every k in 0..lanes { steps[done][k] == plane[done * groups + k] }
    }

    for k in 0..lanes { steps[step][k] = plane[step * groups + k] }
  }

  specialize(width, fixed => store(steps, groups, fixed, edit bytes))
}

inline fn unpack_plane(bytes: [u8], groups: Groups, width: PlaneWidth, edit plane: Plane) {
  require bytes.size == reach
  claim every i in 0..group_size * groups {
    every b in 0..8 {
      has_bit32(plane[i], b) == (b < width and plane_bit(bytes, 0, groups, width, i, b))
    }
  }

  specialize(width, fixed => {
    steps = load(bytes, groups, fixed)

    // Without this step, the proof takes a long search.
    prove every i in 0..group_size * groups {
      every b in 0..8 {
        has_bit32(steps[i / groups][i % groups], b)
          == (b < fixed and plane_bit(bytes, 0, groups, fixed, i, b))
      }
    }

    put_in_order(steps, groups, edit plane)
  })
}

inline fn put_in_order(steps: Steps, groups: Groups, edit plane: Plane) {
  claim every i in 0..group_size * groups { plane[i] == steps[i / groups][i % groups] }

  for step in 0..group_size { store_vector(steps[step], edit plane, step * groups) }
}

inline fn repack_plane(edit bytes: [u8], from: Size, to: Size, groups: Groups, width: PlaneWidth) {
  require from <= to <= bytes.size - reach
  claim differs_only(old bytes, bytes, to, to + groups * (width - 1))
  claim every i in 0..group_size * groups {
    every b in 0..width - 1 {
      plane_bit(bytes, to, groups, width - 1, i, b)
        == plane_bit(old bytes, from, groups, width, i, b + 1)
    }
  }

  specialize(width, fixed => if fixed > 1 {
    var steps = load(bytes[from..from + reach], groups, fixed)
    halve(edit steps)
    prove every i in 0..group_size * groups {
      every b in 0..fixed - 1 {
        has_bit32(steps[i / groups][i % groups], b)
          == plane_bit(bytes, from, groups, fixed, i, b + 1)
      }
    } by {
      prove plane_bit(bytes, from, groups, fixed, i, b + 1)
        == plane_bit(bytes[from..from + reach], 0, groups, fixed, i, b + 1)
    }

    store(steps, groups, fixed - 1, edit bytes[to..to + reach])
    proof plane_moves(bytes, to, bytes[to..to + reach], 0, groups, fixed - 1)
  })
}

inline fn halve(edit steps: Steps) {
  claim every step in 0..group_size {
    every k in 0..lanes {
      every b in 0..7 {
        has_bit32(steps[step][k], b) == has_bit32((old steps)[step][k], b + 1)
      }
    }
  }

  for step in 0..group_size {
    for k in 0..lanes { steps[step][k] >>= 1 }
  }
}

simd fn pack_last_plane(plane: Plane, groups: Groups, width: PlaneWidth, edit bytes: [u8]) {
  require groups * width <= bytes.size
  claim differs_only(old bytes, bytes, 0, groups * width)
  claim every i in 0..group_size * groups {
    every b in 0..width {
      plane_bit(bytes, 0, groups, width, i, b) == has_bit32(plane[i], b)
    }
  }

  var padded = [u8(0); reach]
  pack_plane(plane, groups, width, edit padded)
  bytes[..width * groups].copy_from(padded[..width * groups])
  proof plane_moves(padded, 0, bytes, 0, groups, width)
}

simd fn unpack_last_plane(bytes: [u8], groups: Groups, width: PlaneWidth, edit plane: Plane) {
  require groups * width <= bytes.size
  claim every i in 0..group_size * groups {
    every b in 0..8 {
      has_bit32(plane[i], b) == (b < width and plane_bit(bytes, 0, groups, width, i, b))
    }
  }

  var padded = [u8(0); reach]
  padded[..width * groups].copy_from(bytes[..width * groups])
  unpack_plane(padded, groups, width, edit plane)
}

simd fn repack_last_plane(
  edit bytes: [u8],
  from: Size,
  to: Size,
  groups: Groups,
  width: PlaneWidth,
) {
  require from + groups * width <= to + groups * (width - 1) <= bytes.size
  claim differs_only(old bytes, bytes, to, to + groups * (width - 1))
  claim every i in 0..group_size * groups {
    every b in 0..width - 1 {
      plane_bit(bytes, to, groups, width - 1, i, b)
        == plane_bit(old bytes, from, groups, width, i, b + 1)
    }
  }

  var padded = [u8(0); reach]
  padded[..width * groups].copy_from(bytes[from..from + width * groups])
  proof plane_moves(bytes, from, padded, 0, groups, width)
  repack_plane(edit padded, 0, 0, groups, width)
  bytes[to..to + (width - 1) * groups].copy_from(padded[..(width - 1) * groups])
}

// Stores the low `width` bits of each code.
inline fn store(steps: Steps, groups: Groups, width: PlaneWidth, edit bytes: [u8]) {
  require bytes.size == reach
  claim differs_only(old bytes, bytes, 0, groups * width)
  claim every i in 0..group_size * groups {
    every b in 0..width {
      plane_bit(bytes, 0, groups, width, i, b) == has_bit32(steps[i / groups][i % groups], b)
    }
  } by {
    bit_is_in_plane(groups, width, i / groups, i % groups, b)
  }

  var stripes = [[u8(0); lanes]; group_size]
  for step in 0..group_size {
    invariant every k in 0..lanes {
      every n in step * width..64 { not stripe_bit(stripes, k, n) }
    }

    invariant every done in 0..step {
      every k in 0..lanes {
        every b in 0..width {
          stripe_bit(stripes, k, done * width + b) == has_bit32(steps[done][k], b)
        }
      }
    }

    add_codes(edit stripes, steps[step], step * width, width)
  }

  store_stripes(stripes, groups, width, edit bytes)
}

spec fn stripe_bit(stripes: Steps, lane: Int, n: Int) -> Bool {
  0 <= lane < lanes and 0 <= n < 64 and has_bit32(stripes[n / 8][lane], n % 8)
}

// Puts the low `width` bits of each lane's code in that lane, from its bit `at` on.
inline fn add_codes(edit stripes: Steps, codes: Vector, at: Size, width: PlaneWidth) {
  require at + width <= 64
  claim every k in 0..lanes {
    every n in 0..64 {
      stripe_bit(stripes, k, n)
        == (stripe_bit(old stripes, k, n) or (n < at + width and has_bit32(codes[k], n - at)))
    }
  }

  mask = u8((1 << width) - 1)
  stripe = at / 8
  bit = at % 8
  for k in 0..lanes { stripes[stripe][k] |= (codes[k] & mask) <<% bit }
  if bit + width > 8 {
    for k in 0..lanes { stripes[stripe + 1][k] |= (codes[k] & mask) >> (8 - bit) }
    prove every k in 0..lanes {
      every b in 0..8 {
        has_bit32(stripes[stripe + 1][k], b)
          == (has_bit32((old stripes)[stripe + 1][k], b) or has_bit32(codes[k] & mask, b + 8 - bit))
      }
    }
  }

  prove every k in 0..lanes {
    every b in 0..8 {
      has_bit32(stripes[stripe][k], b)
        == (has_bit32((old stripes)[stripe][k], b) or has_bit32(codes[k] & mask, b - bit))
    }
  }
}

inline fn store_stripes(stripes: Steps, groups: Groups, width: PlaneWidth, edit bytes: [u8]) {
  require bytes.size == reach
  claim differs_only(old bytes, bytes, 0, groups * width)
  claim every stripe in 0..width {
    every k in 0..groups { bytes[stripe * groups + k] == stripes[stripe][k] }
  }

  // Each short stripe spills into the next, and the last spills into bytes that have to be put
  // back.
  var after = [u8(0); lanes]
  for k in 0..lanes { after[k] = bytes[width * groups + k] }
  for stripe in 0..group_size {
    invariant differs_only(old bytes, bytes, 0, groups * width + lanes)
    invariant every done in 0..min(stripe, width) {
      every k in 0..groups { bytes[done * groups + k] == stripes[done][k] }
    }

    if stripe < width { store_vector(stripes[stripe], edit bytes, stripe * groups) }
  }

  store_vector(after, edit bytes, width * groups)
}

inline fn store_vector(vector: Vector, edit bytes: [u8], at: Size) {
  require at + lanes <= bytes.size
  claim differs_only(old bytes, bytes, at, at + lanes) and moved(vector, 0, bytes, at, lanes)

  for k in 0..lanes { bytes[at + k] = vector[k] }
}

inline fn load(bytes: [u8], groups: Groups, width: PlaneWidth) -> Steps {
  require bytes.size == reach
  claim every step in 0..group_size {
    every k in 0..lanes {
      every b in 0..8 {
        has_bit32(result[step][k], b)
          == (b < width and lane_bit(bytes, 0, groups, k, step * width + b))
      }
    }
  }

  var steps = [[u8(0); lanes]; group_size]
  for step in 0..group_size { steps[step] = load_codes(bytes, groups, step * width, width) }

  steps
}

// Reads `width` bits of each lane, from its bit `at` on.
inline fn load_codes(bytes: [u8], groups: Groups, at: Size, width: PlaneWidth) -> Vector {
  require bytes.size == reach, at + width <= 64
  claim every k in 0..lanes {
    every b in 0..8 {
      has_bit32(result[k], b) == (b < width and lane_bit(bytes, 0, groups, k, at + b))
    }
  }

  stripe = at / 8
  bit = at % 8
  var codes = [u8(0); lanes]
  for k in 0..lanes { codes[k] = bytes[stripe * groups + k] >> bit }
  if bit + width > 8 {
    for k in 0..lanes { codes[k] |= bytes[(stripe + 1) * groups + k] <<% (8 - bit) }
  }

  for k in 0..lanes { codes[k] &= u8((1 << width) - 1) }
  codes
}
