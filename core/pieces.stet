// Carries a copy's bytes to a writer and from a reader, a piece at a time. The bytes end with a
// CRC-64 of all that came before.
//
// The label ends with a CRC-32 of its own, and the two have to stay different. Any bytes that are
// followed by their own CRC leave that CRC in the same state, so it would pass a new copy's label
// on an old copy's blocks.

import crc

pub const piece_bytes = 4096
pub const checksum_bytes = 8

pub type PieceSize = Int where 0 <= it <= piece_bytes

// `checksum` covers the earlier pieces.
pub type Output {
  piece: [u8; piece_bytes] = [0; piece_bytes],
  size: PieceSize = 0,
  checksum: u64 = 0,
}

pub fn Output.new() -> Output { Output {} }

pub fn Output.put<E>(edit self, bytes: [u8], write: fn([u8]) fails E) fails E {
  var done = 0
  while done < bytes.size {
    if @size == piece_bytes { @flush(write) }
    count = min(bytes.size - done, piece_bytes - @size)
    @piece[@size..@size + count].copy_from(bytes[done..done + count])
    @size += count
    done += count
  }
}

// Adds the checksum, and writes the last piece.
pub fn Output.finish<E>(edit self, write: fn([u8]) fails E) fails E {
  @put(crc.crc64(@checksum, @piece[..@size]).le_bytes(), write)
  @flush(write)
}

fn Output.flush<E>(edit self, write: fn([u8]) fails E) fails E {
  write(@piece[..@size])
  @checksum = crc.crc64(@checksum, @piece[..@size])
  @size = 0
}

// The bytes from `at` up to `size` haven't been used yet. `checksum` covers the earlier pieces.
pub type Input {
  piece: [u8; piece_bytes] = [0; piece_bytes],
  at: PieceSize = 0,
  size: PieceSize = 0,
  checksum: u64 = 0,
} where at <= size

pub fn Input.new() -> Input { Input {} }

// Fills `bytes`, unless the input ends first, and returns how many it filled.
pub fn Input.fill<E>(edit self, edit bytes: [u8], read: fn(edit [u8]) -> PieceSize fails E) -> Size
    fails E {
  claim if succeeds { result <= bytes.size }

  var done = 0
  while done < bytes.size {
    if @at == @size {
      @checksum = crc.crc64(@checksum, @piece[..@size])
      @at = 0
      @size = read(edit @piece)
      if @size == 0 { break }
    }

    count = min(bytes.size - done, @size - @at)
    bytes[done..done + count].copy_from(@piece[@at..@at + count])
    @at += count
    done += count
  }

  done
}

// Whether the next bytes are the checksum of all the earlier ones.
pub fn Input.ends_well<E>(edit self, read: fn(edit [u8]) -> PieceSize fails E) -> Bool fails E {
  expected = crc.crc64(@checksum, @piece[..@at])
  var bytes = [u8(0); checksum_bytes]
  @fill(edit bytes, read) == checksum_bytes and bytes.load_le64(0) == expected
}
