import ../tests/copies { deliver }

// Sizes that end a piece before the checksum, inside it and after it.
const sizes = [0, 1, 4087, 4088, 4089, 4095, 4096, 4097, 8192, 10_000]

fn some_bytes(size: Size) -> List<u8> { List.filled_by(size, i => u8(i % 251)) }

fn with_checksum(bytes: [u8]) -> List<u8> { concat([bytes, crc.crc64(0, bytes).le_bytes()]) }

test "the bytes and their checksum are written in whole pieces, apart from the last" {
  bytes = some_bytes(each(sizes))
  var output = Output.new(), pieces = List<List<u8>>()
  for part in bytes.chunks(each(1, 1000, 9000)) {
    output.put(part, piece => pieces.push(copy piece))
  }

  output.finish(piece => pieces.push(copy piece))
  expect pieces == with_checksum(bytes).chunks(4096).map(piece => copy piece)
}

// Reads `size` bytes from pieces of at most `step`, and returns them if their checksum follows.
fn read_back(stored: [u8], size: Size, step: PieceSize) -> List<u8>? {
  var input = Input.new(), bytes = List.filled(size, u8(0)), at = 0
  if input.fill(edit bytes, (edit piece) => deliver(stored, edit at, edit piece[..step])) < size {
    return none
  }

  if input.ends_well((edit piece) => deliver(stored, edit at, edit piece[..step])) {
    bytes
  } else {
    none
  }
}

test "they're read from pieces of any size, whatever comes after them" {
  bytes = some_bytes(each(sizes))
  stored = with_checksum(bytes) + some_bytes(each(0, 5000))
  expect read_back(stored, bytes.size, each(1, 7, 4096)) == bytes
}

test "a cut or a changed byte is noticed" {
  var stored = with_checksum(some_bytes(4100))
  at = each(0, 4095, 4096, 4099, 4100, 4107)
  expect read_back(stored[..at], 4100, 4096) is none

  stored[at] ^= 1
  expect read_back(stored, 4100, 4096) is none
}
