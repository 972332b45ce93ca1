// The steps of reading a file, which a file system and a rescue share.

import ../drive { sector_size }
import ./chunk
import ./error { Error }
import ./session { Session }

// Returns a file's bytes from `start` up to `end`, and asks for only the blocks that hold them.
// `read_blocks` is given the index of the first and their count, and returns them joined.
pub inline fn read_part<E>(
  block_size: Size,
  start: Size,
  end: Size,
  read_blocks: fn(Size, Size) -> List<u8> fails E,
) -> List<u8> {
  require start <= end

  if start == end { return [] }
  first = start / block_size
  var bytes = read_blocks(first, end.ceil_div(block_size) - first)
  bytes.truncate(end - first * block_size)
  bytes.remove_range(0, start - first * block_size)
  bytes
}

// Appends bytes from anywhere on the drive, by reading the whole sectors that they're in.
pub inline fn append_from_drive(session: Session, at: Size, size: Size, edit out: List<u8>) {
  skipped = at % sector_size
  var sectors = List.filled((skipped + size).round_up(sector_size), u8(0))
  session.read(at / sector_size, edit sectors)
  out.extend(sectors[skipped..skipped + size])
}

pub inline fn check_block(contents: [u8], checksum: u32) fails Error {
  if chunk.block_checksum(contents) != checksum {
    fail :damaged("a block doesn't match its checksum")
  }
}
