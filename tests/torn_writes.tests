// A write counts only if all of it arrived, however much the bytes that it was to replace are like
// its own.

import bakefs { FileSystem }
import random
import ../drive { Drive, SimDisk, sector_size }

// This is CRC-32C's polynomial, so flipping these bits anywhere in a block keeps its checksum.
const unseen_by_crc: [u8; 5] = [0xf1, 0x76, 0xec, 0x05, 0x01]

fn sector_of(take disk: SimDisk, sector: Size) -> List<u8> {
  var bytes = List.filled(sector_size, u8(0))
  with Drive = edit disk { Drive.read(sector, edit bytes) }
  bytes
}

// Each checkpoint gives the log a different history, but leaves the file in the same place.
fn disk_with(contents: [u8], checkpoints: Size) -> SimDisk {
  var disk = SimDisk.new(48 << 10)
  with Drive = edit disk {
    var fs = FileSystem.format(8192)
    for _ in 0..checkpoints { fs.checkpoint() }
    fs.write("/rye", contents)
    fs.sync()
  }

  disk
}

test "a write is kept just if none of its sectors is stale" (seed: u32) {
  var rng = random.new(seed)
  contents = rng.bytes(5 + rng.below(7000))
  var lookalike = copy contents
  for _ in 0..=rng.below(8) {
    at = rng.below(contents.size - 4)
    for i, bits in unseen_by_crc { lookalike[at + i] ^= bits }
  }

  (written, stale) = (disk_with(contents, 0), disk_with(lookalike, 1))
  first = 3  // The log starts after the superblock and the checkpoints.
  expect sector_of(written, first)[24..].starts_with(contents.first_items(100))

  var torn = copy written, is_whole = true
  for sector in first..first + 16 {
    if rng.chance(0.7) { continue }
    bytes = sector_of(stale, sector)
    if bytes != sector_of(written, sector) { is_whole = false }
    with Drive = edit torn { Drive.write(sector, bytes) }
  }

  with Drive = edit torn {
    fs = FileSystem.mount()
    if is_whole { expect fs.read("/rye") == contents } else { expect fs.list("/").is_empty() }
  }
}
