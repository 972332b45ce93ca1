// Ways to harm a drive.
//
// To make a sector go bad, use `Drive.spoil`. It's no write, so it counts as no traffic, brings no
// power cut nearer and flushes nothing. The two helpers here are for when its one pattern of bytes
// won't do. They do write and flush, so anything that was in the drive's cache becomes safe.

import random
import ../drive { Drive, Loss, sector_size }
import ./images { read_image }

// Fills a sector with bytes that have no pattern.
pub fn garble(sector: Size) {
  var rng = random.new(0)
  Drive.write(sector, rng.bytes(sector_size))
  Drive.flush()
}

// Leaves the rest of the sector good, and so any other file that has bytes in it.
pub fn flip_a_bit_of(text: Str) {
  sector = sector_with(text)
  var bytes = copy read_image()[sector]
  bytes[bytes.find_bytes(text) else panic("it's there")] ^= 1
  Drive.write(sector, bytes)
  Drive.flush()
}

pub fn sector_with(text: Str) -> Size {
  read_image().find_where(sector => sector.contains(text)) else panic("it's on the disk")
}

// What a power cut may do: lose nothing, lose everything, and so many random losses. Each round
// has seeds of its own.
pub fn losses(random_count: Size, round: Size = 0) -> List<Loss> {
  [:nothing, :everything]
    + List.filled_by(random_count, n => Loss.at_random(random_count * round + n))
}

// This is CRC-32C's polynomial, so flipping these bits anywhere in a block keeps its checksum.
pub const crc_polynomial: [u8; 5] = [0xf1, 0x76, 0xec, 0x05, 0x01]
