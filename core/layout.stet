// Where things are on the disk:
//
//     superblock | checkpoint copy 0 | checkpoint copy 1 | segment 0 | segment 1 | …
//
// The superblock is one sector, which only formatting writes. It holds a magic number, the count
// of sectors, the size of a segment and a checksum, and the rest of the layout follows from those.

import xxh
import ../drive { Drive, sector_size }
import ./error { Error }
import ./session { Session }

const magic = "bakefs01"

// In a smaller segment, the longest name and the padding would eat the space that's spared for
// cleaning. In a larger one, offsets would come too near the end of their 32 bits.
pub type SegmentSize = Int where 8192 <= it <= 1 << 30 and it % sector_size == 0

pub type CopyNumber = Int where 0 <= it <= 1

const max_block_size = 4096

// A checkpoint has a header, and for each segment a record and one bit for each slot. Nothing that
// has a slot takes fewer than 16 bytes of its segment.
pub const checkpoint_header_size = 40
const segment_record_size = 17
const bytes_per_bitmap_byte = 16 * 8

pub type Layout {
  pub readonly sector_count: Size,
  pub readonly segment_size: SegmentSize,
  pub readonly segment_count: Size,
  pub readonly checkpoint_sectors: Size,
}
  claim @segment_count > held_back(@segment_count)

// Fits as many segments as it can on a drive.
pub fn Layout.plan(sector_count: Size, segment_size: SegmentSize) -> Layout fails Error {
  // The superblock, both checkpoints and all of the segments fit on the drive.
  claim if succeeds { result.sector_of(result.segment_count, 0) <= sector_count }

  per_segment = segment_record_size + segment_size / bytes_per_bitmap_byte
  fixed = sector_size + 2 * (checkpoint_header_size + sector_size)
  segment_count = (sector_count * sector_size - fixed) / (segment_size + 2 * per_segment)
  if segment_count <= held_back(segment_count) { fail :drive_too_small }
  checkpoint_size = checkpoint_header_size + segment_count * per_segment

  Layout {
    sector_count,
    segment_size,
    segment_count,
    checkpoint_sectors: checkpoint_size.ceil_div(sector_size),
  }
}

// A file is cut into blocks of this size. Its last block takes only the bytes that it needs.
pub fn Layout.block_size(self) -> Size { min(max_block_size, @segment_size / 16) }

pub fn Layout.checkpoint_sector(self, copy_number: CopyNumber) -> Size {
  1 + copy_number * @checkpoint_sectors
}

// Returns the sector that holds a byte of a segment.
pub fn Layout.sector_of(self, segment: Size, offset: Size) -> Size {
  1 + 2 * @checkpoint_sectors + (segment * @segment_size + offset) / sector_size
}

// No two segments overlap, and nor do the superblock and the checkpoints.
pub proof fn parts_are_apart(layout: Layout, segment: Size, offset: Size) {
  require segment < layout.segment_count, offset <= layout.segment_size
  require layout.sector_of(layout.segment_count, 0) <= layout.sector_count
  claim layout.checkpoint_sector(0) == 1
  claim layout.checkpoint_sector(1) == layout.checkpoint_sector(0) + layout.checkpoint_sectors
  claim layout.sector_of(0, 0) == layout.checkpoint_sector(1) + layout.checkpoint_sectors
  claim layout.sector_of(segment, offset) == layout.sector_of(segment, 0) + offset / sector_size
  claim layout.sector_of(segment + 1, 0) == layout.sector_of(segment, layout.segment_size)
}

// The free segments that only the cleaner may use.
pub fn Layout.reserve(self) -> Size { reserve_of(@segment_count) }

// The most live bytes that the disk takes, counting each block's and inode's entry in a summary.
pub fn Layout.capacity(self) -> Int {
  (@segment_count - held_back(@segment_count)) * @share_per_segment()
}

// A fifth of each segment is spared, so that even a full disk has one that's worth cleaning.
pub fn Layout.share_per_segment(self) -> Size { @segment_size * 4 / 5 }

fn reserve_of(segment_count: Int) -> Size { max(2, segment_count / 64) }

// The reserve doesn't count toward the capacity, and nor do the two segments that are being filled.
fn held_back(segment_count: Int) -> Size { reserve_of(segment_count) + 2 }

pub fn Layout.save(self, session: Session) {
  var sector = copy magic.bytes
  sector.put_le64(u64(@sector_count))
  sector.put_le32(u32(@segment_size))
  sector.put_le64(xxh.xxh64(sector))
  sector.grow_to(sector_size, 0)
  Drive.write(0, sector)
  session.flush()
}

pub fn Layout.load(session: Session) -> Layout {
  if Drive.sector_count() == 0 { fail Error.not_formatted }
  var sector = [u8(0); sector_size]
  session.read(0, edit sector)
  if not sector.starts_with(magic) or sector.load_le64(20) != xxh.xxh64(sector[..20]) {
    fail Error.not_formatted
  }

  sector_count = sector.load_le64(8)
  if sector_count > u64(Drive.sector_count()) { fail Error.damaged("the drive has shrunk") }
  segment_size = SegmentSize.of(sector.load_le32(16)) else fail Error.not_formatted
  Layout.plan(Int(sector_count), segment_size)
}

// Zeroes the drive, so that nothing is left of an earlier file system. The superblock goes first,
// so that a power cut can't leave half a file system that still mounts.
pub fn Layout.erase_drive(self, session: Session) {
  zeros = List.filled(@segment_size, u8(0))
  var sector = 0
  while sector < @sector_count {
    count = if sector == 0 { 1 } else { min(@segment_size / sector_size, @sector_count - sector) }
    Drive.write(sector, zeros[..count * sector_size])
    session.flush()
    sector += count
  }
}
