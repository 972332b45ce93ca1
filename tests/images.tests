// Copies sectors from and to a drive, and has disks that an earlier version wrote.

import codec
import ../drive { Drive, sector_size }

pub type Image = List<List<u8>>

pub fn read_image() -> Image {
  var bytes = List.filled(Drive.sector_count() * sector_size, u8(0))
  Drive.read(0, edit bytes)
  bytes.chunks(sector_size).map(sector => copy sector)
}

pub fn write_image(image: Image) {
  for number, sector in image { Drive.write(number, sector) }
  Drive.flush()
}

// Takes a disk's first sectors, less the zeros that end each.
pub fn image_from_hex(sectors: [Text]) -> Image {
  sectors.map(hex => {
    var bytes = codec.from_hex(hex) else panic("it's hex")
    bytes.grow_to(sector_size, 0)
    bytes
  })
}

// The old disks are from before the package used Random. They have 8 KiB segments and no secret.
pub const old_disk_size = 48 << 10

const old_superblock = "62616b6566733031600000000000000000200000817638f824565572"

pub fn old_empty_disk() -> Image {
  checkpoint = "30f1bcb078908bb54d0000000000000001000000000000000000000000000000"
    + "0000000004000000010000000000000000000000000000000000000001"
  image_from_hex([old_superblock, checkpoint, checkpoint])
}

// Has "one" in /a in its checkpoint, and "two" in /b in the log after that.
pub fn old_disk_with_files() -> Image {
  checkpoint = "36dd3879184e85d44e0000000000000002000000000000000100000000000000"
    + "000000000400000001000200000000000000000000020000000300000001"
  first = "46d4a369f16f8d5b30f1bcb078908bb50b000000220000006f6e65bc04a868e97dff4b"
    + "0101000000000000000300e9b2942a02010000000000000003000000000000000161"
  second = "343889190cf982fa36dd3879184e85d40b0000002200000074776f7ec67220d0dca7c6"
    + "0102000000000000000300a3b3d85202020000000000000003000000000000000162"
  image_from_hex([old_superblock, checkpoint, checkpoint, first, second])
}
