// Copies sectors from and to a drive, and has disks that an earlier version wrote.

import codec
import ../drive { Drive, sector_size }

pub type Image = List<List<u8>>

pub fn read_image() -> Image {
  var bytes = List.filled(Drive.sector_count() * sector_size, u8(0))
  Drive.read(0, edit bytes)
  bytes.chunks(sector_size).map(sector => copy sector)
}

pub fn write_image(image: Image) {
  for number, sector in image { Drive.write(number, sector) }
  Drive.flush()
}

// Takes a disk's first sectors, less the zeros that end each.
fn image_from_hex(sectors: [Text]) -> Image {
  sectors.map(hex => {
    var bytes = codec.from_hex(hex) else panic("it's hex")
    bytes.grow_to(sector_size, 0)
    bytes
  })
}

// The old disks are from before the package used Random. They have 8 KiB segments and no secret.
pub const old_disk_size = 48 << 10

const old_superblock = "62616b6566733031600000000000000000200000817638f824565572"

pub fn old_empty_disk() -> Image {
  checkpoint = "30f1bcb078908bb54d0000000000000001000000000000000000000000000000"
    + "0000000004000000010000000000000000000000000000000000000001"
  image_from_hex([old_superblock, checkpoint, checkpoint])
}

// This covers one file, with one chunk of one sector.
const old_checkpoint = "36dd3879184e85d44e0000000000000002000000000000000100000000000000"
  + "000000000400000001000200000000000000000000020000000300000001"

// Has "one" in /a in its checkpoint, and "two" in /b in the log after that.
pub fn old_disk_with_files() -> Image {
  first = "46d4a369f16f8d5b30f1bcb078908bb50b000000220000006f6e65bc04a868e97dff4b"
    + "0101000000000000000300e9b2942a02010000000000000003000000000000000161"
  second = "343889190cf982fa36dd3879184e85d40b0000002200000074776f7ec67220d0dca7c6"
    + "0102000000000000000300a3b3d85202020000000000000003000000000000000162"
  image_from_hex([old_superblock, old_checkpoint, old_checkpoint, first, second])
}

// This one is older still. It has "crust" in /rye in its checkpoint, and "crumb" in /bun in the
// log.
pub fn disk_without_digests() -> Image {
  first = "ba787d1e6afeca5830f1bcb078908bb5050000002400000063727573740101000000000000000500"
    + "c74f985b020100000000000000050000000000000003727965"
  second = "7edb6c2cadfbeade36dd3879184e85d405000000240000006372756d620102000000000000000500"
    + "4b0c79a602020000000000000005000000000000000362756e"
  image_from_hex([old_superblock, old_checkpoint, old_checkpoint, first, second])
}

// Takes the bytes that aren't zeros, each run with its offset on the disk.
fn image_from_runs(runs: List<(Size, Text)>) -> Image {
  var bytes = List<u8>()
  for (offset, hex) in runs {
    bytes.grow_to(offset, 0)
    bytes.append(codec.from_hex(hex) else panic("it's hex"))
  }

  bytes.grow_to(bytes.size.round_up(sector_size), 0)
  bytes.chunks(sector_size).map(sector => copy sector)
}

// The salted disks are from the last version that linked each chunk by the one before it. This one
// has "one" in /a in its checkpoint. Its log goes on into a second segment, with "two" in /b.
pub fn salted_disk_with_files() -> Image {
  image_from_runs([
    (0, "62616b6566733031600000000000000000200000817638f824565572"),
    (512, "26bc41e66900ebde5600000000000000020000000000000001000000000000000000000004000000"),
    (552, "010002000000000000000000000200000003000000010000000000000000000000000000000098d5"),
    (592, "b41372eeafa8"),
    (1024, "26bc41e66900ebde5600000000000000020000000000000001000000000000000000000004000000"),
    (1064, "010002000000000000000000000200000003000000010000000000000000000000000000000098d5"),
    (1104, "b41372eeafa8"),
    (1536, "85bbc14f915c418b381703fbd1e48d590b000000220000006f6e659114bd669ca7d6840101000000"),
    (1576, "000000000300e9b2942a02010000000000000003000000000000000161"),
    (2048, "0afd7ccd9bb55fec26bc41e66900ebdea80f000095"),
    (6072, "6722375a8703fac00102000000000000000002c0edfc300102000000010000000002c0edfc300102"),
    (6112, "000000020000000002c0edfc300102000000030000000002c0edfc300102000000040000000002c0"),
    (6152, "edfc300102000000050000000002c0edfc300102000000060000000002c0edfc3001020000000700"),
    (6192, "0000a00117d8dd22020200000000000000a00f0000000000000666696c6c65720402"),
    (6656, "2937add36382f0370afd7ccd9bb55fec080a00004b"),
    (9240, "a5ad020baf9105dd0102000000000000000002c0edfc300102000000010000000002c0edfc300102"),
    (9280, "000000020000000002c0edfc300102000000030000000002c0edfc300102000000040000000002c0"),
    (9320, "edfc30"),
    (9728, "299620a61eef0ca32937add36382f037a80500004a"),
    (11192, "369fdd018e7ffad30102000000050000000002c0edfc300102000000060000000002c0edfc300102"),
    (11232, "00000007000000a00117d8dd22020200000000000000a00f0000000000000666696c6c65720402"),
    (11776, "d44f923282c76fc1299620a61eef0ca30b0000002200000074776feed13e2de0cad0690102000000"),
    (11816, "000000000300a3b3d85202020000000000000003000000000000000162"),
  ])
}

// A disk of 1 MiB, on which /monday was made and synced. Then it got 20,000 zeros in /filler,
// "mine" in /lost+found, "812 g" in /monday/loaf, and a checkpoint.
pub fn salted_disk_with_monday() -> Image {
  image_from_runs([
    (0, "62616b656673303100080000000000000020000022776f6d8fb2a896"),
    (512, "5a40c63d5c5fcaaef30000000000000002000000000000000400000000000000020000007c000000"),
    (552, "010020000001000000000000000f000000ff7f010020000001000000000000000f000000ff7f0100"),
    (592, "160000030000000000000010000000ffff"),
    (730, "0100000000000000000000000000000000f7e4bc245c69ee8b"),
    (10752, "5a40c63d5c5fcaaef30000000000000002000000000000000400000000000000020000007c000000"),
    (10792, "010020000001000000000000000f000000ff7f010020000001000000000000000f000000ff7f0100"),
    (10832, "160000030000000000000010000000ffff"),
    (10970, "0100000000000000000000000000000000f7e4bc245c69ee8b"),
    (20992, "c4e58387db05b16574eb23db01a3e6ce08000000180000005c37b01642545a0b0301000000000000"),
    (21032, "000000000000000000066d6f6e646179"),
    (21504, "4376a61100764bf8c4e58387db05b165081c0000d2"),
    (28696, "b8aea7e7f6cc49d80102000000000000000002c0edfc300102000000010000000002c0edfc300102"),
    (28736, "000000020000000002c0edfc300102000000030000000002c0edfc300102000000040000000002c0"),
    (28776, "edfc300102000000050000000002c0edfc300102000000060000000002c0edfc3001020000000700"),
    (28816, "00000002c0edfc300102000000080000000002c0edfc300102000000090000000002c0edfc300102"),
    (28856, "0000000a0000000002c0edfc3001020000000b0000000002c0edfc3001020000000c0000000002c0"),
    (28896, "edfc3001020000000d0000000002c0edfc30"),
    (29184, "1a7bb2c63c2eb34c4376a61100764bf8081e0000e1"),
    (36888, "98825eacf85e43dc01020000000e0000000002c0edfc3001020000000f0000000002c0edfc300102"),
    (36928, "000000100000000002c0edfc300102000000110000000002c0edfc300102000000120000000002c0"),
    (36968, "edfc300102000000130000000002c0edfc300102000000140000000002c0edfc3001020000001500"),
    (37008, "00000002c0edfc300102000000160000000002c0edfc300102000000170000000002c0edfc300102"),
    (37048, "000000180000000002c0edfc300102000000190000000002c0edfc3001020000001a0000000002c0"),
    (37088, "edfc3001020000001b0000000002c0edfc3001020000001c0000000002c0edfc30"),
    (37376, "42c2c9acb09828a51a7bb2c63c2eb34c311400000d01"),
    (42552, "6d696e6538313220677090cc98ed9f04c701020000001d0000000002c0edfc3001020000001e0000"),
    (42592, "000002c0edfc3001020000001f0000000002c0edfc300102000000200000000002c0edfc30010200"),
    (42632, "0000210000000002c0edfc300102000000220000000002c0edfc300102000000230000000002c0ed"),
    (42672, "fc300102000000240000000002c0edfc300102000000250000000002c0edfc300102000000260000"),
    (42712, "000002c0edfc300102000000270000002000aa36918a020200000000000000204e00000000000006"),
    (42752, "66696c6c65720103000000000000000400821f86ff02030000000000000004000000000000000a6c"),
    (42792, "6f73742b666f756e640104000000000000000500366695e302040000000100000005000000000000"),
    (42832, "00046c6f6166"),
  ])
}
