// A write counts only if all of it arrived, however much the bytes that it was to replace are like
// its own.

import bakefs { FileSystem }
import crc
import random
import xxh
import ../core/layout { Layout }
import ../drive { Drive, SimDisk, sector_size }
import ./faults { crc_polynomial }
import ./images { Image, disk_without_digests, old_disk_size, read_image, write_image }

// Each checkpoint gives the log a different history, but leaves the file in the same place.
fn disk_with(contents: [u8], checkpoints: Size) -> Image {
  with Drive = SimDisk.new(64 << 10) {
    var fs = FileSystem.format(8192)
    for _ in 0..checkpoints { fs.checkpoint() }
    fs.write("/rye", contents)
    fs.sync()
    read_image()
  }
}

test "a write is kept just if none of its sectors is stale" (seed: u32) {
  var rng = random.new(seed)
  contents = rng.bytes(5 + rng.below(7000))
  var lookalike = copy contents
  for _ in 0..=rng.below(8) {
    at = rng.below(contents.size - 4)
    for i, bits in crc_polynomial { lookalike[at + i] ^= bits }
  }

  (written, stale) = (disk_with(contents, 0), disk_with(lookalike, 1))
  first = 5  // The log starts after the superblock and the checkpoints.
  expect written[first][24..].starts_with(contents.first_items(100))

  var torn = copy written, is_whole = true
  for sector in first..first + 16 {
    if rng.chance(0.7) { continue }
    if stale[sector] != written[sector] { is_whole = false }
    torn[sector] = stale[sector]
  }

  with Drive = SimDisk.new(64 << 10) {
    write_image(torn)
    fs = FileSystem.mount()
    if is_whole { expect fs.read("/rye") == contents } else { expect fs.list("/").is_empty() }
  }
}

// Changes a block of 64-byte records that are all alike, and keeps its CRC and its chunk's xxHash.
// The second sum undoes what the first does to the hash, and the records that are changed spell
// CRC-32C's polynomial.
fn change_unseen(edit block: [u8], amount: u64) {
  for bit in 0..40 {
    if crc_polynomial[bit / 8] & (u8(1) << (bit % 8)) == 0 { continue }
    edit record = block[64 * bit..]
    record.store_le64(0, record.load_le64(0) +% amount *% 0xba79078168d4baf)
    record.store_le64(32, record.load_le64(32) +% amount *% 0x9c90005b80000000)
  }
}

type Forgery = nothing | in_a_block | in_the_summary | no_digest

test "a write isn't kept for having the right CRCs and xxHashes" (seed: u32, forgery: Forgery)
    with Drive = SimDisk.new(360 << 10) {
  var rng = random.new(seed), fs = FileSystem.format(64 << 10)
  contents = List.filled(40 + rng.below(24), rng.bytes(64)).join([])
  name = "n".repeat(1 + rng.below(255))
  fs.write(name, contents)
  fs.sync()

  sector = Layout.plan(Drive.sector_count(), 64 << 10).sector_of(0, 0)
  var chunk = List.filled(10 * sector_size, u8(0))
  Drive.read(sector, edit chunk)
  start = 24 + contents.size + 8
  end = start + 15 + 18 + name.size
  match forgery {
    :nothing => {}
    :in_a_block => change_unseen(edit chunk[24 + 8 * rng.below(4)..], u64(1 + rng.below(16)))
    :in_the_summary => chunk[rng.between(start, end - 1)] ^= u8(1 + rng.below(255))
    :no_digest => {
      // The block takes in the digest, so the chunk looks like one from before there were any.
      chunk.store_le16(start + 9, u16(contents.size + 8))
      chunk.store_le32(start + 11, crc.crc32c(0, chunk[24..start]))
    }
  }

  // Any summary is granted the header's checksum, as if its writer had found a collision.
  chunk.store_le64(0, xxh.xxh64(chunk[start..end], seed: xxh.xxh64(chunk[8..24])))
  Drive.write(sector, chunk)
  mounted = FileSystem.mount()
  if forgery == :nothing {
    expect mounted.read(name) == contents
  } else {
    expect mounted.list("/").is_empty()
  }
}

test "a disk whose chunks have no digests still rolls forward"
    with Drive = SimDisk.new(old_disk_size) {
  write_image(disk_without_digests())
  var fs = FileSystem.mount()
  fs.append("/bun", "s")
  fs.sync()
  mounted = FileSystem.mount()
  expect mounted.read("/rye") == "crust".bytes and mounted.read("/bun") == "crumbs".bytes
}
