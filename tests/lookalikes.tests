// A reused segment still has old files past the end of the log, where mounting looks for more.

import bakefs { FileSystem, Secret }
import random
import ../drive { Drive, SimDisk, sector_size }
import ./images { Image, old_disk_size, old_empty_disk, read_image, write_image }
import ./model { Step, ask, everything_in, random_step }

// Formats the drive with no secret, or else gives it an image and mounts that.
fn start(image: Image?) -> FileSystem {
  write_image(image else return FileSystem.format(8192))
  FileSystem.mount()
}

// Saves an audit file, and then the same upload again and again, which fills every segment.
fn work(image: Image?, upload: [u8], count: Size) -> FileSystem {
  var fs = start(image)
  fs.write("/audit", "812 g")
  for _ in 0..count {
    fs.write("/upload", upload)
    fs.sync()
  }

  fs.write("/last", "")
  fs.checkpoint()
  fs
}

// Does the same work on a disk of its own, and returns the sector that then removes the audit file.
fn rehearse_removal(image: Image?, count: Size) -> List<u8> {
  with Drive = SimDisk.new(old_disk_size) {
    var fs = work(image, [u8(0); 1000], count)
    before = read_image()
    fs.remove("/audit")
    fs.sync()
    read_image().first_where(sector => not before.has(sector)) else panic("the removal was written")
  }
}

test "a file's contents aren't taken for the log" with Drive = SimDisk.new(old_disk_size) {
  image: Image? = if each(true, false) { old_empty_disk() } else { none }
  count = each(30..60)

  // A chunk's header takes 24 bytes, so this puts the removal at the start of a sector.
  _ = work(image, List.filled(sector_size - 24, u8(0)) + rehearse_removal(image, count), count)
  Drive.restart(:nothing)
  mounted = FileSystem.mount()
  expect mounted.list("/") == ["audit", "last", "upload"]
  expect mounted.read("/audit") == "812 g".bytes
}

fn replay(secret: Secret, steps: [Step], should_mount: Bool) -> FileSystem {
  var fs = FileSystem.format(8192, secret)
  for step in steps { _ = ask(edit fs, :change(step)) }
  fs.sync()
  if should_mount { FileSystem.mount() } else { fs }
}

test "a disk with another secret can't add to the log" (seed: u32, should_mount: Bool) {
  var rng = random.new(seed)
  (secret, guess) = (rng.below(1 << 55), if rng.chance(0.5) { 0 } else { rng.below(1 << 55) })
  steps = List.filled_by(rng.below(40), _ => random_step(edit rng))
  (before, after) = with Drive = SimDisk.new(512 << 10) {
    var fs = replay(guess, steps, should_mount)
    so_far = read_image()
    fs.write("/forged", rng.bytes(rng.below(10_000)))
    fs.sync()
    (so_far, read_image())
  }

  with Drive = SimDisk.new(512 << 10) {
    files = everything_in(replay(secret, steps, should_mount))
    for number, sector in after {
      if sector != before[number] { Drive.write(number, sector) }
    }

    expect everything_in(FileSystem.mount()) == files
  }
}
