// A reused segment still has old files past the end of the log, where mounting looks for more.

import bakefs { FileSystem, Secret }
import random
import ../drive { Drive, SimDisk, sector_size }
import ./model { Step, ask, everything_in, random_step }

fn sectors() -> List<List<u8>> {
  var bytes = List.filled(Drive.sector_count() * sector_size, u8(0))
  Drive.read(0, edit bytes)
  bytes.chunks(sector_size).map(sector => copy sector)
}

// Saves an audit file, and then the same upload again and again, which fills every segment.
fn work(secret: Secret, upload: [u8], count: Size) -> FileSystem {
  var fs = FileSystem.format(8192, secret)
  fs.write("/audit", "812 g")
  for _ in 0..count {
    fs.write("/upload", upload)
    fs.sync()
  }

  fs.write("/last", "")
  fs.checkpoint()
  fs
}

// Does the same work on a disk of its own, and returns the sector that then removes the audit file.
fn rehearse_removal(count: Size) -> List<u8> {
  with Drive = SimDisk.new(48 << 10) {
    var fs = work(0, [u8(0); 1000], count)
    before = sectors()
    fs.remove("/audit")
    fs.sync()
    sectors().first_where(sector => not before.has(sector)) else panic("the removal was written")
  }
}

test "a file's contents aren't taken for the log" with Drive = SimDisk.new(48 << 10) {
  count = each(30..36)

  // A chunk's header takes 24 bytes, so this puts the removal at the start of a sector.
  _ = work(
    Random.below(1 << 55),
    List.filled(sector_size - 24, u8(0)) + rehearse_removal(count),
    count,
  )
  Drive.restart(:nothing)
  expect FileSystem.mount().list("/") == ["audit", "last", "upload"]
}

fn replay(secret: Secret, steps: [Step], should_mount: Bool) -> FileSystem {
  var fs = FileSystem.format(8192, secret)
  for step in steps { _ = ask(edit fs, :change(step)) }
  fs.sync()
  if should_mount { FileSystem.mount() } else { fs }
}

test "a disk with another secret can't add to the log" (seed: u32, should_mount: Bool) {
  var rng = random.new(seed)
  (secret, guess) = (rng.below(1 << 55), if rng.chance(0.5) { 0 } else { rng.below(1 << 55) })
  steps = List.filled_by(rng.below(40), _ => random_step(edit rng))
  (before, after) = with Drive = SimDisk.new(512 << 10) {
    var fs = replay(guess, steps, should_mount)
    so_far = sectors()
    fs.write("/forged", rng.bytes(rng.below(10_000)))
    fs.sync()
    (so_far, sectors())
  }

  with Drive = SimDisk.new(512 << 10) {
    files = everything_in(replay(secret, steps, should_mount))
    for number, sector in after {
      if sector != before[number] { Drive.write(number, sector) }
    }

    expect everything_in(FileSystem.mount()) == files
  }
}
