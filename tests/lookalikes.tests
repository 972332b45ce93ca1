// A reused segment still has old files past the end of the log, where mounting looks for more.

import bakefs { FileSystem, Secret }
import clock { FakeRandom }
import random
import ../core/layout { Layout }
import ../drive { Drive, PowerCut, SimDisk, sector_size }
import ./images { Image, old_disk_size, old_empty_disk, read_image, write_image }
import ./model { Step, ask, everything_in, random_step }

// Formats the drive with no secret, or else gives it an image and mounts that.
fn start(image: Image?) -> FileSystem {
  write_image(image else return FileSystem.format(8192))
  FileSystem.mount()
}

// Saves an audit file, and then the same upload again and again, which fills every segment.
fn work(image: Image?, upload: [u8], count: Size) -> FileSystem {
  var fs = start(image)
  fs.write("/audit", "812 g")
  for _ in 0..count {
    fs.write("/upload", upload)
    fs.sync()
  }

  fs.write("/last", "")
  fs.checkpoint()
  fs
}

// Does the same work on a disk of its own, and returns the sector that then removes the audit file.
fn rehearse_removal(image: Image?, count: Size) -> List<u8> {
  with Drive = SimDisk.new(old_disk_size) {
    var fs = work(image, [u8(0); 1000], count)
    before = read_image()
    fs.remove("/audit")
    fs.sync()
    read_image().first_where(sector => not before.has(sector)) else panic("the removal was written")
  }
}

test "a file's contents aren't taken for the log" with Drive = SimDisk.new(old_disk_size) {
  image: Image? = if each(true, false) { old_empty_disk() } else { none }
  count = each(30..60)

  // A chunk's header takes 24 bytes, so this puts the removal at the start of a sector.
  _ = work(image, List.filled(sector_size - 24, u8(0)) + rehearse_removal(image, count), count)
  Drive.restart(:nothing)
  mounted = FileSystem.mount()
  expect mounted.list("/") == ["audit", "last", "upload"]
  expect mounted.read("/audit") == "812 g".bytes
}

// In the summary of one small file, these names have the same xxHash, whatever its seed is.
const synced_name = "loaf-00VTjbiims------------------------6InrZ2q5----------------"
const later_name = "loaf-00NpC4CvE2------------------------6InrvzUv----------------"

// The sizes have the last chunk start where an upload's did, with its summary as the second sector.
fn work_up_to_a_sync(upload: [u8], count: Size) -> FileSystem {
  var fs = work(none, upload, count)
  fs.write(synced_name, "812 g".repeat(120))
  fs.checkpoint()
  fs.write(later_name, [u8(1); 480])
  fs
}

test "a file's contents don't complete a torn write" with Drive = SimDisk.new(old_disk_size) {
  count = each(30..36)
  summary = with Drive = SimDisk.new(old_disk_size) {
    var rehearsal = work_up_to_a_sync([u8(0); 1000], count)
    rehearsal.sync()
    read_image().first_where(sector => sector.contains(later_name)) else panic("it was written")
  }

  upload = List.filled(sector_size - 24, u8(0)) + summary.replace(later_name, synced_name)
  var fs = work_up_to_a_sync(upload, count)
  Drive.cut_power_after(0)
  expect fs.sync() fails PowerCut {}
  Drive.restart(:at_random(each(0..60)))
  expect FileSystem.mount().read(synced_name) == "812 g".repeat(120).bytes
}

// These are all the things that write a checkpoint. Only after one can the log end on old contents.
type Ending = format | mount | checkpoint | cleaning

// Besides the calls, this is all that can differ between a rehearsal and the real thing.
type Unknowns { secret: Secret, last_draws: u64 }

// Up to its ending, a replay always draws the same random numbers. So whoever rehearses one with
// the right secret knows every byte that was on the disk while files were being left there.
fn replay(unknowns: Unknowns, steps: [Step], ending: Ending) -> FileSystem {
  var fs = with Random = FakeRandom.new() {
    var known = FileSystem.format(8192, unknowns.secret)
    for step in steps { _ = ask(edit known, :change(step)) }
    known.sync()
    known
  }

  with Random = FakeRandom { seed: unknowns.last_draws } {
    match ending {
      :format => fs = FileSystem.format(8192, unknowns.secret)
      :mount => fs = FileSystem.mount()
      :checkpoint => fs.checkpoint()
      :cleaning => {
        so_far = fs.stats().checkpoints
        while fs.stats().checkpoints == so_far { fs.write("/busy", [u8(0); 4000]) }
        fs.sync()
      }
    }
  }

  fs
}

// Rehearses on one disk, and puts what that logs next in the very sectors where a second will look.
// That's the most that any file's contents could do.
fn expect_no_forgery(guess: Unknowns, real: Unknowns, ending: Ending, edit rng: random.Rng) {
  steps = List.filled_by(rng.below(40), _ => random_step(edit rng))
  (before, after) = with Drive = SimDisk.new(512 << 10) {
    var fs = replay(guess, steps, ending)
    so_far = read_image()
    fs.write("/forged", rng.bytes(rng.below(10_000)))
    fs.sync()
    (so_far, read_image())
  }

  with Drive = SimDisk.new(512 << 10) {
    files = everything_in(replay(real, steps, ending))

    // Contents only ever go in segments, so they can't replace a checkpoint.
    for number in Layout.plan(after.size, 8192).sector_of(0, 0)..after.size {
      if after[number] != before[number] { Drive.write(number, after[number]) }
    }

    expect everything_in(FileSystem.mount()) == files
  }
}

test "knowing every call and the secret can't add to the log" (seed: u32, ending: Ending) {
  var rng = random.new(seed)
  real = Unknowns { secret: if rng.chance(0.5) { 0 } else { rng.below(1 << 55) }, last_draws: 2 }
  expect_no_forgery(Unknowns { ..real, last_draws: 3 }, real, ending, edit rng)
}

test "another secret can't add to the log, even if Random is foreseen" (seed: u32, ending: Ending) {
  var rng = random.new(seed)
  real = Unknowns { secret: rng.below(1 << 55), last_draws: 2 }
  guess = if rng.chance(0.5) { 0 } else { rng.below(1 << 55) }
  expect_no_forgery(Unknowns { ..real, secret: guess }, real, ending, edit rng)
}
