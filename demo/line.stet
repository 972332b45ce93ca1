// A simulated bakery line. Every loaf leaves an inspection file of 40 to 240 bytes. One in 25 is
// kept for audit, and each of the others is deleted after some 5,000 more loaves, on average.

import bakefs { FileSystem }
import random
import ../drive { Drive, PowerCut, SimDisk, Traffic }

const loaves_waiting = 5000
const loaves_per_sync = 1000
const segment_size = 64 << 10

pub data Report {
  baking_time: Duration,
  stats: bakefs.Stats,
  space: bakefs.Space,
  traffic: Traffic,
  mounting_time: Duration,
  files_checked: Size,
}

pub data LostFile { path: Text }

// The loaves whose files should exist.
type Line { kept: List<Int> = [], waiting: List<Int> = [] }

fn is_audited(loaf: Int) -> Bool { loaf % 25 == 0 }

fn path_of(loaf: Int) -> Text {
  if is_audited(loaf) { "/audit/{loaf}" } else { "/line/{loaf}" }
}

fn inspection_of(loaf: Int) -> Text {
  var rng = random.new(loaf)
  notes = "ok ".repeat(rng.below(68))
  "loaf={loaf} grams={rng.between(780, 820)} core={rng.between(93, 99)}C notes={notes}"
}

fn Line.bake(edit self, edit fs: FileSystem, loaves: Size) {
  var rng = random.new(1)
  fs.make_directory("/audit")
  fs.make_directory("/line")
  for loaf in 1..=loaves {
    fs.write(path_of(loaf), inspection_of(loaf))
    if is_audited(loaf) { @kept.push(loaf) } else { @waiting.push(loaf) }
    if @waiting.size > loaves_waiting {
      fs.remove(path_of(@waiting.swap_remove(rng.below(@waiting.size))))
    }

    if loaf % loaves_per_sync == 0 { fs.sync() }
  }

  fs.sync()
}

// Bakes, cuts the power in the middle of one more write, mounts, and checks every synced file.
pub fn run(loaves: Size, disk_size: Size) -> Report {
  var disk = SimDisk.new(disk_size), line = Line {}
  var fs = with Drive = edit disk { FileSystem.format(segment_size) }
  disk.reset_traffic()

  start = Clock.monotonic()
  with Drive = edit disk { line.bake(edit fs, loaves) }
  baking_time = Clock.monotonic() - start
  (stats, space, traffic) = (fs.stats(), fs.space(), disk.traffic)

  disk.cut_power_after(0)
  with Drive = edit disk {
    fs.write("/unfinished", inspection_of(0).repeat(20))
    fs.sync()
  } catch PowerCut(_) {}

  disk.restart(:at_random(loaves))

  with Drive = edit disk {
    restart = Clock.monotonic()
    mounted = FileSystem.mount()
    mounting_time = Clock.monotonic() - restart
    files_checked = check(mounted, "/audit", line.kept) + check(mounted, "/line", line.waiting)
    Report { baking_time, stats, space, traffic, mounting_time, files_checked }
  }
}

// Returns how many files it checked, which are all that the directory has.
fn check(fs: FileSystem, directory: Str, loaves: [Int]) -> Size {
  if fs.list(directory).size != loaves.size { fail LostFile { path: directory } }
  for loaf in loaves {
    path = path_of(loaf)
    if fs.read(path) != inspection_of(loaf).bytes { fail LostFile { path } }
  }

  loaves.size
}
