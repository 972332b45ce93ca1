// Clears a year of 100,001 files, and then full disks that are as wide and as deep as can be.

import bakefs { Error, FileSystem, SegmentSize }
import ../drive { Drive, SimDisk }
import ./goals { demand }

fn write_a_year(edit fs: FileSystem) {
  fs.make_directory("/year")
  for day in 0..100 {
    fs.make_directory("/year/{day}")
    for loaf in 0..1000 { fs.write("/year/{day}/{loaf}", [u8(7); 100]) }
  }

  var path = "/year"
  for _ in 0..1000 {
    path.add("/deeper")
    fs.make_directory(path)
  }

  fs.write("{path}/loaf", "812 g")
}

fn is_empty(fs: FileSystem) -> Bool { fs.list("/").is_empty() and fs.space().used == 0 }

fn clear_a_year() {
  var disk = SimDisk.new(48 << 20)
  with Drive = edit disk {
    var fs = FileSystem.format()
    write_a_year(edit fs)
    start = Clock.monotonic()
    count = fs.clear("/year")
    taken = Clock.monotonic() - start
    Console.print("cleared {count} files in {taken.ms()} ms")
    demand(count == 100_001, "every file is counted")
    demand(taken < 1s, "it takes under a second")
    demand(is_empty(fs), "nothing is left")
    fs.sync()
  }

  disk.restart(:everything)
  with Drive = edit disk { demand(is_empty(FileSystem.mount()), "nothing comes back") }
}

// Each round adds one file, and to go deep also moves all that's there down a level.
fn clear_a_full_disk(segment_size: SegmentSize, is_deep: Bool) {
  var fs = FileSystem.format(segment_size), written = 0
  fs.make_directory("/d")
  loop {
    {
      fs.write("/d/{written}", "x")
      written += 1
      if is_deep {
        fs.make_directory("/e")
        fs.rename("/d", "/e/d")
        fs.rename("/e", "/d")
      }
    } catch Error.no_space {
      break
    }
  }

  start = Clock.monotonic()
  count = fs.list("/").sum(name => fs.clear(name))
  taken = Clock.monotonic() - start
  Console.print("cleared {count} files from a full disk in {taken.ms()} ms")
  demand(count == written, "every file is counted")
  demand(taken < 10us * count, "it takes under a second for each 100,000 files")
  fs.sync()
  demand(is_empty(fs) and is_empty(FileSystem.mount()), "nothing is left")
}

fn main() {
  clear_a_year()
  with Drive = SimDisk.new(48 << 20) {
    for is_deep in [false, true] {
      clear_a_full_disk(256 << 10, is_deep)
      clear_a_full_disk(8192, is_deep)
    }
  }
}
