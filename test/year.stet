// Clears a year of 100,001 files, one of which is a thousand directories down.

import bakefs { FileSystem }
import ../drive { Drive, SimDisk }

data Missed { goal: Text }

fn demand(is_met: Bool, goal: Str) {
  if not is_met { fail Missed { goal } }
}

fn write_a_year(edit fs: FileSystem) {
  fs.make_directory("/year")
  for day in 0..100 {
    fs.make_directory("/year/{day}")
    for loaf in 0..1000 { fs.write("/year/{day}/{loaf}", [u8(7); 100]) }
  }

  var path = "/year"
  for _ in 0..1000 {
    path.add("/deeper")
    fs.make_directory(path)
  }

  fs.write("{path}/loaf", "812 g")
}

fn is_empty(fs: FileSystem) -> Bool { fs.list("/").is_empty() and fs.space().used == 0 }

fn main() {
  var disk = SimDisk.new(48 << 20)
  with Drive = edit disk {
    var fs = FileSystem.format()
    write_a_year(edit fs)
    start = Clock.monotonic()
    count = fs.clear("/year")
    taken = Clock.monotonic() - start
    Console.print("cleared {count} files in {taken.ms()} ms")
    demand(count == 100_001, "every file is counted")
    demand(taken < 1s, "it takes under a second")
    demand(is_empty(fs), "nothing is left")
    fs.sync()
  }

  disk.restart(:everything)
  with Drive = edit disk { demand(is_empty(FileSystem.mount()), "nothing comes back") }
}
