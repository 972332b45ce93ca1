// Lists a directory again and again, after it has had a backlog of 300,000 files.

import bakefs { FileSystem }
import ../drive { Drive, SimDisk }
import ./goals { demand }

const count = 300_000

fn time_rounds(edit fs: FileSystem, title: Str) -> Duration {
  start = Clock.monotonic()
  for n in 0..count {
    fs.write("/in/new-{n}", "x")
    names = fs.list("/in")
    demand(names is [only] and only == "new-{n}", "each listing has just the new file")
    for name in names { fs.remove("/in/{name}") }
  }

  taken = Clock.monotonic() - start
  Console.print("{title}: {taken.ms()} ms")
  taken
}

fn main() {
  for should_move in [false, true] {
    with Drive = SimDisk.new(48 << 20) {
      var fs = FileSystem.format()
      for path in ["/in", "/done"] { fs.make_directory(path) }
      usual = time_rounds(edit fs, "no backlog")
      for n in 0..count { fs.write("/in/{n}", "x") }
      for n in 0..count {
        if should_move { fs.rename("/in/{n}", "/done/{n}") } else { fs.remove("/in/{n}") }
      }

      // The goal is a second. A machine that's slow or busy shows in the usual time too.
      taken = time_rounds(edit fs, if should_move { "moved backlog" } else { "removed backlog" })
      demand(taken < max(1s, usual * 10), "a backlog that's gone doesn't slow listing")
    }
  }
}
