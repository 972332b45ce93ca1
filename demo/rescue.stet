// This is README.md's example of a rescue.

import bakefs { FileSystem, Rescue }
import ../drive { Drive, SimDisk }

fn main() {
  var worn = SimDisk.new(8 << 20), fresh = SimDisk.new(8 << 20)
  with Drive = edit worn {
    var line = FileSystem.format()
    line.make_directory("/audit")
    for n in 1..=3 {
      line.write("/audit/loaf-{n}", "81{n} g")
      line.sync()
    }
  }

  worn.spoil(254)  // This sector has the second loaf.
  rescue = with Drive = edit worn { Rescue.open() }
  for path in rescue.report.left_out { Console.print("left out {path}") }
  if rescue.report.may_lack_more { Console.print("something may be missing or out of date") }

  var fs = with Drive = edit fresh { FileSystem.format() }
  var directories: List<Text> = [""]
  while directories.pop() is some(directory) {
    for name in rescue.list(directory) {
      path = "{directory}/{name}"
      if rescue.info(path)?.kind == :directory {
        with Drive = edit fresh { fs.make_directory(path) }
        directories.push(path)
      } else {
        contents = with Drive = edit worn { rescue.read(path) }
        with Drive = edit fresh { fs.write(path, contents) }
        Console.print("copied {path}")  // /lost+found/1/loaf-3, and then /audit/loaf-1
      }
    }
  }

  with Drive = edit fresh { fs.checkpoint() }
}
