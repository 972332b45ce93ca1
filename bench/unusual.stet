// Times loads that are unlike load.stet's, to show that tuning for that one hasn't hurt them.

import bakefs { FileSystem }
import random
import ../drive { Drive, SimDisk }

fn tiny_disks() {
  for _ in 0..5000 {
    with Drive = SimDisk.new(64 << 10) {
      var fs = FileSystem.format(8192)
      fs.write("/rye", "crust")
      fs.sync()
      _ = FileSystem.mount().read("/rye")
    }
  }
}

// Has long names in many deep directories, and uses them at random.
fn scattered_files(edit fs: FileSystem) {
  var rng = random.new(1), paths = List<Text>()
  for site in 0..2000 {
    directory = "/bakery-number-{site}/inspections"
    fs.make_directory("/bakery-number-{site}")
    fs.make_directory(directory)
    for n in 0..10 { paths.push("{directory}/inspection-of-loaf-{n}.txt") }
  }

  noise = rng.bytes(1500)
  for _ in 0..1_000_000 {
    path = paths[rng.below(paths.size)]
    match rng.below(4) {
      0 => fs.write(path, noise[..rng.below(noise.size)])
      1 => fs.append(path, noise[..rng.below(100)])
      else => if fs.info(path) is not none { _ = fs.read(path) }
    }
  }
}

fn large_files(edit fs: FileSystem) {
  var rng = random.new(2)
  contents = rng.bytes(3 << 20)
  for n in 0..300 {
    path = "/{n % 5}"
    fs.write(path, contents)
    for _ in 0..100 {
      fs.write_at(path, rng.below(contents.size), contents[..5000])
    }

    _ = fs.read(path)
  }
}

fn time<E>(title: Str, work: fn() fails E) {
  start = Clock.monotonic()
  work()
  Console.print("{title}: {(Clock.monotonic() - start).ms()} ms")
}

fn main() {
  time("tiny disks", () => tiny_disks())
  with Drive = SimDisk.new(48 << 20) {
    var fs = FileSystem.format()
    time("scattered files", () => scattered_files(edit fs))
    fs = FileSystem.format()
    time("large files", () => large_files(edit fs))
  }
}
