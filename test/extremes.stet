// The loads that are hardest for the design, at a size that would show any quadratic cost.

import bakefs { Error, FileSystem, SegmentSize }
import random
import ../drive { Drive, SimDisk }

data WrongContents { path: Text }

fn check(fs: FileSystem, path: Str, expected: [u8]) {
  if fs.read(path) != expected { fail WrongContents { path } }
}

// Fills the disk with tiny files in one directory, and then replaces them at random, so that no
// segment empties by itself.
fn churn_a_full_disk(segment_size: SegmentSize) {
  var fs = FileSystem.format(segment_size), versions = List<Int>(), rng = random.new(1)
  loop {
    fs.write("/{versions.size}", "version 000000") catch Error.no_space { break }
    versions.push(0)
  }

  for version in 1..=300_000 {
    n = rng.below(versions.size)
    fs.remove("/{n}")
    fs.write("/{n}", "version {version.zero_pad(6)}")
    versions[n] = version
  }

  fs.sync()
  Console.print("{versions.size} files: {fs.stats()}")
  mounted = FileSystem.mount()
  for n, version in versions { check(mounted, "/{n}", "version {version.zero_pad(6)}") }
}

// Keeps appending to a file that takes most of the disk.
fn grow_a_large_file() {
  var fs = FileSystem.format(), rng = random.new(2)
  var contents = rng.bytes(16 << 20)
  fs.write("/ledger", contents)
  for _ in 0..100_000 {
    line = rng.bytes(20)
    fs.append("/ledger", line)
    contents.extend(line)
  }

  fs.sync()
  check(FileSystem.mount(), "/ledger", contents)
}

fn main() {
  with Drive = SimDisk.new(32 << 20) {
    churn_a_full_disk(8192)
    churn_a_full_disk(1 << 20)
    grow_a_large_file()
  }
}
