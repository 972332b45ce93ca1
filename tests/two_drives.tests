// A file system is given a drive that isn't its own.

import bakefs { Error, FileSystem, Secret }
import random
import ../drive { Drive, SimDisk }
import ./images { read_image, write_image }
import ./model { Call, Model, ask, everything_in, odd_call, random_step }

// Returns a new disk, and the file system that formatted it.
fn formatted(secret: Secret = 0) -> (SimDisk, FileSystem) {
  var disk = SimDisk.new(1 << 20)
  fs = with Drive = edit disk { FileSystem.format(8192, secret) }
  (disk, fs)
}

test "a file system doesn't write over another one's disk, or a copy of its own sectors" {
  var (_, fs_a) = formatted()
  var (b, fs_b) = formatted()
  with Drive = edit b {
    fs_b.write("/b", "rye")
    fs_b.sync()
    traffic = Drive.traffic
    expect fs_a.write("/a", "wheat") fails Error.halted
    expect fs_a.sync() fails Error.halted
    expect Drive.traffic == traffic

    Drive.restart(:everything)
    fs_b = FileSystem.mount()
    expect fs_b.list("/") == ["b"] and fs_b.read("/b") == "rye".bytes
  }

  image = with Drive = edit b { read_image() }
  with Drive = SimDisk.new(1 << 20) {
    write_image(image)
    expect FileSystem.mount().read("/b") == "rye".bytes
    expect fs_b.write("/c", "oat") fails Error.halted
  }

  with Drive = edit b { fs_b.write("/c", "oat") }
}

test "every call is refused on the wrong drive, and the file system then carries on with its own" {
  var (a, fs_a) = formatted(secret: 7)
  var (b, fs_b) = formatted(secret: 7)
  with Drive = edit a { fs_a.write("/kept", "spelt") }

  calls: List<Call> = [
    :read("/kept"),
    :read_at("/kept", 1, 2),
    :change(:write("/kept", "oat")),
    :change(:write_at("/kept", 1, "m")),
    :change(:append("/kept", "s")),
    :change(:make_directory("/shelf")),
    :change(:rename("/kept", "/moved")),
    :change(:remove("/kept")),
    :change(:clear("/kept")),
    :change(:sync),
    :change(:checkpoint),
  ]
  with Drive = edit b {
    traffic = Drive.traffic
    for call in calls { expect ask(edit fs_a, call) == :refused(:halted) }
    expect fs_a.list("/") == ["kept"] and Drive.traffic == traffic

    fs_b.write("/b", "rye")
    fs_b.sync()
    expect fs_b.read("/b") == "rye".bytes
  }

  with Drive = edit a {
    fs_a.sync()
    Drive.restart(:everything)
    mounted = FileSystem.mount()
    expect mounted.list("/") == ["kept"] and mounted.read("/kept") == "spelt".bytes
  }
}

const line_size = 64 << 10

type Line { disk: SimDisk, fs: FileSystem, expected: Model }

fn Line.new(take disk: SimDisk) -> Line {
  fs = with Drive = edit disk { FileSystem.format(8192) }
  expected = Model { capacity: fs.space().capacity, segment_size: 8192 }
  Line { disk, fs, expected }
}

fn Line.remount(edit self, should_restart: Bool) {
  with Drive = edit @disk {
    @fs.sync()
    if should_restart { Drive.restart(:everything) }
    @fs = FileSystem.mount()
    expect everything_in(@fs) == @expected.items
  }
}

// Returns a line with the same files, on a copy of the SimDisk or on a new one with its sectors.
fn Line.twin(edit self, is_new: Bool) -> Line {
  image = with Drive = edit @disk {
    @fs.sync()
    read_image()
  }

  var disk = if is_new { SimDisk.new(line_size) } else { copy @disk }
  fs = with Drive = edit disk {
    write_image(image)
    FileSystem.mount()
  }

  Line { disk, fs, expected: @expected }
}

fn Line.call(edit self, call: Call) {
  with Drive = edit @disk { expect ask(edit @fs, call) == @expected.ask(call) }
}

fn Line.call_on_another(edit self, edit disk: SimDisk, call: Call) {
  traffic = disk.traffic
  answer = with Drive = edit disk { ask(edit @fs, call) }
  expect answer == if call is :list(_) | :info(_) { @expected.ask(call) } else { :refused(:halted) }
  expect disk.traffic == traffic
}

test "whatever their histories, file systems work on their own drives and no others" (seed: u32) {
  set_time_limit(120s)
  var rng = random.new(seed)
  blank = SimDisk.new(line_size)
  var lines = [Line(blank), Line(blank), Line(SimDisk.new(line_size))]
  for _ in 0..200 {
    own = rng.below(3)
    other = (own + 1 + rng.below(2)) % 3
    call = if rng.chance(0.5) { odd_call(edit rng) } else { :change(random_step(edit rng)) }
    match rng.below(20) {
      0 => lines[own].remount(should_restart: rng.chance(0.5))
      1 => lines[other] = lines[own].twin(is_new: rng.chance(0.5))
      2..=9 =>
        lines.edit_two(own, other, (line, next) => line.call_on_another(edit next.disk, call))
      else => lines[own].call(call)
    }
  }

  for edit line in lines { line.remount(should_restart: true) }
}
