import bakefs { FileSystem, SegmentSize }
import random
import ../drive { Drive, SimDisk, sector_size }
import ./model {
  Call, Model, ask, default_segments, everything_in, odd_call, random_step, small_segments,
}

// Expects the same answer to every call, down to the error and the path that's in it. The smallest
// disk has five segments, and is nearly always full.
fn compare(
  segment_size: SegmentSize,
  extra_segments: Size,
  seed: u32,
  next_call: fn(edit random.Rng) -> Call,
) {
  var disk = SimDisk.new(segment_size * 11 / 2 + extra_segments * segment_size)
  var rng = random.new(seed)
  with Drive = edit disk {
    var fs = FileSystem.format(segment_size)
    var expected = Model { capacity: fs.space().capacity, segment_size }
    for n in 1..=500 {
      call = next_call(edit rng)
      expect ask(edit fs, call) == expected.ask(call)
      expect fs.space().used == expected.used()
      if n % 50 == 0 { expect everything_in(fs) == expected.items }
    }

    fs.sync()
    expect everything_in(FileSystem.mount()) == expected.items
  }
}

test "the package accepts, refuses and reads back as the model does" (
  seed: u32,
  extra_segments: u8,
) {
  compare(small_segments, extra_segments % 12, seed, (edit rng) => :change(random_step(edit rng)))
}

test "the package matches the model with default and odd segment sizes" (seed: u32, extra: u8) {
  set_time_limit(120s)
  size = if seed % 2 == 0 { default_segments } else { small_segments + sector_size * Int(extra) }
  compare(size, extra % 5, seed, (edit rng) => :change(random_step(edit rng, size)))
}

test "the package matches the model for odd names and paths" (seed: u32, extra_segments: u8) {
  size = if seed % 2 == 0 { small_segments } else { default_segments }
  compare(size, extra_segments % 12, seed, odd_call)
}

test "the default size in these tests is the package's"
    with Drive = SimDisk.new(default_segments * 21 / 2) {
  expect FileSystem.format().space().capacity == (10 - 4) * (default_segments * 4 / 5)
}
