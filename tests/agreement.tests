import bakefs { FileSystem }
import random
import ../drive { Drive, SimDisk }
import ./model { Call, Model, ask, everything_in, odd_call, random_step, segment_size }

// Expects the same answer to every call, down to the error and the path that's in it.
fn compare(size: Size, seed: u32, next_call: fn(edit random.Rng) -> Call) {
  var disk = SimDisk.new(size), rng = random.new(seed)
  with Drive = edit disk {
    var fs = FileSystem.format(segment_size), expected = Model { capacity: fs.space().capacity }
    for n in 1..=500 {
      call = next_call(edit rng)
      expect ask(edit fs, call) == expected.ask(call)
      expect fs.space().used == expected.used()
      if n % 50 == 0 { expect everything_in(fs) == expected.items }
    }

    fs.sync()
    expect everything_in(FileSystem.mount()) == expected.items
  }
}

// The smallest disk has five segments, and is nearly always full.
fn disk_size(extra_segments: u8) -> Size { (44 << 10) + Int(extra_segments % 12) * segment_size }

test "it accepts, refuses and reads back just as the model does" (seed: u32, extra_segments: u8) {
  compare(disk_size(extra_segments), seed, (edit rng) => :change(random_step(edit rng)))
}

test "it answers as the model does for odd names and paths" (seed: u32, extra_segments: u8) {
  compare(disk_size(extra_segments), seed, odd_call)
}
