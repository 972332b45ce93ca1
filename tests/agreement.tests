import bakefs { FileSystem }
import random
import ../drive { Drive, SimDisk }
import ./model { Model, everything_in, perform, random_step, segment_size }

// The smallest disk has five segments, and is nearly always full.
test "it accepts, refuses and reads back just as the model does" (seed: u32, extra_segments: u8) {
  var disk = SimDisk.new((44 << 10) + Int(extra_segments % 12) * segment_size)
  var rng = random.new(seed)
  with Drive = edit disk {
    var fs = FileSystem.format(segment_size), expected = Model { capacity: fs.space().capacity }
    for n in 1..=500 {
      step = random_step(edit rng)
      expect perform(edit fs, step) == expected.apply(step)
      expect fs.space().used == expected.used()
      if n % 50 == 0 { expect everything_in(fs) == expected.items }
    }

    fs.sync()
    expect everything_in(FileSystem.mount()) == expected.items
  }
}
