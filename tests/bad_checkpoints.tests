// One copy of the checkpoint goes bad, and then the power is cut during the next checkpoint.

import bakefs { FileSystem }
import ../drive { Drive, PowerCut, SimDisk }
import ./decay { no_loss, rescue_all, spoil, tree_of }
import ./model { everything_in }

with Drive = SimDisk.new(1 << 20)

const loaves: List<(Text, Text)> =
  List.filled_by(1000, n => ("/loaf-{n}", "weight {n.zero_pad(4)}"))

fn stocked() -> FileSystem {
  var fs = FileSystem.format(8192)
  for (path, contents) in loaves { fs.write(path, contents) }
  fs.checkpoint()
  fs
}

fn expect_every_loaf() {
  expected = tree_of(loaves)
  expect rescue_all() == (no_loss, expected)
  expect everything_in(FileSystem.mount()) == expected
}

test "a bad sector in a checkpoint, and a power cut in the next, lose nothing" {
  var fs = stocked()
  spoil(1)
  Drive.cut_power_after(1)
  expect fs.checkpoint() fails PowerCut {}
  Drive.restart(:at_random(1))
  expect_every_loaf()
}
