// One copy of the checkpoint goes bad, and then the power is cut during the next checkpoint.

import bakefs { FileSystem }
import ../core/layout { Layout }
import ../drive { Drive, PowerCut, SimDisk, sector_size }
import ./decay { no_loss, rescue_all, tree_of }
import ./faults { losses }
import ./model { everything_in }

with Drive = SimDisk.new(1 << 20)

const loaves: List<(Text, Text)> =
  List.filled_by(1000, n => ("/loaf-{n}", "weight {n.zero_pad(4)}"))

fn stocked() -> FileSystem {
  var fs = FileSystem.format(8192)
  for (path, contents) in loaves { fs.write(path, contents) }
  fs.checkpoint()
  fs
}

fn expect_every_loaf() {
  expected = tree_of(loaves)
  expect rescue_all() == (no_loss, expected)
  expect everything_in(FileSystem.mount()) == expected
}

test "a bad sector in a checkpoint, and a power cut in the next, lose nothing" {
  var fs = stocked()
  Drive.spoil(1)
  Drive.cut_power_after(1)
  expect fs.checkpoint() fails PowerCut {}
  Drive.restart(:at_random(1))
  expect_every_loaf()
}

// Works until a checkpoint has been taken, and returns how many writes and flushes came before the
// call that took it. The loaves stay as they are, whichever changes survive a cut.
fn take_checkpoint(edit fs: FileSystem, edit disk: SimDisk, is_asked_for: Bool) -> Int {
  taken = fs.stats().checkpoints
  disk.reset_traffic()
  loop {
    steps = disk.traffic.writes + disk.traffic.flushes
    with Drive = edit disk {
      if is_asked_for { fs.checkpoint() } else { fs.write(loaves[0].0, loaves[0].1) }
    }

    if fs.stats().checkpoints > taken { return steps }
  }
}

test "so it is for each sector of either copy, each cut and each loss, and when cleaning" {
  set_time_limit(120s)
  is_asked_for = each(true, false)
  var disk = SimDisk.new(1 << 20)
  var fs = with Drive = edit disk { stocked() }
  first = take_checkpoint(edit fs, edit disk, is_asked_for)
  end = disk.traffic.writes + disk.traffic.flushes
  expect end - first >= 5

  plan = Layout.plan((1 << 20) / sector_size, 8192)
  for sector in plan.checkpoint_sector(0)..plan.sector_of(0, 0) {
    for cut in first..end {
      fs = with Drive = edit disk { stocked() }
      disk.spoil(sector)
      disk.cut_power_after(cut)
      expect take_checkpoint(edit fs, edit disk, is_asked_for) fails PowerCut {}
      for loss in losses(4) {
        with Drive = copy disk {
          Drive.restart(loss)
          expect_every_loaf()
        }
      }

      disk.restart(:nothing)
    }
  }
}
