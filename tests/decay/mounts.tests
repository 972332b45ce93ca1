// Mounting tells a damaged log from a torn tail, and loses nothing to one bad sector in a
// checkpoint.

import bakefs { Error, FileSystem }
import ../../core/layout { Layout }
import ../../drive { Drive, PowerCut, SimDisk, sector_size }
import ../faults { losses, sector_with }
import ../images { read_image }
import ../model { everything_in }
import ./helpers { as_upload, no_loss, rescue_all, tree_of, write_and_sync }

with Drive = SimDisk.new(1 << 20)

// The sizes end the damaged sync at every sector of a segment, and have it fill whole ones.
test "any bad sector of a sync that another follows fails the mount, which writes nothing" {
  var disk = SimDisk.new(128 << 10)
  (first, end) = with Drive = edit disk {
    var fs = FileSystem.format(8192)
    write_and_sync(edit fs, "/first", "f".repeat(each(0..50) * 490) + "!")
    write_and_sync(edit fs, "/second", "the later sync".repeat(each(1, 700)))
    (7, sector_with("the later sync"))  // The log starts after the superblock and the checkpoints.
  }

  image = with Drive = edit disk { read_image() }
  for sector in first..end {
    with Drive = copy disk {
      Drive.spoil(sector)

      // A segment's last sector is left unused if the next block doesn't fit there.
      if image[sector].all(byte => byte == 0) {
        expect FileSystem.mount().list("/") == ["first", "second"]
        continue
      }

      Drive.reset_traffic()
      expect FileSystem.mount() fails Error.damaged(_)
      expect Drive.traffic.writes == 0 and Drive.traffic.flushes == 0
    }
  }
}

test "mounting looks through the rest of the segment, and two more"
    with Drive = SimDisk.new(128 << 10) {
  var fs = FileSystem.format(8192)
  for n in 0..60 { write_and_sync(edit fs, "/{n}", "weight {n}.") }
  last = each(46, 47)  // Each segment has 16 of them.
  for sector in sector_with("weight 3.")..=sector_with("weight {last}.") { Drive.spoil(sector) }
  if last == 46 {
    expect FileSystem.mount() fails Error.damaged(_)
  } else {
    expect FileSystem.mount().list("/") == ["0", "1", "2"]
  }
}

test "a copy of the disk's own log, in a torn write, doesn't look like a later sync"
    with Drive = SimDisk.new(128 << 10) {
  var fs = FileSystem.format(8192)
  for n in 0..4 { write_and_sync(edit fs, "/{n}", "weight {n}") }
  first = sector_with("weight 0")
  write_and_sync(edit fs, "/backup", as_upload(read_image()[first..first + 4]))
  Drive.spoil(first + 4)
  expect FileSystem.mount().list("/") == ["0", "1", "2", "3"]
}

const loaves: List<(Text, Text)> =
  List.filled_by(1000, n => ("/loaf-{n}", "weight {n.zero_pad(4)}"))

fn stocked() -> FileSystem {
  var fs = FileSystem.format(8192)
  for (path, contents) in loaves { fs.write(path, contents) }
  fs.checkpoint()
  fs
}

fn expect_every_loaf() {
  expected = tree_of(loaves)
  expect rescue_all() == (no_loss, expected)
  expect everything_in(FileSystem.mount()) == expected
}

test "a bad sector in a checkpoint, and a power cut in the next, lose nothing" {
  var fs = stocked()
  Drive.spoil(1)
  Drive.cut_power_after(1)
  expect fs.checkpoint() fails PowerCut {}
  Drive.restart(:at_random(1))
  expect_every_loaf()
}

// Works until a checkpoint has been taken, and returns how many writes and flushes came before the
// call that took it. The loaves stay as they are, whichever changes survive a cut.
fn take_checkpoint(edit fs: FileSystem, edit disk: SimDisk, is_asked_for: Bool) -> Int {
  taken = fs.stats().checkpoints
  disk.reset_traffic()
  loop {
    steps = disk.traffic.writes + disk.traffic.flushes
    with Drive = edit disk {
      if is_asked_for { fs.checkpoint() } else { fs.write(loaves[0].0, loaves[0].1) }
    }

    if fs.stats().checkpoints > taken { return steps }
  }
}

test "no bad sector in a checkpoint loses anything with any cut in the next, even the cleaner's" {
  set_time_limit(120s)
  is_asked_for = each(true, false)
  var disk = SimDisk.new(1 << 20)
  var fs = with Drive = edit disk { stocked() }
  first = take_checkpoint(edit fs, edit disk, is_asked_for)
  end = disk.traffic.writes + disk.traffic.flushes
  expect end - first >= 5

  plan = Layout.plan((1 << 20) / sector_size, 8192)
  for sector in plan.checkpoint_sector(0)..plan.sector_of(0, 0) {
    for cut in first..end {
      fs = with Drive = edit disk { stocked() }
      disk.spoil(sector)
      disk.cut_power_after(cut)
      expect take_checkpoint(edit fs, edit disk, is_asked_for) fails PowerCut {}
      for loss in losses(4) {
        with Drive = copy disk {
          Drive.restart(loss)
          expect_every_loaf()
        }
      }

      disk.restart(:nothing)
    }
  }
}
