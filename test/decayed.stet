// Checks and rescues full 48 MiB disks of tiny files, with and without damage.

import bakefs { Error, FileSystem, Rescue, SegmentSize }
import ../core/layout { Layout }
import ../drive { Drive, SimDisk, sector_size }
import ./goals { Missed, demand }

const disk_size = 48 << 20

fn timed<R, E>(title: Str, work: fn() -> R fails E) -> R {
  start = Clock.monotonic()
  answer = work()
  taken = Clock.monotonic() - start
  Console.print("  {title}: {taken.ms()} ms")
  demand(taken < 30s, "it takes seconds, even on a busy machine")
  answer
}

fn try_full_disk(segment_size: SegmentSize, should_checkpoint: Bool) {
  var disk = SimDisk.new(disk_size), count = 0
  var fs = with Drive = edit disk { FileSystem.format(segment_size) }
  with Drive = edit disk {
    loop {
      fs.write("/{count}", "x") catch Error.no_space { break }
      count += 1
      if count % 1000 == 0 { fs.sync() }
    }

    if should_checkpoint { fs.checkpoint() } else { fs.sync() }
    Console.print("{count} files, {fs.stats().checkpoints} checkpoints")
    demand(not timed("sound check", () => fs.check()).has_damage, "a sound disk has no damage")
  }

  disk.spoil(Layout.plan(disk_size / sector_size, segment_size).sector_of(1, 0))
  with Drive = edit disk {
    demand(timed("damaged check", () => fs.check()).has_damage, "the damage is found")
    rescue = timed("rescue", () => Rescue.open())
    demand(rescue.report.may_lack_more, "the loss is reported")
    var found = 0
    for directory in ["", "/lost+found/1"] {
      if rescue.info(directory) is none { continue }
      for name in rescue.list(directory) {
        if name != "lost+found" and rescue.read("{directory}/{name}") == "x".bytes { found += 1 }
      }
    }

    demand(0 < count - found < segment_size / 33, "at most a segment's files are lost")
  }
}

// The whole disk is one sync, and every other segment of that loses its first sector.
fn try_damaged_last_sync(segment_size: SegmentSize) {
  var disk = SimDisk.new(disk_size), count = 0
  var fs = with Drive = edit disk { FileSystem.format(segment_size) }
  with Drive = edit disk {
    loop {
      fs.write("/{count}", "x") catch Error.no_space { break }
      count += 1
    }

    fs.sync()
  }

  plan = Layout.plan(disk_size / sector_size, segment_size)
  for segment in 0..plan.segment_count by 2 { disk.spoil(plan.sector_of(segment, 0)) }
  with Drive = edit disk {
    Console.print("{count} files in one sync")
    demand(timed("damaged check", () => fs.check()).has_damage, "the damage is found")
    timed("sync", () => fs.sync())
    rescue = timed("rescue", () => Rescue.open())
    demand(rescue.report.may_lack_more, "the loss is reported")
    demand(rescue.list("/lost+found/1").size > count * 49 / 100, "the other segments are rescued")
    _ = FileSystem.mount() catch Error.damaged(_) { return }
    fail Missed { goal: "the mount is refused" }
  }
}

fn main() {
  for segment_size in [256 << 10, 8192] { try_damaged_last_sync(segment_size) }
  for should_checkpoint in [true, false] {
    try_full_disk(256 << 10, should_checkpoint)
    try_full_disk(8192, should_checkpoint)
  }
}
