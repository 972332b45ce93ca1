// Checks a disk while its file system runs.

import bakefs { Error, FileSystem, Health }
import ../drive { Drive, PowerCut, SimDisk, Traffic, sector_size }
import ./decay { History, audited_loaves, churned_size, monday, plan, write_and_sync }
import ./faults { sector_with }
import ./flickering { Flickering }
import ./images { old_disk_size, old_disk_with_files, salted_disk_with_files, write_image }
import ./model { everything_in }

with Drive = SimDisk.new(1 << 20)

const sound = Health { has_damage: false, unreadable: [] }

fn damaged(take unreadable: List<Text>) -> Health { Health { has_damage: true, unreadable } }

test "a check names the one loaf that was spoiled" with Drive = SimDisk.new(4 << 20) {
  var fs = audited_loaves()
  expect fs.check() == sound
  loaf = each("0051", "2000")
  Drive.spoil(sector_with("weight {loaf}"))
  expect fs.check() == damaged(["/audit/loaf-{loaf}"])
}

test "a check writes nothing, and the file system carries on with its unsynced changes" {
  var fs = FileSystem.format(8192)
  fs.write("/a", "a".repeat(2000))
  fs.write("/b", "rye")
  fs.checkpoint()
  Drive.spoil(sector_with("a".repeat(sector_size)))
  fs.write("/c", "spelt")
  Drive.reset_traffic()
  expect fs.check() == damaged(["/a"])
  expect Drive.traffic.writes == 0 and Drive.traffic.flushes == 0

  fs.sync()
  Drive.restart(:nothing)
  fs = FileSystem.mount()
  expect fs.read("/a") fails Error.damaged(_)
  expect fs.read("/b") == "rye".bytes and fs.read("/c") == "spelt".bytes
}

test "a check finds a bad summary, first sector or checkpoint, and names no file" {
  var fs = monday()
  Drive.spoil(
    each(sector_with("monday"), 0, plan().checkpoint_sector(0), plan().checkpoint_sector(1))
  )
  expect fs.check() == damaged([])
}

test "damage to a file that's been replaced counts until the next checkpoint" {
  var fs = FileSystem.format(8192)
  fs.write("/a", "a".repeat(2000))
  if each(true, false) { fs.checkpoint() } else { fs.sync() }
  Drive.spoil(sector_with("a".repeat(sector_size)))
  fs.write("/a", "new")
  expect fs.check() == damaged([])
  fs.checkpoint()
  expect fs.check() == sound
}

test "an older disk is sound once it's mounted" with Drive = SimDisk.new(old_disk_size) {
  write_image(if each(true, false) { old_disk_with_files() } else { salted_disk_with_files() })
  expect FileSystem.mount().check() == sound
}

test "a wrong drive, a restart or a power cut fails a check, and isn't taken for damage" {
  var disk = SimDisk.new(128 << 10)
  var fs = with Drive = edit disk { monday() }
  expect fs.check() fails Error.halted
  expect Drive.traffic == Traffic {}

  with Drive = edit disk {
    write_and_sync(edit fs, "/rye", "crust")
    Drive.reset_traffic()
    expect fs.check() == sound
  }

  for steps_left in 0..disk.traffic.reads {
    with Drive = Flickering { disk, steps_left } { expect fs.check() fails Error.halted }
  }

  with Drive = edit disk {
    Drive.cut_power_after(0)
    expect Drive.flush() fails PowerCut {}
    expect fs.check() fails PowerCut {}
  }
}

fn is_unreadable(fs: FileSystem, path: Str) -> Bool {
  _ = fs.read(path) catch Error.damaged(_) { return true }
  false
}

test "whichever sector is bad, a check names what can't be read, and misses no harm to a mount" {
  set_time_limit(120s)
  var history = History(each(1, 2))
  files = history.items.filter((_, item) => item is :file(_)).keys().sorted()
  for sector in 0..churned_size / sector_size {
    with Drive = copy history.disk {
      Drive.spoil(sector)
      health = history.fs.check()
      expect health.unreadable == files.filter(path => is_unreadable(history.fs, path))
      if not health.has_damage { expect everything_in(FileSystem.mount()) == history.items }
    }
  }
}
