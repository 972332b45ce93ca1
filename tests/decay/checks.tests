// Checks a disk while its file system runs. Damage that a check has found, with a sync after it,
// never passes for a torn tail.

import bakefs { Error, FileSystem, Health, Report }
import random
import ../../drive { Drive, PowerCut, SimDisk, Traffic, sector_size }
import ../faults { losses, sector_with }
import ../flickering { Flickering }
import ../images {
  old_disk_size, old_disk_with_files, read_image, salted_disk_with_files, write_image,
}
import ../model { Item, Model, Step, ask, random_step }
import ./helpers {
  audited_loaves, monday, no_loss, plan, rescue_all, sound, tree_of, write_and_sync,
}

with Drive = SimDisk.new(1 << 20)

fn damaged(take unreadable: List<Text>) -> Health { Health { has_damage: true, unreadable } }

test "a check names the one loaf that was spoiled" with Drive = SimDisk.new(4 << 20) {
  var fs = audited_loaves()
  expect fs.check() == sound
  loaf = each("0051", "2000")
  Drive.spoil(sector_with("weight {loaf}"))
  expect fs.check() == damaged(["/audit/loaf-{loaf}"])
}

test "a check writes nothing, and the file system carries on with its unsynced changes" {
  var fs = FileSystem.format(8192)
  fs.write("/a", "a".repeat(2000))
  fs.write("/b", "rye")
  fs.checkpoint()
  Drive.spoil(sector_with("a".repeat(sector_size)))
  fs.write("/c", "spelt")
  Drive.reset_traffic()
  expect fs.check() == damaged(["/a"])
  expect Drive.traffic.writes == 0 and Drive.traffic.flushes == 0

  fs.sync()
  Drive.restart(:nothing)
  fs = FileSystem.mount()
  expect fs.read("/a") fails Error.damaged(_)
  expect fs.read("/b") == "rye".bytes and fs.read("/c") == "spelt".bytes
}

test "a check finds a bad summary, first sector or checkpoint, and names no file" {
  var fs = monday()
  Drive.spoil(
    each(sector_with("monday"), 0, plan().checkpoint_sector(0), plan().checkpoint_sector(1))
  )
  expect fs.check() == damaged([])
}

test "damage to a file that's been replaced counts until the next checkpoint" {
  var fs = FileSystem.format(8192)
  fs.write("/a", "a".repeat(2000))
  if each(true, false) { fs.checkpoint() } else { fs.sync() }
  Drive.spoil(sector_with("a".repeat(sector_size)))
  fs.write("/a", "new")
  expect fs.check() == damaged([])
  fs.checkpoint()
  expect fs.check() == sound
}

test "an older disk is sound once it's mounted" with Drive = SimDisk.new(old_disk_size) {
  write_image(if each(true, false) { old_disk_with_files() } else { salted_disk_with_files() })
  expect FileSystem.mount().check() == sound
}

test "a wrong drive, a restart or a power cut fails a check, and isn't taken for damage" {
  var disk = SimDisk.new(128 << 10)
  var fs = with Drive = edit disk { monday() }
  expect fs.check() fails Error.halted
  expect Drive.traffic == Traffic {}

  with Drive = edit disk {
    write_and_sync(edit fs, "/rye", "crust")
    Drive.reset_traffic()
    expect fs.check() == sound
  }

  for steps_left in 0..disk.traffic.reads {
    with Drive = Flickering { disk, steps_left } { expect fs.check() fails Error.halted }
  }

  with Drive = edit disk {
    Drive.cut_power_after(0)
    expect Drive.flush() fails PowerCut {}
    expect fs.check() fails PowerCut {}
  }
}

fn weight_of(loaf: Int) -> Text { "weight {loaf.zero_pad(6)}".pad_end(100) }

// Writes loaves until there are this many or the disk is full, and returns how many there are.
fn bake(edit fs: FileSystem, most: Int) -> Int {
  fs.make_directory("/audit")
  fs.sync()
  for loaf in 1..=most {
    fs.write("/audit/loaf-{loaf}", weight_of(loaf)) catch Error.no_space { return loaf - 1 }
  }

  most
}

const spoiled: List<Text> = List.filled_by(6, n => "/audit/loaf-{46 + n}")

fn expect_all_but_the_spoiled(count: Int) {
  (report, items) = rescue_all()
  expect report == Report { left_out: spoiled, may_lack_more: true, lost_and_found: "/lost+found" }
  expect items.count((_, item) => item is :file(_)) == count - spoiled.size
  for loaf in 1..=count {
    if 46 <= loaf <= 51 { continue }
    found = items.get("/audit/loaf-{loaf}") else items.get("/lost+found/1/loaf-{loaf}")
    expect found == :file(weight_of(loaf).bytes)
  }

  expect FileSystem.mount() fails Error.damaged(_)
}

test "a check and a sync save 100,000 files from one bad sector in their sync"
    with Drive = SimDisk.new(48 << 20) {
  set_time_limit(120s)
  var fs = FileSystem.format()
  count = bake(edit fs, 100_000)
  fs.sync()
  Drive.spoil(sector_with("weight 000051"))
  Drive.reset_traffic()
  expect fs.check() == Health { has_damage: true, unreadable: spoiled }
  expect Drive.traffic.writes == 0 and Drive.traffic.flushes == 0
  fs.sync()
  Drive.restart(:nothing)
  expect_all_but_the_spoiled(count)
}

test "a check and a sync save the good files of an unsynced write, or of a full disk" {
  var fs = FileSystem.format(8192)
  is_full = each(false, true)
  count = bake(edit fs, if is_full { 100_000 } else { 1000 })
  if is_full { fs.sync() }
  Drive.spoil(sector_with("weight 000051"))
  expect fs.check() == Health { has_damage: true, unreadable: spoiled }
  fs.sync()
  Drive.restart(:nothing)
  expect_all_but_the_spoiled(count)
}

test "with nothing spoiled, a sync that follows a sync and a check writes nothing" {
  var fs = FileSystem.format(8192)
  _ = bake(edit fs, 1000)
  fs.sync()
  Drive.reset_traffic()
  expect not fs.check().has_damage
  fs.sync()
  expect Drive.traffic.writes == 0
}

// Works a small disk, which is often full, and spoils some of the sectors that its last steps
// wrote. Those may or may not have been synced. No random step touches the empty file /spare.
fn decayed_line(seed: Int, edit disk: SimDisk) -> (FileSystem, Model) {
  var rng = random.new(seed)
  disk = SimDisk.new((44 << 10) + rng.below(60 << 10))
  with Drive = edit disk {
    var fs = FileSystem.format(8192)
    var model = Model { capacity: fs.space().capacity, segment_size: 8192 }, before = read_image()
    for step in [Step.write("/spare", []), :sync] {
      expect ask(edit fs, :change(step)) == model.ask(:change(step))
    }

    for count in [rng.below(200), 1 + rng.below(15)] {
      before = read_image()
      for _ in 0..count {
        step = random_step(edit rng)
        expect ask(edit fs, :change(step)) == model.ask(:change(step))
      }
    }

    if rng.chance(0.5) { fs.sync() }
    first = plan().sector_of(0, 0)
    chance = if rng.chance(0.8) { 0.15 } else { 1.0 }
    for sector, bytes in read_image() {
      if sector >= first and bytes != before[sector] and rng.chance(chance) { Drive.spoil(sector) }
    }

    (fs, model)
  }
}

fn expect_no_silent_loss(items: Map<Text, Item>) {
  (report, offered) = rescue_all()
  if not report.may_lack_more {
    expect offered == items.filter((path, _) => not report.left_out.has(path))
  }

  fs = FileSystem.mount() catch Error.damaged(_) { return }
  for path, item in items {
    expect fs.info(path) is not none
    :file(contents) = item else continue
    found = fs.read(path) catch Error.damaged(_) { continue }
    expect found == contents
  }
}

test "whatever has decayed, nothing is lost silently after a check and a sync" (seed: u32) {
  set_time_limit(120s)
  for n in 0..10 {
    var disk = SimDisk.new(0)
    var (fs, model) = decayed_line(10 * Int(seed) + n, edit disk)
    with Drive = edit disk {
      _ = fs.check()
      fs.sync()
      Drive.restart(:everything)
      expect_no_silent_loss(model.items)
    }
  }
}

fn rescue_all_but_the_spare() -> (Report, Map<Text, Item>) {
  (report, items) = rescue_all()
  (report, items.filter((path, _) => path != "/spare"))
}

// The later change is a removal. Something new could get the inode number of a file whose removal
// was lost, and so tell the twin's rescue more than that the log was flushed.
test "a check and a sync give a rescue just what a later change and sync would" (seed: u32) {
  set_time_limit(120s)
  for n in 0..10 {
    var disk = SimDisk.new(0)
    var (twin, _) = decayed_line(10 * Int(seed) + n, edit disk)
    expected = with Drive = edit disk {
      twin.sync()
      checkpoints = twin.stats().checkpoints
      twin.remove("/spare") catch Error.damaged(_) { continue }
      twin.sync()
      if twin.stats().checkpoints > checkpoints { continue }
      rescue_all_but_the_spare()
    }

    var (fs, _) = decayed_line(10 * Int(seed) + n, edit disk)
    with Drive = edit disk {
      _ = fs.check()
      fs.sync()
      expect rescue_all_but_the_spare() == expected
    }
  }
}

// Has a file in its checkpoint, and one in its last sync, which is a single sector.
fn old_and_new() -> FileSystem {
  var fs = FileSystem.format(8192)
  fs.write("/old", "kept")
  fs.checkpoint()
  write_and_sync(edit fs, "/new", "spoiled")
  fs
}

test "a cut in the sync after a check costs nothing before the damage, even with a bad checkpoint"
    with Drive = SimDisk.new(64 << 10) {
  var fs = old_and_new()
  Drive.spoil(sector_with("spoiled"))
  expect fs.check().has_damage
  if each(true, false) { Drive.spoil(plan().checkpoint_sector(each(0, 1))) }
  Drive.cut_power_after(each(0..8))
  fs.sync() catch PowerCut(_) {}
  Drive.restart(each(losses(6)))
  (report, items) = rescue_all()
  expect items == Map.of_pairs([("/old", Item.file("kept".bytes))])
  if report.may_lack_more { expect FileSystem.mount() fails Error.damaged(_) }
}

test "damage that a check found stays known through later work, a cut and a bad checkpoint"
    with Drive = SimDisk.new(64 << 10) {
  var fs = old_and_new()
  Drive.spoil(sector_with("spoiled"))
  expect fs.check().has_damage
  fs.sync()
  if each(true, false) { Drive.spoil(plan().checkpoint_sector(each(0, 1))) }
  Drive.cut_power_after(each(0..10))
  {
    match each(0..3) {
      0 => fs.checkpoint()
      1 => fs.write("/long", [u8(1); 9000])
      else => {
        fs.write("/short", "rye")
        _ = fs.check()
        fs.sync()
      }
    }
  } catch PowerCut(_) {}

  Drive.restart(each(losses(6)))
  (report, items) = rescue_all()
  expect report.may_lack_more and items.get("/old") == :file("kept".bytes)
  expect FileSystem.mount() fails Error.damaged(_)
}

// Every four files make the checkpoint a byte longer.
test "a postscript is read wherever its checkpoint ends, and whichever sector of that goes bad" {
  set_time_limit(120s)
  var sizes = Set<u64>()
  for count in 800..1000 by 4 {
    for bad_sector in [0, 1].flat_map(n => [0, 1].map(i => plan().checkpoint_sector(n) + i)) {
      var fs = FileSystem.format(8192)
      for n in 0..count { fs.write("/{n}", "x") }
      fs.checkpoint()
      write_and_sync(edit fs, "/new", "spoiled")
      Drive.spoil(sector_with("spoiled"))
      expect fs.check().has_damage
      fs.sync()
      sizes.add(read_image()[1].load_le64(8))
      Drive.spoil(bad_sector)
      expect FileSystem.mount() fails Error.damaged("a synced change can't be read")
    }
  }

  expect [496, 497, 512, 513].all(size => sizes.has(u64(size)))
}

test "damage that can't pass for a torn tail gives a sync nothing more to write" {
  var fs = old_and_new()
  Drive.spoil(sector_with("spoiled"))
  expect fs.check().has_damage
  if each(true, false) {
    fs.sync()
  } else {
    fs.checkpoint()
    if each(true, false) { Drive.spoil(plan().checkpoint_sector(each(0, 1))) }
    expect fs.check().has_damage
  }

  Drive.reset_traffic()
  fs.sync()
  expect Drive.traffic.writes == 0
}

test "a sync restores both copies of the checkpoint, once a check has found both bad" {
  var fs = FileSystem.format(8192)
  fs.write("/a", "rye")
  fs.checkpoint()
  write_and_sync(edit fs, "/b", "spelt")
  for sector in [1, 21] { Drive.spoil(sector) }  // These begin the two copies.
  expect fs.check() == Health { has_damage: true, unreadable: [] }
  stats = fs.stats()
  fs.sync()
  expect fs.stats() == stats and not fs.check().has_damage

  Drive.restart(:nothing)
  mounted = FileSystem.mount()
  expect mounted.read("/a") == "rye".bytes and mounted.read("/b") == "spelt".bytes
}

test "damage that a check found in the last sync is reported even with a bad first sector" {
  var fs = FileSystem.format(8192)
  fs.write("/a", "kept")
  fs.checkpoint()
  write_and_sync(edit fs, "/b", "spoiled")
  for sector in [sector_with("spoiled"), 0] { Drive.spoil(sector) }
  expect fs.check() == Health { has_damage: true, unreadable: ["/b"] }
  fs.sync()

  Drive.restart(:nothing)
  expect rescue_all(8192) == (Report { ..no_loss, may_lack_more: true }, tree_of([("/a", "kept")]))
  Drive.restart(:nothing)
  expect FileSystem.mount() fails Error.not_formatted
}
