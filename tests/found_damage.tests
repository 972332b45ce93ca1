// Damage that a check has found, with a sync after it, never passes for a torn tail.

import bakefs { Error, FileSystem, Health, Report }
import ../drive { Drive, SimDisk }
import ./decay { rescue_all, sector_with, spoil }

with Drive = SimDisk.new(1 << 20)

fn weight_of(loaf: Int) -> Text { "weight {loaf.zero_pad(6)}".pad_end(100) }

// Writes loaves until there are this many or the disk is full, and returns how many there are.
fn bake(edit fs: FileSystem, most: Int) -> Int {
  fs.make_directory("/audit")
  fs.sync()
  for loaf in 1..=most {
    fs.write("/audit/loaf-{loaf}", weight_of(loaf)) catch Error.no_space { return loaf - 1 }
  }

  most
}

const spoiled: List<Text> = List.filled_by(6, n => "/audit/loaf-{46 + n}")

fn expect_all_but_the_spoiled(count: Int) {
  (report, items) = rescue_all()
  expect report == Report { left_out: spoiled, may_lack_more: true, lost_and_found: "/lost+found" }
  expect items.count((_, item) => item is :file(_)) == count - spoiled.size
  for loaf in 1..=count {
    if 46 <= loaf <= 51 { continue }
    found = items.get("/audit/loaf-{loaf}") else items.get("/lost+found/1/loaf-{loaf}")
    expect found == :file(weight_of(loaf).bytes)
  }

  expect FileSystem.mount() fails Error.damaged(_)
}

test "a check and a sync save 100,000 files from one bad sector in their sync"
    with Drive = SimDisk.new(48 << 20) {
  set_time_limit(120s)
  var fs = FileSystem.format()
  count = bake(edit fs, 100_000)
  fs.sync()
  spoil(sector_with("weight 000051"))
  Drive.reset_traffic()
  expect fs.check() == Health { has_damage: true, unreadable: spoiled }
  expect Drive.traffic.writes == 0 and Drive.traffic.flushes == 0
  fs.sync()
  Drive.restart(:nothing)
  expect_all_but_the_spoiled(count)
}

test "so they do if the damaged write wasn't yet synced, or the disk is full" {
  var fs = FileSystem.format(8192)
  is_full = each(false, true)
  count = bake(edit fs, if is_full { 100_000 } else { 1000 })
  if is_full { fs.sync() }
  Drive.spoil(sector_with("weight 000051"))
  expect fs.check() == Health { has_damage: true, unreadable: spoiled }
  fs.sync()
  Drive.restart(:nothing)
  expect_all_but_the_spoiled(count)
}

test "with nothing spoiled, a sync that follows a sync and a check writes nothing" {
  var fs = FileSystem.format(8192)
  _ = bake(edit fs, 1000)
  fs.sync()
  Drive.reset_traffic()
  expect not fs.check().has_damage
  fs.sync()
  expect Drive.traffic.writes == 0
}
