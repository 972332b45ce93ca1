// Clears files and whole directories.

import bakefs { Error, FileSystem, Health }
import ../drive { Drive, PowerCut, SimDisk, Traffic, sector_size }
import ./decay/helpers { no_loss, rescue_all, tree_of }
import ./faults { losses, sector_with }
import ./model { everything_in, small_segments }

with Drive = SimDisk.new(1 << 20)

fn audit() -> FileSystem {
  var fs = FileSystem.format(small_segments)
  for path in ["", "/mon", "/mon/night", "/mon/spare", "/monday"] {
    fs.make_directory("/audit{path}")
  }

  fs.write("/audit/mon/loaf-1", "812 g")
  fs.write("/audit/mon/night/loaf-2", "790 g")
  fs.write("/audit/monday/loaf-3", "805 g")
  fs
}

test "clearing a directory takes all that's under it, and leaves one whose name starts the same" {
  var fs = audit()
  expect fs.space().used == 246
  expect fs.clear("/audit/mon") == 2
  if each(true, false) {
    fs.sync()
    Drive.restart(:everything)
    fs = FileSystem.mount()
  }

  expect everything_in(fs) == tree_of([("/audit/monday/loaf-3", "805 g")])
  expect fs.space().used == 91
}

test "clearing counts a file as one, and an empty directory as none" {
  var fs = FileSystem.format(small_segments)
  fs.write("/f", "rye")
  fs.write("/e", "")
  fs.make_directory("/d")
  expect fs.clear("/f") == 1 and fs.clear("e") == 1 and fs.clear("//d//") == 0
  expect fs.list("/").is_empty() and fs.space().used == 0
}

test "a clearing is refused as a removal is, and a removal still needs an empty directory" {
  var fs = FileSystem.format(small_segments)
  fs.make_directory("/d")
  fs.write("/d/f", "rye")
  expect fs.clear("/") fails Error.is_the_root
  expect fs.clear("/x") fails Error.not_found("/x")
  expect fs.clear("/d/f/x") fails Error.not_a_directory("/d/f/x")
  expect fs.clear("/d/..") fails Error.invalid_path("/d/..")
  expect fs.remove("/d") fails Error.not_empty("/d")
  expect fs.read("/d/f") == "rye".bytes and fs.space().used == 56
}

test "clearing spares what was moved out, takes what was moved in, and frees the names" {
  var fs = FileSystem.format(small_segments)
  for path in ["/old", "/old/sub"] { fs.make_directory(path) }
  fs.write("/old/sub/a", "keep")
  fs.write("/b", "drop")
  fs.write("/old/sub/c", "gone")
  fs.rename("/old/sub/a", "/a")
  fs.rename("/b", "/old/b")
  expect fs.clear("/old") == 2
  expect fs.write("/old/sub/c", "back") fails Error.not_found("/old/sub/c")

  fs.make_directory("/old")
  fs.write("/old/b", "new")
  if each(true, false) {
    fs.sync()
    Drive.restart(:everything)
    fs = FileSystem.mount()
  }

  expect everything_in(fs) == tree_of([("/a", "keep"), ("/old/b", "new")])
  expect fs.space().used == 96
}

test "a file with damaged contents is cleared like any other" {
  var fs = FileSystem.format(small_segments)
  fs.make_directory("/d")
  fs.write("/d/a", "a".repeat(2000))
  fs.write("/b", "rye")
  fs.checkpoint()
  Drive.spoil(sector_with("a".repeat(sector_size)))
  expect fs.check().unreadable == ["/d/a"]
  expect fs.clear("/d") == 1
  fs.checkpoint()
  expect fs.check() == Health { has_damage: false, unreadable: [] }
  expect fs.read("/b") == "rye".bytes
}

test "a rescue offers nothing that was cleared, and doesn't miss it" {
  var fs = audit()
  expect fs.clear("/audit/mon") == 2
  fs.sync()
  Drive.restart(:everything)
  expect rescue_all() == (no_loss, tree_of([("/audit/monday/loaf-3", "805 g")]))
}

fn reading(day: Int, loaf: Int) -> Text { "day {day}, loaf {loaf}".pad_end(100) }

test "a small disk keeps five days for as long as the oldest is cleared" {
  set_time_limit(120s)
  var fs = FileSystem.format(small_segments)
  for day in 1..=200 {
    fs.make_directory("/day-{day}")
    for loaf in 0..500 { fs.write("/day-{day}/{loaf}", reading(day, loaf)) }
    if day > 5 { expect fs.clear("/day-{day - 5}") == 500 }
    fs.sync()
  }

  var kept = List<(Text, Text)>()
  for day in 196..=200 {
    for loaf in 0..500 { kept.push(("/day-{day}/{loaf}", reading(day, loaf))) }
  }

  Drive.restart(:everything)
  expect everything_in(FileSystem.mount()) == tree_of(kept)
}

const most_in_a_chunk = 1632

// Makes /day, with so many things in all.
fn make_day(edit fs: FileSystem, count: Size) {
  for path in ["/day", "/day/night"] { fs.make_directory(path) }
  for n in 2..count {
    fs.write(if n % 2 == 0 { "/day/{n}" } else { "/day/night/{n}" }, "x".repeat(n % 3))
  }
}

test "a small clearing waits for the next sync, as a removal does" {
  var fs = audit()
  Drive.reset_traffic()
  expect fs.clear("/audit") == 3
  expect Drive.traffic == Traffic {}
}

test "a clearing only takes a checkpoint if it's too large for a segment" {
  var fs = FileSystem.format(small_segments)
  count = each(most_in_a_chunk, most_in_a_chunk + 1)
  make_day(edit fs, count)
  before = fs.stats().checkpoints
  expect fs.clear("/day") == count - 2
  expect fs.stats().checkpoints - before == count - most_in_a_chunk
}

// Leaves no room for anything, and dead bytes in each segment for the cleaner to work on.
fn fill_up(edit fs: FileSystem) {
  var count = 0
  for size in [400, 0] {
    loop {
      fs.write("/kept{count / 2}", "k".repeat(size)) catch Error.no_space { break }
      count += 1
    }
  }
}

test "a clearing of any size is whole or undone after a cut at every write, even on a full disk" {
  set_time_limit(120s)
  count = each(3, 900, most_in_a_chunk, most_in_a_chunk + 1, 2500)
  var stocked = SimDisk.new(160 << 10)
  (before, used) = with Drive = edit stocked {
    var fs = FileSystem.format(small_segments)
    make_day(edit fs, count)
    if each(true, false) { fill_up(edit fs) }
    fs.sync()
    (everything_in(fs), fs.space().used)
  }

  after = before.filter((path, _) => not path.starts_with("/day"))
  var cut = 0, is_done = false
  while not is_done {
    var disk = copy stocked
    with Drive = edit disk {
      var fs = FileSystem.mount()
      Drive.cut_power_after(cut)
      {
        file_count = fs.clear("/day")
        expect file_count == count - 2
        fs.sync()
        is_done = true
      } catch PowerCut(_) {
        expect fs.list("/") fails Error.halted
      }
    }

    for loss in losses(3, round: cut) {
      with Drive = copy disk {
        Drive.restart(loss)
        rescued = rescue_all()
        var mounted = FileSystem.mount()
        found = everything_in(mounted)
        expect found == after or (found == before and mounted.space().used == used and not is_done)
        expect rescued == (no_loss, found) and not mounted.check().has_damage
      }
    }

    cut += 1
  }
}

test "a rescue doesn't bring back what was cleared from a directory that it has lost" {
  var fs = FileSystem.format(small_segments)
  for path in ["/old", "/old/monday"] { fs.make_directory(path) }
  fs.write("/filler", [u8(0); 9000])
  fs.make_directory("/old/monday/rack")
  for path in ["/old/monday/rye", "/old/monday/rack/bun"] { fs.write(path, "stale") }
  fs.checkpoint()
  expect fs.clear("/old") == 2 and fs.clear("/filler") == 1

  // These get the numbers that were given up.
  files: List<(Text, Text)> = List.filled_by(6, n => ("/{n}/loaf", "fresh"))
  for n in 0..6 { fs.make_directory("/{n}") }
  for (path, contents) in files { fs.write(path, contents) }
  fs.sync()
  Drive.spoil(sector_with("monday"))
  expect rescue_all().1 == tree_of(files)
}

test "past damage to the log, a rescue drops just the files that were cleared" {
  var fs = FileSystem.format(small_segments)
  for path in ["/old", "/old/inner", "/old/moved"] { fs.make_directory(path) }
  fs.sync()
  fs.rename("/old/moved", "/spoiled")
  fs.sync()
  fs.write("/old/inner/rye", "drop")
  fs.write("/spoiled/bun", "keep")
  expect fs.clear("/old") == 1
  fs.sync()
  Drive.spoil(sector_with("spoiled"))
  expect FileSystem.mount() fails Error.damaged(_)
  (report, items) = rescue_all()
  expect report.may_lack_more
  expect items.filter((_, item) => item is :file(_)).keys() == ["/lost+found/1/bun"]
}
