// Clears files and whole directories.

import bakefs { Error, FileSystem, Health }
import ../drive { Drive, SimDisk, sector_size }
import ./decay { no_loss, rescue_all, sector_with, tree_of }
import ./model { everything_in, small_segments }

with Drive = SimDisk.new(1 << 20)

fn audit() -> FileSystem {
  var fs = FileSystem.format(small_segments)
  for path in ["", "/mon", "/mon/night", "/mon/spare", "/monday"] {
    fs.make_directory("/audit{path}")
  }

  fs.write("/audit/mon/loaf-1", "812 g")
  fs.write("/audit/mon/night/loaf-2", "790 g")
  fs.write("/audit/monday/loaf-3", "805 g")
  fs
}

test "clearing a directory takes all that's under it, and leaves one whose name starts the same" {
  var fs = audit()
  expect fs.space().used == 246
  expect fs.clear("/audit/mon") == 2
  if each(true, false) {
    fs.sync()
    Drive.restart(:everything)
    fs = FileSystem.mount()
  }

  expect everything_in(fs) == tree_of([("/audit/monday/loaf-3", "805 g")])
  expect fs.space().used == 91
}

test "a file counts as one, and an empty directory as none" {
  var fs = FileSystem.format(small_segments)
  fs.write("/f", "rye")
  fs.write("/e", "")
  fs.make_directory("/d")
  expect fs.clear("/f") == 1 and fs.clear("e") == 1 and fs.clear("//d//") == 0
  expect fs.list("/").is_empty() and fs.space().used == 0
}

test "a clearing is refused as a removal is, and a removal still needs an empty directory" {
  var fs = FileSystem.format(small_segments)
  fs.make_directory("/d")
  fs.write("/d/f", "rye")
  expect fs.clear("/") fails Error.is_the_root
  expect fs.clear("/x") fails Error.not_found("/x")
  expect fs.clear("/d/f/x") fails Error.not_a_directory("/d/f/x")
  expect fs.clear("/d/..") fails Error.invalid_path("/d/..")
  expect fs.remove("/d") fails Error.not_empty("/d")
  expect fs.read("/d/f") == "rye".bytes and fs.space().used == 56
}

test "what was moved out stays, what was moved in goes, and the names can be used again" {
  var fs = FileSystem.format(small_segments)
  for path in ["/old", "/old/sub"] { fs.make_directory(path) }
  fs.write("/old/sub/a", "keep")
  fs.write("/b", "drop")
  fs.write("/old/sub/c", "gone")
  fs.rename("/old/sub/a", "/a")
  fs.rename("/b", "/old/b")
  expect fs.clear("/old") == 2
  expect fs.write("/old/sub/c", "back") fails Error.not_found("/old/sub/c")

  fs.make_directory("/old")
  fs.write("/old/b", "new")
  if each(true, false) {
    fs.sync()
    Drive.restart(:everything)
    fs = FileSystem.mount()
  }

  expect everything_in(fs) == tree_of([("/a", "keep"), ("/old/b", "new")])
  expect fs.space().used == 96
}

test "a file with damaged contents goes like any other" {
  var fs = FileSystem.format(small_segments)
  fs.make_directory("/d")
  fs.write("/d/a", "a".repeat(2000))
  fs.write("/b", "rye")
  fs.checkpoint()
  Drive.spoil(sector_with("a".repeat(sector_size)))
  expect fs.check().unreadable == ["/d/a"]
  expect fs.clear("/d") == 1
  fs.checkpoint()
  expect fs.check() == Health { has_damage: false, unreadable: [] }
  expect fs.read("/b") == "rye".bytes
}

test "a rescue offers nothing that was cleared, and doesn't miss it" {
  var fs = audit()
  expect fs.clear("/audit/mon") == 2
  fs.sync()
  Drive.restart(:everything)
  expect rescue_all() == (no_loss, tree_of([("/audit/monday/loaf-3", "805 g")]))
}

fn reading(day: Int, loaf: Int) -> Text { "day {day}, loaf {loaf}".pad_end(100) }

test "a small disk keeps five days for as long as the oldest is cleared" {
  set_time_limit(120s)
  var fs = FileSystem.format(small_segments)
  for day in 1..=200 {
    fs.make_directory("/day-{day}")
    for loaf in 0..500 { fs.write("/day-{day}/{loaf}", reading(day, loaf)) }
    if day > 5 { expect fs.clear("/day-{day - 5}") == 500 }
    fs.sync()
  }

  var kept = List<(Text, Text)>()
  for day in 196..=200 {
    for loaf in 0..500 { kept.push(("/day-{day}/{loaf}", reading(day, loaf))) }
  }

  Drive.restart(:everything)
  expect everything_in(FileSystem.mount()) == tree_of(kept)
}
