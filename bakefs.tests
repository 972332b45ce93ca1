import random
import ./drive { PowerCut, SimDisk, sector_size }

with Drive = SimDisk.new(128 << 10)

fn small() -> FileSystem { FileSystem.format(segment_size: 8192) }

fn noise(size: Size, seed: Int = 0) -> List<u8> {
  var rng = random.new(seed)
  rng.bytes(size)
}

test "a file reads back as last written, before and after a sync" {
  var fs = small()
  fs.write("/rye", noise(each(0, 700, 20_000), seed: 1))
  contents = noise(each(0, 1, 511, 512, 513, 30_000))
  fs.write("/rye", contents)
  expect fs.read("/rye") == contents
  fs.sync()
  expect fs.read("/rye") == contents
  expect fs.info("/rye") == Info { kind: :file, size: contents.size }
  expect fs.space().used == contents.size + 3 + 18 + 15 * contents.size.ceil_div(512)
}

test "directories list what they hold, and can be removed once they're empty" {
  var fs = small()
  fs.make_directory("/oven")
  for name in ["rye", "bagel", "épi"] { fs.write("/oven/{name}", name) }
  expect fs.list("/") == ["oven"] and fs.list("/oven") == ["bagel", "rye", "épi"]
  expect fs.info("/oven") == Info { kind: :directory, size: 0 }
  expect fs.remove("/oven") fails Error.not_empty("/oven")

  for name in fs.list("/oven") { fs.remove("/oven/{name}") }
  fs.remove("/oven")
  expect fs.list("/").is_empty() and fs.space().used == 0
}

test "each mistake has its own error" {
  var fs = small()
  fs.make_directory("/oven")
  fs.write("/rye", "")
  expect fs.read("/bun") fails Error.not_found("/bun")
  expect fs.write("/shelf/bun", "") fails Error.not_found(_)
  expect fs.read("/oven") fails Error.is_a_directory(_)
  expect fs.write(each("/oven", "/"), "") fails Error.is_a_directory(_)
  expect fs.list("/rye") fails Error.not_a_directory(_)
  expect fs.make_directory(each("/rye", "/oven", "/")) fails Error.already_exists(_)
  expect fs.remove("/") fails Error.is_the_root
  expect fs.info(each("/bun", "/rye/crumb", "/shelf/bun")) is none
  expect fs.info("/oven/..") fails Error.invalid_path(_)
}

test "a write that doesn't fit is refused, and leaves the file as it was" {
  var fs = small()
  fs.write("/rye", "crust")
  expect fs.write("/rye", noise(fs.space().capacity)) fails Error.no_space
  expect fs.read("/rye") == "crust".bytes
}

test "after the drive fails, nothing is answered from memory" {
  var fs = small()
  fs.write("/rye", "crust")
  Drive.cut_power_after(0)
  expect fs.sync() fails PowerCut {}
  Drive.restart(:everything)
  expect fs.sync() fails Error.halted
  expect fs.read("/rye") fails Error.halted
  expect fs.write("/bun", "") fails Error.halted
}

test "a drive with too few segments can't be formatted" {
  expect FileSystem.format() fails Error.drive_too_small
}

fn spoil_sector(sector: Size) {
  Drive.write(sector, noise(sector_size))
  Drive.flush()
}

// Has a directory, a file of several segments and an empty one, and has had others.
fn stocked() -> FileSystem {
  var fs = small()
  fs.make_directory("/oven")
  fs.write("/oven/rye", "stale")
  fs.write("/bun", noise(9000))
  fs.write("/oven/rye", noise(20_000))
  fs.write("/empty", "")
  fs.remove("/bun")
  fs
}

fn expect_stock(fs: FileSystem) {
  expect fs.list("/") == ["empty", "oven"] and fs.list("/oven") == ["rye"]
  expect fs.read("/oven/rye") == noise(20_000) and fs.read("/empty").is_empty()
}

test "mounting restores a checkpoint" {
  var fs = stocked()
  fs.checkpoint()
  Drive.restart(:everything)
  mounted = FileSystem.mount()
  expect_stock(mounted)
  expect mounted.space() == fs.space()
  expect mounted.volume.log.usage == fs.volume.log.usage
}

test "either copy of the checkpoint is enough, and mounting mends the other" {
  var fs = stocked()
  fs.checkpoint()
  first = each(0, 1)
  spoil_sector(fs.volume.log.layout.checkpoint_sector(first))
  expect_stock(FileSystem.mount())
  spoil_sector(fs.volume.log.layout.checkpoint_sector(1 - first))
  expect_stock(FileSystem.mount())
}

test "a disk that has lost both checkpoints or a summary doesn't mount" {
  var fs = stocked()
  fs.checkpoint()
  plan = fs.volume.log.layout
  if each(true, false) {
    for copy_number in 0..2 { spoil_sector(plan.checkpoint_sector(copy_number)) }
  } else {
    spoil_sector(plan.sector_of(0, 0))
  }

  expect FileSystem.mount() fails Error.damaged(_)
}

test "a blank drive doesn't mount" { expect FileSystem.mount() fails Error.not_formatted }

test "mounting rolls forward over what was synced after the checkpoint" {
  var fs = stocked()
  fs.sync()
  Drive.restart(:everything)
  mounted = FileSystem.mount()
  expect_stock(mounted)
  expect mounted.space() == fs.space() and mounted.volume.clock == fs.volume.clock
}

test "a write that's cut off after some of its segments leaves the old contents" {
  var fs = stocked()
  fs.sync()
  Drive.cut_power_after(each(0..3))
  expect fs.write("/oven/rye", noise(30_000, seed: 1)) fails PowerCut {}
  Drive.restart(:nothing)
  expect_stock(FileSystem.mount())
  expect FileSystem.mount().space() == fs.space()
}

// Syncs three files, each in a chunk of two sectors, and returns where the second chunk starts.
fn sync_three(edit fs: FileSystem) -> Size {
  for name in ["a", "b", "c"] {
    fs.write(name, noise(600))
    fs.sync()
  }

  fs.volume.log.layout.sector_of(0, 2 * sector_size)
}

test "a torn chunk is discarded with all that follows it, and none of that comes back" {
  var fs = small()
  spoil_sector(sync_three(edit fs) + each(0, 1))
  var mounted = FileSystem.mount()
  expect mounted.list("/") == ["a"]

  // This is the torn chunk again, in the same place, and the old third one is still after it.
  mounted.write("b", noise(600))
  mounted.sync()
  expect FileSystem.mount().list("/") == ["a", "b"]
}

test "formatting leaves nothing of an earlier log to roll forward" {
  var fs = small()
  _ = sync_three(edit fs)
  _ = small()
  expect FileSystem.mount().list("/").is_empty()
}
