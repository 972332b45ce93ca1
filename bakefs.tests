import random
import ./drive { PowerCut, SimDisk }

with Drive = SimDisk.new(128 << 10)

fn small() -> FileSystem { FileSystem.format(segment_size: 8192) }

fn noise(size: Size, seed: Int = 0) -> List<u8> {
  var rng = random.new(seed)
  rng.bytes(size)
}

test "a file reads back as last written, before and after a sync" {
  var fs = small()
  fs.write("/rye", noise(each(0, 700, 20_000), seed: 1))
  contents = noise(each(0, 1, 511, 512, 513, 30_000))
  fs.write("/rye", contents)
  expect fs.read("/rye") == contents
  fs.sync()
  expect fs.read("/rye") == contents
  expect fs.info("/rye") == Info { kind: :file, size: contents.size }
  expect fs.space().used == contents.size + 3 + 18 + 15 * contents.size.ceil_div(512)
}

test "directories list what they hold, and can be removed once they're empty" {
  var fs = small()
  fs.make_directory("/oven")
  for name in ["rye", "bagel", "épi"] { fs.write("/oven/{name}", name) }
  expect fs.list("/") == ["oven"] and fs.list("/oven") == ["bagel", "rye", "épi"]
  expect fs.info("/oven") == Info { kind: :directory, size: 0 }
  expect fs.remove("/oven") fails Error.not_empty("/oven")

  for name in fs.list("/oven") { fs.remove("/oven/{name}") }
  fs.remove("/oven")
  expect fs.list("/").is_empty() and fs.space().used == 0
}

test "each mistake has its own error" {
  var fs = small()
  fs.make_directory("/oven")
  fs.write("/rye", "")
  expect fs.read("/bun") fails Error.not_found("/bun")
  expect fs.write("/shelf/bun", "") fails Error.not_found(_)
  expect fs.read("/oven") fails Error.is_a_directory(_)
  expect fs.write(each("/oven", "/"), "") fails Error.is_a_directory(_)
  expect fs.list("/rye") fails Error.not_a_directory(_)
  expect fs.make_directory(each("/rye", "/oven", "/")) fails Error.already_exists(_)
  expect fs.remove("/") fails Error.is_the_root
  expect fs.info(each("/bun", "/rye/crumb", "/shelf/bun")) is none
  expect fs.info("/oven/..") fails Error.invalid_path(_)
}

test "a write that doesn't fit is refused, and leaves the file as it was" {
  var fs = small()
  fs.write("/rye", "crust")
  expect fs.write("/rye", noise(fs.space().capacity)) fails Error.no_space
  expect fs.read("/rye") == "crust".bytes
}

test "after the drive fails, nothing is answered from memory" {
  var fs = small()
  fs.write("/rye", "crust")
  Drive.cut_power_after(0)
  expect fs.sync() fails PowerCut {}
  Drive.restart(:everything)
  expect fs.sync() fails Error.halted
  expect fs.read("/rye") fails Error.halted
  expect fs.write("/bun", "") fails Error.halted
}

test "a drive with too few segments can't be formatted" {
  expect FileSystem.format() fails Error.drive_too_small
}
