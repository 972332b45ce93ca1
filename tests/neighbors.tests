// Damage to one file's contents doesn't cost the files beside it.

import bakefs { Error, FileSystem, Health, Report }
import random
import ../drive { Drive, SimDisk }
import ./decay { no_loss, rescue_all, tree_of }
import ./faults { flip_a_bit_of, sector_with }
import ./images { read_image }
import ./model { Item }

with Drive = SimDisk.new(1 << 20)

const sound = Health { has_damage: false, unreadable: [] }

test "one flipped bit costs one file, and stops counting once that's removed" {
  var fs = FileSystem.format(8192)
  loaves = List.filled_by(100, n => ("/loaf-{n.zero_pad(3)}", "weight {n.zero_pad(3)}"))
  for (path, contents) in loaves { fs.write(path, contents) }
  fs.checkpoint()
  flip_a_bit_of("weight 060")
  expect fs.check() == Health { has_damage: true, unreadable: ["/loaf-060"] }
  others = tree_of(loaves.filter(loaf => loaf.0 != "/loaf-060"))
  Drive.restart(:nothing)
  expect rescue_all() == (Report { ..no_loss, left_out: ["/loaf-060"] }, others)

  Drive.restart(:nothing)
  fs = FileSystem.mount()
  fs.remove("/loaf-060")
  fs.checkpoint()
  expect fs.check() == sound
  Drive.restart(:nothing)
  expect FileSystem.mount().check() == sound
  Drive.restart(:nothing)
  expect rescue_all() == (no_loss, others)
}

test "a file between two bad sectors is sound" with Drive = SimDisk.new(4 << 20) {
  var fs = FileSystem.format()
  fs.write("/a", "a".repeat(1500))
  fs.write("/rye", "crust")
  fs.write("/b", "b".repeat(1500))
  fs.checkpoint()
  for step in [-1, 1] { Drive.spoil(sector_with("crust") + step) }
  expect fs.check() == Health { has_damage: true, unreadable: ["/a", "/b"] }

  for path in ["/a", "/b"] { fs.remove(path) }
  fs.checkpoint()
  expect fs.check() == sound
  Drive.restart(:nothing)
  expect rescue_all() == (no_loss, tree_of([("/rye", "crust")]))
}

// Changes a bit or a few bytes at some places in the files' contents, and nothing else.
fn damage_some(files: [List<u8>], edit rng: random.Rng) {
  var image = read_image().join([])
  for _ in 0..rng.below(30) {
    contents = files[rng.below(files.size)]
    at = image.find_bytes(contents[rng.below(contents.size - 7)..][..8]) else continue
    if rng.chance(0.5) { image[at] ^= u8(1) << rng.below(8) } else { image[at..at + 4].fill(0xa5) }
  }

  Drive.write(0, image)
  Drive.flush()
}

test "with only contents damaged, a rescue offers each file that can be read" (seed: u32)
    with Drive = SimDisk.new(160 << 10) {
  var rng = random.new(seed), fs = FileSystem.format(8192)
  files = List.filled_by(80, _ => rng.bytes(8 + rng.below(if rng.chance(0.7) { 60 } else { 1500 })))
  for n, contents in files {
    fs.write("/{n}", contents)
    if rng.chance(0.05) { fs.sync() }
  }

  is_checkpointed = rng.chance(0.5)
  if is_checkpointed { fs.checkpoint() } else { fs.sync() }
  damage_some(files, edit rng)
  unreadable = fs.check().unreadable
  fs.sync()
  (report, items) = rescue_all()
  expect report.left_out == unreadable
  expect items.count((_, item) => item is :file(_)) == files.size - unreadable.size
  for n, contents in files {
    found = items.get("/{n}") else items.get("/lost+found/1/{n}")
    expect unreadable.has("/{n}") or found == Item.file(contents)
  }

  if not is_checkpointed { return }
  fs = FileSystem.mount()
  for path in unreadable { fs.remove(path) }
  fs.checkpoint()
  expect fs.check() == sound
  expect rescue_all() == (no_loss, items)
}

test "a file's good blocks can be read, and writing all of its bad ones again cures it" {
  var fs = FileSystem.format(8192)
  rest = "c".repeat(512) + "d".repeat(512)
  fs.write("/a", "a".repeat(512) + "b".repeat(512) + rest)
  fs.checkpoint()
  Drive.spoil(sector_with("b".repeat(100)))
  expect fs.read("/a") fails Error.damaged(_)
  expect fs.write_at("/a", 0, "x") fails Error.damaged(_)
  expect fs.read_at("/a", 1024, 1024) == rest.bytes

  fs.write_at("/a", 0, "x".repeat(1024))
  fs.checkpoint()
  expect fs.check() == sound
  Drive.restart(:nothing)
  expect rescue_all() == (no_loss, tree_of([("/a", "x".repeat(1024) + rest)]))
}
