// Damage to one file's contents doesn't cost the files beside it.

import bakefs { FileSystem, Health, Report }
import ../drive { Drive, SimDisk }
import ./decay { no_loss, rescue_all, sector_with, spoil, tree_of }
import ./images { read_image }

with Drive = SimDisk.new(1 << 20)

const sound = Health { has_damage: false, unreadable: [] }

fn flip_a_bit_of(text: Str) {
  sector = sector_with(text)
  var bytes = copy read_image()[sector]
  bytes[bytes.find_bytes(text) else panic("it's there")] ^= 1
  Drive.write(sector, bytes)
  Drive.flush()
}

test "one flipped bit costs one file, and stops counting once that's removed" {
  var fs = FileSystem.format(8192)
  loaves = List.filled_by(100, n => ("/loaf-{n.zero_pad(3)}", "weight {n.zero_pad(3)}"))
  for (path, contents) in loaves { fs.write(path, contents) }
  fs.checkpoint()
  flip_a_bit_of("weight 060")
  expect fs.check() == Health { has_damage: true, unreadable: ["/loaf-060"] }
  others = tree_of(loaves.filter(loaf => loaf.0 != "/loaf-060"))
  Drive.restart(:nothing)
  expect rescue_all() == (Report { ..no_loss, left_out: ["/loaf-060"] }, others)

  Drive.restart(:nothing)
  fs = FileSystem.mount()
  fs.remove("/loaf-060")
  fs.checkpoint()
  expect fs.check() == sound
  Drive.restart(:nothing)
  expect FileSystem.mount().check() == sound
  Drive.restart(:nothing)
  expect rescue_all() == (no_loss, others)
}

test "a file between two bad sectors is sound" with Drive = SimDisk.new(4 << 20) {
  var fs = FileSystem.format()
  fs.write("/a", "a".repeat(1500))
  fs.write("/rye", "crust")
  fs.write("/b", "b".repeat(1500))
  fs.checkpoint()
  for step in [-1, 1] { spoil(sector_with("crust") + step) }
  expect fs.check() == Health { has_damage: true, unreadable: ["/a", "/b"] }

  for path in ["/a", "/b"] { fs.remove(path) }
  fs.checkpoint()
  expect fs.check() == sound
  Drive.restart(:nothing)
  expect rescue_all() == (no_loss, tree_of([("/rye", "crust")]))
}
