// Opens and reads rescues of disks that are sound, or have lost a first sector, a checkpoint, a
// summary that a checkpoint covers, or some files' contents.

import bakefs { Error, FileSystem, Health, Report, Rescue }
import random
import ../../drive { Drive, SimDisk, Traffic, sector_size }
import ../faults { crc_polynomial, flip_a_bit_of, sector_with }
import ../flickering { Flickering }
import ../images {
  old_disk_size, old_disk_with_files, read_image, salted_disk_with_files, salted_disk_with_monday,
  write_image,
}
import ../model { Answer, Call, Item, Model, ask, odd_call }
import ./helpers { monday, no_loss, plan, rescue_all, sound, tree_of, write_and_sync }

with Drive = SimDisk.new(1 << 20)

fn ask_rescue(rescue: Rescue, call: Call) -> Answer {
  {
    match call {
      :change(_) => panic("a rescue only reads")
      :read(path) => Answer.bytes(rescue.read(path))
      :read_at(path, offset, count) => Answer.bytes(rescue.read_at(path, offset, count))
      :list(path) => Answer.names(rescue.list(path))
      :info(path) => Answer.words(rescue.info(path).map(info => "{info}") else "none")
    }
  } catch Error(error) {
    :refused(error)
  }
}

test "a rescue of a sound disk answers as the model does" (seed: u32)
    with Drive = SimDisk.new(96 << 10) {
  var rng = random.new(seed), fs = FileSystem.format(8192)
  var expected = Model { capacity: fs.space().capacity, segment_size: 8192 }
  for _ in 0..400 {
    call = odd_call(edit rng)
    expect ask(edit fs, call) == expected.ask(call)
  }

  expect not fs.check().has_damage
  fs.sync()
  expect rescue_all() == (no_loss, expected.items)
  rescue = Rescue.open()
  for _ in 0..600 {
    call = odd_call(edit rng)
    if call is not :change(_) { expect ask_rescue(rescue, call) == expected.ask(call) }
  }
}

test "a bad sector of contents costs only their file" {
  var fs = FileSystem.format(8192)
  fs.write("/a", "a".repeat(2000))
  fs.write("/b", "rye")
  fs.checkpoint()
  Drive.spoil(sector_with("a".repeat(sector_size)) + each(0, 1))
  write_and_sync(edit fs, "/c", "spelt")
  Drive.restart(:nothing)
  Drive.reset_traffic()
  expect rescue_all()
    == (Report { ..no_loss, left_out: ["/a"] }, tree_of([("/b", "rye"), ("/c", "spelt")]))
  expect Drive.traffic.writes == 0 and Drive.traffic.flushes == 0
}

test "a lost directory's file goes in lost+found, whichever version wrote the disk" {
  if each(true, false) { _ = monday() } else { write_image(salted_disk_with_monday()) }
  Drive.spoil(sector_with("monday"))
  Drive.restart(:nothing)
  expect FileSystem.mount() fails Error.damaged(_)
  (report, items) = rescue_all()
  expect items == tree_of([("/lost+found", "mine"), ("/lost+found+/1/loaf", "812 g")])
  expect report
    == Report { left_out: ["/filler"], may_lack_more: true, lost_and_found: "/lost+found+" }
}

test "lost directories keep their subdirectories, and the log still applies to them" {
  var fs = FileSystem.format(8192)
  for path in ["/monday", "/tuesday", "/friday", "/sunday"] { fs.make_directory(path) }
  fs.sync()
  fs.write("/filler", [u8(0); 9000])
  fs.make_directory("/monday/rack")
  for path in ["/monday/rack/rye", "/monday/gone", "/tuesday/bun", "/friday/roll"] {
    fs.write(path, "crust")
  }

  fs.write("/tuesday/burnt", "b".repeat(2000))
  fs.checkpoint()
  for path in ["/filler", "/monday/gone"] { fs.remove(path) }
  fs.append("/tuesday/bun", "y")
  fs.rename("/friday", "/saturday")
  fs.sync()
  Drive.spoil(sector_with("monday"))
  Drive.spoil(sector_with("b".repeat(sector_size)))

  (report, items) = rescue_all()
  expect items == tree_of([
    ("/saturday/roll", "crust"),
    ("/lost+found/1/rack/rye", "crust"),
    ("/lost+found/2/bun", "crusty"),
  ])
  expect report.left_out == ["/lost+found/2/burnt"] and report.may_lack_more
}

test "with a bad first sector, a rescue needs the segment size" {
  var fs = FileSystem.format(8192)
  write_and_sync(edit fs, "/b", "rye")
  Drive.spoil(0)
  expect fs.check() == bakefs.Health { has_damage: true, unreadable: [] }
  Drive.restart(:nothing)
  expect FileSystem.mount() fails Error.not_formatted
  expect Rescue.open() fails Error.not_formatted
  rescue = Rescue.open(8192)
  expect rescue.read("/b") == "rye".bytes and not rescue.report.has_loss()

  with Drive = SimDisk.new(1 << 20) {
    _ = FileSystem.format(8192)
    Drive.reset_traffic()
    expect rescue.read("/b") fails Error.halted
    expect rescue.read_at("/b", 0, 1) fails Error.halted
    expect Drive.traffic == Traffic {}
  }

  expect rescue.read("/b") == "rye".bytes
}

test "a wrong segment size is refused, even if it gives as many segments" {
  var fs = FileSystem.format(128 << 10)
  write_and_sync(edit fs, "/b", "rye")
  expect Rescue.open(8192).report == no_loss  // A good first sector overrules it.
  Drive.spoil(0)
  expect Rescue.open(each(8, 64, 127, 129, 160) << 10) fails Error.damaged(_)
}

test "a rescue needs one whole checkpoint" {
  _ = monday()
  before = rescue_all()
  first = each(0, 1)
  Drive.spoil(plan().checkpoint_sector(first))
  expect rescue_all() == before
  Drive.spoil(plan().checkpoint_sector(1 - first))
  expect Rescue.open() fails Error.damaged(_)
}

test "an older disk's log is rescued" with Drive = SimDisk.new(old_disk_size) {
  write_image(if each(true, false) { old_disk_with_files() } else { salted_disk_with_files() })
  if each(true, false) { Drive.spoil(0) }
  expect rescue_all(8192) == (no_loss, tree_of([("/a", "one"), ("/b", "two")]))
}

test "a rescue halts the open file system, and is halted by a restart, a mount or a rescue" {
  var fs = monday()
  rescue = Rescue.open()
  expect fs.sync() fails Error.halted
  match each(0..3) {
    0 => Drive.restart(:nothing)
    1 => _ = FileSystem.mount()
    else => _ = Rescue.open()
  }

  Drive.reset_traffic()
  expect rescue.read("/monday/loaf") fails Error.halted
  expect rescue.list("/monday") == ["loaf"] and Drive.traffic == Traffic {}
}

test "a restart before any of its reads fails a rescue" {
  var disk = SimDisk.new(128 << 10)
  with Drive = edit disk {
    _ = monday()
    Drive.reset_traffic()
    _ = Rescue.open()
  }

  for steps_left in 0..disk.traffic.reads {
    with Drive = Flickering { disk, steps_left } { expect Rescue.open(8192) fails Error.halted }
  }
}

test "a block that decays after the rescue opens isn't returned" {
  _ = monday()
  rescue = Rescue.open()
  Drive.spoil(sector_with("812 g"))
  expect rescue.read("/monday/loaf") fails Error.damaged(_)
}

// A block that has these bytes keeps its CRC when they're spoiled.
const spoiled_lookalike: List<u8> = crc_polynomial.map(bits => bits ^ 0xa5)

test "a file that keeps its CRC when it's spoiled isn't offered, if no other CRC shows the damage" {
  var fs = FileSystem.format(8192)
  fs.write("/sly", concat([[u8(0xa5); 700], spoiled_lookalike, [u8(0xa5); 700]]))
  fs.write("/beside", "rye")
  fs.checkpoint()
  Drive.spoil(plan().sector_of(0, sector_size))
  (report, items) = rescue_all()
  expect items.is_empty() and report.left_out == ["/beside", "/sly"]
}

// This is README.md's limit on files that are made to keep their CRC.
test "a spoiled file that keeps its CRC is offered as it reads, if another CRC shows the damage" {
  var fs = FileSystem.format(8192)
  fs.write("/before", [u8(1); 512])
  fs.write("/beside", "rye")
  fs.write("/sly", spoiled_lookalike)
  fs.write("/after", [u8(1); 700])
  fs.checkpoint()
  Drive.spoil(plan().sector_of(0, sector_size))
  as_read = fs.read("/sly")
  (report, items) = rescue_all()
  expect report.left_out == ["/after", "/before", "/beside"]
  expect items.size == 1 and items.get("/sly") == :file(as_read)
}

test "a bad summary that a checkpoint covers costs the rest of its segment, and names no file"
    with Drive = SimDisk.new(4 << 20) {
  var fs = FileSystem.format()
  loaves = List.filled_by(300, n => ("/loaf-{n + 1}", "weight {(n + 1).zero_pad(4)}"))
  for (path, contents) in loaves { write_and_sync(edit fs, path, contents) }
  fs.checkpoint()
  Drive.spoil(sector_with("weight 0051"))
  expect fs.check().unreadable == ["/loaf-51"]

  Drive.restart(:nothing)
  expect rescue_all() == (Report { ..no_loss, may_lack_more: true }, tree_of(copy loaves[..50]))
  Drive.restart(:nothing)
  expect FileSystem.mount() fails Error.damaged(_)
}

test "one flipped bit costs one file, and stops counting once that's removed" {
  var fs = FileSystem.format(8192)
  loaves = List.filled_by(100, n => ("/loaf-{n.zero_pad(3)}", "weight {n.zero_pad(3)}"))
  for (path, contents) in loaves { fs.write(path, contents) }
  fs.checkpoint()
  flip_a_bit_of("weight 060")
  expect fs.check() == Health { has_damage: true, unreadable: ["/loaf-060"] }
  others = tree_of(loaves.filter(loaf => loaf.0 != "/loaf-060"))
  Drive.restart(:nothing)
  expect rescue_all() == (Report { ..no_loss, left_out: ["/loaf-060"] }, others)

  Drive.restart(:nothing)
  fs = FileSystem.mount()
  fs.remove("/loaf-060")
  fs.checkpoint()
  expect fs.check() == sound
  Drive.restart(:nothing)
  expect FileSystem.mount().check() == sound
  Drive.restart(:nothing)
  expect rescue_all() == (no_loss, others)
}

test "a file between two bad sectors is sound" with Drive = SimDisk.new(4 << 20) {
  var fs = FileSystem.format()
  fs.write("/a", "a".repeat(1500))
  fs.write("/rye", "crust")
  fs.write("/b", "b".repeat(1500))
  fs.checkpoint()
  for step in [-1, 1] { Drive.spoil(sector_with("crust") + step) }
  expect fs.check() == Health { has_damage: true, unreadable: ["/a", "/b"] }

  for path in ["/a", "/b"] { fs.remove(path) }
  fs.checkpoint()
  expect fs.check() == sound
  Drive.restart(:nothing)
  expect rescue_all() == (no_loss, tree_of([("/rye", "crust")]))
}

// Changes a bit or a few bytes at some places in the files' contents, and nothing else.
fn damage_some(files: [List<u8>], edit rng: random.Rng) {
  var image = read_image().join([])
  for _ in 0..rng.below(30) {
    contents = files[rng.below(files.size)]
    at = image.find_bytes(contents[rng.below(contents.size - 7)..][..8]) else continue
    if rng.chance(0.5) { image[at] ^= u8(1) << rng.below(8) } else { image[at..at + 4].fill(0xa5) }
  }

  Drive.write(0, image)
  Drive.flush()
}

test "with only contents damaged, a rescue offers each file that can be read" (seed: u32)
    with Drive = SimDisk.new(160 << 10) {
  var rng = random.new(seed), fs = FileSystem.format(8192)
  files = List.filled_by(80, _ => rng.bytes(8 + rng.below(if rng.chance(0.7) { 60 } else { 1500 })))
  for n, contents in files {
    fs.write("/{n}", contents)
    if rng.chance(0.05) { fs.sync() }
  }

  is_checkpointed = rng.chance(0.5)
  if is_checkpointed { fs.checkpoint() } else { fs.sync() }
  damage_some(files, edit rng)
  unreadable = fs.check().unreadable
  fs.sync()
  (report, items) = rescue_all()
  expect report.left_out == unreadable
  expect items.count((_, item) => item is :file(_)) == files.size - unreadable.size
  for n, contents in files {
    found = items.get("/{n}") else items.get("/lost+found/1/{n}")
    expect unreadable.has("/{n}") or found == Item.file(contents)
  }

  if not is_checkpointed { return }
  fs = FileSystem.mount()
  for path in unreadable { fs.remove(path) }
  fs.checkpoint()
  expect fs.check() == sound
  expect rescue_all() == (no_loss, items)
}

test "a file's good blocks can be read, and writing all of its bad ones again cures it" {
  var fs = FileSystem.format(8192)
  rest = "c".repeat(512) + "d".repeat(512)
  fs.write("/a", "a".repeat(512) + "b".repeat(512) + rest)
  fs.checkpoint()
  Drive.spoil(sector_with("b".repeat(100)))
  expect fs.read("/a") fails Error.damaged(_)
  expect fs.write_at("/a", 0, "x") fails Error.damaged(_)
  expect fs.read_at("/a", 1024, 1024) == rest.bytes

  fs.write_at("/a", 0, "x".repeat(1024))
  fs.checkpoint()
  expect fs.check() == sound
  Drive.restart(:nothing)
  expect rescue_all() == (no_loss, tree_of([("/a", "x".repeat(1024) + rest)]))
}
