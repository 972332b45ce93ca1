import crc
import random
import ./drive { PowerCut, SimDisk, Traffic, sector_size }
import ./tests/faults { garble }
import ./tests/flickering { Flickering }

with Drive = SimDisk.new(128 << 10)

fn small() -> FileSystem { FileSystem.format(segment_size: 8192) }

fn noise(size: Size, seed: Int = 0) -> List<u8> {
  var rng = random.new(seed)
  rng.bytes(size)
}

test "a file reads back as last written, before and after a sync" {
  var fs = small()
  fs.write("/rye", noise(each(0, 700, 20_000), seed: 1))
  contents = noise(each(0, 1, 511, 512, 513, 30_000))
  fs.write("/rye", contents)
  expect fs.read("/rye") == contents
  fs.sync()
  expect fs.read("/rye") == contents
  expect fs.info("/rye") == Info { kind: :file, size: contents.size }
  expect fs.space().used == contents.size + 3 + 18 + 15 * contents.size.ceil_div(512)
}

test "directories list what they hold, and can be removed once they're empty" {
  var fs = small()
  fs.make_directory("/oven")
  for name in ["rye", "bagel", "épi"] { fs.write("/oven/{name}", name) }
  expect fs.list("/") == ["oven"] and fs.list("/oven") == ["bagel", "rye", "épi"]
  expect fs.info("/oven") == Info { kind: :directory, size: 0 }
  expect fs.remove("/oven") fails Error.not_empty("/oven")

  for name in fs.list("/oven") { fs.remove("/oven/{name}") }
  fs.remove("/oven")
  expect fs.list("/").is_empty() and fs.space().used == 0
}

test "each mistake has its own error" {
  var fs = small()
  fs.make_directory("/oven")
  fs.write("/rye", "")
  expect fs.read("/bun") fails Error.not_found("/bun")
  expect fs.write("/shelf/bun", "") fails Error.not_found(_)
  expect fs.read("/oven") fails Error.is_a_directory(_)
  expect fs.write(each("/oven", "/"), "") fails Error.is_a_directory(_)
  expect fs.list("/rye") fails Error.not_a_directory(_)
  expect fs.make_directory(each("/rye", "/oven", "/")) fails Error.already_exists(_)
  expect fs.remove("/") fails Error.is_the_root
  expect fs.info(each("/bun", "/rye/crumb", "/shelf/bun")) is none
  expect fs.info("/oven/..") fails Error.invalid_path(_)
}

test "a write that doesn't fit is refused, and leaves the file as it was" {
  var fs = small()
  fs.write("/rye", "crust")
  expect fs.write("/rye", noise(fs.space().capacity)) fails Error.no_space
  expect fs.read("/rye") == "crust".bytes
}

test "after the drive fails, nothing is answered from memory" {
  var fs = small()
  fs.write("/rye", "crust")
  Drive.cut_power_after(0)
  expect fs.sync() fails PowerCut {}
  Drive.restart(:everything)
  expect fs.sync() fails Error.halted
  expect fs.read("/rye") fails Error.halted
  expect fs.write("/bun", "") fails Error.halted
}

test "a drive with too few segments can't be formatted" {
  expect FileSystem.format() fails Error.drive_too_small
}

// Has a directory, a file of several segments and an empty one, and has had others.
fn stocked() -> FileSystem {
  var fs = small()
  fs.make_directory("/oven")
  fs.write("/oven/rye", "stale")
  fs.write("/bun", noise(9000))
  fs.write("/oven/rye", noise(20_000))
  fs.write("/empty", "")
  fs.remove("/bun")
  fs
}

fn expect_stock(fs: FileSystem) {
  expect fs.list("/") == ["empty", "oven"] and fs.list("/oven") == ["rye"]
  expect fs.read("/oven/rye") == noise(20_000) and fs.read("/empty").is_empty()
}

test "mounting restores a checkpoint" {
  var fs = stocked()
  fs.checkpoint()
  Drive.restart(:everything)
  mounted = FileSystem.mount()
  expect_stock(mounted)
  expect mounted.space() == fs.space()
  expect mounted.volume.log.usage.segments == fs.volume.log.usage.segments
}

test "either copy of the checkpoint is enough, and mounting mends the other" {
  var fs = stocked()
  fs.checkpoint()
  first = each(0, 1)
  garble(fs.volume.log.layout.checkpoint_sector(first))
  expect_stock(FileSystem.mount())
  garble(fs.volume.log.layout.checkpoint_sector(1 - first))
  expect_stock(FileSystem.mount())
}

test "a disk that has lost both checkpoints or a summary doesn't mount" {
  var fs = stocked()
  fs.checkpoint()
  plan = fs.volume.log.layout
  if each(true, false) {
    for copy_number in 0..2 { garble(plan.checkpoint_sector(copy_number)) }
  } else {
    garble(plan.sector_of(0, 0))
  }

  expect FileSystem.mount() fails Error.damaged(_)
}

test "a blank drive doesn't mount" { expect FileSystem.mount() fails Error.not_formatted }

test "mounting rolls forward over what was synced after the checkpoint" {
  var fs = stocked()
  fs.sync()
  Drive.restart(:everything)
  mounted = FileSystem.mount()
  expect_stock(mounted)
  expect mounted.space() == fs.space() and mounted.volume.clock == fs.volume.clock
}

test "a write that's cut off after some of its segments leaves the old contents" {
  var fs = stocked()
  fs.sync()
  Drive.cut_power_after(each(0..3))
  expect fs.write("/oven/rye", noise(30_000, seed: 1)) fails PowerCut {}
  Drive.restart(:nothing)
  expect_stock(FileSystem.mount())
  expect FileSystem.mount().space() == fs.space()
}

// Syncs three files, each in a chunk of two sectors, and returns where the second chunk starts.
fn sync_three(edit fs: FileSystem) -> Size {
  for name in ["a", "b", "c"] {
    fs.write(name, noise(600))
    fs.sync()
  }

  fs.volume.log.layout.sector_of(0, 2 * sector_size)
}

test "a damaged chunk that a later sync follows fails the mount" {
  var fs = small()
  garble(sync_three(edit fs) + each(0, 1))
  expect FileSystem.mount() fails Error.damaged(_)
}

test "a torn chunk is discarded with all that follows it, and none of that comes back" {
  var fs = small()
  fs.write("a", noise(600))
  fs.sync()

  // This fills the segment, so the same sync has a chunk for each file.
  filling = noise(6900)
  fs.write("b", filling)
  fs.write("c", noise(600))
  fs.sync()
  expect fs.volume.log.usage.segments[1].slot_count == 3
  garble(fs.volume.log.layout.sector_of(0, 2 * sector_size) + each(0, 1))
  var mounted = FileSystem.mount()
  expect mounted.list("/") == ["a"]

  // This is the torn chunk again, in the same place, and the old third one is still after it.
  mounted.write("b", filling)
  mounted.sync()
  expect FileSystem.mount().list("/") == ["a", "b"]
}

// Whatever they say, all records that end with their own CRC have one CRC.
fn record_of(batch: Int) -> List<u8> {
  var bytes = copy "batch {batch}".pad_start(124).bytes
  bytes.put_le32(crc.crc32c(0, bytes))
  bytes
}

test "a torn write of files that end with their own CRC doesn't bring older ones back" {
  var fs = small()
  for batch in 0..=100 {
    for n in 0..11 { fs.write("/{n}", record_of(batch)) }
    if batch < 100 { fs.sync() }
  }

  Drive.cut_power_after(0)
  expect fs.sync() fails PowerCut {}
  Drive.restart(:at_random(each(0..60)))
  mounted = FileSystem.mount()
  for n in 0..11 {
    expect [record_of(99), record_of(100)].has(mounted.read("/{n}"))
  }
}

test "formatting leaves nothing of an earlier log to roll forward" {
  var fs = small()
  _ = sync_three(edit fs)
  _ = small()
  expect FileSystem.mount().list("/").is_empty()
}

// Writes the disk over several times, with files that are soon replaced.
fn churn(edit fs: FileSystem) {
  for n in 0..1500 { fs.write("/busy{n % 5}", noise(300, seed: n)) }
  for n in 0..5 { fs.remove("/busy{n}") }
}

// Forces the cleaner to pack what's live, with a file that needs nearly all of the other space.
fn squeeze(edit fs: FileSystem) {
  fs.write("/filler", noise((fs.space().capacity - fs.space().used) * 96 / 100))
  fs.remove("/filler")
}

// Leaves a little live data in every segment that it fills.
fn scatter_audit_files(edit fs: FileSystem) {
  for n in 0..40 {
    fs.write("/audit{n}", noise(300, seed: n))
    for _ in 0..5 { fs.write("/busy", noise(300)) }
  }
}

test "segments in which everything has died are reused with no copying" {
  var fs = stocked()
  churn(edit fs)
  expect fs.stats().recopied_bytes == 0 and fs.stats().logged_bytes > 3 * (128 << 10)
  expect_stock(fs)
  fs.sync()
  Drive.restart(:everything)
  expect_stock(FileSystem.mount())
}

test "long-lived files are gathered apart from busy ones, and then left alone" {
  var fs = small()
  scatter_audit_files(edit fs)
  expect segments_of_audit_files(fs).size >= 10
  squeeze(edit fs)
  audit_segments = segments_of_audit_files(fs)
  expect audit_segments.size <= 4

  recopied = fs.stats().recopied_bytes
  churn(edit fs)
  fs.write("/new", "x")
  expect fs.stats().recopied_bytes == recopied and not audit_segments.has(segment_of(fs, "/new"))
}

test "files that were moved read back, before and after a power cut" {
  var fs = small()
  scatter_audit_files(edit fs)
  squeeze(edit fs)
  expect fs.stats().recopied_bytes > 30 * 300
  for n in 0..40 { expect fs.read("/audit{n}") == noise(300, seed: n) }

  Drive.restart(:everything)
  mounted = FileSystem.mount()
  for n in 0..40 { expect mounted.read("/audit{n}") == noise(300, seed: n) }
}

fn segments_of_audit_files(fs: FileSystem) -> Set<u32> {
  Set.of(List.filled_by(40, n => segment_of(fs, "/audit{n}")))
}

fn segment_of(fs: FileSystem, path: Str) -> u32 {
  fs.volume.tree.extent(fs.find(path), 0).place.segment
}

test "a damaged block is still reported after it's been moved" {
  var fs = small()
  fs.write("/rye", noise(2000))
  fs.sync()
  garble(fs.volume.log.layout.sector_of(0, sector_size))
  scatter_audit_files(edit fs)
  squeeze(edit fs)
  expect segment_of(fs, "/rye") != 0
  expect fs.read("/rye") fails Error.damaged(_)
}

// The sizes give the most entries for the checkpoint to describe, and the widest gaps at the ends
// of segments. Syncs add the most padding.
test "a full disk goes on working for as long as files are removed" {
  var fs = small(), rng = random.new(1), count = 0
  contents = noise(each(1, 512, 5000))
  should_sync = each(true, false)
  loop {
    fs.write("/{count}", contents) catch Error.no_space { break }
    count += 1
  }

  expect fs.space().capacity - fs.space().used < contents.size + 200
  for _ in 0..300 {
    path = "/{rng.below(count)}"
    fs.remove(path)
    fs.write(path, contents)
    if should_sync { fs.sync() }
  }

  fs.sync()
  var mounted = FileSystem.mount()
  for n in 0..count {
    expect mounted.read("/{n}") == contents
    mounted.remove("/{n}")
  }

  expect mounted.space().used == 0
}

test "one file can take the whole capacity, on a disk that's been used" {
  var fs = small()
  churn(edit fs)
  room = fs.space().capacity - 18 - 1
  size = room - 15 * room.ceil_div(512 + 15)
  expect fs.write("/a", noise(size + 1)) fails Error.no_space
  fs.write("/a", noise(size))
  expect fs.space().used == fs.space().capacity and fs.read("/a") == noise(size)
}

test "a disk with no byte to spare refuses a rename or a shorter file, and still takes a removal"
    with Drive = SimDisk.new(64 << 10) {
  var fs = small()
  fs.write("/a", [u8(0); 19_070])
  expect fs.space() == Space { used: 19_659, capacity: 19_659 }
  expect fs.rename("/a", "/b") fails Error.no_space
  for contents in ["x", ""] { expect fs.write("/a", contents) fails Error.no_space }
  fs.sync()

  Drive.restart(:nothing)
  var mounted = FileSystem.mount()
  expect mounted.stats() == Stats { checkpoints: 1 }
  mounted.remove("/a")
  expect mounted.space().used == 0 and mounted.stats().logged_bytes == 5
}

test "part of a file can be written and read, wherever the blocks end" {
  var fs = small()
  before = noise(1300)
  offset = each(0, 1, 511, 512, 1024, 1299, 1300)
  bytes = noise(each(0, 1, 512, 1500), seed: 1)
  fs.write("/rye", before)
  fs.write_at("/rye", offset, bytes)
  expect fs.read("/rye") == before[..offset] + bytes + before[min(offset + bytes.size, 1300)..]
  expect fs.read_at("/rye", offset, bytes.size) == bytes
}

test "an offset can be at the end of a file, but not past it" {
  var fs = small()
  fs.append("/rye", "cr")
  fs.append("/rye", "ust")
  expect fs.read_at("/rye", 3, 99) == "st".bytes and fs.read_at("/rye", 5, 99).is_empty()
  expect fs.read_at("/rye", 6, 1) fails Error.past_the_end("/rye")
  expect fs.write_at("/rye", 6, "x") fails Error.past_the_end("/rye")
}

test "renaming moves a whole directory, or replaces a file, and copies no blocks" {
  var fs = stocked()
  logged = fs.stats().logged_bytes
  fs.rename("/oven", "/shelf")
  fs.rename("/shelf/rye", "/empty")
  fs.rename("/empty", "//empty")
  expect fs.stats().logged_bytes - logged == 2 * (18 + 5)

  fs.sync()
  mounted = FileSystem.mount()
  expect mounted.list("/") == ["empty", "shelf"] and mounted.list("/shelf").is_empty()
  expect mounted.read("/empty") == noise(20_000)
}

test "a rename that would lose or strand something is refused" {
  var fs = stocked()
  fs.make_directory("/shelf")
  expect fs.rename("/oven", "/oven/rack") fails Error.inside_itself("/oven")
  expect fs.rename("/shelf", "/oven") fails Error.not_empty("/oven")
  expect fs.rename("/shelf", "/empty") fails Error.not_a_directory("/empty")
  expect fs.rename("/empty", "/shelf") fails Error.is_a_directory("/shelf")
  expect fs.rename("/", "/top") fails Error.is_the_root
  expect fs.rename("/shelf", "/") fails Error.is_the_root
}

// Mounts a copy of the disk on which every free segment has been overwritten.
fn mount_without_free_segments(fs: FileSystem, take disk: SimDisk) -> List<List<u8>> {
  plan = fs.volume.log.layout
  disk.restart(:everything)
  with Drive = edit disk {
    for number, segment in fs.volume.log.usage.segments {
      if segment.state == :free { Drive.write(plan.sector_of(number, 0), [u8(255); 8192]) }
    }

    mounted = FileSystem.mount()
    mounted.list("/").map(name => mounted.read(name))
  }
}

test "neither a live file nor a recovery needs anything in a free segment" {
  var disk = SimDisk.new(80 << 10), rng = random.new(1)
  var fs = with Drive = edit disk { small() }
  var files = List.filled_by(20, n => noise(1200, seed: n))
  for n, contents in files {
    with Drive = edit disk { fs.write("/{n.zero_pad(2)}", contents) }
  }

  for _ in 0..200 {
    with Drive = edit disk { fs.sync() }
    synced = copy files
    n = rng.below(20)
    files[n] = rng.bytes(1200)
    with Drive = edit disk { fs.write("/{n.zero_pad(2)}", files[n]) }
    expect mount_without_free_segments(fs, disk) == synced
  }

  expect fs.stats().segments_copied > 20
}

test "a power cut while mounting can't tear the only good checkpoint" {
  var fs = stocked()
  fs.checkpoint()
  garble(fs.volume.log.layout.checkpoint_sector(each(0, 1)))
  Drive.cut_power_after(each(0..5))
  expect FileSystem.mount() fails PowerCut {}
  Drive.restart(:at_random(each(0..40)))
  expect_stock(FileSystem.mount())
}

test "a path that was just used stops working when a directory on it moves or goes" {
  var fs = small()
  for path in ["/oven", "/oven/rack"] { fs.make_directory(path) }
  fs.write("/oven/rack/rye", "crust")
  fs.rename("/oven", "/shelf")
  expect fs.read("/oven/rack/rye") fails Error.not_found(_)

  fs.remove("/shelf/rack/rye")
  fs.remove("/shelf/rack")
  fs.make_directory("/tray")  // This gets the number that the rack had.
  expect fs.write("/shelf/rack/rye", "") fails Error.not_found(_)
}

test "adding to a young file reads nothing, and adding to one from before mounting reads it" {
  var fs = small()
  Drive.reset_traffic()
  fs.write("/rye", "cr")
  fs.write("/filler", noise(each(0, 9000)))
  fs.sync()
  fs.append("/rye", "u")
  expect Drive.traffic.reads == 0

  if each(true, false) { fs.checkpoint() } else { fs.sync() }
  var mounted = FileSystem.mount()
  mounted.write("/filler", noise(each(0, 9000)))
  mounted.append("/rye", "st")
  expect mounted.read("/rye") == "crust".bytes
}

test "adding to a damaged block is refused, unless a good copy is still in memory" {
  var fs = small()
  fs.write("/rye", "crust")
  fs.write("/bun", "crumb")
  fs.sync()
  garble(fs.volume.log.layout.sector_of(0, 0))
  expect fs.read("/rye") fails Error.damaged(_)
  fs.append("/rye", "y")
  expect fs.read("/rye") == "crusty".bytes

  fs.write("/filler", noise(20_000))
  used = fs.space().used
  expect fs.append("/bun", "y") fails Error.damaged(_)
  expect fs.space().used == used and fs.read("/filler") == noise(20_000)
}

test "a file system that's kept through a restart can't acknowledge a sync"
    with Drive = SimDisk.new(8 << 20) {
  var fs = FileSystem.format()
  fs.write("/big", noise(300_000))
  Drive.restart(:everything)
  expect fs.write("/a", "crust") fails Error.halted
  expect fs.sync() fails Error.halted
  expect FileSystem.mount().list("/").is_empty()
}

test "once the drive restarts or is opened again, the old file system leaves it alone" {
  var fs = stocked()
  fs.sync()
  fs.write("/gathered", "crumb")
  match each(0..3) {
    0 => Drive.restart(each(:nothing, :everything))
    1 => _ = FileSystem.mount()
    else => _ = small()
  }

  Drive.reset_traffic()
  match each(0..11) {
    0 => expect fs.write("/rye", noise(each(5, 9000))) fails Error.halted
    1 => expect fs.write_at("/oven/rye", 1, "x") fails Error.halted
    2 => expect fs.append("/gathered", "s") fails Error.halted
    3 => expect fs.make_directory("/shelf") fails Error.halted
    4 => expect fs.remove("/empty") fails Error.halted
    5 => expect fs.rename("/empty", "/bun") fails Error.halted
    6 => expect fs.read("/oven/rye") fails Error.halted
    7 => expect fs.read_at("/oven/rye", 0, 1) fails Error.halted
    8 => expect fs.sync() fails Error.halted
    9 => expect fs.clear(each("/oven", "/", "/missing")) fails Error.halted
    else => expect fs.checkpoint() fails Error.halted
  }

  expect Drive.traffic == Traffic {}
}

test "a format that's refused leaves the open file system working" {
  var fs = stocked()
  expect FileSystem.format() fails Error.drive_too_small
  fs.sync()
  expect_stock(FileSystem.mount())
}

test "a restart in the middle of a sync fails it, even if no write or flush fails" {
  var disk = SimDisk.new(64 << 10)
  var fs = with Drive = edit disk { small() }
  with Drive = Flickering { disk, steps_left: 1 } {
    fs.write("/rye", "crust")
    expect fs.sync() fails Error.halted
  }
}

test "a restart in the middle of a checkpoint loses nothing that was synced" {
  var drive = Flickering { disk: SimDisk.new(128 << 10), steps_left: 1 }
  var fs = with Drive = edit drive.disk { stocked() }
  with Drive = edit drive.disk { fs.sync() }
  with Drive = edit drive {
    fs.write("/rye", "crust")
    expect fs.checkpoint() fails Error.halted
    expect_stock(FileSystem.mount())
  }
}

test "a disk that holds more than its capacity doesn't mount" {
  var fs = small()
  contents = noise(fs.space().capacity)
  fs.volume.put(
    Inode { number: 1, parent: root, kind: :file, size: contents.size, name: "a" },
    0,
    contents,
  )
  fs.checkpoint()
  expect FileSystem.mount() fails Error.damaged("it has no room to be cleaned")
}

test "the cleaner doesn't copy a segment whose summaries disagree with its count" {
  var fs = small()
  scatter_audit_files(edit fs)
  place = fs.volume.tree.extent(fs.find("/audit0"), 0).place
  fs.volume.log.usage.mark_dead(usage.Place { ..place, weight: place.weight - 1 })
  expect squeeze(edit fs) fails Error.damaged(
    "a segment's summaries don't add up to its live bytes"
  )
}
