// Spoils sectors, and makes well-used disks whose whole history is known.

import bakefs { FileSystem, Report, Rescue }
import random
import ../core/layout { Layout }
import ../drive { Drive, SimDisk, sector_size }
import ./images { read_image }
import ./model { Item, Model, Step, ask, small_segments, walk }

// Returns the layout that the drive has with small segments.
pub fn plan() -> Layout { Layout.plan(Drive.sector_count(), small_segments) }

pub fn write_and_sync(edit fs: FileSystem, path: Str, contents: [u8]) {
  fs.write(path, contents)
  fs.sync()
}

pub const no_loss = Report { left_out: [], may_lack_more: false, lost_and_found: none }

// Rescues the drive. Returns the report, and all that's offered by its whole path.
pub fn rescue_all(segment_size: bakefs.SegmentSize? = none) -> (Report, Map<Text, Item>) {
  rescue = Rescue.open(segment_size)
  items = walk(path => rescue.list(path), path => rescue.info(path), path => rescue.read(path))
  (rescue.report, items)
}

// Returns these files, and the directories that they're in.
pub fn tree_of(files: List<(Text, Text)>) -> Map<Text, Item> {
  var items = Map<Text, Item>()
  for (path, contents) in files {
    items[path] = :file(contents.bytes)
    for at in 1..path.size {
      if path[at] == '/' { items[path[..at]] = :directory }
    }
  }

  items
}

// Returns contents that put these sectors on sector boundaries, if they begin a chunk.
pub fn as_upload(sectors: [List<u8>]) -> List<u8> {
  List.filled(sector_size - 24, u8(0)) + sectors.join([])
}

// The ticket's first two cases need a drive of 4 MiB.
pub fn audited_loaves() -> FileSystem {
  var fs = FileSystem.format()
  fs.make_directory("/audit")
  fs.checkpoint()
  for n in 1..=2000 {
    write_and_sync(edit fs, "/audit/loaf-{n.zero_pad(4)}", "weight {n.zero_pad(4)}")
  }

  fs
}

// A directory's name is in one segment, and its file is in another.
pub fn monday() -> FileSystem {
  var fs = FileSystem.format(small_segments)
  fs.make_directory("/monday")
  fs.sync()
  fs.write("/filler", List.filled(20_000, u8(0)))
  fs.write("/lost+found", "mine")
  fs.write("/monday/loaf", "812 g")
  fs.checkpoint()
  fs
}

pub const churned_size = 96 << 10

fn another_disks_log() -> List<u8> {
  with Drive = SimDisk.new(churned_size) {
    var fs = FileSystem.format(small_segments)
    for n in 0..6 { write_and_sync(edit fs, "/foreign{n}", "not yours") }
    first = plan().sector_of(0, 0)
    as_upload(read_image()[first..first + 6])
  }
}

const directories: List<Text> = ["", "/a", "/b", "/c", "/a/d", "/b/d", "/a/d/e"]

fn any_directory(edit rng: random.Rng) -> Text { directories[rng.below(directories.size)] }

fn any_file(edit rng: random.Rng) -> Text { "{any_directory(edit rng)}/loaf{rng.below(12)}" }

fn churning_step(edit rng: random.Rng) -> Step {
  bytes = rng.bytes(rng.below(if rng.chance(0.5) { 100 } else { 1500 }))
  match rng.below(20) {
    0..=6 => :write(any_file(edit rng), bytes)
    7..=8 => :append(any_file(edit rng), bytes)
    9 => :write_at(any_file(edit rng), rng.below(700), bytes)
    10..=11 => :rename(any_file(edit rng), any_file(edit rng))
    12..=13 => :remove(any_file(edit rng))
    14 => :make_directory(any_directory(edit rng))
    15 => :rename(any_directory(edit rng), any_directory(edit rng))
    16 => :remove(any_directory(edit rng))
    else => :sync
  }
}

// Cleans a disk many times, keeps another's log on it, and ends with several syncs.
pub fn churning_steps(seed: Int) -> List<Step> {
  var rng = random.new(seed), steps = List<Step>()
  upload = another_disks_log()
  for count in [300, 300, 300, 300, 40] {
    if count == 40 { steps.push(:checkpoint) }
    steps.append([:sync, :write("/upload", upload)])
    for _ in 0..count { steps.push(churning_step(edit rng)) }
  }

  for n in 0..3 { steps.append([:write("/last{n}", rng.bytes(50)), :sync]) }
  steps
}

// Ends with directories that are cleared, and new ones that get their numbers. Clearing any sooner
// would leave the cleaner nothing to copy.
fn clearing_steps(seed: Int) -> List<Step> {
  var rng = random.new(seed), steps = List<Step>()
  for top in ["/a", "/b", "/a/d"] {
    steps.append([:clear(top), :sync])
    for path in directories[1..] { steps.push(:make_directory(path)) }
    for _ in 0..5 { steps.push(:write(any_file(edit rng), rng.bytes(50))) }
    steps.push(:sync)
  }

  steps + [:write("/last", rng.bytes(50)), :sync]
}

pub data History {
  steps: List<Step>,
  disk: SimDisk,
  fs: FileSystem,
  items: Map<Text, Item>,           // What the disk has in the end.
  versions: Set<(Text, List<u8>)>,  // Each path that a file ever had, with its contents then.
  written_by: Map<Size, Size>,      // The step that last wrote each sector, if it's a recent one.
}

pub fn History.new(seed: Int, should_clear: Bool = false) -> History {
  var disk = SimDisk.new(churned_size), versions = Set<(Text, List<u8>)>()
  steps = churning_steps(seed) + if should_clear { clearing_steps(seed) } else { [] }
  var fs = with Drive = edit disk { FileSystem.format(small_segments) }
  var expected = Model { capacity: fs.space().capacity, segment_size: small_segments }
  var written_by = Map<Size, Size>(), cleared = 0
  watched = if should_clear { 100 } else { 50 }
  with Drive = edit disk {
    for index, step in steps {
      before = if index >= steps.size - watched { read_image() } else { [] }
      answer = ask(edit fs, :change(step))
      expect answer == expected.ask(:change(step))
      if answer is :count(files) { cleared += files }
      for path, item in expected.items {
        if item is :file(contents) { versions.put((path, contents)) }
      }

      if before.is_empty() { continue }
      for number, sector in read_image() {
        if sector != before[number] { written_by[number] = index }
      }
    }
  }

  expect fs.stats().segments_copied >= 10
  if should_clear { expect cleared >= 10 }
  History { steps, disk, fs, items: expected.items, versions, written_by }
}

pub fn History.is_in_last_sync(self, sector: Size) -> Bool {
  @written_by.get(sector) == @steps.size - 1
}
