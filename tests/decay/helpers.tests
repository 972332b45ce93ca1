// This folder tests disks with bad sectors. A test goes in the file for the call that it's about:
// - checks.tests: what `check` finds, and what the `sync` after it saves.
// - mounts.tests: when `mount` refuses a disk, and when it has to succeed.
// - rescues.tests: opening and reading a rescue, and what bad contents or summaries cost it.
// - log_rescues.tests: a rescue of a log that's damaged after the last checkpoint.
// - sweeps.tests: any of those calls, on well-used disks with each sector bad in turn.
//
// This file has what they share, and ../faults.tests has the ways to damage a sector.

import bakefs { FileSystem, Health, Report, Rescue }
import ../../core/layout { Layout }
import ../../drive { Drive, sector_size }
import ../model { Item, small_segments, walk }

// Returns the layout that the drive has with small segments.
pub fn plan() -> Layout { Layout.plan(Drive.sector_count(), small_segments) }

pub fn write_and_sync(edit fs: FileSystem, path: Str, contents: [u8]) {
  fs.write(path, contents)
  fs.sync()
}

pub const sound = Health { has_damage: false, unreadable: [] }

pub const no_loss = Report { left_out: [], may_lack_more: false, lost_and_found: none }

// Rescues the drive. Returns the report, and all that's offered by its whole path.
pub fn rescue_all(segment_size: bakefs.SegmentSize? = none) -> (Report, Map<Text, Item>) {
  rescue = Rescue.open(segment_size)
  items = walk(path => rescue.list(path), path => rescue.info(path), path => rescue.read(path))
  (rescue.report, items)
}

// Returns these files, and the directories that they're in.
pub fn tree_of(files: List<(Text, Text)>) -> Map<Text, Item> {
  var items = Map<Text, Item>()
  for (path, contents) in files {
    items[path] = :file(contents.bytes)
    for at in 1..path.size {
      if path[at] == '/' { items[path[..at]] = :directory }
    }
  }

  items
}

// Returns contents that put these sectors on sector boundaries, if they begin a chunk.
pub fn as_upload(sectors: [List<u8>]) -> List<u8> {
  List.filled(sector_size - 24, u8(0)) + sectors.join([])
}

// Has 2,000 loaves after its checkpoint, each in a sync of its own. It needs a drive of 4 MiB.
pub fn audited_loaves() -> FileSystem {
  var fs = FileSystem.format()
  fs.make_directory("/audit")
  fs.checkpoint()
  for n in 1..=2000 {
    write_and_sync(edit fs, "/audit/loaf-{n.zero_pad(4)}", "weight {n.zero_pad(4)}")
  }

  fs
}

// A directory's name is in one segment, and its file is in another.
pub fn monday() -> FileSystem {
  var fs = FileSystem.format(small_segments)
  fs.make_directory("/monday")
  fs.sync()
  fs.write("/filler", List.filled(20_000, u8(0)))
  fs.write("/lost+found", "mine")
  fs.write("/monday/loaf", "812 g")
  fs.checkpoint()
  fs
}
