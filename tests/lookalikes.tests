// A reused segment still has old files past the end of the log, where mounting looks for more.

import bakefs { FileSystem }
import ../drive { Drive, SimDisk, sector_size }

fn whole_drive() -> List<u8> {
  var bytes = List.filled(Drive.sector_count() * sector_size, u8(0))
  Drive.read(0, edit bytes)
  bytes
}

// Saves an audit file, and then the same upload again and again, which fills every segment.
fn work(upload: [u8], count: Size) -> FileSystem {
  var fs = FileSystem.format(8192)
  fs.write("/audit", "812 g")
  for _ in 0..count {
    fs.write("/upload", upload)
    fs.sync()
  }

  fs.write("/last", "")
  fs.checkpoint()
  fs
}

// Does the same work on a disk of its own, and returns the sector that then removes the audit file.
fn rehearse_removal(count: Size) -> List<u8> {
  with Drive = SimDisk.new(48 << 10) {
    var fs = work([u8(0); 1000], count)
    before = whole_drive().chunks(sector_size).map(sector => copy sector)
    fs.remove("/audit")
    fs.sync()
    after = whole_drive().chunks(sector_size).map(sector => copy sector)
    after.first_where(sector => not before.has(sector)) else panic("the removal was written")
  }
}

test "a file's contents aren't taken for the log" with Drive = SimDisk.new(48 << 10) {
  count = each(30..36)

  // A chunk's header takes 24 bytes, so this puts the removal at the start of a sector.
  _ = work(List.filled(sector_size - 24, u8(0)) + rehearse_removal(count), count)
  Drive.restart(:nothing)
  expect FileSystem.mount().list("/") == ["audit", "last", "upload"]
}
