// Mounting tells a damaged log from a torn tail.

import bakefs { Error, FileSystem }
import ../drive { Drive, SimDisk, sector_size }
import ./decay { History, as_upload, churned_size, write_and_sync }
import ./faults { sector_with }
import ./images { read_image }

with Drive = SimDisk.new(128 << 10)

// The sizes end the damaged sync at every sector of a segment, and have it fill whole ones.
test "any bad sector of a sync that another follows fails the mount, which writes nothing" {
  var disk = SimDisk.new(128 << 10)
  (first, end) = with Drive = edit disk {
    var fs = FileSystem.format(8192)
    write_and_sync(edit fs, "/first", "f".repeat(each(0..50) * 490) + "!")
    write_and_sync(edit fs, "/second", "the later sync".repeat(each(1, 700)))
    (7, sector_with("the later sync"))  // The log starts after the superblock and the checkpoints.
  }

  image = with Drive = edit disk { read_image() }
  for sector in first..end {
    with Drive = copy disk {
      Drive.spoil(sector)

      // A segment's last sector is left unused if the next block doesn't fit there.
      if image[sector].all(byte => byte == 0) {
        expect FileSystem.mount().list("/") == ["first", "second"]
        continue
      }

      Drive.reset_traffic()
      expect FileSystem.mount() fails Error.damaged(_)
      expect Drive.traffic.writes == 0 and Drive.traffic.flushes == 0
    }
  }
}

test "mounting looks through the rest of the segment, and two more" {
  var fs = FileSystem.format(8192)
  for n in 0..60 { write_and_sync(edit fs, "/{n}", "weight {n}.") }
  last = each(46, 47)  // Each segment has 16 of them.
  for sector in sector_with("weight 3.")..=sector_with("weight {last}.") { Drive.spoil(sector) }
  if last == 46 {
    expect FileSystem.mount() fails Error.damaged(_)
  } else {
    expect FileSystem.mount().list("/") == ["0", "1", "2"]
  }
}

test "a copy of the disk's own log, in a torn write, doesn't look like a later sync" {
  var fs = FileSystem.format(8192)
  for n in 0..4 { write_and_sync(edit fs, "/{n}", "weight {n}") }
  first = sector_with("weight 0")
  write_and_sync(edit fs, "/backup", as_upload(read_image()[first..first + 4]))
  Drive.spoil(first + 4)
  expect FileSystem.mount().list("/") == ["0", "1", "2", "3"]
}

test "no bad sector before the last sync lets a mount succeed without a synced change" {
  set_time_limit(120s)
  history = History(each(1, 2))
  for sector in 0..churned_size / sector_size {
    if history.is_in_last_sync(sector) { continue }
    with Drive = copy history.disk {
      Drive.spoil(sector)
      fs = FileSystem.mount() catch Error.damaged(_) | Error.not_formatted { continue }
      expect fs.space() == history.fs.space()
      for path, item in history.items {
        :file(contents) = item else continue
        found = fs.read(path) catch Error.damaged(_) { continue }
        expect found == contents
      }
    }
  }
}
