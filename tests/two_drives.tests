// A file system is given a drive that isn't its own.

import bakefs { Error, FileSystem, Secret }
import ../drive { Drive, SimDisk }
import ./images { read_image, write_image }
import ./model { Call, ask }

// Returns a new disk, and the file system that formatted it.
fn formatted(secret: Secret = 0) -> (SimDisk, FileSystem) {
  var disk = SimDisk.new(1 << 20)
  fs = with Drive = edit disk { FileSystem.format(8192, secret) }
  (disk, fs)
}

test "a file system doesn't write over another one's disk, or a copy of its own sectors" {
  var (_, fs_a) = formatted()
  var (b, fs_b) = formatted()
  with Drive = edit b {
    fs_b.write("/b", "rye")
    fs_b.sync()
    traffic = Drive.traffic
    expect fs_a.write("/a", "wheat") fails Error.halted
    expect fs_a.sync() fails Error.halted
    expect Drive.traffic == traffic

    Drive.restart(:everything)
    fs_b = FileSystem.mount()
    expect fs_b.list("/") == ["b"] and fs_b.read("/b") == "rye".bytes
  }

  image = with Drive = edit b { read_image() }
  with Drive = SimDisk.new(1 << 20) {
    write_image(image)
    expect FileSystem.mount().read("/b") == "rye".bytes
    expect fs_b.write("/c", "oat") fails Error.halted
  }

  with Drive = edit b { fs_b.write("/c", "oat") }
}

test "every call is refused on the wrong drive, and the file system then carries on with its own" {
  var (a, fs_a) = formatted(secret: 7)
  var (b, fs_b) = formatted(secret: 7)
  with Drive = edit a { fs_a.write("/kept", "spelt") }

  calls: List<Call> = [
    :read("/kept"),
    :read_at("/kept", 1, 2),
    :change(:write("/kept", "oat")),
    :change(:write_at("/kept", 1, "m")),
    :change(:append("/kept", "s")),
    :change(:make_directory("/shelf")),
    :change(:rename("/kept", "/moved")),
    :change(:remove("/kept")),
    :change(:sync),
    :change(:checkpoint),
  ]
  with Drive = edit b {
    traffic = Drive.traffic
    for call in calls { expect ask(edit fs_a, call) == :refused(:halted) }
    expect fs_a.list("/") == ["kept"] and Drive.traffic == traffic

    fs_b.write("/b", "rye")
    fs_b.sync()
    expect fs_b.read("/b") == "rye".bytes
  }

  with Drive = edit a {
    fs_a.sync()
    Drive.restart(:everything)
    mounted = FileSystem.mount()
    expect mounted.list("/") == ["kept"] and mounted.read("/kept") == "spelt".bytes
  }
}
