fn sectors_of(byte: u8, count: Size) -> List<u8> { List.filled(count * sector_size, byte) }

// Has four sectors of ones that are flushed, and twos over the middle two that aren't.
fn half_flushed() -> SimDisk {
  var disk = SimDisk.new(4 * sector_size)
  with Drive = edit disk {
    Drive.write(0, sectors_of(1, 4))
    Drive.flush()
    Drive.write(1, sectors_of(2, 2))
  }

  disk
}

test "a read sees writes that aren't flushed" {
  var disk = half_flushed(), found = sectors_of(0, 2)
  with Drive = edit disk { Drive.read(0, edit found) }
  expect found == sectors_of(1, 1) + sectors_of(2, 1)
}

test "a restart can lose all that wasn't flushed, or none of it" {
  var unlucky = half_flushed(), lucky = half_flushed()
  unlucky.restart(:everything)
  lucky.restart(:nothing)
  expect unlucky.bytes == sectors_of(1, 4)
  expect lucky.bytes == sectors_of(1, 1) + sectors_of(2, 2) + sectors_of(1, 1)
}

test "a random loss keeps, loses, reorders and garbles, but only what wasn't flushed" {
  var outcomes = Set<(u8, u8)>()
  for seed in 0..300 {
    var disk = half_flushed()
    disk.restart(:at_random(seed))
    expect disk.bytes[..sector_size] == sectors_of(1, 1)
    expect disk.bytes[3 * sector_size..] == sectors_of(1, 1)
    outcomes.add((disk.bytes[sector_size], disk.bytes[2 * sector_size]))
  }

  expect outcomes.has((1, 1)) and outcomes.has((2, 2))
  expect outcomes.has((2, 1)) and outcomes.has((1, 2))
  expect outcomes.any(((first, _)) => first > 2)
}

test "the power goes at the chosen step, and stays off until a restart" {
  var disk = SimDisk.new(sector_size), found = sectors_of(0, 1)
  disk.cut_power_after(1)
  with Drive = edit disk {
    Drive.write(0, sectors_of(1, 1))
    expect Drive.flush() fails PowerCut {}
    expect Drive.read(0, edit found) fails PowerCut {}
    expect Drive.write(0, sectors_of(2, 1)) fails PowerCut {}
  }

  disk.restart(:nothing)
  with Drive = edit disk { Drive.read(0, edit found) }
  expect found == sectors_of(1, 1)
}

test "only a transfer that doesn't follow on from the last is a seek" {
  var disk = SimDisk.new(8 * sector_size), found = sectors_of(0, 1)
  with Drive = edit disk {
    Drive.write(0, sectors_of(1, 2))
    Drive.write(2, sectors_of(1, 1))
    Drive.read(3, edit found)
    Drive.read(3, edit found)
    Drive.write(7, sectors_of(1, 1))
  }

  expect disk.traffic
    == Traffic { seeks: 2, reads: 2, writes: 3, bytes_read: 1024, bytes_written: 2048 }
}

test "spoiling a sector leaves the others, the counts and the session alone"
    with Drive = SimDisk.new(3 * sector_size) {
  Drive.begin_session(7)
  Drive.spoil(1)
  expect Drive.traffic == Traffic {} and Drive.is_in_session(7)
  var bytes = [u8(1); 3 * sector_size]
  Drive.read(0, edit bytes)
  for at, byte in bytes {
    expect byte == if at / sector_size == 1 { 0xa5 } else { 0 }
  }
}
