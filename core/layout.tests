import ../drive { SimDisk }

test "the segments fit on the drive, after both checkpoints" (sectors: u32, size: u8) {
  layout = Layout.plan(sectors, 8192 + sector_size * Int(size)) catch e {
    expect e == :drive_too_small and Int(sectors) < 6 * (16 + Int(size))
    return
  }

  expect layout.sector_of(0, 0) == layout.checkpoint_sector(1) + layout.checkpoint_sectors
  expect layout.sector_of(layout.segment_count, 0) <= Int(sectors)
  expect layout.capacity() > 0
}

test "three quarters of a large drive can be filled" {
  layout = Layout.plan((64 << 20) / sector_size, 256 << 10)
  expect layout.capacity() >= 48 << 20
}

test "a layout is loaded as it was saved, until the drive is erased"
    with Drive = SimDisk.new(99_000) {
  session = Session.begin()
  expect Layout.load(session) fails Error.not_formatted
  layout = Layout.plan(Drive.sector_count(), 8192)
  layout.save(session)
  expect Layout.load(session) == layout
  layout.erase_drive(session)
  expect Layout.load(session) fails Error.not_formatted
}

test "a drive that's smaller than its superblock says is refused" with Drive = SimDisk.new(99_000) {
  session = Session.begin()
  Layout.plan(Drive.sector_count() + 1, 8192).save(session)
  expect Layout.load(session) fails Error.damaged(_)
}
