// The disk that a file system lives on: a port, and a simulation of it whose power can be cut.

pub module

import random

pub const sector_size = 512

// The drive has lost power. A write that fails with this may be on the disk, in whole or in part.
pub data PowerCut {}

PowerCut is Shown {
  fn text(self) -> Text { "the drive has lost power" }
}

// Reads and writes are of whole sectors. Until a flush returns, a power cut may lose or garble any
// sector that was written since the last one, but it leaves all other sectors alone.
//
// A file system works within one session, which is how it learns that writes which it thought were
// in the cache may be gone, that another has taken its place, or that this isn't its drive.
pub port Drive {
  sector_count() readonly -> Size

  // Begins a session, whose number was drawn at random. Keep that for this drive alone, and not in
  // its sectors or anywhere else that another drive could share or copy.
  begin_session(session: u64)

  // Says whether this is the last session that was begun on this very drive, with no restart since.
  is_in_session(session: u64) readonly -> Bool

  read(sector: Size, edit into: [u8]) fails PowerCut
    require into.size % sector_size == 0

  write(sector: Size, bytes: [u8]) fails PowerCut
    require bytes.size % sector_size == 0

  flush() fails PowerCut
}

// A seek is a read or a write that doesn't start where the one before it ended.
pub data Traffic {
  seeks: Int = 0,
  reads: Int = 0,
  writes: Int = 0,
  flushes: Int = 0,
  bytes_read: Int = 0,
  bytes_written: Int = 0,
}

// What a power cut does to the writes that weren't flushed. With `at_random`, which takes a seed,
// each write is kept, lost, cut short, or scattered with lost and garbled sectors.
pub type Loss = nothing | everything | at_random(Int)

// A disk in memory, with a write cache that a power cut empties. A copy has the original's session,
// so a file system can't tell them apart until the copy is restarted, mounted or formatted.
pub type SimDisk {
  bytes: List<u8>,  // This is what a read sees, so it includes the writes that aren't flushed.
  overwritten: List<Patch> = [],  // What each of those writes replaced, oldest first.
  arm: Size = 0,
  session: u64? = none,
  steps_until_cut: Size? = none,
  pub readonly has_power: Bool = true,
  pub readonly traffic: Traffic = Traffic {},
}

type Patch { at: Size, bytes: List<u8> }

// Makes a blank disk of as many sectors as fit in `size` bytes.
pub fn SimDisk.new(size: Size) -> SimDisk {
  SimDisk { bytes: List.filled(size - size % sector_size, u8(0)) }
}

// Lets this many more writes and flushes succeed, and cuts the power during the next.
pub fn SimDisk.cut_power_after(edit self, steps: Size) { @steps_until_cut = steps }

// Cuts the power, if it's still on, and turns it on again. That halts a file system that was open.
pub fn SimDisk.restart(edit self, loss: Loss) {
  match loss {
    :nothing => @overwritten.clear()
    :everything => _ = @undo_unflushed()
    :at_random(seed) => {
      var rng = random.new(seed)
      for patch in @undo_unflushed() {
        tear(edit @bytes[patch.at..patch.at + patch.bytes.size], patch.bytes, edit rng)
      }
    }
  }

  @steps_until_cut = none
  @has_power = true
  @session = none
}

// Fills a sector with the byte 0xA5, as decay might. That isn't traffic, and ends no session.
pub fn SimDisk.spoil(edit self, sector: Size) {
  require sector < @bytes.size / sector_size

  @bytes[sector * sector_size..(sector + 1) * sector_size].fill(0xa5)
}

// Starts the counts again from zero, such as to leave formatting out of them.
pub fn SimDisk.reset_traffic(edit self) { @traffic = Traffic {} }

pub SimDisk is Drive {
  fn sector_count(self) -> Size { @bytes.size / sector_size }

  fn begin_session(edit self, session: u64) { @session = session }

  fn is_in_session(self, session: u64) -> Bool { @session == session }

  fn read(edit self, sector: Size, edit into: [u8]) fails PowerCut {
    at = @move_arm(sector, into.size)
    into.copy_from(@bytes[at..at + into.size])
    @traffic.reads += 1
    @traffic.bytes_read += into.size
  }

  fn write(edit self, sector: Size, bytes: [u8]) fails PowerCut {
    at = @move_arm(sector, bytes.size)
    @overwritten.push(Patch { at, bytes: copy @bytes[at..at + bytes.size] })
    @bytes[at..at + bytes.size].copy_from(bytes)
    @traffic.writes += 1
    @traffic.bytes_written += bytes.size
    @count_down()
  }

  fn flush(edit self) fails PowerCut {
    if not @has_power { fail PowerCut {} }
    @traffic.flushes += 1
    @count_down()
    @overwritten.clear()
  }
}

// Moves the arm over a transfer, and returns the byte at which that starts.
fn SimDisk.move_arm(edit self, sector: Size, size: Size) -> Size fails PowerCut {
  require size % sector_size == 0, sector <= (@bytes.size - size) / sector_size

  if not @has_power { fail PowerCut {} }
  if sector != @arm { @traffic.seeks += 1 }
  @arm = sector + size / sector_size
  sector * sector_size
}

fn SimDisk.count_down(edit self) fails PowerCut {
  steps = @steps_until_cut else return
  if steps == 0 {
    @has_power = false
    fail PowerCut {}
  }

  @steps_until_cut = steps - 1
}

// Puts the disk back as it was at the last flush, and returns the writes since then, oldest first.
fn SimDisk.undo_unflushed(edit self) -> List<Patch> {
  var writes = List<Patch>()
  while @overwritten.pop() is some(patch) {
    end = patch.at + patch.bytes.size
    writes.push(Patch { at: patch.at, bytes: copy @bytes[patch.at..end] })
    @bytes[patch.at..end].copy_from(patch.bytes)
  }

  writes.reverse()
  writes
}

// Leaves on the platter what a power cut might of one write.
fn tear(edit platter: [u8], written: [u8], edit rng: random.Rng) {
  match rng.below(4) {
    0 => {}
    1 => platter.copy_from(written)
    2 => {
      end = rng.below(written.size + 1)
      platter[..end].copy_from(written[..end])
    }
    else => for at in 0..written.size by sector_size {
      edit sector = platter[at..at + sector_size]
      match rng.below(8) {
        0 => {}
        1 => sector.copy_from(rng.bytes(sector_size))
        else => sector.copy_from(written[at..at + sector_size])
      }
    }
  }
}
