// The simulated disk, as one list of bytes.

import random
import /drive { Drive, Loss, PowerCut, Traffic, sector_size }

// A disk in memory, with a write cache that a power cut empties.
pub type SimDisk {
  bytes: List<u8>,  // This is what a read sees, so it includes the writes that aren't flushed.
  overwritten: List<Patch> = [],  // What each of those writes replaced, oldest first.
  arm: Size = 0,
  steps_until_cut: Size? = none,
  pub readonly has_power: Bool = true,
  pub readonly traffic: Traffic = Traffic {},
}

type Patch { at: Size, bytes: List<u8> }

// Makes a blank disk of as many sectors as fit in `size` bytes.
pub fn SimDisk.new(size: Size) -> SimDisk {
  SimDisk { bytes: List.filled(size - size % sector_size, u8(0)) }
}

// Lets this many more writes and flushes succeed, and cuts the power during the next.
pub fn SimDisk.cut_power_after(edit self, steps: Size) { @steps_until_cut = steps }

// Cuts the power, if it's still on, and turns it on again. A file system that was open can't tell,
// so drop it and mount again.
pub fn SimDisk.restart(edit self, loss: Loss) {
  match loss {
    :nothing => @overwritten.clear()
    :everything => _ = @undo_unflushed()
    :at_random(seed) => {
      var rng = random.new(seed)
      for patch in @undo_unflushed() {
        tear(edit @bytes[patch.at..patch.at + patch.bytes.size], patch.bytes, edit rng)
      }
    }
  }

  @steps_until_cut = none
  @has_power = true
}

// Starts the counts again from zero, such as to leave formatting out of them.
pub fn SimDisk.reset_traffic(edit self) { @traffic = Traffic {} }

pub SimDisk is Drive {
  fn sector_count(self) -> Size { @bytes.size / sector_size }

  // The plain file system is never kept through a restart, or given another drive.
  fn begin_session(self, _session: u64) {}

  fn is_in_session(self, _session: u64) -> Bool { true }

  fn read(edit self, sector: Size, edit into: [u8]) fails PowerCut {
    at = @move_arm(sector, into.size)
    into.copy_from(@bytes[at..at + into.size])
    @traffic.reads += 1
    @traffic.bytes_read += into.size
  }

  fn write(edit self, sector: Size, bytes: [u8]) fails PowerCut {
    at = @move_arm(sector, bytes.size)
    @overwritten.push(Patch { at, bytes: copy @bytes[at..at + bytes.size] })
    @bytes[at..at + bytes.size].copy_from(bytes)
    @traffic.writes += 1
    @traffic.bytes_written += bytes.size
    @count_down()
  }

  fn flush(edit self) fails PowerCut {
    if not @has_power { fail PowerCut {} }
    @traffic.flushes += 1
    @count_down()
    @overwritten.clear()
  }
}

// Moves the arm over a transfer, and returns the byte at which that starts.
fn SimDisk.move_arm(edit self, sector: Size, size: Size) -> Size fails PowerCut {
  require size % sector_size == 0, sector <= (@bytes.size - size) / sector_size

  if not @has_power { fail PowerCut {} }
  if sector != @arm { @traffic.seeks += 1 }
  @arm = sector + size / sector_size
  sector * sector_size
}

fn SimDisk.count_down(edit self) fails PowerCut {
  steps = @steps_until_cut else return
  if steps == 0 {
    @has_power = false
    fail PowerCut {}
  }

  @steps_until_cut = steps - 1
}

// Puts the disk back as it was at the last flush, and returns the writes since then, oldest first.
fn SimDisk.undo_unflushed(edit self) -> List<Patch> {
  var writes = List<Patch>()
  while @overwritten.pop() is some(patch) {
    end = patch.at + patch.bytes.size
    writes.push(Patch { at: patch.at, bytes: copy @bytes[patch.at..end] })
    @bytes[patch.at..end].copy_from(patch.bytes)
  }

  writes.reverse()
  writes
}

// Leaves on the platter what a power cut might of one write.
fn tear(edit platter: [u8], written: [u8], edit rng: random.Rng) {
  match rng.below(4) {
    0 => {}
    1 => platter.copy_from(written)
    2 => {
      end = rng.below(written.size + 1)
      platter[..end].copy_from(written[..end])
    }
    else => for at in 0..written.size by sector_size {
      edit sector = platter[at..at + sector_size]
      match rng.below(8) {
        0 => {}
        1 => sector.copy_from(rng.bytes(sector_size))
        else => sector.copy_from(written[at..at + sector_size])
      }
    }
  }
}
