// Saves and loads the two copies of the checkpoint. checkpoint_format.stet says what's in each.
//
// One copy is only written after the other is safe. So a power cut can tear only one of them, and
// once both are done, neither needs anything that only an earlier checkpoint did.

import ../drive { Drive, sector_size }
import ./checkpoint_format {
  Checkpoint, decode, encode, is_checkpoint_of, salt_size, same_records, sectors_needed,
}
import ./error { Error }
import ./layout { CopyNumber, Layout }
import ./log { Log, flush_overhead }
import ./session { Session }
import ./usage { Usage, dead_count, more_are_dead }
import ./volume { Volume }

spec fn was_saved(volume: Volume, copy_number: CopyNumber) -> Bool {
  any Drive.write(sector, bytes) returned _ {
    sector == volume.log.layout.checkpoint_sector(copy_number)
      and is_checkpoint_of(bytes, volume)
      and bytes.load_le64(0) == volume.log.chain.key
  }
}

// Writes a checkpoint, and then frees the segments that it doesn't need.
pub fn save(edit volume: Volume) {
  claim if (old volume.log).has_two_heads() { volume.log.has_two_heads() }
  claim volume.log.layout == old volume.log.layout
  claim if (old volume).is_all_live() { volume.is_all_live() }
  claim volume.log.usage.live_bytes == old volume.log.usage.live_bytes
  claim if succeeds {
    volume.log.usage.free_count
      >= old volume.log.usage.free_count + dead_count(old volume.log.usage.segments)
  }

  claim volume.log.room(:cold) > (old volume.log).room(:cold) - flush_overhead
  claim never fails Error.no_space
  claim if succeeds { (old volume.log).was_sent() }
  claim before write_copy(_, _, _, _) { Log.flush returned _ }

  // Each copy is in its own place, and reads back as the volume now is. The log goes on from it.
  claim if succeeds { was_saved(volume, 0) and was_saved(volume, 1) }
  claim before Usage.free_dead(_) {
    write_copy(copy_number: 0) returned _ and write_copy(copy_number: 1) returned _
  }

  volume.log.flush()

  // A flush brings no dead segment back to life.
  proof more_are_dead(old volume.log.usage.segments, volume.log.usage.segments, 0)
  volume.serial += 1
  encoded = encode(volume, Random.bytes(salt_size).load_le64(0))
  write_both(volume.log.layout, volume.log.session, encoded.sectors)
  volume.log.follow(encoded.checksum())
  spec saved = volume.log.usage.segments
  volume.log.usage.free_dead()
  proof same_records(saved, volume.log.usage.segments)
  volume.stats.checkpoints += 1
  volume.last_checkpoint = encoded
  volume.needs_postscript = false
}

// Says on the drive that all of the log so far was flushed, so that no break in it can pass for a
// torn tail. Another chunk would say so too, but on a full disk that takes cleaning first.
pub fn add_postscript(edit volume: Volume) {
  proved require volume.log.chain.is_flushed

  last = volume.last_checkpoint else panic("formatting and mounting both save one")
  write_both(volume.log.layout, volume.log.session, last.with_postscript(volume.log.chain.count))
  volume.needs_postscript = false
}

// The copy that a mount would load may be the only good one, so it's replaced last. Either may have
// decayed since it was written, so only the drive can say which that is.
fn write_both(layout: Layout, session: Session, bytes: [u8]) {
  claim before write_copy(_, _, number, _) {
    last newest returned found
      and (found?.copy_number != number or write_copy(copy_number: 1 - number) returned _)
  }

  relied_on = newest(layout, session)?.copy_number else 0
  write_copy(layout, session, 1 - relied_on, bytes)
  write_copy(layout, session, relied_on, bytes)
}

fn write_copy(layout: Layout, session: Session, copy_number: CopyNumber, bytes: [u8]) {
  require bytes.size <= layout.checkpoint_sectors * sector_size
  claim if succeeds {
    any Drive.write(sector, sent) returned _ {
      sector == layout.checkpoint_sector(copy_number) and sent == bytes
    }
  }

  claim if succeeds {
    Drive.write returned _ and after Drive.write(_, _) returned _ { Drive.flush returned _ }
  }

  Drive.write(layout.checkpoint_sector(copy_number), bytes)
  session.flush()
}

pub fn load(layout: Layout, session: Session) -> Checkpoint {
  newest(layout, session) else fail Error.damaged("neither checkpoint is whole")
}

// Returns the newest checkpoint that's whole. Adding a postscript keeps the serial, and a power cut
// can leave it in just one copy. That one has to win, or the damage would pass for a torn tail.
fn newest(layout: Layout, session: Session) -> Checkpoint? {
  claim never fails Error.no_space

  whole = [0, 1].filter_map(copy_number => load_copy(layout, session, copy_number))
  whole.max_by(found => (found.serial, found.flushed_count))
}

pub fn load_copy(layout: Layout, session: Session, copy_number: CopyNumber) -> Checkpoint? {
  decode(read_copy(layout, session, copy_number), layout.segment_count, copy_number)
}

// Reads just the sectors that a copy says it has. Most have room for far more.
fn read_copy(layout: Layout, session: Session, copy_number: CopyNumber) -> List<u8> {
  first = layout.checkpoint_sector(copy_number)
  var bytes = List.filled(sector_size, u8(0))
  session.read(first, edit bytes)
  needed = sectors_needed(bytes) else return bytes
  count = min(needed, layout.checkpoint_sectors)
  if count > 1 {
    bytes.grow_to(count * sector_size, 0)
    session.read(first + 1, edit bytes[sector_size..])
  }

  bytes
}
