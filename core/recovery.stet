// Mounting: rebuilds what's kept in memory from the last good checkpoint and the log after it.

import ../drive { sector_size }
import ./checkpoint { Checkpoint }
import ./chunk { Header }
import ./error { Error }
import ./layout { Layout }
import ./log { Extent, Log }
import ./session { Session }
import ./tree { Restorer }
import ./usage { Usage, has_slot }
import ./volume { Volume }

pub fn recover(layout: Layout, session: Session) -> Volume {
  claim if succeeds { result.is_sound() and result.is_all_live() }

  saved = checkpoint.load(layout, session)
  var volume = restore(layout, session, saved)

  // Salts and keyed digests came in together. A chunk can't be trusted to say which kind it is.
  roll_forward(edit volume, is_keyed: saved.has_salt)
  if not volume.is_sound() { fail Error.damaged("it has no room to be cleaned") }

  // New chunks will link to this checkpoint. Without it, one of them could turn out the same as a
  // chunk that was torn, and bring the discarded ones after that back into the log.
  checkpoint.save(edit volume)
  volume
}

// Reads the summaries of the checkpoint's segments, and builds the tree from their live entries.
fn restore(layout: Layout, session: Session, saved: Checkpoint) -> Volume {
  claim if succeeds { result.is_all_live() }

  var usage = Usage.new(layout.segment_count)
  var restorer = Restorer.new(layout.capacity(), saved.live_slot_count())
  var buffer = List<u8>()
  for number, record in saved.segments {
    invariant identical(restorer.given, usage.owners)

    segment = record else continue
    log.read_segment(layout, session, number, segment.end, edit buffer)
    slots = log.slots_in(buffer[..segment.end])
    if slots.size != segment.slot_count { fail Error.damaged("a segment isn't the checkpoint's") }

    usage.open(number)
    for slot, (entry, offset) in slots {
      place = usage.add_slot(number, entry.weight(), segment.written_at)
      if not has_slot(segment.live_slots, slot) { continue }
      match entry {
        :block(block) => {
          usage.mark_live(place, proof_only(:block(block.inode, block.index)))
          restorer.add_block(block, Extent { place, offset: u32(offset), checksum: block.checksum })
        }
        :inode(inode) => {
          usage.mark_live(place, proof_only(:inode(inode.number)))
          restorer.add_inode(inode, place)
        }
        :removal(_) => panic("a removal has no slot")
      }
    }

    usage.advance(number, segment.end)
    if number != saved.hot and number != saved.cold { usage.close(number) }
  }

  var volume = Volume {
    log: Log.resume(layout, session, usage, saved.hot, saved.cold),
    tree: restorer.finish(),
    clock: saved.clock,
    serial: saved.serial,
    trusted_copy: saved.copy_number,
  }

  volume.log.follow(saved.checksum)
  volume
}

// Applies the changes in each chunk that follows the checkpoint, up to the first that's torn. A
// change's blocks wait for its inode, so one that was cut off leaves only dead blocks.
fn roll_forward(edit volume: Volume, is_keyed: Bool) {
  proved require volume.is_all_live()
  claim if succeeds { volume.is_all_live() }

  var waiting = List<Extent>(), first = 0
  while find_next_chunk(edit volume.log, is_keyed) is some(bytes) {
    invariant volume.is_all_live()

    header = Header.read(bytes)
    segment = volume.log.segment_of(:hot)
    start = volume.log.usage.segments[segment].end
    summary = header.summary_in(bytes) else panic("the chunk is whole")
    for (entry, offset) in chunk.read_entries(summary) {
      match entry {
        :block(block) => {
          if waiting.is_empty() { first = block.index }
          place = volume.log.usage.add_slot(segment, entry.weight(), volume.clock)
          waiting.push(Extent { place, offset: u32(start + offset), checksum: block.checksum })
        }
        :inode(inode) => {
          place = volume.log.usage.add_slot(segment, entry.weight(), volume.clock)
          volume.apply_put(inode, place, first, waiting)
          waiting.clear()
        }
        :removal(number) => volume.apply_removal(number)
      }
    }

    volume.log.pass_chunk(bytes.size, header.checksum)
  }
}

// The log goes on either where it ended or in the next free segment. Segments are only freed by a
// checkpoint, and the cleaner only takes them just before one, so that's the one the writer chose.
fn find_next_chunk(edit so_far: Log, is_keyed: Bool) -> List<u8>? {
  claim identical(so_far.usage.owners, old so_far.usage.owners)

  current = so_far.segment_of(:hot)
  end = so_far.usage.segments[current].end
  if read_whole_chunk(so_far, current, end, is_keyed) is some(bytes) { return bytes }

  next = try so_far.usage.next_free(current)
  bytes = try read_whole_chunk(so_far, next, 0, is_keyed)
  so_far.move_to(:hot, next)
  bytes
}

// Returns the chunk at an offset, if it follows the log so far and every part of it reached the
// disk.
fn read_whole_chunk(so_far: Log, segment: Size, offset: Size, is_keyed: Bool) -> List<u8>? {
  Log { layout, session, link, .. } = so_far
  if offset == layout.segment_size { return none }
  sector = layout.sector_of(segment, offset)
  var bytes = List.filled(sector_size, u8(0))
  session.read(sector, edit bytes)
  header = Header.read(bytes)
  if header.link != link or header.chunk_size() > layout.segment_size - offset { return none }

  bytes.grow_to(header.chunk_size(), 0)
  if bytes.size > sector_size { session.read(sector + 1, edit bytes[sector_size..]) }
  is_whole = if is_keyed { header.is_whole(bytes) } else { header.is_whole_unkeyed(bytes) }
  if is_whole { bytes } else { none }
}
