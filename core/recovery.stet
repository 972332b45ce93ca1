// Mounting: rebuilds what's kept in memory from the last good checkpoint and the log after it.

import ../drive { Drive }
import ./checkpoint
import ./checkpoint_format { Checkpoint }
import ./chunk
import ./error { Error }
import ./layout { Layout }
import ./log { Extent, Log }
import ./scan
import ./session { Session }
import ./trail { Break, Trail }
import ./tree { Restorer }
import ./usage { Usage, has_slot }
import ./volume { Volume }

pub fn recover(layout: Layout, session: Session) -> Volume {
  claim if succeeds { result.is_sound() and result.is_all_live() }

  // It writes nothing until it has looked past the end of the log, and seen no sign of damage.
  claim never uses Drive.write except [checkpoint.save]
  claim before checkpoint.save(_) { Trail.past_damage returned none }

  saved = checkpoint.load(layout, session)
  var volume = restore(layout, session, saved)
  var chunks = Trail.new(layout, session, saved, trail.least_reach)
  end = roll_forward(edit volume, edit chunks)
  if chunks.past_damage(end) is not none { fail Error.damaged("a synced change can't be read") }
  if not volume.is_sound() { fail Error.damaged("it has no room to be cleaned") }

  // New chunks will link to this checkpoint. Without it, one of them could take the place of a
  // chunk that was torn, and bring the discarded ones after that back into the log.
  checkpoint.save(edit volume)
  volume
}

// Reads the summaries of the checkpoint's segments, and builds the tree from their live entries.
fn restore(layout: Layout, session: Session, saved: Checkpoint) -> Volume {
  claim if succeeds { result.is_all_live() }

  var usage = Usage.new(layout.segment_count)
  var restorer = Restorer.new(layout.capacity(), saved.live_slot_count())
  var buffer = List<u8>()
  for number, record in saved.segments {
    invariant identical(restorer.given, usage.owners)

    segment = record else continue
    scan.read_segment(layout, session, number, segment.end, edit buffer)
    slots = scan.slots_in(scan.all_chunks(buffer[..segment.end]))
    if slots.size != segment.slot_count { fail Error.damaged("a segment isn't the checkpoint's") }

    usage.open(number)
    for slot, (entry, offset) in slots {
      place = usage.add_slot(number, entry.weight(), segment.written_at)
      if not has_slot(segment.live_slots, slot) { continue }
      match entry {
        :block(block) => {
          usage.mark_live(place, proof_only(:block(block.inode, block.index)))
          restorer.add_block(block, Extent { place, offset: u32(offset), checksum: block.checksum })
        }
        :inode(inode) => {
          usage.mark_live(place, proof_only(:inode(inode.number)))
          restorer.add_inode(inode, place)
        }
        :removal(_) => panic("a removal has no slot")
      }
    }

    usage.advance(number, segment.end)
    if number != saved.hot and number != saved.cold { usage.close(number) }
  }

  var volume = Volume {
    log: Log.resume(layout, session, usage, saved.hot, saved.cold),
    tree: restorer.finish(),
    clock: saved.clock,
    serial: saved.serial,
  }

  volume.log.follow(saved.checksum)
  volume
}

// Applies the changes in each chunk that follows the checkpoint, up to the log's first break. A
// change's blocks wait for its inode, so one that was cut off leaves only dead blocks.
fn roll_forward(edit volume: Volume, edit chunks: Trail) -> Break {
  proved require volume.is_all_live()
  claim if succeeds { volume.is_all_live() and chunks.has_stopped_at(result) }

  var waiting = List<Extent>(), first = 0
  loop {
    invariant volume.is_all_live()

    found = match take chunks.next() {
      :whole(next) => next
      :broken(at) => return at
    }

    (segment, start) = (found.segment, found.start)
    if segment != volume.log.segment_of(:hot) { volume.log.move_to(:hot, segment) }
    for (entry, offset) in chunk.read_entries(found.summary) {
      match entry {
        :block(block) => {
          if waiting.is_empty() { first = block.index }
          place = volume.log.usage.add_slot(segment, entry.weight(), volume.clock)
          waiting.push(Extent { place, offset: u32(start + offset), checksum: block.checksum })
        }
        :inode(inode) => {
          place = volume.log.usage.add_slot(segment, entry.weight(), volume.clock)
          volume.apply_put(inode, place, first, waiting)
          waiting.clear()
        }
        :removal(number) => volume.apply_removal(number)
      }
    }

    volume.log.pass_chunk(found.size)
  }
}
