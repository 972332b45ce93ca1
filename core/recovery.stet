// Mounting: rebuilds what's kept in memory from the last good checkpoint.

import ./checkpoint { Checkpoint }
import ./chunk { Block }
import ./error { Error }
import ./layout { Layout }
import ./log { Extent, Log }
import ./tree { Tree }
import ./usage { Usage, has_slot }
import ./volume { Volume }

pub fn recover(layout: Layout) -> Volume {
  var volume = restore(layout, checkpoint.load(layout))
  checkpoint.save(edit volume)
  volume
}

// Reads the summaries of the checkpoint's segments, and builds the tree from their live entries.
fn restore(layout: Layout, saved: Checkpoint) -> Volume {
  var usage = Usage.new(layout.segment_count), tree = Tree.new(), blocks = List<(Block, Extent)>()
  for number, record in saved.segments {
    segment = record else continue
    bytes = log.read_segment(layout, number, segment.end)
    slots = log.slots_in(bytes)
    if slots.size != segment.slot_count { fail Error.damaged("a segment isn't the checkpoint's") }

    usage.open(number)
    for slot, (entry, offset) in slots {
      place = usage.add_slot(number, entry.weight(), segment.written_at)
      if not has_slot(segment.live_slots, slot) { continue }
      usage.mark_live(place)
      match entry {
        :block(block) =>
          blocks.push((block, Extent { place, offset: u32(offset), checksum: block.checksum }))
        :inode(inode) => tree.restore_inode(inode, place)
        :removal(_) => panic("a removal has no slot")
      }
    }

    usage.advance(number, segment.end)
    if number != saved.hot and number != saved.cold { usage.close(number) }
  }

  tree.finish_restoring(blocks)
  var volume = Volume {
    log: Log.resume(layout, usage, saved.hot, saved.cold),
    tree,
    clock: saved.clock,
    serial: saved.serial,
    trusted_copy: saved.copy_number,
  }

  volume.log.link = saved.checksum
  volume
}
