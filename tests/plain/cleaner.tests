// Reclaims space, by copying what's still live in a few segments to the cold stream. Whatever has
// lived long enough to be copied will probably go on living, so this keeps it apart from new data.

import ./checkpoint
import ./log
import ./policy
import ./volume { Volume }

// Cleans until a change of this weight can be logged.
pub fn make_room(edit volume: Volume, weight: Size) {
  if not volume.log.has_room(:hot, weight) { free_segments(edit volume, weight) }
}

pub fn free_segments(edit volume: Volume, weight: Size) {
  needed = policy.free_segments_needed(volume.log.layout, weight)
  while volume.log.usage.free_count < needed { clean_round(edit volume) }
}

// The victims keep their contents until the checkpoint is safe, so a power cut before then finds
// everything where it was.
fn clean_round(edit volume: Volume) {
  usage = volume.log.usage
  var victims =
    policy.choose_victims(volume.log.layout, usage.segments, usage.free_count, volume.clock)
  if victims.is_empty() {
    panic("the space that's spared leaves a segment worth cleaning")
  }

  // Data of about the same age ends up together.
  victims.sort_by(number => usage.segments[number].written_at)
  for number in victims { evacuate(edit volume, number) }
  checkpoint.save(edit volume)
}

// A block keeps its checksum, so that one that was damaged isn't passed off as good.
fn evacuate(edit volume: Volume, number: Size) {
  if volume.log.usage.segments[number].is_dead() { return }
  written_at = volume.log.usage.segments[number].written_at
  bytes = log.read_segment(volume.log.layout, number, volume.log.usage.segments[number].end)
  for slot, (entry, offset) in log.slots_in(bytes) {
    if not volume.log.usage.is_live(number, slot) { continue }
    match entry {
      :block(block) => {
        extent = volume.log.add_block(:cold, block, bytes[offset..offset + block.size], written_at)
        volume.tree.move_block(block, extent, edit volume.log.usage)
      }
      :inode(inode) => {
        place = volume.log.add_inode(:cold, inode, written_at)
        volume.tree.put_inode(inode, place, edit volume.log.usage)
      }
      :removal(_) => panic("a removal has no slot")
    }

    volume.stats.recopied_bytes += entry.weight()
  }

  if not volume.log.usage.segments[number].is_dead() { panic("the summaries list every live slot") }
  volume.stats.segments_copied += 1
}
