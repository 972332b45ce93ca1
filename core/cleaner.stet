// Reclaims space, by copying what's still live in a few segments to the cold stream. Whatever has
// lived long enough to be copied will probably go on living, so this keeps it apart from new data.

import ./checkpoint
import ./chunk { Entry }
import ./error { Error }
import ./log
import ./policy
import ./volume { Volume }

spec fn has_cleaned(before: Volume, after: Volume) -> Bool {
  after.is_sound()
    and after.log.layout == before.log.layout
    and after.log.usage.live_bytes <= before.log.usage.live_bytes
}

spec fn is_closed(volume: Volume, number: Size) -> Bool {
  number < volume.log.usage.segments.size and volume.log.usage.segments[number].state == :closed
}

spec fn total_weight(slots: [(Entry, Size)]) -> Int { slots.sum(slot => slot.0.weight()) }

// Cleans until a change of this weight can be logged.
pub inline fn make_room(edit volume: Volume, weight: Size) {
  proved require volume.is_sound()
  claim if succeeds { has_cleaned(old volume, volume) }

  if not volume.log.has_room(:hot, weight) { free_segments(edit volume, weight) }
}

fn free_segments(edit volume: Volume, weight: Size) {
  proved require volume.is_sound()
  claim if succeeds { has_cleaned(old volume, volume) }

  needed = policy.free_segments_needed(volume.log.layout, weight)
  while volume.log.usage.free_count < needed {
    invariant has_cleaned(old volume, volume)

    clean_round(edit volume)
  }
}

// The victims keep their contents until the checkpoint is safe, so a power cut before then finds
// everything where it was.
fn clean_round(edit volume: Volume) {
  proved require volume.is_sound()
  claim if succeeds { has_cleaned(old volume, volume) }

  usage = volume.log.usage
  var victims =
    policy.choose_victims(volume.log.layout, usage.segments, usage.free_count, volume.clock)
  if victims.is_empty() {
    panic("the space that's spared leaves a segment worth cleaning")
  }

  // Data of about the same age ends up together.
  victims.sort_by(number => usage.segments[number].written_at)
  var buffer = List<u8>()
  for number in victims {
    invariant has_cleaned(old volume, volume)
    invariant every victim in victims { is_closed(volume, victim) }

    evacuate(edit volume, number, edit buffer)
  }

  checkpoint.save(edit volume)
}

// A block keeps its checksum, so that one that was damaged isn't passed off as good.
fn evacuate(edit volume: Volume, number: Size, edit buffer: List<u8>) {
  proved require volume.is_sound() and is_closed(volume, number)
  claim if succeeds {
    has_cleaned(old volume, volume) and volume.log.usage.segments[number].is_dead()
  }

  claim if succeeds {
    every other, was in old volume.log.usage.segments {
      if was.state == :closed {
        is_closed(volume, other) and volume.log.usage.segments[other].live_bytes <= was.live_bytes
      }
    }
  }

  if volume.log.usage.segments[number].is_dead() { return }
  written_at = volume.log.usage.segments[number].written_at
  end = volume.log.usage.segments[number].end
  log.read_segment(volume.log.layout, number, end, edit buffer)
  bytes = buffer[..end]
  slots = log.live_slots_in(bytes, volume.log.usage.segments[number].live_slots)
  if slots.sum(slot => slot.0.weight()) != volume.log.usage.segments[number].live_bytes {
    fail Error.damaged("a segment's summaries don't add up to its live bytes")
  }

  for done, (entry, offset) in slots {
    invariant volume.log.has_two_heads() and volume.log.layout == old volume.log.layout
    invariant volume.log.usage.has_drained(old volume.log.usage, total_weight(slots[..done]))

    match entry {
      :block(block) => {
        extent = volume.log.add_block(:cold, block, bytes[offset..offset + block.size], written_at)
        volume.tree.put_block(block.inode, block.index, extent, edit volume.log.usage)
      }
      :inode(inode) => {
        place = volume.log.add_inode(:cold, inode, written_at)
        volume.tree.put_inode(inode, place, edit volume.log.usage)
      }
      :removal(_) => panic("a removal has no slot")
    }

    volume.stats.recopied_bytes += entry.weight()
  }

  if not volume.log.usage.segments[number].is_dead() { panic("the summaries list every live slot") }
  volume.stats.segments_copied += 1
}
