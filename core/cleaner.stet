// Reclaims space, by copying what's still live in a few segments to the cold stream. Whatever has
// lived long enough to be copied will probably go on living, so this keeps it apart from new data.

import ../drive { Drive }
import ./checkpoint
import ./chunk { Entry, frame_size, removal_entry_size }
import ./error { Error }
import ./log { Log, flush_overhead }
import ./policy { copying_cost, is_worth_cleaning }
import ./scan
import ./usage { dead_count, more_are_dead }
import ./volume { Volume }

spec fn has_cleaned(before: Volume, after: Volume) -> Bool {
  after.is_sound()
    and after.is_all_live()
    and after.log.layout == before.log.layout
    and after.log.usage.live_bytes <= before.log.usage.live_bytes
}

// Says that the live bytes haven't grown, in all or in any closed segment.
spec fn has_drained(before: Log, after: Log) -> Bool {
  after.has_two_heads()
    and after.layout == before.layout
    and after.usage.live_bytes <= before.usage.live_bytes
    and after.usage.segments.size == before.usage.segments.size
    and every number, was in before.usage.segments {
      now = after.usage.segments[number]
      if was.state == :closed { now.state == :closed and now.live_bytes <= was.live_bytes }
    }
}

spec fn total_weight(slots: [(Entry, Size)]) -> Int { slots.sum(slot => slot.0.weight()) }

// A change has to fit the capacity, except that a removal needn't.
spec fn is_admitted(volume: Volume, weight: Int) -> Bool {
  volume.log.usage.live_bytes + weight <= volume.log.capacity or weight == removal_entry_size
}

// The claims that use this also save each change's proof from following the whole cleaner.
spec fn has_left_the_drive_alone() -> Bool {
  Drive.read never called
    and Drive.write never called
    and Drive.flush never called
    and Drive.is_in_session never called
}

// Cleans until a change of this weight can be logged.
pub inline fn make_room(edit volume: Volume, weight: Size) {
  proved require volume.is_sound() and volume.is_all_live() and is_admitted(volume, weight)
  claim if succeeds { has_cleaned(old volume, volume) and volume.can_log(weight) }
  claim never fails Error.no_space

  if not volume.log.has_room(:hot, weight) { free_segments(edit volume, weight) }
}

// Makes room for entries of this weight in the chunk that's being gathered, however full the disk
// is. The room for one removal is a whole free segment, so if need be the log moves on to that.
pub fn make_room_in_one_chunk(edit volume: Volume, weight: Size) {
  proved require volume.is_sound() and volume.is_all_live()
  proved require frame_size + weight <= volume.log.layout.segment_size
  claim if succeeds {
    has_cleaned(old volume, volume) and volume.log.room(:hot) >= weight
  }

  claim never fails Error.no_space

  if volume.log.has_room(:hot, weight) { return }
  free_segments(edit volume, removal_entry_size)
  volume.log.start_afresh()
}

fn free_segments(edit volume: Volume, weight: Size) {
  proved require volume.is_sound() and volume.is_all_live() and is_admitted(volume, weight)
  claim if succeeds { has_cleaned(old volume, volume) and volume.can_log(weight) }
  claim if succeeds and weight > 0 { volume.log.usage.free_count > volume.log.layout.reserve() }
  claim never fails Error.no_space
  claim old volume.log.usage.free_count < policy.free_segments_needed(old volume.log.layout, weight)
    or has_left_the_drive_alone()

  needed = policy.free_segments_needed(volume.log.layout, weight)
  while volume.log.usage.free_count < needed {
    invariant has_cleaned(old volume, volume)
    invariant old volume.log.usage.free_count < needed
      or (volume.log.usage.free_count >= needed and has_left_the_drive_alone())
    decreases needed * volume.log.layout.segment_size - volume.log.free_bytes()

    proof policy.some_segment_is_worth_cleaning(volume.log.layout, volume.log.usage, weight)
    clean_round(edit volume)
  }
}

// The victims keep their contents until the checkpoint is safe, so a power cut before then finds
// everything where it was.
fn clean_round(edit volume: Volume) {
  proved require volume.is_sound() and volume.is_all_live()
  proved require volume.log.usage.segments.any(
    segment => is_worth_cleaning(volume.log.layout, segment)
  )
  claim if succeeds { has_cleaned(old volume, volume) }
  claim never fails Error.no_space

  // Every round gains space.
  claim if succeeds { volume.log.free_bytes() > (old volume.log).free_bytes() }

  usage = volume.log.usage
  var victims =
    policy.choose_victims(volume.log.layout, usage.segments, usage.free_count, volume.clock)

  // Data of about the same age ends up together.
  victims.sort_by(number => usage.segments[number].written_at)
  var buffer = List<u8>()
  spec layout = volume.log.layout
  spec chosen_from = volume.log.usage.segments
  for done, number in victims {
    spec dead = dead_count(volume.log.usage.segments)

    invariant has_drained(old volume.log, volume.log) and volume.is_all_live()
    invariant volume.log.free_bytes()
      >= victims[done..].sum(victim => copying_cost(layout, chosen_from[victim]))
    invariant volume.log.free_bytes() + dead * layout.segment_size
      >= (old volume.log).free_bytes() + dead * flush_overhead
    invariant done == 0 or dead > 0

    evacuate(edit volume, number, edit buffer)
  }

  checkpoint.save(edit volume)
}

// A block keeps its checksum, so that one that was damaged isn't passed off as good.
fn evacuate(edit volume: Volume, number: Size, edit buffer: List<u8>) {
  spec victim = (old volume.log.usage.segments)[number]
  spec cost = victim.live_bytes + policy.waste_per_segment(old volume.log.layout)
  spec dead_before = dead_count(old volume.log.usage.segments)

  proved require volume.log.has_two_heads() and volume.is_all_live()
  proved require number < volume.log.usage.segments.size
  proved require is_worth_cleaning(volume.log.layout, victim) and cost <= volume.log.free_bytes()
  claim if succeeds {
    has_drained(old volume.log, volume.log) and volume.log.usage.segments[number].is_dead()
  }

  claim if succeeds { volume.is_all_live() }
  claim never fails Error.no_space
  claim if victim.is_dead() {
    identical(volume.log, old volume.log) and has_left_the_drive_alone()
  }

  claim if succeeds and not victim.is_dead() {
    volume.log.free_bytes() >= (old volume.log).free_bytes() - cost
      and dead_count(volume.log.usage.segments) > dead_before
  }

  if volume.log.usage.segments[number].is_dead() { return }
  written_at = volume.log.usage.segments[number].written_at
  end = volume.log.usage.segments[number].end
  scan.read_segment(volume.log.layout, volume.log.session, number, end, edit buffer)
  bytes = buffer[..end]
  slots = scan.live_slots_in(scan.all_chunks(bytes), volume.log.usage.segments[number].live_slots)
  if slots.sum(slot => slot.0.weight()) != volume.log.usage.segments[number].live_bytes {
    fail Error.damaged("a segment's summaries don't add up to its live bytes")
  }

  for done, (entry, offset) in slots {
    invariant volume.is_all_live()
    invariant volume.log.has_two_heads() and volume.log.layout == old volume.log.layout
    invariant volume.log.usage.has_drained(old volume.log.usage, total_weight(slots[..done]))

    // It moves to a new segment at most once, since all that's left then fits.
    spec taken = (old volume.log).free_bytes() - volume.log.free_bytes()

    invariant taken == total_weight(slots[..done])
      or (taken <= total_weight(slots[..done]) + policy.waste_per_segment(volume.log.layout)
        and volume.log.room(:cold) >= victim.live_bytes - total_weight(slots[..done]))

    spec before = volume.log
    prove total_weight(slots[..done + 1]) == total_weight(slots[..done]) + entry.weight()
    prove total_weight(slots[..done + 1]) <= victim.live_bytes
    match entry {
      :block(block) => {
        extent = volume.log.add_block(:cold, block, bytes[offset..offset + block.size], written_at)
        volume.tree.put_block(block.inode, block.index, extent, edit volume.log.usage)
      }
      :inode(inode) => {
        place = volume.log.add_inode(:cold, inode, written_at)
        volume.tree.put_inode(inode, place, edit volume.log.usage)
      }
      :removal(_) => panic("a removal has no slot")
    }

    prove volume.log.has_taken(before, :cold, entry.weight())
    prove if entry.weight() > before.room(:cold) {
      volume.log.room(:cold) >= victim.live_bytes - total_weight(slots[..done + 1])
    }

    volume.stats.recopied_bytes += entry.weight()
  }

  if not volume.log.usage.segments[number].is_dead() { panic("the summaries list every live slot") }
  proof more_are_dead(old volume.log.usage.segments, volume.log.usage.segments, number)
  volume.stats.segments_copied += 1
}
