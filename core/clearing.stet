// Removes many things as one change, so that a power cut leaves all of them or none.
//
// One entry for the whole directory would be shorter. But a rescue that had lost a subdirectory
// couldn't tell what went with it, and would offer those files in whichever got its number next.

import ../drive { Drive }
import ./checkpoint
import ./chunk { frame_size, removal_entry_size }
import ./cleaner
import ./error { Error }
import ./volume { Volume }

// Says that just these are gone, and that each has freed what removing it alone would.
spec fn has_removed(before: Volume, after: Volume, numbers: [u32]) -> Bool {
  after.tree.has_only_lost(before.tree, numbers)
    and after.log.usage.live_bytes
      == before.log.usage.live_bytes - numbers.sum(number => before.tree.weight(number))
}

// Each directory has to come after what it holds.
pub fn remove_together(edit volume: Volume, numbers: [u32]) {
  proved require volume.is_sound() and volume.is_all_live()
  claim if succeeds { volume.is_sound() and volume.is_all_live() }
  claim never fails Error.no_space
  claim if succeeds {
    log_removals(_, numbers) returned _
      or (apply_removals(_, numbers) returned _
        and after apply_removals(_, _) returned _ { checkpoint.save returned _ })
  }

  weight = numbers.size * removal_entry_size
  if frame_size + weight <= volume.log.layout.segment_size {
    cleaner.make_room_in_one_chunk(edit volume, weight)
    log_removals(edit volume, numbers)
  } else {
    // A full disk may have no room to log so many, but a checkpoint takes none.
    apply_removals(edit volume, numbers)
    checkpoint.save(edit volume)
  }
}

fn log_removals(edit volume: Volume, numbers: [u32]) {
  proved require volume.is_sound() and volume.is_all_live()
  proved require volume.log.room(:hot) >= numbers.size * removal_entry_size
  claim succeeds and volume.is_sound() and volume.is_all_live()
  claim has_removed(old volume, volume, numbers)

  // So they're all in one chunk, which a recovery takes whole or not at all.
  claim Drive.write never called

  for done, number in numbers {
    invariant volume.is_sound() and volume.is_all_live()
    invariant volume.log.room(:hot) >= (numbers.size - done) * removal_entry_size
    invariant has_removed(old volume, volume, numbers[..done])

    volume.remove(number)
  }
}

fn apply_removals(edit volume: Volume, numbers: [u32]) {
  proved require volume.is_sound() and volume.is_all_live()
  claim volume.is_sound() and volume.is_all_live()
  claim has_removed(old volume, volume, numbers)

  for done, number in numbers {
    invariant volume.is_sound() and volume.is_all_live()
    invariant has_removed(old volume, volume, numbers[..done])

    volume.apply_removal(number)
  }
}
