// Removes many things as one change, so that a power cut leaves all of them or none.
//
// One entry for the whole directory would be shorter. But a rescue that had lost a subdirectory
// couldn't tell what went with it, and would offer those files in whichever got its number next.

import ./checkpoint
import ./chunk { frame_size, removal_entry_size }
import ./cleaner
import ./volume { Volume }

// Each directory has to come after what it holds.
pub fn remove_together(edit volume: Volume, numbers: [u32]) {
  weight = numbers.size * removal_entry_size
  if frame_size + weight <= volume.log.layout.segment_size {
    // A recovery takes a chunk whole or not at all.
    cleaner.make_room_in_one_chunk(edit volume, weight)
    for number in numbers { volume.remove(number) }
  } else {
    // A full disk may have no room to log so many, but a checkpoint takes none.
    for number in numbers { volume.apply_removal(number) }
    checkpoint.save(edit volume)
  }
}
