// Removes many things as one change, so that a power cut leaves all of them or none.

import ./checkpoint
import ./volume { Volume }

// Each directory has to come after what it holds. A full disk may have no room to log all of the
// removals, but a checkpoint takes none.
pub fn remove_together(edit volume: Volume, numbers: [u32]) {
  for number in numbers { volume.apply_removal(number) }
  checkpoint.save(edit volume)
}
