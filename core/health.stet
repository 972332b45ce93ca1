// Looks for damage on the drive of a file system that's running.

import ./checkpoint
import ./checkpoint_format { Checkpoint }
import ./error { Error }
import ./layout { Layout }
import ./log { Log }
import ./survey
import ./trail { Trail }
import ./volume { Volume }

// `unreadable` has the sorted paths of the files that can't be read. There can be damage with none.
pub data Health { has_damage: Bool, unreadable: List<Text> }

pub fn check(edit volume: Volume) -> Health {
  var unreadable = List<Text>()
  for number in volume.tree.files() {
    if not can_read(volume, number) { unreadable.push(volume.tree.path(number)) }
  }

  unreadable.sort()
  copies = current_copies(volume.log)

  // With neither copy, the log can't be followed. Writing a postscript then restores them both.
  has_whole_log = copies.first() is some(saved) and is_log_whole(volume.log, saved)
  is_sound = unreadable.is_empty()
    and has_whole_log
    and copies is [saved, _]
    and is_intact(volume.log, saved)
  if not has_whole_log { volume.needs_postscript = true }
  Health { has_damage: not is_sound, unreadable }
}

fn can_read(volume: Volume, number: u32) -> Bool {
  for index in 0..volume.tree.block_count(number) {
    _ = volume.log.read_block(volume.tree.extent(number, index)) catch Error.damaged(_) {
      return false
    }
  }

  true
}

// Returns the copies of the last checkpoint that are still whole.
fn current_copies(written: Log) -> List<Checkpoint> {
  [0, 1]
    .filter_map(copy_number => checkpoint.load_copy(written.layout, written.session, copy_number))
    .filter(saved => saved.checksum == written.chain.key)
}

fn is_log_whole(written: Log, saved: Checkpoint) -> Bool {
  var chunks = Trail.new(written.layout, written.session, saved, trail.least_reach)
  for _ in 0..written.chain.count {
    if chunks.next() is :broken(_) { return false }
  }

  true
}

// Says whether the drive still has all that the next mount would start from. That includes the
// checkpoint's blocks that have since been replaced, which a power cut could bring back.
fn is_intact(written: Log, saved: Checkpoint) -> Bool {
  Log { layout, session, .. } = written
  found = Layout.load(session) catch Error.not_formatted | Error.damaged(_) { return false }
  if found != layout { return false }

  var has_bad_block = false
  harm = survey.live_entries(layout, session, saved, sifted => {
    if sifted.entry is :block(_) and sifted.piece is none { has_bad_block = true }
  })

  not harm.has_bad_summary and not has_bad_block
}
