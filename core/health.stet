// Looks for damage on the drive of a file system that's running.

import ./checkpoint
import ./error { Error }
import ./layout { Layout }
import ./log { Log }
import ./survey
import ./trail { Trail }
import ./volume { Volume }

// `unreadable` has the sorted paths of the files that can't be read. There can be damage with none.
pub data Health { has_damage: Bool, unreadable: List<Text> }

pub fn check(volume: Volume) -> Health {
  var unreadable = List<Text>()
  for number in volume.tree.files() {
    if not can_read(volume, number) { unreadable.push(volume.tree.path(number)) }
  }

  unreadable.sort()
  Health { has_damage: not unreadable.is_empty() or not is_intact(volume.log), unreadable }
}

fn can_read(volume: Volume, number: u32) -> Bool {
  for index in 0..volume.tree.block_count(number) {
    _ = volume.log.read_block(volume.tree.extent(number, index)) catch Error.damaged(_) {
      return false
    }
  }

  true
}

// Says whether the drive still has all that the next mount would start from. That includes the
// checkpoint's blocks that have since been replaced, which a power cut could bring back.
fn is_intact(written: Log) -> Bool {
  Log { layout, session, chain, .. } = written
  found = Layout.load(session) catch Error.not_formatted | Error.damaged(_) { return false }
  if found != layout { return false }

  saved = checkpoint.load_copy(layout, session, 0) else return false
  other = checkpoint.load_copy(layout, session, 1) else return false
  if saved.checksum != chain.key or other.checksum != chain.key { return false }

  var has_bad_block = false
  harm = survey.live_entries(layout, session, saved, sifted => {
    if sifted.entry is :block(_) and sifted.piece is none { has_bad_block = true }
  })

  if harm.has_bad_summary or has_bad_block { return false }
  var chunks = Trail.new(layout, session, saved, trail.least_reach)
  for _ in 0..chain.count {
    if chunks.next_whole() is none { return false }
  }

  true
}
