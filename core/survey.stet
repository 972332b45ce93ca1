// Finds what's still good in the segments that a checkpoint covers.

import ../drive { sector_size }
import ./checkpoint_format { Checkpoint }
import ./chunk { Entry, Header }
import ./error { Error }
import ./layout { Layout }
import ./log
import ./session { Session }
import ./usage { has_slot }

// A block's contents, by the byte of the drive at which they start.
pub data Piece { at: Size, size: u16, checksum: u32 }

// Only a block has a piece, and only if its contents can be trusted.
pub data Sifted { entry: Entry, piece: Piece? }

// A bad summary fails a mount even if it had nothing live.
pub data Harm { has_bad_summary: Bool = false, has_lost_entries: Bool = false }

// Visits each live entry that can still be read.
pub fn live_entries(
  layout: Layout,
  session: Session,
  saved: Checkpoint,
  visit: fn(Sifted),
) -> Harm {
  var harm = Harm {}, buffer = List<u8>()
  for number, record in saved.segments {
    segment = record else continue
    log.read_segment(layout, session, number, segment.end, edit buffer)
    (slots, is_complete) = readable_slots(buffer[..segment.end], layout.sector_of(number, 0))

    // With the wrong count of slots, it isn't the segment that the checkpoint describes.
    can_match = if is_complete {
      slots.size == segment.slot_count
    } else {
      slots.size <= segment.slot_count
    }

    if not (is_complete and can_match) { harm.has_bad_summary = true }
    for slot in 0..segment.slot_count {
      if not has_slot(segment.live_slots, slot) { continue }
      if can_match and slot < slots.size {
        visit(slots[slot])
      } else {
        harm.has_lost_entries = true
      }
    }
  }

  harm
}

// Returns a segment's slots up to its first bad summary, and whether that's all of them. It doesn't
// search for later chunks. Their keys are gone, so a file's contents could pass for one.
fn readable_slots(segment: [u8], sector: Size) -> (List<Sifted>, Bool) fails Error {
  var slots = List<Sifted>(), at = 0
  while at < segment.size {
    bytes = segment[at..]
    header = Header.read(bytes)
    summary = header.summary_in(bytes) else return (slots, false)

    // A chunk outlives the checkpoint that it followed, so any version may have written this one.
    // It was flushed before it was covered, so unlike one in the trail it can't have been torn.
    is_whole = header.is_whole(bytes) or header.is_whole_unkeyed(bytes)
    doubtful = doubtful_blocks(bytes, summary, is_whole)
    for sifted in sift(summary, doubtful, sector + at / sector_size) {
      if sifted.entry is not :removal(_) { slots.push(sifted) }
    }

    at += header.chunk_size()
  }

  (slots, true)
}

// Returns the offsets of a chunk's blocks that can't be trusted. Even a whole chunk can have some,
// which the cleaner copied after they were damaged.
//
// A file can be made to keep its CRC when a sector goes bad. So if a chunk isn't whole, and no CRC
// shows the damage, this doubts every block.
pub fn doubtful_blocks(bytes: [u8], summary: [u8], is_whole: Bool) -> Set<Size> fails Error {
  var blocks = List<Size>(), failing = List<Size>()
  for (entry, at) in chunk.read_entries(summary) {
    :block(block) = entry else continue
    blocks.push(at)
    if chunk.block_checksum(bytes[at..at + block.size]) != block.checksum { failing.push(at) }
  }

  Set.of(if failing.is_empty() and not is_whole { blocks } else { failing })
}

// Returns the entries of the chunk that starts at a sector.
pub fn sift(summary: [u8], doubtful: Set<Size>, sector: Size) -> List<Sifted> fails Error {
  from summary

  var sifted = List<Sifted>()
  for (entry, offset) in chunk.read_entries(summary) {
    var piece: Piece? = none
    if entry is :block(block) and not doubtful.has(offset) {
      piece = Piece {
        at: sector * sector_size + offset,
        size: block.size,
        checksum: block.checksum,
      }
    }

    sifted.push(Sifted { entry, piece })
  }

  sifted
}
