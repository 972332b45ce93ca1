// Finds what's still good in the segments that a checkpoint covers.

import ../drive { sector_size }
import ./checkpoint_format { Checkpoint }
import ./chunk { Entry }
import ./error { Error }
import ./layout { Layout }
import ./scan { Chunk }
import ./session { Session }
import ./usage { has_slot }

// A block's contents, by the byte of the drive at which they start.
pub data Piece { at: Size, size: u16, checksum: u32 }

// Only a block has a piece, and only if its contents can be trusted.
pub data Sifted { entry: Entry, piece: Piece? }

// A bad summary fails a mount even if it had nothing live.
pub data Harm { has_bad_summary: Bool = false, has_lost_entries: Bool = false }

// Visits each live entry that can still be read.
pub fn live_entries(
  layout: Layout,
  session: Session,
  saved: Checkpoint,
  visit: fn(Sifted),
) -> Harm {
  var harm = Harm {}, buffer = List<u8>()
  for number, record in saved.segments {
    segment = record else continue
    scan.read_segment(layout, session, number, segment.end, edit buffer)
    bytes = buffer[..segment.end]
    (chunks, is_complete) = scan.readable_chunks(bytes)
    slots = scan.slots_in(chunks)
    doubtful = doubtful_in_segment(bytes, chunks)
    sector = layout.sector_of(number, 0)

    // With the wrong count of slots, it isn't the segment that the checkpoint describes.
    can_match = if is_complete {
      slots.size == segment.slot_count
    } else {
      slots.size <= segment.slot_count
    }

    if not (is_complete and can_match) { harm.has_bad_summary = true }
    for slot in 0..segment.slot_count {
      if not has_slot(segment.live_slots, slot) { continue }
      if can_match and slot < slots.size {
        (entry, offset) = slots[slot]
        visit(Sifted { entry, piece: piece_of(entry, sector, offset, doubtful) })
      } else {
        harm.has_lost_entries = true
      }
    }
  }

  harm
}

// Returns the offsets in a segment of the blocks that can't be trusted.
fn doubtful_in_segment(segment: [u8], chunks: [Chunk]) -> Set<Size> fails Error {
  var doubtful = Set<Size>()
  for found in chunks {
    bytes = segment[found.start..]

    // A chunk outlives the checkpoint that it followed, so any version may have written this one.
    // It was flushed before it was covered, so unlike one in the trail it can't have been torn.
    is_whole = found.header.is_whole(bytes) or found.header.is_whole_unkeyed(bytes)
    for offset in doubtful_blocks(bytes, found.summary, is_whole) {
      doubtful.add(found.start + offset)
    }
  }

  doubtful
}

// Returns the offsets of a chunk's blocks that can't be trusted. Even a whole chunk can have some,
// which the cleaner copied after they were damaged.
//
// A file can be made to keep its CRC when a sector goes bad. So if a chunk isn't whole, and no CRC
// shows the damage, this doubts every block.
pub fn doubtful_blocks(bytes: [u8], summary: [u8], is_whole: Bool) -> Set<Size> fails Error {
  var blocks = List<Size>(), failing = List<Size>()
  for (entry, at) in chunk.read_entries(summary) {
    :block(block) = entry else continue
    blocks.push(at)
    if chunk.block_checksum(bytes[at..at + block.size]) != block.checksum { failing.push(at) }
  }

  Set.of(if failing.is_empty() and not is_whole { blocks } else { failing })
}

// Returns none unless the entry is a block that can be trusted. The offsets count from the sector.
pub fn piece_of(entry: Entry, sector: Size, offset: Size, doubtful: Set<Size>) -> Piece? {
  :block(block) = entry else return none
  if doubtful.has(offset) { return none }
  Piece { at: sector * sector_size + offset, size: block.size, checksum: block.checksum }
}
