// Reads a segment back, as its chunks and then as its slots.

import ../drive { sector_size }
import ./chunk { Entry, Header, Reader }
import ./error { Error }
import ./layout { Layout }
import ./session { Session }
import ./usage { has_slot }

// A chunk whose header and summary are sound, and its offset in the segment.
pub data Chunk { start: Size, header: Header, summary: [u8] }

// Reads the start of a segment into the start of a buffer. One long read costs less than a seek
// to each summary.
pub fn read_segment(
  layout: Layout,
  session: Session,
  segment: Size,
  end: Size,
  edit buffer: List<u8>,
) {
  claim never fails Error.no_space

  buffer.grow_to(end, 0)
  if end > 0 {
    session.read(layout.sector_of(segment, 0), edit buffer[..end])
  }
}

// Returns a segment's chunks up to its first bad summary, and whether that's all of them. It
// doesn't search for later ones. Their keys are gone, so a file's contents could pass for one.
pub fn readable_chunks(segment: [u8]) -> (List<Chunk>, Bool) {
  require segment.size % sector_size == 0

  var chunks = List<Chunk>(), start = 0
  while start < segment.size {
    bytes = segment[start..]
    header = Header.read(bytes)
    summary = header.summary_in(bytes) else return (chunks, false)
    chunks.push(Chunk { start, header, summary })
    start += header.chunk_size()
  }

  (chunks, true)
}

pub fn all_chunks(segment: [u8]) -> List<Chunk> fails Error {
  require segment.size % sector_size == 0
  claim if fails { fails :damaged(_) }

  (chunks, is_complete) = readable_chunks(segment)
  if not is_complete { fail :damaged("a summary doesn't match its checksum") }
  chunks
}

// Returns the entries that have slots, in the order of those, each with its offset in the segment.
pub fn slots_in(chunks: [Chunk]) -> List<(Entry, Size)> fails Error {
  slots_where(chunks, _ => true)
}

// Returns just the live ones. The others' fields aren't decoded, since every summary was either
// written or checked in full since mounting, and still matches its checksum.
pub fn live_slots_in(chunks: [Chunk], live_slots: [u8]) -> List<(Entry, Size)> fails Error {
  from chunks
  claim if fails { fails :damaged(_) }

  slots_where(chunks, slot => {
    if slot / 8 >= live_slots.size { fail Error.damaged("a segment has too many entries") }
    has_slot(live_slots, slot)
  })
}

// Every entry but a removal has the next slot, from the start of the segment.
inline fn slots_where(
  chunks: [Chunk],
  is_wanted: fn(Size) -> Bool fails Error,
) -> List<(Entry, Size)> fails Error {
  from chunks

  var slots = List<(Entry, Size)>(), slot = 0
  for found in chunks {
    var reader = Reader.new(found.summary)
    while not reader.is_at_end() {
      if reader.is_at_removal() {
        reader.skip()
        continue
      }

      if is_wanted(slot) {
        offset = found.start + reader.offset
        slots.push((reader.next(), offset))
      } else {
        reader.skip()
      }

      slot += 1
    }
  }

  slots
}
