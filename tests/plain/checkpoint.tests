// A checkpoint says which segments are in use, and which of their slots are live. The summaries say
// the rest, so it takes about a bit for each block and inode, and is cheap to write often.
//
//     checksum | size | serial | clock | hot | cold | a record for each segment | salt | segment size
//
// It's written twice, one copy after the other is safe. So a power cut can tear only one of them,
// and once both are done, neither needs anything that only an earlier checkpoint did.

import cursor { Cursor }
import xxh
import /drive { Drive, sector_size }
import /core/error { Error }
import /core/layout { CopyNumber, Layout, checkpoint_header_size }
import ./volume { Volume }

pub data SavedSegment { end: Size, written_at: Size, slot_count: Size, live_slots: List<u8> }

pub data Checkpoint {
  copy_number: CopyNumber,
  checksum: u64,
  serial: Size,
  clock: Size,
  hot: Size,
  cold: Size,
  segments: List<SavedSegment?>,  // A free segment has none.
}

// Writes a checkpoint, and then frees the segments that it doesn't need.
pub fn save(edit volume: Volume) {
  volume.log.flush()
  volume.serial += 1
  bytes = encode(volume)

  // The copy that a mount would load may be the only good one, so it's replaced last.
  last = load(volume.log.layout).copy_number catch Error.damaged(_) { 0 }
  write_copy(volume.log.layout, 1 - last, bytes)
  write_copy(volume.log.layout, last, bytes)
  volume.log.key = bytes.load_le64(0)
  volume.log.chunk_count = 0
  volume.log.usage.free_dead()
  volume.stats.checkpoints += 1
}

fn write_copy(layout: Layout, copy_number: CopyNumber, bytes: [u8]) {
  require bytes.size <= layout.checkpoint_sectors * sector_size

  Drive.write(layout.checkpoint_sector(copy_number), bytes)
  Drive.flush()
}

fn encode(volume: Volume) -> List<u8> {
  var bytes = List.filled(16, u8(0))
  bytes.put_le64(u64(volume.serial))
  bytes.put_le64(u64(volume.clock))
  bytes.put_le32(u32(volume.log.segment_of(:hot)))
  bytes.put_le32(u32(volume.log.segment_of(:cold)))
  for segment in volume.log.usage.segments {
    is_needed = segment.state != :free and not segment.is_dead()
    bytes.push(if is_needed { 1 } else { 0 })
    if is_needed {
      bytes.put_le32(u32(segment.end))
      bytes.put_le64(u64(segment.written_at))
      bytes.put_le32(u32(segment.slot_count))
      bytes.extend(segment.live_slots)
    }
  }

  bytes.extend(Random.bytes(8))
  bytes.put_le32(u32(volume.log.layout.segment_size))
  bytes.store_le64(8, u64(bytes.size))
  bytes.store_le64(0, xxh.xxh64(bytes[8..]))
  bytes.grow_to(bytes.size.round_up(sector_size), 0)
  bytes
}

// Returns the newest checkpoint that's whole.
pub fn load(layout: Layout) -> Checkpoint {
  whole = [0, 1].filter_map(copy_number => load_copy(layout, copy_number))
  whole.max_by(found => found.serial) else fail Error.damaged("neither checkpoint is whole")
}

fn load_copy(layout: Layout, copy_number: CopyNumber) -> Checkpoint? {
  var bytes = List.filled(sector_size, u8(0))
  Drive.read(layout.checkpoint_sector(copy_number), edit bytes)
  checksum = bytes.load_le64(0)
  size = try Size.of(bytes.load_le64(8))
  if not checkpoint_header_size <= size <= layout.checkpoint_sectors * sector_size { return none }

  // A postscript would take 16 more bytes. With no `check`, this version never has one.
  bytes.grow_to((size + 16).round_up(sector_size), 0)
  if bytes.size > sector_size {
    Drive.read(layout.checkpoint_sector(copy_number) + 1, edit bytes[sector_size..])
  }

  if xxh.xxh64(bytes[8..size]) != checksum { return none }

  var input = cursor.new(bytes[16..size])
  {
    serial = Int(input.le64())
    clock = Int(input.le64())
    hot = input.le32()
    cold = input.le32()
    segments = List.filled_by(layout.segment_count, _ => read_segment(edit input))
    Checkpoint { copy_number, checksum, serial, clock, hot, cold, segments }
  } catch _ {
    fail Error.damaged("a checkpoint is cut short")
  }
}

fn read_segment(edit input: Cursor) -> SavedSegment? {
  if input.u8() == 0 { return none }
  end = input.le32()
  written_at = Int(input.le64())
  slot_count = Int(input.le32())
  SavedSegment { end, written_at, slot_count, live_slots: input.bytes(slot_count.ceil_div(8)) }
}
