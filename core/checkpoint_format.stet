// What a checkpoint holds, and how that's laid out on the disk. checkpoint.stet saves and loads it.
//
// A checkpoint says which segments are in use, and which of their slots are live. The summaries say
// the rest, so it takes about a bit for each block and inode, and is cheap to write often.
//
//     checksum | size | serial | clock | hot | cold | a record for each segment | salt | segment size
//
// A reused segment still has old files past the end of the log, where mounting looks for a chunk
// with the right link. Every link follows from the last checkpoint's checksum, and so from its
// salt, which was drawn at random after those files were written. What follows the records says
// which version wrote the checkpoint, and so the log after it.
//
// A postscript may be added later, to say how many chunks of that log have been flushed. It comes
// after all that the checksum covers, so the log's links stay as they are.
//
//     count of chunks | its hash, seeded with the checksum

import cursor { Cursor }
import xxh
import ../drive { sector_size }
import ./error { Error }
import ./layout { CopyNumber, Layout, checkpoint_header_size }
import ./usage { Segment }
import ./volume { Volume }

// Where the header's fields are. The spec functions below spell these out for themselves.
const checksum_at = 0
const size_at = 8  // The checksum covers all from here on.
const serial_at = 16
const clock_at = 24
const hot_at = 32
const cold_at = 36

// The layout has room for every segment's record, and a checkpoint always leaves out one that's
// free or dead. That's where the salt, the segment size and a postscript fit.
pub const salt_size = 8
const postscript_size = 16
const postscript_hash_at = 8

// Until chunks were numbered, each one's link was the checksum of the chunk or the checkpoint
// before it. Salts and keyed digests came in together. A chunk can't be trusted to say which kind
// it is.
pub type Version = unsalted | salted | numbered

pub data SavedSegment { end: Size, written_at: Size, slot_count: Size, live_slots: List<u8> }

pub data Checkpoint {
  copy_number: CopyNumber,
  checksum: u64,
  serial: Size,
  clock: Size,
  hot: Size,
  cold: Size,
  segments: List<SavedSegment?>,  // A free segment has none.
  version: Version,
  segment_size: u32?,   // Only a numbered one gives this.
  flushed_count: Size,  // What its postscript says, or 0.
}

// A checkpoint that's ready to be written. A running file system keeps its last one in this form,
// since to build a Checkpoint as well would copy each segment's bitmap a second time.
pub type Encoded {
  pub readonly sectors: List<u8>,
  size: Size,  // Where the padding starts, or a postscript would.
}

pub fn Encoded.checksum(self) -> u64 { @sectors.load_le64(checksum_at) }

// Says whether this can be a checkpoint of a disk with that layout. An older one doesn't give its
// segment size, so only its count of records can tell.
pub fn Checkpoint.suits(self, layout: Layout) -> Bool {
  (@version != :numbered or @segment_size == u32(layout.segment_size))
    and [@hot, @cold].all(number => @segments.get(number) is some(some(_)))
    and @segments.all(record => (record?.end else 0) <= layout.segment_size)
}

pub fn Checkpoint.live_slot_count(self) -> Size {
  @segments.sum(record => if record is some(segment) {
    segment.live_slots.sum(byte => byte.count_ones())
  } else {
    0
  })
}

// Says that a checkpoint has the volume as it is. It leaves out just the segments that are free, or
// are closed with nothing live in them.
spec fn Checkpoint.describes(self, volume: Volume) -> Bool {
  @serial == volume.serial
    and @clock == volume.clock
    and @hot == volume.log.segment_of(:hot)
    and @cold == volume.log.segment_of(:cold)
    and are_records_of(@segments, volume.log.usage.segments)
}

spec fn are_records_of(records: [SavedSegment?], segments: [Segment]) -> Bool {
  records.size == segments.size
    and every number, record in records { is_record_of(record, segments[number]) }
}

spec fn is_record_of(record: SavedSegment?, segment: Segment) -> Bool {
  if record is some(saved) {
    is_needed(segment)
      and saved.end == segment.end
      and saved.written_at == segment.written_at
      and saved.slot_count == segment.slot_count
      and saved.live_slots == segment.live_slots
  } else {
    not is_needed(segment)
  }
}

spec fn is_needed(segment: Segment) -> Bool {
  segment.state == :open or (segment.state == :closed and segment.live_bytes > 0)
}

// A checkpoint reads back as it was saved, whatever follows it in its sectors.
pub proof fn reads_back(volume: Volume, bytes: [u8], sectors: [u8], copy_number: CopyNumber) {
  require is_checkpoint_of(bytes, volume), bytes.is_prefix_of(sectors)
  claim decode(sectors, volume.log.usage.segments.size, copy_number) is some(found)
    and found.describes(volume)
}

spec fn fits_a_record(segment: Segment) -> Bool {
  not is_needed(segment)
    or (segment.end < 1 << 32 and segment.live_slots.size == (segment.slot_count + 7) / 8)
}

pub spec fn record_bytes(segment: Segment) -> List<u8> {
  if not is_needed(segment) { return [0] }
  [1]
    + le32_bytes(u32.wrap(segment.end))
    + le64_bytes(u64.wrap(segment.written_at))
    + le32_bytes(u32.wrap(segment.slot_count))
    + segment.live_slots
}

spec fn le32_bytes(n: u32) -> List<u8> {
  [u8.wrap(n), u8.wrap(n >> 8), u8.wrap(n >> 16), u8.wrap(n >> 24)]
}

spec fn le64_bytes(n: u64) -> List<u8> { le32_bytes(u32.wrap(n)) + le32_bytes(u32.wrap(n >> 32)) }

// Says that these bytes begin with a whole checkpoint of these segments.
spec fn has_records(bytes: [u8], segments: [Segment]) -> Bool {
  records_end = checkpoint_header_size + segments.flat_map(record_bytes).size
  records_end <= bytes.size
    and Size.of(bytes.load_le64(8)) is some(size)
    and records_end <= size <= bytes.size
    and bytes.load_le64(0) == xxh.xxh64(bytes[8..size])
    and bytes.load_le64(16) <= 1 << 56
    and bytes.load_le64(24) <= 1 << 56
    and bytes[checkpoint_header_size..records_end] == segments.flat_map(record_bytes)
    and every segment in segments { fits_a_record(segment) }
}

pub spec fn is_checkpoint_of(bytes: [u8], volume: Volume) -> Bool {
  has_records(bytes, volume.log.usage.segments)
    and bytes.load_le64(16) == volume.serial
    and bytes.load_le64(24) == volume.clock
    and bytes.load_le32(32) == volume.log.segment_of(:hot)
    and bytes.load_le32(36) == volume.log.segment_of(:cold)
}

pub proof fn same_records(before: [Segment], after: [Segment]) {
  require before.size == after.size
  require every number in 0..before.size {
    record_bytes(before[number]) == record_bytes(after[number])
  }

  claim before.flat_map(record_bytes) == after.flat_map(record_bytes)

  if before.size > 0 {
    same_records(before[..before.size - 1], after[..after.size - 1])
  }
}

pub fn encode(volume: Volume, salt: u64) -> Encoded {
  claim is_checkpoint_of(result.sectors, volume)

  var bytes = List.filled(checkpoint_header_size, u8(0))
  segments = volume.log.usage.segments
  for done, segment in segments {
    invariant bytes.size >= checkpoint_header_size
      and bytes[checkpoint_header_size..] == segments[..done].flat_map(record_bytes)
    invariant every earlier in segments[..done] { fits_a_record(earlier) }

    put_segment(edit bytes, segment)
  }

  bytes.put_le64(salt)
  bytes.put_le32(u32(volume.log.layout.segment_size))
  size = bytes.size
  bytes.store_le64(size_at, u64(size))
  bytes.store_le64(serial_at, u64(volume.serial))
  bytes.store_le64(clock_at, u64(volume.clock))
  bytes.store_le32(hot_at, u32(volume.log.segment_of(:hot)))
  bytes.store_le32(cold_at, u32(volume.log.segment_of(:cold)))
  bytes.store_le64(checksum_at, xxh.xxh64(bytes[size_at..]))
  bytes.grow_to(size.round_up(sector_size), 0)
  Encoded { sectors: bytes, size }
}

fn put_segment(edit bytes: List<u8>, segment: Segment) {
  claim bytes == old bytes + record_bytes(segment)
  claim if is_needed(segment) { segment.end < 1 << 32 }

  if segment.state == :free or segment.is_dead() { return bytes.push(0) }
  bytes.push(1)
  bytes.put_le32(u32(segment.end))
  bytes.put_le64(u64(segment.written_at))
  bytes.put_le32(u32(segment.slot_count))
  bytes.extend(segment.live_slots)
}

// Returns how many sectors a checkpoint and any postscript take, by what its first sector says.
pub fn sectors_needed(first_sector: [u8]) -> Size? {
  size = try Size.of(first_sector.load_le64(size_at))
  (size + postscript_size).ceil_div(sector_size)
}

// Returns none if the checkpoint is torn.
pub fn decode(bytes: [u8], segment_count: Size, copy_number: CopyNumber) -> Checkpoint?
    fails Error {
  require bytes.size >= checkpoint_header_size
  claim never panics
  claim never fails Error.no_space
  claim every segments: List<Segment> {
    if segments.size == segment_count and has_records(bytes, segments) {
      succeeds and result is some(found) and are_records_of(found.segments, segments)
    }
  }

  claim if succeeds and result is some(found) {
    found.checksum == bytes.load_le64(0)
      and found.serial == bytes.load_le64(16)
      and found.clock == bytes.load_le64(24)
      and found.hot == bytes.load_le32(32)
      and found.cold == bytes.load_le32(36)
  }

  checksum = bytes.load_le64(checksum_at)
  size = try Size.of(bytes.load_le64(size_at))
  if not checkpoint_header_size <= size <= bytes.size { return none }
  if xxh.xxh64(bytes[size_at..size]) != checksum { return none }

  var input = cursor.new(bytes[checkpoint_header_size..size])
  segments = read_segments(edit input, segment_count) catch cursor.Error(_) {
    fail Error.damaged("a checkpoint is cut short")
  }

  (version, segment_size) = read_trailer(input.rest)
  Checkpoint {
    copy_number,
    checksum,
    serial: count_of(bytes.load_le64(serial_at)),
    clock: count_of(bytes.load_le64(clock_at)),
    hot: bytes.load_le32(hot_at),
    cold: bytes.load_le32(cold_at),
    segments,
    version,
    segment_size,
    flushed_count: read_postscript(bytes[size..], checksum) else 0,
  }
}

// Takes all that follows the records, and returns the version and the segment size. If the records
// were counted by the wrong layout, this can be of any length, and then gives no segment size.
fn read_trailer(trailer: [u8]) -> (Version, u32?) {
  if trailer.is_empty() { return (:unsalted, none) }
  if trailer.size == salt_size { return (:salted, none) }
  (:numbered, if trailer.size == salt_size + 4 { trailer.le32(salt_size) } else { none })
}

fn count_of(saved: u64) -> Size fails Error {
  Size.of(saved) else fail :damaged("a checkpoint's count is out of range")
}

// Says that these begin with the records of that many segments.
spec fn spells(bytes: [u8], count: Int, segments: [Segment]) -> Bool {
  segments.size == count
    and bytes.starts_with(segments.flat_map(record_bytes))
    and every segment in segments { fits_a_record(segment) }
}

fn read_segments(edit input: Cursor, count: Size) -> List<SavedSegment?> {
  claim every segments: List<Segment> {
    if spells(old input.rest, count, segments) { succeeds and are_records_of(result, segments) }
  }

  var records = List<SavedSegment?>()
  for done in 0..count {
    invariant every segments: List<Segment> {
      if spells(old input.rest, count, segments) {
        are_records_of(records, segments[..done])
          and input.rest.starts_with(segments[done..].flat_map(record_bytes))
      }
    }

    records.push(read_segment(edit input))
  }

  records
}

fn read_segment(edit input: Cursor) -> SavedSegment? {
  claim every segment: Segment {
    if fits_a_record(segment) and (old input.rest).starts_with(record_bytes(segment)) {
      succeeds
        and is_record_of(result, segment)
        and old input.rest == record_bytes(segment) + input.rest
    }
  }

  if input.u8() == 0 { return none }
  end = input.le32()
  written_at = count_of(input.le64())
  slot_count = Int(input.le32())
  SavedSegment { end, written_at, slot_count, live_slots: input.bytes(slot_count.ceil_div(8)) }
}

// Returns the checkpoint's sectors, with a postscript which says that so many chunks were flushed.
pub fn Encoded.with_postscript(self, flushed_count: Size) -> List<u8> {
  var bytes = copy @sectors[..@size]
  bytes.put_le64(u64(flushed_count))
  bytes.put_le64(postscript_hash(u64(flushed_count), @checksum()))
  bytes.grow_to(bytes.size.round_up(sector_size), 0)
  bytes
}

// Returns none if these bytes don't begin with a postscript to that checkpoint.
fn read_postscript(bytes: [u8], checksum: u64) -> Size? {
  (count, hash) = (try bytes.le64(0), try bytes.le64(postscript_hash_at))
  if hash == postscript_hash(count, checksum) { Size.of(count) } else { none }
}

fn postscript_hash(count: u64, checksum: u64) -> u64 { xxh.xxh64(count.le_bytes(), seed: checksum) }
