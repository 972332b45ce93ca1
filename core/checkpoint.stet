// A checkpoint says which segments are in use, and which of their slots are live. The summaries say
// the rest, so it takes about a bit for each block and inode, and is cheap to write often.
//
//     checksum | size | serial | clock | hot | cold | a record for each segment | salt | segment size
//
// It's written twice, one copy after the other is safe. So a power cut can tear only one of them,
// and once both are done, neither needs anything that only an earlier checkpoint did.
//
// A reused segment still has old files past the end of the log, where mounting looks for a chunk
// with the right link. Every link follows from the last checkpoint's checksum, and so from its
// salt, which was drawn at random after those files were written. What follows the records says
// which version wrote the checkpoint, and so the log after it.
//
// A postscript may be added later, to say how many chunks of that log have been flushed. It comes
// after all that the checksum covers, so the log's links stay as they are.
//
//     count of chunks | its hash, seeded with the checksum

import cursor { Cursor }
import xxh
import ../drive { Drive, sector_size }
import ./error { Error }
import ./layout { CopyNumber, Layout, checkpoint_header_size }
import ./log { Log, flush_overhead }
import ./session { Session }
import ./usage { Segment, Usage, dead_count, more_are_dead }
import ./volume { Volume }

// The layout has room for every segment's record, and a checkpoint always leaves out one that's
// free or dead. That's where the salt, the segment size and a postscript fit.
const salt_size = 8
const postscript_size = 16

// Until chunks were numbered, each one's link was the checksum of the chunk or the checkpoint
// before it. Salts and keyed digests came in together. A chunk can't be trusted to say which kind
// it is.
pub type Version = unsalted | salted | numbered

pub data SavedSegment { end: Size, written_at: Size, slot_count: Size, live_slots: List<u8> }

pub data Checkpoint {
  copy_number: CopyNumber,
  checksum: u64,
  serial: Size,
  clock: Size,
  hot: Size,
  cold: Size,
  segments: List<SavedSegment?>,  // A free segment has none.
  trailer: List<u8>,              // All that follows the records.
  flushed_count: Size,            // What its postscript says, or 0.
}

pub fn Checkpoint.version(self) -> Version {
  if @trailer.is_empty() {
    :unsalted
  } else if @trailer.size == salt_size {
    :salted
  } else {
    :numbered
  }
}

// Says whether this can be a checkpoint of a disk with that layout. An older one doesn't give its
// segment size, so only its count of records can tell.
pub fn Checkpoint.suits(self, layout: Layout) -> Bool {
  (@version() != :numbered
      or @trailer.slice(salt_size, @trailer.size) == u32(layout.segment_size).le_bytes()[..])
    and [@hot, @cold].all(number => @segments.get(number) is some(some(_)))
    and @segments.all(record => (record?.end else 0) <= layout.segment_size)
}

pub fn Checkpoint.live_slot_count(self) -> Size {
  @segments.sum(record => if record is some(segment) {
    segment.live_slots.sum(byte => byte.count_ones())
  } else {
    0
  })
}

spec fn was_saved(volume: Volume, copy_number: CopyNumber) -> Bool {
  any Drive.write(sector, bytes) returned _ {
    sector == volume.log.layout.checkpoint_sector(copy_number)
      and is_checkpoint_of(bytes, volume)
      and bytes.load_le64(0) == volume.log.chain.key
  }
}

// Writes a checkpoint, and then frees the segments that it doesn't need.
pub fn save(edit volume: Volume) {
  claim if (old volume.log).has_two_heads() { volume.log.has_two_heads() }
  claim volume.log.layout == old volume.log.layout
  claim if (old volume).is_all_live() { volume.is_all_live() }
  claim volume.log.usage.live_bytes == old volume.log.usage.live_bytes
  claim if succeeds {
    volume.log.usage.free_count
      >= old volume.log.usage.free_count + dead_count(old volume.log.usage.segments)
  }

  claim volume.log.room(:cold) > (old volume.log).room(:cold) - flush_overhead
  claim never fails Error.no_space
  claim if succeeds { (old volume.log).was_sent() }
  claim before write_copy(_, _, _, _) { Log.flush returned _ }

  // Each copy is in its own place, and reads back as the volume now is. The log goes on from it.
  claim if succeeds { was_saved(volume, 0) and was_saved(volume, 1) }
  claim before Usage.free_dead(_) {
    write_copy(copy_number: 0) returned _ and write_copy(copy_number: 1) returned _
  }

  volume.log.flush()

  // A flush brings no dead segment back to life.
  proof more_are_dead(old volume.log.usage.segments, volume.log.usage.segments, 0)
  volume.serial += 1
  bytes = encode(volume, Random.bytes(salt_size).load_le64(0))
  write_both(volume.log.layout, volume.log.session, bytes)
  volume.log.follow(bytes.load_le64(0))
  spec saved = volume.log.usage.segments
  volume.log.usage.free_dead()
  proof same_records(saved, volume.log.usage.segments)
  volume.stats.checkpoints += 1
  volume.last_checkpoint = bytes
  volume.has_damaged_log = false
}

// Says on the drive that all of the log so far was flushed, so that no break in it can pass for a
// torn tail. Another chunk would say so too, but on a full disk that takes cleaning first.
pub fn add_postscript(edit volume: Volume) {
  proved require volume.log.chain.is_flushed

  saved = volume.last_checkpoint
  var bytes = copy saved[..Int(saved.load_le64(8))]
  count = u64(volume.log.chain.count)
  bytes.put_le64(count)
  bytes.put_le64(xxh.xxh64(count.le_bytes(), seed: volume.log.chain.key))
  bytes.grow_to(bytes.size.round_up(sector_size), 0)
  write_both(volume.log.layout, volume.log.session, bytes)
  volume.has_damaged_log = false
}

// Returns none if these bytes don't begin with a postscript to that checkpoint.
fn read_postscript(bytes: [u8], checksum: u64) -> Size? {
  hash = try bytes.le64(8)
  if hash == xxh.xxh64(bytes[..8], seed: checksum) { Size.of(bytes.load_le64(0)) } else { none }
}

// The copy that a mount would load may be the only good one, so it's replaced last. Either may have
// decayed since it was written, so only the drive can say which that is.
fn write_both(layout: Layout, session: Session, bytes: [u8]) {
  claim before write_copy(_, _, number, _) {
    last newest returned found
      and (found?.copy_number != number or write_copy(copy_number: 1 - number) returned _)
  }

  relied_on = newest(layout, session)?.copy_number else 0
  write_copy(layout, session, 1 - relied_on, bytes)
  write_copy(layout, session, relied_on, bytes)
}

fn write_copy(layout: Layout, session: Session, copy_number: CopyNumber, bytes: [u8]) {
  require bytes.size <= layout.checkpoint_sectors * sector_size
  claim if succeeds {
    any Drive.write(sector, sent) returned _ {
      sector == layout.checkpoint_sector(copy_number) and sent == bytes
    }
  }

  claim if succeeds {
    Drive.write returned _ and after Drive.write(_, _) returned _ { Drive.flush returned _ }
  }

  Drive.write(layout.checkpoint_sector(copy_number), bytes)
  session.flush()
}

// Says that a checkpoint has the volume as it is. It leaves out just the segments that are free, or
// are closed with nothing live in them.
spec fn Checkpoint.describes(self, volume: Volume) -> Bool {
  @serial == volume.serial
    and @clock == volume.clock
    and @hot == volume.log.segment_of(:hot)
    and @cold == volume.log.segment_of(:cold)
    and are_records_of(@segments, volume.log.usage.segments)
}

spec fn are_records_of(records: [SavedSegment?], segments: [Segment]) -> Bool {
  records.size == segments.size
    and every number, record in records { is_record_of(record, segments[number]) }
}

spec fn is_record_of(record: SavedSegment?, segment: Segment) -> Bool {
  if record is some(saved) {
    is_needed(segment)
      and saved.end == segment.end
      and saved.written_at == segment.written_at
      and saved.slot_count == segment.slot_count
      and saved.live_slots == segment.live_slots
  } else {
    not is_needed(segment)
  }
}

spec fn is_needed(segment: Segment) -> Bool {
  segment.state == :open or (segment.state == :closed and segment.live_bytes > 0)
}

// A checkpoint reads back as it was saved, whatever follows it in its sectors.
pub proof fn reads_back(volume: Volume, bytes: [u8], sectors: [u8], copy_number: CopyNumber) {
  require is_checkpoint_of(bytes, volume), bytes.is_prefix_of(sectors)
  claim decode(sectors, volume.log.usage.segments.size, copy_number) is some(found)
    and found.describes(volume)
}

spec fn fits_a_record(segment: Segment) -> Bool {
  not is_needed(segment)
    or (segment.end < 1 << 32 and segment.live_slots.size == (segment.slot_count + 7) / 8)
}

spec fn record_bytes(segment: Segment) -> List<u8> {
  if not is_needed(segment) { return [0] }
  [1]
    + le32_bytes(u32.wrap(segment.end))
    + le64_bytes(u64.wrap(segment.written_at))
    + le32_bytes(u32.wrap(segment.slot_count))
    + segment.live_slots
}

spec fn le32_bytes(n: u32) -> List<u8> {
  [u8.wrap(n), u8.wrap(n >> 8), u8.wrap(n >> 16), u8.wrap(n >> 24)]
}

spec fn le64_bytes(n: u64) -> List<u8> { le32_bytes(u32.wrap(n)) + le32_bytes(u32.wrap(n >> 32)) }

// Says that these bytes begin with a whole checkpoint of these segments.
spec fn has_records(bytes: [u8], segments: [Segment]) -> Bool {
  records_end = checkpoint_header_size + segments.flat_map(record_bytes).size
  records_end <= bytes.size
    and Size.of(bytes.load_le64(8)) is some(size)
    and records_end <= size <= bytes.size
    and bytes.load_le64(0) == xxh.xxh64(bytes[8..size])
    and bytes.load_le64(16) <= 1 << 56
    and bytes.load_le64(24) <= 1 << 56
    and bytes[checkpoint_header_size..records_end] == segments.flat_map(record_bytes)
    and every segment in segments { fits_a_record(segment) }
}

spec fn is_checkpoint_of(bytes: [u8], volume: Volume) -> Bool {
  has_records(bytes, volume.log.usage.segments)
    and bytes.load_le64(16) == volume.serial
    and bytes.load_le64(24) == volume.clock
    and bytes.load_le32(32) == volume.log.segment_of(:hot)
    and bytes.load_le32(36) == volume.log.segment_of(:cold)
}

proof fn same_records(before: [Segment], after: [Segment]) {
  require before.size == after.size
  require every number in 0..before.size {
    record_bytes(before[number]) == record_bytes(after[number])
  }

  claim before.flat_map(record_bytes) == after.flat_map(record_bytes)

  if before.size > 0 {
    same_records(before[..before.size - 1], after[..after.size - 1])
  }
}

fn encode(volume: Volume, salt: u64) -> List<u8> {
  claim is_checkpoint_of(result, volume)

  var bytes = List.filled(checkpoint_header_size, u8(0))
  segments = volume.log.usage.segments
  for done, segment in segments {
    invariant bytes.size >= checkpoint_header_size
      and bytes[checkpoint_header_size..] == segments[..done].flat_map(record_bytes)
    invariant every earlier in segments[..done] { fits_a_record(earlier) }

    put_segment(edit bytes, segment)
  }

  bytes.put_le64(salt)
  bytes.put_le32(u32(volume.log.layout.segment_size))
  bytes.store_le64(8, u64(bytes.size))
  bytes.store_le64(16, u64(volume.serial))
  bytes.store_le64(24, u64(volume.clock))
  bytes.store_le32(32, u32(volume.log.segment_of(:hot)))
  bytes.store_le32(36, u32(volume.log.segment_of(:cold)))
  bytes.store_le64(0, xxh.xxh64(bytes[8..]))
  bytes.grow_to(bytes.size.round_up(sector_size), 0)
  bytes
}

fn put_segment(edit bytes: List<u8>, segment: Segment) {
  claim bytes == old bytes + record_bytes(segment)
  claim if is_needed(segment) { segment.end < 1 << 32 }

  if segment.state == :free or segment.is_dead() { return bytes.push(0) }
  bytes.push(1)
  bytes.put_le32(u32(segment.end))
  bytes.put_le64(u64(segment.written_at))
  bytes.put_le32(u32(segment.slot_count))
  bytes.extend(segment.live_slots)
}

pub fn load(layout: Layout, session: Session) -> Checkpoint {
  newest(layout, session) else fail Error.damaged("neither checkpoint is whole")
}

// Returns the newest checkpoint that's whole.
fn newest(layout: Layout, session: Session) -> Checkpoint? {
  claim never fails Error.no_space

  whole = [0, 1].filter_map(copy_number => load_copy(layout, session, copy_number))
  whole.max_by(found => (found.serial, found.flushed_count))
}

pub fn load_copy(layout: Layout, session: Session, copy_number: CopyNumber) -> Checkpoint? {
  decode(read_copy(layout, session, copy_number), layout.segment_count, copy_number)
}

// Reads just the sectors that a copy says it has. Most have room for far more.
fn read_copy(layout: Layout, session: Session, copy_number: CopyNumber) -> List<u8> {
  first = layout.checkpoint_sector(copy_number)
  var bytes = List.filled(sector_size, u8(0))
  session.read(first, edit bytes)
  size = Size.of(bytes.load_le64(8)) else return bytes
  count = min((size + postscript_size).ceil_div(sector_size), layout.checkpoint_sectors)
  if count > 1 {
    bytes.grow_to(count * sector_size, 0)
    session.read(first + 1, edit bytes[sector_size..])
  }

  bytes
}

// Returns none if the checkpoint is torn.
fn decode(bytes: [u8], segment_count: Size, copy_number: CopyNumber) -> Checkpoint? fails Error {
  require bytes.size >= checkpoint_header_size
  claim never panics
  claim never fails Error.no_space
  claim every segments: List<Segment> {
    if segments.size == segment_count and has_records(bytes, segments) {
      succeeds and result is some(found) and are_records_of(found.segments, segments)
    }
  }

  claim if succeeds and result is some(found) {
    found.checksum == bytes.load_le64(0)
      and found.serial == bytes.load_le64(16)
      and found.clock == bytes.load_le64(24)
      and found.hot == bytes.load_le32(32)
      and found.cold == bytes.load_le32(36)
  }

  checksum = bytes.load_le64(0)
  size = try Size.of(bytes.load_le64(8))
  if not checkpoint_header_size <= size <= bytes.size { return none }
  if xxh.xxh64(bytes[8..size]) != checksum { return none }

  var input = cursor.new(bytes[checkpoint_header_size..size])
  segments = read_segments(edit input, segment_count) catch cursor.Error(_) {
    fail Error.damaged("a checkpoint is cut short")
  }

  Checkpoint {
    copy_number,
    checksum,
    serial: count_of(bytes.load_le64(16)),
    clock: count_of(bytes.load_le64(24)),
    hot: bytes.load_le32(32),
    cold: bytes.load_le32(36),
    segments,
    trailer: input.rest,
    flushed_count: read_postscript(bytes[size..], checksum) else 0,
  }
}

fn count_of(saved: u64) -> Size fails Error {
  Size.of(saved) else fail :damaged("a checkpoint's count is out of range")
}

// Says that these begin with the records of that many segments.
spec fn spells(bytes: [u8], count: Int, segments: [Segment]) -> Bool {
  segments.size == count
    and bytes.starts_with(segments.flat_map(record_bytes))
    and every segment in segments { fits_a_record(segment) }
}

fn read_segments(edit input: Cursor, count: Size) -> List<SavedSegment?> {
  claim every segments: List<Segment> {
    if spells(old input.rest, count, segments) { succeeds and are_records_of(result, segments) }
  }

  var records = List<SavedSegment?>()
  for done in 0..count {
    invariant every segments: List<Segment> {
      if spells(old input.rest, count, segments) {
        are_records_of(records, segments[..done])
          and input.rest.starts_with(segments[done..].flat_map(record_bytes))
      }
    }

    records.push(read_segment(edit input))
  }

  records
}

fn read_segment(edit input: Cursor) -> SavedSegment? {
  claim every segment: Segment {
    if fits_a_record(segment) and (old input.rest).starts_with(record_bytes(segment)) {
      succeeds
        and is_record_of(result, segment)
        and old input.rest == record_bytes(segment) + input.rest
    }
  }

  if input.u8() == 0 { return none }
  end = input.le32()
  written_at = count_of(input.le64())
  slot_count = Int(input.le32())
  SavedSegment { end, written_at, slot_count, live_slots: input.bytes(slot_count.ceil_div(8)) }
}
