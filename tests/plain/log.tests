// Gathers entries into chunks, writes those to segments, and reads them back.

import siphash { siphash13 }
import u128 { U128 }
import /drive { Drive, sector_size }
import ./chunk { Block, Builder, Entry, Header, Inode }
import /core/error { Error }
import /core/layout { Layout }
import ./usage { Place, Usage }

// New changes go to the hot stream, whose chunks are linked so that a recovery can follow them. The
// cleaner's copies go to the cold one, and don't count until a checkpoint says so.
pub type Stream = hot | cold

// Where a block's contents are. The offset counts from the start of its segment.
pub data Extent { place: Place, offset: u32, checksum: u32 }

pub fn Extent.size(self) -> Size { Int(@place.weight) - chunk.block_entry_size }

fn Extent.end(self) -> Size { Int(@offset) + @size() }

// The open segment of a stream, and the chunk that will be written next at its end.
type Head { segment: Size, chunk: Builder }

pub type Log {
  pub readonly layout: Layout,
  pub usage: Usage,
  pub key: u64 = 0,           // The checksum of the last checkpoint.
  pub chunk_count: Size = 0,  // The hot chunks since then.
  is_flushed: Bool = true,
  heads: [Head; 2],
}

// Returns the link of a hot chunk that starts at this sector, and has `count` before it.
pub fn Log.link(self, sector: Size, count: Size, follows_a_flush: Bool) -> u64 {
  mask = siphash13(U128 { low: @key }.le_bytes(), u64(sector), [])
  mask ^ u64(if follows_a_flush { 2 * count + 1 } else { 2 * count })
}

// Carries on at the ends of two open segments.
pub fn Log.resume(layout: Layout, take usage: Usage, hot: Size, cold: Size) -> Log {
  heads = [
    Head { segment: hot, chunk: Builder.new() },
    Head { segment: cold, chunk: Builder.new() },
  ]
  Log { layout, usage, heads }
}

pub fn Log.new(layout: Layout) -> Log {
  var usage = Usage.new(layout.segment_count)
  cold = layout.segment_count - 1
  usage.open(0)
  usage.open(cold)
  Log.resume(layout, usage, 0, cold)
}

pub fn Log.segment_of(self, stream: Stream) -> Size { @heads[Int(stream)].segment }

// Says whether entries of this weight fit in the stream's open segment.
pub fn Log.has_room(self, stream: Stream, weight: Size) -> Bool {
  head = @heads[Int(stream)]
  @usage.segments[head.segment].end + head.chunk.size() + weight <= @layout.segment_size
}

pub fn Log.add_block(
  edit self,
  stream: Stream,
  block: Block,
  contents: [u8],
  written_at: Size,
) -> Extent {
  require contents.size == block.size, 0 < contents.size <= @layout.block_size()

  offset = @append(stream, :block(block), contents)
  place = @usage.add_slot(@segment_of(stream), Entry.block(block).weight(), written_at)
  Extent { place, offset: u32(offset), checksum: block.checksum }
}

pub fn Log.add_inode(edit self, stream: Stream, inode: Inode, written_at: Size) -> Place {
  _ = @append(stream, :inode(inode), [])
  @usage.add_slot(@segment_of(stream), Entry.inode(inode).weight(), written_at)
}

// A removal has no slot. Only rolling forward reads it, so it's never live.
pub fn Log.add_removal(edit self, number: u32) { _ = @append(:hot, :removal(number), []) }

// Returns the offset in the stream's segment at which the contents will be.
fn Log.append(edit self, stream: Stream, entry: Entry, contents: [u8]) -> Size {
  if not @has_room(stream, entry.weight()) { @move_on(stream) }
  edit head = @heads[Int(stream)]
  offset = @usage.segments[head.segment].end + head.chunk.bytes.size
  head.chunk.add(entry, contents)
  offset
}

pub fn Log.move_on(edit self, stream: Stream) {
  @write_chunk(stream)
  next = @usage.next_free(@segment_of(stream)) else panic("room is made before it's used")
  @move_to(stream, next)
}

// Closes the stream's segment, and opens a free one in its place.
pub fn Log.move_to(edit self, stream: Stream, segment: Size) {
  require @heads[Int(stream)].chunk.is_empty()

  @usage.close(@segment_of(stream))
  @usage.open(segment)
  @heads[Int(stream)].segment = segment
}

// A chunk starts on a sector of its own, so a torn write can't harm an earlier one.
fn Log.write_chunk(edit self, stream: Stream) {
  sector = @layout.sector_of(@segment_of(stream), @usage.segments[@segment_of(stream)].end)
  link = @link(sector, @chunk_count, @is_flushed)
  edit head = @heads[Int(stream)]
  if head.chunk.is_empty() { return }
  if stream == :hot {
    _ = head.chunk.seal(link)
    @chunk_count += 1
    @is_flushed = false
  } else {
    _ = head.chunk.seal(0)
  }

  Drive.write(sector, head.chunk.bytes)
  @usage.advance(head.segment, head.chunk.bytes.size)
  head.chunk.clear()
}

// Makes all that has been added survive a power cut.
pub fn Log.flush(edit self) {
  @write_chunk(:cold)
  @write_chunk(:hot)
  Drive.flush()
  @is_flushed = true
}

// Returns the contents of some blocks, joined. Neighbors on the disk are fetched in one read.
pub fn Log.read(self, extents: [Extent]) -> List<u8> {
  var out = List<u8>(), first = 0
  for i, extent in extents {
    if extents.get(i + 1) is some(next) and is_followed_by(extent, next) { continue }
    start = out.size
    @read_range(extent.place.segment, extents[first].offset, extent.end(), edit out)
    check_blocks(extents[first..i + 1], out[start..])
    first = i + 1
  }

  out
}

fn is_followed_by(extent: Extent, next: Extent) -> Bool {
  next.place.segment == extent.place.segment and Int(next.offset) == extent.end()
}

fn check_blocks(extents: [Extent], contents: [u8]) fails Error {
  var at = 0
  for extent in extents {
    if chunk.block_checksum(contents[at..at + extent.size()]) != extent.checksum {
      fail :damaged("a block doesn't match its checksum")
    }

    at += extent.size()
  }
}

// Appends bytes that are all in one chunk, which may not have been written yet.
fn Log.read_range(self, segment: Size, start: Size, end: Size, edit out: List<u8>) {
  written = @usage.segments[segment].end
  if start >= written {
    head = @heads.first_where(head => head.segment == segment) else panic("the segment is open")
    out.extend(head.chunk.bytes[start - written..end - written])
    return
  }

  skipped = start % sector_size
  var sectors = List.filled((skipped + end - start).round_up(sector_size), u8(0))
  Drive.read(@layout.sector_of(segment, start), edit sectors)
  out.extend(sectors[skipped..skipped + end - start])
}

// Returns the first `end` bytes of a segment. One long read costs less than a seek to each summary.
pub fn read_segment(layout: Layout, segment: Size, end: Size) -> List<u8> {
  var bytes = List.filled(end, u8(0))
  if end > 0 { Drive.read(layout.sector_of(segment, 0), edit bytes) }
  bytes
}

// Returns the entries that have slots, in the order of those, each with its offset in the segment.
pub fn slots_in(segment: [u8]) -> List<(Entry, Size)> fails Error {
  require segment.size % sector_size == 0

  var slots = List<(Entry, Size)>(), at = 0
  while at < segment.size {
    bytes = segment[at..]
    header = Header.read(bytes)
    summary = header.summary_in(bytes) else fail :damaged("a summary doesn't match its checksum")
    for (entry, offset) in chunk.read_entries(summary) {
      if entry is not :removal(_) { slots.push((entry, at + offset)) }
    }

    at += header.chunk_size()
  }

  slots
}
