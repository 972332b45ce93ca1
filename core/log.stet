// Gathers entries into chunks, writes those to segments, and reads blocks back.

import ../drive { Drive, sector_size }
import ./chain { Chain }
import ./chunk { Block, Builder, Entry, Inode }
import ./error { Error }
import ./layout { Layout }
import ./reading { append_from_drive, check_block }
import ./session { Session }
import ./usage { Place, Usage }

// New changes go to the hot stream, whose chunks are linked so that a recovery can follow them. The
// cleaner's copies go to the cold one, and don't count until a checkpoint says so.
pub type Stream = hot | cold

// A flush takes less than this from a segment, for its padding and the next chunk's frame.
pub const flush_overhead = chunk.frame_size + sector_size

// Where a block's contents are. The offset counts from the start of its segment.
pub data Extent { place: Place, offset: u32, checksum: u32 }

pub inline fn Extent.size(self) -> Size { Int(@place.weight) - chunk.block_entry_size }

inline fn Extent.end(self) -> Size { Int(@offset) + @size() }

pub spec fn total_weight(extents: [Extent]) -> Int { extents.sum(extent => extent.place.weight) }

// The open segment of a stream, and the chunk that will be written next at its end. The segment's
// bytes up to `first_kept` were written before mounting, and are only on the drive.
type Head { segment: Size, chunk: Builder, first_kept: Size }

fn Head.resume(layout: Layout, usage: Usage, segment: Size) -> Head {
  end = usage.segments[segment].end
  Head { segment, chunk: Builder.new(layout.segment_size, end), first_kept: end }
}

// The hot segment before the open one, which is kept until it's opened again.
type Previous { segment: Size?, bytes: List<u8>, first_kept: Size = 0 }

pub type Log {
  pub readonly session: Session,
  pub readonly layout: Layout,
  pub readonly capacity: Int,  // These two are the layout's, which every change asks for.
  pub readonly block_size: u16,
  pub usage: Usage,
  pub readonly chain: Chain = Chain { key: 0 },  // The hot chunks since the last checkpoint.
  heads: [Head; 2],
  previous: Previous,
}
  claim @capacity == @layout.capacity()
  claim @heads[0].chunk.bytes.size == @layout.segment_size
  claim @heads[1].chunk.bytes.size == @layout.segment_size
  claim @previous.bytes.size == @layout.segment_size
  claim @heads[0].first_kept <= @heads[0].chunk.start

  // A change that's been gathered is never dropped. It either waits, or has gone to the drive.
  claim every pub method {
    before = (old @heads)[0]
    if succeeds {
      (@heads[0].has_kept(before) and @chain == old @chain) or before.was_sent(@layout, old @chain)
    }
  }

  // Only after a flush or a checkpoint does a link say that the chunks before it are safe.
  claim every pub method except [flush, follow] { not @chain.is_flushed or @chain == old @chain }

  // What's kept of the last hot segment is dropped when either stream opens that again.
  claim @heads[0].segment != @heads[1].segment
  claim @previous.segment != @heads[0].segment and @previous.segment != @heads[1].segment

  // A byte in memory never changes, unless its segment has just been opened again.
  claim every pub method {
    every segment: u32 {
      every at: u32 {
        is_reopened = segment == @heads[0].segment and segment != (old @heads)[0].segment
        was = kept_byte((old @heads)[0], old @previous, segment, at)
        now = kept_byte(@heads[0], @previous, segment, at)
        was is none or now is none or now == was or is_reopened
      }
    }
  }

// Returns a byte of a segment, if it's in memory.
spec fn kept_byte(hot: Head, previous: Previous, segment: Int, at: Int) -> u8? {
  if segment == hot.segment {
    is_kept = hot.first_kept <= at < hot.chunk.end and not hot.chunk.is_in_header(at)
    if is_kept { hot.chunk.bytes.get(at) } else { none }
  } else if previous.segment is some(number) and number == segment and at >= previous.first_kept {
    previous.bytes.get(at)
  } else {
    none
  }
}

// Says that memory has these contents where the block is.
pub spec fn Log.keeps(self, extent: Extent, contents: [u8]) -> Bool {
  contents.size == extent.size() and contents.size > 0 and every i, byte in contents {
    kept_byte(@heads[0], @previous, extent.place.segment, extent.offset + i) == byte
  }
}

spec fn Head.has_kept(self, before: Head) -> Bool {
  @segment == before.segment and @chunk.has_kept(before.chunk)
}

// Says that what this had gathered, if anything, has since been written: whole, at the end of its
// segment, and linked to what came before.
spec fn Head.was_sent(self, layout: Layout, so_far: Chain) -> Bool {
  @chunk.is_empty()
    or any Drive.write(sector, bytes) returned _ {
      sector == layout.sector_of(@segment, @chunk.start)
        and @chunk.is_sealed_in(bytes, so_far.link_at(sector))
    }
}

pub spec fn Log.was_sent(self) -> Bool { @heads[Int(Stream.hot)].was_sent(@layout, @chain) }

pub spec fn Log.ends_with(self, stream: Stream, entry: Entry) -> Bool {
  @heads[Int(stream)].chunk.ends_with(entry)
}

pub spec fn Log.is_empty(self, stream: Stream) -> Bool { @heads[Int(stream)].chunk.is_empty() }

// Says that the disk's segments are all accounted for, and that the open ones are the two streams'.
// Each will be written next where it now ends.
pub fn Log.has_two_heads(self) -> Bool {
  (hot, cold) = (@segment_of(:hot), @segment_of(:cold))
  @usage.segments.size == @layout.segment_count
    and hot != cold
    and max(hot, cold) < @usage.segments.size
    and @usage.segments[hot].end == @heads[Int(Stream.hot)].chunk.start
    and @usage.segments[cold].end == @heads[Int(Stream.cold)].chunk.start
    and every number, segment in @usage.segments {
      (segment.state == :open) == (number == hot or number == cold)
    }
}

// Carries on at the ends of two open segments.
pub fn Log.resume(
  layout: Layout,
  session: Session,
  take usage: Usage,
  hot: Size,
  cold: Size,
) -> Log {
  require hot != cold
  claim identical(result.usage, old usage)
  claim every segment: u32 {
    every at: u32 {
      kept_byte(result.heads[0], result.previous, segment, at) is none
    }
  }

  heads = [Head.resume(layout, usage, hot), Head.resume(layout, usage, cold)]
  previous = Previous { segment: none, bytes: List.filled(layout.segment_size, u8(0)) }
  Log {
    session,
    layout,
    capacity: layout.capacity(),
    block_size: u16(layout.block_size()),
    usage,
    heads,
    previous,
  }
}

pub fn Log.new(layout: Layout, session: Session) -> Log {
  claim result.layout == layout and result.has_two_heads()
  claim result.usage.live_bytes == 0 and result.usage.free_count == layout.segment_count - 2

  var usage = Usage.new(layout.segment_count)
  cold = layout.segment_count - 1
  usage.open(0)
  usage.open(cold)
  Log.resume(layout, session, usage, 0, cold)
}

pub inline fn Log.segment_of(self, stream: Stream) -> Size { @heads[Int(stream)].segment }

// Says whether entries of this weight fit in the stream's open segment.
pub inline fn Log.has_room(self, stream: Stream, weight: Size) -> Bool {
  @heads[Int(stream)].chunk.has_room(weight)
}

// Says that it has kept its two heads, and that what it added isn't live yet.
pub spec fn Log.has_logged(self, before: Log) -> Bool {
  @layout == before.layout
    and @usage.live_bytes == before.usage.live_bytes
    and @usage.has_drained(before.usage, 0)
    and identical(@usage.owners, before.usage.owners)
    and if before.has_two_heads() { @has_two_heads() }
}

pub spec fn Log.room(self, stream: Stream) -> Int { @heads[Int(stream)].chunk.room() }

// The bytes that the cleaner has to copy into.
pub spec fn Log.free_bytes(self) -> Int { @usage.free_count * @layout.segment_size + @room(:cold) }

// Says that an entry of this weight has somewhere to go.
spec fn Log.can_take(self, stream: Stream, weight: Int) -> Bool {
  weight <= @room(stream) or @usage.free_count > 0
}

// Says that an entry went in the open segment if it fit there, and otherwise began a free one.
pub spec fn Log.has_taken(self, before: Log, stream: Stream, weight: Int) -> Bool {
  if weight <= before.room(stream) {
    @usage.free_count == before.usage.free_count and @room(stream) == before.room(stream) - weight
  } else {
    @usage.free_count == before.usage.free_count - 1
      and @room(stream) == @layout.segment_size - chunk.frame_size - weight
  }
}

pub fn Log.add_block(
  edit self,
  stream: Stream,
  block: Block,
  contents: [u8],
  written_at: Size,
) -> Extent {
  require contents.size == block.size, 0 < contents.size <= @layout.block_size()
  proved require @can_take(stream, Entry.block(block).weight())
  claim if succeeds { @has_taken(old self, stream, result.place.weight) }
  claim if succeeds {
    @has_logged(old self) and result.place.weight == chunk.block_entry_size + contents.size
  }

  claim if succeeds { @usage.is_open(result.place.segment) }
  claim if succeeds and stream == :hot { @keeps(result, contents) }

  weight = Entry.block(block).weight()
  if not @has_room(stream, weight) { @move_on(stream) }
  edit head = @heads[Int(stream)]
  offset = u32(head.chunk.end)
  head.chunk.add_contents(contents)
  head.chunk.add_block(block)
  Extent {
    place: @usage.add_slot(head.segment, weight, written_at),
    offset,
    checksum: block.checksum,
  }
}

pub fn Log.add_inode(edit self, stream: Stream, inode: Inode, written_at: Size) -> Place {
  require inode.name.size <= chunk.max_name_size
  proved require @can_take(stream, Entry.inode(inode).weight())
  claim if succeeds { @has_taken(old self, stream, result.weight) }
  claim if succeeds {
    @has_logged(old self) and result.weight == Entry.inode(inode).weight()
  }

  claim if succeeds {
    @usage.is_open(result.segment) and @ends_with(stream, :inode(inode))
  }

  weight = Entry.inode(inode).weight()
  if not @has_room(stream, weight) { @move_on(stream) }
  @heads[Int(stream)].chunk.add_inode(inode)
  @usage.add_slot(@segment_of(stream), weight, written_at)
}

// A removal has no slot. Only rolling forward reads it, so it's never live.
pub inline fn Log.add_removal(edit self, number: u32) {
  proved require @can_take(:hot, chunk.removal_entry_size)
  claim if succeeds { @has_taken(old self, :hot, chunk.removal_entry_size) }
  claim if succeeds { @ends_with(:hot, :removal(number)) }
  claim if succeeds { @has_logged(old self) }

  if not @has_room(:hot, chunk.removal_entry_size) { @move_on(:hot) }
  @heads[Int(Stream.hot)].chunk.add_removal(number)
}

// Adds to the contents of a block that `add_small_change` will finish. There has to be room.
pub inline fn Log.add_contents(edit self, contents: [u8]) {
  @heads[Int(Stream.hot)].chunk.add_contents(contents)
}

// Does the same with the contents of a block that's in the log. One in the last two hot segments
// is still in memory, so adding to a young file takes no seek.
pub inline fn Log.repeat_contents(edit self, extent: Extent) {
  claim identical(self, Log { ..old self, heads: @heads })
    and @segment_of(:hot) == (old self).segment_of(:hot)
    and identical(@heads[1], old @heads[1])
  claim if fails { identical(self, old self) }
  claim if succeeds { @room(:hot) >= (old self).room(:hot) - extent.size() }
  claim every contents: List<u8> {
    if (old self).keeps(extent, contents) {
      succeeds and @heads[0].chunk.has_added((old @heads)[0].chunk, contents)
    }
  }

  edit head = @heads[Int(Stream.hot)]
  if extent.place.segment == head.segment and extent.offset >= head.first_kept {
    head.chunk.repeat_contents(extent.offset, extent.size())
  } else if @previous.segment == Int(extent.place.segment)
      and extent.offset >= @previous.first_kept {
    head.chunk.copy_contents(@previous.bytes[extent.offset..], extent.size())
  } else {
    @add_contents(@read_block(extent))
  }
}

// Logs a change to one block, whose contents were just added. There has to be room, so it can't be
// cut off partway, and the block and the inode are live at once.
pub inline fn Log.add_small_change(
  edit self,
  block: Block,
  inode: Inode,
  written_at: Size,
) -> (Extent, Place) {
  spec before = (old @heads)[0].chunk
  proved require @room(:hot) >= chunk.block_entry_size + Entry.inode(inode).weight()
  claim @layout == old @layout and if (old self).has_two_heads() { @has_two_heads() }
  claim @usage.has_only_marked(
    old @usage,
    Entry.block(block).weight() + Entry.inode(inode).weight(),
  )
  claim @ends_with(:hot, :inode(inode))
  claim result.1.weight == Entry.inode(inode).weight() and result.0.place != result.1
  claim not (old @usage.owners).has(result.0.place) and not (old @usage.owners).has(result.1)
  claim identical(
    @usage.owners,
    (old @usage.owners)
      .with_entry(result.0.place, :block(block.inode, block.index))
      .with_entry(result.1, :inode(inode.number)),
  )
  claim if 0 < block.size <= before.end - before.start - chunk.header_size
      and before.end <= before.bytes.size {
    @keeps(result.0, before.bytes[before.end - block.size..before.end])
  }

  edit head = @heads[Int(Stream.hot)]
  offset = u32(head.chunk.end - block.size)
  head.chunk.add_block_and_inode(block, inode)
  (place, inode_place) = @usage.add_live_pair(
    head.segment,
    Entry.block(block).weight(),
    Entry.inode(inode).weight(),
    written_at,
    proof_only((:block(block.inode, block.index), :inode(inode.number))),
  )
  (Extent { place, offset, checksum: block.checksum }, inode_place)
}

// Leaves the rest of the hot segment unused, so that the next chunk can fill a whole one.
pub fn Log.start_afresh(edit self) {
  proved require @usage.free_count > 0

  @move_on(:hot)
}

// Writes what the stream has gathered, and goes on in a free segment.
fn Log.move_on(edit self, stream: Stream) {
  proved require @usage.free_count > 0
  claim if stream == :hot {
    fails or (old self).was_sent()
  } else {
    identical(@heads[0], old @heads[0]) and @chain == old @chain
  }

  claim if succeeds { @usage.free_count == old @usage.free_count - 1 }
  claim if succeeds { @room(stream) == @layout.segment_size - chunk.frame_size }
  claim if succeeds { @has_logged(old self) }

  @write_chunk(stream)
  next = @usage.next_free(@segment_of(stream)) else panic("room is made before it's used")
  @move_to(stream, next)
}

// Closes the stream's segment, and opens a free one in its place.
pub fn Log.move_to(edit self, stream: Stream, segment: Size) {
  require @heads[Int(stream)].chunk.is_empty()
  require segment != @segment_of(:hot), segment != @segment_of(:cold)
  claim @has_logged(old self)

  @usage.close(@segment_of(stream))
  @usage.open(segment)
  if @previous.segment == segment { @previous.segment = none }

  edit head = @heads[Int(stream)]
  if stream == :hot {
    head.chunk.swap_bytes(edit @previous.bytes)
    @previous.segment = head.segment
    @previous.first_kept = head.first_kept
  }

  head.segment = segment
  head.first_kept = 0
  head.chunk.start_at(0)
}

// Has the next hot chunk follow a checkpoint, which has to cover every change so far.
pub fn Log.follow(edit self, checksum: u64) {
  require @heads[Int(Stream.hot)].chunk.is_empty()

  @chain = Chain { key: checksum }
}

// Moves past a hot chunk that rolling forward found on the drive.
pub fn Log.pass_chunk(edit self, size: Size) {
  require @heads[Int(Stream.hot)].chunk.is_empty()
  claim every at: u32 {
    kept_byte(@heads[0], @previous, @segment_of(:hot), at) is none
  }

  @advance(:hot, size)
  edit head = @heads[Int(Stream.hot)]
  head.first_kept = head.chunk.start
}

fn Log.advance(edit self, stream: Stream, size: Size) {
  edit head = @heads[Int(stream)]
  @usage.advance(head.segment, size)
  head.chunk.start_at(head.chunk.start + size)
  if stream == :hot {
    @chain = Chain { ..@chain, count: @chain.count + 1, is_flushed: false }
  }
}

// A chunk starts on a sector of its own, so a torn write can't harm an earlier one.
fn Log.write_chunk(edit self, stream: Stream) {
  // It writes inside an open segment, and after all that's there.
  claim before Drive.write(sector, bytes) {
    number = (old self).segment_of(stream)
    if (old self).has_two_heads() {
      segment = (old @usage.segments)[number]
      segment.state == :open
        and sector == (old @layout).sector_of(number, segment.end)
        and segment.end + bytes.size <= old @layout.segment_size
    }
  }

  claim if succeeds { @is_empty(stream) }
  claim if stream == :hot {
    identical(@heads[1], old @heads[1]) and if succeeds { (old self).was_sent() }
  } else {
    identical(@heads[0], old @heads[0]) and @chain == old @chain
  }

  claim @usage.free_count == old @usage.free_count
  claim @room(:cold) > (old self).room(:cold) - if stream == :cold { flush_overhead } else { 1 }
  claim @has_logged(old self)

  edit head = @heads[Int(stream)]
  if head.chunk.is_empty() { return }
  sector = @layout.sector_of(head.segment, head.chunk.start)
  head.chunk.seal(if stream == :hot { @chain.link_at(sector) } else { 0 })

  size = head.chunk.sealed().size
  Drive.write(sector, head.chunk.sealed())
  @advance(stream, size)
}

// Makes all that has been added survive a power cut.
pub fn Log.flush(edit self) {
  claim if succeeds { @chain.is_flushed } else { not @chain.is_flushed or @chain == old @chain }
  claim if succeeds {
    Drive.flush returned _ and after Drive.write(_, _) returned _ { Drive.flush returned _ }
  }

  claim if succeeds {
    after Drive.flush returned _ { Drive.is_in_session(old @session.number) returned true }
  }

  claim if succeeds {
    (old self).was_sent() and @is_empty(:hot) and @is_empty(:cold)
  }

  claim @usage.free_count == old @usage.free_count
  claim @room(:cold) > (old self).room(:cold) - flush_overhead
  claim @has_logged(old self)

  @write_chunk(:cold)
  @write_chunk(:hot)
  @session.flush()
  @chain.is_flushed = true
}

// Returns the contents of one block. Most reads are of a tiny one, so for speed this repeats what
// `append_from_drive` does, with the sectors on the stack and not on the heap.
pub simd fn Log.read_block(self, extent: Extent) -> List<u8> {
  claim if succeeds { result.size == extent.size() }

  skipped = Int(extent.offset) % sector_size
  end = skipped + extent.size()
  if end > 2 * sector_size or extent.offset >= @usage.segments[extent.place.segment].end {
    return @read([extent])
  }

  var sectors = [u8(0); 2 * sector_size]
  @session.read(
    @layout.sector_of(extent.place.segment, extent.offset),
    edit sectors[..end.round_up(sector_size)],
  )
  check_block(sectors[skipped..end], extent.checksum)
  sectors[skipped..end]
}

// Returns the contents of some blocks, joined. Neighbors on the disk are fetched in one read.
pub fn Log.read(self, extents: [Extent]) -> List<u8> {
  claim if succeeds and extents is [only] { result.size == only.size() }

  var out = List<u8>(), first = 0
  for i, extent in extents {
    invariant if extents is [only] {
      first == i and out.size == if i == 0 { 0 } else { only.size() }
    }

    if extents.get(i + 1) is some(next) and is_followed_by(extent, next) { continue }
    start = out.size
    @read_range(extent.place.segment, extents[first].offset, extent.end(), edit out)
    check_blocks(extents[first..i + 1], out[start..])
    first = i + 1
  }

  out
}

fn is_followed_by(extent: Extent, next: Extent) -> Bool {
  next.place.segment == extent.place.segment and Int(next.offset) == extent.end()
}

fn check_blocks(extents: [Extent], contents: [u8]) fails Error {
  var at = 0
  for extent in extents {
    check_block(contents[at..at + extent.size()], extent.checksum)
    at += extent.size()
  }
}

// Appends bytes that are all in one chunk, which may not have been written yet.
fn Log.read_range(self, segment: Size, start: Size, end: Size, edit out: List<u8>) {
  if start >= @usage.segments[segment].end {
    head = @heads.first_where(head => head.segment == segment) else panic("the segment is open")
    out.extend(head.chunk.bytes[start..end])
    return
  }

  at = @layout.sector_of(segment, 0) * sector_size + start
  append_from_drive(@session, at, end - start, edit out)
}
