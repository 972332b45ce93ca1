// Finds the chunks of the log that follows a checkpoint.

import ./chain { Chain }
import ./checkpoint { Checkpoint, Version }
import ./chunk { Header }
import ./layout { Layout }
import ./session { Session }

// A chunk of the log, whose header and summary are sound.
pub data Found {
  segment: Size,
  start: Size,
  size: Size,
  summary: List<u8>,
  before: Chain,  // The log as it was when this was written.
  is_whole: Bool,
}

pub type Trail {
  layout: Layout,
  session: Session,
  version: Version,
  key: u64,
  segment: Size,
  bytes: List<u8>,  // That segment's, from where the log enters it.
  offset: Size,
  ahead: List<Size>,  // The segments that the log would go on in, last first.
  checksum: u64,      // That of the last chunk that was found, or else of the checkpoint.
  count: Size = 0,    // How many chunks the log had, once it had that one.
}

// The log goes on where it ended, and then in each free segment in turn. Segments are only freed by
// a checkpoint, and the cleaner only takes them just before one, so those are what the writer
// chose.
pub fn Trail.new(layout: Layout, session: Session, saved: Checkpoint) -> Trail {
  hot = saved.segments[saved.hot] else panic("an open segment has a record")
  var ahead = List<Size>()
  for step in reverse 1..layout.segment_count {
    number = (saved.hot + step) % layout.segment_count
    if saved.segments[number] is none { ahead.push(number) }
  }

  var trail = Trail {
    layout,
    session,
    version: saved.version(),
    key: saved.checksum,
    segment: saved.hot,
    bytes: List.filled(layout.segment_size, u8(0)),
    offset: hot.end,
    ahead,
    checksum: saved.checksum,
  }

  if hot.end < layout.segment_size { trail.enter(saved.hot, hot.end) }
  trail
}

fn Trail.enter(edit self, segment: Size, offset: Size) {
  @segment = segment
  @offset = offset
  @session.read(@layout.sector_of(segment, offset), edit @bytes[offset..])
}

// Returns the log's next chunk, if every part of it is there.
pub fn Trail.next_whole(edit self) -> Found? {
  found = try @search()
  if found.is_whole { found } else { none }
}

fn Trail.search(edit self) -> Found? {
  if @offset < @bytes.size and @take_chunk() is some(found) { return found }
  @enter(try @ahead.pop(), 0)
  @take_chunk()
}

// Moves past the log's next chunk, if that starts here.
fn Trail.take_chunk(edit self) -> Found? {
  bytes = @bytes[@offset..]
  header = Header.read(bytes)
  before = try @chain_before(header)
  if before.count != @count { return none }

  found = Found {
    segment: @segment,
    start: @offset,
    size: header.chunk_size(),
    summary: try header.summary_in(bytes),
    before,
    is_whole: if @version == :unsalted {
      header.is_whole_unkeyed(bytes)
    } else {
      header.is_whole(bytes)
    },
  }

  @offset += found.size
  @checksum = header.checksum
  @count = before.count + 1
  found
}

fn Trail.chain_before(self, header: Header) -> Chain? {
  if @version == :numbered {
    return Chain.from_link(@key, @layout.sector_of(@segment, @offset), header.link)
  }

  if header.link == @checksum {
    Chain { key: @key, count: @count, is_flushed: false }
  } else {
    none
  }
}
