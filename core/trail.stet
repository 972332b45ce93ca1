// Finds the chunks of the log that follows a checkpoint, and tells damage from a torn tail.

import ../drive { sector_size }
import ./chain { Chain }
import ./checkpoint_format { Checkpoint, Version }
import ./chunk { Header }
import ./layout { Layout }
import ./session { Session }

// A damaged chunk may fill the segment after the last good one, so it takes this reach to see past
// any one bad sector.
pub const least_reach = 2

// A chunk of the log, whose header and summary are sound.
pub data Found {
  segment: Size,
  start: Size,
  size: Size,
  summary: List<u8>,
  before: Chain,  // The log as it was when this was written.
  is_whole: Bool,
  bytes: List<u8>,  // All of it, but only if it isn't whole.
}

pub type Trail {
  layout: Layout,
  session: Session,
  version: Version,
  key: u64,
  flushed_count: Size,  // How many chunks the checkpoint's postscript says were flushed.
  reach: Size,  // How many more segments are searched for a chunk, after the one that had the last.
  segment: Size,
  bytes: List<u8>,  // That segment's, from where the log enters it.
  offset: Size,
  ahead: List<Size>,       // The segments that the log would go on in, last first.
  checksum: u64,           // That of the last chunk that was found, or else of the checkpoint.
  count: Size = 0,         // How many chunks the log had, once it had that one.
  sound_count: Size = 0,   // How many `next_whole` has returned.
  refused: Found? = none,  // The one that it stopped at.
}

// The log goes on where it ended, and then in each free segment in turn. Segments are only freed by
// a checkpoint, and the cleaner only takes them just before one, so those are what the writer
// chose.
pub fn Trail.new(layout: Layout, session: Session, saved: Checkpoint, reach: Size) -> Trail {
  hot = saved.segments[saved.hot] else panic("an open segment has a record")
  var ahead = List<Size>()
  for step in reverse 1..layout.segment_count {
    number = (saved.hot + step) % layout.segment_count
    if saved.segments[number] is none { ahead.push(number) }
  }

  var trail = Trail {
    layout,
    session,
    version: saved.version,
    key: saved.checksum,
    flushed_count: saved.flushed_count,
    reach,
    segment: saved.hot,
    bytes: List.filled(layout.segment_size, u8(0)),
    offset: hot.end,
    ahead,
    checksum: saved.checksum,
  }

  if hot.end < layout.segment_size { trail.enter(saved.hot, hot.end) }
  trail
}

fn Trail.enter(edit self, segment: Size, offset: Size) {
  @segment = segment
  @offset = offset
  @session.read(@layout.sector_of(segment, offset), edit @bytes[offset..])
}

// Returns the log's next chunk, if every part of it is there. Stop at the first none.
pub fn Trail.next_whole(edit self) -> Found? {
  found = try @search()
  if not found.is_whole or found.before.count != @sound_count {
    @refused = found
    return none
  }

  @sound_count += 1
  found
}

// Carries on from where `next_whole` stopped. If that was at damage, this returns the chunks that
// can be found from there on, less any torn tail. It returns none if the log may just have ended.
pub fn Trail.past_damage(edit self) -> List<Found>? {
  var later = List<Found>()
  if @refused.take() is some(first) {
    later.push(first)
    while @search() is some(found) { later.push(found) }
  }

  later.truncate(try count_to_keep(later, @sound_count, @flushed_count))
  later
}

// A postscript shows a flush as a later chunk would, and does so even if no chunk can be found.
fn count_to_keep(later: [Found], sound_count: Size, flushed_count: Size) -> Size? {
  claim (result is not none)
    == (flushed_count > sound_count
      or later.any(found => found.before.is_flushed and found.before.count > sound_count))

  // No chunk that was flushed is taken for part of a torn tail.
  claim if flushed_count > sound_count {
    result is some(count) and every i, found in later {
      if found.before.count < flushed_count { i < count }
    }
  }

  by_links = count_before_tail(later, sound_count)
  if flushed_count <= sound_count { return by_links }
  last = later.find_last_where(found => found.before.count < flushed_count) else -1
  max(by_links else 0, last + 1)
}

// A break is damage if a later chunk says that it had been flushed. Only what follows the last such
// flush can be torn.
fn count_before_tail(later: [Found], sound_count: Size) -> Size? {
  claim (result is not none)
    == later.any(found => found.before.is_flushed and found.before.count > sound_count)

  // A chunk that isn't whole is kept just if a later one shows that it wasn't torn.
  claim if result is some(count) {
    every i, found in later {
      if not found.is_whole {
        (i < count) == any j in i + 1..later.size { later[j].shows_flush_of(sound_count) }
      }
    }
  }

  first = try later.find_last_where(found => found.shows_flush_of(sound_count))
  for i, found in later[first..] {
    if not found.is_whole or found.before.count != later[first].before.count + i {
      return first + i
    }
  }

  later.size
}

fn Found.shows_flush_of(self, number: Size) -> Bool {
  @before.is_flushed and @before.count > number
}

// Finds the nearest chunk of the log, by trying each sector in turn.
fn Trail.search(edit self) -> Found? {
  var skipped = 0
  for entered in 0..=@reach {
    if entered > 0 { @enter(try @ahead.pop(), 0) }
    while @offset < @bytes.size {
      // The very next chunk has only two places, and each that's missing took at least a sector.
      can_be_next = skipped == 0 or (entered == 1 and @offset == 0)
      if @take_chunk(if can_be_next { 0 } else { 1 }, skipped) is some(found) { return found }
      @offset += sector_size
      skipped += 1
    }
  }

  none
}

// Moves past a chunk that starts here, if the count of those missing before it is in range.
fn Trail.take_chunk(edit self, least_missing: Size, most_missing: Size) -> Found? {
  bytes = @bytes[@offset..]
  header = Header.read(bytes)
  before = try @chain_before(header)
  if not least_missing <= before.count - @count <= most_missing { return none }

  summary = try header.summary_in(bytes)
  size = header.chunk_size()
  is_whole = if @version == :unsalted {
    header.is_whole_unkeyed(bytes)
  } else {
    header.is_whole(bytes)
  }

  found = Found {
    segment: @segment,
    start: @offset,
    size,
    summary,
    before,
    is_whole,
    bytes: bytes[..if is_whole { 0 } else { size }],
  }

  @offset += found.size
  @checksum = header.checksum
  @count = before.count + 1
  found
}

fn Trail.chain_before(self, header: Header) -> Chain? {
  if @version == :numbered {
    return Chain.from_link(@key, @layout.sector_of(@segment, @offset), header.link)
  }

  if header.link == @checksum {
    Chain { key: @key, count: @count, is_flushed: false }
  } else {
    none
  }
}
