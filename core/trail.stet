// Finds the chunks of the log that follows a checkpoint, and tells damage from a torn tail.

import ../drive { sector_size }
import ./chain { Chain }
import ./checkpoint_format { Checkpoint, Version }
import ./chunk { Header }
import ./layout { Layout }
import ./session { Session }

// A damaged chunk may fill the segment after the last good one, so it takes this reach to see past
// any one bad sector.
pub const least_reach = 2

// A chunk of the log, whose header and summary are sound.
pub data Found {
  segment: Size,
  start: Size,
  size: Size,
  summary: List<u8>,
  before: Chain,      // The log as it was when this was written.
  follows_gap: Bool,  // Whether any chunks are missing just before it.
  is_whole: Bool,
  bytes: List<u8>,  // All of it, but only if it isn't whole.
}

pub type Step = whole(Found) | broken(Break)

// Where the log first lacks a whole chunk: how many came before that, and the nearest that was
// found in its place. A log that has simply ended has a break too.
pub type Break { sound_count: Size, nearest: Found? }

pub type Trail {
  layout: Layout,
  session: Session,
  version: Version,
  key: u64,
  postscript_count: Size,  // How many chunks the checkpoint's postscript says were flushed.
  reach: Size,  // How many more segments are searched for a chunk, after the one that had the last.
  segment: Size,
  bytes: List<u8>,  // That segment's, from where the log enters it.
  offset: Size,
  ahead: List<Size>,  // The segments that the log would go on in, last first.
  checksum: u64,      // That of the last chunk that was found, or else of the checkpoint.
  count: Size = 0,    // How many chunks the log had, once it had that one.
}

// The log goes on where it ended, and then in each free segment in turn. Segments are only freed by
// a checkpoint, and the cleaner only takes them just before one, so those are what
// `Usage.next_free` chose for the writer.
pub fn Trail.new(layout: Layout, session: Session, saved: Checkpoint, reach: Size) -> Trail {
  hot = saved.segments[saved.hot] else panic("an open segment has a record")
  var ahead = List<Size>()
  for step in reverse 1..layout.segment_count {
    number = (saved.hot + step) % layout.segment_count
    if saved.segments[number] is none { ahead.push(number) }
  }

  var trail = Trail {
    layout,
    session,
    version: saved.version,
    key: saved.checksum,
    postscript_count: saved.flushed_count,
    reach,
    segment: saved.hot,
    bytes: List.filled(layout.segment_size, u8(0)),
    offset: hot.end,
    ahead,
    checksum: saved.checksum,
  }

  if hot.end < layout.segment_size { trail.enter(saved.hot, hot.end) }
  trail
}

fn Trail.enter(edit self, segment: Size, offset: Size) {
  @segment = segment
  @offset = offset
  @session.read(@layout.sector_of(segment, offset), edit @bytes[offset..])
}

// Returns the log's next chunk if every part of it is there, and otherwise the break.
pub fn Trail.next(edit self) -> Step {
  claim if succeeds and result is :broken(at) { @has_stopped_at(at) }

  sound_count = @count
  match take @search() {
    some(found) if found.is_whole and not found.follows_gap => :whole(found)
    nearest => :broken(Break { sound_count, nearest })
  }
}

pub spec fn Trail.has_stopped_at(self, at: Break) -> Bool {
  if at.nearest is some(found) { at.sound_count <= found.before.count < @count }
}

// If a break is damage, this returns the chunks that can be found from there on, less any torn
// tail. It returns none if the log may just have ended.
pub fn Trail.past_damage(edit self, take at: Break) -> List<Found>? {
  proved require @has_stopped_at(at)

  Break { sound_count, nearest } = take at
  var later = List<Found>()
  if take nearest is some(first) {
    later.push(first)
    while @search() is some(found) {
      invariant later.all(earlier => sound_count <= earlier.before.count < @count)

      later.push(found)
    }
  }

  later.truncate(try count_to_keep(later, sound_count, @postscript_count))
  later
}

spec fn are_in_order(later: [Found], sound_count: Size) -> Bool {
  every j, found in later {
    sound_count <= found.before.count
      and every i in 0..j { later[i].before.count < found.before.count }
  }
}

spec fn Found.shows_flush_of(self, number: Size) -> Bool {
  @before.is_flushed and @before.count > number
}

// This alone decides where the log ends. A power cut can't harm a chunk once it's flushed, so a
// break among those is damage, and all of them are kept. After them, the log ends at its next
// break.
fn count_to_keep(later: [Found], sound_count: Size, postscript_count: Size) -> Size? {
  proved require are_in_order(later, sound_count)
  claim (result is not none)
    == (postscript_count > sound_count or later.any(found => found.shows_flush_of(sound_count)))

  // No chunk that the postscript covers is taken for part of a torn tail. Any other that isn't
  // whole is kept just if a later one shows that it wasn't torn.
  claim if result is some(count) {
    every i, found in later {
      if found.before.count < postscript_count {
        i < count
      } else if not found.is_whole {
        (i < count) == any j in i + 1..later.size { later[j].shows_flush_of(sound_count) }
      }
    }
  }

  flushed_count = count_flushed(later, postscript_count)
  if flushed_count <= sound_count { return none }

  var next = flushed_count
  for i, found in later {
    if found.before.count < flushed_count { continue }
    if not found.is_whole or found.before.count != next { return i }
    next += 1
  }

  later.size
}

// Returns how many of the log's chunks are known to have been flushed. A postscript says so as a
// later chunk's link would, and does so even if no chunk can be found.
fn count_flushed(later: [Found], postscript_count: Size) -> Size {
  claim result >= postscript_count and later.all(found => not found.shows_flush_of(result))
  claim result == postscript_count
    or later.any(found => found.before.is_flushed and found.before.count == result)

  var count = postscript_count
  for found in later {
    if found.before.is_flushed { count = max(count, found.before.count) }
  }

  count
}

// Finds the nearest chunk of the log, by trying each sector in turn.
fn Trail.search(edit self) -> Found? {
  claim if succeeds and result is some(found) { old @count <= found.before.count < @count }

  var skipped = 0
  for entered in 0..=@reach {
    if entered > 0 { @enter(try @ahead.pop(), 0) }
    while @offset < @bytes.size {
      // The very next chunk has only two places, and each that's missing took at least a sector.
      can_be_next = skipped == 0 or (entered == 1 and @offset == 0)
      if @take_chunk(if can_be_next { 0 } else { 1 }, skipped) is some(found) { return found }
      @offset += sector_size
      skipped += 1
    }
  }

  none
}

// Moves past a chunk that starts here, if the count of those missing before it is in range.
fn Trail.take_chunk(edit self, least_missing: Size, most_missing: Size) -> Found? {
  bytes = @bytes[@offset..]
  header = Header.read(bytes)
  before = try @chain_before(header)
  if not least_missing <= before.count - @count <= most_missing { return none }

  summary = try header.summary_in(bytes)
  size = header.chunk_size()

  // All of this log is from the version that wrote its checkpoint, and any of it may be torn.
  // Chosen bytes can pass an unkeyed digest, so that's only accepted from a version that had no
  // other.
  is_whole = if @version == :unsalted {
    header.is_whole_unkeyed(bytes)
  } else {
    header.is_whole(bytes)
  }

  found = Found {
    segment: @segment,
    start: @offset,
    size,
    summary,
    before,
    follows_gap: before.count != @count,
    is_whole,
    bytes: bytes[..if is_whole { 0 } else { size }],
  }

  @offset += found.size
  @checksum = header.checksum
  @count = before.count + 1
  found
}

fn Trail.chain_before(self, header: Header) -> Chain? {
  if @version == :numbered {
    return Chain.from_link(@key, @layout.sector_of(@segment, @offset), header.link)
  }

  if header.link == @checksum {
    Chain { key: @key, count: @count, is_flushed: false }
  } else {
    none
  }
}
