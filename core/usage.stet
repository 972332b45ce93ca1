// Tracks which segments are in use, and which of the entries in each are still live.

// A segment is open while it's being filled. It stays closed after everything in it has died, since
// a recovery may need it, until a checkpoint that doesn't is on the disk.
pub type State = free | open | closed

// A count of a segment's bytes or slots. The range makes adding to one cheap to check.
pub type Count = Int where 0 <= it <= 1 << 30

pub data Segment {
  state: State = :free,
  end: Size = 0,         // How many bytes have been written to the drive.
  written_at: Size = 0,  // The age of its youngest data, on a clock that counts changes.
  live_bytes: Count = 0,
  slot_count: Count = 0,
  live_slots: List<u8> = [],  // One bit for each slot.
}

// Where a block or an inode is. A segment's slots number those in the order of its summaries.
pub data Place { segment: u32, slot: u32, weight: u16 }

pub type Usage {
  pub readonly segments: List<Segment>,
  pub readonly free_count: Size,
  pub readonly live_bytes: Int,
}
  claim @free_count == @segments.count(segment => segment.state == :free)
  claim @live_bytes == @segments.sum(segment => segment.live_bytes)
  claim every segment in @segments {
    if segment.state == :free { segment.live_bytes == 0 }
  }
  claim every method except [free_dead] {
    @segments.size == old @segments.size and every number, segment in @segments {
      if segment.state == :free { (old @segments)[number].state == :free }
    }
  }

pub fn Usage.new(segment_count: Size) -> Usage {
  Usage {
    segments: List.filled(segment_count, Segment {}),
    free_count: segment_count,
    live_bytes: 0,
  }
}

// Says that no segment was opened, closed, freed or written to, and that the live bytes grew by at
// most `added`.
pub spec fn Usage.has_only_marked(self, before: Usage, added: Int) -> Bool {
  @segments.size == before.segments.size
    and @free_count == before.free_count
    and @live_bytes <= before.live_bytes + added
    and every number, segment in @segments {
      segment.state == before.segments[number].state and segment.end == before.segments[number].end
    }
}

// Says that each closed segment is still closed and has only lost live bytes, and that the rest of
// the disk has gained at most `added`.
pub spec fn Usage.has_drained(self, before: Usage, added: Int) -> Bool {
  @segments.size == before.segments.size and every number, segment in @segments {
    was = before.segments[number]
    if was.state == :closed {
      segment.state == :closed
        and segment.live_bytes <= was.live_bytes
        and @live_bytes - segment.live_bytes <= before.live_bytes - was.live_bytes + added
    }
  }
}

pub spec fn Usage.is_open(self, number: Size) -> Bool {
  number < @segments.size and @segments[number].state == :open
}

// Returns the nearest free segment after the given one, going around at the end of the disk.
// Rolling forward finds the log's next segment by asking the same question.
pub fn Usage.next_free(self, after: Size) -> Size? {
  require after < @segments.size
  claim if result is some(number) { number < @segments.size and @segments[number].state == :free }
  claim if result is none {
    every segment in @segments { segment.state != :free }
  }

  for number in after..@segments.size {
    if @segments[number].state == :free { return number }
  }

  for number in 0..after {
    if @segments[number].state == :free { return number }
  }

  none
}

pub fn Usage.open(edit self, number: Size) {
  require @segments[number].state == :free

  @segments[number] = Segment { state: :open }
  @free_count -= 1
}

pub fn Usage.close(edit self, number: Size) {
  require @segments[number].state == :open

  @segments[number].state = :closed
}

// Records that a chunk was written at the end of a segment.
pub fn Usage.advance(edit self, number: Size, size: Size) {
  require @segments[number].state == :open

  @segments[number].end += size
}

// Gives a new entry its place. It's dead until it's marked live.
pub fn Usage.add_slot(edit self, number: Size, weight: Size, written_at: Size) -> Place {
  require @segments[number].state == :open

  edit segment = @segments[number]
  slot = segment.slot_count
  if slot % 8 == 0 { segment.live_slots.push(0) }
  segment.slot_count += 1
  segment.written_at = max(segment.written_at, written_at)
  Place { segment: u32(number), slot: u32(slot), weight: u16(weight) }
}

// Gives places to two entries that are live from the start.
pub inline fn Usage.add_live_pair(
  edit self,
  number: Size,
  first_weight: Size,
  second_weight: Size,
  written_at: Size,
) -> (Place, Place) {
  require @segments[number].state == :open
  claim @has_only_marked(old self, first_weight + second_weight)

  edit segment = @segments[number]
  slot = segment.slot_count
  bits = u16(3) << (slot % 8)
  if slot % 8 == 0 {
    segment.live_slots.push(3)
  } else {
    segment.live_slots[slot / 8] |= u8.wrap(bits)
    if slot % 8 == 7 { segment.live_slots.push(1) }
  }

  segment.slot_count = slot + 2
  segment.written_at = max(segment.written_at, written_at)
  segment.live_bytes += first_weight + second_weight
  @live_bytes += first_weight + second_weight
  first = Place { segment: u32(number), slot: u32(slot), weight: u16(first_weight) }
  (first, Place { ..first, slot: u32(slot + 1), weight: u16(second_weight) })
}

pub inline fn has_slot(bitmap: [u8], slot: Size) -> Bool {
  ((u32(bitmap[slot >> 3]) >> (slot & 7)) & 1) != 0
}

fn bit_of(slot: Size) -> u8 { u8(1) << (slot % 8) }

pub fn Usage.is_live(self, segment: Size, slot: Size) -> Bool {
  has_slot(@segments[segment].live_slots, slot)
}

pub fn Usage.mark_live(edit self, place: Place) {
  require @segments[place.segment].state != :free, not @is_live(place.segment, place.slot)
  claim @has_only_marked(old self, place.weight)
  claim if @is_open(place.segment) { @has_drained(old self, place.weight) }

  edit segment = @segments[place.segment]
  segment.live_slots[place.slot / 8] |= bit_of(place.slot)
  segment.live_bytes += place.weight
  @live_bytes += place.weight
}

pub inline fn Usage.mark_dead(edit self, place: Place) {
  require @is_live(place.segment, place.slot)
  claim @has_only_marked(old self, 0) and @has_drained(old self, 0)

  edit segment = @segments[place.segment]
  segment.live_slots[place.slot / 8] &= ~bit_of(place.slot)
  segment.live_bytes -= place.weight
  @live_bytes -= place.weight
}

// Marks a file's block and its inode dead. Most were logged together, and have neighboring bits.
pub inline fn Usage.mark_pair_dead(edit self, first: Place, second: Place) {
  claim @has_only_marked(old self, 0) and @has_drained(old self, 0)

  if first.segment != second.segment or Int(first.slot) + 1 != second.slot or first.slot % 8 == 7 {
    @mark_dead(first)
    @mark_dead(second)
    return
  }

  edit segment = @segments[first.segment]
  bits = u8(3) << (first.slot % 8)
  edit byte = segment.live_slots[first.slot / 8]
  if (byte & bits) != bits { panic("both are live") }
  byte ^= bits
  weight = Int(first.weight) + second.weight
  segment.live_bytes -= weight
  @live_bytes -= weight
}

pub fn Segment.is_dead(self) -> Bool { @state == :closed and @live_bytes == 0 }

pub spec fn dead_count(segments: [Segment]) -> Int { segments.count(segment => segment.is_dead()) }

// If the dead stay dead then there are as many, and more if another has joined them.
pub proof fn more_are_dead(before: [Segment], after: [Segment], joined: Int) {
  require before.size == after.size
  require every number in 0..before.size {
    if before[number].is_dead() { after[number].is_dead() }
  }

  claim dead_count(after) >= dead_count(before)
  claim if 0 <= joined < before.size and after[joined].is_dead() and not before[joined].is_dead() {
    dead_count(after) > dead_count(before)
  }

  if before.size > 0 {
    more_are_dead(before[..before.size - 1], after[..after.size - 1], joined)
  }
}

// Frees the segments that hold nothing live. Only call this once a checkpoint that leaves them out
// is safely on the disk.
pub fn Usage.free_dead(edit self) {
  claim @segments.size == old @segments.size and @live_bytes == old @live_bytes
  claim @free_count == old @free_count + dead_count(old @segments)
  claim every number, before in old @segments {
    if before.state == :closed and before.live_bytes == 0 {
      @segments[number].state == :free
    } else {
      @segments[number] == before
    }
  }

  for number in 0..@segments.size {
    invariant @free_count == old @free_count + dead_count((old @segments)[..number])

    if @segments[number].is_dead() {
      @segments[number] = Segment {}
      @free_count += 1
    }
  }
}

pub proof fn two_are_open(segments: [Segment], first: Size, second: Size) {
  require first != second
  require every number, segment in segments {
    (segment.state == :open) == (number == first or number == second)
  }

  claim segments.count(segment => segment.state == :open)
    == Int(first < segments.size) + Int(second < segments.size)

  if segments.size > 0 { two_are_open(segments[..segments.size - 1], first, second) }
}
