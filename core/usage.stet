// Tracks which segments are in use, and which of the entries in each are still live.

// A segment is open while it's being filled. It stays closed after everything in it has died, since
// a recovery may need it, until a checkpoint that doesn't is on the disk.
pub type State = free | open | closed

// A count of a segment's bytes or slots. The range makes adding to one cheap to check.
pub type Count = Int where 0 <= it <= 1 << 30

pub data Segment {
  state: State = :free,
  end: Size = 0,         // How many bytes have been written to the drive.
  written_at: Size = 0,  // The age of its youngest data, on a clock that counts changes.
  live_bytes: Count = 0,
  slot_count: Count = 0,
  live_slots: List<u8> = [],  // One bit for each slot.
}

// Says that the count of live bytes is the weight of just the slots whose bits are set.
pub spec fn Segment.adds_up(self, weights: [u16]) -> Bool {
  weights.size == @slot_count
    and @live_slots.size == (@slot_count + 7) / 8
    and @live_bytes == weights.sum()
    and every slot in 0..8 * @live_slots.size {
      is_set(@live_slots, slot) == (slot < @slot_count and weights[slot] > 0)
    }
}

pub spec fn is_set(bitmap: [u8], slot: Int) -> Bool {
  0 <= slot < 8 * bitmap.size and has_bit_at(bitmap[slot / 8], slot % 8)
}

spec fn has_bit_at(byte: u8, k: Int) -> Bool { k >= 0 and (byte >> k) & 1 == 1 }

// Where a block or an inode is. A segment's slots number those in the order of its summaries.
pub data Place { segment: u32, slot: u32, weight: u16 }

// What a live entry is: an inode, or a file's block with its index.
pub spec type Owner = inode(Int) | block(Int, Int)

pub type Owners = SpecMap<Place, Owner>

pub type Usage {
  pub readonly segments: List<Segment>,
  pub readonly free_count: Size,
  pub readonly live_bytes: Int,
  weights: ProofOnly<List<List<u16>>>,     // For each slot of each segment, or 0 if it's dead.
  pub readonly owners: ProofOnly<Owners>,  // Has each entry that was marked live, and hasn't died.
}
  claim @weights.size == @segments.size
  claim every number, segment in @segments { segment.adds_up(@weights[number]) }
  claim every place, _ in @owners {
    place.weight > 0
      and @weights.get(place.segment) is some(weights)
      and weights.get(place.slot) == place.weight
  }
  claim @free_count == @segments.count(segment => segment.state == :free)
  claim @live_bytes == @segments.sum(segment => segment.live_bytes)
  claim every segment in @segments {
    if segment.state == :free { segment.live_bytes == 0 }
  }
  claim every method except [add_live_pair, mark_live, mark_dead, mark_pair_dead] {
    identical(@owners, old @owners)
  }
  claim every method except [free_dead] {
    @segments.size == old @segments.size and every number, segment in @segments {
      if segment.state == :free { (old @segments)[number].state == :free }
    }
  }

spec fn with_weight(weights: [List<u16>], place: Place, weight: u16) -> [List<u16>] {
  require place.segment < weights.size, place.slot < weights[place.segment].size

  weights.with_item_at(place.segment, weights[place.segment].with_item_at(place.slot, weight))
}

pub fn Usage.new(segment_count: Size) -> Usage {
  claim identical(result.owners, SpecMap<Place, Owner>())

  Usage {
    segments: List.filled(segment_count, Segment {}),
    free_count: segment_count,
    live_bytes: 0,
    weights: proof_only(range_list(0, segment_count).map(_ => List<u16>())),
    owners: proof_only(SpecMap<Place, Owner>()),
  }
}

// Says that no segment was opened, closed, freed or written to, and that the live bytes grew by at
// most `added`.
pub spec fn Usage.has_only_marked(self, before: Usage, added: Int) -> Bool {
  @segments.size == before.segments.size
    and @free_count == before.free_count
    and @live_bytes <= before.live_bytes + added
    and every number, segment in @segments {
      segment.state == before.segments[number].state and segment.end == before.segments[number].end
    }
}

// Says that each closed segment is still closed and has only lost live bytes, and that the rest of
// the disk has gained at most `added`.
pub spec fn Usage.has_drained(self, before: Usage, added: Int) -> Bool {
  @segments.size == before.segments.size and every number, segment in @segments {
    was = before.segments[number]
    if was.state == :closed {
      segment.state == :closed
        and segment.live_bytes <= was.live_bytes
        and @live_bytes - segment.live_bytes <= before.live_bytes - was.live_bytes + added
    }
  }
}

pub spec fn Usage.is_open(self, number: Size) -> Bool {
  number < @segments.size and @segments[number].state == :open
}

pub spec fn Usage.keeps(self, place: Place) -> Bool {
  @segments.get(place.segment) is some(segment)
    and segment.state != :free
    and not segment.is_dead()
    and is_set(segment.live_slots, place.slot)
}

// Returns the nearest free segment after the given one, going around at the end of the disk.
// `Trail.new` lists a checkpoint's free segments in this same order, to find where the log went, so
// the order is part of the disk's format.
pub fn Usage.next_free(self, after: Size) -> Size? {
  require after < @segments.size
  claim if result is some(number) { number < @segments.size and @segments[number].state == :free }
  claim if result is none {
    every segment in @segments { segment.state != :free }
  }

  for number in after..@segments.size {
    if @segments[number].state == :free { return number }
  }

  for number in 0..after {
    if @segments[number].state == :free { return number }
  }

  none
}

pub fn Usage.open(edit self, number: Size) {
  require @segments[number].state == :free

  @segments[number] = Segment { state: :open }
  @free_count -= 1
  @weights = proof_only(@weights.with_item_at(number, []))
}

pub fn Usage.close(edit self, number: Size) {
  require @segments[number].state == :open

  @segments[number].state = :closed
}

// Records that a chunk was written at the end of a segment.
pub fn Usage.advance(edit self, number: Size, size: Size) {
  require @segments[number].state == :open

  @segments[number].end += size
}

// Gives a new entry its place. It's dead until it's marked live.
pub fn Usage.add_slot(edit self, number: Size, weight: Size, written_at: Size) -> Place {
  require @segments[number].state == :open
  claim result.weight == weight

  edit segment = @segments[number]
  slot = segment.slot_count
  if slot % 8 == 0 { segment.live_slots.push(0) }
  segment.slot_count += 1
  @weights = proof_only(@weights.with_item_at(number, @weights[number] + [0]))
  segment.written_at = max(segment.written_at, written_at)
  Place { segment: u32(number), slot: u32(slot), weight: u16(weight) }
}

// Gives places to two entries that are live from the start.
pub inline fn Usage.add_live_pair(
  edit self,
  number: Size,
  first_weight: Size,
  second_weight: Size,
  written_at: Size,
  owners: ProofOnly<(Owner, Owner)>,
) -> (Place, Place) {
  require @segments[number].state == :open, first_weight > 0, second_weight > 0
  claim result.0.weight == first_weight and result.1.weight == second_weight
  claim result.0 != result.1 and not (old @owners).has(result.0) and not (old @owners).has(result.1)
  claim identical(
    @owners,
    (old @owners).with_entry(result.0, owners.0).with_entry(result.1, owners.1),
  )
  claim @has_only_marked(old self, first_weight + second_weight)

  edit segment = @segments[number]
  slot = segment.slot_count
  bits = u16(3) << (slot % 8)
  if slot % 8 == 0 {
    segment.live_slots.push(3)
  } else {
    segment.live_slots[slot / 8] |= u8.wrap(bits)
    if slot % 8 == 7 { segment.live_slots.push(1) }
  }

  segment.slot_count = slot + 2
  segment.written_at = max(segment.written_at, written_at)
  segment.live_bytes += first_weight + second_weight
  @live_bytes += first_weight + second_weight
  first = Place { segment: u32(number), slot: u32(slot), weight: u16(first_weight) }
  second = Place { ..first, slot: u32(slot + 1), weight: u16(second_weight) }
  @weights =
    proof_only(@weights.with_item_at(number, @weights[number] + [first.weight, second.weight]))
  @owners = proof_only(@owners.with_entry(first, owners.0).with_entry(second, owners.1))
  (first, second)
}

pub inline fn has_slot(bitmap: [u8], slot: Size) -> Bool {
  claim result == is_set(bitmap, slot)

  ((u32(bitmap[slot >> 3]) >> (slot & 7)) & 1) != 0
}

fn bit_of(slot: Size) -> u8 { u8(1) << (slot % 8) }

pub fn Usage.is_live(self, segment: Size, slot: Size) -> Bool {
  has_slot(@segments[segment].live_slots, slot)
}

pub fn Usage.mark_live(edit self, place: Place, owner: ProofOnly<Owner>) {
  require @segments[place.segment].state != :free, not @is_live(place.segment, place.slot)
  require place.slot < @segments[place.segment].slot_count, place.weight > 0
  claim not (old @owners).has(place) and identical(@owners, (old @owners).with_entry(place, owner))
  claim @has_only_marked(old self, place.weight)
  claim if @is_open(place.segment) { @has_drained(old self, place.weight) }

  edit segment = @segments[place.segment]
  segment.live_slots[place.slot / 8] |= bit_of(place.slot)
  segment.live_bytes += place.weight
  @live_bytes += place.weight
  @weights = proof_only(with_weight(@weights, place, place.weight))
  @owners = proof_only(@owners.with_entry(place, owner))
}

pub inline fn Usage.mark_dead(edit self, place: Place) {
  require @is_live(place.segment, place.slot)
  proved require @owners.has(place)
  claim identical(@owners, (old @owners).without(place))
  claim @has_only_marked(old self, 0) and @has_drained(old self, 0)

  edit segment = @segments[place.segment]
  segment.live_slots[place.slot / 8] &= ~bit_of(place.slot)
  segment.live_bytes -= place.weight
  @live_bytes -= place.weight
  @weights = proof_only(with_weight(@weights, place, 0))
  @owners = proof_only(@owners.without(place))
}

// Marks a file's block and its inode dead. Most were logged together, and have neighboring bits.
pub inline fn Usage.mark_pair_dead(edit self, first: Place, second: Place) {
  proved require @owners.has(first) and @owners.has(second) and first != second
  claim identical(@owners, (old @owners).without(first).without(second))
  claim @has_only_marked(old self, 0) and @has_drained(old self, 0)

  if first.segment != second.segment or Int(first.slot) + 1 != second.slot or first.slot % 8 == 7 {
    @mark_dead(first)
    @mark_dead(second)
    return
  }

  edit segment = @segments[first.segment]
  bits = u8(3) << (first.slot % 8)
  edit byte = segment.live_slots[first.slot / 8]
  if (byte & bits) != bits { panic("both are live") }
  byte ^= bits
  weight = Int(first.weight) + second.weight
  segment.live_bytes -= weight
  @live_bytes -= weight
  @weights = proof_only(with_weight(with_weight(@weights, first, 0), second, 0))
  @owners = proof_only(@owners.without(first).without(second))
}

pub fn Segment.is_dead(self) -> Bool { @state == :closed and @live_bytes == 0 }

pub spec fn dead_count(segments: [Segment]) -> Int { segments.count(segment => segment.is_dead()) }

// If the dead stay dead then there are as many, and more if another has joined them.
pub proof fn more_are_dead(before: [Segment], after: [Segment], joined: Int) {
  require before.size == after.size
  require every number in 0..before.size {
    if before[number].is_dead() { after[number].is_dead() }
  }

  claim dead_count(after) >= dead_count(before)
  claim if 0 <= joined < before.size and after[joined].is_dead() and not before[joined].is_dead() {
    dead_count(after) > dead_count(before)
  }

  if before.size > 0 {
    more_are_dead(before[..before.size - 1], after[..after.size - 1], joined)
  }
}

// Frees the segments that hold nothing live. Only call this once a checkpoint that leaves them out
// is safely on the disk.
pub fn Usage.free_dead(edit self) {
  claim @segments.size == old @segments.size and @live_bytes == old @live_bytes
  claim @free_count == old @free_count + dead_count(old @segments)
  claim every number, before in old @segments {
    if before.state == :closed and before.live_bytes == 0 {
      @segments[number].state == :free
    } else {
      @segments[number] == before
    }
  }

  for number in 0..@segments.size {
    if @segments[number].is_dead() {
      @segments[number] = Segment {}
      @free_count += 1
      @weights = proof_only(@weights.with_item_at(number, []))
    }
  }
}
