// A directory's children, as a hash table of inode numbers. The names stay in the nodes, so the
// caller gives each one's hash, and says which candidate is the one that it wants.

import masks

const group_size = 16

// A group's tags are compared all at once, so a search seldom takes an unpredictable branch.
type Group {
  tags: [u8; group_size] = [0; group_size],  // Part of each child's hash, or 0 for an empty slot.
  numbers: [u32; group_size] = [0; group_size],
  passed_by: u32 = 0,  // How many children found this group full, and are in a later one.
  passers: ProofOnly<SpecSet<u32>> = proof_only(SpecSet<u32>()),  // Which those are.
}

inline fn Group.slots_tagged(self, tag: u8) -> u64 {
  claim every k in 0..64 { has_bit(result, k) == (k < group_size and @tags[k] == tag) }

  masks.bitmask_x16(k => @tags[k] == tag)
}

inline fn tag_of(hash: u64) -> u8 { max(u8(hash >> 56), 1) }

// Where a child is, and the hash that it was added with.
spec data Spot { hash: u64, at: Int, slot: Int }

pub type Directory {
  groups: List<Group>,
  pub readonly size: Size,
  spots: ProofOnly<SpecMap<u32, Spot>> = proof_only(SpecMap<u32, Spot>()),
}
  claim is_power_of_two(@groups.size)

  // A listing reads every group, so their number follows the children that are there now.
  claim @groups.size < 4 * (@size + 1)

spec fn is_power_of_two(count: Int) -> Bool { 0 < count <= 1 << 48 and count & (count - 1) == 0 }

// Returns the hash that a child is listed under, or none if it isn't listed.
pub spec fn Directory.listing(self, number: u32) -> u64? { @spots.get(number)?.hash }

// Says that the slots hold just the listed children, and that a search would get to each.
pub spec fn Directory.is_valid(self) -> Bool {
  @has_right_slots()
    and every number, spot in @spots { @is_on_the_way(number, spot, home(spot.hash, @groups.size)) }
}

spec fn Directory.has_right_slots(self) -> Bool {
  (every number, spot in @spots {
    0 <= spot.at < @groups.size
      and 0 <= spot.slot < group_size
      and @groups[spot.at].tags[spot.slot] == tag_of(spot.hash)
      and @groups[spot.at].numbers[spot.slot] == number
  })
    and every at, group in @groups {
      group.passed_by >= group.passers.size() and every slot in 0..group_size {
        group.tags[slot] == 0
          or (@spots.get(group.numbers[slot]) is some(spot) and spot.at == at and spot.slot == slot)
      }
    }
}

// Says that each group from `start` up to the child's own knows that it was passed by.
spec fn Directory.is_on_the_way(self, number: u32, spot: Spot, start: Int) -> Bool {
  every at, group in @groups {
    if is_between(start, at, spot.at) { group.passers.has(number) }
  }
}

// A search goes around at the end of the table.
spec fn is_between(start: Int, at: Int, end: Int) -> Bool {
  if start <= end { start <= at < end } else { at >= start or at < end }
}

spec fn home(hash: u64, group_count: Int) -> Int {
  opaque

  require is_power_of_two(group_count)
  claim 0 <= result < group_count

  Int(u32.wrap(hash)) & (group_count - 1)
}

pub fn Directory.new() -> Directory {
  claim result.is_valid() and every number: u32 { result.listing(number) is none }

  Directory { groups: [Group {}], size: 0 }
}

inline fn Directory.home_of(self, hash: u64) -> Size {
  claim result == home(hash, @groups.size)

  Int(u32.wrap(hash)) & (@groups.size - 1)
}

inline fn Directory.after(self, at: Size) -> Size {
  claim if at < @groups.size {
    result == if at + 1 == @groups.size { 0 } else { at + 1 }
  }

  (at + 1) & (@groups.size - 1)
}

pub inline fn Directory.find(self, hash: u64, is_wanted: fn(u32) -> Bool) -> u32? {
  claim if result is some(number) {
    is_wanted(number) and if @is_valid() { @listing(number) is not none }
  }

  // It never misses a child.
  claim if result is none and @is_valid() {
    every number: u32 {
      if @listing(number) == hash {
        if is_wanted(number) returns wanted { not wanted }
      }
    }
  }

  spec start = home(hash, @groups.size)
  var at = @home_of(hash)
  for searched in 0..@groups.size {
    invariant at
      == if start + searched < @groups.size {
        start + searched
      } else {
        start + searched - @groups.size
      }

    invariant if @is_valid() {
      every number, spot in @spots {
        is_to_come = searched < @groups.size and not is_between(start, spot.at, at)
        if spot.hash == hash and is_wanted(number) returns wanted { is_to_come or not wanted }
      }
    }

    group = @groups[at]
    var slots = group.slots_tagged(tag_of(hash))
    while slots != 0 {
      invariant every k in 0..64 {
        if has_bit(slots, k) { k < group_size and group.tags[k] == tag_of(hash) }
      }

      invariant every k in 0..group_size {
        if group.tags[k] == tag_of(hash) and is_wanted(group.numbers[k]) returns wanted {
          has_bit(slots, k) or not wanted
        }
      }

      number = group.numbers[masks.first_set_bit(slots)]
      if is_wanted(number) { return number }
      slots = masks.clear_first_set_bit(slots)
    }

    if group.passed_by == 0 { break }
    at = @after(at)
  }

  none
}

// Says that it's valid, that one child's listing is now this, and that no other's has changed.
pub spec fn Directory.has_only_changed(self, before: Directory, number: u32, hash: u64?) -> Bool {
  @is_valid() and every other: u32 {
    @listing(other) == if other == number { hash } else { before.listing(other) }
  }
}

spec fn Directory.can_rehash(self, hash_of: fn(u32) -> u64) -> Bool {
  @is_valid() and every number, spot in @spots { hash_of(number) == spot.hash }
}

// Adds a child that isn't there yet. `hash_of` gives the hash of one that is.
pub inline fn Directory.add(edit self, hash: u64, number: u32, hash_of: fn(u32) -> u64) {
  claim if (old self).can_rehash(hash_of) and (old self).listing(number) is none {
    @has_only_changed(old self, number, hash)
  }

  // A small table grows faster, since that saves rehashing and costs little memory.
  if @size >= @groups.size * 13 {
    @resize(@groups.size * if @groups.size < 64 { 4 } else { 2 }, hash_of)
  }

  @insert(hash, number)
  @size += 1
}

inline fn Directory.insert(edit self, hash: u64, number: u32) {
  spec is_new = (old self).is_valid() and (old self).listing(number) is none
  claim @size == old @size and @groups.size == old @groups.size
  claim if is_new { @has_only_changed(old self, number, hash) }

  var at = @home_of(hash)
  loop {
    invariant if is_new {
      @is_valid() and @is_on_the_way(number, Spot { hash, at, slot: 0 }, home(hash, @groups.size))
    }

    edit group = @groups[at]
    empty = group.slots_tagged(0)
    if empty != 0 {
      slot = masks.first_set_bit(empty)
      group.tags[slot] = tag_of(hash)
      group.numbers[slot] = number
      @spots = proof_only(@spots.with_entry(number, Spot { hash, at, slot }))
      return
    }

    group.passed_by += 1
    group.passers = proof_only(group.passers.with_key(number))
    at = @after(at)
  }
}

fn Directory.resize(edit self, group_count: Size, hash_of: fn(u32) -> u64) {
  spec before = old self
  proved require group_count > 0 and group_count & (group_count - 1) == 0
  proved require group_count < 4 * (@size + 1)
  claim @size == old @size and @groups.size == group_count
  claim if before.can_rehash(hash_of) {
    @is_valid() and every number: u32 { @listing(number) == before.listing(number) }
  }

  old_groups = replace(edit @groups, List.filled(group_count, Group {}))
  @spots = proof_only(SpecMap<u32, Spot>())
  for at, group in old_groups {
    invariant if before.can_rehash(hash_of) { @has_moved(before, at, 0) }

    for slot in 0..group_size {
      invariant if before.can_rehash(hash_of) { @has_moved(before, at, slot) }

      if group.tags[slot] != 0 { @insert(hash_of(group.numbers[slot]), group.numbers[slot]) }
    }
  }
}

// Says that it has just the children that were before this slot of the old table.
spec fn Directory.has_moved(self, before: Directory, at: Int, slot: Int) -> Bool {
  @is_valid() and every number: u32 {
    is_moved = before.spots.get(number) is some(spot)
      and (spot.at < at or (spot.at == at and spot.slot < slot))
    @listing(number) == if is_moved { before.listing(number) } else { none }
  }
}

// Removes a child that's there. `hash_of` gives the hash of that one or any other.
pub inline fn Directory.remove(edit self, hash: u64, number: u32, hash_of: fn(u32) -> u64) {
  require @size > 0
  spec is_listed = (old self).can_rehash(hash_of) and (old self).listing(number) == hash
  claim if is_listed { @has_only_changed(old self, number, none) }

  if @groups.size >= 4 * @size { @resize(@groups.size / 4, hash_of) }
  @size -= 1
  var at = @home_of(hash)
  loop {
    invariant if is_listed {
      @has_right_slots() and every other, spot in @spots {
        @is_on_the_way(
          other,
          spot,
          if other == number { at } else { home(spot.hash, @groups.size) },
        )
      }
    }

    edit group = @groups[at]
    var slots = group.slots_tagged(tag_of(hash))
    while slots != 0 {
      invariant every k in 0..64 {
        if has_bit(slots, k) { k < group_size and group.tags[k] == tag_of(hash) }
      }

      invariant every k in 0..group_size {
        if group.tags[k] == tag_of(hash) and group.numbers[k] == number { has_bit(slots, k) }
      }

      slot = masks.first_set_bit(slots)
      if group.numbers[slot] == number {
        group.tags[slot] = 0
        @spots = proof_only(@spots.without(number))
        return
      }

      slots = masks.clear_first_set_bit(slots)
    }

    if group.passed_by == 0 { panic("the child is listed") }
    group.passed_by -= 1
    group.passers = proof_only(group.passers.without(number))
    at = @after(at)
  }
}

spec fn Group.holds(self, number: u32) -> Bool {
  any slot in 0..group_size { @tags[slot] != 0 and @numbers[slot] == number }
}

pub spec fn Directory.holds(self, number: u32) -> Bool {
  any group in @groups { group.holds(number) }
}

pub fn Directory.numbers(self) -> List<u32> {
  claim every number: u32 { result.has(number) == @holds(number) }

  var numbers = List<u32>()
  numbers.reserve_exact(@size)
  for group in @groups { group.list_in(edit numbers) }

  numbers
}

inline fn Group.list_in(self, edit numbers: List<u32>) {
  claim every number: u32 {
    numbers.has(number) == ((old numbers).has(number) or @holds(number))
  }

  var slots = @slots_tagged(0) ^ 0xffff
  while slots != 0 {
    invariant every k in 0..64 {
      if has_bit(slots, k) { k < group_size and @tags[k] != 0 }
    }

    invariant every k in 0..group_size {
      @tags[k] == 0 or has_bit(slots, k) or numbers.has(@numbers[k])
    }

    invariant every number in numbers { (old numbers).has(number) or @holds(number) }

    numbers.push(@numbers[masks.first_set_bit(slots)])
    slots = masks.clear_first_set_bit(slots)
  }
}
