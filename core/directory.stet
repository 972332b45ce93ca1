// A directory's children, as a hash table of inode numbers. The names stay in the nodes, so the
// caller gives each one's hash, and says which candidate is the one that it wants.

import masks

const group_size = 16

// A group's tags are compared all at once, so a search seldom takes an unpredictable branch.
type Group {
  tags: [u8; group_size] = [0; group_size],  // Part of each child's hash, or 0 for an empty slot.
  numbers: [u32; group_size] = [0; group_size],
  passed_by: u32 = 0,  // How many children found this group full, and are in a later one.
}

inline fn Group.slots_tagged(self, tag: u8) -> u64 { masks.bitmask_x16(k => @tags[k] == tag) }

inline fn tag_of(hash: u64) -> u8 { max(u8(hash >> 56), 1) }

// The number of groups is a power of two.
pub type Directory { groups: List<Group>, pub readonly size: Size }

pub fn Directory.new() -> Directory { Directory { groups: [Group {}], size: 0 } }

inline fn Directory.home_of(self, hash: u64) -> Size { Int(u32.wrap(hash)) & (@groups.size - 1) }

inline fn Directory.after(self, at: Size) -> Size { (at + 1) & (@groups.size - 1) }

pub inline fn Directory.find(self, hash: u64, is_wanted: fn(u32) -> Bool) -> u32? {
  var at = @home_of(hash)
  for _ in 0..@groups.size {
    group = @groups[at]
    var slots = group.slots_tagged(tag_of(hash))
    while slots != 0 {
      number = group.numbers[masks.first_set_bit(slots)]
      if is_wanted(number) { return number }
      slots = masks.clear_first_set_bit(slots)
    }

    if group.passed_by == 0 { break }
    at = @after(at)
  }

  none
}

// Adds a child that isn't there yet. `hash_of` gives the hash of one that is.
pub inline fn Directory.add(edit self, hash: u64, number: u32, hash_of: fn(u32) -> u64) {
  if @size >= @groups.size * 13 { @grow(hash_of) }
  @insert(hash, number)
  @size += 1
}

inline fn Directory.insert(edit self, hash: u64, number: u32) {
  var at = @home_of(hash)
  loop {
    edit group = @groups[at]
    empty = group.slots_tagged(0)
    if empty != 0 {
      slot = masks.first_set_bit(empty)
      group.tags[slot] = tag_of(hash)
      group.numbers[slot] = number
      return
    }

    group.passed_by += 1
    at = @after(at)
  }
}

// A small table grows faster, since that saves rehashing and costs little memory.
fn Directory.grow(edit self, hash_of: fn(u32) -> u64) {
  factor = if @groups.size < 64 { 4 } else { 2 }
  smaller = Directory {
    groups: replace(edit @groups, List.filled(factor * @groups.size, Group {})),
    size: @size,
  }

  smaller.for_each(number => @insert(hash_of(number), number))
}

pub inline fn Directory.remove(edit self, hash: u64, number: u32) {
  @size -= 1
  var at = @home_of(hash)
  loop {
    edit group = @groups[at]
    var slots = group.slots_tagged(tag_of(hash))
    while slots != 0 {
      slot = masks.first_set_bit(slots)
      if group.numbers[slot] == number {
        group.tags[slot] = 0
        return
      }

      slots = masks.clear_first_set_bit(slots)
    }

    if group.passed_by == 0 { panic("the child is listed") }
    group.passed_by -= 1
    at = @after(at)
  }
}

pub inline fn Directory.for_each(self, visit: fn(u32)) {
  for group in @groups {
    var slots = group.slots_tagged(0) ^ 0xffff
    while slots != 0 {
      visit(group.numbers[masks.first_set_bit(slots)])
      slots = masks.clear_first_set_bit(slots)
    }
  }
}
