// Remembers which directories a few paths led to, so that a call needs to look up only the last
// name. They're searched in order and not hashed, since the processor can then guess the answer
// and get on with that name.

import ./name { last_words, last_words_tell_apart }

const max_shortcuts = 8

// A directory's inode number, and the index of its table of children.
pub data Target { number: u32, table: u32 }

// The path's last 16 bytes are in `low` and `high`, and any before those are in `head`.
type Shortcut {
  size: Size = 0,
  low: u64 = 0,
  high: u64 = 0,
  head: List<u8> = [],
  target: Target = Target { number: 0, table: 0 },
  path: ProofOnly<List<u8>> = proof_only([]),
}

spec fn Shortcut.is_packed(self) -> Bool {
  @size == @path.size
    and (@low, @high) == last_words(@path)
    and @head == @path[..max(0, @size - 16)]
}

// Only the first `count` are in use. The others keep their memory for later.
pub type Shortcuts { all: [Shortcut; max_shortcuts], count: Size } where count <= max_shortcuts
  claim every i in 0..@count { @all[i].path.size <= 1 << 48 and @all[i].is_packed() }

pub spec fn Shortcuts.has(self, path: [u8], target: Target) -> Bool {
  any i in 0..@count { @all[i].path == path and @all[i].target == target }
}

pub spec fn Shortcuts.is_empty(self) -> Bool { @count == 0 }

pub fn Shortcuts.new() -> Shortcuts { Shortcuts { all: [Shortcut {}; max_shortcuts], count: 0 } }

pub inline fn Shortcuts.get(self, path: [u8]) -> Target? {
  // A shortcut is only taken for the very path that it was added for.
  claim if result is some(target) { @has(path, target) }

  (low, high) = last_words(path)
  for found in @all[..@count] {
    if found.high != high or found.low != low or found.size != path.size { continue }
    proof last_words_tell_apart(found.path, path)
    if path.size <= 16 or found.head == path[..path.size - 16] { return found.target }
  }

  none
}

pub fn Shortcuts.add(edit self, path: [u8], target: Target) {
  claim @has(path, target)
  claim every other: List<u8> {
    every to: Target {
      if @has(other, to) {
        (old self).has(other, to) or (other == path and to == target)
      }
    }
  }

  if @count == max_shortcuts { @forget_all() }
  (low, high) = last_words(path)
  edit shortcut = @all[@count]
  shortcut.size = path.size
  shortcut.low = low
  shortcut.high = high
  shortcut.target = target
  shortcut.path = proof_only(path)
  shortcut.head.clear()
  if path.size > 16 { shortcut.head.extend(path[..path.size - 16]) }
  @count += 1
}

// Call this whenever a directory moves or is removed.
pub fn Shortcuts.forget_all(edit self) { @count = 0 }
