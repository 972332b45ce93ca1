// Remembers which directories a few paths led to, so that a call needs to look up only the last
// name. They're searched in order and not hashed, since the processor can then guess the answer
// and get on with that name.

import ./name { last_words }

const max_shortcuts = 8

// A directory's inode number, and the index of its table of children.
pub data Target { number: u32, table: u32 }

// The path's last 16 bytes are in `low` and `high`, and any before those are in `head`.
type Shortcut {
  size: Size = 0,
  low: u64 = 0,
  high: u64 = 0,
  head: List<u8> = [],
  target: Target = Target { number: 0, table: 0 },
}

// Only the first `count` are in use. The others keep their memory for later.
pub type Shortcuts { all: [Shortcut; max_shortcuts], count: Size } where count <= max_shortcuts

pub fn Shortcuts.new() -> Shortcuts { Shortcuts { all: [Shortcut {}; max_shortcuts], count: 0 } }

pub inline fn Shortcuts.get(self, path: [u8]) -> Target? {
  (low, high) = last_words(path)
  for found in @all[..@count] {
    if found.high != high or found.low != low or found.size != path.size { continue }
    if path.size <= 16 or found.head == path[..path.size - 16] { return found.target }
  }

  none
}

pub fn Shortcuts.add(edit self, path: [u8], target: Target) {
  if @count == max_shortcuts { @forget_all() }
  (low, high) = last_words(path)
  edit shortcut = @all[@count]
  shortcut.size = path.size
  shortcut.low = low
  shortcut.high = high
  shortcut.target = target
  shortcut.head.clear()
  if path.size > 16 { shortcut.head.extend(path[..path.size - 16]) }
  @count += 1
}

// Call this whenever a directory moves or is removed.
pub fn Shortcuts.forget_all(edit self) { @count = 0 }
