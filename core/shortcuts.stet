// Remembers which directory a path led to, so that a call needs to look up only the last name.

import ./name { last_words }

const shortcut_bits = 8

// A directory's inode number, and the index of its table of children.
pub data Target { number: u32, table: u32 }

// The path's last 16 bytes are in `low` and `high`, and any before those are in `head`.
type Shortcut {
  era: Int = 0,
  size: Size = 0,
  low: u64 = 0,
  high: u64 = 0,
  head: List<u8> = [],
  target: Target = Target { number: 0, table: 0 },
}

// Each path has one place where it can be. Only the shortcuts from the current era count.
pub type Shortcuts { era: Int, all: List<Shortcut> }

pub fn Shortcuts.new() -> Shortcuts {
  Shortcuts { era: 1, all: List.filled(1 << shortcut_bits, Shortcut {}) }
}

inline fn place_of(size: Size, low: u64, high: u64) -> Size {
  Int((((low ^ u64(size)).rotate_left(29) ^ high) *% 0x9e37_79b9_7f4a_7c15) >> (64 - shortcut_bits))
}

pub inline fn Shortcuts.get(self, path: [u8]) -> Target? {
  (low, high) = last_words(path)
  found = @all[place_of(path.size, low, high)]
  if found.era != @era or found.size != path.size or found.low != low or found.high != high {
    return none
  }

  if path.size <= 16 or found.head == path[..path.size - 16] { found.target } else { none }
}

pub fn Shortcuts.put(edit self, path: [u8], target: Target) {
  (low, high) = last_words(path)
  edit shortcut = @all[place_of(path.size, low, high)]
  shortcut.era = @era
  shortcut.size = path.size
  shortcut.low = low
  shortcut.high = high
  shortcut.target = target
  shortcut.head.clear()
  if path.size > 16 { shortcut.head.extend(path[..path.size - 16]) }
}

// Call this whenever a directory moves or is removed.
pub fn Shortcuts.forget_all(edit self) { @era += 1 }
