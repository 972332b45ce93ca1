// Names as two words, so that a short one is stored, hashed and compared with no loop or pointer.

import masks
import xxh
import ./chunk { max_name_size }
import ./pool { Pool }

const max_short_size = 15

// The first byte is the name's size. A short name is in the last bytes, after zeros. A long one has
// its hash in `high`, and once it's stored, the index of its text in the upper half of `low`.
pub type Key { low: u64, high: u64 }

// The key of the root, and of a node that's not in use.
pub const no_name = Key { low: 0, high: 0 }

pub fn Key.of(name: Str) -> Key {
  require name.size <= max_name_size

  if name.size > max_short_size { return Key { low: u64(name.size), high: xxh.xxh64(name) } }
  (low, high) = last_words(name)
  Key { low: low | u64(name.size), high }
}

// For each size of a short name, the bits of the last 16 bytes that it takes up.
const name_masks: [Key; 16] = make_masks()

fn make_masks() -> [Key; 16] {
  var all = [no_name; 16]
  for size in 0..16 {
    (low, high) = last_words(List.filled(size, u8(255)))
    all[size] = Key { low, high }
  }

  all
}

// Returns the key of what follows a path's last slash, or none if that's a long name.
pub inline fn Key.after_last_slash(path: Str) -> Key? {
  if path.size < 16 { return Key.of(path.cut_last('/').1 else path) }

  end = path.bytes[path.size - 16..]
  slashes = masks.bitmask_x16(k => end[k] == '/')
  if slashes == 0 { return none }
  size = slashes.leading_zeros()
  mask = name_masks[size]
  Key { low: (end.load_le64(0) & mask.low) | u64(size), high: end.load_le64(8) & mask.high }
}

// Returns the last 16 bytes, with zeros before them if there are fewer.
pub inline fn last_words(bytes: [u8]) -> (u64, u64) {
  size = bytes.size
  if size >= 16 {
    return (bytes.load_le64(size - 16), bytes.load_le64(size - 8))
  }

  if size > 8 {
    return (bytes.load_le64(0) <<% (8 * (16 - size)), bytes.load_le64(size - 8))
  }

  if size > 0 { (0, bytes.load_le64_padded() <<% (8 * (8 - size))) } else { (0, 0) }
}

pub inline fn Key.size(self) -> Size { Int(@low & 255) }

inline fn Key.is_long(self) -> Bool { @size() > max_short_size }

inline fn Key.index(self) -> u32 { u32(@low >> 32) }

pub inline fn Key.hash(self) -> u64 {
  if @is_long() { @high } else { mix(@low, @high) }
}

// A factor of zero would give many names one hash. Both constants have bytes that text never does.
inline fn mix(low: u64, high: u64) -> u64 {
  (a, b) = (low ^ 0xa076_1dff_78bd_642f, high ^ 0xfe03_7ed1_a0b4_28db)
  (a *% b) ^ a.mul_high(b)
}

// The text of each long name that's in use.
pub type Names { long: Pool<Text> }

pub fn Names.new() -> Names { Names { long: Pool.new() } }

// Takes a name with its key, and returns the key to store.
pub inline fn Names.add(edit self, key: Key, name: Str) -> Key {
  if key.is_long() { Key { ..key, low: key.low | (u64(@long.add(name)) << 32) } } else { key }
}

pub inline fn Names.remove(edit self, stored: Key) {
  if stored.is_long() { _ = @long.remove(stored.index()) }
}

// Says whether a stored key stands for this name, whose own key is `key`.
pub inline fn Names.matches(self, stored: Key, key: Key, name: Str) -> Bool {
  if stored.high != key.high { return false }
  if key.is_long() {
    stored.is_long() and @long.at(stored.index()) == name
  } else {
    stored.low == key.low
  }
}

// Says whether two stored keys stand for one name.
pub fn Names.are_same(self, a: Key, b: Key) -> Bool {
  if b.is_long() { @matches(a, b, @long.at(b.index())) } else { a == b }
}

// Orders stored names by their bytes.
pub inline fn Names.is_before(self, a: Key, b: Key) -> Bool {
  if a.size() == b.size() and not a.is_long() {
    return (a.low.swap_bytes(), a.high.swap_bytes()) < (b.low.swap_bytes(), b.high.swap_bytes())
  }

  @is_spelled_before(a, b)
}

fn Names.is_spelled_before(self, a: Key, b: Key) -> Bool {
  (a_bytes, b_bytes) = (a.bytes(), b.bytes())
  first = if a.is_long() { @long.at(a.index()).bytes } else { a_bytes[16 - a.size()..] }
  first.less(if b.is_long() { @long.at(b.index()).bytes } else { b_bytes[16 - b.size()..] })
}

inline fn Key.bytes(self) -> [u8; 16] {
  var bytes = [u8(0); 16]
  bytes.store_le64(0, @low)
  bytes.store_le64(8, @high)
  bytes
}

pub fn Names.text(self, stored: Key) -> Text {
  if stored.is_long() { return @long.at(stored.index()) }
  bytes = stored.bytes()
  bytes[16 - stored.size()..].utf8() else panic("the key was made from text")
}
