// Names as two words, so that a short one is stored, hashed and compared with no loop or pointer.

import masks
import xxh
import ./chunk { max_name_size }
import ./pool { Pool }

const max_short_size = 15

// The first byte is the name's size. A short name is in the last bytes, after zeros. A long one has
// its hash in `high`, and once it's stored, the index of its text in the upper half of `low`.
pub type Key { low: u64, high: u64 }

// The key of the root, and of a node that's not in use.
pub const no_name = Key { low: 0, high: 0 }

spec fn byte_of(low: u64, high: u64, k: Int) -> u8 {
  require 0 <= k < 16

  if k < 8 { u8.wrap(low >> (8 * k)) } else { u8.wrap(high >> (8 * (k - 8))) }
}

// One of the last 16 bytes, with zeros before them if there are fewer.
spec fn padded_byte(bytes: [u8], k: Int) -> u8 { bytes.get(bytes.size - 16 + k) else 0 }

pub fn Key.of(name: Str) -> Key {
  require name.size <= max_name_size
  claim result.size() == name.size
  claim if name.size > max_short_size {
    result.low == name.size and result.high == xxh.xxh64(name)
  } else {
    every k in 1..16 { byte_of(result.low, result.high, k) == padded_byte(name, k) }
  }

  if name.size > max_short_size { return Key { low: u64(name.size), high: xxh.xxh64(name) } }
  (low, high) = last_words(name)
  Key { low: low | u64(name.size), high }
}

// For each size of a short name, the bits of the last 16 bytes that it takes up.
const name_masks: [Key; 16] = make_masks()

fn make_masks() -> [Key; 16] {
  var all = [no_name; 16]
  for size in 0..16 {
    (low, high) = last_words(List.filled(size, u8(255)))
    all[size] = Key { low, high }
  }

  all
}

// Returns the key of what follows a path's last slash, or none if that's a long name.
pub inline fn Key.after_last_slash(path: Str) -> Key? {
  claim if result is some(key) {
    start = path.size - key.size()
    start >= 0
      and (start == 0 or path[start - 1] == '/')
      and (every i in start..path.size { path[i] != '/' })
      and key == Key.of(path[start..])
  }

  if path.size < 16 { return Key.of(path.cut_last('/').1 else path) }

  end = path.bytes[path.size - 16..]
  size = try size_after_slash(end)
  key = Key.of_last(end, size)
  proof same_bytes_make_one_key(key, Key.of(path[path.size - size..]))
  key
}

proof fn same_bytes_make_one_key(a: Key, b: Key) {
  require a.size() == b.size()
  require every k in 1..16 { byte_of(a.low, a.high, k) == byte_of(b.low, b.high, k) }
  claim a == b
}

// Counts the bytes that follow the last slash among these 16, if there is one.
inline fn size_after_slash(end: [u8]) -> Size? {
  require end.size == 16
  claim if result is some(size) {
    size < 16 and end[15 - size] == '/' and every i in 16 - size..16 { end[i] != '/' }
  }

  slashes = masks.bitmask_x16(k => end[k] == '/')
  if slashes == 0 { none } else { slashes.leading_zeros() }
}

// Returns the key of the name that takes up the last `size` of these 16 bytes.
inline fn Key.of_last(end: [u8], size: Size) -> Key {
  require end.size == 16, size < 16
  claim result.size() == size
  claim every k in 1..16 {
    byte_of(result.low, result.high, k) == if k < 16 - size { 0 } else { end[k] }
  } by {
    cases size
  }

  mask = name_masks[size]
  Key { low: (end.load_le64(0) & mask.low) | u64(size), high: end.load_le64(8) & mask.high }
}

// Returns the last 16 bytes, with zeros before them if there are fewer.
pub inline fn last_words(bytes: [u8]) -> (u64, u64) {
  claim every k in 0..16 { byte_of(result.0, result.1, k) == padded_byte(bytes, k) }

  size = bytes.size
  if size >= 16 {
    return (bytes.load_le64(size - 16), bytes.load_le64(size - 8))
  }

  if size > 8 {
    return (bytes.load_le64(0) <<% (8 * (16 - size)), bytes.load_le64(size - 8))
  }

  if size > 0 { (0, bytes.load_le64_padded() <<% (8 * (8 - size))) } else { (0, 0) }
}

// Two runs of bytes that have one size and the same last words can only differ before those.
pub proof fn last_words_tell_apart(a: [u8], b: [u8]) {
  require a.size == b.size, last_words(a) == last_words(b)
  claim a[max(0, a.size - 16)..] == b[max(0, a.size - 16)..]
}

pub inline fn Key.size(self) -> Size { Int(@low & 255) }

inline fn Key.is_long(self) -> Bool { @size() > max_short_size }

inline fn Key.index(self) -> u32 { u32(@low >> 32) }

pub inline fn Key.hash(self) -> u64 {
  if @is_long() { @high } else { mix(@low, @high) }
}

// A factor of zero would give many names one hash. Both constants have bytes that text never does.
inline fn mix(low: u64, high: u64) -> u64 {
  (a, b) = (low ^ 0xa076_1dff_78bd_642f, high ^ 0xfe03_7ed1_a0b4_28db)
  (a *% b) ^ a.mul_high(b)
}

// The text of each long name that's in use.
pub type Names { long: Pool<Text> }

pub fn Names.new() -> Names { Names { long: Pool.new() } }

pub spec fn Names.stands_for(self, stored: Key, name: Str) -> Bool {
  name.size <= max_name_size
    and if name.size > max_short_size {
      stored.size() == name.size
        and stored.high == xxh.xxh64(name)
        and @long.get(stored.index()) is some(text)
        and text == name
    } else {
      stored == Key.of(name)
    }
}

// No two names are ever taken for each other.
pub proof fn stands_for_one_name(names: Names, stored: Key, a: Str, b: Str) {
  require names.stands_for(stored, a), names.stands_for(stored, b)
  claim a == b
}

// Takes a name with its key, and returns the key to store.
pub inline fn Names.add(edit self, key: Key, name: Str) -> Key {
  claim result.size() == key.size()
  claim if name.size <= max_name_size and key == Key.of(name) {
    @stands_for(result, name) and result.hash() == key.hash()
  }

  claim every stored: Key {
    every other: Text {
      if (old self).stands_for(stored, other) { @stands_for(stored, other) }
    }
  }

  if key.is_long() { Key { ..key, low: key.low | (u64(@long.add(name)) << 32) } } else { key }
}

pub inline fn Names.remove(edit self, stored: Key) {
  if stored.is_long() { _ = @long.remove(stored.index()) }
}

// Says whether a stored key stands for this name, whose own key is `key`.
pub inline fn Names.matches(self, stored: Key, key: Key, name: Str) -> Bool {
  claim if result { stored.size() == key.size() }
  claim if name.size <= max_name_size and key == Key.of(name) {
    result == @stands_for(stored, name)
  }

  if stored.high != key.high { return false }
  if key.is_long() {
    stored.size() == key.size() and @long.at(stored.index()) == name
  } else {
    stored.low == key.low
  }
}

// Says whether two stored keys stand for one name.
pub fn Names.are_same(self, a: Key, b: Key) -> Bool {
  if b.is_long() { @matches(a, b, @long.at(b.index())) } else { a == b }
}

// Orders stored names by their bytes.
pub inline fn Names.is_before(self, a: Key, b: Key) -> Bool {
  if a.size() == b.size() and not a.is_long() {
    return (a.low.swap_bytes(), a.high.swap_bytes()) < (b.low.swap_bytes(), b.high.swap_bytes())
  }

  @is_spelled_before(a, b)
}

fn Names.is_spelled_before(self, a: Key, b: Key) -> Bool {
  (a_bytes, b_bytes) = (a.bytes(), b.bytes())
  first = if a.is_long() { @long.at(a.index()).bytes } else { a_bytes[16 - a.size()..] }
  first.less(if b.is_long() { @long.at(b.index()).bytes } else { b_bytes[16 - b.size()..] })
}

inline fn Key.bytes(self) -> [u8; 16] {
  claim every k in 0..16 { result[k] == byte_of(@low, @high, k) }

  var bytes = [u8(0); 16]
  bytes.store_le64(0, @low)
  bytes.store_le64(8, @high)
  bytes
}

pub fn Names.text(self, stored: Key) -> Text {
  claim every name: Text {
    if @stands_for(stored, name) { result == name }
  }

  if stored.is_long() { return @long.at(stored.index()) }
  bytes = stored.bytes()
  bytes[16 - stored.size()..].utf8() else panic("the key was made from text")
}
