// Copies tiny files and names. Their sizes vary at random, so a general copy, which branches on the
// size, spends longer guessing wrong than moving bytes. These move a fixed amount instead.

const row_size = 32

const tiny_size = 8 * row_size

// The bytes from `start` to `end` are now the source's, and the others are as they were.
spec fn is_copied(before: [u8], after: [u8], source: [u8], start: Int, end: Int) -> Bool {
  after.size == before.size and 0 <= start and end <= source.size and every i, byte in after {
    byte == if start <= i < end { source[i] } else { before[i] }
  }
}

inline fn copy_row(edit target: [u8], source: [u8], at: Size) {
  require at + row_size <= source.size, at + row_size <= target.size
  claim is_copied(old target, target, source, at, at + row_size)

  var row = [u8(0); row_size]
  for k in 0..row_size { row[k] = source[at + k] }
  for k in 0..row_size { target[at + k] = row[k] }
}

inline fn copy_word(edit target: [u8], source: [u8], at: Size) {
  claim is_copied(old target, target, source, at, at + 8)

  target.store_le64(at, source.load_le64(at))
}

// Does what `copy_from` does.
pub inline fn copy_short(edit target: [u8], source: [u8]) {
  require target.size == source.size
  claim target == source
  claim never panics

  size = source.size
  if 8 <= size <= 16 {
    copy_word(edit target, source, 0)
    copy_word(edit target, source, size - 8)
  } else if 16 < size <= row_size {
    copy_word(edit target, source, 0)
    copy_word(edit target, source, 8)
    copy_word(edit target, source, size - 16)
    copy_word(edit target, source, size - 8)
  } else if row_size < size <= tiny_size {
    for k in 0..tiny_size / row_size {
      invariant every i in 0..min(k * row_size, size) { target[i] == source[i] }

      copy_row(edit target, source, min(k * row_size, size - row_size))
    }
  } else {
    target.copy_from(source)
  }
}

// Copies the first `size` bytes, and may overwrite more of the target.
pub inline fn copy_at_least(edit target: [u8], source: [u8], size: Size) {
  require size <= source.size, size <= target.size
  claim target[..size] == source[..size]
  claim never panics

  if size <= tiny_size and source.size >= tiny_size and target.size >= tiny_size {
    for k in 0..tiny_size / row_size { copy_row(edit target, source, k * row_size) }
  } else {
    target[..size].copy_from(source[..size])
  }
}
