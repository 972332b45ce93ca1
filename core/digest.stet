// The hash by which a torn write is known. The bytes that such a write leaves were once a file's,
// so they may have been chosen to match. That's easy for a CRC, and for xxHash even without knowing
// its seed. This hash's collisions depend on its key.
//
// SipHash alone would slow the log down. So, as in UMAC, the much faster NH first shrinks each
// piece to 16 bytes, on which two different pieces agree for about one pad in 2^64.

import random
import siphash { siphash13 }
import u128 { U128, mul_wide }

const piece_size = 512
const pair_size = 16

type Pad = [u64; piece_size / 8]

// Hashes two runs of bytes. The first has to say how long each is.
pub fn keyed_digest(key: u64, first: [u8], second: [u8]) -> u64 {
  var rng = random.new(key), pad: Pad = [0; piece_size / 8]
  for i in 0..min(max(first.size, second.size), piece_size) / 8 { pad[i] = rng.next() }
  sip_key = U128 { low: key }.le_bytes()
  absorb(sip_key, pad, absorb(sip_key, pad, 0, first), second)
}

fn absorb(sip_key: [u8; 16], pad: Pad, so_far: u64, bytes: [u8]) -> u64 {
  var hash = so_far
  pairs_end = bytes.size.round_down(pair_size)
  for piece in bytes[..pairs_end].chunks(piece_size) {
    hash = siphash13(sip_key, hash, nh(pad, piece).le_bytes())
  }

  siphash13(sip_key, hash, bytes[pairs_end..])
}

fn nh(pad: Pad, piece: [u8]) -> U128 {
  require piece.size <= piece_size

  var sum = u128.zero
  for i in 0..piece.size / pair_size {
    left = piece.load_le64(pair_size * i) +% pad[2 * i]
    right = piece.load_le64(pair_size * i + 8) +% pad[2 * i + 1]
    sum = sum.wrapping_add(mul_wide(left, right))
  }

  sum
}
