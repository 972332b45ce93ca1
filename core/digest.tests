test "a digest depends on every bit of the key and of both runs" (key: u64, seed: u32) {
  var rng = random.new(seed)
  var bytes = rng.bytes(1 + rng.below(2000))
  cut = rng.below(bytes.size + 1)
  digest = keyed_digest(key, bytes[..cut], bytes[cut..])
  expect keyed_digest(key ^ (u64(1) << rng.below(64)), bytes[..cut], bytes[cut..]) != digest

  bytes[rng.below(bytes.size)] ^= u8(1) << rng.below(8)
  expect keyed_digest(key, bytes[..cut], bytes[cut..]) != digest
}

// Digests are on the disk, so a library that changed its answers would make every log look torn.
expect keyed_digest(7, "crust".repeat(250), "crumb".repeat(7)) == 7808066364336820294
