import random

// With few hashes, groups overflow and wrap around the end of the table.
test "a table holds what a set would, however many children share a hash" (seed: u32, spread: u8) {
  var rng = random.new(seed), directory = Directory.new(), expected = Set<u32>()
  hashes = List.filled_by(1 + Int(spread), _ => rng.next())
  for _ in 0..600 {
    number = u32(rng.below(300))
    hash = hashes[number % hashes.size]
    expect (directory.find(hash, other => other == number) == number) == expected.has(number)
    if expected.has(number) {
      directory.remove(hash, number, other => hashes[other % hashes.size])
      _ = expected.swap_remove(number)
    } else {
      directory.add(hash, number, other => hashes[other % hashes.size])
      expected.add(number)
    }
  }

  expect directory.numbers().sorted() == expected.keys().sorted()
    and directory.size == expected.size
}

test "a table stays small and right as it fills and drains" (seed: u32, spread: u16) {
  var rng = random.new(seed), directory = Directory.new(), expected = List<u32>(), next: u32 = 0
  hashes = List.filled_by(20 + Int(spread) % 2000, _ => rng.next())
  for _ in 0..8 {
    goal = rng.below(1 << rng.below(12))
    while expected.size < goal {
      directory.add(hashes[next % hashes.size], next, other => hashes[other % hashes.size])
      expected.push(next)
      next += 1
    }

    while expected.size > goal {
      number = expected.swap_remove(rng.below(expected.size))
      directory.remove(hashes[number % hashes.size], number, other => hashes[other % hashes.size])
    }

    expect directory.numbers().sorted() == expected.sorted()
    expect expected.all(n => directory.find(hashes[n % hashes.size], other => other == n) == n)
    expect directory.groups.size < 4 * (goal + 1)
  }
}
