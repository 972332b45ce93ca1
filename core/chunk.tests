type Name = Text where it.size <= max_name_size
type Sample = block(u32, u32, List<u8>) | inode(u32, u32, Kind, Size, Name) | removal(u32)

fn entry_of(sample: Sample) -> Entry {
  match sample {
    :block(inode, index, contents) =>
      :block(Block { inode, index, size: u16(contents.size), checksum: block_checksum(contents) })
    :inode(number, parent, kind, size, name) => :inode(Inode { number, parent, kind, size, name })
    :removal(number) => :removal(number)
  }
}

fn contents_of(sample: Sample) -> List<u8> {
  if sample is :block(_, _, contents) { contents } else { [] }
}

test "a chunk reads back as it was built" (samples: List<Sample>, link: u64) {
  var builder = Builder.new()
  for sample in samples { builder.add(entry_of(sample), contents_of(sample)) }
  expect builder.size() == header_size + samples.sum(sample => entry_of(sample).weight())
  checksum = builder.seal(link)

  header = Header.read(builder.bytes)
  summary = header.summary_in(builder.bytes) else panic("the chunk is sound")
  expect header.checksum == checksum and header.link == link
  expect header.chunk_size() == builder.bytes.size and builder.bytes.size % sector_size == 0

  entries = read_entries(summary)
  expect entries.size == samples.size
  for i, (entry, offset) in entries {
    expect entry == entry_of(samples[i])
    expect builder.bytes[offset..].starts_with(contents_of(samples[i]))
  }
}

fn is_sound(bytes: [u8]) -> Bool { Header.read(bytes).summary_in(bytes) is not none }

test "a changed bit in a header or a summary is noticed" {
  var builder = Builder.new()
  builder.add(:inode(Inode { number: 1, parent: 0, kind: :file, size: 0, name: "loaf" }), [])
  size = builder.size()
  _ = builder.seal(7)
  expect is_sound(builder.bytes)

  for bit in 0..8 * size {
    var bytes = copy builder.bytes
    bytes[bit / 8] ^= u8(1) << (bit % 8)
    expect not is_sound(bytes)
  }
}

expect not is_sound([u8(0); sector_size])

test "no bytes make the reader of summaries panic" (bytes: List<u8>) {
  _ = read_entries(bytes) catch e { expect e is :damaged(_) }
}
