type Name = Text where it.size <= max_name_size
type Sample = block(u32, u32, List<u8>) | inode(u32, u32, Kind, Size, Name) | removal(u32)

fn entry_of(sample: Sample) -> Entry {
  match sample {
    :block(inode, index, contents) =>
      :block(Block { inode, index, size: u16(contents.size), checksum: block_checksum(contents) })
    :inode(number, parent, kind, size, name) => :inode(Inode { number, parent, kind, size, name })
    :removal(number) => :removal(number)
  }
}

fn contents_of(sample: Sample) -> List<u8> {
  if sample is :block(_, _, contents) { contents } else { [] }
}

fn Builder.add(edit self, entry: Entry, contents: [u8]) {
  @add_contents(contents)
  match entry {
    :block(block) => @add_block(block)
    :inode(inode) => @add_inode(inode)
    :removal(number) => @add_removal(number)
  }
}

test "a chunk reads back as it was built" (samples: List<Sample>, link: u64) {
  size = frame_size + samples.sum(sample => entry_of(sample).weight())
  padded = size.round_up(sector_size)
  var builder = Builder.new(sector_size + padded, sector_size)
  for sample in samples { builder.add(entry_of(sample), contents_of(sample)) }
  expect builder.has_room(padded - size) and not builder.has_room(padded - size + 1)
  builder.seal(link)

  bytes = builder.sealed()
  header = Header.read(bytes)
  summary = header.summary_in(bytes) else panic("the chunk is sound")
  expect header.checksum == xxh.xxh64(summary, seed: seed_of(bytes)) and header.link == link
  expect header.is_whole(bytes)
  expect header.chunk_size() == bytes.size and bytes.size == padded

  entries = read_entries(summary)
  expect entries.size == samples.size
  for i, (entry, offset) in entries {
    expect entry == entry_of(samples[i])
    expect bytes[offset..].starts_with(contents_of(samples[i]))
  }
}

fn is_sound(bytes: [u8]) -> Bool { Header.read(bytes).summary_in(bytes) is not none }

test "a changed bit in a header, a digest or a summary is noticed" {
  var builder = Builder.new(sector_size, 0)
  builder.add(:inode(Inode { number: 1, parent: 0, kind: :file, size: 0, name: "loaf" }), [])
  size = frame_size + inode_entry_size + "loaf".size
  builder.seal(7)
  expect is_sound(builder.sealed())

  for bit in 0..8 * size {
    var bytes = copy builder.sealed()
    bytes[bit / 8] ^= u8(1) << (bit % 8)
    expect not Header.read(bytes).is_whole(bytes)
    expect is_sound(bytes) == (header_size <= bit / 8 < frame_size)
  }
}

expect not is_sound([u8(0); sector_size])

test "no bytes make the reader of summaries panic" (bytes: List<u8>) {
  _ = read_entries(bytes) catch e { expect e is :damaged(_) }
}
