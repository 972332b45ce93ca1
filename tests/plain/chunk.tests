// A segment is filled by one sequential write, or by several if there are syncs along the way.
// Each of those is a chunk:
//
//     header | blocks, end to end | digest | summary | zeros, to the end of the sector
//
// The summary has an entry for each block, which says who owns it. Inodes and removals are small
// enough to be entries themselves. The header's checksum covers the summary, and the summary has
// each block's checksum, so a block can be checked without reading the rest of its chunk.

import crc
import cursor { Cursor }
import random
import siphash { siphash13 }
import u128 { U128, mul_wide }
import xxh
import /drive { sector_size }
import /core/error { Error }

pub const header_size = 24
pub const digest_size = 8
pub const max_name_size = 255
pub const block_entry_size = 15
pub const inode_entry_size = 18  // The name comes on top of this.
pub const removal_entry_size = 5

const block_tag: u8 = 1
const file_tag: u8 = 2
const directory_tag: u8 = 3
const removal_tag: u8 = 4

pub type Kind = file | directory

// An inode holds its own name and parent, so a directory needs no blocks. It doesn't say where its
// blocks are, so the cleaner can move those without rewriting it.
pub data Inode { number: u32, parent: u32, kind: Kind, size: Size, name: Str }

pub data Block { inode: u32, index: u32, size: u16, checksum: u32 }

// Every change is logged as its blocks and then one inode or removal, which commits it.
pub type Entry = block(Block) | inode(Inode) | removal(u32)

pub fn block_checksum(contents: [u8]) -> u32 { crc.crc32c(0, contents) }

// Returns how many bytes of a segment this takes, along with its block if it has one.
pub fn Entry.weight(self) -> Size {
  match self {
    :block(block) => block_entry_size + Int(block.size)
    :inode(inode) => inode_entry_size + inode.name.size
    :removal(_) => removal_entry_size
  }
}

// A chunk that's being gathered in memory. Its bytes start with room for the header.
pub type Builder {
  pub readonly bytes: List<u8> = List.filled(header_size, u8(0)),
  summary: List<u8> = [],
}

pub fn Builder.new() -> Builder { Builder {} }

pub fn Builder.is_empty(self) -> Bool { @summary.is_empty() }

// Returns the size so far, without the padding.
pub fn Builder.size(self) -> Size { @bytes.size + digest_size + @summary.size }

// Adds an entry. Only a block has contents.
pub fn Builder.add(edit self, entry: Entry, contents: [u8]) {
  require contents.size == if entry is :block(block) { block.size } else { 0 }

  @bytes.extend(contents)
  match entry {
    :block(block) => {
      @summary.push(block_tag)
      @summary.put_le32(block.inode)
      @summary.put_le32(block.index)
      @summary.put_le16(block.size)
      @summary.put_le32(block.checksum)
    }
    :inode(inode) => {
      @summary.push(if inode.kind == :file { file_tag } else { directory_tag })
      @summary.put_le32(inode.number)
      @summary.put_le32(inode.parent)
      @summary.put_le64(u64(inode.size))
      @summary.push(u8(inode.name.size))
      @summary.extend(inode.name)
    }
    :removal(number) => {
      @summary.push(removal_tag)
      @summary.put_le32(number)
    }
  }
}

// Turns `bytes` into the finished chunk, and returns its checksum.
pub fn Builder.seal(edit self, link: u64) -> u64 {
  @bytes.store_le64(8, link)
  @bytes.store_le32(16, u32(@bytes.size + digest_size - header_size))
  @bytes.store_le32(20, u32(@summary.size))
  checksum = xxh.xxh64(@summary, seed: seed_of(@bytes))
  @bytes.store_le64(0, checksum)
  @bytes.put_le64(digest_of(link, @bytes[8..], @summary))
  @bytes.extend(@summary)
  @bytes.grow_to(@bytes.size.round_up(sector_size), 0)
  checksum
}

// Starts the next chunk, in the same memory.
pub fn Builder.clear(edit self) {
  @bytes.truncate(header_size)
  @summary.clear()
}

// A header as it was read, which may be garbage until `summary_in` accepts it. The link gives a
// hot chunk its place in the log. The offsets count from the start of the chunk.
pub type Header {
  pub readonly checksum: u64,
  pub readonly link: u64,
  summary_start: Size,
  summary_end: Size,
  seed: u64,
}

pub fn Header.read(bytes: [u8]) -> Header {
  require bytes.size >= header_size

  summary_start = header_size + Int(bytes.load_le32(16))
  Header {
    checksum: bytes.load_le64(0),
    link: bytes.load_le64(8),
    summary_start,
    summary_end: summary_start + Int(bytes.load_le32(20)),
    seed: seed_of(bytes),
  }
}

pub fn Header.chunk_size(self) -> Size { @summary_end.round_up(sector_size) }

// Returns the summary from bytes that start with this header, or none if either is torn or damaged.
pub fn Header.summary_in(self, bytes: [u8]) -> [u8]? {
  summary = try bytes.slice(@summary_start, @summary_end)
  if xxh.xxh64(summary, seed: @seed) == @checksum { summary } else { none }
}

pub fn Header.matches_digest(self, bytes: [u8]) -> Bool {
  at = @summary_start - digest_size
  bytes.load_le64(at) == digest_of(@link, bytes[8..at], bytes[@summary_start..@summary_end])
}

// Chains SipHash over the NH of each 512 bytes of a run, and then over its last 15 or fewer.
fn digest_of(link: u64, blocks: [u8], summary: [u8]) -> u64 {
  key = U128 { low: link }.le_bytes()
  var hash: u64 = 0
  for run in [blocks, summary] {
    end = run.size - run.size % 16
    for piece in run[..end].chunks(512) {
      var pad = random.new(link), sum = u128.zero
      for pair in piece.chunks(16) {
        product = mul_wide(pair.load_le64(0) +% pad.next(), pair.load_le64(8) +% pad.next())
        sum = sum.wrapping_add(product)
      }

      hash = siphash13(key, hash, sum.le_bytes())
    }

    hash = siphash13(key, hash, run[end..])
  }

  hash
}

// The summary's checksum starts from this, so that it covers the header's other fields too.
fn seed_of(header: [u8]) -> u64 { xxh.xxh64(header[8..header_size]) }

// Returns a summary's entries, each with the offset in the chunk at which its contents would start.
pub fn read_entries(summary: [u8]) -> List<(Entry, Size)> fails Error {
  var entries = List<(Entry, Size)>(), input = cursor.new(summary), offset = header_size
  while not input.is_at_end() {
    entry = read_entry(edit input) catch cursor.Error(_) { fail :damaged("a summary is cut short") }
    entries.push((entry, offset))
    if entry is :block(block) { offset += block.size }
  }

  entries
}

fn read_entry(edit input: Cursor) -> Entry {
  tag = input.u8()
  number = input.le32()
  if tag == removal_tag { return :removal(number) }
  if tag == block_tag {
    index = input.le32()
    size = input.le16()
    return :block(Block { inode: number, index, size, checksum: input.le32() })
  }

  if tag != file_tag and tag != directory_tag { fail Error.damaged("an entry has an unknown tag") }
  parent = input.le32()
  size = Size.of(input.le64()) else fail Error.damaged("a file's size is out of range")
  name_size = input.u8()
  name = input.bytes(name_size).utf8() else fail Error.damaged("a name isn't text")
  :inode(Inode {
    number,
    parent,
    kind: if tag == file_tag { :file } else { :directory },
    size,
    name,
  })
}
