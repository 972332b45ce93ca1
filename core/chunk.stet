// A segment is filled by one sequential write, or by several if there are syncs along the way.
// Each of those is a chunk:
//
//     header | blocks, end to end | digest | summary | zeros, to the end of the sector
//
// The summary has an entry for each block, which says who owns it. Inodes and removals are small
// enough to be entries themselves. The header's checksum covers the summary, and the summary has
// each block's checksum, so a block can be checked without reading the rest of its chunk.
//
// Those checksums can't tell a torn write, since the older bytes that it leaves may have the same
// CRC. All files of one size that end with their own CRC do. So the digest hashes the blocks and
// the summary, and its key is the link, which a file's writer can't foresee. The header counts it
// with the blocks.

import crc
import xxh
import ../drive { sector_size }
import ./copying { copy_at_least, copy_short }
import ./digest { keyed_digest }
import ./error { Error }

pub const header_size = 24
const digest_size = 8
pub const frame_size = header_size + digest_size  // What a chunk takes besides its entries.
pub const max_name_size = 255
pub const block_entry_size = 15
pub const inode_entry_size = 18  // The name comes on top of this.
pub const removal_entry_size = 5

const block_tag: u8 = 1
const file_tag: u8 = 2
const directory_tag: u8 = 3
const removal_tag: u8 = 4

pub type Kind = file | directory

// An inode holds its own name and parent, so a directory needs no blocks. It doesn't say where its
// blocks are, so the cleaner can move those without rewriting it.
pub data Inode { number: u32, parent: u32, kind: Kind, size: Size, name: Str }

pub data Block { inode: u32, index: u32, size: u16, checksum: u32 }

// Every change is logged as its blocks and then one inode or removal, which commits it.
pub type Entry = block(Block) | inode(Inode) | removal(u32)

pub inline fn block_checksum(contents: [u8]) -> u32 { crc.crc32c(0, contents) }

// Returns the checksum of a block once more bytes are added to it.
pub inline fn extended_checksum(checksum: u32, more: [u8]) -> u32 { crc.crc32c(checksum, more) }

// Returns how many bytes of a segment this takes, along with its block if it has one.
pub inline fn Entry.weight(self) -> Size {
  match self {
    :block(block) => block_entry_size + Int(block.size)
    :inode(inode) => inode_entry_size + inode.name.size
    :removal(_) => removal_entry_size
  }
}

// Says that these bytes are how a summary has this entry.
pub spec fn spells(bytes: [u8], entry: Entry) -> Bool {
  bytes.size == size_in_summary(entry) and match entry {
    :block(block) => bytes[0] == block_tag
      and bytes.load_le32(1) == block.inode
      and bytes.load_le32(5) == block.index
      and bytes.load_le16(9) == block.size
      and bytes.load_le32(11) == block.checksum
    :inode(inode) => bytes[0] == (if inode.kind == :file { file_tag } else { directory_tag })
      and bytes.load_le32(1) == inode.number
      and bytes.load_le32(5) == inode.parent
      and bytes.load_le64(9) == inode.size
      and bytes[17] == inode.name.size
      and bytes[inode_entry_size..] == inode.name.bytes
    :removal(number) => bytes[0] == removal_tag and bytes.load_le32(1) == number
  }
}

spec fn size_in_summary(entry: Entry) -> Int {
  if entry is :block(_) { block_entry_size } else { entry.weight() }
}

// Gathers a segment's chunks in memory, each at the offset that it has in the segment. So once a
// chunk has been written, its blocks are still here.
pub type Builder {
  pub readonly bytes: List<u8>,
  pub readonly start: Size,  // Where the current chunk starts.
  pub readonly end: Size,    // Where its next block goes.
  summary: List<u8>,
  summary_size: Size = 0,
}
  claim @start + header_size <= @end
  claim @summary_size <= @summary.size

pub fn Builder.new(segment_size: Size, start: Size) -> Builder {
  Builder {
    bytes: List.filled(segment_size, u8(0)),
    start,
    end: start + header_size,
    summary: List.filled(segment_size, u8(0)),
  }
}

pub spec fn Builder.entries(self) -> [u8] { @summary[..@summary_size] }

pub spec fn Builder.ends_with(self, entry: Entry) -> Bool {
  @has_entry_before(@summary_size, entry)
}

spec fn Builder.has_entry_before(self, end: Int, entry: Entry) -> Bool {
  start = end - size_in_summary(entry)
  0 <= start and end <= @summary_size and spells(@summary[start..end], entry)
}

// Says that the chunk has all that it had, in the same places.
pub spec fn Builder.has_kept(self, before: Builder) -> Bool {
  @start == before.start
    and before.end <= @end
    and @bytes.size == before.bytes.size
    and before.entries().is_prefix_of(@entries())
    and every at in 0..min(before.end, @bytes.size) {
      @is_in_header(at) or @bytes[at] == before.bytes[at]
    }
}

// The current chunk's header isn't filled in until it's sealed.
pub spec fn Builder.is_in_header(self, at: Int) -> Bool { @start <= at < @start + header_size }

// Says that these bytes are the whole chunk, as it should be on the drive.
pub spec fn Builder.is_sealed_in(self, chunk: [u8], link: u64) -> Bool {
  blocks_end = @end - @start
  summary_start = blocks_end + digest_size
  @end <= @bytes.size
    and chunk.size >= summary_start + @summary_size
    and chunk.load_le64(8) == link
    and chunk.load_le32(16) == summary_start - header_size
    and chunk.load_le32(20) == @summary_size
    and chunk[header_size..blocks_end] == @bytes[@start + header_size..@end]
    and chunk.load_le64(blocks_end) == keyed_digest(link, chunk[8..blocks_end], @entries())
    and chunk[summary_start..summary_start + @summary_size] == @entries()
    and chunk.load_le64(0) == xxh.xxh64(@entries(), seed: seed_of(chunk))
}

// Says that these bytes were added to the chunk's blocks, and that all before them is as it was.
pub spec fn Builder.has_added(self, before: Builder, contents: [u8]) -> Bool {
  @start == before.start
    and @end == before.end + contents.size
    and @end <= @bytes.size
    and @bytes.size == before.bytes.size
    and @bytes[..before.end] == before.bytes[..before.end]
    and @bytes[before.end..@end] == contents
}

pub fn Builder.is_empty(self) -> Bool {
  claim result == @entries().is_empty()

  @summary_size == 0
}

// What's left of the segment for blocks and their entries.
pub spec fn Builder.room(self) -> Int { max(0, @bytes.size - @end - digest_size - @summary_size) }

// Says whether entries of this weight fit in what's left of the segment.
pub inline fn Builder.has_room(self, weight: Size) -> Bool {
  @end + digest_size + @summary_size + weight <= @bytes.size
}

// Adds to a block's contents, which `add_block` then has to describe.
pub inline fn Builder.add_contents(edit self, contents: [u8]) {
  claim @has_added(old self, contents)

  at = @end
  @end = at + contents.size
  copy_short(edit @bytes[at..at + contents.size], contents)
}

// Does the same with the first `size` bytes of the source.
pub inline fn Builder.copy_contents(edit self, source: [u8], size: Size) {
  claim size <= source.size and @has_added(old self, source[..size])

  at = @end
  @end = at + size
  copy_at_least(edit @bytes[at..], source, size)
}

// Does the same with contents from earlier in the segment.
pub inline fn Builder.repeat_contents(edit self, offset: Size, size: Size) {
  claim offset + size <= old @end <= old @bytes.size
  claim @has_added(old self, (old @bytes)[offset..offset + size])

  at = @end
  @end = at + size
  copy_at_least(edit @bytes[at..], @bytes[offset..at], size)
}

pub fn Builder.add_block(edit self, block: Block) {
  claim @has_kept(old self) and @ends_with(:block(block))

  encode_block(edit @next_entry(block_entry_size), block)
}

pub fn Builder.add_inode(edit self, inode: Inode) {
  claim @has_kept(old self) and @ends_with(:inode(inode))

  encode_inode(edit @next_entry(inode_entry_size + inode.name.size), inode)
}

pub inline fn Builder.add_block_and_inode(edit self, block: Block, inode: Inode) {
  claim @has_kept(old self) and @ends_with(:inode(inode))
  claim @has_entry_before(old @summary_size + block_entry_size, :block(block))

  edit entries = @next_entry(block_entry_size + inode_entry_size + inode.name.size)
  encode_block(edit entries, block)
  encode_inode(edit entries[block_entry_size..], inode)
}

inline fn encode_block(edit entry: [u8], block: Block) {
  entry[0] = block_tag
  entry.store_le32(1, block.inode)
  entry.store_le32(5, block.index)
  entry.store_le16(9, block.size)
  entry.store_le32(11, block.checksum)
}

inline fn encode_inode(edit entry: [u8], inode: Inode) {
  entry[0] = if inode.kind == :file { file_tag } else { directory_tag }
  entry.store_le32(1, inode.number)
  entry.store_le32(5, inode.parent)
  entry.store_le64(9, u64(inode.size))
  entry[17] = u8(inode.name.size)
  copy_short(edit entry[inode_entry_size..], inode.name)
}

pub inline fn Builder.add_removal(edit self, number: u32) {
  claim @has_kept(old self) and @ends_with(:removal(number))

  edit entry = @next_entry(removal_entry_size)
  entry[0] = removal_tag
  entry.store_le32(1, number)
}

inline fn Builder.next_entry(edit self, size: Size) -> edit [u8] {
  at = @summary_size
  @summary_size = at + size
  @summary[at..at + size]
}

// Finishes the current chunk.
pub fn Builder.seal(edit self, link: u64) {
  require @start % sector_size == 0
  claim @has_kept(old self) and @end == old @end and @summary_size == old @summary_size
  claim (old self).is_sealed_in(@sealed(), link)

  summary = @summary[..@summary_size]
  blocks_end = @end - @start
  summary_start = blocks_end + digest_size
  edit out = @bytes[@start..@start + (summary_start + summary.size).round_up(sector_size)]
  out.store_le64(8, link)
  out.store_le32(16, u32(summary_start - header_size))
  out.store_le32(20, u32(summary.size))
  out.store_le64(0, xxh.xxh64(summary, seed: seed_of(out)))
  out[summary_start..summary_start + summary.size].copy_from(summary)
  out[summary_start + summary.size..].fill(0)
  out.store_le64(blocks_end, keyed_digest(link, out[8..blocks_end], summary))
}

// Returns the chunk that was just sealed.
pub fn Builder.sealed(self) -> [u8] {
  @bytes[@start..(@end + digest_size + @summary_size).round_up(sector_size)]
}

// Gives up the segment's bytes, in exchange for memory of the same size.
pub fn Builder.swap_bytes(edit self, edit other: List<u8>) {
  require other.size == @bytes.size

  swap(edit @bytes, edit other)
}

// Starts an empty chunk at an offset.
pub fn Builder.start_at(edit self, start: Size) {
  @start = start
  @end = start + header_size
  @summary_size = 0
}

// A header as it was read, which may be garbage until `summary_in` accepts it. The link gives a
// hot chunk its place in the log. The offsets count from the start of the chunk.
pub type Header {
  pub readonly checksum: u64,
  pub readonly link: u64,
  summary_start: Size,
  summary_end: Size,
  seed: u64,
}

pub fn Header.read(bytes: [u8]) -> Header {
  require bytes.size >= header_size

  summary_start = header_size + Int(bytes.load_le32(16))
  Header {
    checksum: bytes.load_le64(0),
    link: bytes.load_le64(8),
    summary_start,
    summary_end: summary_start + Int(bytes.load_le32(20)),
    seed: seed_of(bytes),
  }
}

pub fn Header.chunk_size(self) -> Size { @summary_end.round_up(sector_size) }

// Returns the summary from bytes that start with this header, or none if either is torn or damaged.
pub fn Header.summary_in(self, bytes: [u8]) -> [u8]? {
  summary = try bytes.slice(@summary_start, @summary_end)
  if xxh.xxh64(summary, seed: @seed) == @checksum { summary } else { none }
}

// Says whether every part of the chunk that starts with this header reached the disk.
pub fn Header.is_whole(self, bytes: [u8]) -> Bool {
  summary = @summary_in(bytes) else return false
  blocks_end = @summary_start - digest_size
  bytes.load_le64(blocks_end) == keyed_digest(@link, bytes[8..blocks_end], summary)
}

// Does the same for a chunk from before digests had keys. Chosen bytes can pass this.
pub fn Header.is_whole_unkeyed(self, bytes: [u8]) -> Bool fails Error {
  summary = @summary_in(bytes) else return false
  var blocks_end = header_size
  for (entry, at) in read_entries(summary) {
    :block(block) = entry else continue
    blocks_end = at + block.size
    if block_checksum(bytes[at..blocks_end]) != block.checksum { return false }
  }

  // The earliest versions wrote no digest.
  blocks_end == @summary_start or bytes.le64(blocks_end) == xxh.xxh64(bytes[8..blocks_end])
}

// A sealed chunk's header is accepted, and gives the link and the entries that it was given.
pub proof fn sealed_chunk_reads_back(builder: Builder, chunk: [u8], link: u64) {
  require builder.is_sealed_in(chunk, link)
  claim Header.read(chunk).link == link
    and Header.read(chunk).summary_in(chunk) == builder.entries()
}

// The summary's checksum starts from this, so that it covers the header's other fields too.
fn seed_of(header: [u8]) -> u64 { xxh.xxh64(header[8..header_size]) }

// Goes through a summary's entries in order.
pub type Reader {
  rest: [u8],
  pub readonly offset: Size = header_size,  // Where in the chunk the next block's contents start.
}

pub fn Reader.new(summary: [u8]) -> Reader { Reader { rest: summary } }

pub inline fn Reader.is_at_end(self) -> Bool { @rest.is_empty() }

pub inline fn Reader.is_at_removal(self) -> Bool { @rest[0] == removal_tag }

// Passes over an entry, and returns its bytes.
pub inline fn Reader.skip(edit self) -> ignorable [u8] fails Error {
  rest = @rest
  tag = rest[0]
  var size = removal_entry_size
  if tag == block_tag {
    size = block_entry_size
    if rest.size >= size { @offset += rest.load_le16(9) }
  } else if tag == file_tag or tag == directory_tag {
    size = inode_entry_size
    if rest.size >= size { size += rest[17] }
  } else if tag != removal_tag {
    fail :damaged("an entry has an unknown tag")
  }

  if rest.size < size { fail :damaged("a summary is cut short") }
  @rest = rest[size..]
  rest[..size]
}

pub inline fn Reader.next(edit self) -> Entry fails Error { decode(@skip()) }

// An entry reads back as it was written.
pub proof fn entry_reads_back(bytes: [u8], entry: Entry) {
  require spells(bytes, entry)
  claim decode(bytes) == entry
}

fn decode(entry: [u8]) -> Entry fails Error {
  tag = entry[0]
  number = entry.load_le32(1)
  if tag == removal_tag { return :removal(number) }
  if tag == block_tag {
    size = entry.load_le16(9)
    return :block(Block {
      inode: number,
      index: entry.load_le32(5),
      size,
      checksum: entry.load_le32(11),
    })
  }

  size = Size.of(entry.load_le64(9)) else fail :damaged("a file's size is out of range")
  name = entry[inode_entry_size..].utf8() else fail :damaged("a name isn't text")
  kind: Kind = if tag == file_tag { :file } else { :directory }
  :inode(Inode { number, parent: entry.load_le32(5), kind, size, name })
}

// Returns a summary's entries, each with the offset in the chunk at which its contents would start.
pub fn read_entries(summary: [u8]) -> List<(Entry, Size)> fails Error {
  var entries = List<(Entry, Size)>(), reader = Reader.new(summary)
  while not reader.is_at_end() {
    offset = reader.offset
    entries.push((reader.next(), offset))
  }

  entries
}
