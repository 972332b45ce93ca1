// The state of a mounted file system, and the two changes that every call comes down to: putting an
// inode with some of its blocks, and removing one. Each is logged first and then applied.

import ./chunk { Block, Entry, Inode }
import /core/layout { Layout }
import ./log { Extent, Log }
import ./tree { Tree }
import ./usage { Place }

// What's been done since mounting. Both counts of bytes include inodes and summaries' entries.
pub data Stats {
  logged_bytes: Size = 0,     // What the caller's changes added to the log.
  recopied_bytes: Size = 0,   // What the cleaner moved.
  segments_copied: Size = 0,  // This leaves out those that were freed with nothing to move.
  checkpoints: Size = 0,
}

pub data Volume {
  log: Log,
  tree: Tree,
  stats: Stats = Stats {},
  clock: Size = 0,   // Counts the changes since formatting, and is what ages are measured by.
  serial: Size = 0,  // The number of the last checkpoint.
}

pub fn Volume.new(layout: Layout) -> Volume { Volume { log: Log.new(layout), tree: Tree.new() } }

// Returns a file's bytes from `start` up to `end`, and reads only the blocks that hold them.
pub fn Volume.read(self, number: u32, start: Size, end: Size) -> List<u8> {
  require start <= end <= @tree.node(number).size

  if start == end { return [] }
  block_size = @log.layout.block_size()
  first = start / block_size
  var bytes = @log.read(@tree.extents(number)[first..end.ceil_div(block_size)])
  bytes.truncate(end - first * block_size)
  bytes.remove_range(0, start - first * block_size)
  bytes
}

// Returns how many bytes of the log `put` would take.
pub fn Volume.weight_of(self, inode: Inode, contents: [u8]) -> Size {
  blocks = contents.size.ceil_div(@log.layout.block_size())
  Entry.inode(inode).weight() + blocks * chunk.block_entry_size + contents.size
}

// Saves an inode, and `contents` as its blocks from index `first` on.
pub fn Volume.put(edit self, inode: Inode, first: Size, contents: [u8]) {
  var extents = List<Extent>()
  for bytes in contents.chunks(@log.layout.block_size()) {
    block = Block {
      inode: inode.number,
      index: u32(first + extents.size),
      size: u16(bytes.size),
      checksum: chunk.block_checksum(bytes),
    }

    extents.push(@log.add_block(:hot, block, bytes, @clock))
  }

  place = @log.add_inode(:hot, inode, @clock)
  @apply_put(inode, place, first, extents)
  @stats.logged_bytes += @weight_of(inode, contents)
}

pub fn Volume.remove(edit self, number: u32) {
  @log.add_removal(number)
  @apply_removal(number)
  @stats.logged_bytes += Entry.removal(number).weight()
}

pub fn Volume.apply_put(edit self, inode: Inode, place: Place, first: Size, extents: [Extent]) {
  @tree.put_inode(inode, place, edit @log.usage)
  if inode.kind == :file {
    count = inode.size.ceil_div(@log.layout.block_size())
    @tree.put_blocks(inode.number, first, extents, count, edit @log.usage)
  }

  @clock += 1
}

pub fn Volume.apply_removal(edit self, number: u32) {
  @tree.remove(number, edit @log.usage)
  @clock += 1
}
