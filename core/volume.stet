// The state of a mounted file system, and the two changes that every call comes down to: putting an
// inode with some of its blocks, and removing one. `put` and `remove` log a change and then apply
// it. Rolling forward only applies them. So does a clearing that's too large to log, which takes a
// checkpoint instead.

import ./checkpoint_format { Encoded }
import ./chunk { Block, Entry, Inode }
import ./layout { Layout }
import ./log { Extent, Log, total_weight }
import ./policy
import ./reading { read_part }
import ./session { Session }
import ./tree { Location, Tree }
import ./usage { Place }

// What's been done since mounting. Both counts of bytes include inodes and summaries' entries.
pub data Stats {
  logged_bytes: Size = 0,     // What the caller's changes added to the log.
  recopied_bytes: Size = 0,   // What the cleaner moved.
  segments_copied: Size = 0,  // This leaves out those that were freed with nothing to move.
  checkpoints: Size = 0,
}

pub data Volume {
  log: Log,
  tree: Tree,
  stats: Stats = Stats {},
  clock: Size = 0,  // Counts the changes since formatting, and is what ages are measured by.
  serial: Size = 0,  // The number of the last checkpoint. They count up from the disk's secret.
  last_checkpoint: Encoded? = none,  // This is kept since both copies on the drive may go bad.

  // Whether the next sync has to write both copies of the checkpoint again, with a postscript. A
  // check sets this if the log has damage that could pass for a torn tail, or if neither copy is
  // whole.
  needs_postscript: Bool = false,
}

pub fn Volume.new(layout: Layout, session: Session) -> Volume {
  Volume { log: Log.new(layout, session), tree: Tree.new() }
}

// This is what the cleaner relies on. It holds between any two changes.
pub fn Volume.is_sound(self) -> Bool {
  @log.has_two_heads()
    and @log.usage.live_bytes <= @log.capacity
    and @log.usage.free_count >= @log.layout.reserve()
}

// Says that all the tree refers to is live, so that no segment with any of it can be freed.
pub spec fn Volume.is_all_live(self) -> Bool { @tree.is_live_in(@log.usage.owners) }

pub spec fn Volume.is_unchanged_from(self, before: Volume) -> Bool {
  identical(self, Volume { ..before, tree: @tree }) and @tree.has_same_files(before.tree)
}

pub spec fn Volume.can_log(self, weight: Int) -> Bool {
  policy.can_log(@log.layout, @log.usage.free_count, @log.room(:hot), weight)
}

// Returns a file's bytes from `start` up to `end`, and reads only the blocks that hold them.
pub fn Volume.read(self, number: u32, start: Size, end: Size) -> List<u8> {
  require start <= end <= @tree.size(number)

  read_part(@log.layout.block_size(), start, end, (first, count) => {
    @log.read(List.filled_by(count, i => @tree.extent(number, first + i)))
  })
}

pub inline fn Volume.read_whole(self, number: u32) -> List<u8> {
  if @tree.only_extent(number) is some(only) { return @log.read_block(only) }
  @read(number, 0, @tree.size(number))
}

// Returns how many bytes of the log `put` would take.
pub fn Volume.weight_of(self, inode: Inode, contents: [u8]) -> Size {
  blocks = contents.size.ceil_div(@log.layout.block_size())
  Entry.inode(inode).weight() + blocks * chunk.block_entry_size + contents.size
}

// Saves an inode, and `contents` as its blocks from index `first` on.
pub fn Volume.put(edit self, inode: Inode, first: Size, contents: [u8]) {
  proved require @is_sound() and @is_all_live()
  proved require @log.usage.live_bytes + @weight_of(inode, contents) <= @log.capacity
  proved require @can_log(@weight_of(inode, contents))
  claim if succeeds {
    @is_sound() and @is_all_live() and @log.ends_with(:hot, :inode(inode))
  }

  var extents = List<Extent>()
  block_size = @log.layout.block_size()
  for index in 0..contents.size.ceil_div(block_size) {
    invariant @log.has_logged(old @log) and extents.size == index
    invariant total_weight(extents)
      == index * chunk.block_entry_size + min(index * block_size, contents.size)
    invariant @can_log(@weight_of(inode, contents) - total_weight(extents))

    bytes = contents[index * block_size..min((index + 1) * block_size, contents.size)]
    block = Block {
      inode: inode.number,
      index: u32(first + index),
      size: u16(bytes.size),
      checksum: chunk.block_checksum(bytes),
    }

    extents.push(@log.add_block(:hot, block, bytes, @clock))
  }

  place = @log.add_inode(:hot, inode, @clock)
  @apply_put(inode, place, first, extents)
  @stats.logged_bytes += @weight_of(inode, contents)
}

// Says that the log ends with the inode of a file that has this name and size.
spec fn Volume.has_logged_file(self, at: Location, number: u32, size: Int) -> Bool {
  0 <= size <= 1 << 56 and @log.ends_with(:hot, :inode(Inode {
    number,
    parent: at.parent,
    kind: :file,
    size,
    name: at.name,
  }))
}

// Says that a file's last block has this index, and is in memory with these contents.
spec fn Volume.has_last_block(self, number: u32, index: Int, contents: [u8]) -> Bool {
  @tree.last_block(number) is some((found, extent))
    and found == index
    and @log.keeps(extent, contents)
}

// Most changes are to one block, and fit in the open segment with no cleaning. The `try_` methods
// do just what `put` would with such a change, and return false for any other.
pub inline fn Volume.try_write(edit self, at: Location, contents: [u8]) -> Bool {
  proved require @is_all_live() and @tree.leads_to(at)
  claim @is_all_live()
  claim if result {
    @has_logged_file(at, at.number else (old @tree).next_number(), contents.size)
  } else {
    identical(self, old self)
  }

  claim if result {
    @has_last_block(at.number else (old @tree).next_number(), 0, contents)
  }

  claim if (old self).is_sound() { @is_sound() }

  if contents.is_empty() or not @fits_at_once(at, contents.size) { return false }
  if at.number is some(existing) and @tree.block_count(existing) != 1 { return false }

  number = at.number else @tree.unused_number()
  inode = Inode { number, parent: at.parent, kind: :file, size: contents.size, name: at.name }
  checksum = chunk.block_checksum(contents)
  @log.add_contents(contents)
  (extent, place) =
    @log_small_change(Block { inode: number, index: 0, size: u16(contents.size), checksum }, inode)
  if at.number is none {
    @tree.add_small_file(inode, at.key, place, extent, @log.usage.owners)
  } else {
    @tree.replace_last_block(number, place, extent, edit @log.usage)
  }

  true
}

pub inline fn Volume.try_append(edit self, at: Location, bytes: [u8]) -> Bool {
  proved require @is_all_live() and @tree.leads_to(at)
  claim (succeeds and result) or identical(self, old self)
  claim @is_all_live()
  claim if (old self).is_sound() { @is_sound() }

  number = at.number else return false
  if @tree.only_extent(number) is some(only) { return @try_extend(at, number, 0, only, bytes) }
  @try_append_to_many(at, number, bytes)
}

fn Volume.try_append_to_many(edit self, at: Location, number: u32, bytes: [u8]) -> Bool {
  proved require @is_all_live() and @tree.leads_to(at) and at.number == number
  claim @is_all_live()

  count = @tree.block_count(number)
  count > 0 and @try_extend(at, number, u32(count - 1), @tree.extent(number, count - 1), bytes)
}

// Adds bytes to a file's last block, which has the given index.
inline fn Volume.try_extend(
  edit self,
  at: Location,
  number: u32,
  index: u32,
  last: Extent,
  bytes: [u8],
) -> Bool {
  proved require @is_all_live() and @tree.leads_to(at) and at.number == number
  proved require @tree.last_block(number) == (index, last)
  claim @is_all_live()
  claim if (old self).is_sound() { @is_sound() }
  claim if succeeds and result {
    @has_logged_file(at, number, index * @log.block_size + last.size() + bytes.size)
  } else {
    identical(self, old self)
  }

  // If the last block was in memory, the file now ends with what that held and the new bytes.
  claim every before: List<u8> {
    if succeeds and result and (old @log).keeps(last, before) {
      @has_last_block(number, index, before + bytes)
    }
  }

  size = last.size() + bytes.size
  if bytes.is_empty() or not @fits_at_once(at, size) { return false }

  checksum = chunk.extended_checksum(last.checksum, bytes)
  @log.repeat_contents(last)
  @log.add_contents(bytes)
  block = Block { inode: number, index, size: u16(size), checksum }
  file_size = Int(index) * @log.block_size + size
  inode = Inode { number, parent: at.parent, kind: :file, size: file_size, name: at.name }
  (extent, place) = @log_small_change(block, inode)
  @tree.replace_last_block(number, place, extent, edit @log.usage)
  true
}

inline fn Volume.fits_at_once(self, at: Location, size: Size) -> Bool {
  weight = chunk.block_entry_size + size + chunk.inode_entry_size + at.name.size
  size <= @log.block_size
    and @log.has_room(:hot, weight)
    and @log.usage.live_bytes + weight <= @log.capacity
}

inline fn Volume.log_small_change(edit self, block: Block, inode: Inode) -> (Extent, Place) {
  logged = @log.add_small_change(block, inode, @clock)
  @clock += 1
  @stats.logged_bytes += Entry.block(block).weight() + Entry.inode(inode).weight()
  logged
}

pub inline fn Volume.remove(edit self, number: u32) {
  proved require @is_sound() and @is_all_live() and @can_log(chunk.removal_entry_size)
  claim if succeeds { @is_all_live() }
  claim if succeeds { @is_sound() and @log.ends_with(:hot, :removal(number)) }

  @log.add_removal(number)
  @apply_removal(number)
  @stats.logged_bytes += Entry.removal(number).weight()
}

pub fn Volume.apply_put(edit self, inode: Inode, place: Place, first: Size, extents: [Extent]) {
  proved require @is_all_live() and place.weight == Entry.inode(inode).weight()
  claim @is_all_live()

  @tree.put_inode(inode, place, edit @log.usage)
  if inode.kind == :file {
    count = inode.size.ceil_div(@log.layout.block_size())
    @tree.put_blocks(inode.number, first, extents, count, edit @log.usage)
  }

  @clock += 1
}

pub inline fn Volume.apply_removal(edit self, number: u32) {
  proved require @is_all_live()
  claim @is_all_live()

  @tree.remove(number, edit @log.usage)
  @clock += 1
}
