// This folder is a plain version of the file system, with no tuning and no claims. It has every
// call but `check`, so it writes no postscripts, and it has no rescue. The tests hold the real one
// to its answers and to the bytes that it writes. So a change to either has to be made here too,
// but don't share code between the two or make this one faster.

import ./checkpoint
import ./chunk { Entry, Inode }
import ./cleaner
import /core/error
import /core/layout { Layout }
import /core/session { Session }
import ./recovery
import ./tree { Location, root }
import ./volume { Volume }
import /drive { Drive, PowerCut }

pub type Error = error.Error
pub type Kind = chunk.Kind
pub type SegmentSize = layout.SegmentSize
pub type Stats = volume.Stats

// A directory's size is 0.
pub data Info { kind: Kind, size: Size }

// Both count bytes. A file uses its contents, its name, 18 bytes, and 15 for each of its blocks.
pub data Space { used: Size, capacity: Size }

// It's unique because a copy would write over the original's log.
pub unique type FileSystem { volume: Volume, is_halted: Bool = false }

// Erases the drive, and makes an empty file system on it.
pub fn FileSystem.format(segment_size: SegmentSize = 256 << 10) -> FileSystem fails Error | PowerCut
    uses Drive, Random {
  plan = Layout.plan(Drive.sector_count(), segment_size)
  session = Session.begin()
  plan.erase_drive(session)
  var volume = Volume.new(plan)
  checkpoint.save(edit volume)
  plan.save(session)  // This comes last, so a drive that's half formatted doesn't mount.
  FileSystem { volume }
}

// Opens the file system that's on the drive. Stop using any other that's open on it.
pub fn FileSystem.mount() -> FileSystem fails Error | PowerCut uses Drive, Random {
  FileSystem { volume: recovery.recover(Layout.load(Session.begin())) }
}

// Makes a file, or replaces its contents. The new ones need room beside the old.
pub fn FileSystem.write(edit self, path: Str, contents: [u8]) fails Error | PowerCut
    uses Drive, Random {
  Location { parent, name, number: existing } = @locate(path)
  if existing is some(found) { @check_kind(found, :file, path) }
  number = existing else @volume.tree.unused_number()
  @put(Inode { number, parent, kind: :file, size: contents.size, name }, 0, contents)
}

// Writes over part of a file, which grows if that goes past its end. A gap isn't allowed.
pub fn FileSystem.write_at(edit self, path: Str, offset: Size, bytes: [u8]) fails Error | PowerCut
    uses Drive, Random {
  number = @find_file(path)
  node = @volume.tree.node(number)
  if offset > node.size { fail Error.past_the_end(path) }
  if bytes.is_empty() { return }

  // Blocks are written whole, so the ones at each end keep what they had outside the range.
  block_size = @volume.log.layout.block_size()
  end = offset + bytes.size
  var blocks = @volume.read(number, offset - offset % block_size, offset)
  blocks.extend(bytes)
  if end < node.size {
    blocks.append(@volume.read(number, end, min(end.round_up(block_size), node.size)))
  }

  Location { parent, name, .. } = @locate(path)
  inode = Inode { number, parent, kind: :file, size: max(node.size, end), name }
  @put(inode, offset / block_size, blocks)
}

// Adds to the end of a file, and makes the file if there's none.
pub fn FileSystem.append(edit self, path: Str, bytes: [u8]) fails Error | PowerCut
    uses Drive, Random {
  if @info(path) is some(info) { @write_at(path, info.size, bytes) } else { @write(path, bytes) }
}

pub fn FileSystem.read(self, path: Str) -> List<u8> fails Error | PowerCut uses Drive {
  number = @find_file(path)
  @volume.read(number, 0, @volume.tree.node(number).size)
}

// Reads `count` bytes, or fewer if the file ends first.
pub fn FileSystem.read_at(self, path: Str, offset: Size, count: Size) -> List<u8>
    fails Error | PowerCut uses Drive {
  number = @find_file(path)
  size = @volume.tree.node(number).size
  if offset > size { fail Error.past_the_end(path) }
  @volume.read(number, offset, min(offset + count, size))
}

// Makes a directory in one that exists.
pub fn FileSystem.make_directory(edit self, path: Str) fails Error | PowerCut uses Drive, Random {
  Location { parent, name, number: existing } = @locate(path)
  if existing is not none { fail Error.already_exists(path) }
  number = @volume.tree.unused_number()
  @put(Inode { number, parent, kind: :directory, size: 0, name }, 0, [])
}

// Removes a file or an empty directory. This works however full the disk is.
pub fn FileSystem.remove(edit self, path: Str) fails Error | PowerCut uses Drive, Random {
  number = @find(path)
  @check_removable(number, path)
  @change((edit volume) => {
    cleaner.make_room(edit volume, Entry.removal(number).weight())
    volume.remove(number)
  })
}

// Removes a file, or a directory with all that's under it, and returns how many files went. The
// removals go in one chunk, or if no segment could hold that, a checkpoint stands for them.
pub fn FileSystem.clear(edit self, path: Str) -> Size fails Error | PowerCut uses Drive, Random {
  top = @find(path)
  if top == root { fail Error.is_the_root }
  numbers = @volume.tree.subtree(top)
  file_count = numbers.count(number => @volume.tree.node(number).kind() == :file)
  weight = numbers.sum(number => Entry.removal(number).weight())
  @change((edit volume) => {
    if chunk.header_size + chunk.digest_size + weight > volume.log.layout.segment_size {
      for number in numbers { volume.apply_removal(number) }
      return checkpoint.save(edit volume)
    }

    if not volume.log.has_room(:hot, weight) {
      cleaner.free_segments(edit volume, Entry.removal(top).weight())
      volume.log.move_on(:hot)
    }

    for number in numbers { volume.remove(number) }
  })

  file_count
}

// Moves a file or a directory. In the same step it replaces a file with a file, or an empty
// directory with a directory.
pub fn FileSystem.rename(edit self, path: Str, new_path: Str) fails Error | PowerCut
    uses Drive, Random {
  number = @find(path)
  Location { parent, name, number: existing } = @locate(new_path)
  if number == root { fail Error.is_the_root }
  if existing == number { return }
  if @volume.tree.is_within(parent, number) { fail Error.inside_itself(path) }

  node = @volume.tree.node(number)
  if existing is some(replaced) {
    @check_kind(replaced, node.kind(), new_path)
    @check_removable(replaced, new_path)
  }

  inode = Inode { number, parent, kind: node.kind(), size: node.size, name }
  @put(inode, 0, [])
}

// Returns the names in a directory, sorted by their bytes.
pub fn FileSystem.list(self, path: Str) -> List<Text> fails Error {
  number = @find(path)
  @check_kind(number, :directory, path)
  @volume.tree.children(number).keys().sorted()
}

// Describes a file or a directory, or returns none if the path leads to neither.
pub fn FileSystem.info(self, path: Str) -> Info? fails Error {
  number = @find(path) catch Error.not_found(_) | Error.not_a_directory(_) { return none }
  node = @volume.tree.node(number)
  Info { kind: node.kind(), size: node.size }
}

// Once this returns, every change so far survives a power cut.
pub fn FileSystem.sync(edit self) fails Error | PowerCut uses Drive {
  @change((edit volume) => volume.log.flush())
}

// Syncs, and leaves the next mount nothing to roll forward. Cleaning takes checkpoints too.
pub fn FileSystem.checkpoint(edit self) fails Error | PowerCut uses Drive, Random {
  @change((edit volume) => checkpoint.save(edit volume))
}

pub fn FileSystem.space(self) -> Space {
  Space { used: @volume.log.usage.live_bytes, capacity: @volume.log.layout.capacity() }
}

pub fn FileSystem.stats(self) -> Stats { @volume.stats }

fn FileSystem.locate(self, path: Str) -> Location {
  from path

  if @is_halted { fail Error.halted }
  @volume.tree.locate(path)
}

fn FileSystem.find(self, path: Str) -> u32 { @locate(path).number else fail Error.not_found(path) }

fn FileSystem.find_file(self, path: Str) -> u32 {
  number = @find(path)
  @check_kind(number, :file, path)
  number
}

fn FileSystem.check_kind(self, number: u32, kind: Kind, path: Str) {
  if @volume.tree.node(number).kind() == kind { return }
  fail if kind == :file { Error.is_a_directory(path) } else { Error.not_a_directory(path) }
}

fn FileSystem.check_removable(self, number: u32, path: Str) {
  if number == root { fail Error.is_the_root }
  if @volume.tree.node(number).contents is :directory(children) and not children.is_empty() {
    fail Error.not_empty(path)
  }
}

fn FileSystem.put(edit self, inode: Inode, first: Size, contents: [u8]) {
  weight = @volume.weight_of(inode, contents)
  space = @space()
  if weight > space.capacity - space.used { fail Error.no_space }
  @change((edit volume) => {
    cleaner.make_room(edit volume, weight)
    volume.put(inode, first, contents)
  })
}

// Runs work that writes to the drive. If that fails partway, what's in memory may no longer match
// the disk, and only mounting again can tell what's there.
fn FileSystem.change<E>(edit self, work: fn(edit Volume) fails E) {
  if @is_halted { fail Error.halted }
  @is_halted = true
  work(edit @volume)
  @is_halted = false
}
