// A log-structured file system for floods of tiny files, on whatever provides the Drive port.
//
// A path is names with `/` between them, and always starts from the root. A call that's refused
// changes nothing. Once a change has failed partway, every later call on files fails with `halted`.
// So does each that uses the drive, once that has restarted or been opened again.
// On a drive that isn't the file system's own, they fail with it too, but that's only a refusal.

pub module

import ./core/catalog { Catalog }
import ./core/checkpoint
import ./core/chunk { Entry, Inode }
import ./core/cleaner
import ./core/clearing
import ./core/error
import ./core/health
import ./core/layout { Layout }
import ./core/log { Log }
import ./core/recovery
import ./core/salvage
import ./core/session { Session }
import ./core/tree { Location, root }
import ./core/usage { Usage }
import ./core/volume { Volume }
import ./drive { Drive, PowerCut }

// Only a checkpoint frees segments.
claim never uses Usage.free_dead except [checkpoint.save]

// Apart from formatting, the drive only gets chunks and checkpoints.
claim never uses Drive.write except [Log.write_chunk, checkpoint.write_copy, FileSystem.format]

// No copy of a checkpoint is replaced without asking which one a mount would load.
claim never uses checkpoint.write_copy except [checkpoint.write_both]

// Nothing acts on a read or a flush that a restart may have come before.
claim never uses Drive.read except [Session.read]
claim never uses Drive.flush except [Session.flush]

pub type Error = error.Error
pub type Health = health.Health
pub type Kind = chunk.Kind
pub type Report = salvage.Report
pub type SegmentSize = layout.SegmentSize
pub type Stats = volume.Stats
pub type Secret = Int where 0 <= it < 1 << 55

// A directory's size is 0.
pub data Info { kind: Kind, size: Size }

// Both count bytes. A file uses its contents, its name, 18 bytes, and 15 for each of its blocks.
pub data Space { used: Size, capacity: Size }

// It's unique because a copy would write over the original's log.
pub unique type FileSystem { volume: Volume, is_halted: Bool = false }
  claim @is_halted or @volume.is_sound()
  claim @is_halted or @volume.is_all_live()

  // A call that fails, and leaves it running, has changed no file and written nothing.
  claim every method except [change] {
    if fails and not @is_halted {
      @volume.is_unchanged_from(old @volume) and Drive.write never called
    }
  }

  // Unless the drive says that it's in this file system's session, a call leaves both alone.
  claim every method except [change, write_located] {
    Drive.is_in_session(old @volume.log.session.number) returned true
      or (identical(self, old self)
        and Drive.read never called
        and Drive.write never called
        and Drive.flush never called)
  }

// Erases the drive, and makes an empty file system on it. No secret is needed. One that's given
// keeps files from being made to pass for the log even by someone who can foresee Random.
pub fn FileSystem.format(segment_size: SegmentSize = 256 << 10, secret: Secret = 0) -> FileSystem
    fails Error | PowerCut uses Drive, Random {
  plan = Layout.plan(Drive.sector_count(), segment_size)
  session = Session.begin()
  plan.erase_drive(session)
  var volume = Volume.new(plan, session)
  volume.serial = secret  // Every link in the log follows from a checkpoint's number.
  checkpoint.save(edit volume)
  plan.save(session)  // This comes last, so a drive that's half formatted doesn't mount.
  FileSystem { volume }
}

// Opens the file system that's on the drive. That halts any other that's open on it. If this fails
// with `damaged`, a Rescue can read what's left.
pub fn FileSystem.mount() -> FileSystem fails Error | PowerCut uses Drive, Random {
  session = Session.begin()
  FileSystem { volume: recovery.recover(Layout.load(session), session) }
}

// Makes a file, or replaces its contents. The new ones need room beside the old.
pub simd fn FileSystem.write(edit self, path: Str, contents: [u8]) fails Error | PowerCut
    uses Drive, Random {
  location = @visit(path)
  if @volume.try_write(location, contents) { return }

  Location { parent, name, number: existing, .. } = location
  if existing is some(found) { @check_kind(found, :file, path) }
  number = existing else @volume.tree.unused_number()
  @put(Inode { number, parent, kind: :file, size: contents.size, name }, 0, contents)
}

// Writes over part of a file, which grows if that goes past its end. A gap isn't allowed.
pub fn FileSystem.write_at(edit self, path: Str, offset: Size, bytes: [u8]) fails Error | PowerCut
    uses Drive, Random {
  @write_located(path, @visit(path), offset, bytes)
}

fn FileSystem.write_located(edit self, path: Str, location: Location, offset: Size, bytes: [u8]) {
  Location { parent, name, number: existing, .. } = location
  number = existing else fail Error.not_found(path)
  @check_kind(number, :file, path)
  size = @volume.tree.size(number)
  if offset > size { fail Error.past_the_end(path) }
  if bytes.is_empty() { return }

  // Blocks are written whole, so the ones at each end keep what they had outside the range.
  block_size = @volume.log.layout.block_size()
  end = offset + bytes.size
  var blocks = @volume.read(number, offset - offset % block_size, offset)
  blocks.extend(bytes)
  if end < size {
    blocks.append(@volume.read(number, end, min(end.round_up(block_size), size)))
  }

  inode = Inode { number, parent, kind: :file, size: max(size, end), name }
  @put(inode, offset / block_size, blocks)
}

// Adds to the end of a file, and makes the file if there's none.
pub simd fn FileSystem.append(edit self, path: Str, bytes: [u8]) fails Error | PowerCut
    uses Drive, Random {
  location = @visit(path)
  if @volume.try_append(location, bytes) { return }
  number = location.number else return @write(path, bytes)
  @write_located(path, location, @volume.tree.size(number), bytes)
}

pub simd fn FileSystem.read(self, path: Str) -> List<u8> fails Error | PowerCut uses Drive {
  @volume.read_whole(@find_file(path))
}

// Reads `count` bytes, or fewer if the file ends first.
pub fn FileSystem.read_at(self, path: Str, offset: Size, count: Size) -> List<u8>
    fails Error | PowerCut uses Drive {
  number = @find_file(path)
  size = @volume.tree.size(number)
  if offset > size { fail Error.past_the_end(path) }
  @volume.read(number, offset, min(offset + count, size))
}

// Makes a directory in one that exists.
pub fn FileSystem.make_directory(edit self, path: Str) fails Error | PowerCut uses Drive, Random {
  Location { parent, name, number: existing, .. } = @visit(path)

  // The drive has been asked by now, which `put` may refuse without doing.
  prove Drive.is_in_session(old @volume.log.session.number) returned true
  if existing is not none { fail Error.already_exists(path) }
  number = @volume.tree.unused_number()
  @put(Inode { number, parent, kind: :directory, size: 0, name }, 0, [])
}

// Removes a file or an empty directory. This works however full the disk is.
pub simd fn FileSystem.remove(edit self, path: Str) fails Error | PowerCut uses Drive, Random {
  claim never fails Error.no_space

  number = @visit(path).number else fail Error.not_found(path)
  @check_removable(number, path)
  @change((edit volume) => {
    cleaner.make_room(edit volume, Entry.removal(number).weight())
    volume.remove(number)
  })
}

// Removes a file, or a directory with all that's under it, as one change. Returns how many files
// went, not counting directories. This works however full the disk is.
pub fn FileSystem.clear(edit self, path: Str) -> Size fails Error | PowerCut uses Drive, Random {
  claim never fails Error.no_space

  // It removes what the path leads to and just what's under that, and counts the files among them.
  spec files = old @volume.tree
  claim if succeeds {
    any clearing.remove_together(_, removed) returned _ {
      result == removed.count(number => files.kind(number) == :file)
    }
  }

  claim before clearing.remove_together(_, removed) {
    (old self).find(path) returns found and files.is_subtree(found, removed)
  }

  top = @visit(path).number else fail Error.not_found(path)
  if top == root { fail Error.is_the_root }
  numbers = @volume.tree.subtree(top)
  file_count = numbers.count(number => @volume.tree.kind(number) == :file)
  @change((edit volume) => clearing.remove_together(edit volume, numbers))
  file_count
}

// Moves a file or a directory. In the same step it replaces a file with a file, or an empty
// directory with a directory.
pub fn FileSystem.rename(edit self, path: Str, new_path: Str) fails Error | PowerCut
    uses Drive, Random {
  @check_running()
  number = @find(path)
  Location { parent, name, number: existing, .. } = @visit(new_path)
  if number == root { fail Error.is_the_root }
  if existing == number { return }
  if @volume.tree.is_within(parent, number) { fail Error.inside_itself(path) }

  kind = @volume.tree.kind(number)
  if existing is some(replaced) {
    @check_kind(replaced, kind, new_path)
    @check_removable(replaced, new_path)
  }

  inode = Inode { number, parent, kind, size: @volume.tree.size(number), name }
  @put(inode, 0, [])
}

// Returns the names in a directory, sorted by their bytes.
pub fn FileSystem.list(self, path: Str) -> List<Text> fails Error {
  number = @find(path)
  @check_kind(number, :directory, path)
  @volume.tree.list(number)
}

// Describes a file or a directory, or returns none if the path leads to neither.
pub fn FileSystem.info(self, path: Str) -> Info? fails Error {
  number = @find(path) catch Error.not_found(_) | Error.not_a_directory(_) { return none }
  Info { kind: @volume.tree.kind(number), size: @volume.tree.size(number) }
}

// Once this returns, every change so far survives a power cut, and no damage that a check has found
// can pass for one.
pub fn FileSystem.sync(edit self) fails Error | PowerCut uses Drive {
  claim if succeeds { (old @volume.log).was_sent() and @volume.log.is_empty(:hot) }
  claim if succeeds { Drive.flush returned _ }

  // It only writes through these two, which claim to flush the drive after every write.
  claim never uses Drive.write except [Log.flush, checkpoint.write_copy]
  claim if succeeds {
    Log.flush never failed and checkpoint.write_copy never failed
  }

  // It writes both copies of the checkpoint just if a check asked for a postscript, and only after
  // the log has been flushed.
  claim before checkpoint.write_copy(_, _, _, _) {
    old @volume.needs_postscript and Log.flush returned _
  }

  claim if succeeds and old @volume.needs_postscript {
    checkpoint.write_copy(copy_number: 0) returned _
      and checkpoint.write_copy(copy_number: 1) returned _
  }

  // The drive was in this file system's session before it was written to, and after the flush.
  spec session = old @volume.log.session.number
  claim before Drive.write(_, _) { Drive.is_in_session(session) returned true }
  claim if succeeds {
    after Drive.flush returned _ { Drive.is_in_session(session) returned true }
  }

  @change((edit volume) => {
    volume.log.flush()
    if volume.needs_postscript { checkpoint.add_postscript(edit volume) }
  })
}

// Syncs, and leaves the next mount nothing to roll forward. Cleaning takes checkpoints too.
pub fn FileSystem.checkpoint(edit self) fails Error | PowerCut uses Drive, Random {
  claim if succeeds { (old @volume.log).was_sent() and Log.flush returned _ }

  @change((edit volume) => checkpoint.save(edit volume))
}

// Reads all that's in use on the drive, and reports any damage. The file system carries on as it
// was, but has the next sync record damage to the log, or restore the checkpoint if both copies are
// bad.
pub fn FileSystem.check(edit self) -> Health fails Error | PowerCut uses Drive {
  claim never uses Drive.write
  claim never uses Drive.flush
  claim identical(@volume, Volume { ..old @volume, needs_postscript: @volume.needs_postscript })
  claim if old @volume.needs_postscript { @volume.needs_postscript }

  @check_running()
  health.check(edit @volume)
}

pub fn FileSystem.space(self) -> Space {
  Space { used: @volume.log.usage.live_bytes, capacity: @volume.log.capacity }
}

pub fn FileSystem.stats(self) -> Stats { @volume.stats }

// After a restart, writes that weren't flushed may be gone, and after another mount the log goes on
// from a checkpoint that this file system doesn't know. A recovery would find nothing that it
// added. On another drive, it would write over that one's files.
inline fn FileSystem.check_running(self) {
  if @is_halted { fail Error.halted }
  @volume.log.session.check()
}

inline fn FileSystem.locate(self, path: Str) -> Location {
  from path

  if @is_halted { fail Error.halted }
  @volume.tree.locate(path)
}

inline fn FileSystem.visit(edit self, path: Str) -> Location {
  from path

  @check_running()
  @volume.tree.visit(path)
}

inline fn FileSystem.find(self, path: Str) -> u32 {
  @locate(path).number else fail Error.not_found(path)
}

inline fn FileSystem.find_file(self, path: Str) -> u32 {
  @check_running()
  number = @find(path)
  @check_kind(number, :file, path)
  number
}

inline fn FileSystem.check_kind(self, number: u32, kind: Kind, path: Str) {
  if @volume.tree.kind(number) == kind { return }
  fail if kind == :file { Error.is_a_directory(path) } else { Error.not_a_directory(path) }
}

inline fn FileSystem.check_removable(self, number: u32, path: Str) {
  if number == root { fail Error.is_the_root }
  if @volume.tree.has_children(number) { fail Error.not_empty(path) }
}

fn FileSystem.put(edit self, inode: Inode, first: Size, contents: [u8]) {
  spec space_before = (old self).space()
  spec fits = space_before.used + (old @volume).weight_of(inode, contents) <= space_before.capacity
  claim (fails Error.no_space) == not fits
  claim if not fits { identical(self, old self) and Drive.write never called }

  weight = @volume.weight_of(inode, contents)
  space = @space()
  if weight > space.capacity - space.used { fail Error.no_space }
  @change((edit volume) => {
    cleaner.make_room(edit volume, weight)
    volume.put(inode, first, contents)
  })
}

// Runs work that writes to the drive. If that fails partway, what's in memory may no longer match
// the disk, and only mounting again can tell what's there.
fn FileSystem.change<E>(edit self, work: fn(edit Volume) fails E) {
  @check_running()
  @is_halted = true
  work(edit @volume)
  @is_halted = false
}

// What can still be read from a disk that may be damaged. Each file that it offers is whole.
pub type Rescue { pub readonly report: Report, session: Session, catalog: Catalog }

spec fn Rescue.has_only_read_its_drive(self) -> Bool {
  Drive.write never called
    and Drive.flush never called
    and (Drive.is_in_session(@session.number) returned true or Drive.read never called)
}

// Opens the drive for reading only. That halts any file system that's open on it. The segment size
// is the one that the drive was formatted with, and is only used if its first sector is bad.
pub fn Rescue.open(segment_size: SegmentSize? = none) -> Rescue fails Error | PowerCut
    uses Drive, Random {
  claim never uses Drive.write
  claim never uses Drive.flush

  session = Session.begin()
  plan = Layout.load(session) catch Error.not_formatted {
    Layout.plan(Drive.sector_count(), segment_size else fail Error.not_formatted)
  }

  (offered, report) = salvage.salvage(plan, session)
  Rescue { report, session, catalog: offered }
}

// These four answer as a file system's do.
pub fn Rescue.list(self, path: Str) -> List<Text> fails Error {
  :directory(directory) = @catalog.find(path) else fail Error.not_a_directory(path)
  @catalog.names(directory)
}

pub fn Rescue.info(self, path: Str) -> Info? fails Error {
  item = @catalog.find(path) catch Error.not_found(_) | Error.not_a_directory(_) { return none }
  match item {
    :file(file) => Info { kind: :file, size: file.size }
    :directory(_) => Info { kind: :directory, size: 0 }
  }
}

pub fn Rescue.read(self, path: Str) -> List<u8> fails Error | PowerCut uses Drive {
  claim @has_only_read_its_drive()

  file = @find_file(path)
  @catalog.read(@session, file, 0, file.size)
}

pub fn Rescue.read_at(self, path: Str, offset: Size, count: Size) -> List<u8> fails Error | PowerCut
    uses Drive {
  claim @has_only_read_its_drive()

  file = @find_file(path)
  if offset > file.size { fail Error.past_the_end(path) }
  @catalog.read(@session, file, offset, min(offset + count, file.size))
}

fn Rescue.find_file(self, path: Str) -> catalog.File {
  @session.check()
  :file(file) = @catalog.find(path) else fail Error.is_a_directory(path)
  file
}
