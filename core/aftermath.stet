// What a rescue makes of the log after its first damage. All of a rescue's guessing is here.
//
// More writes may be lost further on, which cuts the log into stretches. Within a stretch, changes
// are replayed as usual. But a file from an earlier stretch is in doubt, since a lost write may
// have changed it, renamed it or given its inode number to another. So a change that uses its
// number or its name isn't joined to its blocks, and doesn't replace it. If it's whole, it's set
// aside, and is put back once the log has ended.

import ./chunk { Block, Inode }
import ./remains { Remains, Replayed }
import ./survey { Piece }

// The stretch in which an inode was last changed, and whether that had any of its blocks, good or
// bad.
type Sighting { stretch: Size = 0, had_blocks: Bool = false }

type AsideFile { number: u32, parent: u32, name: Text, pieces: List<Piece>, stretch: Size }

pub type Aftermath {
  remains: Remains,
  stretch: Size = 0,
  sightings: List<Sighting> = [],  // These are indexed by inode number.

  // Each file stays here until it's known to be gone, or its number has a whole file or a directory
  // again.
  aside: Map<u32, AsideFile> = Map(),
}

// What's left when every doubt is settled. `directories` has each that holds something, in the
// order in which they're to be shelved.
pub data Settled { remains: Remains, directories: List<u32> }

// This starts from nothing, since the first lost change may have been to any file before it.
pub fn Aftermath.new(block_size: Size) -> Aftermath {
  Aftermath { remains: Remains.new(block_size) }
}

// Notes that some of the log is missing before the next change.
pub fn Aftermath.begin_stretch(edit self) { @stretch += 1 }

pub Aftermath is Replayed {
  fn commit(edit self, blocks: [(Block, Piece?)], inode: Inode) {
    number = inode.number
    if @sightings.size <= number { @sightings.grow_to(Int(number) + 1, Sighting {}) }
    if @is_in_doubt(number) { @set_aside(number) }
    if @remains.child(inode.parent, inode.name) is some(namesake) and namesake != number {
      if @is_in_doubt(namesake) { @set_aside(namesake) } else { @note_gone(namesake) }
    }

    @remains.commit(blocks, inode)
    had_blocks = @sightings[number].had_blocks or not blocks.is_empty()
    @sightings[number] = Sighting { stretch: @stretch, had_blocks }
    if @aside.has(number)
        and (inode.kind == :directory or @remains.whole_file(number) is not none) {
      _ = @aside.swap_remove(number)
    }
  }

  fn remove(edit self, number: u32) {
    @remains.remove(number)
    @note_gone(number)
  }
}

fn Aftermath.is_in_doubt(self, number: u32) -> Bool { @sightings[number].stretch != @stretch }

// Frees an inode's number and its name, but keeps its file if that's whole.
fn Aftermath.set_aside(edit self, number: u32) {
  if @remains.label(number) is some(label) and @remains.whole_file(number) is some(pieces) {
    stretch = @sightings[number].stretch
    @aside[number] = AsideFile { number, parent: label.parent, name: label.name, pieces, stretch }
  }

  @remains.remove(number)
  @sightings[number] = Sighting {}
}

fn Aftermath.note_gone(edit self, number: u32) {
  if number < @sightings.size { @sightings[number] = Sighting {} }
  _ = @aside.swap_remove(number)
}

// Ends the replay. `earlier` has all that came before the damage.
pub fn Aftermath.settle(take self, earlier: Remains) -> Settled {
  // A name is taken even by a file that's about to be dropped, so this comes first.
  displaced = @put_back()
  @drop_renamed(earlier)
  var settled = Settled { directories: @remains.parents(), remains: take @remains }
  settled.add_stand_ins(displaced)
  settled
}

// Gives the files that were set aside their numbers and names back, latest first. Returns those
// whose names are taken.
fn Aftermath.put_back(edit self) -> List<AsideFile> {
  files = replace(edit @aside, Map()).values().sorted_by(file => (-file.stretch, file.number))
  for file in files { @remains.remove(file.number) }

  var displaced = List<AsideFile>()
  for file in take files {
    if @remains.child(file.parent, file.name) is none {
      @remains.put_file(file.number, file.parent, file.name, file.pieces)
      @sightings[file.number].had_blocks = true
    } else {
      displaced.push(file)
    }
  }

  displaced
}

// A file that came with none of its blocks, and has the number and the size of a whole one from
// before the damage, seems only to have been renamed. It's offered there, so it isn't left out.
fn Aftermath.drop_renamed(edit self, earlier: Remains) {
  for index, sighting in @sightings {
    number = u32(index)
    size = @remains.label(number)?.size else continue
    if size > 0
        and not sighting.had_blocks
        and earlier.label(number)?.size == size
        and earlier.whole_file(number) is not none {
      @remains.remove(number)
    }
  }
}

// Makes up a directory for each group of these files that were in one directory in one stretch, and
// so have no name twice. The numbers count down from the highest, to keep clear of real inodes.
fn Settled.add_stand_ins(edit self, files: [AsideFile]) {
  var stand_ins = Map<(u32, Size), u32>()
  for file in files {
    unused = u32.max_value() - u32(stand_ins.size)
    directory = stand_ins.get_or_insert((file.parent, file.stretch), unused)
    @remains.put_file(file.number, directory, file.name, file.pieces)
  }

  @directories.append(stand_ins.values())
}
