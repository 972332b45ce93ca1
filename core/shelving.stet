// Gives each thing that a rescue found its path, and names the files that aren't whole.
//
// A file that isn't whole is left out. Where a whole one ends up depends on when it was written:
// 1. Before any damage to the log, in a directory that leads to the root: it keeps its path.
// 2. Before that, in a lost directory: it's under that one's numbered directory in lost+found.
// 3. After the damage: it's under a numbered directory, even if its own is still in the tree. That
//    stands for its own directory, or for one above it that isn't in the tree.
//
// aftermath.stet has already decided which of the later files count, and which directory each is
// in.

import ./aftermath { Settled }
import ./catalog { Catalog, top }
import ./remains { Remains }
import ./tree { root }

pub data Shelves { catalog: Catalog, left_out: List<Text>, lost_and_found: Text? }

type Shelver {
  catalog: Catalog,
  lost_name: Text,
  numbered: List<Size> = [],  // The directories of lost+found, whose names count from 1.
  positions: Map<u32, Size> = Map(),  // Which of those each inode number was last given.
  homes: Map<u32, Text?>,  // For each directory with later changes, its path if it has one.
  left_out: List<Text> = [],
}

// `earlier` has all that came before any damage to the log, and `later` has the rest.
pub fn shelve(block_size: Size, take earlier: Remains, take later: Settled) -> Shelves {
  var shelver = Shelver {
    catalog: Catalog.new(block_size),
    lost_name: name_for_lost_and_found(earlier, later.remains),
    homes: Map.of(later.directories, number => (number, none)),
  }

  shelver.homes[root] = ""

  // These are the three rules above. Each only gets what those before it have left.
  shelver.move_all(edit earlier, root, top, "")
  for number in earlier.parents() { shelver.adopt(edit earlier, number, none) }
  for number in later.directories { shelver.adopt_later(edit later.remains, number) }
  shelver.finish()
}

fn name_for_lost_and_found(earlier: Remains, later: Remains) -> Text {
  var name = "lost+found"
  while (earlier.child(root, name) else later.child(root, name)) is not none { name.push('+') }
  name
}

// Moves all that's in a directory, at any depth, into one of the catalog's.
fn Shelver.move_all(
  edit self,
  edit found: Remains,
  source: u32,
  target: Size,
  take source_path: Text,
) {
  var pending: List<(u32, Size, Text)> = [(source, target, source_path)]
  while pending.pop() is some((number, directory, path)) {
    for (name, child) in found.take_children(number) {
      if found.is_directory(child) {
        inner = @catalog.new_directory()
        if @homes.has(child) { @homes[child] = "{path}/{name}" }
        pending.push((child, inner, "{path}/{name}"))
        @catalog.add_directory(directory, name, inner)
      } else if found.whole_file(child) is some(pieces) {
        @catalog.add_file(directory, name, pieces)
      } else {
        @left_out.push("{path}/{name}")
      }
    }
  }
}

// Gives whatever is still in a directory a numbered one in lost+found. What's left out is named by
// the directory's own path if that's known, and otherwise by the numbered one's.
fn Shelver.adopt(edit self, edit found: Remains, number: u32, own_path: Str?) {
  if not found.has_children(number) { return }
  directory = @catalog.new_directory()
  first_left_out = @left_out.size
  @move_all(edit found, number, directory, own_path else "/{@lost_name}/{@numbered.size + 1}")

  // It's kept if the report has a path in it. Otherwise it's dropped if it's empty, and joins any
  // that the same directory was given before the damage, unless they share a name.
  is_in_report = own_path is none and @left_out.size > first_left_out
  if not is_in_report {
    if @catalog.is_empty(directory) { return }
    if @positions.get(number) is some(i) and @catalog.merge(directory, @numbered[i]) { return }
  }

  @positions[number] = @numbered.size
  @numbered.push(directory)
}

// If a directory with later changes was shelved before the damage, its numbered directory only gets
// its files, and each subdirectory gets its own. Any other keeps its subdirectories.
fn Shelver.adopt_later(edit self, edit later: Remains, number: u32) {
  home = copy @homes[number]
  if home is some(path) {
    for (name, child) in later.take_subdirectories(number) {
      @adopt(edit later, child, "{path}/{name}")
    }
  }

  @adopt(edit later, number, home)
}

fn Shelver.finish(take self) -> Shelves {
  var lost_and_found: Text? = none
  if not @numbered.is_empty() {
    lost = @catalog.new_directory()
    for i, directory in @numbered { @catalog.add_directory(lost, "{i + 1}", directory) }
    @catalog.add_directory(top, @lost_name, lost)
    lost_and_found = "/{@lost_name}"
  }

  // A file isn't left out if it's offered as it was before the damage.
  var left_out = @left_out.filter(path => not @catalog.has_file(path)).sorted()
  left_out.dedup()
  Shelves { catalog: @catalog, left_out, lost_and_found }
}
