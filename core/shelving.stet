// Gives each thing that a rescue found its path, and names the files that aren't whole.

import ./catalog { Catalog, top }
import ./remains { Remains }
import ./tree { root }

pub data Shelves { catalog: Catalog, left_out: List<Text>, lost_and_found: Text? }

type Shelver {
  catalog: Catalog,
  lost_name: Text,
  numbered: List<Size> = [],  // The directories of lost+found, whose names count from 1.
  left_out: List<Text> = [],
}

pub fn shelve(block_size: Size, take earlier: Remains) -> Shelves {
  var lost_name = "lost+found"
  while earlier.child(root, lost_name) is not none { lost_name.push('+') }

  var shelver = Shelver { catalog: Catalog.new(block_size), lost_name }
  shelver.move_all(edit earlier, root, top, "")
  for number in earlier.parents() { shelver.adopt(edit earlier, number) }
  shelver.finish()
}

// Moves all that's in a directory, at any depth, into one of the catalog's.
fn Shelver.move_all(
  edit self,
  edit found: Remains,
  source: u32,
  target: Size,
  take source_path: Text,
) {
  var pending: List<(u32, Size, Text)> = [(source, target, source_path)]
  while pending.pop() is some((number, directory, path)) {
    for (name, child) in found.take_children(number) {
      if found.is_directory(child) {
        inner = @catalog.new_directory()
        pending.push((child, inner, "{path}/{name}"))
        @catalog.add_directory(directory, name, inner)
      } else if found.whole_file(child) is some(pieces) {
        @catalog.add_file(directory, name, pieces)
      } else {
        @left_out.push("{path}/{name}")
      }
    }
  }
}

// Gives whatever is still in a directory a numbered one in lost+found.
fn Shelver.adopt(edit self, edit found: Remains, number: u32) {
  if not found.has_children(number) { return }
  directory = @catalog.new_directory()
  @numbered.push(directory)
  @move_all(edit found, number, directory, "/{@lost_name}/{@numbered.size}")
}

fn Shelver.finish(take self) -> Shelves {
  var lost_and_found: Text? = none
  if not @numbered.is_empty() {
    lost = @catalog.new_directory()
    for i, directory in @numbered { @catalog.add_directory(lost, "{i + 1}", directory) }
    @catalog.add_directory(top, @lost_name, lost)
    lost_and_found = "/{@lost_name}"
  }

  Shelves { catalog: @catalog, left_out: @left_out.sorted(), lost_and_found }
}
