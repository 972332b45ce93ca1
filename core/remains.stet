// What some of a disk's entries say about its files. Unlike the tree, this can have blocks with no
// inode, files with blocks missing, and names in directories that it knows nothing else about.

import ./chunk { Block, Inode, Kind }
import ./survey { Piece }
import ./tree { root }

type Label { parent: u32, name: Text, kind: Kind, size: Size }

type Node {
  label: Label? = none,
  pieces: List<Piece?> = [],
  gaps: Size = 0,             // How many the log had had when this was last changed.
  was_written: Bool = false,  // Whether the log had any block of it, good or bad.
}

// Nodes are indexed by inode number, and `children` by that of a directory.
pub type Remains {
  block_size: Size,
  nodes: List<Node>,
  children: Map<u32, Map<Text, u32>> = Map(),
  gaps: Size = 0,

  // Whole files from before a gap, as they were. Each stays until it's known to be gone, or its
  // number has a whole file or a directory again.
  aside: Map<u32, Node> = Map(),
}

pub fn Remains.new(block_size: Size) -> Remains { Remains { block_size, nodes: [Node {}] } }

fn Remains.make_node(edit self, number: u32) {
  if @nodes.size <= number { @nodes.grow_to(Int(number) + 1, Node {}) }
}

// Replaces one of a file's blocks. With no piece, the file lacks that block from now on.
pub fn Remains.put_block(edit self, block: Block, piece: Piece?) {
  @make_node(block.inode)
  edit pieces = @nodes[block.inode].pieces
  if pieces.size <= block.index { pieces.grow_to(Int(block.index) + 1, none) }
  pieces[block.index] = piece
}

// Adds an inode, or updates the one with its number. Any other that has its name is removed.
pub fn Remains.put_inode(edit self, inode: Inode) {
  Inode { number, parent, kind, size, name } = inode
  @make_node(max(number, parent))
  @unlink(number)
  @remove_named(parent, name)
  @children.get_or_insert(parent, Map()).set(name, number)

  count = size.ceil_div(@block_size)
  edit node = @nodes[number]
  node.label = Label { parent, name, kind, size }
  node.pieces.truncate(count)
  node.pieces.grow_to(count, none)
}

// Notes that some of the log is missing before the next change.
pub fn Remains.pass_gap(edit self) { @gaps += 1 }

// Applies a change from the log. What came before a gap can't be relied on, since a file may have
// been changed or renamed in between, or have given up its number. So the change isn't joined to
// such a file's blocks, and doesn't replace such a file by taking its name.
pub fn Remains.commit(edit self, blocks: [(Block, Piece?)], inode: Inode) {
  number = inode.number
  @make_node(number)
  @set_aside_if_stale(number)
  if @child(inode.parent, inode.name) is some(other) { @set_aside_if_stale(other) }

  for (block, piece) in blocks { @put_block(block, piece) }
  @put_inode(inode)
  @nodes[number].gaps = @gaps
  if not blocks.is_empty() { @nodes[number].was_written = true }
  if @aside.has(number) and (inode.kind == :directory or @whole_file(number) is not none) {
    _ = @aside.swap_remove(number)
  }
}

// Forgets a node that's from before the last gap, but keeps its file if that's whole.
fn Remains.set_aside_if_stale(edit self, number: u32) {
  if @nodes[number].gaps == @gaps { return }
  if @whole_file(number) is not none { @aside[number] = @nodes[number] }
  @clear_node(number)
}

// Gives the files that were set aside their numbers and names back, latest first, once there are no
// more changes to apply. Returns those whose names are taken. Each group of those was in one
// directory at one time, so it has no name twice.
pub fn Remains.put_back(edit self) -> List<Map<Text, List<Piece>>> {
  files = replace(edit @aside, Map()).into_list().sorted_by(file => (-file.1.gaps, file.0))
  for (number, _) in files { @clear_node(number) }

  var groups = Map<(u32, Size), Map<Text, List<Piece>>>()
  for (number, node) in files {
    Label { parent, name, .. } = node.label else panic("it's whole")
    @nodes[number] = node
    if @child(parent, name) is none {
      @children[parent].set(name, number)
    } else {
      pieces = @whole_file(number) else panic("it's whole")
      groups.get_or_insert((parent, node.gaps), Map()).set(name, pieces)
      @nodes[number] = Node {}
    }
  }

  groups.values()
}

// Forgets the files that only seem to have been renamed since `earlier`, which has them whole.
pub fn Remains.forget_renamed(edit self, earlier: Remains) {
  for number in 0..min(@nodes.size, earlier.nodes.size) {
    size = @nodes[number].label?.size else continue
    if size > 0
        and not @nodes[number].was_written
        and earlier.nodes[number].label?.size == size
        and earlier.whole_file(u32(number)) is not none {
      @remove(u32(number))
    }
  }
}

pub fn Remains.remove(edit self, number: u32) {
  @make_node(number)
  @clear_node(number)
  _ = @aside.swap_remove(number)
}

fn Remains.clear_node(edit self, number: u32) {
  @unlink(number)
  @nodes[number] = Node {}
}

fn Remains.remove_named(edit self, parent: u32, name: Str) {
  if @child(parent, name) is some(number) { @remove(number) }
}

fn Remains.unlink(edit self, number: u32) {
  label = @nodes[number].label.take() else return
  @children[label.parent].swap_remove(label.name)
}

pub fn Remains.child(self, parent: u32, name: Str) -> u32? { (try @children.get(parent)).get(name) }

pub fn Remains.is_directory(self, number: u32) -> Bool { @nodes[number].label?.kind == :directory }

// Returns a file's pieces, if it has them all.
pub fn Remains.whole_file(self, number: u32) -> List<Piece>? {
  spec known = @nodes[number]
  claim if result is some(found) {
    known.label is some(label)
      and label.kind == :file
      and found.sum(piece => Int(piece.size)) == label.size
      and found.size == known.pieces.size
      and every index, piece in found { known.pieces[index] == piece }
  }

  node = @nodes[number]
  label = try node.label
  var pieces = List<Piece>()
  for piece in node.pieces { pieces.push(try piece) }
  if label.kind == :file and pieces.sum(piece => Int(piece.size)) == label.size {
    pieces
  } else {
    none
  }
}

// Returns the directories that hold something. Those that aren't known to be in another come first,
// and the root leads those.
pub fn Remains.parents(self) -> List<u32> {
  @children.keys()
    .filter(number => @has_children(number))
    .sorted_by(number => (@is_directory(number), number))
}

pub fn Remains.has_children(self, directory: u32) -> Bool {
  @children.get(directory) is some(names) and not names.is_empty()
}

// Gives up a directory's names, once there are no more changes to apply.
pub fn Remains.take_children(edit self, directory: u32) -> List<(Text, u32)> {
  (@children.swap_remove(directory) else return []).into_list()
}

// Does the same with just its subdirectories.
pub fn Remains.take_subdirectories(edit self, directory: u32) -> List<(Text, u32)> {
  all = @take_children(directory)
  @children[directory] = Map.of_pairs(all.filter(child => not @is_directory(child.1)))
  all.filter(child => @is_directory(child.1))
}
