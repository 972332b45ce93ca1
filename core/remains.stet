// What some of a disk's entries say about its files. Unlike the tree, this can have blocks with no
// inode, files with blocks missing, and names in directories that it knows nothing else about.

import ./chunk { Block, Inode, Kind }
import ./survey { Piece }
import ./tree { root }

pub data Label { parent: u32, name: Text, kind: Kind, size: Size }

type Node { label: Label? = none, pieces: List<Piece?> = [] }

// Nodes are indexed by inode number, and `children` by that of a directory.
pub type Remains { block_size: Size, nodes: List<Node>, children: Map<u32, Map<Text, u32>> = Map() }

// Something that the log's changes can be applied to.
pub trait Replayed {
  // Applies a change, which is some of a file's blocks and then its inode.
  commit(edit self, blocks: [(Block, Piece?)], inode: Inode)

  remove(edit self, number: u32)
}

pub fn Remains.new(block_size: Size) -> Remains { Remains { block_size, nodes: [Node {}] } }

fn Remains.make_node(edit self, number: u32) {
  if @nodes.size <= number { @nodes.grow_to(Int(number) + 1, Node {}) }
}

// Replaces one of a file's blocks. With no piece, the file lacks that block from now on.
pub fn Remains.put_block(edit self, block: Block, piece: Piece?) {
  @make_node(block.inode)
  edit pieces = @nodes[block.inode].pieces
  if pieces.size <= block.index { pieces.grow_to(Int(block.index) + 1, none) }
  pieces[block.index] = piece
}

// Adds an inode, or updates the one with its number. Any other that has its name is removed.
pub fn Remains.put_inode(edit self, inode: Inode) {
  Inode { number, parent, kind, size, name } = inode
  @make_node(number)
  @unlink(number)
  if @child(parent, name) is some(namesake) { @remove(namesake) }
  @children.get_or_insert(parent, Map()).set(name, number)

  count = size.ceil_div(@block_size)
  edit node = @nodes[number]
  node.label = Label { parent, name, kind, size }
  node.pieces.truncate(count)
  node.pieces.grow_to(count, none)
}

// Adds a whole file.
pub fn Remains.put_file(edit self, number: u32, parent: u32, name: Str, pieces: [Piece]) {
  size = pieces.sum(piece => Int(piece.size))
  @put_inode(Inode { number, parent, kind: :file, size, name })
  @nodes[number].pieces = pieces.map(piece => some(piece))
}

pub Remains is Replayed {
  fn commit(edit self, blocks: [(Block, Piece?)], inode: Inode) {
    for (block, piece) in blocks { @put_block(block, piece) }
    @put_inode(inode)
  }

  fn remove(edit self, number: u32) {
    if number >= @nodes.size { return }
    @unlink(number)
    @nodes[number] = Node {}
  }
}

fn Remains.unlink(edit self, number: u32) {
  label = @nodes[number].label.take() else return
  @children[label.parent].swap_remove(label.name)
}

pub fn Remains.child(self, parent: u32, name: Str) -> u32? { (try @children.get(parent)).get(name) }

pub fn Remains.label(self, number: u32) -> read Label? { (try @nodes.get(number)).label }

pub fn Remains.is_directory(self, number: u32) -> Bool { @label(number)?.kind == :directory }

// Returns a file's pieces, if it has them all.
pub fn Remains.whole_file(self, number: u32) -> List<Piece>? {
  spec known = @nodes[number]
  claim if result is some(found) {
    known.label is some(label)
      and label.kind == :file
      and found.sum(piece => Int(piece.size)) == label.size
      and found.size == known.pieces.size
      and every index, piece in found { known.pieces[index] == piece }
  }

  node = @nodes[number]
  label = try node.label
  var pieces = List<Piece>()
  for piece in node.pieces { pieces.push(try piece) }
  if label.kind == :file and pieces.sum(piece => Int(piece.size)) == label.size {
    pieces
  } else {
    none
  }
}

// Returns the directories that hold something. Those that aren't known to be in another come first,
// and the root leads those.
pub fn Remains.parents(self) -> List<u32> {
  @children.keys()
    .filter(number => @has_children(number))
    .sorted_by(number => (@is_directory(number), number))
}

pub fn Remains.has_children(self, directory: u32) -> Bool {
  @children.get(directory) is some(names) and not names.is_empty()
}

// Gives up a directory's names, so that each is shelved once, even if lost renames have left some
// directories in a cycle. No change can be applied after this.
pub fn Remains.take_children(edit self, directory: u32) -> List<(Text, u32)> {
  (@children.swap_remove(directory) else return []).into_list()
}

// Does the same with just its subdirectories.
pub fn Remains.take_subdirectories(edit self, directory: u32) -> List<(Text, u32)> {
  all = @take_children(directory)
  @children[directory] = Map.of_pairs(all.filter(child => not @is_directory(child.1)))
  all.filter(child => @is_directory(child.1))
}
