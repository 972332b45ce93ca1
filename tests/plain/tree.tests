// The files and directories, and where each one's inode and blocks are. All of this is kept in
// memory. A change marks what it adds as live and what it replaces as dead, so the live entries on
// the disk are exactly those that the tree refers to.

import ./chunk { Block, Inode, Kind, max_name_size }
import /core/error { Error }
import ./log { Extent }
import ./usage { Place, Usage }

pub const root: u32 = 0

pub type Contents = file(List<Extent>) | directory(Map<Text, u32>)

// Only the root has no place, since it's never logged.
pub data Node { parent: u32, name: Text, size: Size, place: Place?, contents: Contents }

pub fn Node.kind(self) -> Kind {
  if @contents is :file(_) { :file } else { :directory }
}

// Nodes are indexed by inode number. `vacant` has every unused number, and may have used ones.
pub type Tree { nodes: List<Node?>, vacant: List<u32> }

// A name in a directory that exists, and the inode that has that name, if one does.
pub data Location { parent: u32, name: Str, number: u32? }

pub fn Tree.new() -> Tree {
  top = Node { parent: root, name: "", size: 0, place: none, contents: :directory(Map()) }
  Tree { nodes: [top], vacant: [] }
}

pub fn Tree.node(self, number: u32) -> edit Node {
  @nodes[number] else panic("the inode is in use")
}

pub fn Tree.children(self, number: u32) -> edit Map<Text, u32> {
  if edit @node(number).contents is :directory(children) { children } else { panic("a directory") }
}

pub fn Tree.extents(self, number: u32) -> edit List<Extent> {
  if edit @node(number).contents is :file(extents) { extents } else { panic("a file") }
}

// Follows a path from the root. Only its last name may be missing.
pub fn Tree.locate(self, path: Str) -> Location fails Error {
  from path

  var found = Location { parent: root, name: "", number: root }
  for name in path.split('/') {
    if name.is_empty() { continue }
    if name == "." or name == ".." or name.size > max_name_size { fail :invalid_path(path) }
    parent = found.number else fail :not_found(path)
    :directory(children) = @node(parent).contents else fail :not_a_directory(path)
    found = Location { parent, name, number: children.get(name) }
  }

  found
}

// Says whether a directory is the given inode, or is somewhere below it.
pub fn Tree.is_within(self, directory: u32, ancestor: u32) -> Bool {
  var number = directory
  while number != ancestor and number != root { number = @node(number).parent }
  number == ancestor
}

// Returns an inode and all that's under it, the deepest first.
pub fn Tree.subtree(self, top: u32) -> List<u32> {
  var found = List<u32>(), level: List<u32> = [top]
  while not level.is_empty() {
    found.extend(level)
    level = level
      .filter(number => @node(number).kind() == :directory)
      .flat_map(number => @children(number).values().sorted())
  }

  found.reversed()
}

pub fn Tree.unused_number(edit self) -> u32 {
  while @vacant.last() is some(number) {
    if @nodes[number] is none { return number }
    _ = @vacant.pop()
  }

  u32(@nodes.size)
}

// Adds an inode, or updates the one with its number. Any other that has its name is removed.
pub fn Tree.put_inode(edit self, inode: Inode, place: Place, edit usage: Usage) {
  usage.mark_live(place)
  @make_slot(inode.number)
  if edit @nodes[inode.number] is some(node) {
    usage.mark_dead(node.place else panic("the root isn't logged"))
    node.place = place
    node.size = inode.size
    if node.parent == inode.parent and node.name == inode.name { return }

    old_parent = replace(edit node.parent, inode.parent)
    old_name = replace(edit node.name, inode.name)
    _ = @children(old_parent).swap_remove(old_name)
  } else {
    @nodes[inode.number] = new_node(inode, place)
  }

  if @children(inode.parent).put(inode.name, inode.number) is some(replaced) {
    @discard(replaced, edit usage)
  }
}

// Replaces or adds a file's blocks from index `first` on, and drops any past the first `count`.
pub fn Tree.put_blocks(
  edit self,
  number: u32,
  first: Size,
  written: [Extent],
  count: Size,
  edit usage: Usage,
) {
  edit extents = @extents(number)
  for i, extent in written {
    usage.mark_live(extent.place)
    if first + i == extents.size {
      extents.push(extent)
    } else {
      usage.mark_dead(replace(edit extents[first + i], extent).place)
    }
  }

  for extent in extents[count..] { usage.mark_dead(extent.place) }
  extents.truncate(count)
}

// Points a file at a new copy of one of its blocks.
pub fn Tree.move_block(edit self, block: Block, to: Extent, edit usage: Usage) {
  usage.mark_live(to.place)
  usage.mark_dead(replace(edit @extents(block.inode)[block.index], to).place)
}

// Removes a file or an empty directory.
pub fn Tree.remove(edit self, number: u32, edit usage: Usage) {
  node = @node(number)
  _ = @children(node.parent).swap_remove(node.name)
  @discard(number, edit usage)
}

// Forgets a node that no directory lists any more.
fn Tree.discard(edit self, number: u32, edit usage: Usage) {
  node = @nodes[number].take() else panic("the inode is in use")
  usage.mark_dead(node.place else panic("the root isn't removed"))
  if node.contents is :file(extents) {
    for extent in extents { usage.mark_dead(extent.place) }
  }

  @vacant.push(number)
}

// Adds an inode that a checkpoint has, whose parent may not have been seen yet.
pub fn Tree.restore_inode(edit self, inode: Inode, place: Place) fails Error {
  @make_slot(inode.number)
  if @nodes[inode.number] is not none { fail :damaged("two inodes have the same number") }
  @nodes[inode.number] = new_node(inode, place)
}

// Once every inode is restored, lists each in its directory and gives each file its blocks.
pub fn Tree.finish_restoring(edit self, take blocks: List<(Block, Extent)>) fails Error {
  for number in 1..@nodes.size {
    node = @nodes[number] else continue
    if @kind_of(node.parent) != :directory { fail :damaged("an inode has no directory") }
    if @children(node.parent).put(node.name, u32(number)) is not none {
      fail :damaged("two inodes have the same name")
    }
  }

  blocks.sort_by_int(((block, _)) => block.index)
  for (block, extent) in blocks {
    if @kind_of(block.inode) != :file { fail :damaged("a block has no file") }
    edit extents = @extents(block.inode)
    if extents.size != block.index { fail :damaged("a file's blocks have a gap") }
    extents.push(extent)
  }

  for slot in @nodes {
    if slot is some(node) and node.contents is :file(extents) {
      if extents.sum(Extent.size) != node.size { fail :damaged("a file's size is wrong") }
    }
  }
}

fn Tree.kind_of(self, number: u32) -> Kind? {
  if @nodes.get(number) is some(some(node)) { node.kind() } else { none }
}

fn Tree.make_slot(edit self, number: u32) {
  while @nodes.size <= number {
    @vacant.push(u32(@nodes.size))
    @nodes.push(none)
  }
}

fn new_node(inode: Inode, place: Place) -> Node {
  contents: Contents = if inode.kind == :file { :file([]) } else { :directory(Map()) }
  Node { parent: inode.parent, name: inode.name, size: inode.size, place, contents }
}
