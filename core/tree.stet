// The files and directories, and where each one's inode and blocks are. All of this is kept in
// memory. A change marks what it adds as live and what it replaces as dead, so the live entries on
// the disk are exactly those that the tree refers to.

part restorer

import ./chunk { Block, Inode, Kind, inode_entry_size, max_name_size }
import ./directory { Directory }
import ./error { Error }
import ./log { Extent, total_weight }
import ./name { Key, Names, no_name }
import ./pool { Pool }
import ./shortcuts { Shortcuts, Target }
import ./usage { Owner, Owners, Place, Usage }

pub const root: u32 = 0

// One block's extent is laid out flat, which packs it beside the tag. The last two cases have an
// index into a pool.
type Contents =
  | unused
  | no_blocks
  | one_block(weight: u16, segment: u32, slot: u32, offset: u32, checksum: u32)
  | many_blocks(u32)
  | children(u32)

inline fn one_block(extent: Extent) -> Contents {
  place = extent.place
  :one_block(place.weight, place.segment, place.slot, extent.offset, extent.checksum)
}

inline fn Contents.only_extent(self) -> Extent? {
  :one_block(weight, segment, slot, offset, checksum) = self else return none
  Extent { place: Place { segment, slot, weight }, offset, checksum }
}

// A node takes 48 bytes, and for a tiny file with a short name that's all. The segment and the slot
// are its inode's, and mean nothing for the root, which is never logged.
type Node {
  name: Key = no_name,
  parent: u32 = root,
  segment: u32 = 0,
  slot: u32 = 0,
  contents: Contents = :unused,
}

inline fn Node.place(self) -> Place {
  Place { segment: @segment, slot: @slot, weight: u16(inode_entry_size + @name.size()) }
}

// Nodes are indexed by inode number. `vacant` has every unused number, and may have used ones.
pub type Tree {
  nodes: List<Node>,
  vacant: List<u32>,
  names: Names,
  directories: Pool<Directory>,
  block_lists: Pool<List<Extent>>,
  shortcuts: Shortcuts,
}
  // Every path is forgotten when a directory is moved, renamed or removed.
  claim every pub method {
    @shortcuts.is_empty() or has_kept_directories(old @nodes, @nodes)
  }

spec fn has_kept_directories(before: [Node], after: [Node]) -> Bool {
  every number, was in before {
    if was.contents is :children(_) {
      after.get(number) is some(node)
        and node.contents == was.contents
        and node.parent == was.parent
        and node.name == was.name
    }
  }
}

// Says that every inode and block that the tree refers to is live, and is owned by just that one.
pub spec fn Tree.is_live_in(self, owners: Owners) -> Bool {
  every number, node in @nodes {
    has_live_blocks(number, node.contents, @block_lists, owners)
      and (number == root or node.contents is :unused or owners.get(node.place()) == :inode(number))
  }
}

// No segment is free, or left out of a checkpoint, while it has a file's inode or one of its
// blocks.
pub proof fn files_keep_their_segments(tree: Tree, usage: Usage, number: u32, index: Size) {
  require tree.is_live_in(usage.owners), tree.is_used(number), number != root
  claim usage.keeps(tree.nodes[number].place())
  claim if index < tree.block_count(number) { usage.keeps(tree.extent(number, index).place) }
}

spec fn has_live_blocks(
  number: Int,
  contents: Contents,
  lists: Pool<List<Extent>>,
  owners: Owners,
) -> Bool {
  if contents is :many_blocks(list) {
    lists.get(list) is some(extents)
      and extents.size > 0
      and owners.get(extents[0].place) == :block(number, 0)
      and every index, extent in extents { owners.get(extent.place) == :block(number, index) }
  } else if contents.only_extent() is some(extent) {
    owners.get(extent.place) == :block(number, 0)
  } else {
    true
  }
}

// A name in a directory that exists, and the inode that has that name, if one does.
pub data Location { parent: u32, name: Str, key: Key, number: u32? }

pub spec fn Tree.leads_to(self, at: Location) -> Bool {
  at.key.size() == at.name.size
    and if at.number is some(number) {
      number == root or (@nodes.get(number) is some(node) and node.name.size() == at.name.size)
    }
}

// Only the shortcuts and the list of unused numbers may differ.
pub spec fn Tree.has_same_files(self, before: Tree) -> Bool {
  identical(self, Tree { ..before, shortcuts: @shortcuts, vacant: @vacant })
}

// Says that an inode is as it was, with the same directory, name and blocks.
spec fn Tree.has_kept(self, before: Tree, number: Int) -> Bool {
  before.nodes.get(number) is some(was)
    and @nodes.get(number) == was
    and if was.contents is :many_blocks(list) {
      identical(@block_lists.get(list), before.block_lists.get(list))
    }
}

spec fn Tree.has_only_changed(self, before: Tree, number: u32) -> Bool {
  @nodes.size == before.nodes.size
    and every other in 0..@nodes.size { other == number or @has_kept(before, other) }
}

// Says that these inodes are gone, and that every other is as it was.
pub spec fn Tree.has_only_lost(self, before: Tree, numbers: [u32]) -> Bool {
  @nodes.size == before.nodes.size
    and (every number in numbers { not @is_used(number) })
    and every number in 0..@nodes.size {
      (any lost in numbers { lost == number }) or @has_kept(before, number)
    }
}

spec fn Tree.extents(self, number: u32) -> List<Extent> {
  contents = @nodes.get(number)?.contents else return []
  if contents is :many_blocks(list) { return @block_lists.get(list) else [] }
  if contents.only_extent() is some(extent) { [extent] } else { [] }
}

// The live bytes of an inode and its blocks.
pub spec fn Tree.weight(self, number: u32) -> Int {
  node = @nodes.get(number) else return 0
  node.place().weight + total_weight(@extents(number))
}

pub fn Tree.new() -> Tree {
  claim result.nodes.size == 1 and result.nodes[0].contents is :children(_)

  var directories = Pool<Directory>.new()
  top = Node { contents: :children(directories.add(Directory.new())) }
  Tree {
    nodes: [top],
    vacant: [],
    names: Names.new(),
    directories,
    block_lists: Pool.new(),
    shortcuts: Shortcuts.new(),
  }
}

pub inline fn Tree.kind(self, number: u32) -> Kind {
  if @nodes[number].contents is :children(_) { :directory } else { :file }
}

// Returns none for a number that isn't in use.
fn Tree.kind_of(self, number: u32) -> Kind? {
  if (try @nodes.get(number)).contents is :unused { none } else { @kind(number) }
}

// A directory's size is 0. All of a file's blocks but the last are of one size.
pub inline fn Tree.size(self, number: u32) -> Size {
  contents = @nodes[number].contents
  if contents.only_extent() is some(extent) { return extent.size() }
  :many_blocks(index) = contents else return 0
  extents = @block_lists.at(index)
  (extents.size - 1) * extents[0].size() + extents[extents.size - 1].size()
}

pub inline fn Tree.block_count(self, number: u32) -> Size {
  match @nodes[number].contents {
    :one_block(_, _, _, _, _) => 1
    :many_blocks(index) => @block_lists.at(index).size
    else => 0
  }
}

// Returns a file's block if it has exactly one.
pub inline fn Tree.only_extent(self, number: u32) -> Extent? {
  @nodes[number].contents.only_extent()
}

pub inline fn Tree.extent(self, number: u32, index: Size) -> Extent {
  contents = @nodes[number].contents
  if index == 0 and contents.only_extent() is some(extent) { return extent }
  :many_blocks(list) = contents else panic("the file has that block")
  @block_lists.at(list)[index]
}

pub inline fn Tree.has_children(self, number: u32) -> Bool {
  @nodes[number].contents is :children(index) and @directories.at(index).size > 0
}

// Returns the names in a directory, sorted by their bytes.
pub fn Tree.list(self, number: u32) -> List<Text> {
  var numbers = @children_of(number)
  numbers.sort_with((a, b) => @names.is_before(@nodes[a].name, @nodes[b].name))
  numbers.map(child => @names.text(@nodes[child].name))
}

// Says that a directory's table has this child.
spec fn Tree.holds(self, number: u32, child: u32) -> Bool {
  @nodes.get(number) is some(node)
    and node.contents is :children(table)
    and @directories.get(table) is some(children)
    and children.holds(child)
}

// Says that these are `top` and just what's under it, each before a directory that holds it.
pub spec fn Tree.is_subtree(self, top: u32, numbers: [u32]) -> Bool {
  numbers.last() == top
    and (every i in 0..numbers.size - 1 {
      any j in i + 1..numbers.size { @holds(numbers[j], numbers[i]) }
    })
    and every number in numbers {
      every child: u32 {
        if @holds(number, child) { numbers.has(child) }
      }
    }
}

fn Tree.children_of(self, number: u32) -> List<u32> {
  claim every child: u32 { result.has(child) == @holds(number, child) }

  @directories.at(@table_of(number)).numbers()
}

// Returns an inode and all that's under it, with each directory after what it holds. Children are
// sorted so that the order doesn't depend on their hashes.
pub fn Tree.subtree(self, top: u32) -> List<u32> {
  claim @is_subtree(top, result)

  var found: List<u32> = [top], next = 0
  while next < found.size {
    invariant next <= found.size and found.size > 0 and found[0] == top
    invariant every i in 1..found.size {
      any j in 0..min(i, next) { @holds(found[j], found[i]) }
    }

    invariant every i in 0..next {
      every child: u32 {
        if @holds(found[i], child) { found.has(child) }
      }
    }

    if @kind(found[next]) == :directory { found.append(@children_of(found[next]).sorted()) }
    next += 1
  }

  found.reversed()
}

// Returns the number of every file.
pub fn Tree.files(self) -> List<u32> {
  List.filled_by(@nodes.size, number => u32(number)).filter(number => @kind_of(number) == :file)
}

pub fn Tree.path(self, number: u32) -> Text {
  var names = List<Text>(), at = number
  while at != root {
    names.push(@names.text(@nodes[at].name))
    at = @nodes[at].parent
  }

  "/{names.reversed().join("/")}"
}

inline fn Tree.table_of(self, directory: u32) -> u32 {
  :children(index) = @nodes[directory].contents else panic("a directory")
  index
}

inline fn Tree.child(self, table: u32, key: Key, name: Str) -> u32? {
  claim if result is some(number) {
    number < @nodes.size and @nodes[number].name.size() == key.size()
  }

  @directories.at(table).find(key.hash(), number => @names.matches(@nodes[number].name, key, name))
}

// Follows a path from the root. Only its last name may be missing.
pub inline fn Tree.locate(self, path: Str) -> Location fails Error {
  from path

  @take_shortcut(path) else @walk(path)
}

// Does the same, and leaves a shortcut to the path's directory.
pub inline fn Tree.visit(edit self, path: Str) -> Location fails Error {
  from path
  claim identical(self, Tree { ..old self, shortcuts: @shortcuts })
  claim if succeeds { @leads_to(result) }

  @take_shortcut(path) else @walk_and_remember(path)
}

// Returns none if there's no shortcut, and leaves a last name that's empty or invalid to `walk`.
inline fn Tree.take_shortcut(self, path: Str) -> Location? {
  from path

  // It only splits the path at its last slash, and uses a shortcut for all that's before that.
  claim if result is some(found) {
    start = path.size - found.name.size
    found.name.size <= max_name_size
      and found.key == Key.of(found.name)
      and start >= 0
      and path.bytes[start..] == found.name.bytes
      and (start == 0 or path[start - 1] == '/')
      and (every byte in found.name.bytes { byte != '/' })
      and any table: u32 {
        @shortcuts.has(path.bytes[..max(0, start - 1)], Target { number: found.parent, table })
      }
  }

  key = Key.after_last_slash(path) else try key_of_long_last_name(path)
  name = path[path.size - key.size()..]
  if name.size <= 2 and (name.is_empty() or is_invalid(name)) { return none }
  target = try @shortcuts.get(directory_part(path, name))
  Location { parent: target.number, name, key, number: @child(target.table, key, name) }
}

fn key_of_long_last_name(path: Str) -> Key? {
  name = path.cut_last('/').1 else path
  if is_invalid(name) { none } else { Key.of(name) }
}

// Returns what comes before the name that ends a path, and before its slash if it has one.
inline fn directory_part(path: Str, name: Str) -> [u8] {
  from path

  path.bytes[..max(path.size - name.size - 1, 0)]
}

pub fn is_invalid(name: Str) -> Bool { name == "." or name == ".." or name.size > max_name_size }

fn Tree.walk_and_remember(edit self, path: Str) -> Location fails Error {
  from path

  found = @walk(path)
  if not path.is_empty() and not path.ends_with("/") {
    target = Target { number: found.parent, table: @table_of(found.parent) }
    @shortcuts.add(directory_part(path, found.name), target)
  }

  found
}

fn Tree.walk(self, path: Str) -> Location fails Error {
  from path
  claim if succeeds { @leads_to(result) }

  var found = Location { parent: root, name: "", key: no_name, number: root }
  for name in path.split('/') {
    invariant @leads_to(found)

    if name.is_empty() { continue }
    if is_invalid(name) { fail :invalid_path(path) }
    parent = found.number else fail :not_found(path)
    :children(table) = @nodes[parent].contents else fail :not_a_directory(path)
    key = Key.of(name)
    found = Location { parent, name, key, number: @child(table, key, name) }
  }

  found
}

// Says whether a directory is the given inode, or is somewhere below it.
pub fn Tree.is_within(self, directory: u32, ancestor: u32) -> Bool {
  var number = directory
  while number != ancestor and number != root { number = @nodes[number].parent }
  number == ancestor
}

// The number that a new inode will get, which is the one that was given up last.
pub spec fn Tree.next_number(self) -> u32 {
  u32.wrap(@vacant.last_where(number => not @is_used(number)) else @nodes.size)
}

pub spec fn Tree.is_used(self, number: Int) -> Bool {
  @nodes.get(number) is some(node) and node.contents is not :unused
}

pub inline fn Tree.unused_number(edit self) -> u32 {
  claim result == (old self).next_number() and not @is_used(result)
  claim identical(self, Tree { ..old self, vacant: @vacant })

  while @vacant.last() is some(number) {
    if @nodes[number].contents is :unused { return number }
    _ = @vacant.pop()
  }

  u32(@nodes.size)
}

// Adds an inode, or updates the one with its number. Any other that has its name is removed. Its
// size is left to `put_blocks`.
pub fn Tree.put_inode(edit self, inode: Inode, place: Place, edit usage: Usage) {
  require inode.number != root, inode.name.size <= max_name_size
  proved require place.weight == inode_entry_size + inode.name.size
  proved require @is_live_in(usage.owners)
  claim @is_live_in(usage.owners)
  claim usage.has_only_marked(old usage, place.weight)
  claim if usage.is_open(place.segment) { usage.has_drained(old usage, place.weight) }

  usage.mark_live(place, proof_only(:inode(inode.number)))
  @take_number(inode.number)
  key = Key.of(inode.name)
  node = @nodes[inode.number]
  var contents = node.contents
  if contents is :unused {
    contents = @empty_contents(inode.kind)
  } else {
    usage.mark_dead(node.place())
    if node.parent == inode.parent and @names.matches(node.name, key, inode.name) {
      @nodes[inode.number] = Node { ..node, segment: place.segment, slot: place.slot }
      return
    }

    @unlink(inode.number)
  }

  @set_node(inode, key, place, contents)
  if @child(@table_of(inode.parent), key, inode.name) is some(replaced) {
    @remove(replaced, edit usage)
  }

  @link(inode.number)
}

spec fn are_owned_by(owners: Owners, number: Int, index: Int, inode: Place, block: Extent) -> Bool {
  owners.get(inode) == :inode(number) and owners.get(block.place) == :block(number, index)
}

// Adds a file of one block, under a name that's free. Its inode and block are already live.
pub inline fn Tree.add_small_file(
  edit self,
  inode: Inode,
  key: Key,
  place: Place,
  extent: Extent,
  owners: ProofOnly<Owners>,
) {
  proved require place.weight == inode_entry_size + key.size() and not @is_used(inode.number)
  proved require @is_live_in(owners) and are_owned_by(owners, inode.number, 0, place, extent)
  claim @is_live_in(owners) and @last_block(inode.number) == (0, extent)

  @take_number(inode.number)
  @set_node(inode, key, place, one_block(extent))
  @link(inode.number)
}

// Says that these two are new, and are the file's inode under the same name, and its last block.
pub spec fn Tree.can_replace(
  self,
  number: u32,
  place: Place,
  extent: Extent,
  owners: Owners,
) -> Bool {
  @nodes.get(number) is some(node)
    and place.weight == node.place().weight
    and place != node.place()
    and @last_block(number) is some((index, last))
    and extent.place != last.place
    and are_owned_by(owners, number, index, place, extent)
}

pub spec fn Tree.last_block(self, number: u32) -> (Int, Extent)? {
  contents = (try @nodes.get(number)).contents
  if contents is :many_blocks(list) {
    extents = try @block_lists.get(list)
    (extents.size - 1, try extents.last())
  } else {
    (0, try contents.only_extent())
  }
}

// Gives a file a new inode and a new last block, which are already live.
pub inline fn Tree.replace_last_block(
  edit self,
  number: u32,
  place: Place,
  extent: Extent,
  edit usage: Usage,
) {
  require number != root
  proved require number == root or @can_replace(number, place, extent, usage.owners)
  proved require @is_live_in(usage.owners)
  claim @is_live_in(usage.owners)
  claim (old self).last_block(number) is some((index, _)) and @last_block(number) == (index, extent)
  claim usage.has_only_marked(old usage, 0)

  edit node = @nodes[number]
  if node.contents.only_extent() is some(replaced) {
    usage.mark_pair_dead(replaced.place, node.place())
    node.contents = one_block(extent)
  } else {
    :many_blocks(list) = node.contents else panic("the file has a block")
    edit extents = @block_lists.at(list)
    usage.mark_pair_dead(replace(edit extents[extents.size - 1], extent).place, node.place())
  }

  node.segment = place.segment
  node.slot = place.slot
}

fn Tree.empty_contents(edit self, kind: Kind) -> Contents {
  if kind == :file { :no_blocks } else { :children(@directories.add(Directory.new())) }
}

inline fn Tree.set_node(edit self, inode: Inode, key: Key, place: Place, contents: Contents) {
  name = @names.add(key, inode.name)
  @nodes[inode.number] = Node {
    name,
    parent: inode.parent,
    segment: place.segment,
    slot: place.slot,
    contents,
  }
}

// Lists a node in its directory.
inline fn Tree.link(edit self, number: u32) {
  node = @nodes[number]
  edit children = @directories.at(@table_of(node.parent))
  children.add(node.name.hash(), number, other => @nodes[other].name.hash())
}

// Takes a node out of its directory, and gives up its name.
inline fn Tree.unlink(edit self, number: u32) {
  node = @nodes[number]
  edit children = @directories.at(@table_of(node.parent))
  children.remove(node.name.hash(), number, other => @nodes[other].name.hash())
  @names.remove(node.name)
  if node.contents is :children(_) { @shortcuts.forget_all() }
}

// Replaces or adds a file's blocks from index `first` on, and drops any past the first `count`.
pub fn Tree.put_blocks(
  edit self,
  number: u32,
  first: Size,
  written: [Extent],
  count: Size,
  edit usage: Usage,
) {
  proved require @is_live_in(usage.owners)
  claim @is_live_in(usage.owners)
  claim usage.has_only_marked(old usage, total_weight(written))

  for i, extent in written {
    invariant usage.has_only_marked(old usage, total_weight(written[..i]))

    @put_block(number, first + i, extent, edit usage)
  }

  if count < @block_count(number) { @truncate(number, count, edit usage) }
}

// Replaces one of a file's blocks, or adds one at its end.
pub inline fn Tree.put_block(edit self, number: u32, index: Size, to: Extent, edit usage: Usage) {
  proved require @is_live_in(usage.owners)
  claim @is_live_in(usage.owners)
  claim has_kept_directories(old @nodes, @nodes)
  claim usage.has_only_marked(old usage, to.place.weight)
  claim if usage.is_open(to.place.segment) { usage.has_drained(old usage, to.place.weight) }

  usage.mark_live(to.place, proof_only(:block(number, index)))
  contents = @nodes[number].contents
  if index == 0 and contents.only_extent() is some(replaced) {
    usage.mark_dead(replaced.place)
    @nodes[number].contents = one_block(to)
  } else if contents is :many_blocks(list) and index < @block_lists.at(list).size {
    usage.mark_dead(replace(edit @block_lists.at(list)[index], to).place)
  } else {
    @push_block(number, index, to, usage.owners)
  }
}

fn Tree.push_block(edit self, number: u32, index: Size, extent: Extent, owners: ProofOnly<Owners>) {
  require index == @block_count(number)
  proved require @is_live_in(owners) and owners.get(extent.place) == :block(number, index)
  claim @is_live_in(owners) and has_kept_directories(old @nodes, @nodes)

  edit contents = @nodes[number].contents
  if contents is :no_blocks {
    contents = one_block(extent)
  } else if contents.only_extent() is some(first) {
    contents = :many_blocks(@block_lists.add([first, extent]))
  } else {
    :many_blocks(list) = contents else panic("a file")
    @block_lists.at(list).push(extent)
  }
}

// Keeps only a file's first `count` blocks.
fn Tree.truncate(edit self, number: u32, count: Size, edit usage: Usage) {
  proved require @is_used(number) and @kind(number) == :file
  claim has_kept_directories(old @nodes, @nodes) and identical(@shortcuts, old @shortcuts)
  proved require @is_live_in(usage.owners)
  claim @is_live_in(usage.owners)
  claim @is_used(number) and @nodes[number].place() == (old @nodes)[number].place()
  claim usage.has_only_marked(old usage, 0) and usage.has_drained(old usage, 0)
  claim @has_only_changed(old self, number)
  claim if count == 0 {
    usage.live_bytes == old usage.live_bytes - total_weight((old self).extents(number))
  }

  for index in count..@block_count(number) {
    invariant if count == 0 {
      usage.live_bytes == old usage.live_bytes - total_weight(@extents(number)[..index])
    }

    invariant every place, owner in old usage.owners {
      usage.owners.get(place) == owner
        or (owner is :block(file, dropped) and file == number and count <= dropped < index)
    }

    usage.mark_dead(@extent(number, index).place)
  }

  if @nodes[number].contents is :many_blocks(list) {
    if count > 1 {
      @block_lists.at(list).truncate(count)
      return
    }

    @nodes[number].contents = one_block(@block_lists.remove(list)[0])
  }

  if count == 0 { @nodes[number].contents = :no_blocks }
}

// Removes a file or an empty directory.
pub inline fn Tree.remove(edit self, number: u32, edit usage: Usage) {
  require number != root, @nodes[number].contents is not :unused
  claim if (old @shortcuts).is_empty() { @shortcuts.is_empty() }
  proved require @is_live_in(usage.owners)
  claim @is_live_in(usage.owners)
  claim usage.has_only_marked(old usage, 0) and usage.has_drained(old usage, 0)
  claim @has_only_changed(old self, number) and not @is_used(number)
  claim usage.live_bytes == old usage.live_bytes - (old self).weight(number)

  @unlink(number)
  node = @nodes[number]
  if node.contents.only_extent() is some(extent) {
    usage.mark_pair_dead(extent.place, node.place())
  } else {
    place = node.place()
    @discard_contents(number, edit usage)
    usage.mark_dead(place)
  }

  @nodes[number].contents = :unused
  @vacant.push(number)
}

fn Tree.discard_contents(edit self, number: u32, edit usage: Usage) {
  proved require @is_used(number)
  claim has_kept_directories(old @nodes, @nodes) and identical(@shortcuts, old @shortcuts)
  proved require @is_live_in(usage.owners)
  claim @is_live_in(usage.owners)
  claim @is_used(number) and @nodes[number].place() == (old @nodes)[number].place()
  claim usage.has_only_marked(old usage, 0) and usage.has_drained(old usage, 0)
  claim @has_only_changed(old self, number)
  claim usage.live_bytes == old usage.live_bytes - total_weight((old self).extents(number))

  if @nodes[number].contents is :children(table) {
    _ = @directories.remove(table)
  } else {
    @truncate(number, 0, edit usage)
  }
}

// Makes a node for a number that's about to be used.
inline fn Tree.take_number(edit self, number: u32) {
  if @nodes.size <= number { @grow(number) }
  if @vacant.last() == number { _ = @vacant.pop() }
}

spec fn Tree.has_only_grown(self, before: Tree) -> Bool {
  identical(self, Tree { ..before, nodes: @nodes, vacant: @vacant })
    and before.nodes.is_prefix_of(@nodes)
    and every number in before.nodes.size..@nodes.size { @nodes[number].contents is :unused }
}

// Capacity that isn't used takes no memory, while each list that's outgrown leaves a hole in the
// heap. So it grows in large steps, until it's large enough to be remapped instead of copied.
fn Tree.grow(edit self, number: u32) {
  claim @has_only_grown(old self)

  while @nodes.size <= number {
    if @nodes.size is 512 | 4096 | 32_768 { @nodes.reserve_exact(7 * @nodes.size) }
    @vacant.push(u32(@nodes.size))
    @nodes.push(Node {})
  }
}
