// How mounting builds the tree. It fills in nodes directly, so it's a part of that module.

part of tree

// Builds a tree from a checkpoint's live entries, which come in any order.
pub type Restorer {
  tree: Tree,
  max_number: Int,
  sizes: List<Int> = [0],  // What each inode says, or `not_seen`.
  loose: List<LooseBlock> = [],
  pub readonly given: ProofOnly<Owners> = proof_only(SpecMap<Place, Owner>()),
}
  claim @sizes.size == @tree.nodes.size
  claim every number, node in @tree.nodes {
    has_live_blocks(number, node.contents, @tree.block_lists, @given)
      and node.contents is not :many_blocks(_)
      and (number == root
        or @sizes[number] == not_seen
        or @given.get(node.place()) == :inode(number))
  }
  claim are_live(@loose, @given)

spec fn are_live(blocks: [LooseBlock], owners: Owners) -> Bool {
  every block in blocks {
    owners.get(block.extent.place) == :block(block.inode, block.index)
  }
}

const not_seen = -1

type LooseBlock { inode: u32, index: u32, extent: Extent }

// A number is only new when all lower ones are in use, so the disk's capacity bounds them.
pub fn Restorer.new(capacity: Int, live_slots: Size) -> Restorer {
  claim identical(result.given, SpecMap<Place, Owner>())

  expected_inodes = live_slots * 9 / 16  // A tiny file has two slots, and some numbers are unused.
  var restorer = Restorer { tree: Tree.new(), max_number: capacity / inode_entry_size }
  restorer.tree.nodes.reserve_exact(expected_inodes)
  restorer.sizes.reserve_exact(expected_inodes)
  restorer
}

fn Restorer.contents_of(edit self, number: u32) -> Contents {
  claim identical(@given, old @given)
    and number < @tree.nodes.size
    and result == @tree.nodes[number].contents

  if @tree.nodes.size <= number {
    @tree.nodes.grow_to(Int(number) + 1, Node {})
    @sizes.grow_to(@tree.nodes.size, not_seen)
  }

  @tree.nodes[number].contents
}

pub fn Restorer.add_inode(edit self, inode: Inode, place: Place) fails Error {
  require inode.name.size <= max_name_size
  proved require not @given.has(place) and place.weight == inode_entry_size + inode.name.size
  claim if succeeds {
    identical(@given, (old @given).with_entry(place, :inode(inode.number)))
  }

  var contents = @contents_of(inode.number)
  if @sizes[inode.number] != not_seen { fail :damaged("two inodes have the same number") }
  if contents is :unused {
    contents = @tree.empty_contents(inode.kind)
  } else if inode.kind != :file {
    fail :damaged("a block has no file")
  }

  @tree.set_node(inode, Key.of(inode.name), place, contents)
  @sizes[inode.number] = inode.size
  @given = proof_only(@given.with_entry(place, :inode(inode.number)))
}

// A file's first block goes straight to its node, even if its inode is still to come.
pub fn Restorer.add_block(edit self, block: Block, extent: Extent) {
  spec owner = Owner.block(block.inode, block.index)
  proved require not @given.has(extent.place)
  claim identical(@given, (old @given).with_entry(extent.place, owner))

  @given = proof_only(@given.with_entry(extent.place, owner))
  if block.index == 0
      and block.inode <= @max_number
      and @contents_of(block.inode) is :unused | :no_blocks {
    @tree.nodes[block.inode].contents = one_block(extent)
  } else {
    @loose.push(LooseBlock { inode: block.inode, index: block.index, extent })
  }
}

// Lists each inode in its directory, and gives each file the rest of its blocks.
pub fn Restorer.finish(take self) -> Tree fails Error {
  claim if succeeds { result.is_live_in(old @given) }

  spec given = @given
  spec sizes = @sizes
  var tree = take @tree, loose = take @loose
  for number in 1..tree.nodes.size {
    invariant every earlier in 1..number {
      tree.nodes[earlier].contents is :unused or sizes[earlier] != not_seen
    }

    node = tree.nodes[number]
    if node.contents is :unused {
      tree.vacant.push(u32(number))
      continue
    }

    if @sizes[number] == not_seen { fail :damaged("a block has no file") }
    if tree.kind_of(node.parent) != :directory { fail :damaged("an inode has no directory") }
    if tree.has_namesake(node) { fail :damaged("two inodes have the same name") }
    tree.link(u32(number))
  }

  loose.sort_by_int(block => block.index)
  for block in loose {
    if tree.kind_of(block.inode) != :file { fail :damaged("a block has no file") }
    if tree.block_count(block.inode) != block.index { fail :damaged("a file's blocks have a gap") }
    tree.push_block(block.inode, block.index, block.extent, proof_only(given))
  }

  for number, size in @sizes {
    if tree.kind_of(u32(number)) == :file and not tree.has_size(u32(number), size) {
      fail :damaged("a file's size is wrong")
    }
  }

  tree
}

fn Tree.has_namesake(self, node: Node) -> Bool {
  children = @directories.at(@table_of(node.parent))
  children.find(node.name.hash(), other => @names.are_same(@nodes[other].name, node.name))
    is not none
}

fn Tree.has_size(self, number: u32, size: Size) -> Bool {
  var total = 0
  for index in 0..@block_count(number) { total += @extent(number, index).size() }
  total == size and @size(number) == size
}
