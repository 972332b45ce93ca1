// A tree whose blocks each weigh 100, all in one segment.
type Fixture { tree: Tree, usage: Usage }

fn Fixture.new() -> Fixture {
  var usage = Usage.new(1)
  usage.open(0)
  Fixture { tree: Tree.new(), usage }
}

fn Fixture.put(edit self, number: u32, parent: u32, name: Str, kind: Kind) {
  place = @usage.add_slot(0, inode_entry_size + name.size, 0)
  @tree.put_inode(Inode { number, parent, kind, size: 0, name }, place, edit @usage)
}

// Each block's offset is its mark, to tell them apart.
fn Fixture.put_blocks(edit self, number: u32, first: Size, marks: [u32], count: Size) {
  written = marks.map(offset => Extent { place: @usage.add_slot(0, 100, 0), offset, checksum: 0 })
  @tree.put_blocks(number, first, written, count, edit @usage)
}

fn Fixture.marks(self, number: u32) -> List<u32> {
  List.filled_by(@tree.block_count(number), index => @tree.extent(number, index).offset)
}

test "a path is followed through directories" {
  var fixture = Fixture()
  fixture.put(1, root, "oven", :directory)
  fixture.put(2, 1, "rye", :file)
  tree = fixture.tree

  expect tree.locate(each("/oven/rye", "oven/rye", "//oven//rye/")).number == 2
  expect tree.locate(each("/", "")).number == root
  expect tree.locate("/oven/new")
    == Location { parent: 1, name: "new", key: Key.of("new"), number: none }
  expect tree.locate("/shelf/new") fails :not_found("/shelf/new")
  expect tree.locate("/oven/rye/crumb") fails :not_a_directory(_)
  expect tree.locate("/oven/..") fails :invalid_path(_)
  expect tree.locate("x".repeat(255)).number is none
  expect tree.locate("x".repeat(256)) fails :invalid_path(_)
}

test "blocks that are replaced or cut off die" {
  var fixture = Fixture()
  fixture.put(1, root, "rye", :file)
  fixture.put_blocks(1, 0, [10, 11], 2)
  fixture.put_blocks(1, 1, [21, 22], 3)
  expect fixture.marks(1) == [10, 21, 22]
  expect fixture.usage.live_bytes == 21 + 300
  fixture.put_blocks(1, 0, [30], 1)
  expect fixture.marks(1) == [30] and fixture.usage.live_bytes == 21 + 100
  fixture.put_blocks(1, 0, [], 0)
  expect fixture.marks(1).is_empty() and fixture.usage.live_bytes == 21
}

test "an inode that takes another's name removes it" {
  var fixture = Fixture()
  fixture.put(1, root, "draft", :file)
  fixture.put(2, root, "final", :file)
  fixture.put_blocks(2, 0, [10], 1)
  fixture.put(1, root, "final", :file)
  expect fixture.tree.list(root) == ["final"] and fixture.tree.locate("final").number == 1
  expect fixture.usage.live_bytes == 23
}

test "numbers that were skipped or given up are used again" {
  var fixture = Fixture()
  fixture.put(2, root, "b", :file)
  expect fixture.tree.unused_number() == 1
  fixture.put(1, root, "a", :file)
  expect fixture.tree.unused_number() == 3
  fixture.tree.remove(2, edit fixture.usage)
  expect fixture.tree.unused_number() == 2 and fixture.tree.locate("b").number is none
}

test "the list of unused numbers doesn't grow as files come and go" {
  var fixture = Fixture()
  for _ in 0..100 {
    number = fixture.tree.unused_number()
    fixture.put(number, root, "rye", :file)
    fixture.tree.remove(number, edit fixture.usage)
  }

  expect fixture.tree.vacant == [1]
}

type Found = file(u32, u32, Text, Size) | directory(u32, Text) | block(u32, u32)

// Restores a tree from entries whose blocks each hold 10 bytes.
fn restore(entries: [Found]) -> Tree {
  var restorer = Restorer.new(1000, entries.size)
  place = Place { segment: 0, slot: 0, weight: 25 }
  for entry in entries {
    match entry {
      :file(number, parent, name, size) =>
        restorer.add_inode(Inode { number, parent, kind: :file, size, name }, place)
      :directory(number, name) =>
        restorer.add_inode(Inode { number, parent: root, kind: :directory, size: 0, name }, place)
      :block(inode, index) => restorer.add_block(
        Block { inode, index, size: 10, checksum: 0 },
        Extent { place, offset: index, checksum: 0 },
      )
    }
  }

  restorer.finish()
}

test "a tree is restored from its entries in any order" {
  var entries: List<Found> = [
    :directory(3, "oven"),
    :file(1, 3, "rye", 20),
    :block(1, 0),
    :block(1, 1),
  ]
  for i in 1..entries.size { entries.swap(i, each(0..=i)) }
  var tree = restore(entries)
  expect tree.locate("/oven/rye").number == 1 and tree.size(1) == 20
  expect tree.extent(1, 0).offset == 0 and tree.extent(1, 1).offset == 1
  expect tree.unused_number() == 2
}

test "entries that don't make a tree are reported" {
  rye = Found.file(1, root, "rye", 10)
  cases: List<(List<Found>, Text)> = [
    ([rye, :directory(1, "oven")], "two inodes have the same number"),
    ([:directory(root, "oven")], "two inodes have the same number"),
    ([rye, :block(1, 0), :directory(2, "rye")], "two inodes have the same name"),
    ([:file(1, 2, "rye", 0)], "an inode has no directory"),
    ([:block(each(1, 4_000_000_000), 0)], "a block has no file"),
    ([:directory(1, "oven"), :block(1, 0)], "a block has no file"),
    ([rye, :block(1, 1)], "a file's blocks have a gap"),
    ([rye, :block(1, 0), :block(1, 0)], "a file's blocks have a gap"),
    ([rye], "a file's size is wrong"),
  ]

  for (entries, what) in cases {
    expect restore(entries) fails Error.damaged(what)
    expect restore(entries.reversed()) fails Error.damaged(what)
  }
}
