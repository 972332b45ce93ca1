// A tree whose blocks each weigh 100, all in one segment.
type Fixture { tree: Tree, usage: Usage }

fn Fixture.new() -> Fixture {
  var usage = Usage.new(1)
  usage.open(0)
  Fixture { tree: Tree.new(), usage }
}

fn Fixture.put(edit self, number: u32, parent: u32, name: Str, kind: Kind) {
  place = @usage.add_slot(0, inode_entry_size + name.size, 0)
  @tree.put_inode(Inode { number, parent, kind, size: 0, name }, place, edit @usage)
}

// Each block's offset is its mark, to tell them apart.
fn Fixture.put_blocks(edit self, number: u32, first: Size, marks: [u32], count: Size) {
  written = marks.map(offset => Extent { place: @usage.add_slot(0, 100, 0), offset, checksum: 0 })
  @tree.put_blocks(number, first, written, count, edit @usage)
}

fn Fixture.marks(self, number: u32) -> List<u32> {
  List.filled_by(@tree.block_count(number), index => @tree.extent(number, index).offset)
}

test "a path is followed through directories" {
  var fixture = Fixture()
  fixture.put(1, root, "oven", :directory)
  fixture.put(2, 1, "rye", :file)
  tree = fixture.tree

  expect tree.locate(each("/oven/rye", "oven/rye", "//oven//rye/")).number == 2
  expect tree.locate(each("/", "")).number == root
  expect tree.locate("/oven/new")
    == Location { parent: 1, name: "new", key: Key.of("new"), number: none }
  expect tree.locate("/shelf/new") fails :not_found("/shelf/new")
  expect tree.locate("/oven/rye/crumb") fails :not_a_directory(_)
  expect tree.locate("/oven/..") fails :invalid_path(_)
  expect tree.locate("x".repeat(255)).number is none
  expect tree.locate("x".repeat(256)) fails :invalid_path(_)
}

test "blocks that are replaced or cut off die" {
  var fixture = Fixture()
  fixture.put(1, root, "rye", :file)
  fixture.put_blocks(1, 0, [10, 11], 2)
  fixture.put_blocks(1, 1, [21, 22], 3)
  expect fixture.marks(1) == [10, 21, 22]
  expect fixture.usage.live_bytes == 21 + 300
  fixture.put_blocks(1, 0, [30], 1)
  expect fixture.marks(1) == [30] and fixture.usage.live_bytes == 21 + 100
  fixture.put_blocks(1, 0, [], 0)
  expect fixture.marks(1).is_empty() and fixture.usage.live_bytes == 21
}

test "an inode that takes another's name removes it" {
  var fixture = Fixture()
  fixture.put(1, root, "draft", :file)
  fixture.put(2, root, "final", :file)
  fixture.put_blocks(2, 0, [10], 1)
  fixture.put(1, root, "final", :file)
  expect fixture.tree.list(root) == ["final"] and fixture.tree.locate("final").number == 1
  expect fixture.usage.live_bytes == 23
}

test "numbers that were skipped or given up are used again" {
  var fixture = Fixture()
  fixture.put(2, root, "b", :file)
  expect fixture.tree.unused_number() == 1
  fixture.put(1, root, "a", :file)
  expect fixture.tree.unused_number() == 3
  fixture.tree.remove(2, edit fixture.usage)
  expect fixture.tree.unused_number() == 2 and fixture.tree.locate("b").number is none
}

test "the list of unused numbers doesn't grow as files come and go" {
  var fixture = Fixture()
  for _ in 0..100 {
    number = fixture.tree.unused_number()
    fixture.put(number, root, "rye", :file)
    fixture.tree.remove(number, edit fixture.usage)
  }

  expect fixture.tree.vacant == [1]
}
