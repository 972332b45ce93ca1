type Found = file(u32, u32, Text, Size) | directory(u32, Text) | block(u32, u32)

// Restores a tree from entries whose blocks each hold 10 bytes.
fn restore(entries: [Found]) -> Tree {
  var restorer = Restorer.new(1000, entries.size)
  place = Place { segment: 0, slot: 0, weight: 25 }
  for entry in entries {
    match entry {
      :file(number, parent, name, size) =>
        restorer.add_inode(Inode { number, parent, kind: :file, size, name }, place)
      :directory(number, name) =>
        restorer.add_inode(Inode { number, parent: root, kind: :directory, size: 0, name }, place)
      :block(inode, index) => restorer.add_block(
        Block { inode, index, size: 10, checksum: 0 },
        Extent { place, offset: index, checksum: 0 },
      )
    }
  }

  restorer.finish()
}

test "a tree is restored from its entries in any order" {
  var entries: List<Found> = [
    :directory(3, "oven"),
    :file(1, 3, "rye", 20),
    :block(1, 0),
    :block(1, 1),
  ]
  for i in 1..entries.size { entries.swap(i, each(0..=i)) }
  var tree = restore(entries)
  expect tree.locate("/oven/rye").number == 1 and tree.size(1) == 20
  expect tree.extent(1, 0).offset == 0 and tree.extent(1, 1).offset == 1
  expect tree.unused_number() == 2
}

test "entries that don't make a tree are reported" {
  rye = Found.file(1, root, "rye", 10)
  cases: List<(List<Found>, Text)> = [
    ([rye, :directory(1, "oven")], "two inodes have the same number"),
    ([:directory(root, "oven")], "two inodes have the same number"),
    ([rye, :block(1, 0), :directory(2, "rye")], "two inodes have the same name"),
    ([:file(1, 2, "rye", 0)], "an inode has no directory"),
    ([:block(each(1, 4_000_000_000), 0)], "a block has no file"),
    ([:directory(1, "oven"), :block(1, 0)], "a block has no file"),
    ([rye, :block(1, 1)], "a file's blocks have a gap"),
    ([rye, :block(1, 0), :block(1, 0)], "a file's blocks have a gap"),
    ([rye], "a file's size is wrong"),
  ]

  for (entries, what) in cases {
    expect restore(entries) fails Error.damaged(what)
    expect restore(entries.reversed()) fails Error.damaged(what)
  }
}
