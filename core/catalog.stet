// The files and directories that a rescue offers.

import ./error { Error }
import ./reading { append_from_drive, check_block, read_part }
import ./session { Session }
import ./survey { Piece }
import ./tree

// A file's pieces are side by side in the catalog's list.
pub data File { first_piece: Size, size: Size }

pub type Item = file(File) | directory(Size)

pub const top = 0

pub type Catalog { block_size: Size, directories: List<Map<Text, Item>>, pieces: List<Piece> = [] }

pub fn Catalog.new(block_size: Size) -> Catalog { Catalog { block_size, directories: [Map()] } }

// Makes a directory, which isn't in any other until it's added.
pub fn Catalog.new_directory(edit self) -> Size {
  @directories.push(Map())
  @directories.size - 1
}

pub fn Catalog.add_directory(edit self, parent: Size, take name: Text, directory: Size) {
  @directories[parent].put(name, :directory(directory))
}

pub fn Catalog.add_file(edit self, parent: Size, take name: Text, pieces: [Piece]) {
  file = File { first_piece: @pieces.size, size: pieces.sum(piece => Int(piece.size)) }
  @directories[parent].put(name, :file(file))
  @pieces.extend(pieces)
}

pub fn Catalog.is_empty(self, directory: Size) -> Bool { @directories[directory].is_empty() }

// Moves all that's in one directory to another. Returns false, and doesn't, if they share a name.
pub fn Catalog.merge(edit self, source: Size, target: Size) -> Bool {
  if @directories[source].any((name, _) => @directories[target].has(name)) { return false }
  for (name, item) in replace(edit @directories[source], Map()).into_list() {
    @directories[target].put(name, item)
  }

  true
}

pub fn Catalog.has_file(self, path: Str) -> Bool {
  item = @find(path) catch _ { return false }
  item is :file(_)
}

pub fn Catalog.names(self, directory: Size) -> List<Text> {
  @directories[directory].keys().sorted()
}

pub fn Catalog.find(self, path: Str) -> Item fails Error {
  var found: Item? = :directory(top)
  for name in path.split('/') {
    if name.is_empty() { continue }
    if tree.is_invalid(name) { fail :invalid_path(path) }
    parent = found else fail :not_found(path)
    :directory(directory) = parent else fail :not_a_directory(path)
    found = @directories[directory].get(name)
  }

  found else fail :not_found(path)
}

// Returns a file's bytes from `start` up to `end`. The disk may have decayed since it was opened,
// so each block is checked again.
pub fn Catalog.read(self, session: Session, file: File, start: Size, end: Size) -> List<u8> {
  require start <= end <= file.size

  read_part(@block_size, start, end, (first, count) => {
    var bytes = List<u8>()
    for piece in @pieces[file.first_piece + first..][..count] {
      at = bytes.size
      append_from_drive(session, piece.at, piece.size, edit bytes)
      check_block(bytes[at..], piece.checksum)
    }

    bytes
  })
}
