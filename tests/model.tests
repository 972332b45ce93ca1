// A plain model of the file system, written from its documentation, and random steps to try on
// both.

import bakefs { Error, FileSystem }
import random

pub const segment_size = 8192
const block_size = 512

pub type Step =
  | write(Text, List<u8>)
  | write_at(Text, Size, List<u8>)
  | append(Text, List<u8>)
  | make_directory(Text)
  | remove(Text)
  | rename(Text, Text)
  | sync
  | checkpoint

pub type Item = file(List<u8>) | directory

// Has everything but the root, by its whole path.
pub data Model { capacity: Int, items: Map<Text, Item> = Map() }

fn parent_of(path: Str) -> Str { path.cut_last('/').0 }

fn space_for(path: Str, size: Int) -> Int {
  name_size = path.size - parent_of(path).size - 1
  18 + name_size + size + 15 * size.ceil_div(block_size)
}

pub fn Model.used(self) -> Int {
  var total = 0
  for path, item in @items {
    total += space_for(path, if item is :file(old) { old.size } else { 0 })
  }

  total
}

// Says whether the path's directory exists, and there's room to write this many bytes of blocks.
fn Model.can_put(self, path: Str, size: Int) -> Bool {
  has_parent = parent_of(path) == "" or @items.get(parent_of(path)) is some(:directory)
  has_parent and @used() + space_for(path, size) <= @capacity
}

fn Model.has_children(self, path: Str) -> Bool {
  @items.any((other, _) => parent_of(other) == path)
}

// Takes a step, or returns false if it should be refused.
pub fn Model.apply(edit self, step: Step) -> Bool {
  match step {
    :write(path, bytes) => {
      if @items.get(path) is some(:directory) or not @can_put(path, bytes.size) { return false }
      @items[path] = :file(bytes)
    }
    :write_at(path, offset, bytes) => return @write_at(path, offset, bytes)
    :append(path, bytes) => {
      some(:file(before)) = @items.get(path) else return @apply(:write(path, bytes))
      return @write_at(path, before.size, bytes)
    }
    :make_directory(path) => {
      if @items.has(path) or not @can_put(path, 0) { return false }
      @items[path] = :directory
    }
    :remove(path) => return not @has_children(path) and @items.swap_remove(path) is not none
    :rename(path, new_path) => return @rename(path, new_path)
    :sync | :checkpoint => {}
  }

  true
}

fn Model.write_at(edit self, path: Str, offset: Size, bytes: [u8]) -> Bool {
  some(:file(before)) = @items.get(path) else return false
  if offset > before.size { return false }
  if bytes.is_empty() { return true }

  end = offset + bytes.size
  after = before[..offset] + bytes + before[min(end, before.size)..]
  rewritten = min(end.round_up(block_size), after.size) - offset / block_size * block_size
  if not @can_put(path, rewritten) { return false }
  @items[path] = :file(after)
  true
}

fn Model.rename(edit self, path: Str, new_path: Str) -> Bool {
  item = @items.get(path) else return false
  if path == new_path { return true }
  if new_path.starts_with("{path}/") or @has_children(new_path) { return false }
  if @items.get(new_path) is some(other) and (other is :directory) != (item is :directory) {
    return false
  }

  if not @can_put(new_path, 0) { return false }
  for each_path in @items.keys() {
    if each_path == path or each_path.starts_with("{path}/") {
      moved = @items.swap_remove(each_path) else panic("it was listed")
      @items["{new_path}{each_path[path.size..]}"] = moved
    }
  }

  true
}

// Takes a step on the real thing, and returns false if it's refused.
pub fn perform(edit fs: FileSystem, step: Step) -> Bool {
  {
    match step {
      :write(path, bytes) => fs.write(path, bytes)
      :write_at(path, offset, bytes) => fs.write_at(path, offset, bytes)
      :append(path, bytes) => fs.append(path, bytes)
      :make_directory(path) => fs.make_directory(path)
      :remove(path) => fs.remove(path)
      :rename(path, new_path) => fs.rename(path, new_path)
      :sync => fs.sync()
      :checkpoint => fs.checkpoint()
    }
  } catch Error(e) {
    expect e is not (:damaged(_) | :halted)
    return false
  }

  true
}

pub fn everything_in(fs: FileSystem) -> Map<Text, Item> {
  var items = Map<Text, Item>(), directories: List<Text> = [""]
  while directories.pop() is some(directory) {
    for name in fs.list(directory) {
      path = "{directory}/{name}"
      if fs.info(path)?.kind == :directory {
        items[path] = :directory
        directories.push(path)
      } else {
        items[path] = :file(fs.read(path))
      }
    }
  }

  items
}

// Most steps are on a few dozen files, so that segments die only in part. The others are on a few
// nested names, so that they often collide.
fn random_path(edit rng: random.Rng) -> Text {
  if rng.chance(0.6) { return "/loaf{rng.below(40)}" }
  names: List<Text> = ["a", "b", "long".repeat(63)]
  List.filled_by(1 + rng.below(2) * rng.below(3), _ => "/{names[rng.below(3)]}").join("")
}

fn random_bytes(edit rng: random.Rng) -> List<u8> {
  size = match rng.below(40) {
    0 => rng.below(3 * segment_size)
    1..=6 => block_size * rng.below(3)
    else => rng.below(1500)
  }

  rng.bytes(size)
}

pub fn random_step(edit rng: random.Rng) -> Step {
  path = random_path(edit rng)
  match rng.below(100) {
    0..=39 => :write(path, random_bytes(edit rng))
    40..=47 => :write_at(path, rng.below(1200), random_bytes(edit rng))
    48..=53 => :append(path, random_bytes(edit rng))
    54..=60 => :make_directory(if path.starts_with("/loaf") { "/a" } else { path })
    61..=76 => :remove(path)
    77..=86 => :rename(path, random_path(edit rng))
    87..=98 => :sync
    else => :checkpoint
  }
}
