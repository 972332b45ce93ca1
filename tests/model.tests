// A plain model of the file system, written from its documentation, and random steps to try on
// both.

import bakefs { Error, FileSystem, Info }
import random
import ../drive { PowerCut }

pub const small_segments = 8192
pub const default_segments = 256 << 10

fn block_size_for(segment_size: Size) -> Size { min(segment_size / 16, 4096) }

pub type Step =
  | write(Text, List<u8>)
  | write_at(Text, Size, List<u8>)
  | append(Text, List<u8>)
  | make_directory(Text)
  | remove(Text)
  | clear(Text)
  | rename(Text, Text)
  | sync
  | checkpoint

pub type Call = change(Step) | read(Text) | read_at(Text, Size, Size) | list(Text) | info(Text)

pub type Answer =
  | done
  | count(Size)
  | bytes(List<u8>)
  | names(List<Text>)
  | words(Text)
  | refused(Error)
  | power_cut

pub type Item = file(List<u8>) | directory

// Has everything but the root, by its whole path.
pub data Model { capacity: Int, segment_size: Size, items: Map<Text, Item> = Map() }

fn parent_of(path: Str) -> Str { path.cut_last('/').0 }

fn Model.space_for(self, path: Str, size: Int) -> Int {
  name_size = path.size - parent_of(path).size - 1
  18 + name_size + size + 15 * size.ceil_div(block_size_for(@segment_size))
}

pub fn Model.used(self) -> Int {
  var total = 0
  for path, item in @items {
    total += @space_for(path, if item is :file(old) { old.size } else { 0 })
  }

  total
}

// The root is "", and is always there.
fn Model.at(self, plain_path: Str) -> Item? {
  if plain_path == "" { :directory } else { @items.get(plain_path) }
}

fn Model.has_children(self, plain_path: Str) -> Bool {
  @items.any((other, _) => parent_of(other) == plain_path)
}

// Returns the path as `items` would have it. Its first fault, from the left, is the one reported.
fn Model.resolve(self, path: Str) -> Text fails Error {
  var plain_path = ""
  for name in path.split('/') {
    if name == "" { continue }
    if name == "." or name == ".." or name.size > 255 { fail :invalid_path(path) }
    parent = @at(plain_path) else fail :not_found(path)
    if parent is :file(_) { fail :not_a_directory(path) }
    plain_path.add("/{name}")
  }

  plain_path
}

fn Model.item(self, path: Str) -> Item fails Error {
  @at(@resolve(path)) else fail :not_found(path)
}

fn Model.contents(self, path: Str) -> List<u8> fails Error {
  :file(bytes) = @item(path) else fail :is_a_directory(path)
  bytes
}

// There has to be room for the name, and for this many bytes of blocks, beside all that's there.
fn Model.check_room(self, plain_path: Str, size: Int) fails Error {
  if @used() + @space_for(plain_path, size) > @capacity { fail :no_space }
}

fn Model.check_removable(self, path: Str) fails Error {
  if @resolve(path) == "" { fail :is_the_root }
  if @has_children(@resolve(path)) { fail :not_empty(path) }
}

fn Model.write(edit self, path: Str, bytes: [u8]) fails Error {
  target = @resolve(path)
  if @at(target) is some(:directory) { fail :is_a_directory(path) }
  @check_room(target, bytes.size)
  @items[target] = :file(bytes)
}

fn Model.write_at(edit self, path: Str, offset: Size, bytes: [u8]) fails Error {
  before = @contents(path)
  if offset > before.size { fail :past_the_end(path) }
  if bytes.is_empty() { return }

  block_size = block_size_for(@segment_size)
  end = offset + bytes.size
  after = before[..offset] + bytes + before[min(end, before.size)..]
  rewritten = min(end.round_up(block_size), after.size) - offset / block_size * block_size
  target = @resolve(path)
  @check_room(target, rewritten)
  @items[target] = :file(after)
}

fn Model.rename(edit self, path: Str, new_path: Str) fails Error {
  item = @item(path)
  (source, target) = (@resolve(path), @resolve(new_path))
  if source == "" { fail :is_the_root }
  if source == target { return }
  if target.starts_with("{source}/") { fail :inside_itself(path) }
  if @at(target) is some(other) {
    if item is :file(_) and other is :directory { fail :is_a_directory(new_path) }
    if item is :directory and other is :file(_) { fail :not_a_directory(new_path) }
    @check_removable(new_path)
  }

  @check_room(target, 0)
  for each_path in @items.keys() {
    if each_path == source or each_path.starts_with("{source}/") {
      moved = @items.swap_remove(each_path) else panic("it was listed")
      @items["{target}{each_path[source.size..]}"] = moved
    }
  }
}

fn Model.clear(edit self, path: Str) -> Size fails Error {
  _ = @item(path)
  top = @resolve(path)
  if top == "" { fail :is_the_root }
  file_count = @items.count((_, item) => item is :file(_))
  @items.retain((other, _) => other != top and not other.starts_with("{top}/"))
  file_count - @items.count((_, item) => item is :file(_))
}

fn Model.change(edit self, step: Step) -> Answer fails Error {
  match step {
    :write(path, bytes) => @write(path, bytes)
    :write_at(path, offset, bytes) => @write_at(path, offset, bytes)
    :append(path, bytes) => if @at(@resolve(path)) is some(:file(before)) {
      @write_at(path, before.size, bytes)
    } else {
      @write(path, bytes)
    }
    :make_directory(path) => {
      target = @resolve(path)
      if @at(target) is not none { fail :already_exists(path) }
      @check_room(target, 0)
      @items[target] = :directory
    }
    :remove(path) => {
      _ = @item(path)
      @check_removable(path)
      _ = @items.swap_remove(@resolve(path))
    }
    :clear(path) => return :count(@clear(path))
    :rename(path, new_path) => @rename(path, new_path)
    :sync | :checkpoint => {}
  }

  :done
}

fn Model.list(self, path: Str) -> List<Text> fails Error {
  if @item(path) is :file(_) { fail :not_a_directory(path) }
  directory = @resolve(path)
  children = @items.keys().filter(other => parent_of(other) == directory)
  children.map(child => copy child[directory.size + 1..]).sorted()
}

fn Model.info(self, path: Str) -> Info? fails Error {
  item = @item(path) catch Error.not_found(_) | Error.not_a_directory(_) { return none }
  match item {
    :file(bytes) => Info { kind: :file, size: bytes.size }
    :directory => Info { kind: :directory, size: 0 }
  }
}

// Makes a call on the model.
pub fn Model.ask(edit self, call: Call) -> Answer {
  {
    match call {
      :change(step) => return @change(step)
      :read(path) => return :bytes(@contents(path))
      :read_at(path, offset, count) => {
        bytes = @contents(path)
        if offset > bytes.size { fail Error.past_the_end(path) }
        return :bytes(bytes[offset..].first_items(count))
      }
      :list(path) => return :names(@list(path))
      :info(path) => return :words(@info(path).map(info => "{info}") else "none")
    }
  } catch error {
    return :refused(error)
  }
}

// Makes a call on the real thing.
pub fn ask(edit fs: FileSystem, call: Call) -> Answer {
  {
    match call {
      :change(:write(path, bytes)) => fs.write(path, bytes)
      :change(:write_at(path, offset, bytes)) => fs.write_at(path, offset, bytes)
      :change(:append(path, bytes)) => fs.append(path, bytes)
      :change(:make_directory(path)) => fs.make_directory(path)
      :change(:remove(path)) => fs.remove(path)
      :change(:clear(path)) => return :count(fs.clear(path))
      :change(:rename(path, new_path)) => fs.rename(path, new_path)
      :change(:sync) => fs.sync()
      :change(:checkpoint) => fs.checkpoint()
      :read(path) => return :bytes(fs.read(path))
      :read_at(path, offset, count) => return :bytes(fs.read_at(path, offset, count))
      :list(path) => return :names(fs.list(path))
      :info(path) => return :words(fs.info(path).map(info => "{info}") else "none")
    }
  } catch e {
    return if e is Error(error) { :refused(error) } else { :power_cut }
  }

  :done
}

pub fn everything_in(fs: FileSystem) -> Map<Text, Item> {
  walk(path => fs.list(path), path => fs.info(path), path => fs.read(path))
}

// Returns all that a file system or a rescue has, by its whole path, given those calls on it.
pub fn walk(
  list: fn(Str) -> List<Text> fails Error,
  info: fn(Str) -> Info? fails Error,
  contents: fn(Str) -> List<u8> fails Error | PowerCut,
) -> Map<Text, Item> {
  var items = Map<Text, Item>(), directories: List<Text> = [""]
  while directories.pop() is some(directory) {
    for name in list(directory) {
      path = "{directory}/{name}"
      if info(path)?.kind == :directory {
        items[path] = :directory
        directories.push(path)
      } else {
        items[path] = :file(contents(path))
      }
    }
  }

  items
}

// Most steps are on a few dozen files, so that segments die only in part. The others are on a few
// nested names, so that they often collide.
fn random_path(edit rng: random.Rng) -> Text {
  if rng.chance(0.6) { return "/loaf{rng.below(40)}" }
  names: List<Text> = ["a", "b", "long".repeat(63)]
  List.filled_by(1 + rng.below(2) * rng.below(3), _ => "/{names[rng.below(3)]}").join("")
}

// With larger segments, some sizes are still tiny, and the others grow so as to fill them.
fn random_size(edit rng: random.Rng, limit: Size, segment_size: Size) -> Size {
  is_scaled = segment_size > small_segments and rng.chance(0.6)
  rng.below(if is_scaled { limit * segment_size / small_segments } else { limit })
}

fn random_bytes(edit rng: random.Rng, segment_size: Size) -> List<u8> {
  size = match rng.below(40) {
    0 => rng.below(3 * segment_size)
    1..=6 => block_size_for(segment_size) * rng.below(3)
    else => random_size(edit rng, 1500, segment_size)
  }

  rng.bytes(size)
}

pub fn random_step(edit rng: random.Rng, segment_size: Size = small_segments) -> Step {
  path = random_path(edit rng)
  match rng.below(102) {
    0..=39 => :write(path, random_bytes(edit rng, segment_size))
    40..=47 => :write_at(
      path,
      random_size(edit rng, 1200, segment_size),
      random_bytes(edit rng, segment_size),
    )
    48..=53 => :append(path, random_bytes(edit rng, segment_size))
    54..=60 => :make_directory(if path.starts_with("/loaf") { "/a" } else { path })
    61..=76 => :remove(path)
    77..=86 => :rename(path, random_path(edit rng))
    87..=98 => :sync
    99..=100 => :clear(if path.starts_with("/loaf") { "/a" } else { path })
    else => :checkpoint
  }
}

// Names of every size around a word's and around the limit, and some that are refused.
fn odd_name(edit rng: random.Rng) -> Text {
  odd: List<Text> = ["", ".", "..", "...", "\u{0}", "\u{0}a", "a\u{0}", "é", "¯0", "épi de blé 12"]
  match rng.below(10) {
    0 => odd[rng.below(odd.size)]
    1 => "x".repeat(254 + rng.below(3))
    2..=4 => "{rng.below(2)}{"n".repeat(rng.below(18))}"
    else => "{rng.below(3)}"
  }
}

fn odd_path(edit rng: random.Rng) -> Text {
  names = List.filled_by(1 + rng.below(2) + rng.below(2) * rng.below(2), _ => odd_name(edit rng))
  if rng.chance(0.8) { "/{names.join("/")}" } else { names.join("/") }
}

pub fn odd_call(edit rng: random.Rng) -> Call {
  path = odd_path(edit rng)
  size = if rng.chance(0.8) { rng.below(300) } else { 256 * rng.below(20) + rng.below(2) }
  match rng.below(21) {
    0..=2 => :change(:write(path, rng.bytes(size)))
    3..=6 => :change(:append(path, rng.bytes(size)))
    7 => :change(:write_at(path, rng.below(600), rng.bytes(size)))
    8..=10 => :change(:make_directory(path))
    11..=12 => :change(:remove(path))
    13..=14 => :change(:rename(path, odd_path(edit rng)))
    15 => :change(:sync)
    16 => :read(path)
    17 => :read_at(path, rng.below(600), size)
    18 => :list(path)
    19 => :change(:clear(path))
    else => :info(path)
  }
}
