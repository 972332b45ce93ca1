// Rescues disks whose log is damaged after their last checkpoint.

import bakefs { Error, FileSystem, Report }
import random
import ../../drive { Drive, SimDisk, sector_size }
import ../faults { sector_with }
import ../images { read_image }
import ../model { Model, Step, ask, everything_in, small_segments }
import ./helpers { as_upload, audited_loaves, monday, no_loss, rescue_all, tree_of, write_and_sync }

with Drive = SimDisk.new(1 << 20)

const some_loss = Report { left_out: [], may_lack_more: true, lost_and_found: "/lost+found" }

fn loaves(directory: Str, first: Int, last: Int) -> List<(Text, Text)> {
  List
    .filled_by(last - first + 1, i => (first + i).zero_pad(4))
    .map(n => ("{directory}/loaf-{n}", "weight {n}"))
}

test "one bad sector among 2,000 synced files costs one of them" with Drive = SimDisk.new(4 << 20) {
  var fs = audited_loaves()
  Drive.spoil(sector_with("weight 0051"))
  Drive.reset_traffic()
  expect fs.check().unreadable == ["/audit/loaf-0051"]
  Drive.restart(:nothing)
  expect FileSystem.mount() fails Error.damaged(_)
  Drive.restart(:nothing)
  expect rescue_all()
    == (some_loss, tree_of(loaves("/audit", 1, 50) + loaves("/lost+found/1", 52, 2000)))
  expect Drive.traffic.writes == 0 and Drive.traffic.flushes == 0
}

test "damage to the very last sync passes for a torn tail" with Drive = SimDisk.new(4 << 20) {
  _ = audited_loaves()
  Drive.spoil(sector_with("weight 2000"))
  Drive.restart(:nothing)
  expected = tree_of(loaves("/audit", 1, 1999))
  expect rescue_all() == (no_loss, expected)
  Drive.restart(:nothing)
  expect everything_in(FileSystem.mount()) == expected
}

test "a change to part of a file isn't applied over one that was lost" {
  var fs = FileSystem.format(8192)
  fs.write("/f", "a".repeat(1500))
  fs.checkpoint()
  for (offset, word) in [(0, "second"), (1200, "third")] {
    fs.write_at("/f", offset, word)
    fs.sync()
  }

  fs.write("/g", "new")
  fs.write("/h", "brief")
  fs.remove("/h")
  fs.sync()
  Drive.spoil(sector_with("second"))
  Drive.restart(:nothing)
  expect FileSystem.mount() fails Error.damaged(_)
  expect rescue_all()
    == (some_loss, tree_of([("/f", "a".repeat(1500)), ("/lost+found/1/g", "new")]))
}

test "a change to part of a later file isn't applied over a second loss" {
  var fs = FileSystem.format(8192)
  write_and_sync(edit fs, "/first", "spoiled")
  for path in ["/f", "/g", "/h"] { write_and_sync(edit fs, path, "a".repeat(1500)) }
  fs.write_at("/f", 0, "second")
  fs.sync()
  fs.write_at("/f", 1200, "third")
  fs.remove("/h")
  write_and_sync(edit fs, "/g", "new")
  for word in ["spoiled", "second"] { Drive.spoil(sector_with(word)) }
  expected = tree_of([("/lost+found/1/f", "a".repeat(1500)), ("/lost+found/1/g", "new")])
  expect rescue_all() == (some_loss, expected)
}

test "a write whose summary survives has its bad file named, and its others found" {
  var fs = FileSystem.format(8192)
  fs.make_directory("/oven")
  write_and_sync(edit fs, "/oven/bun", "crumb")
  fs.write("/oven/burnt", "b".repeat(2000))
  write_and_sync(edit fs, "/oven/rye", "crust")
  fs.append("/oven/rye", "y")
  fs.sync()
  Drive.spoil(sector_with("b".repeat(sector_size)))
  expect rescue_all()
    == (
      Report { ..some_loss, left_out: ["/oven/burnt"] },
      tree_of([("/oven/bun", "crumb"), ("/lost+found/1/rye", "crusty")]),
    )
}

test "each directory that things came from has its own number in lost+found" {
  var fs = FileSystem.format(8192)
  for path in ["/oven", "/lost+found", "/lost+found+"] { fs.make_directory(path) }
  fs.sync()
  fs.make_directory("/spoiled")
  fs.sync()
  for path in ["/spoiled/rack", "/new", "/empty"] { fs.make_directory(path) }
  for path in ["", "/oven", "/spoiled", "/spoiled/rack", "/new"] {
    fs.write("{path}/rye", "from {path}/")
  }

  fs.sync()
  Drive.spoil(sector_with("spoiled"))

  var expected = tree_of([
    ("/lost+found++/1/rye", "from /new/"),
    ("/lost+found++/2/rye", "from /"),
    ("/lost+found++/3/rye", "from /oven/"),
    ("/lost+found++/4/rye", "from /spoiled/"),
    ("/lost+found++/4/rack/rye", "from /spoiled/rack/"),
  ])
  for path in ["/oven", "/lost+found", "/lost+found+"] { expected[path] = :directory }
  expect rescue_all() == (Report { ..some_loss, lost_and_found: "/lost+found++" }, expected)
}

test "a file that's renamed after the damage is named only if it's offered nowhere" {
  var fs = FileSystem.format(8192)
  write_and_sync(edit fs, "/old", "kept")
  write_and_sync(edit fs, "/draft", "spoiled")
  write_and_sync(edit fs, "/final", "replaced")
  fs.rename("/old", "/moved")
  fs.rename("/draft", "/final")
  fs.sync()
  Drive.spoil(sector_with("spoiled"))
  report = Report { left_out: ["/final"], may_lack_more: true, lost_and_found: none }
  expect rescue_all() == (report, tree_of([("/old", "kept")]))
}

test "a file that's renamed after a second loss is offered beside the one that took its name" {
  var fs = FileSystem.format(8192)
  write_and_sync(edit fs, "/a", "first")
  write_and_sync(edit fs, "/draft", "812 g")
  write_and_sync(edit fs, "/b", "second")
  fs.rename("/draft", "/loaf-1")
  fs.sync()
  write_and_sync(edit fs, "/draft", "790 g")
  for word in ["first", "second"] { Drive.spoil(sector_with(word)) }
  Drive.restart(:nothing)
  expect rescue_all()
    == (some_loss, tree_of([("/lost+found/1/draft", "790 g"), ("/lost+found/2/draft", "812 g")]))
}

test "a lost directory's earlier and later files share a number, unless two have one name" {
  var fs = monday()
  write_and_sync(edit fs, "/draft", "spoiled")
  (name, number) = each(("bun", 1), ("loaf", 2))
  write_and_sync(edit fs, "/monday/{name}", "later")
  for word in ["monday", "spoiled"] { Drive.spoil(sector_with(word)) }
  expect rescue_all().1 == tree_of([
    ("/lost+found", "mine"),
    ("/lost+found+/1/loaf", "812 g"),
    ("/lost+found+/{number}/{name}", "later"),
  ])
}

test "a file whose removal was lost is offered, unless something new has had its inode number" {
  var fs = FileSystem.format(8192)
  write_and_sync(edit fs, "/a", "first")
  write_and_sync(edit fs, "/gone", "812 g")
  fs.write("/b", "second")
  fs.remove("/gone")
  fs.sync()
  is_reused = each(true, false)
  if is_reused { fs.make_directory("/new") }
  fs.remove("/a")
  fs.sync()
  for word in ["first", "second"] { Drive.spoil(sector_with(word)) }
  expect rescue_all().1.values().has(:file("812 g".bytes)) == not is_reused
}

test "a torn tail is still discarded after damage" {
  var fs = FileSystem.format(8192)
  write_and_sync(edit fs, "/draft", "spoiled")
  write_and_sync(edit fs, "/rye", "crust")
  fs.write("/long", "torn".repeat(3000))
  write_and_sync(edit fs, "/after", "whole")
  Drive.spoil(sector_with("spoiled"))
  Drive.spoil(sector_with("torn") + each(0, 1))
  expect rescue_all() == (some_loss, tree_of([("/lost+found/1/rye", "crust")]))
}

test "a rescue sees past more damage than a mount does" {
  var fs = FileSystem.format(8192)
  for n in 0..200 { write_and_sync(edit fs, "/{n}", "weight {n}.") }
  for sector in sector_with("weight 1.")..sector_with("weight 199.") { Drive.spoil(sector) }
  expect rescue_all()
    == (some_loss, tree_of([("/0", "weight 0."), ("/lost+found/1/199", "weight 199.")]))
}

test "a copy of the disk's own log, in a damaged write, doesn't bring a file back" {
  var fs = FileSystem.format(8192)
  write_and_sync(edit fs, "/gone", "weight 1")
  fs.remove("/gone")
  fs.sync()
  first = sector_with("weight 1")
  write_and_sync(edit fs, "/backup", as_upload(read_image()[first..first + 1]))
  write_and_sync(edit fs, "/rye", "crust")
  Drive.spoil(first + 2)
  expect rescue_all() == (some_loss, tree_of([("/lost+found/1/rye", "crust")]))
}

test "files that lost their names to others after the same loss share a numbered directory" {
  var fs = FileSystem.format(8192)
  write_and_sync(edit fs, "/a", "first")
  write_and_sync(edit fs, "/x", "812 g")
  write_and_sync(edit fs, "/y", "805 g")
  write_and_sync(edit fs, "/b", "second")
  fs.rename("/x", "/loaf-1")
  fs.rename("/y", "/loaf-2")
  fs.sync()
  write_and_sync(edit fs, "/x", "790 g")
  write_and_sync(edit fs, "/y", "795 g")
  for word in ["first", "second"] { Drive.spoil(sector_with(word)) }
  Drive.restart(:nothing)
  expected = tree_of([
    ("/lost+found/1/x", "790 g"),
    ("/lost+found/1/y", "795 g"),
    ("/lost+found/2/x", "812 g"),
    ("/lost+found/2/y", "805 g"),
  ])
  expect rescue_all() == (some_loss, expected)
}

test "a lost directory is offered empty if the report names a file in it" {
  var fs = FileSystem.format(8192)
  fs.make_directory("/sunday")
  write_and_sync(edit fs, "/sunday/log", "a".repeat(600))
  fs.append("/sunday/log", "b")
  fs.sync()
  Drive.spoil(sector_with("sunday"))
  Drive.restart(:nothing)
  (report, items) = rescue_all()
  expect report == Report { ..some_loss, left_out: ["/lost+found/1/log"] }
  expect items.size == 2 and ["/lost+found", "/lost+found/1"].all(path => items[path] == :directory)
}

// The rest of this file loses many writes of a log in which a few names, and so a few inode
// numbers, are used again and again.

// Each file's contents begin with its id, which it keeps until it's removed or replaced.
fn id_in(contents: [u8]) -> Int { contents.cut(' ').0.to_int() else panic("it has an id") }

fn any_path(edit rng: random.Rng) -> Text {
  directories: List<Text> = ["", "", "/a", "/b"]
  "{directories[rng.below(4)]}/loaf{rng.below(3)}"
}

fn any_directory(edit rng: random.Rng) -> Text {
  if rng.chance(0.5) { "/a" } else { "/b" }
}

// Only a file of two blocks is appended to, so that the change is to part of it.
fn next_step(edit rng: random.Rng, model: Model, index: Int) -> Step {
  path = any_path(edit rng)
  contents = if model.items.get(path) is some(:file(bytes)) { copy bytes } else { [] }
  match rng.below(20) {
    0..=6 => {
      id = if contents.is_empty() { index } else { id_in(contents) }
      :write(path, "{id} {index}".pad_end(if rng.chance(0.5) { 10 } else { 600 }).into_bytes())
    }
    7..=8 if contents.size >= 600 => :append(path, copy "{index}".bytes)
    7..=13 => :rename(path, any_path(edit rng))
    14..=15 => :remove(path)
    16..=17 => :make_directory(any_directory(edit rng))
    18 => :rename(any_directory(edit rng), any_directory(edit rng))
    else => :clear(any_directory(edit rng))
  }
}

// Has each file's name and contents, by its id.
fn files_in(model: Model) -> Map<Int, (Text, List<u8>)> {
  var files = Map<Int, (Text, List<u8>)>()
  for path, item in model.items {
    if item is :file(contents) {
      files[id_in(contents)] = (path.cut_last('/').1 else path, contents)
    }
  }

  files
}

test "a rescue offers each later file once, unless it can be sure that it's gone" (seed: u32) {
  set_time_limit(120s)
  with Drive = SimDisk.new(160 << 10) {
    var rng = random.new(seed), fs = FileSystem.format(small_segments)
    var model = Model { capacity: fs.space().capacity, segment_size: small_segments }
    var losses = 0, spoiled = List<Int>()

    // For each file that was written whole after the first loss: what it's been since it last was,
    // and how many losses came before the last change to it that survives.
    var owed = Map<Int, Set<(Text, List<u8>)>>(), seen_at = Map<Int, Int>()
    for index in 0..100 {
      step = next_step(edit rng, model, index)
      (before, image) = (files_in(model), read_image())
      expect ask(edit fs, :change(step)) == model.ask(:change(step))
      fs.sync()
      now = read_image()
      sectors = List.filled_by(now.size, n => n).filter(n => now[n] != image[n])
      is_lost = not sectors.is_empty() and rng.chance(0.2)
      if is_lost {
        losses += 1
        spoiled.extend(sectors)
      }

      after = files_in(model)
      for id, file in after {
        if before.get(id) == file { continue }
        if step is :write(_, _) and not is_lost and losses > 0 { owed[id] = Set() }
        if edit owed.get(id) is some(versions) { versions.put(file) }
        if not is_lost { seen_at[id] = losses }
      }

      for id, _ in before {
        if after.has(id) or is_lost { continue }
        if step is not :rename(_, _) or seen_at.get(id) == losses { _ = owed.swap_remove(id) }
      }
    }

    write_and_sync(edit fs, "/last", "-1")
    expect fs.stats().checkpoints == 1
    for sector in spoiled { Drive.spoil(sector) }

    var offered = Set<Int>()
    for path, item in rescue_all().1 {
      :file(contents) = item else continue
      if not path.starts_with("/lost+found/") or contents == "-1".bytes { continue }
      id = id_in(contents)
      expect not offered.has(id)
      expect owed.get(id) is some(versions)
        and versions.has((path.cut_last('/').1 else path, contents))
      offered.add(id)
    }

    for id, _ in files_in(model) { expect offered.has(id) == owed.has(id) }
  }
}
