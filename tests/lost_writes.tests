// Loses many writes of a log in which a few names, and so a few inode numbers, are used again and
// again.

import bakefs { FileSystem }
import random
import ../drive { Drive, SimDisk }
import ./decay { rescue_all, write_and_sync }
import ./images { read_image }
import ./model { Model, Step, ask, small_segments }

// Each file's contents begin with its id, which it keeps until it's removed or replaced.
fn id_in(contents: [u8]) -> Int { contents.cut(' ').0.to_int() else panic("it has an id") }

fn any_path(edit rng: random.Rng) -> Text {
  directories: List<Text> = ["", "", "/a", "/b"]
  "{directories[rng.below(4)]}/loaf{rng.below(3)}"
}

fn any_directory(edit rng: random.Rng) -> Text {
  if rng.chance(0.5) { "/a" } else { "/b" }
}

// Only a file of two blocks is appended to, so that the change is to part of it.
fn next_step(edit rng: random.Rng, model: Model, index: Int) -> Step {
  path = any_path(edit rng)
  contents = if model.items.get(path) is some(:file(bytes)) { copy bytes } else { [] }
  match rng.below(20) {
    0..=6 => {
      id = if contents.is_empty() { index } else { id_in(contents) }
      :write(path, "{id} {index}".pad_end(if rng.chance(0.5) { 10 } else { 600 }).into_bytes())
    }
    7..=8 if contents.size >= 600 => :append(path, copy "{index}".bytes)
    7..=13 => :rename(path, any_path(edit rng))
    14..=15 => :remove(path)
    16..=17 => :make_directory(any_directory(edit rng))
    18 => :rename(any_directory(edit rng), any_directory(edit rng))
    else => :clear(any_directory(edit rng))
  }
}

// Has each file's name and contents, by its id.
fn files_in(model: Model) -> Map<Int, (Text, List<u8>)> {
  var files = Map<Int, (Text, List<u8>)>()
  for path, item in model.items {
    if item is :file(contents) {
      files[id_in(contents)] = (path.cut_last('/').1 else path, contents)
    }
  }

  files
}

test "a rescue offers each later file once, unless it can be sure that it's gone" (seed: u32) {
  set_time_limit(120s)
  with Drive = SimDisk.new(160 << 10) {
    var rng = random.new(seed), fs = FileSystem.format(small_segments)
    var model = Model { capacity: fs.space().capacity, segment_size: small_segments }
    var losses = 0, spoiled = List<Int>()

    // For each file that was written whole after the first loss: what it's been since it last was,
    // and how many losses came before the last change to it that survives.
    var owed = Map<Int, Set<(Text, List<u8>)>>(), seen_at = Map<Int, Int>()
    for index in 0..100 {
      step = next_step(edit rng, model, index)
      (before, image) = (files_in(model), read_image())
      expect ask(edit fs, :change(step)) == model.ask(:change(step))
      fs.sync()
      now = read_image()
      sectors = List.filled_by(now.size, n => n).filter(n => now[n] != image[n])
      is_lost = not sectors.is_empty() and rng.chance(0.2)
      if is_lost {
        losses += 1
        spoiled.extend(sectors)
      }

      after = files_in(model)
      for id, file in after {
        if before.get(id) == file { continue }
        if step is :write(_, _) and not is_lost and losses > 0 { owed[id] = Set() }
        if edit owed.get(id) is some(versions) { versions.put(file) }
        if not is_lost { seen_at[id] = losses }
      }

      for id, _ in before {
        if after.has(id) or is_lost { continue }
        if step is not :rename(_, _) or seen_at.get(id) == losses { _ = owed.swap_remove(id) }
      }
    }

    write_and_sync(edit fs, "/last", "-1")
    expect fs.stats().checkpoints == 1
    for sector in spoiled { Drive.spoil(sector) }

    var offered = Set<Int>()
    for path, item in rescue_all().1 {
      :file(contents) = item else continue
      if not path.starts_with("/lost+found/") or contents == "-1".bytes { continue }
      id = id_in(contents)
      expect not offered.has(id)
      expect owed.get(id) is some(versions)
        and versions.has((path.cut_last('/').1 else path, contents))
      offered.add(id)
    }

    for id, _ in files_in(model) { expect offered.has(id) == owed.has(id) }
  }
}
