// Checks, mounts and rescues well-used disks whose whole history is known, with every sector
// spoiled and the power cut at every step.

import bakefs { Error, FileSystem, Report }
import random
import ../../core/layout { Layout }
import ../../drive { Drive, SimDisk, sector_size }
import ../faults { losses }
import ../images { read_image }
import ../model { Item, Model, Step, ask, everything_in, small_segments }
import ./helpers { as_upload, no_loss, plan, rescue_all, write_and_sync }

const churned_size = 96 << 10

fn another_disks_log() -> List<u8> {
  with Drive = SimDisk.new(churned_size) {
    var fs = FileSystem.format(small_segments)
    for n in 0..6 { write_and_sync(edit fs, "/foreign{n}", "not yours") }
    first = plan().sector_of(0, 0)
    as_upload(read_image()[first..first + 6])
  }
}

const directories: List<Text> = ["", "/a", "/b", "/c", "/a/d", "/b/d", "/a/d/e"]

fn any_directory(edit rng: random.Rng) -> Text { directories[rng.below(directories.size)] }

fn any_file(edit rng: random.Rng) -> Text { "{any_directory(edit rng)}/loaf{rng.below(12)}" }

fn churning_step(edit rng: random.Rng) -> Step {
  bytes = rng.bytes(rng.below(if rng.chance(0.5) { 100 } else { 1500 }))
  match rng.below(20) {
    0..=6 => :write(any_file(edit rng), bytes)
    7..=8 => :append(any_file(edit rng), bytes)
    9 => :write_at(any_file(edit rng), rng.below(700), bytes)
    10..=11 => :rename(any_file(edit rng), any_file(edit rng))
    12..=13 => :remove(any_file(edit rng))
    14 => :make_directory(any_directory(edit rng))
    15 => :rename(any_directory(edit rng), any_directory(edit rng))
    16 => :remove(any_directory(edit rng))
    else => :sync
  }
}

// Cleans a disk many times, keeps another's log on it, and ends with several syncs.
fn churning_steps(seed: Int) -> List<Step> {
  var rng = random.new(seed), steps = List<Step>()
  upload = another_disks_log()
  for count in [300, 300, 300, 300, 40] {
    if count == 40 { steps.push(:checkpoint) }
    steps.append([:sync, :write("/upload", upload)])
    for _ in 0..count { steps.push(churning_step(edit rng)) }
  }

  for n in 0..3 { steps.append([:write("/last{n}", rng.bytes(50)), :sync]) }
  steps
}

// Ends with directories that are cleared, and new ones that get their numbers. Clearing any sooner
// would leave the cleaner nothing to copy.
fn clearing_steps(seed: Int) -> List<Step> {
  var rng = random.new(seed), steps = List<Step>()
  for top in ["/a", "/b", "/a/d"] {
    steps.append([:clear(top), :sync])
    for path in directories[1..] { steps.push(:make_directory(path)) }
    for _ in 0..5 { steps.push(:write(any_file(edit rng), rng.bytes(50))) }
    steps.push(:sync)
  }

  steps + [:write("/last", rng.bytes(50)), :sync]
}

data History {
  steps: List<Step>,
  disk: SimDisk,
  fs: FileSystem,
  items: Map<Text, Item>,           // What the disk has in the end.
  versions: Set<(Text, List<u8>)>,  // Each path that a file ever had, with its contents then.
  written_by: Map<Size, Size>,      // The step that last wrote each sector, if it's a recent one.
}

fn History.new(seed: Int, should_clear: Bool = false) -> History {
  var disk = SimDisk.new(churned_size), versions = Set<(Text, List<u8>)>()
  steps = churning_steps(seed) + if should_clear { clearing_steps(seed) } else { [] }
  var fs = with Drive = edit disk { FileSystem.format(small_segments) }
  var expected = Model { capacity: fs.space().capacity, segment_size: small_segments }
  var written_by = Map<Size, Size>(), cleared = 0
  watched = if should_clear { 100 } else { 50 }
  with Drive = edit disk {
    for index, step in steps {
      before = if index >= steps.size - watched { read_image() } else { [] }
      answer = ask(edit fs, :change(step))
      expect answer == expected.ask(:change(step))
      if answer is :count(files) { cleared += files }
      for path, item in expected.items {
        if item is :file(contents) { versions.put((path, contents)) }
      }

      if before.is_empty() { continue }
      for number, sector in read_image() {
        if sector != before[number] { written_by[number] = index }
      }
    }
  }

  expect fs.stats().segments_copied >= 10
  if should_clear { expect cleared >= 10 }
  History { steps, disk, fs, items: expected.items, versions, written_by }
}

fn History.is_in_last_sync(self, sector: Size) -> Bool {
  @written_by.get(sector) == @steps.size - 1
}

fn is_unreadable(fs: FileSystem, path: Str) -> Bool {
  _ = fs.read(path) catch Error.damaged(_) { return true }
  false
}

test "whichever sector is bad, a check names what can't be read, and misses no harm to a mount" {
  set_time_limit(120s)
  var history = History(each(1, 2))
  files = history.items.filter((_, item) => item is :file(_)).keys().sorted()
  for sector in 0..churned_size / sector_size {
    with Drive = copy history.disk {
      Drive.spoil(sector)
      health = history.fs.check()
      expect health.unreadable == files.filter(path => is_unreadable(history.fs, path))
      if not health.has_damage { expect everything_in(FileSystem.mount()) == history.items }
    }
  }
}

test "no bad sector before the last sync lets a mount succeed without a synced change" {
  set_time_limit(120s)
  history = History(each(1, 2))
  for sector in 0..churned_size / sector_size {
    if history.is_in_last_sync(sector) { continue }
    with Drive = copy history.disk {
      Drive.spoil(sector)
      fs = FileSystem.mount() catch Error.damaged(_) | Error.not_formatted { continue }
      expect fs.space() == history.fs.space()
      for path, item in history.items {
        :file(contents) = item else continue
        found = fs.read(path) catch Error.damaged(_) { continue }
        expect found == contents
      }
    }
  }
}

fn name_of(path: Str) -> Str { path.cut_last('/').1 else path }

// In lost+found, only a file's name says which it is.
fn expect_truth(history: History, report: Report, items: Map<Text, Item>) {
  for path, item in items {
    :file(contents) = item else continue
    expect not path.contains("foreign")
    if path.starts_with("/lost+found/") {
      expect history.versions.any(was => was.1 == contents and name_of(was.0) == name_of(path))
    } else {
      expect history.versions.has((path, contents))
    }
  }

  expect report.left_out.is_sorted()
  expect report.left_out.all(path => items.get(path) is not some(:file(_)))
  expect items.has("/lost+found") == (report.lost_and_found is not none)
}

// Where a mount still works, only contents are damaged, and a rescue lacks just the files they're
// in.
fn expect_as_mounted(
  edit fs: FileSystem,
  history: History,
  report: Report,
  items: Map<Text, Item>,
) {
  expect report == Report { ..no_loss, left_out: fs.check().unreadable }
  expect items == history.items.filter((path, _) => not report.left_out.has(path))
}

fn expect_later_files(history: History, sector: Size, items: Map<Text, Item>) {
  for step in history.steps[history.written_by[sector] + 1..] {
    :write(_, contents) = step else continue
    if history.items.values().has(:file(contents)) { expect items.values().has(:file(contents)) }
  }
}

test "whichever sector is bad, a rescue opens, offers only what was there, and admits any loss" {
  set_time_limit(120s)
  history = History(each(1..=4), should_clear: each(false, true))
  for sector in 0..churned_size / sector_size {
    with Drive = copy history.disk {
      Drive.spoil(sector)
      Drive.restart(:nothing)
      Drive.reset_traffic()
      (report, items) = rescue_all(small_segments)
      expect Drive.traffic.writes == 0 and Drive.traffic.flushes == 0
      expect_truth(history, report, items)
      if history.is_in_last_sync(sector) { continue }
      if not report.may_lack_more {
        expect items == history.items.filter((path, _) => not report.left_out.has(path))
      }

      var fs = FileSystem.mount() catch Error(error) {
        if error == :damaged("a synced change can't be read") {
          expect_later_files(history, sector, items)
        }

        continue
      }

      expect_as_mounted(edit fs, history, report, items)
    }
  }
}

test "with many bad sectors, a rescue still offers only what was there" {
  set_time_limit(120s)
  seed = each(1..=4)
  history = History(seed, should_clear: each(false, true))
  var rng = random.new(seed)
  first = Layout.plan(churned_size / sector_size, small_segments).sector_of(0, 0)
  recent = history.written_by.keys().filter(sector => sector >= first)
  for _ in 0..150 {
    with Drive = copy history.disk {
      for _ in 0..rng.below(3) { Drive.spoil(rng.between(first, Drive.sector_count() - 1)) }
      for _ in 0..rng.below(6) {
        Drive.write(recent[rng.below(recent.size)], rng.bytes(sector_size))
      }

      (report, items) = rescue_all()
      expect_truth(history, report, items)
    }
  }
}

test "a bad sector that a checkpoint covers costs only files with something in its segment" {
  set_time_limit(120s)
  var disk = SimDisk.new(churned_size), rng = random.new(1), files = Map<Text, List<u8>>()
  var fs = with Drive = edit disk { FileSystem.format(small_segments) }
  image = with Drive = edit disk {
    for n in 0..4 { fs.make_directory("/rack{n}") }
    for _ in 0..500 {
      n = rng.below(60)
      path = "/rack{n % 4}/loaf-{n.zero_pad(2)}"
      files[path] = rng.bytes(8 + rng.below(900))
      fs.write(path, files[path])
      if rng.chance(0.3) { fs.sync() }
    }

    fs.checkpoint()
    read_image()
  }

  plan = Layout.plan(image.size, small_segments)
  for segment in 0..plan.segment_count {
    (first, end) = (plan.sector_of(segment, 0), plan.sector_of(segment + 1, 0))
    bytes = image[first..end].join([])
    with_blocks = with Drive = copy disk {
      for sector in first..end { Drive.spoil(sector) }
      fs.check().unreadable
    }

    elsewhere =
      files.filter((path, _) => not with_blocks.has(path) and not bytes.contains(name_of(path)))
    for sector in first..end {
      with Drive = copy disk {
        Drive.spoil(sector)
        offered = rescue_all().1.values()
        expect elsewhere.all((_, contents) => offered.has(:file(contents)))
      }
    }
  }
}

test "a power cut at any write or flush never looks like damage" {
  set_time_limit(120s)
  steps = churning_steps(1)
  var cut = each(0..4)
  loop {
    var disk = SimDisk.new(churned_size)
    with Drive = edit disk {
      var fs = FileSystem.format(small_segments)
      Drive.cut_power_after(cut)
      if not steps.any(step => ask(edit fs, :change(step)) == :power_cut) { break }
    }

    for loss in losses(3, round: cut) {
      with Drive = copy disk {
        Drive.restart(loss)
        rescued = rescue_all(small_segments)
        var mounted = FileSystem.mount()
        expect rescued == (no_loss, everything_in(mounted)) and not mounted.check().has_damage
      }
    }

    cut += 4
  }

  expect cut > 300
}
