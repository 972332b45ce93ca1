// Rescues well-used disks, with every sector spoiled and the power cut at every step.

import bakefs { Error, FileSystem, Report }
import random
import ../core/layout { Layout }
import ../drive { Drive, SimDisk, sector_size }
import ./decay { History, churned_size, churning_steps, no_loss, rescue_all }
import ./faults { losses }
import ./images { read_image }
import ./model { Item, ask, everything_in, small_segments }

fn name_of(path: Str) -> Str { path.cut_last('/').1 else path }

// In lost+found, only a file's name says which it is.
fn expect_truth(history: History, report: Report, items: Map<Text, Item>) {
  for path, item in items {
    :file(contents) = item else continue
    expect not path.contains("foreign")
    if path.starts_with("/lost+found/") {
      expect history.versions.any(was => was.1 == contents and name_of(was.0) == name_of(path))
    } else {
      expect history.versions.has((path, contents))
    }
  }

  expect report.left_out.is_sorted()
  expect report.left_out.all(path => items.get(path) is not some(:file(_)))
  expect items.has("/lost+found") == (report.lost_and_found is not none)
}

// Where a mount still works, only contents are damaged, and a rescue lacks just the files they're
// in.
fn expect_as_mounted(
  edit fs: FileSystem,
  history: History,
  report: Report,
  items: Map<Text, Item>,
) {
  expect report == Report { ..no_loss, left_out: fs.check().unreadable }
  expect items == history.items.filter((path, _) => not report.left_out.has(path))
}

fn expect_later_files(history: History, sector: Size, items: Map<Text, Item>) {
  for step in history.steps[history.written_by[sector] + 1..] {
    :write(_, contents) = step else continue
    if history.items.values().has(:file(contents)) { expect items.values().has(:file(contents)) }
  }
}

test "whichever sector is bad, a rescue opens, offers only what was there, and admits any loss" {
  set_time_limit(120s)
  history = History(each(1..=4), should_clear: each(false, true))
  for sector in 0..churned_size / sector_size {
    with Drive = copy history.disk {
      Drive.spoil(sector)
      Drive.restart(:nothing)
      Drive.reset_traffic()
      (report, items) = rescue_all(small_segments)
      expect Drive.traffic.writes == 0 and Drive.traffic.flushes == 0
      expect_truth(history, report, items)
      if history.is_in_last_sync(sector) { continue }
      if not report.may_lack_more {
        expect items == history.items.filter((path, _) => not report.left_out.has(path))
      }

      var fs = FileSystem.mount() catch Error(error) {
        if error == :damaged("a synced change can't be read") {
          expect_later_files(history, sector, items)
        }

        continue
      }

      expect_as_mounted(edit fs, history, report, items)
    }
  }
}

test "with many bad sectors, a rescue still offers only what was there" {
  set_time_limit(120s)
  seed = each(1..=4)
  history = History(seed, should_clear: each(false, true))
  var rng = random.new(seed)
  first = Layout.plan(churned_size / sector_size, small_segments).sector_of(0, 0)
  recent = history.written_by.keys().filter(sector => sector >= first)
  for _ in 0..150 {
    with Drive = copy history.disk {
      for _ in 0..rng.below(3) { Drive.spoil(rng.between(first, Drive.sector_count() - 1)) }
      for _ in 0..rng.below(6) {
        Drive.write(recent[rng.below(recent.size)], rng.bytes(sector_size))
      }

      (report, items) = rescue_all()
      expect_truth(history, report, items)
    }
  }
}

test "a bad sector that a checkpoint covers costs only files with something in its segment" {
  set_time_limit(120s)
  var disk = SimDisk.new(churned_size), rng = random.new(1), files = Map<Text, List<u8>>()
  var fs = with Drive = edit disk { FileSystem.format(small_segments) }
  image = with Drive = edit disk {
    for n in 0..4 { fs.make_directory("/rack{n}") }
    for _ in 0..500 {
      n = rng.below(60)
      path = "/rack{n % 4}/loaf-{n.zero_pad(2)}"
      files[path] = rng.bytes(8 + rng.below(900))
      fs.write(path, files[path])
      if rng.chance(0.3) { fs.sync() }
    }

    fs.checkpoint()
    read_image()
  }

  plan = Layout.plan(image.size, small_segments)
  for segment in 0..plan.segment_count {
    (first, end) = (plan.sector_of(segment, 0), plan.sector_of(segment + 1, 0))
    bytes = image[first..end].join([])
    with_blocks = with Drive = copy disk {
      for sector in first..end { Drive.spoil(sector) }
      fs.check().unreadable
    }

    elsewhere =
      files.filter((path, _) => not with_blocks.has(path) and not bytes.contains(name_of(path)))
    for sector in first..end {
      with Drive = copy disk {
        Drive.spoil(sector)
        offered = rescue_all().1.values()
        expect elsewhere.all((_, contents) => offered.has(:file(contents)))
      }
    }
  }
}

test "a power cut at any write or flush never looks like damage" {
  set_time_limit(120s)
  steps = churning_steps(1)
  var cut = each(0..4)
  loop {
    var disk = SimDisk.new(churned_size)
    with Drive = edit disk {
      var fs = FileSystem.format(small_segments)
      Drive.cut_power_after(cut)
      if not steps.any(step => ask(edit fs, :change(step)) == :power_cut) { break }
    }

    for loss in losses(3, round: cut) {
      with Drive = copy disk {
        Drive.restart(loss)
        rescued = rescue_all(small_segments)
        var mounted = FileSystem.mount()
        expect rescued == (no_loss, everything_in(mounted)) and not mounted.check().has_damage
      }
    }

    cut += 4
  }

  expect cut > 300
}
