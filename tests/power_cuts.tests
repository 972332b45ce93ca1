import bakefs { Error, FileSystem, SegmentSize }
import random
import ../core/layout { Layout }
import ../drive { Drive, Loss, PowerCut, SimDisk, sector_size }
import ./decay/helpers { no_loss, rescue_all }
import ./faults { losses }
import ./flickering { Flickering }
import ./images { old_disk_size, old_disk_with_files, salted_disk_with_files, write_image }
import ./model { Model, Step, ask, default_segments, everything_in, random_step, small_segments }

// What the caller was told is safe, and the steps that were begun after that.
type Promise { synced: Model, later: List<Step> = [] }

fn new_disk(size: Size, segment_size: SegmentSize) -> (SimDisk, Promise) {
  var disk = SimDisk.new(size)
  capacity = with Drive = edit disk { FileSystem.format(segment_size).space().capacity }
  disk.reset_traffic()
  (disk, Promise { synced: Model { capacity, segment_size } })
}

fn Promise.work(edit self, edit fs: FileSystem, steps: [Step]) {
  var current = copy @synced
  for step in steps {
    @later.push(step)
    answer = ask(edit fs, :change(step))
    if answer == :power_cut { fail PowerCut {} }
    if answer == :refused(:halted) { fail Error.halted }
    expect answer == current.ask(:change(step))
    if step is :sync | :checkpoint {
      for done in @later.take() { _ = @synced.ask(:change(done)) }
    }
  }
}

// Expects all that was synced, and then some whole steps in order. From then on that's promised
// too.
fn Promise.check(edit self, fs: FileSystem) {
  found = everything_in(fs)
  for step in @later.take() {
    if @synced.items == found { break }
    _ = @synced.ask(:change(step))
  }

  expect found == @synced.items
  expect fs.space().used == @synced.used()
}

// Mounts, checks and works, until the power goes. Returns false if it never does.
fn Promise.run_shift(edit self, edit disk: SimDisk, steps: [Step]) -> Bool {
  with Drive = edit disk {
    var fs = FileSystem.mount()
    @check(fs)
    @work(edit fs, steps)
  } catch PowerCut(_) {
    return true
  }

  false
}

fn random_steps(count: Size, segment_size: Size, edit rng: random.Rng) -> List<Step> {
  List.filled_by(count, _ => random_step(edit rng, segment_size))
}

// Cuts the power at each write and flush of a run in turn, and loses the cache in several ways.
fn cut_everywhere(disk_size: Size, segment_size: SegmentSize, steps: [Step]) {
  (blank, nothing_yet) = new_disk(disk_size, segment_size)

  var uncut = copy blank
  with Drive = edit uncut {
    var fs = FileSystem.mount()
    for step in steps { _ = ask(edit fs, :change(step)) }
    expect fs.stats().segments_copied >= 10
  }

  for cut in 0..uncut.traffic.writes + uncut.traffic.flushes {
    var disk = copy blank, promise = copy nothing_yet
    disk.cut_power_after(cut)
    expect promise.run_shift(edit disk, steps)

    for loss in losses(4, round: cut) {
      var restarted = copy disk, owed = copy promise
      restarted.restart(loss)
      expect not owed.run_shift(edit restarted, [])
    }
  }
}

test "what was synced survives a power cut at every write and flush" {
  set_time_limit(120s)
  var rng = random.new(each(1, 2))
  cut_everywhere(
    each(64 << 10, 100 << 10),
    small_segments,
    random_steps(600, small_segments, edit rng),
  )
}

test "what was synced survives a cut at every write and flush, with default segments" {
  set_time_limit(120s)
  var rng = random.new(1)
  cut_everywhere(1900 << 10, default_segments, random_steps(900, default_segments, edit rng))
}

// Each mount mends the bad copy, and then a sector of either goes bad while the file system runs.
test "what was synced survives cut after cut while the checkpoint's copies decay" (seed: u32) {
  set_time_limit(120s)
  var rng = random.new(seed)
  disk_size = (44 << 10) + rng.below(80 << 10)
  plan = Layout.plan(disk_size / sector_size, small_segments)
  var (disk, promise) = new_disk(disk_size, small_segments)
  for _ in 0..25 {
    var fs = with Drive = edit disk { FileSystem.mount() }
    with Drive = edit disk { promise.check(fs) }
    disk.spoil(rng.between(plan.checkpoint_sector(0), plan.sector_of(0, 0) - 1))
    disk.cut_power_after(rng.below(20))
    steps = random_steps(rng.below(40), small_segments, edit rng) + [Step.checkpoint]
    with Drive = edit disk { promise.work(edit fs, steps) } catch PowerCut(_) {}
    disk.restart(:at_random(rng.below(1 << 30)))
  }

  rescued = with Drive = edit disk { rescue_all() }
  expect not promise.run_shift(edit disk, [])
  expect rescued == (no_loss, promise.synced.items)
}

// Half of the cuts come within the few writes that mounting makes. Sometimes only the program
// stops, which leaves writes in the cache for the next cut to lose.
fn cut_again_and_again(segment_size: SegmentSize, seed: u32) {
  var rng = random.new(seed)
  (blank, nothing_yet) =
    new_disk(segment_size * 11 / 2 + rng.below(10 * segment_size), segment_size)
  var disk = blank, promise = nothing_yet
  for _ in 0..25 {
    disk.cut_power_after(rng.below(if rng.chance(0.5) { 7 } else { 80 }))
    was_cut = promise.run_shift(edit disk, random_steps(rng.below(80), segment_size, edit rng))
    if was_cut or rng.chance(0.5) { disk.restart(:at_random(rng.below(1 << 30))) }
  }

  disk.restart(:everything)
  rescued = with Drive = edit disk { rescue_all() }
  expect not promise.run_shift(edit disk, [])
  expect rescued == (no_loss, promise.synced.items)
}

test "one disk survives cut after cut" (seed: u32) {
  set_time_limit(120s)
  cut_again_and_again(small_segments, seed)
}

test "one disk survives cut after cut with segments of the default size" (seed: u32) {
  set_time_limit(120s)
  cut_again_and_again(default_segments, seed)
}

test "a format that's cut off leaves the old file system, an empty one or none" {
  (blank, _) = new_disk(64 << 10, small_segments)
  var disk = blank
  with Drive = edit disk {
    var fs = FileSystem.mount()
    fs.write("/rye", "crust")
    fs.sync()
  }

  disk.cut_power_after(each(0..25))
  with Drive = edit disk { expect FileSystem.format(small_segments) fails PowerCut {} }
  disk.restart(:at_random(each(0..8)))
  with Drive = edit disk {
    fs = FileSystem.mount() catch Error.not_formatted { return }
    expect fs.list("/").is_empty() or fs.read("/rye") == "crust".bytes
  }
}

test "what was synced survives a restart that fails no call, before every read, write and flush" {
  set_time_limit(120s)
  var rng = random.new(each(1, 2))
  loss: Loss = each(:everything, :at_random(1))

  // The first shift just stops, which leaves writes in the cache for mounting to find.
  (blank, nothing_yet) = new_disk(80 << 10, small_segments)
  var used = blank, so_far = nothing_yet
  last_step = Step.write("/rye", rng.bytes(9000))
  expect not so_far.run_shift(edit used, random_steps(20, small_segments, edit rng) + [last_step])

  steps = random_steps(400, small_segments, edit rng)
  var steps_left = 0
  loop {
    var drive = Flickering { disk: used, steps_left, loss }, promise = copy so_far
    with Drive = edit drive {
      var fs = FileSystem.mount()
      promise.check(fs)
      promise.work(edit fs, steps)
      if Drive.steps_left >= 0 {
        expect fs.stats().segments_copied >= 5
        return
      }
    } catch Error.halted {}

    expect not promise.run_shift(edit drive.disk, [])
    steps_left += 1
  }
}

test "a restart that fails no call still fails a format, which leaves the old files or none" {
  var disk = SimDisk.new(64 << 10)
  with Drive = edit disk {
    var fs = FileSystem.format(small_segments)
    for name in ["bun", "rye"] {
      fs.write(name, List.filled(5000, u8(7)))
      fs.sync()
    }
  }

  with Drive = Flickering { disk, steps_left: each(0..25) } {
    expect FileSystem.format(small_segments) fails Error.halted
    mounted = FileSystem.mount() catch Error.not_formatted { return }
    expect mounted.list("/") is [] | ["bun", "rye"]
  }
}

test "an older disk's files survive a cut at every write and flush of its first mount"
    with Drive = SimDisk.new(old_disk_size) {
  image = if each(true, false) { old_disk_with_files() } else { salted_disk_with_files() }
  step_count = with Drive = SimDisk.new(old_disk_size) {
    write_image(image)
    Drive.reset_traffic()
    _ = FileSystem.mount()
    Drive.traffic.writes + Drive.traffic.flushes
  }

  // A second try may be cut too, and then tears a checkpoint over one with another salt.
  write_image(image)
  for _ in 0..each(1, 2) {
    Drive.cut_power_after(each(0..step_count))
    expect FileSystem.mount() fails PowerCut {}
    Drive.restart(each(losses(10)))
  }

  var fs = FileSystem.mount()
  expect fs.read("/a") == "one".bytes and fs.read("/b") == "two".bytes
  fs.write("/c", "three")
  fs.sync()
  Drive.restart(:everything)
  mounted = FileSystem.mount()
  expect mounted.list("/") == ["a", "b", "c"]
  expect mounted.list("/").map(name => mounted.read(name).utf8_lossy()) == ["one", "two", "three"]
}
