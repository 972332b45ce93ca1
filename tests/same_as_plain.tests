// Runs the package beside the plain version in plain/, each on a disk of its own.

import bakefs { Error, FileSystem }
import clock { FakeRandom }
import random
import ../drive { Drive, Loss, SimDisk, Traffic, sector_size }
import ./images { read_image }
import ./model { Answer, Call, Step, ask, odd_call, random_step }
import ./plain/disk as plain_disk
import ./plain/file_system as plain

fn ask_plain(edit fs: plain.FileSystem, call: Call) -> Answer {
  {
    match call {
      :change(:write(path, bytes)) => fs.write(path, bytes)
      :change(:write_at(path, offset, bytes)) => fs.write_at(path, offset, bytes)
      :change(:append(path, bytes)) => fs.append(path, bytes)
      :change(:make_directory(path)) => fs.make_directory(path)
      :change(:remove(path)) => fs.remove(path)
      :change(:clear(path)) => return :count(fs.clear(path))
      :change(:rename(path, new_path)) => fs.rename(path, new_path)
      :change(:sync) => fs.sync()
      :change(:checkpoint) => fs.checkpoint()
      :read(path) => return :bytes(fs.read(path))
      :read_at(path, offset, count) => return :bytes(fs.read_at(path, offset, count))
      :list(path) => return :names(fs.list(path))
      :info(path) => return :words(fs.info(path).map(info => "{info}") else "none")
    }
  } catch e {
    return if e is Error(error) { :refused(error) } else { :power_cut }
  }

  :done
}

fn writing_in(traffic: Traffic) -> (Int, Int, Int) {
  (traffic.writes, traffic.flushes, traffic.bytes_written)
}

// Since the two disks always hold the same bytes, each version mounts what the other wrote. For
// that, each call on the two is given the same random numbers.
type Pair {
  disk: SimDisk,
  fs: FileSystem,
  plain_disk: plain_disk.SimDisk,
  plain_fs: plain.FileSystem,
}

fn new_seed() -> u64 { u64(Random.below(1 << 62)) }

fn Pair.new(disk_size: Size, segment_size: bakefs.SegmentSize) -> Pair {
  var disk = SimDisk.new(disk_size), other = plain_disk.SimDisk.new(disk_size)
  seed = new_seed()
  fs = with Drive = edit disk, Random = FakeRandom { seed } { FileSystem.format(segment_size) }
  plain_fs = with Drive = edit other, Random = FakeRandom { seed } {
    plain.FileSystem.format(segment_size)
  }

  Pair { disk, fs, plain_disk: other, plain_fs }
}

fn Pair.call(edit self, call: Call) -> Answer {
  seed = new_seed()
  answer = with Drive = edit @disk, Random = FakeRandom { seed } { ask(edit @fs, call) }
  expected = with Drive = edit @plain_disk, Random = FakeRandom { seed } {
    ask_plain(edit @plain_fs, call)
  }

  expect answer == expected
  expect @fs.space().used == @plain_fs.space().used
  answer
}

fn Pair.change(edit self, take step: Step) { expect @call(:change(step)) == :done }

fn Pair.cut_power_after(edit self, steps: Size) {
  @disk.cut_power_after(steps)
  @plain_disk.cut_power_after(steps)
}

// Compares the counts, cuts the power, compares the disks, and mounts them again.
fn Pair.restart(edit self, loss: Loss) {
  expect "{@fs.stats()}" == "{@plain_fs.stats()}"
  expect writing_in(@disk.traffic) == writing_in(@plain_disk.traffic)

  // It makes the same transfers, but for some reads. Leaving one out usually saves seeks, but costs
  // one if that read happened to carry the arm from one write to the next.
  reads_saved = @plain_disk.traffic.reads - @disk.traffic.reads
  expect reads_saved >= 0 and @disk.traffic.seeks <= @plain_disk.traffic.seeks + reads_saved
  @disk.restart(loss)
  @plain_disk.restart(loss)

  bytes = with Drive = edit @disk { read_image() }
  expected = with Drive = edit @plain_disk { read_image() }
  expect bytes == expected

  seed = new_seed()
  @fs = with Drive = edit @disk, Random = FakeRandom { seed } { FileSystem.mount() }
  @plain_fs = with Drive = edit @plain_disk, Random = FakeRandom { seed } {
    plain.FileSystem.mount()
  }
}

fn Pair.compare_files(edit self) {
  var paths: List<Text> = [""]
  while paths.pop() is some(path) {
    _ = @call(:read(path))
    if @call(:list(path)) is :names(names) { paths.append(names.map(name => "{path}/{name}")) }
  }
}

// Makes calls through a few power cuts.
fn Pair.run(edit self, edit rng: random.Rng, next_call: fn(edit random.Rng) -> Call) {
  for _ in 0..4 {
    @cut_power_after(rng.below(150))
    for _ in 0..250 { _ = @call(next_call(edit rng)) }
    @restart(:at_random(rng.below(1 << 30)))
    @compare_files()
  }
}

test "the package matches the plain version on the model's steps" (seed: u32) {
  set_time_limit(120s)
  var rng = random.new(seed), pair = Pair((44 << 10) + rng.below(80 << 10), 8192)
  pair.run(edit rng, (edit source) => :change(random_step(edit source)))
}

test "the package matches the plain version with odd paths and segment sizes" (seed: u32) {
  set_time_limit(120s)
  var rng = random.new(seed)
  segment_size = 8192 + sector_size * rng.below(2) * rng.below(130)
  var pair = Pair((6 + rng.below(4)) * segment_size, segment_size)
  pair.run(edit rng, odd_call)
}

fn line_path(loaf: Int) -> Text { "/line/batch-{loaf / 50}/loaf-{loaf}" }

test "the package matches the plain version on a small bakery line" {
  set_time_limit(120s)
  var rng = random.new(1), pair = Pair(320 << 10, each(8192, 32 << 10))
  for path in ["/line", "/audit"] { pair.change(:make_directory(path)) }
  for loaf in 0..4000 {
    if loaf % 50 == 0 { pair.change(:make_directory("/line/batch-{loaf / 50}")) }
    pair.change(:write(line_path(loaf), rng.bytes(rng.between(40, 240))))
    for earlier in [loaf - 5, loaf - 40] {
      if earlier >= 0 { pair.change(:append(line_path(earlier), rng.bytes(24))) }
    }

    done = loaf - 400
    if done >= 0 {
      path = line_path(done)
      expect pair.call(:read(path)) is :bytes(_)
      pair.change(if done % 25 == 0 { :rename(path, "/audit/loaf-{done}") } else { :remove(path) })
      if done % 50 == 49 { pair.change(:remove("/line/batch-{done / 50}")) }
    }

    if loaf % 10 == 9 { pair.change(:sync) }
  }

  expect pair.fs.stats().segments_copied > 50
  pair.restart(:everything)
  pair.compare_files()
}

test "the package matches the plain version with clearings of about a segment" {
  set_time_limit(120s)
  var pair = Pair(160 << 10, 8192)
  for count in [1000, 1631, 1632, 700, 1631] {
    pair.change(:make_directory("/day"))
    for n in 0..count { pair.change(:write("/day/{n}", "rye".bytes)) }
    expect pair.call(:change(:clear("/day"))) == :count(count)
  }

  pair.restart(:everything)
  pair.compare_files()
}
