// A long shift on the line, which is the load that the package is tuned on. Each loaf's file is
// written, added to twice, and then read and either removed or moved to the audit directory.

import bakefs { FileSystem }
import random
import ../drive { Drive, SimDisk, Traffic }

const loaves_per_batch = 500
const loaves_per_sync = 100
const reading_size = 24
const loaves_per_audit = 25

// These count how many loaves later each thing happens.
const first_reading_after = 50
const second_reading_after = 400
const retired_after = 20_000

pub data Shift { loaves: Size = 5_000_000, disk_size: Size = 48 << 20, audit_files: Size = 100_000 }

pub data Report { stats: bakefs.Stats, traffic: Traffic, files_left: Size, bytes_left: Size }

pub data WrongFile { path: Text }

fn batch_path(loaf: Int) -> Text { "/line/batch-{loaf / loaves_per_batch}" }

fn line_path(loaf: Int) -> Text { "/line/batch-{loaf / loaves_per_batch}/loaf-{loaf}" }

fn audit_path(loaf: Int) -> Text { "/audit/loaf-{loaf}" }

// Every file's contents are cut from this, so that they're cheap to make and to check.
const noise: List<u8> = make_noise()

fn make_noise() -> List<u8> {
  var rng = random.new(1)
  rng.bytes(4096 + 240 + 2 * reading_size)
}

// Returns what a loaf's file holds once it has this many readings.
fn contents_of(loaf: Int, readings: Int) -> [u8] {
  mixed = u64(loaf) *% 0x9e37_79b9_7f4a_7c15
  start = Int(mixed >> 52)
  noise[start..start + 40 + Int((mixed >> 20) % 201) + readings * reading_size]
}

fn add_reading(edit fs: FileSystem, loaf: Int, number: Int) {
  if loaf >= 0 {
    fs.append(line_path(loaf), contents_of(loaf, number).last_items(reading_size))
  }
}

fn retire(edit fs: FileSystem, loaf: Int, audit_files: Size) {
  if loaf < 0 { return }
  path = line_path(loaf)
  if fs.read(path) != contents_of(loaf, 2) { fail WrongFile { path } }
  if loaf % loaves_per_audit == 0 {
    fs.rename(path, audit_path(loaf))
    oldest = loaf - audit_files * loaves_per_audit
    if oldest >= 0 { fs.remove(audit_path(oldest)) }
  } else {
    fs.remove(path)
  }

  if (loaf + 1) % loaves_per_batch == 0 { fs.remove(batch_path(loaf)) }
}

fn bake(edit fs: FileSystem, shift: Shift) {
  fs.make_directory("/line")
  fs.make_directory("/audit")
  for loaf in 0..shift.loaves {
    if loaf % loaves_per_batch == 0 { fs.make_directory(batch_path(loaf)) }
    fs.write(line_path(loaf), contents_of(loaf, 0))
    add_reading(edit fs, loaf - first_reading_after, 1)
    add_reading(edit fs, loaf - second_reading_after, 2)
    retire(edit fs, loaf - retired_after, shift.audit_files)
    if (loaf + 1) % loaves_per_sync == 0 { fs.sync() }
  }

  fs.sync()
}

// Reads and checks every file in a directory of loaves.
fn Report.add_files(edit self, fs: FileSystem, directory: Str, loaves: Size) {
  for name in fs.list(directory) {
    path = "{directory}/{name}"
    loaf = name.trim_prefix("loaf-").to_int() else fail WrongFile { path }
    readings = Int(loaf + first_reading_after < loaves) + Int(loaf + second_reading_after < loaves)
    contents = fs.read(path)
    if contents != contents_of(loaf, readings) { fail WrongFile { path } }
    @files_left += 1
    @bytes_left += contents.size
  }
}

// Bakes, cuts the power, mounts, and checks every file that's left.
pub fn run(shift: Shift) -> Report {
  var disk = SimDisk.new(shift.disk_size)
  stats = with Drive = edit disk {
    var fs = FileSystem.format()
    bake(edit fs, shift)
    fs.stats()
  }

  disk.restart(:everything)
  var report = Report { stats, traffic: disk.traffic, files_left: 0, bytes_left: 0 }
  with Drive = edit disk {
    fs = FileSystem.mount()
    report.add_files(fs, "/audit", shift.loaves)
    for batch in fs.list("/line") { report.add_files(fs, "/line/{batch}", shift.loaves) }
  }

  report
}
