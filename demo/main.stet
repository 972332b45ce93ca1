// Runs the bakery line and prints what it cost. It takes the number of loaves and the size of the
// disk in MiB, or runs 300,000 loaves on 6 MiB.

import ./line

fn mib(bytes: Int) -> Text { "{(F64(bytes) / F64(1 << 20)).to_fixed(1)} MiB" }

fn percent(part: Int, whole: Int) -> Text { "{part * 100 / whole}%" }

fn read_arguments() -> (Size, Size)? {
  match Env.args() {
    [] => (300_000, 6)
    [loaves, disk_mib] => (try u32.of(try loaves.to_int()), try u16.of(try disk_mib.to_int()))
    else => none
  }
}

fn main() -> u8 {
  (loaves, disk_mib) = read_arguments() else {
    Log.line("usage: demo [LOAVES DISK_MIB]")
    return 2
  }

  report = line.run(loaves, disk_mib << 20)
  stats = report.stats
  traffic = report.traffic
  Console.print("baked     {loaves.with_commas()} loaves in {report.baking_time.ms()} ms")
  Console.print(
    "disk      {disk_mib} MiB, {percent(report.space.used, report.space.capacity)} of its capacity in use"
  )
  Console.print("logged    {mib(stats.logged_bytes)}")
  Console.print(
    "recopied  {mib(stats.recopied_bytes)}, from {stats.segments_copied.with_commas()} segments"
  )
  Console.print("written   {mib(traffic.bytes_written)} in {traffic.writes.with_commas()} writes")
  Console.print("seeks     {traffic.seeks.with_commas()}")
  Console.print("power cut, and mounted again in {report.mounting_time.ms()} ms")
  Console.print("all {report.files_checked.with_commas()} synced files read back")
  0
}
