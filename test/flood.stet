// The spec's load at full size: a few hundred thousand files, on a disk that they fill many times.

import ../demo/line
import ./goals { demand }

const loaves = 500_000
const disk_size = 8 << 20

fn main() {
  report = line.run(loaves, disk_size)
  Console.print("{report}")
  logged = report.stats.logged_bytes
  demand(report.files_checked == 25_000, "every audit file and waiting file reads back")
  demand(logged > 10 * disk_size, "the disk is filled ten times over")
  demand(0 < report.stats.recopied_bytes < logged / 10, "the cleaner recopies under a tenth")
  demand(report.traffic.seeks < loaves / 100, "there's under one seek for a hundred files")
  demand(report.traffic.bytes_written > 30_000 * report.traffic.writes, "writes are long")
  demand(report.baking_time < 30s, "it takes seconds")
}
