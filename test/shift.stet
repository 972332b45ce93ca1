// The load that the package is tuned on, at full size.

import ../bench/load { Shift }
import ./goals { demand }

fn main() {
  report = load.run(Shift {})
  Console.print("{report}")
  demand(report.files_left == 120_000, "every audit file and waiting file reads back")
  demand(report.bytes_left == 22_548_695, "they have all of their readings")
  demand(report.traffic.reads < 5_100_000, "adding a reading seldom reads the drive")
  demand(report.stats.recopied_bytes < report.stats.logged_bytes / 30, "little is recopied")
}
