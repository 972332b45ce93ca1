test "a short shift leaves the newest audit files, and the loaves that are still on the line" {
  set_time_limit(120s)
  report = run(Shift { loaves: 24_000, disk_size: 8 << 20, audit_files: 100 })
  expect report.files_left == 20_100 and report.stats.segments_copied > 0
}
