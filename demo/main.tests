import system { FakeEnv, FakeLog, FakeStdout }

test "the demo reports that every synced file read back" {
  var stdout = FakeStdout.new()
  code = with Console = edit stdout,
      Log = FakeLog.new(),
      Env = FakeEnv { arguments: ["20000", "3"] } {
    main()
  }

  expect code == 0 and stdout.out.ends_with("all 5,800 synced files read back\n")
}
