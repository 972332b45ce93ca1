import system { FakeStdout }

test "the example reports its loss, and copies the other two loaves" {
  var stdout = FakeStdout.new()
  with Console = edit stdout { expect main() == 0 }
  expect stdout.out.lines() == [
    "something may be missing or out of date",
    "copied /lost+found/1/loaf-3",
    "copied /audit/loaf-1",
  ]
}
