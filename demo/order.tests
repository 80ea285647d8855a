import system { FakeLog, FakeStdout }

test "the README's example of an edit prints what it says" {
  var stdout = FakeStdout.new()
  with Console = edit stdout, Log = FakeLog.new() { expect main() == 0 }
  expect stdout.out.utf8_lossy().lines() == [
    "pay: the save lacks variables that its pause keeps: zone",
    "charge C1 EU",
    "receipt",
    "release H1",
  ]
}
