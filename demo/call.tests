import system { FakeLog, FakeStdout }

test "the README's first example prints what it says" {
  var stdout = FakeStdout.new()
  with Console = edit stdout, Log = FakeLog.new() { expect main() == 0 }
  expect stdout.out.utf8_lossy().lines() == [
    `{"shape":"4914c62205efc58e","state":1,"variables":{"line":"line 7"}}`,
    "greet Ada",
    "hang_up line 7",
  ]
}
