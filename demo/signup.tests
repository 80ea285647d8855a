import system { FakeLog, FakeStdout }

fn screen(answers: [Text]) -> Text {
  var stdout = FakeStdout.new()
  with Console = edit stdout, Log = FakeLog.new() { sign_up(answers) }
  stdout.out.utf8_lossy().lines().join(", ")
}

test "going back from the confirmation asks for the city again" {
  expect screen(["Ada", "Oslo", "Back", "Rome", "OK"])
    == "name?, city? Ada, confirm? Ada Oslo, city? Ada, confirm? Ada Rome, registered Ada Rome"
}

test "going back from the city asks for the name again" {
  expect screen(["Ada", "Back", "Bo", "Lima", "OK"])
    == "name?, city? Ada, name?, city? Bo, confirm? Bo Lima, registered Bo Lima"
}
