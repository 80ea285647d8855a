import system { FakeLog, FakeStdout }

fn screen(answers: [Text]) -> Text {
  var stdout = FakeStdout.new()
  with Console = edit stdout, Log = FakeLog.new() { sign_up(answers) }
  stdout.out.utf8_lossy().lines().join(", ")
}

test "going back from the confirmation asks for the city again" {
  expect screen(["Ada", "Oslo", "Back", "Rome", "OK"])
    == "name?, city? Ada, confirm? Ada Oslo, city? Ada, confirm? Ada Rome, registered Ada Rome"
}

test "going back from the city asks for the name again" {
  expect screen(["Ada", "Back", "Bo", "Lima", "OK"])
    == "name?, city? Ada, name?, city? Bo, confirm? Bo Lima, registered Bo Lima"
}

test "wherever Back is pressed, each answer goes to the question that was last shown" {
  answers = List.filled_by(8, turn => each("Back", "answer {turn}"))
  titles: List<Text> = ["name?", "city?", "confirm?", "registered"]
  var expected: List<Text> = ["name?"], standing = List<Text>()
  for answer in answers {
    if standing.size == 3 { break }
    if answer == "Back" { _ = standing.pop() } else { standing.push(answer) }
    expected.push(([titles[standing.size]] + standing.first_items(2)).join(" "))
  }

  expect screen(answers) == expected.join(", ")
}
