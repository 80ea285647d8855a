import system { FakeLog, FakeStdout }

fn transcript(lines: [Text], script: Statement<Action> = gatekeeper()) -> List<Text> {
  var stdout = FakeStdout.new()
  with Console = edit stdout, Log = FakeLog.new() { visit(pausable.compile(script), lines) }
  stdout.out.utf8_lossy().lines().map(line => Text(line))
}

test "the name outlives each pause, and a guess never does" {
  lines = transcript(["Ada", "a cat", "a river"])
  expect lines.last_items(2) == ["Come in, Ada.", "(The hatch closes.)"]
  expect lines.count(line => line.ends_with(`"variables":{"name":"Ada"}}`)) == 2
}

test "the hatch closes however the visit ends" {
  expect transcript(["Bo", "no idea"]).last_items(2) == ["Then go home.", "(The hatch closes.)"]
  expect transcript(["Bo"]).last_items(2) == ["> (walks away)", "(The hatch closes.)"]
}

test "a visit ends if the player walks away from a cleanup that waits for them" {
  goodbye: Statement<Action> = protect([], cleanup: [act(:say("Goodbye?")), pause(:listen)])
  lines = transcript([], protect([goodbye], cleanup: [act(:say("(The hatch closes.)"))]))
  expect lines.last_items(2) == ["> (walks away)", "(The hatch closes.)"]
}
