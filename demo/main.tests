import random
import system { FakeLog, FakeStdout }
import ../tests/samples { Script }

fn transcript(lines: [Text], script: Statement<Action> = gatekeeper()) -> List<Text> {
  var stdout = FakeStdout.new()
  with Console = edit stdout, Log = FakeLog.new() { visit(pausable.compile(script), lines) }
  stdout.out.utf8_lossy().lines().map(line => Text(line))
}

test "the name outlives each pause, and a guess never does" {
  lines = transcript(["Ada", "a cat", "a river"])
  expect lines.last_items(2) == ["Come in, Ada.", "(The hatch closes.)"]
  expect lines.count(line => line.ends_with(`"variables":{"name":"Ada"}}`)) == 2
}

test "the hatch closes however the visit ends" {
  expect transcript(["Bo", "no idea"]).last_items(2) == ["Then go home.", "(The hatch closes.)"]
  expect transcript(["Bo"]).last_items(2) == ["> (walks away)", "(The hatch closes.)"]
}

test "a visit ends if the player walks away from a cleanup that waits for them" {
  goodbye: Statement<Action> = protect([], cleanup: [act(:say("Goodbye?")), pause(:listen)])
  lines = transcript([], protect([goodbye], cleanup: [act(:say("(The hatch closes.)"))]))
  expect lines.last_items(2) == ["> (walks away)", "(The hatch closes.)"]
}

// Keeps a sample's loops, exits and cleanups, and has the player answer its pauses and tests.
fn as_dialogue(script: Script) -> Statement<Action> {
  listen: Statement<Action> = pause(:listen, writes: ["line"])
  match script {
    :act(action, _, _) => act(:say(action))
    :pause(_, _, _) => listen
    :sequence(body) => :sequence(body.map(inner => as_dialogue(inner)))
    :branch(_, _, if_true, if_false) => :sequence([
      listen,
      :branch(:equals("yes"), ["line"], as_dialogue(if_true), as_dialogue(if_false)),
    ])
    :repeat(name, body) => :repeat(name, as_dialogue(body))
    :leave(name) => :leave(name)
    :again(name) => :again(name)
    :finish => :finish
    :protect(body, cleanup, _) => :protect(as_dialogue(body), as_dialogue(cleanup), none)
  }
}

test "any dialogue ends with its outermost cleanup, wherever the player walks away" (seed: u64) {
  var rng = random.new(seed)
  script: Statement<Action> =
    protect([as_dialogue(samples.script(edit rng))], cleanup: [act(:say("The end."))])
  answers = List.filled_by(8, _ => Text(if rng.below(2) == 0 { "yes" } else { "no" }))
  for count in 0..=answers.size {
    expect transcript(answers[..count], script).last() == "The end."
  }
}

// What's said by a line whose blanks are filled with these answers.
fn said(line: Text, answers: [Text]) -> Text {
  names = List.filled_by(answers.size, index => "answer {index}")
  var body: List<Statement<Action>> = names.map(name => pause(Action.listen, writes: [name]))
  body.push(act(:say(line), reads: names))
  transcript(answers, pausable.sequence(body)).last() else panic("nothing was said")
}

test "an underscore in an answer isn't taken for a blank" {
  expect said("_ meets _.", ["ada_l", "Bo"]) == "ada_l meets Bo."
}

test "each answer is said as it was given, in its own blank" {
  answers: List<Text> = ["", "_", "__", "a_b", "é"]
  (first, second, third) = (each(answers), each(answers), each(answers))
  expect said("_, __!", [first, second, third]) == "{first}, {second}{third}!"
}
