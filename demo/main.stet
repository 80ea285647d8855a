// A gatekeeper's dialogue. Between two of the player's lines, nothing is kept but a line of JSON.

import json
import pausable { Machine, Saved, Statement, Stepper }
import pausable { act, branch, finish, leave, pause, protect, repeat }

// In `say`, each "_" stands for one of the variables that the step reads.
type Action = say(Text) | listen | equals(Text)

type Run = Stepper<Action, Text>

fn gatekeeper() -> Statement<Action> {
  riddle: Statement<Action> = repeat("riddle", [
    act(:say("What has a bed, but never sleeps?")),
    pause(:listen, writes: ["guess"]),
    branch(:equals("a river"), reads: ["guess"], if_true: [leave("riddle")]),
    branch(:equals("no idea"), reads: ["guess"], if_true: [act(:say("Then go home.")), finish()]),
    act(:say("No, it isn't _."), reads: ["guess"]),
  ])

  pausable.sequence([
    act(:say("(The hatch opens.)")),
    protect(
      [
        act(:say("Who goes there?")),
        pause(:listen, writes: ["name"]),
        riddle,
        act(:say("Come in, _."), reads: ["name"]),
      ],
      cleanup: [act(:say("(The hatch closes.)"))],
    ),
  ])
}

// Only the line is searched for blanks, since a value may have a "_" of its own.
fn filled_in(line: Str, values: [Text]) -> Text {
  var text = "", rest = line
  for value in values {
    (before, after) = rest.cut('_')
    rest = after else break
    text.add("{before}{value}")
  }

  "{text}{rest}"
}

// Performs steps until the script pauses or ends. Returns the save if it has paused.
fn drive(take stepper: Run) -> Text? {
  var run = stepper
  loop {
    match run.request() {
      :act(:say(line), values) => {
        Console.print(filled_in(line, values))
        run.advance()
      }
      :test(:equals(expected), [value]) => run.decide(value == expected)
      :pause(_) => return json.encode(run.save())
      :finished | :canceled => return none
      // Giving up a step, as for an action that fails, still runs the cleanups.
      :act(_, _) | :test(_, _) => run.give_up()
    }
  }
}

// When the player has no more lines, they walk away. No answer will come, so the pause is given up.
// A cancel would leave a pause in a cleanup still waiting.
fn visit(machine: Machine<Action>, lines: [Text]) {
  var save = drive(machine.start()), turn = 0
  while save is some(text) {
    Console.print("    saved {text}")
    var run = machine.restore(json.decode<Saved<Text>>(text))
    if lines.get(turn) is some(line) {
      Console.print("> {line}")
      run.advance([line])
    } else {
      Console.print("> (walks away)")
      run.give_up()
    }

    turn += 1
    save = drive(run)
  }
}

fn main() {
  machine = pausable.compile(gatekeeper())
  Console.print(machine.listing(action => "{action}"))
  visit(machine, ["Ada", "a cat", "a river"])
  Console.print("")
  visit(machine, ["Bo"])
}
