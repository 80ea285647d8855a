import pausable { Statement, Stepper, act, pause, protect }

type Script = Statement<Text>

// A cleanup that unlocks after these steps, even if one of them is given up.
fn then_unlock(take steps: List<Script>) -> List<Script> {
  [protect(steps, cleanup: [act("unlock")], label: "closing")]
}

fn start() -> Stepper<Text, Text> {
  cleanup = then_unlock([pause("survey", label: "survey")])
  script: Script = protect([act("work")], cleanup, label: "locked")
  pausable.compile(script, name: "job").start()
}

fn main() {
  var run = start()
  run.advance()  // The work is done.
  run.give_up()  // Nobody answers the survey.
  while run.request() is :act(action, _) {
    Console.print(action)  // "unlock"
    run.advance()
  }
}
