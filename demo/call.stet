import json
import pausable { Saved, Statement, Stepper, act, pause, protect }

type Action = open_line | hear_name | greet | hang_up

fn main() {
  script: Statement<Action> = pausable.sequence([
    act(:open_line, writes: ["line"]),
    protect([pause(:hear_name, writes: ["name"]), act(:greet, reads: ["name"])], cleanup: [
      act(:hang_up, reads: ["line"]),
    ]),
  ])

  machine = pausable.compile(script)
  var run: Stepper<Action, Text> = machine.start()
  run.advance(["line 7"])  // The first request is :act(:open_line, []).

  // The script is paused now. This is all that has to be kept.
  text = json.encode(run.save())
  Console.print(text)  // {"shape":"4914c62205efc58e","state":1,"variables":{"line":"line 7"}}

  run = machine.restore(json.decode<Saved<Text>>(text))
  run.advance(["Ada"])  // With run.cancel() here, it would only hang up.
  while run.request() is :act(action, values) {
    Console.print("{action} {values.join(" ")}")  // "greet Ada", and then "hang_up line 7"
    run.advance()
  }
}
