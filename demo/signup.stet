import pausable { Statement, Stepper, act, pause }

type Action = arrive | say(Text) | listen(back_to: Text)

// Back goes to the first pause, which the driver passes at once, so the prompt is shown again.
fn question(topic: Text, back_to: Text, shows: List<Text> = []) -> Statement<Action> {
  pausable.sequence([
    pause(:arrive, label: topic),
    act(:say("{topic}?"), reads: shows),
    pause(:listen(back_to), writes: [topic], label: "{topic} answer"),
  ])
}

fn sign_up(answers: [Text]) {
  script: Statement<Action> = pausable.sequence([
    question("name", back_to: "name"),
    question("city", back_to: "name", shows: ["name"]),
    question("confirm", back_to: "city", shows: ["name", "city"]),
    act(:say("registered"), reads: ["name", "city"]),
  ])

  var run: Stepper<Action, Text> = pausable.compile(script, name: "signup").start()
  var turn = 0
  loop {
    match run.request() {
      :pause(:arrive) => run.advance()
      :act(:say(words), values) => {
        Console.print(([words] + values).join(" "))
        run.advance()
      }
      :pause(:listen(back_to)) => {
        match answers.get(turn) {
          some("Back") => run.send_to(back_to)
          some(answer) => run.advance([answer])
          none => run.give_up()
        }

        turn += 1
      }
      else => return
    }
  }
}

fn main() {
  // "name?", "city? Ada", "confirm? Ada Oslo", "city? Ada", "confirm? Ada Rome" and
  // "registered Ada Rome"
  sign_up(["Ada", "Oslo", "Back", "Rome", "OK"])
}
