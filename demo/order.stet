import json
import pausable { Machine, Saved, Statement, Stepper, act, pause, protect }

type Action = reserve | pay | charge | receipt | release

fn order(reserving: Statement<Action>, charging: [Statement<Action>]) -> Machine<Action> {
  script: Statement<Action> = pausable.sequence([
    reserving,
    protect(
      [pause(Action.pay, writes: ["card"], label: "pay")] + charging,
      cleanup: [act(:release, reads: ["hold"])],
      label: "stock",
    ),
  ])

  pausable.compile(script, name: "order")
}

fn main() {
  first = order(act(:reserve, writes: ["hold"]), [act(:charge, reads: ["card"])])
  var run: Stepper<Action, Text> = first.start()
  run.advance(["H1"])
  text = json.encode(run.save())

  // Weeks later, the charge depends on a zone, and a receipt follows it.
  second = order(act(:reserve, writes: ["hold", "zone"]), [
    act(:charge, reads: ["card", "zone"]),
    act(:receipt),
  ])

  // Before the release, see what it would refuse. With the fallbacks ["zone"], this lists nothing.
  for refusal in pausable.check_edit(first, second).refusals {
    // "pay: the save lacks variables that its pause keeps: zone"
    Console.print("{refusal.label}: {refusal.reason}")
  }

  fallbacks: Map<Text, Text> = Map.of_pairs([("zone", "EU")])
  run = second.restore(json.decode<Saved<Text>>(text), fallbacks)
  run.advance(["C1"])
  while run.request() is :act(action, values) {
    // "charge C1 EU", "receipt" and "release H1"
    Console.print((["{action}"] + values).join(" "))
    run.advance()
  }
}
