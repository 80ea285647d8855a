import pausable { Statement, Stepper, act, branch, pause, protect }

type Script = Statement<Text>
type Run = Stepper<Text, Int>

fn start(take body: List<Script>) -> Run { pausable.compile(pausable.sequence(body)).start() }

// Performs actions until the script needs something else, and returns their names.
fn perform_actions(edit run: Run) -> List<Text> {
  var names = List<Text>()
  while run.request() is :act(name, _) {
    names.push(name)
    run.advance()
  }

  names
}

test "values pass from the steps that write them to those that read them" {
  script: Script = pausable.sequence([
    pause("offer", writes: ["price", "count"]),
    branch("can_pay", reads: ["gold", "price"], if_true: [act("pay", ["price", "gold"], ["gold"])]),
    act("show", reads: ["gold", "count"]),
  ])

  var run: Run = pausable.compile(script, inputs: ["gold"]).start([100])
  expect run.request() == :pause("offer")
  run.advance([30, 2])
  expect run.request() == :test("can_pay", [100, 30])
  run.decide(true)
  expect run.request() == :act("pay", [30, 100])
  run.advance([70])
  expect run.request() == :act("show", [70, 2])
  run.advance()
  expect run.request() == :finished
}

test "a wrong reply is refused, and changes nothing" {
  var run = start([act("roll", writes: ["die"]), branch("is_six", reads: ["die"])])
  expect run.decide(true) fails :not_a_test
  expect run.advance() fails :wrong_value_count(1, 0)
  expect run.advance([1, 2]) fails :wrong_value_count(1, 2)
  expect run.request() == :act("roll", []) and run.at == :state(0)

  run.advance([4])
  expect run.advance() fails :needs_decision
  expect run.request() == :test("is_six", [4])

  run.decide(false)
  expect run.advance() fails :has_ended
  expect run.decide(true) fails :has_ended
  run.cancel()
  run.give_up()
  expect run.request() == :finished
}

test "a run starts with one value for each input" {
  machine = pausable.compile(act("greet", reads: ["name"]), inputs: ["name"])
  expect machine.start([1, 2]) fails :wrong_value_count(1, 2)
}

test "a cancel runs the entered cleanups, innermost first" {
  var run = start([
    protect([], cleanup: [act("already over")]),
    protect(
      [
        protect([pause("wait")], cleanup: [act("inner")]),
        protect([act("not entered")], cleanup: [act("not entered")]),
      ],
      cleanup: [act("outer")],
    ),
  ])

  expect perform_actions(edit run) == ["already over"]
  run.cancel()
  expect perform_actions(edit run) == ["inner", "outer"] and run.request() == :canceled
}

fn run_waiting_in_a_cleanup() -> Run {
  var run = start([
    protect(
      [
        protect([act("talk")], cleanup: [
          protect([pause("goodbye")], cleanup: [act("stop timer")]),
          act("hang up"),
        ]),
        protect([act("talk again")], cleanup: [act("hang up again")]),
      ],
      cleanup: [act("outer")],
    ),
  ])

  run.advance()
  run
}

test "a cancel during a cleanup waits for it to end, however often it's sent" {
  var run = run_waiting_in_a_cleanup()
  for _ in 0..each(1, 3) { run.cancel() }
  expect run.request() == :pause("goodbye")
  run.advance()
  expect perform_actions(edit run) == ["stop timer", "hang up", "outer"]
  expect run.request() == :canceled
}

test "giving up in a cleanup drops the rest of it, but no other cleanup" {
  var run = run_waiting_in_a_cleanup()
  run.give_up()
  expect perform_actions(edit run) == ["stop timer", "outer"] and run.request() == :canceled
}

test "giving up in a cleanup that's inside another drops the rest of both" {
  var run = run_waiting_in_a_cleanup()
  run.advance()
  expect run.request() == :act("stop timer", [])
  run.give_up()
  expect perform_actions(edit run) == ["outer"] and run.request() == :canceled
}
