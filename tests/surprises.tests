// What the README warns of, and other behavior that a caller may not expect.

import json
import pausable { EditReport, Machine, Saved, act, branch, pause, protect, repeat }
import ./runs { Run, labeled, named, play, stored, waiting_at }
import ./samples { Script }

test "after a send, a reused variable has its latest value" {
  login = named("login", [
    labeled("name", ["answer"]),
    labeled("a"),
    act("greet", reads: ["answer"]),
    labeled("password", ["answer"]),
    labeled("b"),
    act("login", reads: ["answer"]),
  ])

  var run = waiting_at(login, "b", ["Ada", "secret"])
  run.send_to("a")
  expect play(edit run, stop: "password") == "a, greet secret, "
}

test "a run that has done its work still ends as canceled if it's stopped in the cleanup" {
  order = named("order", [protect([act("charge")], cleanup: [labeled("receipt")], label: "paying")])
  var canceled: Run = order.start()
  expect play(edit canceled, stop: "receipt") == "charge, "
  var given_up = copy canceled
  canceled.cancel()
  expect play(edit canceled) == "receipt, canceled"
  given_up.give_up()
  expect given_up.request() == :canceled
}

fn panel() -> Machine<Text> {
  named("panel", [
    branch("admin", if_true: [labeled("sure"), act("delete")], if_false: [labeled("home")]),
  ])
}

test "a test doesn't guard a labeled pause from a send" {
  var run = waiting_at(panel(), "home", ["false"])
  run.send_to("sure")
  expect play(edit run) == "sure, delete, finished"
}

test "a test doesn't guard a labeled pause from a save that's written by hand" {
  text = `{"shape":"","state":0,"variables":{},"name":"panel",`
    + `"position":{"label":"sure","blocks":[],"ways_out":[]}}`
  var run = panel().restore(json.decode<Saved<Text>>(text))
  expect play(edit run) == "sure, delete, finished"
}

test "a named script takes any nameless save of the same shape" {
  subscribing: Script = pausable.sequence([pause("sure"), act("subscribe")])
  saved = stored(pausable.compile(subscribing).start())
  var run = named("closing", [labeled("sure"), act("close_account")]).restore(saved)
  expect play(edit run) == "sure, close_account, finished"
}

// Restores a run in an edited script, against which `check_edit` has nothing to say.
fn carried_over(run: Run, earlier: Machine<Text>, edited: Machine<Text>) -> Run {
  expect pausable.check_edit(earlier, edited)
    == EditReport { refusals: [], refuses_unlabeled: false }
  edited.restore(stored(run))
}

fn booking(take cleanup: List<Script>) -> Machine<Text> {
  named("booking", [
    act("reserve", writes: ["hold"]),
    protect([labeled("a")], cleanup, label: "held"),
  ])
}

test "check_edit says nothing of an emptied cleanup" {
  earlier = booking([act("release", reads: ["hold"])])
  var run = carried_over(waiting_at(earlier, "a", ["H1"]), earlier, booking([]))
  expect run.save().variables.is_empty()
  expect play(edit run) == "a, finished"
}

fn transfer(take writes: List<Text>) -> Machine<Text> {
  named("transfer", [labeled("a", writes), act("move", reads: ["from", "to"])])
}

test "check_edit says nothing of a pause's reordered writes" {
  earlier = transfer(["from", "to"])
  var run = carried_over(waiting_at(earlier, "a"), earlier, transfer(["to", "from"]))
  expect play(edit run, ["1", "2"]) == "a, move 2 1, finished"
}

fn greeting(take last_reads: List<Text>) -> Machine<Text> {
  named("greeting", [
    labeled("name", ["x"]),
    labeled("a"),
    act("greet", reads: ["x"]),
    labeled("b"),
    act("bye", reads: last_reads),
  ])
}

test "check_edit says nothing of a Back button that no longer works" {
  earlier = greeting(["x"])
  var before = waiting_at(earlier, "b", ["Ada"])
  var after = carried_over(before, earlier, greeting([]))
  before.send_to("a")
  expect after.send_to("a") fails :missing_variables(["x"])
}

test "a send over a whole block skips or repeats it, along with its cleanup" {
  job = named("job", [
    labeled("a"),
    protect([act("work")], cleanup: [act("close")], label: "open"),
    labeled("b"),
  ])

  var ahead = waiting_at(job, "a"), back = waiting_at(job, "b")
  ahead.send_to("b")
  expect play(edit ahead) == "b, finished"
  back.send_to("a")
  expect play(edit back) == "a, work, close, b, finished"
}

test "a name that's twice in the inputs or in a step's writes keeps the later value" {
  script: Script = pausable.sequence([
    act("show", reads: ["x"]),
    labeled("p", ["y", "y"]),
    act("log", reads: ["y"]),
  ])

  var run: Run = pausable.compile(script, ["x", "x"], name: "twice").start(["1", "2"])
  expect play(edit run, ["3", "4"]) == "show 2, p, log 4, finished"
}

test "a cleanup that never ends holds up a cancel until its step is given up" {
  inner: Script = protect([act("work")], [repeat("forever", [labeled("wait")])], label: "inner")
  var run = waiting_at(named("endless", [protect([inner], [act("close")], label: "outer")]), "wait")
  run.cancel()
  for _ in 0..4 {
    expect run.request() == :pause("wait")
    if each(true, false) { run.advance() } else { run.cancel() }
  }

  expect run.request() == :pause("wait")
  run.give_up()
  expect play(edit run) == "close, canceled"
}

// The inner block has no step to give up, so no replies lead to its cleanup's copies for a cancel.
test "a run that's restored where no replies lead can't be sent, even to its own pause" {
  inner: Script = protect([], [labeled("a"), labeled("b")], label: "inner")
  machine = named("nested", [protect([], [inner], label: "outer")])
  state = machine.states.find_where(copied => copied.ways_out == [:cancel, :end])
    else panic("it has a copy for each way out")
  var run: Run = machine.restore(Saved { shape: machine.shape, state, variables: Map() })
  expect run.request() == :pause("a")
  expect run.send_to(each("a", "b")) fails :different_blocks
}
