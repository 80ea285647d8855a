// Runs that are sent to a labeled pause.

import pausable { Machine, Saved, SendError }
import pausable { act, branch, finish, leave, pause, protect, repeat }
import random
import ./model { Waiting }
import ./runs { Run, labeled, named, play, waiting_at }
import ./samples { Script }
import ./versions { Version, nesting }

fn signup() -> Machine<Text> {
  named("signup", [
    labeled("name", ["name"]),
    act("check", reads: ["name"]),
    labeled("city", ["city"]),
    labeled("confirm"),
    act("register", reads: ["name", "city"]),
  ])
}

fn tour() -> Machine<Text> {
  named("tour", [
    pause("hello"),
    act("demo"),
    repeat("tips", [labeled("tip"), branch("more", if_false: [leave("tips")])]),
    labeled("done"),
    act("wave"),
  ])
}

fn order() -> Machine<Text> {
  named("order", [
    act("reserve", writes: ["hold"]),
    protect(
      [labeled("pay", ["card"]), labeled("review"), act("charge", reads: ["card"])],
      cleanup: [act("release", reads: ["hold"])],
      label: "stock",
    ),
  ])
}

fn at_confirm() -> Run { waiting_at(signup(), "confirm", ["Ada", "Oslo"]) }

test "a run that's sent back saves and carries on like one that's there for the first time" {
  var run = at_confirm()
  run.send_to("city")
  expect run.save().variables == Map.of_pairs([("name", "Ada")])
  expect run.save() == waiting_at(signup(), "city", ["Ada"]).save()
  expect play(edit run, ["Rome"]) == "city, confirm, register Ada Rome, finished"
}

test "a run can be sent again at once, and then performs the steps again" {
  var run = at_confirm()
  run.send_to("city")
  run.send_to("name")
  expect play(edit run, ["Bo", "Lima"])
    == "name, check Bo, city, confirm, register Bo Lima, finished"
}

test "sending a run to its own pause changes nothing" {
  var run = at_confirm()
  run.send_to("confirm")
  expect play(edit run) == "confirm, register Ada Oslo, finished"
}

test "a run at an unlabeled pause can skip ahead, past a loop or into it" {
  var past = waiting_at(tour(), "hello"), into = copy past
  past.send_to("done")
  expect play(edit past) == "done, wave, finished"
  into.send_to("tip")
  expect play(edit into, ["true", "false"]) == "tip, more, tip, more, done, wave, finished"
}

test "a run that's sent within a block still runs its cleanup once" {
  var run = waiting_at(order(), "review", ["H1", "C1"])
  run.send_to("pay")
  var canceled = copy run
  expect play(edit run, ["C2"]) == "pay, review, charge C2, release H1, finished"
  canceled.cancel()
  expect play(edit canceled) == "release H1, canceled"
}

test "a run that has ended can't be sent" {
  var run = at_confirm()
  if each(true, false) { run.cancel() } else { _ = play(edit run) }
  end = run.request()
  expect run.send_to(each("name", "City")) fails :has_ended
  expect run.request() == end
}

test "a run that's at an action or a test can't be sent" {
  var run = waiting_at(signup(), "name")
  run.advance(["Ada"])
  expect run.send_to(each("name", "City")) fails :not_paused
  expect run.request() == :act("check", ["Ada"])

  run = waiting_at(tour(), "tip")
  run.advance()
  expect run.send_to("done") fails :not_paused
  expect run.request() == :test("more", [])
}

test "a send's label has to be that of a pause that can be reached" {
  var run = at_confirm()
  expect run.send_to("City") fails :no_such_pause("City")
  expect run.request() == :pause("confirm")

  run = waiting_at(order(), "review", ["H1", "C1"])
  expect run.send_to("stock") fails :no_such_pause("stock")
  expect run.request() == :pause("review")

  run = waiting_at(named("short", [labeled("first"), finish(), labeled("last")]), "first")
  expect run.send_to("last") fails :no_such_pause("last")
}

test "a run can't skip the steps that write what a later one reads" {
  var run = waiting_at(signup(), "name")
  expect run.send_to("confirm") fails :missing_variables(["city", "name"])
  expect run.request() == :pause("name")
}

test "a value that its pause doesn't keep is missing, whether or not the run was restored" {
  greeting = named("greeting", [
    labeled("name", ["name"]),
    labeled("ready"),
    act("greet", reads: ["name"]),
    labeled("bye"),
  ])

  var run = waiting_at(greeting, "bye", ["Ada"])
  expect run.send_to("ready") fails :missing_variables(["name"])

  run = at_confirm()
  run.send_to("city")
  expect run.send_to("confirm") fails :missing_variables(["city"])
}

// The pauses of each body and each cleanup begin with a letter of their own.
fn visit() -> Machine<Text> {
  named("visit", [
    labeled("a1"),
    protect(
      [pause("b0"), protect([pause("c0")], []), labeled("b1")],
      cleanup: [pause("d0"), labeled("d1"), labeled("d2")],
      label: "first",
    ),
    protect([labeled("e1")], cleanup: [labeled("f1")], label: "second"),
    protect([pause("g0")], cleanup: [pause("h0")]),
    pause("a0"),
  ])
}

const visit_pauses: List<Text> = ["a0", "a1", "b0", "b1", "c0", "d0", "d1", "e1", "f1", "g0", "h0"]
const visit_labels: List<Text> = ["a1", "b1", "d1", "e1", "f1"]

test "a run can't be sent into or out of a block or a cleanup" {
  from = each(visit_pauses)
  to = each(visit_labels.filter(label => label[0] != from[0]))
  var run = waiting_at(visit(), from)
  expect run.send_to(to) fails :different_blocks
  expect run.request() == :pause(from)
}

test "a run can be sent within a block's body, or outside all blocks" {
  from: Text = each("a0", "a1", "b0", "b1", "e1")
  to = each(visit_labels.filter(label => label[0] == from[0]))
  var run = waiting_at(visit(), from)
  run.send_to(to)
  expect run.request() == :pause(to)
}

test "a run in a cleanup can be sent to its own pause and no other" {
  own: Text = each("d1", "f1")
  var run = waiting_at(visit(), own)
  run.send_to(own)
  expect run.request() == :pause(own)

  run = waiting_at(visit(), "d0")
  expect run.send_to("d1") fails :in_cleanup
  expect run.request() == :pause("d0")
}

test "a run that's sent to its own pause in a cleanup goes the same way after it" {
  var run = waiting_at(visit(), "d1"), canceled = copy run
  run.send_to("d1")
  expect play(edit run) == "d1, d2, e1, f1, g0, h0, a0, finished"
  canceled.cancel()
  canceled.send_to("d1")
  expect play(edit canceled) == "d1, d2, canceled"
}

fn deposit() -> Machine<Text> {
  named("deposit", [
    protect(
      [labeled("pick"), labeled("use")],
      cleanup: [labeled("notice"), act("refund"), labeled("bye")],
      label: "deposit",
    ),
    labeled("done"),
  ])
}

test "a send can't skip a cleanup's refund" {
  var run = waiting_at(deposit(), "notice")
  expect run.send_to("bye") fails :in_cleanup
  expect play(edit run) == "notice, refund, bye, done, finished"
}

test "a send can't repeat a cleanup's refund" {
  var run = waiting_at(deposit(), "bye")
  expect run.send_to("notice") fails :in_cleanup
  expect play(edit run) == "bye, done, finished"
}

test "a send can't skip the refund of a run that was canceled before the cleanup or during it" {
  var run = waiting_at(deposit(), each("pick", "notice"))
  run.cancel()
  expect run.send_to("bye") fails :in_cleanup
  expect play(edit run) == "notice, refund, bye, canceled"
}

test "a run in a cleanup gets the earlier reasons first, and may stay where it is" {
  var run = waiting_at(deposit(), "notice")
  saved = run.save()
  run.send_to("notice")
  expect run.send_to(each("done", "use")) fails :different_blocks
  expect run.send_to("Bye") fails :no_such_pause("Bye")
  expect run.save() == saved
}

test "a run can go back until its cleanup begins" {
  var run = waiting_at(deposit(), "use")
  run.send_to("pick")
  expect play(edit run) == "pick, use, notice, refund, bye, done, finished"
}

test "a block's body in a cleanup is in that cleanup, which comes before missing variables" {
  inner: Script = protect(
    [labeled("a", ["x"]), labeled("b"), act("log", reads: ["x"])],
    cleanup: [act("close")],
    label: "inner",
  )

  machine = named("nested", [protect([act("work")], cleanup: [inner], label: "outer")])
  var run = waiting_at(machine, "a")
  expect run.send_to("b") fails :in_cleanup
  run.advance(["7"])
  expect run.send_to("a") fails :in_cleanup
  expect play(edit run) == "b, log 7, close, finished"
}

// Returns the save that a sent run should make at once. That's the one of a run which the
// interpreter brings to the pause, apart from its values.
fn save_after_sending(version: Version, from: Waiting, saved: Saved<Int>, label: Text) -> Saved<Int>
    fails SendError {
  candidates = version.pauses.keys().filter(other => other.label == label)
  if candidates.is_empty() { fail :no_such_pause(label) }
  if nesting(candidates[0]) != nesting(from) { fail :different_blocks }
  if from.label != label and from.blocks.any(block => block.way_out is not none) {
    fail :in_cleanup
  }

  same = candidates.first_where(other => other.blocks == from.blocks)
    else panic("a cleanup's pauses can all be reached for the same ways out")
  version.save_at(same, name => saved.variables.get(name)) catch missing {
    fail :missing_variables(missing.names)
  }
}

// Tries each pause's action as a label, from each way to be waiting. Returns how those calls ended.
fn send_everywhere(version: Version) -> List<SendError?> {
  var outcomes = List<SendError?>()
  labels = Set.of(version.pauses.keys().map(waiting => waiting.action))
  for from, replies in version.pauses {
    unsaved = model.run_after(version.machine, replies)
    saved = unsaved.save()
    for label in labels {
      for stepper in [unsaved, version.machine.restore(saved)] {
        var run = copy stepper
        expected = save_after_sending(version, from, saved, label) catch reason {
          expect run.send_to(label) fails SendError(given) and given == reason
          expect run.save() == saved
          outcomes.push(reason)
          continue
        }

        run.send_to(label)
        expect run.save() == expected
        outcomes.push(none)
      }
    }
  }

  outcomes
}

test "a run of a random script is sent or refused as the rules say" (seed: u64) {
  var rng = random.new(seed)
  var outcomes = List<SendError?>(), has_all = false

  // Going on until each outcome has come up shows that the samples still reach them all.
  for _ in 0..5_000 {
    outcomes.append(send_everywhere(Version(samples.versions(edit rng).0, "script")))
    has_all = outcomes.has(none)
      and outcomes.any(outcome => outcome is some(:no_such_pause(_)))
      and outcomes.any(outcome => outcome is some(:different_blocks))
      and outcomes.any(outcome => outcome is some(:in_cleanup))
      and outcomes.any(outcome => outcome is some(:missing_variables(_)))
    if has_all { break }
  }

  expect has_all
}
