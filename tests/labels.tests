import json
import pausable { ScriptError, Stepper, act, finish, pause, protect }
import random { Rng }
import ./runs { named }
import ./samples { Script }

test "a label needs a name, even where it can't be reached" {
  labeled: Script = each(pause("wait", label: ""), protect([], [], label: ""))
  script: Script = pausable.sequence([finish(), labeled])
  expect pausable.compile(script) fails :label_without_name("")
  expect pausable.compile(script, name: "").name == ""
}

test "a label is written once, on a pause or a block" {
  labeled: List<Script> = [pause("wait", label: "a"), protect([], [], label: "a")]
  expect named("script", [each(labeled), finish(), each(labeled)]) fails :duplicate_label("a")
  expect named("script", [pause("wait", label: "a"), pause("wait", label: "A")]).states.size == 2
}

test "each block around a labeled pause needs a label" {
  inner: Script = protect([pause("wait", label: "a")], [], label: "inner")
  expect named("script", [protect([finish(), inner], [])]) fails :in_unlabeled_block("a")
  expect named("script", [protect([], [inner])]) fails :in_unlabeled_block("a")
}

test "a block needs no label if no pause in it has one" {
  inner: Script = protect([pause("wait")], [], label: "inner")
  expect named("script", [protect([inner], [act("close")]), pause("wait", label: "a")]).states.size
    == 4
}

test "names and labels change neither the states' steps and links nor the shape" (seed: u64) {
  var rng = random.new(seed)
  script = samples.script(edit rng)
  plain = pausable.compile(script, samples.variables)
  labeled = pausable.compile(samples.with_labels(script), samples.variables, name: "script")
  expect labeled.listing(action => action) == plain.listing(action => action)
  expect labeled.shape == plain.shape
}

fn saved_position(run: Stepper<Text, Int>) -> Text {
  text = json.encode(run.save())
  text.cut_text(`"position":`).1 else panic("{text} has no position")
}

// If these texts have to change, users' saves will no longer be restored.
test "a save at a labeled pause has its blocks, and why each cleanup is running" {
  inner: Script = protect([act("flush")], [pause("wait", label: "bye")], label: "inner")
  middle: Script = protect([act("work"), :leave("x")], [inner], label: "middle")
  var run: Stepper<Text, Int> =
    named("script", [pausable.repeat("x", [protect([middle], [], label: "outer")])]).start()
  run.advance()
  run.advance()

  start = `{"label":"bye","blocks":[{"label":"inner","in_cleanup":true},`
    + `{"label":"middle","in_cleanup":true},{"label":"outer","in_cleanup":false}],"ways_out":`
  expect saved_position(run) == start + `["end",{"leave":"x"}]}}`

  // A cancel has to wait for the outermost cleanup, so it becomes that one's way out.
  run.cancel()
  expect saved_position(run) == start + `["end","cancel"]}}`
}

test "a save at an unlabeled pause has no position, even in a labeled block" {
  run: Stepper<Text, Int> = named("script", [protect([pause("wait")], [], label: "a")]).start()
  expect run.save().position is none
}

fn labeled_block(label: Text, in_cleanup: Bool) -> pausable.Enclosure {
  :labeled(Frozen.of(pausable.Block { label, in_cleanup }))
}

test "an unlabeled pause has its nearest block, and its ways out if that block is labeled" {
  inner: Script = protect([pause("inner")], [])
  machine =
    named("script", [pause("top"), protect([pause("body")], [pause("bye"), inner], label: "a")])
  expect machine.states.map(state => (state.step.action, state.enclosure, state.ways_out)) == [
    ("top", :no_block, []),
    ("body", labeled_block("a", in_cleanup: false), []),
    ("bye", labeled_block("a", in_cleanup: true), [:end]),
    ("inner", :unlabeled, []),
    ("bye", labeled_block("a", in_cleanup: true), [:cancel]),
    ("inner", :unlabeled, []),
  ]
}

// A label, with what it's written on and the labels of the blocks around that.
data Written { label: Text, is_pause: Bool, around: List<Text?> }

fn written(script: Script, around: [Text?]) -> List<Written> {
  var found = List<Written>(), inside = copy around
  if script is :pause(_, _, some(label)) { found.push(Written { label, is_pause: true, around }) }
  if script is :protect(_, _, own) {
    if own is some(label) { found.push(Written { label, is_pause: false, around }) }
    inside.push(own)
  }

  found + samples.parts(script).flat_map(part => written(part, inside))
}

fn faults(script: Script, name: Text?) -> List<ScriptError> {
  all = written(script, [])
  var found = List<ScriptError>()
  for one in all {
    if name is none { found.push(:label_without_name(one.label)) }
    if all.count(other => other.label == one.label) > 1 { found.push(:duplicate_label(one.label)) }
    if one.is_pause and one.around.has(none) { found.push(:in_unlabeled_block(one.label)) }
  }

  found
}

fn labeled_carelessly(script: Script, edit rng: Rng) -> Script {
  var inner = List<Script>()
  for part in samples.parts(script) { inner.push(labeled_carelessly(part, edit rng)) }
  label: Text? = if rng.below(3) == 0 { none } else { "{rng.below(40)}" }
  match script {
    :pause(action, writes, _) => :pause(action, writes, label)
    :protect(_, _, _) => :protect(inner[0], inner[1], label)
    else => samples.with_parts(script, inner)
  }
}

test "labels are refused just when they have a fault, and the error names one" (seed: u64) {
  var rng = random.new(seed)
  for _ in 0..20 {
    script = labeled_carelessly(samples.script(edit rng), edit rng)
    name: Text? = if rng.below(8) == 0 { none } else { "script" }
    _ = pausable.compile(script, samples.variables, name: name) catch error {
      expect faults(script, name).has(error)
      continue
    }

    expect faults(script, name) == []
  }
}
