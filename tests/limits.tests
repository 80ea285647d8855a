// Scripts that are built to exhaust the stack or the memory, as one from outside might be.

import pausable { ScriptError, act }
import tasks
import ./samples { Script }

// Each place where a statement can hold another.
type Slot = first | last | unreachable | if_true | if_false | round | block | cleanup

// Puts a script one level down. If the statement around it holds two, `other` is the other.
fn nest(take inner: Script, slot: Slot, take other: Script) -> Script {
  match slot {
    :first => :sequence([inner, other])
    :last => :sequence([other, inner])
    :unreachable => :sequence([other, :finish, inner])
    :if_true => :branch("test", [], inner, other)
    :if_false => :branch("test", [], other, inner)
    :round => :repeat("loop", inner)
    :block => :protect(inner, other, none)
    :cleanup => :protect(other, inner, none)
  }
}

fn nested(slot: Slot, depth: Size) -> Script {
  var script: Script = act("work")
  for _ in 1..depth { script = nest(script, slot, :sequence([])) }
  script
}

test "a script that's too deep for the stack is refused" {
  var script: Script = act("work")
  for _ in 0..200_000 { script = pausable.repeat("loop", [script]) }
  expect pausable.compile(script, max_states: 10) fails :too_deep(10_000)
}

test "a script that's too deep is refused wherever the nesting is" {
  expect pausable.compile(nested(each(Slot.all), 200_000)) fails :too_deep(10_000)
}

test "a script may be exactly max_depth deep" {
  script = nested(each(Slot.all), 5)
  _ = pausable.compile(script, max_depth: 5)
  expect pausable.compile(script, max_depth: 4) fails :too_deep(4)
}

test "a script of the default depth fits on the stack" {
  var script: Script = act("work")
  for _ in 1..10_000 {
    var body: List<Script> = List.filled(31, Script.sequence([]))
    body.push(script)
    script = :sequence(body)
  }

  expect pausable.compile(script).states.size == 1
}

// Has 4,095 states, from 11 cleanups that are each inside the last.
fn many_states() -> Script {
  var script: Script = act("work")
  for _ in 0..11 { script = :protect(act("work"), script, none) }
  script
}

// 5,000 states take about 1 MB.
fn compile_in_20_mb(script: Script) {
  tasks.isolated(limits: tasks.Limits { memory: 20 << 20 }, () => {
    _ = pausable.compile(script, max_states: 5_000)
  })
}

test "max_states stops a chain of large branches before they fill the memory" {
  var script: Script = act("last")
  for _ in 0..300 { script = :branch("test", [], many_states(), script) }
  expect compile_in_20_mb(script) fails :too_many_states(5_000)
}

// The large parts may be anywhere, and anything may be between them.
test "max_states limits the states of all the parts together" {
  (slot, between) = (each(Slot.all), each(Slot.all))
  var script: Script = act("last")
  for _ in 0..100 {
    script = nest(nest(script, slot, many_states()), between, :sequence([]))
  }

  // A few of these compile, since most of their parts can't be reached.
  compile_in_20_mb(script) catch ScriptError(error) {
    expect error is :too_many_states(5_000) | :exit_from_cleanup
  }
}

test "max_states stops a large cleanup before it's copied for each of many exits" {
  names = List.filled_by(300, n => "loop {n}")
  exits: List<Script> = names.map(name => pausable.branch("test", if_true: [:leave(name)]))
  var script: Script = pausable.protect(exits, cleanup: [many_states()])
  for name in names { script = :repeat(name, script) }
  expect compile_in_20_mb(script) fails :too_many_states(5_000)
}
