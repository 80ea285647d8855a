// Checks that compiling takes no longer than the README says. Each script is timed against a plain
// one that should take about as long by its rule, so the speed of the machine doesn't matter.

import tasks
import ../pausable { Machine, ScriptError, Statement, Stepper }
import ../pausable { act, again, branch, finish, leave, pause, protect, repeat }
import ./checks { check }

type Script = Statement<Int>

// The plain script is timed by the clock and the other by CPU time, so a busy machine doesn't make
// this fail.
fn compile_in_time(what: Str, script: Script, plain: Script, inputs: [Text] = []) -> Machine<Int> {
  start = Clock.monotonic()
  _ = tasks.isolated(() => pausable.compile(plain, name: "timed"))
  limit = (Clock.monotonic() - start) * 4 + 100ms
  Console.print("{what} has {limit} to compile")
  tasks.isolated(
    limits: tasks.Limits { cpu: :total(limit) },
    () => pausable.compile(script, inputs, name: "timed"),
  )
}

fn menu(count: Size, exit: fn(Size) -> Script) -> Script {
  pausable.sequence(List.filled_by(count, n => branch(n, if_true: [exit(n)])))
}

fn scenes(count: Size, names: Size) -> Script {
  var script = menu(count, n => leave("scene {n % names}"))
  for n in 0..count {
    script = repeat("scene {n}", [script, pause(n), leave("scene {n}")])
  }

  script
}

fn menu_of_scenes() {
  machine =
    compile_in_time("a menu of scenes", scenes(4_900, names: 4_900), scenes(4_900, names: 1))
  check(machine.states.size == 9_800, "each scene has a test and a pause")
  var run: Stepper<Int, Int> = machine.start()
  run.decide(false)
  run.decide(true)
  check(run.request() == :pause(2), "the second test leaves scene 1")
}

// Each thing that a statement can be inside.
type Holder = sequence | branch | round | block | bare_block | cleanup

// What follows `finish` is still compiled, but its exits don't need their loops. So there can be
// far more names than `max_depth` has room for.
fn held(holder: Holder, inner: Script) -> Script {
  outer: Script = match holder {
    :sequence => pausable.sequence([act(0), inner, act(0)])
    :branch => branch(0, if_true: [inner], if_false: [inner])
    :round => repeat("scene 0", [inner])
    :block => protect([inner], cleanup: [act(0)])
    :bare_block => protect([inner], cleanup: [])
    :cleanup => protect([], cleanup: [inner])
  }

  pausable.sequence([finish(), outer])
}

fn many_exits() {
  many = menu(50_000, n => if n % 2 == 0 { leave("scene {n}") } else { again("scene {n}") })
  plain = menu(50_000, _ => leave("scene 1"))
  for holder in Holder.all {
    // An exit out of a cleanup is refused, which mustn't be slow either.
    like = held(if holder is :cleanup { :block } else { holder }, plain)
    script = held(holder, many)
    _ = compile_in_time("a menu in a {holder}", script, like) catch ScriptError.exit_from_cleanup {
      check(holder is :cleanup, "only the menu in a cleanup is refused")
    }
  }
}

// A block that only a cancel can leave has one copy of its cleanup, so these can nest deeply. A
// labeled pause then has a way out for each level.
fn endless_blocks(depth: Size, pauses_in_each: Size) -> Script {
  var script: Script = act(0)
  for n in 0..depth {
    pauses: List<Script> = List.filled_by(pauses_in_each, m => pause(n, label: "pause {n} {m}"))
    script = protect([repeat("forever", pauses)], cleanup: [script], label: "block {n}")
  }

  script
}

fn many_ways_out() {
  plain = endless_blocks(50, pauses_in_each: 1_600)
  machine = compile_in_time("a nest of cleanups", endless_blocks(2_000, pauses_in_each: 1), plain)
  check(machine.states[1_999].ways_out.size == 1_999, "the last pause has a way out for each level")
}

fn fields(count: Size) -> List<Text> { List.filled_by(count, n => "field {n}") }

// Writes and reads each variable, with only one in use at a time.
fn one_by_one(names: [Text]) -> Script {
  pausable.sequence(List.filled_by(names.size, n => {
    act(n, reads: names[..n].last_items(1), writes: [names[n]])
  }))
}

fn wide_step() {
  names = fields(400_000)
  plain = one_by_one(names)
  for are_inputs in [false, true] {
    (inputs, writes) = if are_inputs { (names[..], names[..0]) } else { (names[..0], names[..]) }
    script: Script =
      pausable.sequence([act(0, writes: writes), pause(1), act(2, reads: copy names)])
    machine = compile_in_time("a wide step with {inputs.size} inputs", script, plain, inputs)
    check(machine.states.size == 3 and machine.states[1].saves == names, "the pause keeps them all")
  }
}

// Each place that a list of names can be written, with each place that it can be read.
fn many_names() {
  names = fields(100_000)
  plain = one_by_one(names)
  writers: List<Script> = [act(0, writes: names), pause(0, writes: names)]
  readers: List<Script> = [
    act(1, reads: names),
    branch(1, reads: names),
    protect([pause(1)], cleanup: [act(1, reads: names)]),
  ]

  for r, reader in readers {
    _ = compile_in_time("reader {r} of many inputs", reader, plain, inputs: names)
    for w, writer in writers {
      script = pausable.sequence([copy writer, copy reader])
      _ = compile_in_time("reader {r} after writer {w}", script, plain)
    }
  }
}

// Many steps lead to one that reads the same variable over and over.
fn rereading(times: Size) -> Script {
  pausable.sequence([
    act(0, writes: ["field"]),
    repeat("menu", [menu(50_000, _ => leave("menu"))]),
    act(1, reads: List.filled(times, Text("field"))),
  ])
}

fn main() {
  menu_of_scenes()
  many_exits()
  many_ways_out()
  wide_step()
  many_names()
  _ = compile_in_time("a name that's read many times", rereading(50_000), rereading(1))
}
