// Checks that compiling takes no longer than the README says. Each script is timed against a plain
// one that's at least as large and as deep, so the speed of the machine doesn't matter.

import tasks
import ../pausable { Machine, Statement, Stepper, branch, leave, pause, repeat }

type Script = Statement<Int>

fn check(is_true: Bool, what: Str) {
  if not is_true { panic("expected that {what}") }
}

// The plain script is timed by the clock and the other by CPU time, so a busy machine doesn't make
// this fail.
fn compile_in_time(what: Str, script: Script, plain: Script) -> Machine<Int> {
  start = Clock.monotonic()
  _ = tasks.isolated(() => pausable.compile(plain))
  limit = (Clock.monotonic() - start) * 4 + 100ms
  Console.print("{what} has {limit} to compile")
  tasks.isolated(limits: tasks.Limits { cpu: :total(limit) }, () => pausable.compile(script))
}

fn scenes(count: Size, names: Size) -> Script {
  var script: Script = pausable.sequence(List.filled_by(count, n => {
    branch(n, if_true: [leave("scene {n % names}")])
  }))

  for n in 0..count {
    script = repeat("scene {n}", [script, pause(n), leave("scene {n}")])
  }

  script
}

fn menu_of_scenes() {
  machine =
    compile_in_time("a menu of scenes", scenes(4_900, names: 4_900), scenes(4_900, names: 1))
  check(machine.states.size == 9_800, "each scene has a test and a pause")
  var run: Stepper<Int, Int> = machine.start()
  run.decide(false)
  run.decide(true)
  check(run.request() == :pause(2), "the second test leaves scene 1")
}

fn main() { menu_of_scenes() }
