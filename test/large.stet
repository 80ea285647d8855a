// Compiles and runs scripts that are far longer, deeper and wider than hand-written ones.

import tasks
import ../pausable { Statement, Stepper, act, branch, pause, protect }
import ./checks { check }

type Script = Statement<Int>
type Run = Stepper<Int, Int>

fn long_script(blocks: Size) {
  script: Script = pausable.sequence(List.filled_by(blocks, n => {
    protect([pause(n, ["v{n}"]), act(n, ["v{n}"])], cleanup: [act(n)])
  }))

  machine = pausable.compile(script)
  var run: Run = machine.start()
  for n in 0..blocks {
    saved = run.save()
    check(saved.variables.is_empty(), "no earlier block's variable is saved")
    run = machine.restore(saved)
    run.advance([-n])
    check(run.request() == :act(n, [-n]), "the block reads its own variable")
    run.advance()
    run.advance()
  }

  check(run.request() == :finished, "the long script finishes")
}

fn deep_script(depth: Size) {
  var script: Script = pause(-1)
  for n in 0..depth {
    script = protect([branch(n, if_true: [script])], cleanup: [act(n)])
  }

  var run: Run = pausable.compile(script).start()
  for _ in 0..depth { run.decide(true) }
  run.cancel()
  for n in 0..depth {
    check(run.request() == :act(n, []), "the innermost cleanup is next")
    run.advance()
  }

  check(run.request() == :canceled, "the deep script is canceled")
}

fn wide_script(width: Size) {
  pauses: List<Script> = List.filled_by(width, n => pause(n, ["v{n}"]))
  reads: List<Script> = List.filled_by(width, n => act(n, ["v{n}"]))
  var run: Run = pausable.compile(pausable.sequence(pauses + reads)).start()
  for n in 0..width {
    check(run.save().variables.size == n, "every answer so far is saved")
    run.advance([n])
  }
}

// Every save of a script is carried over a step that's put in front, and refused under another
// name.
fn carry_over(script: Script, labeled_pauses: Size) {
  earlier = pausable.compile(script, name: "large")
  edited = pausable.compile(pausable.sequence([act(-1), script]), name: "large")
  check(pausable.check_edit(earlier, edited).refusals == [], "no save would be refused")

  renamed = pausable.compile(script, name: "other")
  check(
    pausable.check_edit(earlier, renamed).refusals.size == labeled_pauses,
    "each pause is listed",
  )

  var run: Run = earlier.start()
  while run.request() is :pause(n) {
    check(edited.restore(run.save()).request() == :pause(n), "the save is at its own pause")
    run.advance()
  }

  check(run.request() == :finished, "the labeled script finishes")
}

// Each question keeps all the answers before it, if `is_wide`.
fn go_back(questions: Size, is_wide: Bool) {
  pauses: List<Script> = List.filled_by(questions, n => pause(n, ["v{n}"], label: "pause {n}"))
  reads: List<Text> = if is_wide { List.filled_by(questions, n => "v{n}") } else { [] }
  script: Script = protect(pauses + [pause(-1), act(-1, reads)], cleanup: [], label: "form")
  var run: Run = pausable.compile(script, name: "large").start()
  for n in 0..questions { run.advance([n]) }
  for n in reverse 0..questions {
    run.send_to("pause {n}")
    check(run.request() == :pause(n), "the run is back at the question before")
  }
}

fn labeled_scripts(length: Size, depth: Size, cleanup_depth: Size) {
  long: List<Script> = List.filled_by(length, n => {
    protect([], cleanup: [pause(n, label: "pause {n}")], label: "block {n}")
  })

  carry_over(pausable.sequence(long), length)

  var deep: Script = pausable.sequence([])
  for n in 0..depth {
    deep = protect([pause(n, label: "pause {n}"), deep], [], label: "block {n}")
  }

  carry_over(deep, depth)

  // Each level doubles the copies of the innermost pause.
  var copied: Script = pausable.sequence([])
  for n in 0..cleanup_depth {
    copied = protect([pause(n, label: "pause {n}")], [copied], label: "block {n}")
  }

  carry_over(copied, cleanup_depth)
}

// The README's advice for a script from outside.
fn compile_with_limits(script: Script) -> pausable.Machine<Int> {
  limits = tasks.Limits { cpu: :total(10s), memory: 256 << 20 }
  tasks.isolated(limits: limits, () => pausable.compile(script, max_states: 100_000))
}

// With 15 levels it's within max_states, but 65,535 pauses would each list 500 names.
fn script_with_many_saves(levels: Size) -> Script {
  names = List.filled_by(500, n => "v{n}")
  var script: Script = pause(0)
  for _ in 0..levels { script = protect([pause(0)], cleanup: [script]) }
  pausable.sequence([act(0, writes: names), protect([script], cleanup: [act(0, reads: names)])])
}

fn outside_scripts() {
  check(compile_with_limits(script_with_many_saves(2)).states.size == 10, "a small one compiles")
  _ = compile_with_limits(script_with_many_saves(15)) catch tasks.StopReport(_) { return }
  panic("expected that the large one is stopped")
}

fn main() {
  long_script(100_000)
  deep_script(1_000)
  wide_script(1_000)
  labeled_scripts(50_000, 1_000, 15)
  go_back(100_000, is_wide: false)
  go_back(1_000, is_wide: true)
  outside_scripts()
}
