// Compares what `compile` refuses with a checker that walks the tree from the top, and shares no
// code with the package.

import pausable { ScriptError }
import random
import ./samples { Script }

type Way = end | finish | cancel | leave(Text) | again(Text)

// One way that a statement may be left, with the variables that are sure to have a value then.
data Path { way: Way, written: List<Text>, took_a_step: Bool }

type Checker { faults: List<ScriptError> = [], reached: Set<Text> = Set() }

// Returns every fault, and the actions that can be reached.
fn check(script: Script, inputs: [Text]) -> Checker {
  var checker = Checker {}
  for path in checker.follow(script, Path { way: :end, written: inputs, took_a_step: false }) {
    if path.way is :leave(name) | :again(name) { checker.faults.push(:no_such_loop(name)) }
  }

  checker.check_parts(script)
  checker
}

// Returns where the paths through a statement lead. It only visits the steps that can be reached.
fn Checker.follow(edit self, script: Script, start: Path) -> List<Path> {
  var paths = List<Path>()
  match script {
    :act(action, reads, writes) => paths = @take_step(action, reads, writes, start)
    :pause(action, writes, _) => paths = @take_step(action, [], writes, start)
    :branch(test, reads, if_true, if_false) => {
      asked = @take_step(test, reads, [], start)
      paths = @carry_on(asked, if_true) + @carry_on(asked, if_false)
    }
    :sequence(body) => {
      paths = [start]
      for statement in body { paths = @carry_on(paths, statement) }
    }
    // One round will do, since a later one only starts with more variables written.
    :repeat(name, body) => for path in @follow(body, start) {
      if path.way == :leave(name) {
        paths.push(Path { ..path, way: :end })
      } else if path.way != :end and path.way != :again(name) {
        paths.push(path)
      }
    }
    :leave(name) => paths = [Path { ..start, way: :leave(name) }]
    :again(name) => paths = [Path { ..start, way: :again(name) }]
    :finish => paths = [Path { ..start, way: :finish }]
    :protect(body, cleanup, _) => for path in @follow(body, start) {
      for after in @follow(cleanup, Path { ..path, way: :end }) {
        paths.push(if after.way == :end { Path { ..after, way: path.way } } else { after })
      }
    }
  }

  var distinct = List<Path>()
  for path in paths { distinct.push_unique(path) }
  distinct
}

fn Checker.carry_on(edit self, paths: [Path], next: Script) -> List<Path> {
  paths.flat_map(path => if path.way == :end { @follow(next, path) } else { [path] })
}

fn Checker.take_step(
  edit self,
  action: Str,
  reads: [Text],
  writes: [Text],
  start: Path,
) -> List<Path> {
  @reached.add(action)
  for name in reads {
    if not start.written.has(name) { @faults.push(:unset_variable(name)) }
  }

  written = samples.variables.filter(name => start.written.has(name) or writes.has(name))
  [
    Path { way: :end, written, took_a_step: true },
    Path { ..start, way: :cancel, took_a_step: true },
  ]
}

// Loops and cleanups are checked even where they can't be reached.
fn Checker.check_parts(edit self, script: Script) {
  if script is :repeat(name, body) {
    for path in paths_alone(body) {
      goes_round = path.way == :end or path.way == :again(name)
      if goes_round and not path.took_a_step { @faults.push(:empty_loop(name)) }
    }
  }

  if script is :protect(_, cleanup, _)
      and paths_alone(cleanup).any(path => path.way is not :end | :cancel) {
    @faults.push(:exit_from_cleanup)
  }

  for part in samples.parts(script) { @check_parts(part) }
}

fn paths_alone(script: Script) -> List<Path> {
  var checker = Checker {}
  checker.follow(script, Path { way: :end, written: [], took_a_step: false })
}

// Returns the kind of the verdict, once it's known to be right.
fn verdict(script: Script, inputs: [Text]) -> Text {
  checker = check(script, inputs)
  machine = pausable.compile(script, inputs) catch error {
    expect checker.faults.has(error)
    return match error {
      :no_such_loop(_) => "no such loop"
      :empty_loop(_) => "empty loop"
      :exit_from_cleanup => "exit from cleanup"
      :unset_variable(_) => "unset variable"
      :too_many_states(_) => "too many states"
      :too_deep(_) => "too deep"
      :label_without_name(_) | :duplicate_label(_) | :in_unlabeled_block(_) => "bad label"
    }
  }

  expect checker.faults == []
  expect Set.of(machine.states.map(state => state.step.action)) == checker.reached
  "compiled"
}

test "a script is refused just when it has a fault, and the error names one" (seed: u64) {
  var rng = random.new(seed)
  var verdicts = Set<Text>()

  // Going on until each verdict has come up shows that the samples still reach them all.
  for _ in 0..5_000 {
    script = samples.script(edit rng, is_careless: true)
    verdicts.add(verdict(script, samples.variables.filter(_ => rng.below(4) > 0)))
    if verdicts.size == 5 { break }
  }

  expect verdicts.size == 5
}

test "every small script gets the right verdict" {
  leaves: List<Script> = [
    :act("read", ["a"], []),
    :pause("write", ["a"], none),
    :sequence([]),
    :leave("x"),
    :again("x"),
    :leave("y"),
    :finish,
  ]

  for script in samples.all_scripts(leaves, 6) { _ = verdict(script, []) }
}

// The most states that a script could need, if all of its steps could be reached.
fn most_states(script: Script) -> Int {
  match script {
    :act(_, _, _) | :pause(_, _, _) => 1
    :branch(_, _, if_true, if_false) => 1 + most_states(if_true) + most_states(if_false)
    :protect(body, cleanup, _) => {
      ways = Set.of(paths_alone(body).map(path => path.way) + [Way.cancel])
      most_states(body) + ways.size * most_states(cleanup)
    }
    else => samples.parts(script).sum(part => most_states(part))
  }
}

test "max_states refuses a script that's over it, and none that can't be" (seed: u64) {
  var rng = random.new(seed)
  script = samples.script(edit rng)
  size = pausable.compile(script, samples.variables).states.size
  expect pausable.compile(script, samples.variables, size - 1) fails :too_many_states(limit)
    and limit == size - 1
  expect pausable.compile(script, samples.variables, most_states(script)).states.size == size
}
