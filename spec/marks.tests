// Watches the requests of marked scripts, so it doesn't depend on any idea of how a script is run.

import random { Rng }
import ../pausable { Machine, Stepper }
import ../tests/model { give_reply }
import ../tests/samples { Reply, Script }

// The blocks whose cleanups are owed, and the cleanups that are running, with the innermost last.
type Watcher { open: List<Place> = [] }

fn Watcher.see(edit self, mark: Mark<Text>, reply: Reply) {
  innermost = @open.last() else Place.outside
  match mark {
    :work(_, inside) | :enter(_, inside) => expect innermost == inside
    :begin(number) => expect innermost == :block(number)
    :end(number) => expect innermost == :cleanup(number)
  }

  if reply is :cancel { return }
  if mark is :begin(_) | :end(_) { _ = @open.pop() }
  if reply is :give_up {
    @open.retain(place => place is :block(_))
  } else if mark is :enter(number, _) {
    @open.push(:block(number))
  } else if mark is :begin(number) {
    @open.push(:cleanup(number))
  }
}

fn start<Action: Owned + Copy>(machine: Machine<Action>) -> Stepper<Action, Int> {
  machine.start(List.filled(samples.variables.size, 0))
}

// Any step may be canceled or given up, even a mark.
fn watch(machine: Machine<Mark<Text>>, replies: [Reply]) {
  watch_from(start(machine), Watcher {}, replies)
}

fn watch_from(take stepper: Stepper<Mark<Text>, Int>, take so_far: Watcher, replies: [Reply]) {
  var run = stepper, watcher = so_far
  for reply in replies + List.filled(run.states.size, Reply.give_up) {
    :state(number) = run.at else break
    step = run.states[number].step
    watcher.see(step.action, reply)
    give_reply(edit run, reply)
  }

  expect run.at is not :state(_) and watcher.open == []
}

// Runs a script in step with its marked copy, whose marks are all done at once.
fn watch_beside(plain: Machine<Text>, copied: Machine<Mark<Text>>, replies: [Reply]) {
  var run = start(plain), twin = start(copied), watcher = Watcher {}
  for reply in replies {
    while twin.request() is :act(mark, _) and mark is not :work(_, _) {
      watcher.see(mark, :yes)
      twin.advance()
    }

    :state(number) = run.at else {
      expect twin.at == run.at and watcher.open == []
      return
    }

    :state(twin_number) = twin.at else panic("the marked script ended first")
    step = plain.states[number].step
    twin_step = copied.states[twin_number].step
    expect twin_step.action is :work(action, _) and action == step.action
    watcher.see(twin_step.action, reply)
    give_reply(edit run, reply)
    give_reply(edit twin, reply)
  }
}

fn watch_both(script: Script, tries: Int, edit rng: Rng) {
  plain = pausable.compile(script, samples.variables)
  twin = pausable.compile(marked(script), samples.variables)
  for _ in 0..tries {
    watch(twin, samples.replies(edit rng))
    watch_beside(plain, twin, samples.replies(edit rng))
  }
}

test "each entered cleanup runs exactly once and to its end, innermost first" (seed: u64) {
  var rng = random.new(seed)
  watch_both(samples.script(edit rng), 20, edit rng)
}

// The blocks' labels, in the order that `marked` numbers them from 1.
fn block_labels(script: Script) -> List<Text?> {
  own: List<Text?> = if script is :protect(_, _, label) { [label] } else { [] }
  own + samples.parts(script).flat_map(part => block_labels(part))
}

// The same block or cleanup in an edited script.
fn renumbered(place: Place, from: [Text?], to: [Text?]) -> Place {
  (:block(number) | :cleanup(number)) = place else return place
  new_number = 1 + (to.find(from[number - 1]) else panic("a block that was entered is gone"))
  if place is :block(_) { :block(new_number) } else { :cleanup(new_number) }
}

test "a run that's carried over an edit owes just the cleanups that it did before" (seed: u64) {
  var rng = random.new(seed)
  fallbacks = Map.of(samples.variables, name => (name, 0))
  for _ in 0..10 {
    (earlier, later) = samples.versions(edit rng)
    edited = pausable.compile(marked(later), samples.variables, name: "script") catch _ { continue }
    machine = pausable.compile(marked(earlier), samples.variables, name: "script")
    (from, to) = (block_labels(earlier), block_labels(later))
    var run = start(machine), watcher = Watcher {}
    for reply in samples.replies(edit rng) {
      :state(number) = run.at else break
      step = machine.states[number].step
      if step.label is not none and edited.restore(run.save(), fallbacks) returns restored {
        open = watcher.open.map(place => renumbered(place, from, to))
        watch_from(restored, Watcher { open }, samples.replies(edit rng))
      }

      watcher.see(step.action, reply)
      give_reply(edit run, reply)
    }
  }
}

test "a run that's sent about runs its cleanups as written, and never loses a cancel" (seed: u64) {
  var rng = random.new(seed)
  for _ in 0..10 {
    script = marked(samples.versions(edit rng).0)
    machine = pausable.compile(script, samples.variables, name: "script")
    var labels = Set.of(machine.states.filter_map(state => state.step.label)).keys()
    var run = start(machine), watcher = Watcher {}, was_stopped = false
    for reply in samples.replies(edit rng) {
      rng.shuffle(edit labels)
      for label in labels {
        was_at = run.at
        run.send_to(label) catch _ {}
        if watcher.open.any(place => place is :cleanup(_)) { expect run.at == was_at }
      }

      :state(number) = run.at else break
      step = machine.states[number].step
      watcher.see(step.action, reply)
      give_reply(edit run, reply)
      was_stopped = was_stopped or reply is :cancel | :give_up
    }

    expect run.at != if was_stopped { :finished } else { :canceled }
    watch_from(run, watcher, [])
  }
}

// Most of these have a block or a cleanup that's empty, or that starts with an exit.
test "the cleanups of every small script run exactly once and to their ends, innermost first" {
  var rng = random.new(1), compiled = 0
  leaves: List<Script> = [
    :pause("wait", [], none),
    :sequence([]),
    :leave("x"),
    :again("x"),
    :finish,
  ]
  for script in samples.all_scripts(leaves, 6) {
    _ = pausable.compile(script) catch _ { continue }
    compiled += 1
    watch_both(script, 5, edit rng)
  }

  expect compiled > 1_000
}
