// Laws about whole runs, stated on functions that make the real calls. This file is only here for
// its proofs, and the package's users can't import it. It isn't in spec/, since Stet has a
// proved.stet stand for the modules in its own folder and below.

import ./spec/cleanups
import ./spec/faults
import ./spec/marks { Mark, Place }
import ./spec/meaning { Future, Reply, after, agrees, can_reach, may_read, reached }
import ./liveness
import ./pausable { Machine, Request, State, Statement, Stepper, Target, assigned }
import ./pausable { differ_only_in_actions, hash_of, outlines }
import ./reach

pub type Call = advance(List<Int>) | decide(Bool) | cancel | give_up
pub type Move = reply(Call) | send_to(label: Text)

type Run = Stepper<Int, Int>

spec fn reply_of(call: Call) -> Reply {
  match call {
    :advance(_) | :decide(true) => :yes
    :decide(false) => :no
    :cancel => :cancel
    :give_up => :give_up
  }
}

spec fn values_of(call: Call) -> [Int] {
  if call is :advance(values) { values } else { [] }
}

spec fn accepts<Action: Owned + Copy>(run: Stepper<Action, Int>, call: Call) -> Bool {
  match call {
    :advance(values) =>
      run.step() is some(step) and step.kind is not :test and step.writes.size == values.size
    :decide(_) => run.step() is some(step) and step.kind is :test
    :cancel | :give_up => true
  }
}

fn make<Action: Owned + Copy>(edit run: Stepper<Action, Int>, call: Call) {
  claim succeeds == accepts(old run, call)
  claim if succeeds {
    run.follows(old run, reply_of(call), values_of(call))
  } else {
    identical(run, old run)
  }

  match call {
    :advance(values) => run.advance(values)
    :decide(is_true) => run.decide(is_true)
    :cancel => run.cancel()
    :give_up => run.give_up()
  }
}

// After any calls that it accepts, a run that's never sent is at the step or the end that the
// script would be. However one has been sent about, some replies alone would have brought the
// script to where it is. For any such `way`, it then carries on as the script would after those
// replies.
pub fn carries_on_as_written(
  script: Statement<Int>,
  names: List<Text>,
  script_name: Text?,
  inputs: [Int],
  moves: [Move],
  way: ProofOnly<Future>,
  calls: [Call],
) -> ProofOnly<Bool> {
  claim if succeeds { result }

  machine = pausable.compile(script, names, name: script_name)
  var run: Run = machine.start(inputs)
  for index, move in moves {
    invariant index > 0 or run.at == machine.entry

    make_move(machine, edit run, move)
  }

  spec sent = run.at
  spec replies = calls.map(call => reply_of(call))
  spec whole = Future { replies: way.replies + replies }
  for index, call in calls {
    invariant reached(machine.states, run.at, replies[index..])
      == reached(machine.states, sent, replies)

    make(edit run, call)
  }

  proof reaches_in_turn(machine.states, machine.entry, way.replies, replies)
  proof_only(
    (moves.size > 0 or agrees(run.states, run.at, script, replies))
      and can_reach(machine.states, machine.entry, sent)
      and (reached(machine.states, machine.entry, way.replies) != sent
        or agrees(machine.states, run.at, script, whole.replies))
  )
}

proof fn reaches_in_turn(states: [State<Int>], from: Target, first: [Reply], second: [Reply]) {
  decreases first.size

  claim reached(states, from, first + second)
    == reached(states, reached(states, from, first), second)

  if from is :state(number) and number < states.size and first.size > 0 {
    reaches_in_turn(states, after(states[number], first[0]), first[1..], second)
  }
}

spec fn is_reachable(machine: Machine<Int>, run: Run) -> Bool {
  run.is_run_of(machine) and can_reach(machine.states, machine.entry, run.at)
}

fn make_move(machine: Machine<Int>, edit run: Run, move: Move) {
  claim if is_reachable(machine, old run) { is_reachable(machine, run) }

  match move {
    :send_to(label) => run.send_to(label)
    :reply(call) => {
      proof if is_reachable(machine, run) and run.at is :state(number) {
        reach.reaches_further(machine.states, machine.entry, number, reply_of(call))
      }

      make(edit run, call)
    }
  }
}

// Each entered cleanup runs exactly once and to its end, innermost first, wherever the run is sent,
// and no send changes a run that's partway through one. The watcher in cleanups.stet judges that
// from the requests alone, so this would fail if the code and meaning.stet had the same mistake.
// Since it holds after any calls, it holds of every request on the way.
pub fn cleanups_run_once(
  script: Statement<Int>,
  names: List<Text>,
  script_name: Text?,
  inputs: [Int],
  moves: [Move],
) -> ProofOnly<Bool> {
  claim if succeeds { result }

  marked = marks.marked(script)
  machine = pausable.compile(marked, names, name: script_name)

  // The rule depends on these refusals. An exit from a cleanup would skip the rest of it, and a run
  // could be sent between two blocks that had the same label, or none.
  prove not faults.has_fault(marked, names, script_name, :exit_from_cleanup)
  prove every label: Text { faults.times_written(marked, label) <= 1 } by {
    prove not faults.has_fault(marked, names, script_name, :duplicate_label(label))
  }

  prove every label: Text { not faults.is_in_unlabeled_block(marked, label, false) } by {
    prove not faults.has_fault(marked, names, script_name, :in_unlabeled_block(label))
  }

  var run: Stepper<Mark<Int>, Int> = machine.start(inputs)
  spec var open: [Place] = []
  spec var was_disturbed = false
  for move in moves {
    invariant run.is_run_of(machine) and cleanups.may_be_open(marked, machine, run.at, open)

    spec before = run
    match move {
      // The watcher isn't told of this.
      :send_to(label) => {
        run.send_to(label)
        proof if before.at is :state(from) and run.at is :state(to) {
          cleanups.watches_a_sending(marked, machine, from, to, open)
          cleanups.sees_a_running_cleanup(marked, machine, to, open)
        }

        spec was_disturbed =
          was_disturbed or (cleanups.is_any_running(open) and not identical(run, before))
      }
      :reply(call) => {
        proof if before.at is :state(number) {
          cleanups.watches_a_reply(marked, machine, number, open, reply_of(call))
        }

        request = run.request()
        spec open = if mark_of(request) is some(mark) {
          cleanups.open_after(open, mark, reply_of(call))
        } else {
          open
        }

        make(edit run, call)
      }
    }
  }

  proof cleanups.allows_the_request(marked, machine, run.at, open)
  request = run.request()
  proof_only(
    not was_disturbed
      and if mark_of(request) is some(mark) {
        cleanups.may_request(open, mark)
      } else {
        open.size == 0
      }
  )
}

spec fn mark_of(request: Request<Mark<Int>, Int>) -> Mark<Int>? {
  match request {
    :act(mark, _) | :test(mark, _) | :pause(mark) => mark
    :finished | :canceled => none
  }
}

// Two machines hash the same text exactly when only their actions differ. So each refuses the
// other's saves after any other change, unless the two texts happen to have the same hash.
pub proof fn shapes_tell_apart(first: [State<Int>], second: [State<Int>]) {
  claim (outlines(first) == outlines(second)) == differ_only_in_actions(first, second)
  claim if differ_only_in_actions(first, second) { hash_of(first) == hash_of(second) }

  pausable.outlines_tell_apart(first, second)
}

// Two runs at the same state, which may differ only in variables that can't be read again.
spec fn are_alike(machine: Machine<Int>, first: Run, second: Run) -> Bool {
  first.is_run_of(machine)
    and second.is_run_of(machine)
    and first.at == second.at
    and every name: Text {
      if may_read(machine.states, first.at, name) { first.value(name) == second.value(name) }
    }
}

proof fn stay_alike(
  machine: Machine<Int>,
  first: Run,
  second: Run,
  new_first: Run,
  new_second: Run,
  call: Call,
) {
  require are_alike(machine, first, second)
  require new_first.follows(first, reply_of(call), values_of(call))
  require new_second.follows(second, reply_of(call), values_of(call))
  require accepts(first, call)

  claim are_alike(machine, new_first, new_second)

  if first.at is :state(number) {
    writes = machine.states[number].step.writes
    prove every name: Text {
      if may_read(machine.states, new_first.at, name) {
        new_first.value(name) == new_second.value(name)
      }
    } by {
      liveness.may_read_later(machine.states, number, reply_of(call), name)
      forgets_the_old_value(name, writes, values_of(call), first.value(name), second.value(name))
    }
  }
}

proof fn forgets_the_old_value(
  name: Text,
  names: [Text],
  values: [Int],
  first: Int?,
  second: Int?,
) {
  claim if values.size >= names.size and names.has(name) {
    assigned(name, names, values, first) == assigned(name, names, values, second)
  }
}

// A run that's saved and restored at each pause makes the same requests, with the same values, as
// one that never is, wherever they're sent. Each refuses just the calls that the other does. No
// save or restore is refused, and fallbacks make no difference.
pub fn saving_changes_nothing(
  machine: Machine<Int>,
  inputs: [Int],
  moves: [Move],
  fallbacks: Map<Text, Int>,
) -> Bool {
  claim succeeds and result

  var kept: Run = machine.start(inputs) catch _ { return true }
  var restored = copy kept
  proof reach.is_a_way_there(machine.states, machine.entry, Future { replies: [] })
  for move in moves {
    invariant are_alike(machine, kept, restored) and is_reachable(machine, kept)

    if restored.request() is :pause(_) { restored = machine.restore(restored.save(), fallbacks) }
    spec kept_before = kept
    spec restored_before = restored
    make_move(machine, edit kept, move) catch _ {
      make_move(machine, edit restored, move) catch _ { continue }
      return false
    }

    make_move(machine, edit restored, move)
    proof if move is :reply(call) {
      stay_alike(machine, kept_before, restored_before, kept, restored, call)
    }
  }

  if kept.at is :state(number) {
    prove every name in machine.states[number].step.reads {
      may_read(machine.states, kept.at, name)
    }
  }

  kept.request() == restored.request()
}

// A run that's at a pause is saved, and restored by an edited script. That's refused exactly when
// `check_edit` counts its state as spoiled, and then the report says so. If it's accepted at a
// labeled pause, then a run of the edited script can be waiting there, in the same blocks and
// cleanups.
pub fn the_check_foretells(
  earlier: Machine<Int>,
  edited: Machine<Int>,
  run: Stepper<Int, Int>,
  number: Size,
  fallbacks: Map<Text, Int>,
) -> ProofOnly<Bool> {
  proved require run.is_run_of(earlier) and run.at == :state(number)
  proved require can_reach(earlier.states, earlier.entry, run.at)
  claim if succeeds { result }

  saved = run.save()
  names = fallbacks.keys()
  report = pausable.check_edit(earlier, edited, names)
  from = earlier.states[number]
  spec is_spoiled = edited.spoils(earlier, number, names)
  proof pausable.fits_by_names(edited, earlier, number, saved, fallbacks, names)
  restored = edited.restore(saved, fallbacks) catch _ {
    return proof_only(
      is_spoiled
        and if from.step.label is some(label) {
          report.lists(label)
        } else {
          report.refuses_unlabeled
        }
    )
  }

  label = from.step.label else return proof_only(not is_spoiled)
  proof_only(
    not is_spoiled
      and restored.at is :state(to)
      and reach.waits_at(edited.states, edited.entry, to, label)
      and edited.blocks_around(label) == earlier.blocks_around(label)
      and edited.states[to].ways_out == from.ways_out
  )
}
