// What's wrong with a script that `compile` refuses, for the claims to refer to. These look at the
// tree alone, and none of this is compiled.

part proofs/scopes, proofs/outcomes, proofs/sizes, proofs/enclosures

import ../fragments { Enclosure, Exit }
import ./meaning { Future, Input, Outcome, Reply, ask, enclosure_of, play, play_all, weight }
import ../pausable { ScriptError, Statement, Step }

pub spec fn has_fault<Action: Owned + Copy>(
  script: Statement<Action>,
  inputs: [Text],
  script_name: Text?,
  fault: ScriptError,
) -> Bool {
  match fault {
    :no_such_loop(name) => may_exit(script, :leave(name)) or may_exit(script, :again(name))
    :empty_loop(_) | :exit_from_cleanup => has_bad_part(script, fault)
    :unset_variable(name) => needs_input(script, name) and not inputs.has(name)
    :label_without_name(_) | :duplicate_label(_) | :in_unlabeled_block(_) =>
      has_label_fault(script, script_name is not none, fault)
    :too_many_states(_) | :too_deep(_) => false
  }
}

pub spec fn has_label_fault<Action: Owned + Copy>(
  script: Statement<Action>,
  is_named: Bool,
  fault: ScriptError,
) -> Bool {
  match fault {
    :label_without_name(label) => not is_named and times_written(script, label) > 0
    :duplicate_label(label) => times_written(script, label) > 1
    :in_unlabeled_block(label) => is_in_unlabeled_block(script, label, false)
    else => false
  }
}

// How many pauses and blocks have this label, counting those that can't be reached.
pub spec fn times_written<Action: Owned + Copy>(statement: Statement<Action>, label: Text) -> Int {
  claim result >= 0

  match statement {
    :act(_, _, _) | :leave(_) | :again(_) | :finish => 0
    :pause(_, _, own) => if own == label { 1 } else { 0 }
    :sequence(body) => body.sum(inner => times_written(inner, label))
    :branch(_, _, if_true, if_false) =>
      times_written(if_true, label) + times_written(if_false, label)
    :repeat(_, body) => times_written(body, label)
    :protect(body, cleanup, own) => (if own == label { 1 } else { 0 })
      + times_written(body, label)
      + times_written(cleanup, label)
  }
}

// Whether a pause with this label is inside an unlabeled block or its cleanup. `is_inside` says
// that the whole statement is.
pub spec fn is_in_unlabeled_block<Action: Owned + Copy>(
  statement: Statement<Action>,
  label: Text,
  is_inside: Bool,
) -> Bool {
  decreases weight(statement)

  match statement {
    :act(_, _, _) | :leave(_) | :again(_) | :finish => false
    :pause(_, _, own) => is_inside and own == label
    :sequence(body) => any inner in body { is_in_unlabeled_block(inner, label, is_inside) }
    :branch(_, _, if_true, if_false) => is_in_unlabeled_block(if_true, label, is_inside)
      or is_in_unlabeled_block(if_false, label, is_inside)
    :repeat(_, body) => is_in_unlabeled_block(body, label, is_inside)
    :protect(body, cleanup, own) => is_in_unlabeled_block(body, label, is_inside or own is none)
      or is_in_unlabeled_block(cleanup, label, is_inside or own is none)
  }
}

// Whether some answers to its tests lead out of a statement by this exit. A cancel doesn't count.
pub spec fn may_exit<Action: Owned + Copy>(statement: Statement<Action>, exit: Exit) -> Bool {
  decreases (weight(statement), 0)

  match statement {
    :act(_, _, _) | :pause(_, _, _) => exit == :end
    :sequence(body) => may_exit_all(body, 0, body.size, exit)
    :branch(_, _, if_true, if_false) => may_exit(if_true, exit) or may_exit(if_false, exit)
    :repeat(name, body) => if exit == :end {
      may_exit(body, :leave(name))
    } else {
      exit != :leave(name) and exit != :again(name) and may_exit(body, exit)
    }
    :leave(name) => exit == :leave(name)
    :again(name) => exit == :again(name)
    :finish => exit == :finish
    :protect(body, cleanup, _) => may_exit(body, exit) and may_exit(cleanup, :end)
  }
}

pub spec fn may_exit_all<Action: Owned + Copy>(
  body: [Statement<Action>],
  from: Int,
  to: Int,
  exit: Exit,
) -> Bool {
  require 0 <= from <= to <= body.size
  decreases (body.sum(statement => weight(statement)), 1 + to - from)

  if from == to { return exit == :end }
  (exit != :end and may_exit(body[from], exit))
    or (may_exit(body[from], :end) and may_exit_all(body, from + 1, to, exit))
}

pub spec fn no_replies() -> Input { Input { replies: [], at: 0, in_cleanup: false } }

// Whether a loop with this body would start its second round before it has had any reply.
pub spec fn is_empty_loop<Action: Owned + Copy>(name: Text, body: Statement<Action>) -> Bool {
  play(body, no_replies()) is :left(exit, _) and (exit == :end or exit == :again(name))
}

pub spec fn may_escape<Action: Owned + Copy>(cleanup: Statement<Action>) -> Bool {
  any exit: Exit { exit != :end and exit != :cancel and may_exit(cleanup, exit) }
}

// Whether a statement has a loop or a cleanup with this fault, even one that can't be reached.
pub spec fn has_bad_part<Action: Owned + Copy>(
  statement: Statement<Action>,
  fault: ScriptError,
) -> Bool {
  decreases weight(statement)

  claim if result { fault is :empty_loop(_) | :exit_from_cleanup }

  match statement {
    :act(_, _, _) | :pause(_, _, _) | :leave(_) | :again(_) | :finish => false
    :sequence(body) => any inner in body { has_bad_part(inner, fault) }
    :branch(_, _, if_true, if_false) =>
      has_bad_part(if_true, fault) or has_bad_part(if_false, fault)
    :repeat(name, body) =>
      has_bad_part(body, fault) or (fault == :empty_loop(name) and is_empty_loop(name, body))
    :protect(body, cleanup, _) => has_bad_part(body, fault)
      or has_bad_part(cleanup, fault)
      or (fault == :exit_from_cleanup and may_escape(cleanup))
  }
}

// Whether some replies lead to a step that reads the variable, and none of them writes it.
pub spec fn needs_input<Action: Owned + Copy>(script: Statement<Action>, name: Text) -> Bool {
  opaque

  any future: Future { reads_unwritten(script, name, future.replies) }
}

pub spec fn reads_unwritten<Action: Owned + Copy>(
  script: Statement<Action>,
  name: Text,
  replies: [Reply],
) -> Bool {
  step_after(script, replies) is some(step)
    and step.reads.has(name)
    and every at in 0..replies.size { not is_written_at(script, name, replies, at) }
}

pub spec fn is_written_at<Action: Owned + Copy>(
  script: Statement<Action>,
  name: Text,
  replies: [Reply],
  at: Int,
) -> Bool {
  require 0 <= at < replies.size

  replies[at] is :yes | :no
    and step_after(script, replies[..at]) is some(step)
    and step.writes.has(name)
}

pub spec fn step_after<Action: Owned + Copy>(
  script: Statement<Action>,
  replies: [Reply],
) -> Step<Action>? {
  if play(script, Input { replies, at: 0, in_cleanup: false }) is :waiting(step, _, _) {
    step
  } else {
    none
  }
}

// The most statements that are each inside the one before.
pub spec fn depth_of<Action: Owned + Copy>(statement: Statement<Action>) -> Int {
  decreases (weight(statement), 0)

  claim result >= 1

  match statement {
    :act(_, _, _) | :pause(_, _, _) | :leave(_) | :again(_) | :finish => 1
    :sequence(body) => 1 + deepest(body, 0)
    :repeat(_, body) => 1 + depth_of(body)
    :branch(_, _, first, second) | :protect(first, second, _) => {
      1 + max(depth_of(first), depth_of(second))
    }
  }
}

pub spec fn deepest<Action: Owned + Copy>(body: [Statement<Action>], from: Int) -> Int {
  require 0 <= from <= body.size
  decreases (body.sum(statement => weight(statement)), 1 + body.size - from)

  claim result >= 0

  if from == body.size { 0 } else { max(depth_of(body[from]), deepest(body, from + 1)) }
}

// How many states a statement would need if all of its steps could be reached. A cleanup has a copy
// for each exit from its block, and one for a cancel.
pub spec fn most_states<Action: Owned + Copy>(statement: Statement<Action>) -> Int {
  claim result >= 0

  match statement {
    :act(_, _, _) | :pause(_, _, _) => 1
    :leave(_) | :again(_) | :finish => 0
    :sequence(body) => body.sum(inner => most_states(inner))
    :branch(_, _, if_true, if_false) => 1 + most_states(if_true) + most_states(if_false)
    :repeat(_, body) => most_states(body)
    :protect(body, cleanup, _) =>
      most_states(body) + (possible_exits(body).size + 1) * most_states(cleanup)
  }
}

// The exits that a statement may take, each once.
pub spec fn possible_exits<Action: Owned + Copy>(statement: Statement<Action>) -> [Exit] {
  without_repeats([Exit.end] + written_exits(statement)).filter(exit => may_exit(statement, exit))
}

pub spec fn written_exits<Action: Owned + Copy>(statement: Statement<Action>) -> [Exit] {
  match statement {
    :act(_, _, _) | :pause(_, _, _) => []
    :leave(name) => [:leave(name)]
    :again(name) => [:again(name)]
    :finish => [:finish]
    :sequence(body) => body.flat_map(inner => written_exits(inner))
    :repeat(_, body) | :protect(body, _, _) => written_exits(body)
    :branch(_, _, if_true, if_false) => written_exits(if_true) + written_exits(if_false)
  }
}

pub spec fn without_repeats(exits: [Exit]) -> [Exit] {
  claim every exit in exits { result.has(exit) }

  last = exits.last() else return []
  earlier = without_repeats(exits[..exits.size - 1])
  if earlier.has(last) { earlier } else { earlier + [last] }
}

// The default limit refuses nothing, even a script whose `most_states` is larger still.
pub spec fn is_over_limit(fault: ScriptError, max_states: Int) -> Bool {
  fault == :too_many_states(max_states) and max_states < Int.max_value()
}

// The rule that a user goes by: each exit is written inside its loop, with no cleanup between them.
pub spec fn is_well_scoped<Action: Owned + Copy>(
  statement: Statement<Action>,
  allowed: [Exit],
) -> Bool {
  decreases weight(statement)

  match statement {
    :act(_, _, _) | :pause(_, _, _) => true
    :sequence(body) => every inner in body { is_well_scoped(inner, allowed) }
    :branch(_, _, if_true, if_false) =>
      is_well_scoped(if_true, allowed) and is_well_scoped(if_false, allowed)
    :repeat(name, body) => is_well_scoped(body, allowed + [:leave(name), :again(name)])
    :leave(name) => allowed.has(:leave(name))
    :again(name) => allowed.has(:again(name))
    :finish => allowed.has(:finish)
    :protect(body, cleanup, _) => is_well_scoped(body, allowed) and is_well_scoped(cleanup, [])
  }
}

// A script that keeps that rule is never refused for an exit. This would catch a `may_exit` that
// saw too many.
pub proof fn scoped_exits_are_no_fault(
  script: Statement<Int>,
  inputs: [Text],
  script_name: Text?,
  name: Text,
) {
  require is_well_scoped(script, [:finish])

  claim not has_fault(script, inputs, script_name, :no_such_loop(name))
  claim not has_fault(script, inputs, script_name, :exit_from_cleanup)

  // Either kind of exit could name a loop that isn't there.
  stays_in_scope(script, [:finish], :leave(name))
  stays_in_scope(script, [:finish], :again(name))
  cleanups_stay_in_scope(script, [:finish])
}
