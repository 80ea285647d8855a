// What's wrong with a script that `compile` refuses, for the claims to refer to. These look at the
// tree alone, and none of this is compiled.

import ./fragments { Exit }
import ./meaning { Input, play, weight }
import ./pausable { ScriptError, Statement }

// Whether some answers to its tests lead out of a statement by this exit. A cancel doesn't count.
pub spec fn may_exit<Action: Owned + Copy>(statement: Statement<Action>, exit: Exit) -> Bool {
  decreases (weight(statement), 0)

  match statement {
    :act(_, _, _) | :pause(_, _) => exit == :end
    :sequence(body) => may_exit_all(body, 0, body.size, exit)
    :branch(_, _, if_true, if_false) => may_exit(if_true, exit) or may_exit(if_false, exit)
    :repeat(name, body) => if exit == :end {
      may_exit(body, :leave(name))
    } else {
      exit != :leave(name) and exit != :again(name) and may_exit(body, exit)
    }
    :leave(name) => exit == :leave(name)
    :again(name) => exit == :again(name)
    :finish => exit == :finish
    :protect(body, cleanup) => may_exit(body, exit) and may_exit(cleanup, :end)
  }
}

pub spec fn may_exit_all<Action: Owned + Copy>(
  body: [Statement<Action>],
  from: Int,
  to: Int,
  exit: Exit,
) -> Bool {
  require 0 <= from <= to <= body.size
  decreases (body.sum(statement => weight(statement)), 1 + to - from)

  if from == to { return exit == :end }
  (exit != :end and may_exit(body[from], exit))
    or (may_exit(body[from], :end) and may_exit_all(body, from + 1, to, exit))
}

pub spec fn no_replies() -> Input { Input { replies: [], at: 0, in_cleanup: false } }

// Whether a loop with this body would start its second round before it has had any reply.
pub spec fn is_empty_loop<Action: Owned + Copy>(name: Text, body: Statement<Action>) -> Bool {
  play(body, no_replies()) is :left(exit, _) and (exit == :end or exit == :again(name))
}

pub spec fn may_escape<Action: Owned + Copy>(cleanup: Statement<Action>) -> Bool {
  any exit: Exit { exit != :end and exit != :cancel and may_exit(cleanup, exit) }
}

// Whether a statement has a loop or a cleanup with this fault, even one that can't be reached.
pub spec fn has_bad_part<Action: Owned + Copy>(
  statement: Statement<Action>,
  fault: ScriptError,
) -> Bool {
  decreases weight(statement)

  match statement {
    :act(_, _, _) | :pause(_, _) | :leave(_) | :again(_) | :finish => false
    :sequence(body) => any inner in body { has_bad_part(inner, fault) }
    :branch(_, _, if_true, if_false) =>
      has_bad_part(if_true, fault) or has_bad_part(if_false, fault)
    :repeat(name, body) =>
      has_bad_part(body, fault) or (fault == :empty_loop(name) and is_empty_loop(name, body))
    :protect(body, cleanup) => has_bad_part(body, fault)
      or has_bad_part(cleanup, fault)
      or (fault == :exit_from_cleanup and may_escape(cleanup))
  }
}

// This doesn't say how many states a script needs, but only that the caller has set a limit.
pub spec fn is_over_limit(fault: ScriptError, max_states: Int) -> Bool {
  fault == :too_many_states(max_states) and max_states < Int.max_value()
}
