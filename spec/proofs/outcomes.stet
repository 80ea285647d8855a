// Proves what follows for a script's runs when it has no bad loop or cleanup.

part of faults

pub spec fn cleanups_end<Action: Owned + Copy>(statement: Statement<Action>) -> Bool {
  not has_bad_part(statement, :exit_from_cleanup)
}

// `may_exit` misses no exit that a run takes.
pub proof fn exits_as_it_may<Action: Owned + Copy>(statement: Statement<Action>, input: Input) {
  require cleanups_end(statement)
  decreases (input.remaining(), weight(statement), 0)

  claim if play(statement, input) is :left(exit, _) { exit == :cancel or may_exit(statement, exit) }

  match statement {
    :sequence(body) => all_exit_as_they_may(body, 0, input)
    :branch(action, reads, if_true, if_false) => {
      if ask(Step { kind: :test, action, reads, writes: [] }, input) is :left(_, next) {
        exits_as_it_may(if_true, input.from(next))
        exits_as_it_may(if_false, input.from(next))
      }
    }
    :repeat(_, body) => {
      exits_as_it_may(body, input)
      if play(body, input) is :left(_, next) and next > input.at {
        exits_as_it_may(statement, input.from(next))
      }
    }
    :protect(body, cleanup, _) => {
      exits_as_it_may(body, input)
      if play(body, input) is :left(_, next) { exits_as_it_may(cleanup, input.for_cleanup(next)) }
    }
    else => {}
  }
}

proof fn all_exit_as_they_may<Action: Owned + Copy>(
  body: [Statement<Action>],
  from: Int,
  input: Input,
) {
  require 0 <= from <= body.size, every inner in body { cleanups_end(inner) }
  decreases (input.remaining(), body.sum(statement => weight(statement)), 1 + body.size - from)

  claim if play_all(body, from, body.size, input) is :left(exit, _) {
    exit == :cancel or may_exit_all(body, from, body.size, exit)
  }

  if from < body.size {
    exits_as_it_may(body[from], input)
    if play(body[from], input) is :left(:end, next) {
      all_exit_as_they_may(body, from + 1, input.from(next))
    }
  }
}
