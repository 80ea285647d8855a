// Proves that `possible_exits` misses none, so that `most_states` counts every copy of a cleanup.

part of faults

pub proof fn is_a_possible_exit<Action: Owned + Copy>(statement: Statement<Action>, exit: Exit) {
  require may_exit(statement, exit)

  claim possible_exits(statement).has(exit)

  if exit != :end { is_written(statement, exit) }
}

proof fn is_written<Action: Owned + Copy>(statement: Statement<Action>, exit: Exit) {
  require exit != :end
  decreases weight(statement)

  claim if may_exit(statement, exit) { written_exits(statement).has(exit) }

  match statement {
    :sequence(body) => {
      prove every inner in body {
        if may_exit(inner, exit) { written_exits(inner).has(exit) }
      } by {
        is_written(inner, exit)
      }

      prove if may_exit_all(body, 0, body.size, exit) {
        any inner in body { may_exit(inner, exit) }
      }
    }
    :branch(_, _, if_true, if_false) => {
      is_written(if_true, exit)
      is_written(if_false, exit)
    }
    :repeat(_, body) | :protect(body, _, _) => is_written(body, exit)
    else => {}
  }
}
