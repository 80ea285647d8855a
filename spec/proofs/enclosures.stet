// Proves that a script waits at a labeled pause in the block where that's written.

part of faults

// The nearest block around the first pause that has this label.
pub spec fn written_enclosure<Action: Owned + Copy>(
  statement: Statement<Action>,
  label: Text,
) -> Enclosure {
  decreases weight(statement)

  match statement {
    :act(_, _, _) | :pause(_, _, _) | :leave(_) | :again(_) | :finish => :no_block
    :sequence(body) => {
      index = body.find_where(inner => times_written(inner, label) > 0) else return :no_block
      written_enclosure(body[index], label)
    }
    :branch(_, _, if_true, if_false) =>
      written_enclosure(if times_written(if_true, label) > 0 { if_true } else { if_false }, label)
    :repeat(_, body) => written_enclosure(body, label)
    :protect(body, cleanup, own) => {
      in_cleanup = times_written(body, label) == 0
      inner = written_enclosure(if in_cleanup { cleanup } else { body }, label)
      if inner is :no_block { enclosure_of(own, in_cleanup) } else { inner }
    }
  }
}

// So a labeled pause's nearest block is only unlabeled in a script that `compile` refuses.
pub spec fn is_as_written<Action: Owned + Copy>(
  statement: Statement<Action>,
  outcome: Outcome<Action>,
) -> Bool {
  if outcome is :waiting(step, _, enclosure) and step.label is some(label) {
    times_written(statement, label) > 0
      and (times_written(statement, label) > 1 or enclosure == written_enclosure(statement, label))
      and is_in_unlabeled_block(statement, label, true)
      and (enclosure is not :unlabeled or is_in_unlabeled_block(statement, label, false))
  } else {
    true
  }
}

pub proof fn is_where_it_is_written<Action: Owned + Copy>(
  statement: Statement<Action>,
  input: Input,
) {
  decreases (input.remaining(), weight(statement), 0)

  claim is_as_written(statement, play(statement, input))

  match statement {
    :sequence(body) => all_are_where_they_are_written(body, 0, input)
    :branch(action, reads, if_true, if_false) => {
      test = Step { kind: :test, action, reads, writes: [] }
      if ask(test, input) is :left(_, next) {
        is_where_it_is_written(if_true, input.from(next))
        is_where_it_is_written(if_false, input.from(next))
      }
    }
    :repeat(_, body) => {
      is_where_it_is_written(body, input)
      if play(body, input) is :left(_, next) and next > input.at {
        is_where_it_is_written(statement, input.from(next))
      }
    }
    :protect(body, cleanup, _) => {
      is_where_it_is_written(body, input)
      if play(body, input) is :left(_, next) {
        is_where_it_is_written(cleanup, input.for_cleanup(next))
      }
    }
    else => {}
  }
}

proof fn all_are_where_they_are_written<Action: Owned + Copy>(
  body: [Statement<Action>],
  from: Int,
  input: Input,
) {
  require 0 <= from <= body.size
  decreases (input.remaining(), body.sum(statement => weight(statement)), 1 + body.size - from)

  spec outcome = play_all(body, from, body.size, input)
  claim if outcome is :waiting(_, _, _) {
    any inner in body { is_as_written(inner, outcome) }
  }

  if from < body.size {
    is_where_it_is_written(body[from], input)
    if play(body[from], input) is :left(:end, next) {
      all_are_where_they_are_written(body, from + 1, input.from(next))
    }
  }
}
