// Marks a script, so that its requests alone show which blocks are entered and which cleanups run.
// This is only for the tests and the proofs, and the package's users can't import it.

import ./meaning { weight }
import ../pausable { Statement }

// What a step is directly inside: no `protect`, or the block or the cleanup of the one with this
// number.
pub type Place = outside | block(Int) | cleanup(Int)

// The script's own actions become `work`. Each `protect` gets three more: `enter` just before it,
// and `begin` and `end` around its cleanup. So a block is seen even if it has no steps.
pub type Mark<Action: Owned + Copy> =
  | work(action: Action, inside: Place)
  | enter(number: Int, inside: Place)
  | begin(number: Int)
  | end(number: Int)

pub fn marked<Action: Owned + Copy>(script: Statement<Action>) -> Statement<Mark<Action>> {
  claim is_marked(result, :outside)

  var count = 0
  mark(script, :outside, edit count)
}

fn mark<Action: Owned + Copy>(
  statement: Statement<Action>,
  inside: Place,
  edit count: Int,
) -> Statement<Mark<Action>> {
  claim is_marked(result, inside)

  match statement {
    :act(action, reads, writes) => :act(:work(action, inside), reads, writes)
    :pause(action, writes, label) => :pause(:work(action, inside), writes, label)
    :sequence(body) => {
      var parts = List<Statement<Mark<Action>>>()
      for inner in body { parts.push(mark(inner, inside, edit count)) }
      :sequence(parts)
    }
    :branch(test, reads, if_true, if_false) => {
      :branch(
        :work(test, inside),
        reads,
        mark(if_true, inside, edit count),
        mark(if_false, inside, edit count),
      )
    }
    :repeat(name, body) => :repeat(name, mark(body, inside, edit count))
    :leave(name) => :leave(name)
    :again(name) => :again(name)
    :finish => :finish
    :protect(body, cleanup, label) => {
      count += 1
      number = count
      block = mark(body, :block(number), edit count)
      steps = mark(cleanup, :cleanup(number), edit count)
      :sequence([
        :act(:enter(number, inside), [], []),
        :protect(
          block,
          :sequence([:act(:begin(number), [], []), steps, :act(:end(number), [], [])]),
          label,
        ),
      ])
    }
  }
}

// Whether each step's mark says where the step is. This holds however the blocks are numbered.
pub spec fn is_marked<Action: Owned + Copy>(
  statement: Statement<Mark<Action>>,
  inside: Place,
) -> Bool {
  decreases weight(statement)

  match statement {
    :act(action, _, _) | :pause(action, _, _) => is_work(action, inside)
    :sequence([
      :act(:enter(number, place), _, _),
      :protect(block, :sequence([:act(:begin(begun), _, _), steps, :act(:end(ended), _, _)]), _),
    ]) => {
      place == inside
        and begun == number
        and ended == number
        and is_marked(block, :block(number))
        and is_marked(steps, :cleanup(number))
    }
    :sequence(body) => every inner in body { is_marked(inner, inside) }
    :branch(test, _, if_true, if_false) =>
      is_work(test, inside) and is_marked(if_true, inside) and is_marked(if_false, inside)
    :repeat(_, body) => is_marked(body, inside)
    :leave(_) | :again(_) | :finish => true
    :protect(_, _, _) => false
  }
}

pub spec fn is_work<Action: Owned + Copy>(mark: Mark<Action>, inside: Place) -> Bool {
  mark is :work(_, place) and place == inside
}
