// What each builder's statement has to do, in terms of the blocks that the user gave it, and not of
// the tree that it makes. None of this is compiled.

import ../fragments { Exit }
import ./meaning { Input, Outcome, after_cleanup, ask, enclosure_of, play, play_all, within }
import ../pausable { Statement, Step }

pub spec fn plays_as_step<Action: Owned + Copy>(
  statement: Statement<Action>,
  step: Step<Action>,
) -> Bool {
  every input: Input { identical(play(statement, input), ask(step, input)) }
}

pub spec fn plays_as_exit<Action: Owned + Copy>(statement: Statement<Action>, exit: Exit) -> Bool {
  every input: Input { identical(play(statement, input), :left(exit, input.at)) }
}

pub spec fn play_block<Action: Owned + Copy>(
  block: [Statement<Action>],
  input: Input,
) -> Outcome<Action> {
  claim if result is :left(_, next) { input.at <= next <= input.replies.size }

  play_all(block, 0, block.size, input)
}

pub spec fn play_if<Action: Owned + Copy>(
  test: Step<Action>,
  if_true: [Statement<Action>],
  if_false: [Statement<Action>],
  input: Input,
) -> Outcome<Action> {
  outcome = ask(test, input)
  :left(:end, next) = outcome else return outcome
  play_block(if input.replies[next - 1] is :yes { if_true } else { if_false }, input.from(next))
}

// What follows a round that began at `input`. `whole` is the loop, which starts again.
pub spec fn after_round<Action: Owned + Copy>(
  name: Text,
  whole: Statement<Action>,
  round: Outcome<Action>,
  input: Input,
) -> Outcome<Action> {
  :left(exit, next) = round else return round
  if exit == :leave(name) { return :left(:end, next) }
  if exit != :end and exit != :again(name) { return round }
  if input.at < next <= input.replies.size { play(whole, input.from(next)) } else { :stuck }
}

// The test is asked before each round, even after `again`, and a no ends the loop.
pub spec fn play_while<Action: Owned + Copy>(
  name: Text,
  test: Step<Action>,
  body: [Statement<Action>],
  whole: Statement<Action>,
  input: Input,
) -> Outcome<Action> {
  outcome = ask(test, input)
  :left(:end, next) = outcome else return outcome
  if input.replies[next - 1] is not :yes { return outcome }
  after_round(name, whole, play_block(body, input.from(next)), input)
}

pub spec fn play_finally<Action: Owned + Copy>(
  body: [Statement<Action>],
  cleanup: [Statement<Action>],
  label: Text?,
  input: Input,
) -> Outcome<Action> {
  outcome = play_block(body, input)
  :left(exit, next) = outcome else return within(enclosure_of(label, false), outcome)
  cleaning = within(enclosure_of(label, true), play_block(cleanup, input.for_cleanup(next)))
  after_cleanup(exit, cleaning, input.from(next))
}

pub proof fn loops_while<Action: Owned + Copy>(
  name: Text,
  test: Step<Action>,
  body: [Statement<Action>],
  whole: Statement<Action>,
  input: Input,
) {
  require whole is :repeat(label, :sequence([
    :branch(action, reads, :sequence(if_true), :sequence([:leave(exit)])),
  ]))
    and label == name
    and exit == name
    and identical(test, Step { kind: :test, action, reads, writes: [] })
    and identical(if_true, body)

  claim identical(play(whole, input), play_while(name, test, body, whole, input))

  if whole is :repeat(_, :sequence(round)) and round[0] is :branch(_, _, _, :sequence(if_false)) {
    plays_alone(round, input)
    if ask(test, input) is :left(_, next) { plays_alone(if_false, input.from(next)) }
  }
}

proof fn plays_alone<Action: Owned + Copy>(block: [Statement<Action>], input: Input) {
  require block.size == 1

  claim identical(play(:sequence(block), input), play(block[0], input))
}
