// What a script means, for the claims to refer to. None of this is compiled.
//
// A script is played against a list of the caller's replies, and the outcome is the step that it's
// waiting at when those run out, or the way that it was left. Two things that have the same outcome
// for every list of replies ask for the same steps in the same order.

import ../fragments { Enclosure, Exit }
import ../pausable { Block, State, Statement, Step, Target, WayOut }

// `yes` and `no` answer a test. For an action or a pause, both mean that it's done.
pub type Reply = yes | no | cancel | give_up

// What a statement is played with. The replies before `at` have been used.
pub spec data Input { replies: List<Reply>, at: Int, in_cleanup: Bool }
  where 0 <= at <= replies.size

pub spec fn Input.remaining(self) -> Int { @replies.size - @at }

pub spec fn Input.from(self, at: Int) -> Input {
  require 0 <= at <= @replies.size

  Input { ..self, at }
}

pub spec fn Input.for_cleanup(self, at: Int) -> Input {
  require 0 <= at <= @replies.size

  Input { ..self, at, in_cleanup: true }
}

// `next` is the position of the first reply that wasn't used. A pause's `enclosure` is the nearest
// block around it. If either is labeled, `ways_out` says why each cleanup around the pause is
// running, innermost first.
pub spec type Outcome<Action: Owned + Copy> =
  | waiting(step: Step<Action>, ways_out: List<WayOut>, enclosure: Enclosure)
  | left(exit: Exit, next: Int)
  | stuck

pub spec fn play<Action: Owned + Copy>(
  statement: Statement<Action>,
  input: Input,
) -> Outcome<Action> {
  decreases (input.remaining(), weight(statement), 0)

  claim if result is :left(_, next) { input.at <= next <= input.replies.size }

  match statement {
    :act(action, reads, writes) => ask(Step { kind: :act, action, reads, writes }, input)
    :pause(action, writes, label) =>
      ask(Step { kind: :pause, action, reads: [], writes, label }, input)
    :branch(action, reads, if_true, if_false) => {
      outcome = ask(Step { kind: :test, action, reads, writes: [] }, input)
      :left(:end, next) = outcome else return outcome
      play(if input.replies[next - 1] is :yes { if_true } else { if_false }, input.from(next))
    }
    :sequence(body) => play_all(body, 0, body.size, input)
    :repeat(name, body) => {
      outcome = play(body, input)
      :left(exit, next) = outcome else return outcome
      if exit == :leave(name) { return :left(:end, next) }
      if exit != :end and exit != :again(name) { return outcome }
      if next == input.at { :stuck } else { play(statement, input.from(next)) }
    }
    :leave(name) => :left(:leave(name), input.at)
    :again(name) => :left(:again(name), input.at)
    :finish => :left(:finish, input.at)
    :protect(body, cleanup, label) => {
      outcome = play(body, input)
      :left(exit, next) = outcome else return within(enclosure_of(label, false), outcome)
      cleaning = within(enclosure_of(label, true), play(cleanup, input.for_cleanup(next)))
      after_cleanup(exit, cleaning, input.from(next))
    }
  }
}

pub spec fn play_all<Action: Owned + Copy>(
  body: [Statement<Action>],
  from: Int,
  to: Int,
  input: Input,
) -> Outcome<Action> {
  require 0 <= from <= to <= body.size
  decreases (input.remaining(), body.sum(statement => weight(statement)), 1 + to - from)

  claim if result is :left(_, next) { input.at <= next <= input.replies.size }

  if from == to { return :left(:end, input.at) }
  outcome = play(body[from], input)
  :left(:end, next) = outcome else return outcome
  play_all(body, from + 1, to, input.from(next))
}

// In a cleanup, a step is still waiting after a cancel.
pub spec fn ask<Action: Owned + Copy>(step: Step<Action>, input: Input) -> Outcome<Action> {
  decreases input.remaining()

  claim if result is :left(_, next) { input.at < next <= input.replies.size }
  claim if result is :left(exit, _) { exit == :end or exit == :cancel }
  claim if result is :waiting(asked, _, enclosure) {
    identical(asked, step) and enclosure is :no_block
  }

  if input.remaining() == 0 { return :waiting(step, [], :no_block) }
  match input.replies[input.at] {
    :yes | :no => :left(:end, input.at + 1)
    :cancel if input.in_cleanup => ask(step, input.from(input.at + 1))
    :cancel | :give_up => :left(:cancel, input.at + 1)
  }
}

pub spec fn enclosure_of(block_label: Text?, in_cleanup: Bool) -> Enclosure {
  if block_label is some(label) {
    :labeled(Frozen.of(Block { label, in_cleanup }))
  } else {
    :unlabeled
  }
}

// A block is the nearest one to each of its pauses that isn't inside another.
pub spec fn within<Action: Owned + Copy>(
  enclosure: Enclosure,
  outcome: Outcome<Action>,
) -> Outcome<Action> {
  if outcome is :waiting(step, ways_out, :no_block) and step.kind is :pause {
    :waiting(step, ways_out, enclosure)
  } else {
    outcome
  }
}

// When a cleanup that began at `input` reaches its end, its block's exit goes ahead. But if a
// cancel arrived meanwhile, and this is the outermost cleanup, that takes the exit's place.
pub spec fn after_cleanup<Action: Owned + Copy>(
  exit: Exit,
  cleanup: Outcome<Action>,
  input: Input,
) -> Outcome<Action> {
  match cleanup {
    :left(:end, next) => :left(way_out(exit, input, next), next)
    :waiting(step, inner, enclosure) if step.label is not none or enclosure is :labeled(_) =>
      :waiting(step, inner + [way_out(exit, input, input.replies.size)], enclosure)
    else => cleanup
  }
}

// The way out of a cleanup that began at `input`, once it has had the replies before `next`.
pub spec fn way_out(exit: Exit, input: Input, next: Int) -> WayOut {
  was_canceled = any at, reply in input.replies { input.at <= at < next and reply is :cancel }
  if was_canceled and not input.in_cleanup { :cancel } else { exit }
}

// Whether a statement has a pause with this label, inside just these blocks, innermost first.
pub spec fn has_pause_in<Action: Owned + Copy>(
  statement: Statement<Action>,
  label: Text,
  blocks: [Block],
) -> Bool {
  decreases weight(statement)

  match statement {
    :act(_, _, _) | :leave(_) | :again(_) | :finish => false
    :pause(_, _, own) => own == label and blocks.size == 0
    :sequence(body) => any inner in body { has_pause_in(inner, label, blocks) }
    :branch(_, _, if_true, if_false) =>
      has_pause_in(if_true, label, blocks) or has_pause_in(if_false, label, blocks)
    :repeat(_, body) => has_pause_in(body, label, blocks)
    :protect(body, cleanup, own) => {
      outermost = blocks.last() else return false
      own == outermost.label
        and if outermost.in_cleanup {
          has_pause_in(cleanup, label, blocks[..blocks.size - 1])
        } else {
          has_pause_in(body, label, blocks[..blocks.size - 1])
        }
    }
  }
}

// Counts a tree's statements, to show that a recursion over it ends.
pub spec fn weight<Action: Owned + Copy>(statement: Statement<Action>) -> Int {
  claim result >= 1

  match statement {
    :act(_, _, _) | :pause(_, _, _) | :leave(_) | :again(_) | :finish => 1
    :sequence(body) => 1 + body.sum(inner => weight(inner))
    :repeat(_, body) => 1 + weight(body)
    :branch(_, _, first, second) | :protect(first, second, _) => 1 + weight(first) + weight(second)
  }
}

// What a list of states means.

pub spec fn after<Action: Owned + Copy>(state: State<Action>, reply: Reply) -> Target {
  match reply {
    :yes => state.next
    :no => state.if_false
    :cancel => state.on_cancel
    :give_up => state.on_give_up
  }
}

// Where some replies lead. Those that come after the end change nothing.
pub spec fn reached<Action: Owned + Copy>(
  states: [State<Action>],
  from: Target,
  replies: [Reply],
) -> Target {
  decreases replies.size

  :state(number) = from else return from
  if number >= states.size or replies.size == 0 { return from }
  reached(states, after(states[number], replies[0]), replies[1..])
}

// Whether a target is where the script is after these replies: at the same step, or at the same
// end.
pub spec fn agrees<Action: Owned + Copy>(
  states: [State<Action>],
  target: Target,
  script: Statement<Action>,
  replies: [Reply],
) -> Bool {
  shows(states, target, play(script, Input { replies, at: 0, in_cleanup: false }))
}

pub spec fn shows<Action: Owned + Copy>(
  states: [State<Action>],
  target: Target,
  outcome: Outcome<Action>,
) -> Bool {
  match outcome {
    :waiting(step, ways_out, enclosure) => target is :state(number)
      and number < states.size
      and identical(states[number].step.value, step)
      and states[number].ways_out == ways_out
      and states[number].enclosure == enclosure
    :left(:end, _) | :left(:finish, _) => target is :finished
    :left(:cancel, _) => target is :canceled
    :left(:leave(_), _) | :left(:again(_), _) | :stuck => false
  }
}

pub spec fn is_target<Action: Owned + Copy>(states: [State<Action>], target: Target) -> Bool {
  if target is :state(number) { number < states.size } else { true }
}

// No state leads to a number that isn't a state's.
pub spec fn is_closed<Action: Owned + Copy>(states: [State<Action>]) -> Bool {
  every state in states {
    is_target(states, state.next)
      and is_target(states, state.if_false)
      and is_target(states, state.on_cancel)
      and is_target(states, state.on_give_up)
  }
}

pub spec data Future { replies: List<Reply> }

// Whether some replies lead from one place to the other.
pub spec fn can_reach<Action: Owned + Copy>(
  states: [State<Action>],
  from: Target,
  to: Target,
) -> Bool {
  opaque

  any future: Future { reached(states, from, future.replies) == to }
}

// Whether some replies lead from here to a step that reads the variable, before it's written.
pub spec fn may_read<Action: Owned + Copy>(
  states: [State<Action>],
  from: Target,
  name: Text,
) -> Bool {
  opaque

  any future: Future { leads_to_read(states, from, name, future.replies) }
}

pub spec fn leads_to_read<Action: Owned + Copy>(
  states: [State<Action>],
  from: Target,
  name: Text,
  replies: [Reply],
) -> Bool {
  decreases replies.size

  :state(number) = from else return false
  state = states.get(number) else return false
  if state.step.reads.has(name) { return true }
  if replies.size == 0 or overwrites(state, replies[0], name) { return false }
  leads_to_read(states, after(state, replies[0]), name, replies[1..])
}

// A step that's canceled or given up writes nothing.
pub spec fn overwrites<Action: Owned + Copy>(
  state: State<Action>,
  reply: Reply,
  name: Text,
) -> Bool {
  reply is :yes | :no and state.step.writes.has(name)
}

// Each pause saves the variables that a later step may read, and no others.
pub spec fn saves_are_exact<Action: Owned + Copy>(states: [State<Action>]) -> Bool {
  every number, state in states {
    every name: Text {
      state.saves.has(name)
        == (state.step.kind is :pause and may_read(states, :state(number), name))
    }
  }
}
