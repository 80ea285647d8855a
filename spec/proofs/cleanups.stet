// Proves that a marked script keeps the watcher's rule, by following the tree as `play` does.

part of cleanups

type Script = Statement<Mark<Int>>

// What's open once the script has had `count` of the replies.
pub spec fn open_at(script: Script, replies: [Reply], count: Int) -> [Place] {
  require 0 <= count <= replies.size
  decreases count

  if count == 0 { return [] }
  before = open_at(script, replies, count - 1)
  step = step_after(script, replies[..count - 1]) else return before
  open_after(before, step.action, replies[count - 1])
}

// Fewer replies

spec fn cut(input: Input, count: Int) -> Input {
  require input.at <= count <= input.replies.size

  Input { ..input, replies: input.replies[..count] }
}

// A statement that has been left doesn't depend on the replies that it didn't use.
proof fn ignores_the_rest(statement: Script, input: Input, count: Int) {
  require input.at <= count <= input.replies.size
  decreases (input.remaining(), weight(statement), 0)

  claim if play(statement, input) is :left(_, next) and next <= count {
    identical(play(statement, cut(input, count)), play(statement, input))
  }

  match statement {
    :act(action, reads, writes) =>
      step_ignores_the_rest(Step { kind: :act, action, reads, writes }, input, count)
    :sequence(body) => all_ignore_the_rest(body, 0, input, count)
    :branch(action, reads, if_true, if_false) => {
      test = Step { kind: :test, action, reads, writes: [] }
      if ask(test, input) is :left(_, next) and next <= count {
        ignores_the_rest(if_true, input.from(next), count)
        ignores_the_rest(if_false, input.from(next), count)
      }
    }
    :repeat(_, body) => {
      ignores_the_rest(body, input, count)
      if play(body, input) is :left(_, next) and input.at < next <= count {
        ignores_the_rest(statement, input.from(next), count)
      }
    }
    :protect(body, cleanup, _) => {
      ignores_the_rest(body, input, count)
      if play(body, input) is :left(_, next) and next <= count {
        ignores_the_rest(cleanup, input.for_cleanup(next), count)
      }
    }
    else => {}
  }
}

proof fn all_ignore_the_rest(body: [Script], from: Int, input: Input, count: Int) {
  require 0 <= from <= body.size, input.at <= count <= input.replies.size
  decreases (input.remaining(), body.sum(statement => weight(statement)), 1 + body.size - from)

  spec outcome = play_all(body, from, body.size, input)
  claim if outcome is :left(_, next) and next <= count {
    identical(play_all(body, from, body.size, cut(input, count)), outcome)
  }

  if from < body.size {
    ignores_the_rest(body[from], input, count)
    if play(body[from], input) is :left(:end, next) and next <= count {
      all_ignore_the_rest(body, from + 1, input.from(next), count)
    }
  }
}

proof fn step_ignores_the_rest(step: Step<Mark<Int>>, input: Input, count: Int) {
  require input.at <= count <= input.replies.size
  decreases input.remaining()

  claim if ask(step, input) is :left(_, next) and next <= count {
    identical(ask(step, cut(input, count)), ask(step, input))
  }

  if input.at < count { step_ignores_the_rest(step, input.from(input.at + 1), count) }
}

// Parts of a script

// Whether the script is waiting at the same step as this outcome, after `count` of the replies.
spec fn waits_with(
  script: Script,
  replies: [Reply],
  count: Int,
  outcome: Outcome<Mark<Int>>,
) -> Bool {
  require 0 <= count <= replies.size

  if outcome is :waiting(step, _, _) {
    identical(step_after(script, replies[..count]), some(step))
  } else {
    true
  }
}

// Whether the script's requests are those of this statement, from `input` until it's left.
spec fn is_playing(script: Script, statement: Script, input: Input) -> Bool {
  every count in input.at..=input.replies.size {
    waits_with(script, input.replies, count, play(statement, cut(input, count)))
  }
}

spec fn is_playing_all(script: Script, body: [Script], from: Int, input: Input) -> Bool {
  require 0 <= from <= body.size

  every count in input.at..=input.replies.size {
    waits_with(script, input.replies, count, play_all(body, from, body.size, cut(input, count)))
  }
}

spec fn is_asking(script: Script, step: Step<Mark<Int>>, input: Input) -> Bool {
  every count in input.at..=input.replies.size {
    waits_with(script, input.replies, count, ask(step, cut(input, count)))
  }
}

proof fn plays_a_block(script: Script, body: [Script], from: Int, input: Input) {
  require 0 <= from < body.size, is_playing_all(script, body, from, input)

  claim is_playing(script, body[from], input)
  claim if play(body[from], input) is :left(:end, next) {
    is_playing_all(script, body, from + 1, input.from(next))
  }

  if play(body[from], input) is :left(:end, next) {
    prove every count in next..=input.replies.size {
      waits_with(
        script,
        input.replies,
        count,
        play_all(body, from + 1, body.size, cut(input.from(next), count)),
      )
    } by {
      ignores_the_rest(body[from], input, count)
    }
  }
}

proof fn plays_a_protect(
  script: Script,
  statement: Script,
  body: Script,
  cleanup: Script,
  input: Input,
) {
  require statement is :protect(block, steps, _)
    and identical(block, body)
    and identical(steps, cleanup)
  require is_playing(script, statement, input)

  claim is_playing(script, body, input)
  claim if play(body, input) is :left(_, next) {
    is_playing(script, cleanup, input.for_cleanup(next))
  }

  if play(body, input) is :left(_, next) {
    prove every count in next..=input.replies.size {
      waits_with(script, input.replies, count, play(cleanup, cut(input.for_cleanup(next), count)))
    } by {
      ignores_the_rest(body, input, count)
    }
  }
}

// The watcher

// A step changes what's open just once, however many cancels it waits through.
proof fn watches_a_step(script: Script, step: Step<Mark<Int>>, input: Input) {
  require is_asking(script, step, input)
  decreases input.remaining()

  spec open = open_at(script, input.replies, input.at)
  claim match ask(step, input) {
    :waiting(asked, _, _) =>
      identical(asked, step) and open_at(script, input.replies, input.replies.size) == open
    :left(:end, next) => open_at(script, input.replies, next) == open_after(open, step.action, :yes)
    :left(:cancel, next) => open_at(script, input.replies, next)
        == open_after(open, step.action, :give_up)
      or (not input.in_cleanup and open_at(script, input.replies, next) == open)
    else => false
  }

  if input.remaining() > 0 {
    if input.replies[input.at] is :cancel and input.in_cleanup {
      watches_a_step(script, step, input.from(input.at + 1))
    }
  }
}

// Whether a statement that began with `open` is at a step that's allowed, or has closed all that it
// opened. If it's canceled in a cleanup, a step was given up.
spec fn keeps_the_rule(
  script: Script,
  replies: [Reply],
  open: [Place],
  outcome: Outcome<Mark<Int>>,
) -> Bool {
  match outcome {
    :waiting(step, _, _) => may_request(open_at(script, replies, replies.size), step.action)
    :left(exit, next) => 0 <= next <= replies.size
      and open_at(script, replies, next) == if exit == :cancel { owed(open) } else { open }
    :stuck => true
  }
}

spec fn starts_inside(script: Script, input: Input, open: [Place], inside: Place) -> Bool {
  open == open_at(script, input.replies, input.at)
    and innermost(open) == inside
    and (input.in_cleanup or owed(open) == open)
}

proof fn watches(script: Script, statement: Script, input: Input, open: [Place], inside: Place) {
  require is_marked(statement, inside), cleanups_end(statement)
  require is_playing(script, statement, input), starts_inside(script, input, open, inside)
  decreases (input.remaining(), weight(statement), 0)

  claim keeps_the_rule(script, input.replies, open, play(statement, input))

  spec now = open_at(script, input.replies, input.replies.size)
  claim is_placed(statement, open, play(statement, input), now)

  match statement {
    :act(action, reads, writes) =>
      watches_a_step(script, Step { kind: :act, action, reads, writes }, input)
    :pause(action, writes, label) =>
      watches_a_step(script, Step { kind: :pause, action, reads: [], writes, label }, input)
    :sequence(body) => if every inner in body { is_marked(inner, inside) } {
      watches_all(script, body, 0, input, open, inside)
    } else {
      watches_an_entry(script, body, input, open, inside)
    }
    :branch(action, reads, if_true, if_false) => {
      test = Step { kind: :test, action, reads, writes: [] }
      watches_a_step(script, test, input)
      if ask(test, input) is :left(:end, next) {
        side = if input.replies[next - 1] is :yes { if_true } else { if_false }
        watches(script, side, input.from(next), open, inside)
      }
    }
    :repeat(name, body) => {
      watches(script, body, input, open, inside)
      if play(body, input) is :left(exit, next)
          and (exit == :end or exit == :again(name))
          and next > input.at {
        watches(script, statement, input.from(next), open, inside)
      }
    }
    else => {}
  }
}

proof fn watches_all(
  script: Script,
  body: [Script],
  from: Int,
  input: Input,
  open: [Place],
  inside: Place,
) {
  require 0 <= from <= body.size,
    every inner in body { is_marked(inner, inside) and cleanups_end(inner) }
  require is_playing_all(script, body, from, input), starts_inside(script, input, open, inside)
  decreases (input.remaining(), body.sum(statement => weight(statement)), 1 + body.size - from)

  claim keeps_the_rule(script, input.replies, open, play_all(body, from, body.size, input))

  spec now = open_at(script, input.replies, input.replies.size)
  claim is_placed_in_all(body, from, open, play_all(body, from, body.size, input), now)

  if from < body.size {
    prove every label: Text {
      body[from..].sum(inner => times_written(inner, label))
        == times_written(body[from], label)
          + body[from + 1..].sum(inner => times_written(inner, label))
    }

    watches(script, body[from], input, open, inside)
    if play(body[from], input) is :left(:end, next) {
      watches_all(script, body, from + 1, input.from(next), open, inside)
    }
  }
}

// The step that enters a block, and then the block.
proof fn watches_an_entry(
  script: Script,
  body: [Script],
  input: Input,
  open: [Place],
  inside: Place,
) {
  require body.size == 2,
    body[0] is :act(:enter(number, place), _, _)
      and place == inside
      and is_marked_protect(body[1], number)
  require cleanups_end(body[1]),
    is_playing_all(script, body, 0, input),
    starts_inside(script, input, open, inside)
  decreases (input.remaining(), 0, 0)

  claim keeps_the_rule(script, input.replies, open, play_all(body, 0, 2, input))

  spec now = open_at(script, input.replies, input.replies.size)
  claim is_placed_in_all(body, 0, open, play_all(body, 0, 2, input), now)

  :act(:enter(number, _), _, _) = body[0] else return
  watches_an_act(script, body[0], :enter(number, inside), input)
  :left(:end, next) = play(body[0], input) else return
  watches_a_protect(script, body[1], input.from(next), open, number)
  prove identical(play_all(body, 1, 2, input.from(next)), play(body[1], input.from(next)))
}

spec fn is_marked_protect(statement: Script, number: Int) -> Bool {
  statement is :protect(block, :sequence(cleanup), _)
    and is_marked(block, :block(number))
    and is_marked_cleanup(cleanup, number)
}

spec fn is_marked_cleanup(body: [Script], number: Int) -> Bool {
  body.size == 3
    and is_act(body[0], :begin(number))
    and is_marked(body[1], :cleanup(number))
    and is_act(body[2], :end(number))
}

spec fn is_act(statement: Script, mark: Mark<Int>) -> Bool {
  statement is :act(action, _, _) and action == mark
}

proof fn watches_an_act(script: Script, statement: Script, mark: Mark<Int>, input: Input) {
  require is_act(statement, mark), is_playing(script, statement, input)

  spec open = open_at(script, input.replies, input.at)
  claim match play(statement, input) {
    :waiting(step, _, _) =>
      step.action == mark and open_at(script, input.replies, input.replies.size) == open
    :left(:end, next) =>
      next > input.at and open_at(script, input.replies, next) == open_after(open, mark, :yes)
    :left(:cancel, next) => open_at(script, input.replies, next) == open_after(open, mark, :give_up)
      or (not input.in_cleanup and open_at(script, input.replies, next) == open)
    else => false
  }

  if statement is :act(action, reads, writes) {
    watches_a_step(script, Step { kind: :act, action, reads, writes }, input)
  }
}

// However the block is left, its cleanup is the innermost that's owed, and is next.
proof fn watches_a_protect(
  script: Script,
  statement: Script,
  input: Input,
  open: [Place],
  number: Int,
) {
  require is_marked_protect(statement, number),
    cleanups_end(statement),
    is_playing(script, statement, input)
  require open_at(script, input.replies, input.at) == open + [Place.block(number)]
  require input.in_cleanup or owed(open) == open
  decreases (input.remaining(), weight(statement), 0)

  claim keeps_the_rule(script, input.replies, open, play(statement, input))

  spec now = open_at(script, input.replies, input.replies.size)
  claim is_placed(statement, open, play(statement, input), now)

  :protect(block, cleanup, _) = statement else return
  :sequence(steps) = cleanup else return
  plays_a_protect(script, statement, block, cleanup, input)
  owes(open, number)
  watches(script, block, input, open + [Place.block(number)], :block(number))
  :left(exit, next) = play(block, input) else return
  faults.exits_as_it_may(cleanup, input.for_cleanup(next))
  prove if play(cleanup, input.for_cleanup(next)) is :left(way_out, _) {
    way_out == :end or way_out == :cancel
  }

  prove cleanups_end(cleanup)
  watches_a_cleanup(
    script,
    steps,
    input.for_cleanup(next),
    if exit == :cancel { owed(open) } else { open },
    number,
  )
}

proof fn watches_a_cleanup(
  script: Script,
  body: [Script],
  input: Input,
  open: [Place],
  number: Int,
) {
  require is_marked_cleanup(body, number),
    cleanups_end(body[1]),
    is_playing_all(script, body, 0, input)
  require input.in_cleanup, open_at(script, input.replies, input.at) == open + [Place.block(number)]
  decreases (input.remaining(), 0, 0)

  spec outcome = play_all(body, 0, 3, input)
  claim if outcome is :left(exit, _) and exit != :end and exit != :cancel {
    true
  } else {
    keeps_the_rule(script, input.replies, open, outcome)
  }

  spec now = open_at(script, input.replies, input.replies.size)
  claim is_placed_in_all(body, 0, open + [Place.cleanup(number)], outcome, now)

  plays_a_block(script, body, 0, input)
  watches_an_act(script, body[0], :begin(number), input)
  :left(:end, begun) = play(body[0], input) else return
  plays_a_block(script, body, 1, input.from(begun))
  watches(script, body[1], input.from(begun), open + [Place.cleanup(number)], :cleanup(number))
  :left(:end, done) = play(body[1], input.from(begun)) else return
  prove identical(outcome, play_all(body, 2, 3, input.from(done)))

  // The last marker closes the cleanup.
  plays_a_block(script, body, 2, input.from(done))
  watches_an_act(script, body[2], :end(number), input.from(done))
}

proof fn owes(open: [Place], number: Int) {
  claim owed(open + [Place.block(number)]) == owed(open) + [Place.block(number)]
  claim owed(open + [Place.cleanup(number)]) == owed(open)
  claim owed(owed(open)) == owed(open)
}

// The whole script

pub proof fn keeps_the_rule_throughout(script: Script, replies: [Reply], count: Int) {
  require is_marked(script, :outside), cleanups_end(script), 0 <= count <= replies.size

  claim match play(script, Input { replies: replies[..count], at: 0, in_cleanup: false }) {
    :waiting(step, _, _) => may_request(open_at(script, replies, count), step.action)
    :left(_, _) => open_at(script, replies, count).size == 0
    :stuck => true
  }

  input = Input { replies: replies[..count], at: 0, in_cleanup: false }
  watches(script, script, input, [], :outside)
  if play(script, input) is :left(_, next) { stays_ended(script, input, next, count) }
}

proof fn stays_ended(script: Script, input: Input, next: Int, count: Int) {
  require input.at == 0,
    not input.in_cleanup,
    play(script, input) is :left(_, last) and last == next
  require next <= count <= input.replies.size
  decreases count

  claim open_at(script, input.replies, count) == open_at(script, input.replies, next)

  if next < count {
    ignores_the_rest(script, input, count - 1)
    stays_ended(script, input, next, count - 1)
  }
}
