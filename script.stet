// The tree that a script is written as, and the functions that build one.

part of pausable

pub type Statement<Action: Owned + Copy> =
  | act(action: Action, reads: List<Text>, writes: List<Text>)
  | pause(action: Action, writes: List<Text>, label: Text?)
  | sequence(List<Statement<Action>>)
  | branch(test: Action, reads: List<Text>, if_true: Statement<Action>, if_false: Statement<Action>)
  | repeat(name: Text, body: Statement<Action>)
  | leave(name: Text)
  | again(name: Text)
  | finish
  | protect(body: Statement<Action>, cleanup: Statement<Action>, label: Text?)

pub type Kind = act | test | pause

// One thing that a script asks of its caller, with the variables that go in and come out.
pub data Step<Action: Owned + Copy> {
  kind: Kind,
  action: Action,
  reads: List<Text>,
  writes: List<Text>,
  label: Text? = none,
}
  where (kind is not :test or writes.is_empty())
    and (if kind is :pause { reads.is_empty() } else { label is none })

// Has the caller perform an action, which is given the values of `reads` and returns those of
// `writes`.
pub fn act<Action: Owned + Copy>(
  take action: Action,
  take reads: List<Text> = [],
  take writes: List<Text> = [],
) -> Statement<Action> {
  claim plays_as_step(result, Step {
    kind: :act,
    action: old action,
    reads: old reads,
    writes: old writes,
  })

  :act(action, reads, writes)
}

// Waits until the caller has the values of `writes`. The action says what it's waiting for. With a
// `label`, a save that's made here can be restored after the script is edited, and a run can be
// sent here.
pub fn pause<Action: Owned + Copy>(
  take action: Action,
  take writes: List<Text> = [],
  take label: Text? = none,
) -> Statement<Action> {
  claim plays_as_step(result, Step {
    kind: :pause,
    action: old action,
    reads: [],
    writes: old writes,
    label: old label,
  })

  :pause(action, writes, label)
}

pub fn sequence<Action: Owned + Copy>(take body: List<Statement<Action>>) -> Statement<Action> {
  claim every input: Input { identical(play(result, input), play_block(old body, input)) }

  :sequence(body)
}

// Has the caller answer a test, which is given the values of `reads`, and runs one of two blocks.
pub fn branch<Action: Owned + Copy>(
  take test: Action,
  take reads: List<Text> = [],
  take if_true: List<Statement<Action>> = [],
  take if_false: List<Statement<Action>> = [],
) -> Statement<Action> {
  spec step = Step { kind: :test, action: old test, reads: old reads, writes: [] }
  claim every input: Input {
    identical(play(result, input), play_if(step, old if_true, old if_false, input))
  }

  :branch(test, reads, :sequence(if_true), :sequence(if_false))
}

// Runs a block over and over, until something in it exits.
pub fn repeat<Action: Owned + Copy>(
  take name: Text,
  take body: List<Statement<Action>>,
) -> Statement<Action> {
  claim every input: Input {
    identical(
      play(result, input),
      after_round(old name, result, play_block(old body, input), input),
    )
  }

  :repeat(name, :sequence(body))
}

// A loop that asks a test before each round, and ends when that's false.
pub fn repeat_while<Action: Owned + Copy>(
  name: Str,
  take test: Action,
  take reads: List<Text> = [],
  take body: List<Statement<Action>> = [],
) -> Statement<Action> {
  spec step = Step { kind: :test, action: old test, reads: old reads, writes: [] }
  claim every input: Input {
    identical(play(result, input), play_while(name, step, old body, result, input))
  } by {
    constructs.loops_while(name, step, old body, result, input)
  }

  repeat(name, [branch(test, reads, body, [leave(name)])])
}

// Exits the nearest loop around it that has this name, as `break` does.
pub fn leave<Action: Owned + Copy>(take name: Text) -> Statement<Action> {
  claim plays_as_exit(result, :leave(old name))

  :leave(name)
}

// Starts the next round of the nearest loop around it that has this name, as `continue` does.
pub fn again<Action: Owned + Copy>(take name: Text) -> Statement<Action> {
  claim plays_as_exit(result, :again(old name))

  :again(name)
}

// Exits the whole script, as `return` does.
pub fn finish<Action: Owned + Copy>() -> Statement<Action> {
  claim plays_as_exit(result, :finish)

  :finish
}

// Runs a block, and then its cleanup however the block is left, as `try` and `finally` do. The
// cleanup may pause, but no exit may lead out of it. It needs a `label` if a pause in it has one.
pub fn protect<Action: Owned + Copy>(
  take body: List<Statement<Action>>,
  take cleanup: List<Statement<Action>>,
  take label: Text? = none,
) -> Statement<Action> {
  claim every input: Input {
    identical(play(result, input), play_finally(old body, old cleanup, old label, input))
  }

  claim result is :protect(_, _, own) and own == old label

  :protect(:sequence(body), :sequence(cleanup), label)
}

// Whether a tree has at most this many levels. It looks no deeper than that.
fn Statement.is_within(self, levels: Int) -> Bool {
  claim result == (faults.depth_of(self) <= levels)

  if levels < 1 { return false }
  match self {
    :act(_, _, _) | :pause(_, _, _) | :leave(_) | :again(_) | :finish => true
    :sequence(body) => {
      for index, inner in body {
        invariant (faults.deepest(body, 0) < levels) == (faults.deepest(body, index) < levels)

        if not inner.is_within(levels - 1) { return false }
      }

      true
    }
    :repeat(_, body) => body.is_within(levels - 1)
    :branch(_, _, first, second) | :protect(first, second, _) => {
      first.is_within(levels - 1) and second.is_within(levels - 1)
    }
  }
}
