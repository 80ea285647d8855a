// Proves that states which follow a script need just the inputs that the script does.

part of pausable

spec fn follow_script<Action: Owned + Copy>(
  states: [State<Action>],
  entry: Target,
  script: Statement<Action>,
) -> Bool {
  every future: Future {
    agrees(states, reached(states, entry, future.replies), script, future.replies)
  }
}

proof fn needs_what_the_script_does<Action: Owned + Copy>(
  states: [State<Action>],
  entry: Target,
  script: Statement<Action>,
  name: Text,
) {
  require follow_script(states, entry, script)

  claim may_read(states, entry, name) == needs_input(script, name)

  prove every future: Future {
    if leads_to_read(states, entry, name, future.replies) { needs_input(script, name) }
  } by {
    script_reads_too(states, entry, script, name, future.replies, 0)
  }

  prove every future: Future {
    if reads_unwritten(script, name, future.replies) {
      leads_to_read(states, entry, name, future.replies)
    }
  } by {
    states_read_too(states, entry, script, name, future.replies, 0)
  }
}

proof fn script_reads_too<Action: Owned + Copy>(
  states: [State<Action>],
  entry: Target,
  script: Statement<Action>,
  name: Text,
  replies: [Reply],
  at: Int,
) {
  require follow_script(states, entry, script), 0 <= at <= replies.size
  require leads_to_read(states, reached(states, entry, replies[..at]), name, replies[at..])
  require every earlier in 0..at { not is_written_at(script, name, replies, earlier) }
  decreases replies.size - at

  claim needs_input(script, name)

  // The states stop at the first read, so the replies up to there will do for the script.
  if not (step_after(script, replies[..at]) is some(step) and step.reads.has(name)) {
    reaches_next(states, entry, replies, at)
    script_reads_too(states, entry, script, name, replies, at + 1)
  }
}

proof fn states_read_too<Action: Owned + Copy>(
  states: [State<Action>],
  entry: Target,
  script: Statement<Action>,
  name: Text,
  replies: [Reply],
  at: Int,
) {
  require follow_script(states, entry, script), 0 <= at <= replies.size
  require reads_unwritten(script, name, replies)
  decreases replies.size - at

  claim leads_to_read(states, reached(states, entry, replies[..at]), name, replies[at..])

  if at < replies.size {
    reaches_next(states, entry, replies, at)
    states_read_too(states, entry, script, name, replies, at + 1)
  }
}

internal proof fn reaches_next<Action: Owned + Copy>(
  states: [State<Action>],
  from: Target,
  replies: [Reply],
  at: Int,
) {
  require 0 <= at < replies.size
  decreases at

  spec before = reached(states, from, replies[..at])
  claim reached(states, from, replies[..at + 1])
    == if before is :state(number) and number < states.size {
      after(states[number], replies[at])
    } else {
      before
    }

  if at > 0 and from is :state(number) and number < states.size {
    reaches_next(states, after(states[number], replies[0]), replies[1..], at - 1)
  }
}
