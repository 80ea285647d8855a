// Proves that the search finds just the states that some replies lead to.

part of reach

spec fn is_marked(is_reached: [Bool], target: Target) -> Bool {
  if target is :state(number) { number < is_reached.size and is_reached[number] } else { true }
}

// Each link of a marked state leads to a marked state, or to one that's waiting to be marked.
spec fn links_are_followed<Action: Owned + Copy>(
  states: [State<Action>],
  is_reached: [Bool],
  pending: [Target],
) -> Bool {
  is_reached.size == states.size and every number, state in states {
    if is_reached[number] {
      (is_marked(is_reached, state.next) or pending.has(state.next))
        and (is_marked(is_reached, state.if_false) or pending.has(state.if_false))
        and (is_marked(is_reached, state.on_cancel) or pending.has(state.on_cancel))
        and (is_marked(is_reached, state.on_give_up) or pending.has(state.on_give_up))
    }
  }
}

pub proof fn is_a_way_there<Action: Owned + Copy>(
  states: [State<Action>],
  entry: Target,
  future: Future,
) {
  claim can_reach(states, entry, reached(states, entry, future.replies))
}

pub proof fn reaches_further<Action: Owned + Copy>(
  states: [State<Action>],
  entry: Target,
  number: Size,
  reply: Reply,
) {
  require number < states.size, can_reach(states, entry, :state(number))

  spec next = after(states[number], reply)
  claim can_reach(states, entry, next)

  prove every future: Future {
    if reached(states, entry, future.replies) == :state(number) { can_reach(states, entry, next) }
  } by {
    replies = future.replies + [reply]
    pausable.reaches_next(states, entry, replies, future.replies.size)
  }
}

proof fn stays_marked<Action: Owned + Copy>(
  states: [State<Action>],
  is_reached: [Bool],
  from: Target,
  replies: [Reply],
) {
  require links_are_followed(states, is_reached, []), is_marked(is_reached, from)
  decreases replies.size

  claim is_marked(is_reached, reached(states, from, replies))

  if from is :state(number) and replies.size > 0 {
    stays_marked(states, is_reached, after(states[number], replies[0]), replies[1..])
  }
}

proof fn misses_nothing<Action: Owned + Copy>(
  states: [State<Action>],
  is_reached: [Bool],
  entry: Target,
  target: Target,
) {
  require links_are_followed(states, is_reached, []), is_marked(is_reached, entry)

  claim if can_reach(states, entry, target) { is_marked(is_reached, target) }

  prove every future: Future {
    is_marked(is_reached, reached(states, entry, future.replies))
  } by {
    stays_marked(states, is_reached, entry, future.replies)
  }
}
