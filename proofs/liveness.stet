// Proves that the search finds just the states from which a variable may be read.

part of liveness

spec fn is_edge<Action: Owned + Copy>(states: [State<Action>], edge: Edge, to: Size) -> Bool {
  state = states.get(edge.from) else return false
  if edge.was_done {
    state.next == :state(to) or state.if_false == :state(to)
  } else {
    state.on_cancel == :state(to) or state.on_give_up == :state(to)
  }
}

spec fn has_edge(edges: [List<Edge>], target: Target, from: Size, was_done: Bool) -> Bool {
  if target is :state(to) {
    to < edges.size and edges[to].has(Edge { from, was_done })
  } else {
    true
  }
}

// The edges are real, and none is missing that comes from one of the first `count` states.
spec fn are_edges<Action: Owned + Copy>(
  edges: [List<Edge>],
  states: [State<Action>],
  count: Int,
) -> Bool {
  edges.size == states.size
    and (every to, into in edges {
      every edge in into { is_edge(states, edge, to) }
    })
    and every from, state in states {
      from >= count
        or (has_edge(edges, state.next, from, true)
          and has_edge(edges, state.if_false, from, true)
          and has_edge(edges, state.on_cancel, from, false)
          and has_edge(edges, state.on_give_up, from, false))
    }
}

spec fn are_readers<Action: Owned + Copy>(
  readers: [Size],
  states: [State<Action>],
  name: Text,
) -> Bool {
  (every number in readers { number < states.size and states[number].step.reads.has(name) })
    and every number, state in states {
      if state.step.reads.has(name) { readers.has(number) }
    }
}

spec fn has_only_users<Action: Owned + Copy>(
  by_name: Map<Text, List<Size>>,
  states: [State<Action>],
  use: Use,
) -> Bool {
  every name, users in by_name {
    every number in users {
      number < states.size and names_used(states[number].step.value, use).has(name)
    }
  }
}

spec fn lists_user(
  by_name: Map<Text, List<Size>>,
  number: Int,
  names: [Text],
  is_wanted: pure fn(Text) -> Bool,
) -> Bool {
  every name in names {
    if is_wanted(name) {
      by_name.get(name) is some(users) and any user in users { user == number }
    }
  }
}

// Whether an edge's source is in `found`, if the variable's value lasts along that edge.
spec fn is_followed<Action: Owned + Copy>(
  states: [State<Action>],
  edge: Edge,
  name: Text,
  found: Set<Size>,
) -> Bool {
  found.has(edge.from)
    or (edge.was_done and edge.from < states.size and states[edge.from].step.writes.has(name))
}

proof fn is_a_future<Action: Owned + Copy>(
  states: [State<Action>],
  from: Target,
  name: Text,
  future: Future,
) {
  require leads_to_read(states, from, name, future.replies)

  claim may_read(states, from, name)
}

pub proof fn may_read_now<Action: Owned + Copy>(states: [State<Action>], number: Size, name: Text) {
  require number < states.size, states[number].step.reads.has(name)

  claim may_read(states, :state(number), name)
}

pub proof fn may_read_later<Action: Owned + Copy>(
  states: [State<Action>],
  number: Size,
  reply: Reply,
  name: Text,
) {
  require number < states.size

  spec next = after(states[number], reply)
  claim if may_read(states, next, name) and not overwrites(states[number], reply, name) {
    may_read(states, :state(number), name)
  }

  unfold may_read(states, next, name)
  prove every future: Future {
    if leads_to_read(states, next, name, future.replies)
        and not overwrites(states[number], reply, name) {
      may_read(states, :state(number), name)
    }
  } by {
    is_a_future(states, :state(number), name, Future { replies: [reply] + future.replies })
  }
}

proof fn may_read_back<Action: Owned + Copy>(
  states: [State<Action>],
  edge: Edge,
  to: Size,
  name: Text,
) {
  require is_edge(states, edge, to), may_read(states, :state(to), name)
  require not (edge.was_done and states[edge.from].step.writes.has(name))

  claim may_read(states, :state(edge.from), name)

  may_read_later(states, edge.from, :yes, name)
  may_read_later(states, edge.from, :no, name)
  may_read_later(states, edge.from, :cancel, name)
  may_read_later(states, edge.from, :give_up, name)
}

// A set that has the readers, and that no edge leads back out of, has every state that leads to a
// read.
proof fn misses_no_read<Action: Owned + Copy>(
  states: [State<Action>],
  edges: [List<Edge>],
  found: Set<Size>,
  number: Size,
  name: Text,
  replies: [Reply],
) {
  require are_edges(edges, states, states.size)
  require every reader, state in states {
    if state.step.reads.has(name) { found.has(reader) }
  }

  require every to, into in edges {
    if found.has(to) {
      every edge in into { is_followed(states, edge, name, found) }
    }
  }

  decreases replies.size

  claim if leads_to_read(states, :state(number), name, replies) { found.has(number) }

  if number < states.size
      and replies.size > 0
      and after(states[number], replies[0]) is :state(next) {
    misses_no_read(states, edges, found, next, name, replies[1..])
  }
}

proof fn misses_nothing<Action: Owned + Copy>(
  states: [State<Action>],
  edges: [List<Edge>],
  found: Set<Size>,
  number: Size,
  name: Text,
) {
  require are_edges(edges, states, states.size)
  require every reader, state in states {
    if state.step.reads.has(name) { found.has(reader) }
  }

  require every to, into in edges {
    if found.has(to) {
      every edge in into { is_followed(states, edge, name, found) }
    }
  }

  claim if may_read(states, :state(number), name) { found.has(number) }

  prove every future: Future {
    if leads_to_read(states, :state(number), name, future.replies) { found.has(number) }
  } by {
    misses_no_read(states, edges, found, number, name, future.replies)
  }
}

proof fn needs_a_reader<Action: Owned + Copy>(states: [State<Action>], from: Target, name: Text) {
  claim if may_read(states, from, name) {
    from is :state(_) and any state in states { state.step.reads.has(name) }
  }

  prove every future: Future {
    if leads_to_read(states, from, name, future.replies) {
      from is :state(_) and any state in states { state.step.reads.has(name) }
    }
  } by {
    ends_at_a_reader(states, from, name, future.replies)
  }
}

proof fn ends_at_a_reader<Action: Owned + Copy>(
  states: [State<Action>],
  from: Target,
  name: Text,
  replies: [Reply],
) {
  decreases replies.size

  claim if leads_to_read(states, from, name, replies) {
    any state in states { state.step.reads.has(name) }
  }

  if from is :state(number) and number < states.size and replies.size > 0 {
    ends_at_a_reader(states, after(states[number], replies[0]), name, replies[1..])
  }
}
