// Works out which variables a later step may read. It searches backward from each variable's reads
// and stops at its writes, so a short-lived variable costs little in a long script.

part proofs/liveness

import ./spec/meaning {
  Future, Reply, after, is_closed, is_target, leads_to_read, may_read, overwrites,
}
import ./pausable { State, Step, Target }

// The variables that have to have a value. `at_pauses` has a list for each state, which is empty
// unless the state is a pause.
pub data Needs { at_entry: List<Text>, at_pauses: List<List<Text>> }

// A way into a state. The step that it comes from has only written its variables if it was done,
// and not canceled or given up.
data Edge { from: Size, was_done: Bool }

type Use = reads | writes

pub fn find_needs<Action: Owned + Copy>(states: [State<Action>], entry: Target) -> Needs {
  proved require is_closed(states) and is_target(states, entry)
  claim every name: Text { result.at_entry.has(name) == may_read(states, entry, name) }
  claim result.at_pauses.size == states.size
  claim every names in result.at_pauses { names.all_distinct(name => name) }
  claim every number, state in states {
    every name: Text {
      result.at_pauses[number].has(name)
        == (state.step.kind is :pause and may_read(states, :state(number), name))
    }
  }

  edges = edges_into(states)
  var at_entry = List<Text>(), at_pauses = List.filled(states.size, List<Text>())
  by_name = users_by_name(states, :reads, _ => true)

  // This leaves out the variables that nothing reads, since a cleanup's copies could write many.
  writers = users_by_name(states, :writes, name => by_name.has(name))
  for name, readers in by_name {
    invariant every other: Text {
      at_entry.has(other)
        == (by_name.has(other) and not _rest.has(other) and may_read(states, entry, other))
    }

    invariant every number, state in states {
      every other: Text {
        at_pauses[number].has(other)
          == (by_name.has(other)
            and not _rest.has(other)
            and state.step.kind is :pause
            and may_read(states, :state(number), other))
      }
    }

    needing = states_needing(states, edges, name, readers, Set.of(writers.get(name) else []))
    if entry is :state(first) and needing.has(first) { at_entry.push(name) }
    save_at_pauses(edit at_pauses, states, needing, name)
  }

  prove every name: Text {
    if may_read(states, entry, name) { by_name.has(name) }
  } by {
    needs_a_reader(states, entry, name)
  }

  prove every number in 0..states.size {
    every name: Text {
      if may_read(states, :state(number), name) { by_name.has(name) }
    }
  } by {
    needs_a_reader(states, :state(number), name)
  }

  Needs { at_entry, at_pauses }
}

fn save_at_pauses<Action: Owned + Copy>(
  edit at_pauses: List<List<Text>>,
  states: [State<Action>],
  needing: Set<Size>,
  name: Text,
) {
  proved require at_pauses.size == states.size and every number in needing { number < states.size }
  claim at_pauses.size == states.size
  claim every number, state in states {
    at_pauses[number]
      == (old at_pauses)[number]
        + if needing.has(number) and state.step.kind is :pause { [name] } else { [] }
  }

  for number in needing {
    invariant every other, state in states {
      at_pauses[other]
        == (old at_pauses)[other]
          + if needing.has(other) and not _rest.has(other) and state.step.kind is :pause {
            [name]
          } else {
            []
          }
    }

    if states[number].step.kind is :pause { at_pauses[number].push(name) }
  }
}

fn edges_into<Action: Owned + Copy>(states: [State<Action>]) -> List<List<Edge>> {
  proved require is_closed(states)
  claim are_edges(result, states, states.size)

  var edges = List.filled(states.size, List<Edge>())
  for from, state in states {
    invariant are_edges(edges, states, from)

    add_edge(edit edges, state.next, Edge { from, was_done: true })
    add_edge(edit edges, state.if_false, Edge { from, was_done: true })
    add_edge(edit edges, state.on_cancel, Edge { from, was_done: false })
    add_edge(edit edges, state.on_give_up, Edge { from, was_done: false })
  }

  edges
}

// Two of a state's targets are often the same, and one edge will do for both.
fn add_edge(edit edges: List<List<Edge>>, target: Target, edge: Edge) {
  claim edges.size == (old edges).size and has_edge(edges, target, edge.from, edge.was_done)
  claim every to, into in edges {
    every other: Edge {
      into.has(other) == ((old edges)[to].has(other) or (other == edge and target == :state(to)))
    }
  }

  if target is :state(number) and edges[number].last() != edge { edges[number].push(edge) }
}

// For each wanted variable that's used in this way, the states whose steps do so.
fn users_by_name<Action: Owned + Copy>(
  states: [State<Action>],
  use: Use,
  is_wanted: pure fn(Text) -> Bool,
) -> Map<Text, List<Size>> {
  claim has_only_users(result, states, use)
  claim every number, state in states {
    lists_user(result, number, names_used(state.step.value, use), is_wanted)
  }

  var users = Map<Text, List<Size>>()
  for number, state in states {
    names = names_used(state.step.value, use)
    for index, name in names {
      invariant has_only_users(users, states, use)
        and lists_user(users, number, names[..index], is_wanted)
      invariant every done in 0..number {
        lists_user(users, done, names_used(states[done].step.value, use), is_wanted)
      }

      if is_wanted(name) { users.get_or_insert(name, []).push(number) }
    }
  }

  users
}

fn names_used<Action: Owned + Copy>(step: Step<Action>, use: Use) -> [Text] {
  match use {
    :reads => step.reads
    :writes => step.writes
  }
}

fn states_needing<Action: Owned + Copy>(
  states: [State<Action>],
  edges: [List<Edge>],
  name: Text,
  readers: [Size],
  writers: Set<Size>,
) -> Set<Size> {
  proved require are_edges(edges, states, states.size) and are_readers(readers, states, name)
  proved require every number, state in states {
    writers.has(number) == state.step.writes.has(name)
  }

  claim terminates
  claim every number in result { number < states.size }
  claim every number in 0..states.size {
    result.has(number) == may_read(states, :state(number), name)
  }

  prove every reader in readers { may_read(states, :state(reader), name) } by {
    may_read_now(states, reader, name)
  }

  var found = Set.of(readers), pending = found.keys()
  while pending.pop() is some(number) {
    decreases states.size - found.size + pending.size
    invariant every reader in readers { found.has(reader) }
    invariant every each in pending { found.has(each) }
    invariant every each in found { each < states.size and may_read(states, :state(each), name) }
    invariant every to, into in edges {
      if found.has(to) and not pending.has(to) {
        every edge in into { is_followed(states, edge, name, found) }
      }
    }

    proof pigeonhole_in_range(found.keys(), each => each, 0, states.size)
    spec work = pending.size - found.size
    for index, edge in edges[number] {
      invariant pending.size - found.size == work
      invariant found.has(number) and every reader in readers { found.has(reader) }
      invariant every each in pending { found.has(each) }
      invariant every each in found { each < states.size and may_read(states, :state(each), name) }
      invariant every done in 0..index { is_followed(states, edges[number][done], name, found) }
      invariant every to, into in edges {
        if found.has(to) and not pending.has(to) and to != number {
          every other in into { is_followed(states, other, name, found) }
        }
      }

      if edge.was_done and writers.has(edge.from) { continue }
      proof may_read_back(states, edge, number, name)
      if found.add(edge.from) { pending.push(edge.from) }
    }
  }

  prove every number in 0..states.size {
    if may_read(states, :state(number), name) { found.has(number) }
  } by {
    misses_nothing(states, edges, found, number, name)
  }

  found
}
