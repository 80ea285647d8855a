// Works out which variables a later step may read. It searches backward from each variable's reads
// and stops at its writes, so a short-lived variable costs little in a long script.

import ./pausable { State, Target }

// The variables that have to have a value. `at_pauses` has a list for each state, which is empty
// unless the state is a pause.
pub data Needs { at_entry: List<Text>, at_pauses: List<List<Text>> }

// A way into a state. The step that it comes from has only written its variables if it was done,
// and not canceled or given up.
data Edge { from: Size, was_done: Bool }

pub fn find_needs<Action: Owned + Copy>(states: [State<Action>], entry: Target) -> Needs {
  edges = edges_into(states)
  var at_entry = List<Text>(), at_pauses = List.filled(states.size, List<Text>())
  for name, readers in readers_by_name(states) {
    for number in states_needing(states, edges, name, readers) {
      if entry == :state(number) { at_entry.push(name) }
      if states[number].step.kind is :pause { at_pauses[number].push(name) }
    }
  }

  Needs { at_entry, at_pauses }
}

fn edges_into<Action: Owned + Copy>(states: [State<Action>]) -> List<List<Edge>> {
  var edges = List.filled(states.size, List<Edge>())
  for from, state in states {
    add_edge(edit edges, state.next, Edge { from, was_done: true })
    add_edge(edit edges, state.if_false, Edge { from, was_done: true })
    add_edge(edit edges, state.on_cancel, Edge { from, was_done: false })
    add_edge(edit edges, state.on_give_up, Edge { from, was_done: false })
  }

  edges
}

// Two of a state's targets are often the same, and one edge will do for both.
fn add_edge(edit edges: List<List<Edge>>, target: Target, edge: Edge) {
  if target is :state(number) and edges[number].last() != edge { edges[number].push(edge) }
}

fn readers_by_name<Action: Owned + Copy>(states: [State<Action>]) -> Map<Text, List<Size>> {
  var readers = Map<Text, List<Size>>()
  for number, state in states {
    for name in state.step.reads { readers.get_or_insert(name, []).push(number) }
  }

  readers
}

fn states_needing<Action: Owned + Copy>(
  states: [State<Action>],
  edges: [List<Edge>],
  name: Str,
  readers: [Size],
) -> Set<Size> {
  var found = Set.of(readers), pending = copy readers
  while pending.pop() is some(number) {
    for edge in edges[number] {
      if edge.was_done and states[edge.from].step.writes.has(name) { continue }
      if found.add(edge.from) { pending.push(edge.from) }
    }
  }

  found
}
