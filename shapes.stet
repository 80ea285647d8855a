// Works out a machine's shape, which is what a save with no label goes by.

part of pausable

import fnv

// Hashes all but the actions, so that a script's wording can change without spoiling its saves.
// Any change to what's hashed makes every existing save be refused.
fn shape_of<Action: Owned + Copy>(states: [State<Action>]) -> Text {
  claim result == hash_of(states).hex(16)

  var hash = fnv.hash_64("")
  for state in states { hash = fnv.hash_64(outline(state), hash) }

  hash.hex(16)
}

// The text that's hashed for a state. Each name has its size in front, since it may hold anything.
fn outline<Action: Owned + Copy>(state: State<Action>) -> Text {
  claim result.bytes == outline_of(state)

  step = state.step
  var line = "{step.kind.name} {state.next} {state.if_false} {state.on_cancel} {state.on_give_up}"
  for index, name in step.reads {
    invariant line.bytes == head_of(state) + listed('<', step.reads[..index])

    line.add(" <{name.size}:{name}")
  }

  for index, name in step.writes {
    invariant line.bytes
      == head_of(state) + listed('<', step.reads) + listed('>', step.writes[..index])

    line.add(" >{name.size}:{name}")
  }

  line.add(";")
  line
}

// Each hash goes on from the last, so this is the hash of `outlines(states)`.
internal spec fn hash_of<Action: Owned + Copy>(states: [State<Action>]) -> u64 {
  last = states.last() else return fnv.hash_64("")
  fnv.hash_64(outline(last), hash_of(states[..states.size - 1]))
}

internal spec fn outlines<Action: Owned + Copy>(states: [State<Action>]) -> [u8] {
  states.flat_map(state => outline_of(state))
}

// Whether two lists of states have the same kinds of step, links and variables.
internal spec fn differ_only_in_actions<Action: Owned + Copy>(
  first: [State<Action>],
  second: [State<Action>],
) -> Bool {
  first.size == second.size
    and every number in 0..first.size { look_alike(first[number], second[number]) }
}

spec fn look_alike<Action: Owned + Copy>(first: State<Action>, second: State<Action>) -> Bool {
  first.step.kind == second.step.kind
    and first.step.reads == second.step.reads
    and first.step.writes == second.step.writes
    and first.next == second.next
    and first.if_false == second.if_false
    and first.on_cancel == second.on_cancel
    and first.on_give_up == second.on_give_up
}
