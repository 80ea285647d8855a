// Finds the pauses where a run can be waiting. Each step that has a state can be reached, but not
// always in each of its copies, such as the one for canceling a block that has no step to cancel.

import ./meaning { is_closed, is_target }
import ./pausable { State, Target, WayOut }

// For each label, the state that its pause has for each list of ways out.
pub type LabeledPauses = Map<Text, Map<List<WayOut>, Size>>

pub fn labeled_pauses<Action: Owned + Copy>(
  states: [State<Action>],
  entry: Target,
) -> LabeledPauses {
  proved require is_closed(states) and is_target(states, entry)

  is_reached = reached_states(states, entry)
  var pauses: LabeledPauses = Map()
  for number, state in states {
    if is_reached[number] and state.step.label is some(label) {
      pauses.get_or_insert(label, Map())[state.ways_out] = number
    }
  }

  pauses
}

// Says for each state whether some replies lead to it.
pub fn reached_states<Action: Owned + Copy>(states: [State<Action>], entry: Target) -> List<Bool> {
  proved require is_closed(states) and is_target(states, entry)

  var is_reached = List.filled(states.size, false), pending: List<Target> = [entry]
  while pending.pop() is some(target) {
    :state(number) = target else continue
    if is_reached[number] { continue }
    is_reached[number] = true
    state = states[number]
    pending.extend([state.next, state.if_false, state.on_cancel, state.on_give_up])
  }

  is_reached
}
