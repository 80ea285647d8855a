// Finds the pauses where a run can be waiting. Each step that has a state can be reached, but not
// always in each of its copies, such as the one for canceling a block that has no step to cancel.

part proofs/reach

import ./spec/meaning { Future, Reply, after, can_reach, is_closed, is_target, reached }
import ./pausable { Enclosure, State, Target, WayOut }

// A pause's nearest block, and the state that it has for each list of ways out.
pub data LabeledPause { enclosure: Enclosure, copies: Map<List<WayOut>, Size> = Map() }

pub type LabeledPauses = Map<Text, LabeledPause>

pub fn labeled_pauses<Action: Owned + Copy>(
  states: [State<Action>],
  entry: Target,
) -> LabeledPauses {
  proved require is_closed(states) and is_target(states, entry)
  proved require are_told_apart(states) and copies_share_a_block(states, entry)
  claim lists_pauses(result, states, entry)

  is_reached = reached_states(states, entry)
  var pauses: LabeledPauses = Map()
  for number, state in states {
    invariant lists_first(pauses, states, entry, number) and lists_no_others(pauses, states, entry)

    if is_reached[number] and state.step.label is some(label) {
      edit pause = pauses.get_or_insert(label, LabeledPause { enclosure: state.enclosure })
      pause.copies[state.ways_out] = number
    }
  }

  pauses
}

// Says for each state whether some replies lead to it.
pub fn reached_states<Action: Owned + Copy>(states: [State<Action>], entry: Target) -> List<Bool> {
  proved require is_closed(states) and is_target(states, entry)
  claim terminates
  claim result.size == states.size
  claim every number in 0..states.size {
    result[number] == can_reach(states, entry, :state(number))
  }

  var is_reached = List.filled(states.size, false), pending: List<Target> = [entry]
  while pending.pop() is some(target) {
    decreases (is_reached.count(is_done => not is_done), pending.size)
    invariant links_are_followed(states, is_reached, pending)
    invariant is_marked(is_reached, entry) or pending.has(entry)
    invariant every each in pending { is_target(states, each) and can_reach(states, entry, each) }

    // The first two invariants say that nothing is missed, and the last two that nothing else is
    // marked.
    invariant every each in 0..states.size {
      if is_reached[each] { can_reach(states, entry, :state(each)) }
    }

    :state(number) = target else continue
    if is_reached[number] { continue }
    is_reached[number] = true
    state = states[number]
    proof reaches_further(states, entry, number, :yes)
    proof reaches_further(states, entry, number, :no)
    proof reaches_further(states, entry, number, :cancel)
    proof reaches_further(states, entry, number, :give_up)
    pending.extend([state.next, state.if_false, state.on_cancel, state.on_give_up])
  }

  prove every number in 0..states.size {
    if can_reach(states, entry, :state(number)) { is_reached[number] }
  } by {
    misses_nothing(states, is_reached, entry, :state(number))
  }

  is_reached
}

// Whether a run can be waiting at this state, and it's the pause with this label.
pub spec fn waits_at<Action: Owned + Copy>(
  states: [State<Action>],
  entry: Target,
  number: Size,
  label: Text,
) -> Bool {
  number < states.size
    and states[number].step.label == label
    and can_reach(states, entry, :state(number))
}

// No two states have the same label and the same ways out.
pub spec fn are_told_apart<Action: Owned + Copy>(states: [State<Action>]) -> Bool {
  every first in 0..states.size {
    every second in first + 1..states.size {
      states[first].step.label is none
        or states[first].step.label != states[second].step.label
        or states[first].ways_out != states[second].ways_out
    }
  }
}

pub spec fn copies_share_a_block<Action: Owned + Copy>(
  states: [State<Action>],
  entry: Target,
) -> Bool {
  every first in 0..states.size {
    every second in 0..states.size {
      if states[first].step.label is some(label)
          and waits_at(states, entry, first, label)
          and waits_at(states, entry, second, label) {
        states[first].enclosure == states[second].enclosure
      }
    }
  }
}

pub spec fn lists_pauses<Action: Owned + Copy>(
  pauses: LabeledPauses,
  states: [State<Action>],
  entry: Target,
) -> Bool {
  lists_first(pauses, states, entry, states.size) and lists_no_others(pauses, states, entry)
}

pub spec fn lists_first<Action: Owned + Copy>(
  pauses: LabeledPauses,
  states: [State<Action>],
  entry: Target,
  count: Int,
) -> Bool {
  every number, state in states {
    if number < count
        and state.step.label is some(label)
        and can_reach(states, entry, :state(number)) {
      pauses.get(label) is some(pause)
        and pause.enclosure == state.enclosure
        and pause.copies.get(state.ways_out) is some(listed)
        and listed == number
    }
  }
}

pub spec fn lists_no_others<Action: Owned + Copy>(
  pauses: LabeledPauses,
  states: [State<Action>],
  entry: Target,
) -> Bool {
  every label, pause in pauses {
    (any number in 0..states.size {
      waits_at(states, entry, number, label) and states[number].enclosure == pause.enclosure
    })
      and every ways_out, number in pause.copies {
        waits_at(states, entry, number, label) and states[number].ways_out == ways_out
      }
  }
}
