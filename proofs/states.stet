// Carries what's proved of a script's fragment over to its states.

part of pausable

spec fn stands_for(target: Target, link: Link) -> Bool {
  match link {
    :node(number) => target == :state(number)
    :exit(:end) | :exit(:finish) => target is :finished
    :exit(:cancel) => target is :canceled
    :exit(:leave(_)) | :exit(:again(_)) => false
  }
}

spec fn is_state_of<Action: Owned + Copy>(state: State<Action>, node: Node<Action>) -> Bool {
  identical(state.step, node.step)
    and state.ways_out == node.ways_out.items()
    and identical(state.enclosure, node.enclosure)
    and stands_for(state.next, node.next)
    and stands_for(state.if_false, node.if_false)
    and stands_for(state.on_cancel, node.on_cancel)
    and stands_for(state.on_give_up, node.on_give_up)
}

spec fn are_states_of<Action: Owned + Copy>(
  states: [State<Action>],
  nodes: [Node<Action>],
) -> Bool {
  states.size == nodes.size and every number, node in nodes { is_state_of(states[number], node) }
}

// All that `compile` needs to know of the states that it has made from a script's fragment.
proof fn stands_for_the_script<Action: Owned + Copy>(
  states: [State<Action>],
  entry: Target,
  whole: fragments.Fragment<Action>,
  script: Statement<Action>,
  is_named: Bool,
) {
  require are_states_of(states, whole.nodes), stands_for(entry, whole.entry), whole.is_sound()
  require every input: Input { identical(whole.run(input), play(script, input)) }
  require every fault: ScriptError { not faults.has_label_fault(script, is_named, fault) }
  require every wanted: fragments.PauseCopy {
    fragments.count_copies(whole.nodes, wanted) <= faults.times_written(script, wanted.label)
  }

  claim follow_script(states, entry, script)
  claim every name: Text { may_read(states, entry, name) == needs_input(script, name) }
  claim reach.are_told_apart(states) and reach.copies_share_a_block(states, entry)

  prove every future: Future {
    agrees(states, reached(states, entry, future.replies), script, future.replies)
  } by {
    states_follow_nodes(states, entry, whole.nodes, whole.entry, Input {
      replies: future.replies,
      at: 0,
      in_cleanup: false,
    })
  }

  prove every name: Text { may_read(states, entry, name) == needs_input(script, name) } by {
    needs_what_the_script_does(states, entry, script, name)
  }

  prove every label: Text { faults.times_written(script, label) <= 1 } by {
    prove not faults.has_label_fault(script, is_named, :duplicate_label(label))
  }

  tells_copies_apart(states, whole.nodes)
  copies_are_where_written(states, entry, script)
}

proof fn states_follow_nodes<Action: Owned + Copy>(
  states: [State<Action>],
  target: Target,
  nodes: [Node<Action>],
  link: Link,
  input: Input,
) {
  require are_states_of(states, nodes), stands_for(target, link), not input.in_cleanup
  require fragments.links_are_inside(nodes, nodes.size), fragments.is_inside(link, nodes.size)
  decreases input.remaining()

  claim shows(
    states,
    reached(states, target, input.replies[input.at..]),
    fragments.walk(nodes, link, input),
  )

  if link is :node(number) and input.remaining() > 0 {
    next = after(states[number], input.replies[input.at])
    states_follow_nodes(
      states,
      next,
      nodes,
      fragments.follow(nodes[number], link, input),
      input.from(input.at + 1),
    )
  }
}

proof fn tells_copies_apart<Action: Owned + Copy>(states: [State<Action>], nodes: [Node<Action>]) {
  require are_states_of(states, nodes)
  require every wanted: fragments.PauseCopy { fragments.count_copies(nodes, wanted) <= 1 }

  claim reach.are_told_apart(states)

  prove every first in 0..states.size {
    every second in first + 1..states.size {
      if states[first].step.label is some(label) and states[second].step.label == label {
        states[first].ways_out != states[second].ways_out
      }
    }
  } by {
    if states[first].step.label is some(label)
        and states[first].ways_out == states[second].ways_out {
      fragments.counts_two(nodes, first, second, fragments.PauseCopy {
        label,
        ways_out: states[first].ways_out,
      })
    }
  }
}

proof fn copies_are_where_written<Action: Owned + Copy>(
  states: [State<Action>],
  entry: Target,
  script: Statement<Action>,
) {
  require follow_script(states, entry, script)
  require every label: Text { faults.times_written(script, label) <= 1 }

  claim reach.copies_share_a_block(states, entry)

  prove every future: Future {
    if reached(states, entry, future.replies) is :state(number)
        and number < states.size
        and states[number].step.label is some(label) {
      states[number].enclosure == faults.written_enclosure(script, label)
    }
  } by {
    faults.is_where_it_is_written(script, Input {
      replies: future.replies,
      at: 0,
      in_cleanup: false,
    })
  }
}

spec fn differ_only_in_saves<Action: Owned + Copy>(
  first: [State<Action>],
  second: [State<Action>],
) -> Bool {
  first.size == second.size and every number, state in first {
    identical(state, State { ..second[number], saves: state.saves })
  }
}

// Filling in `saves` doesn't change what may be read.
proof fn reads_alike<Action: Owned + Copy>(first: [State<Action>], second: [State<Action>]) {
  require differ_only_in_saves(first, second)

  claim every from: Target {
    every name: Text { may_read(first, from, name) == may_read(second, from, name) }
  } by {
    prove every future: Future {
      leads_to_read(first, from, name, future.replies)
        == leads_to_read(second, from, name, future.replies)
    } by {
      leads_alike(first, second, from, name, future.replies)
    }
  }
}

proof fn leads_alike<Action: Owned + Copy>(
  first: [State<Action>],
  second: [State<Action>],
  from: Target,
  name: Text,
  replies: [Reply],
) {
  require differ_only_in_saves(first, second)
  decreases replies.size

  claim leads_to_read(first, from, name, replies) == leads_to_read(second, from, name, replies)

  if from is :state(number) and number < first.size and replies.size > 0 {
    leads_alike(first, second, after(first[number], replies[0]), name, replies[1..])
  }
}

// What may be read after a reply could be read before it, unless the reply wrote it.
proof fn needs_no_more<Action: Owned + Copy>(states: [State<Action>], number: Size, reply: Reply) {
  require number < states.size

  claim every name: Text {
    if may_read(states, after(states[number], reply), name) {
      may_read(states, :state(number), name) or overwrites(states[number], reply, name)
    }
  } by {
    liveness.may_read_later(states, number, reply, name)
  }
}

// If neither list has a name twice, and one has all of the other's, their sizes show if it has
// more.
proof fn counts_names(names: [Text], saves: [Text]) {
  require names.all_distinct(name => name), saves.all_distinct(name => name)

  claim if every name in saves { names.has(name) } {
    (names.size <= saves.size) == every name in names { saves.has(name) }
  }

  if every name in saves { names.has(name) } { pigeonhole(saves, name => name, names) }
  if every name in names { saves.has(name) } { pigeonhole(names, name => name, saves) }
}
