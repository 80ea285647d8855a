// Proves that a statement's fragment has just the exits that the statement may take.

part of fragments

spec fn has_exit<Action: Owned + Copy>(nodes: [Node<Action>], exit: Exit) -> Bool {
  any node in nodes { node.next == :exit(exit) or node.if_false == :exit(exit) }
}

pub spec fn Fragment.has_exit(self, exit: Exit) -> Bool {
  @entry == :exit(exit) or has_exit(@nodes, exit)
}

// A fragment that's left at once has no nodes, and a cancel leads to no exit but its own.
pub spec fn Fragment.is_tidy(self) -> Bool {
  (@entry is :node(_) or @nodes.size == 0) and only_cancels(@nodes)
}

spec fn only_cancels<Action: Owned + Copy>(nodes: [Node<Action>]) -> Bool {
  every node in nodes {
    (node.on_cancel is :node(_) or node.on_cancel == :exit(:cancel))
      and (node.on_give_up is :node(_) or node.on_give_up == :exit(:cancel))
  }
}

proof fn exits_by_halves<Action: Owned + Copy>(
  body: [Statement<Action>],
  from: Int,
  middle: Int,
  to: Int,
  exit: Exit,
) {
  require 0 <= from <= middle <= to <= body.size
  decreases middle - from

  claim may_exit_all(body, from, to, exit)
    == ((exit != :end and may_exit_all(body, from, middle, exit))
      or (may_exit_all(body, from, middle, :end) and may_exit_all(body, middle, to, exit)))

  if from < middle { exits_by_halves(body, from + 1, middle, to, exit) }
}

proof fn joined_exits<Action: Owned + Copy>(first: [Node<Action>], second: [Node<Action>]) {
  claim every exit: Exit {
    has_exit(first + second, exit) == (has_exit(first, exit) or has_exit(second, exit))
  }
}

spec fn Fragment.stays_inside(self) -> Bool {
  is_listed(@entry, [:end, :cancel]) and lists_exits(@nodes, [:end, :cancel])
}

// Whether the nodes have the exits of a body and of its cleanup's copies for these exits.
spec fn has_joined_exits<Action: Owned + Copy>(
  nodes: [Node<Action>],
  body: Fragment<Action>,
  cleanup: Fragment<Action>,
  exits: [Exit],
) -> Bool {
  every exit: Exit {
    if exit != :cancel {
      has_exit(nodes, exit)
        == ((cleanup.entry == :exit(:end) and has_exit(body.nodes, exit))
          or (has_exit(cleanup.nodes, :end) and exits.has(exit)))
    }
  }
}

// Whether an exit from a block is routed to a cleanup's entry, or straight on if it has no steps.
spec fn enters_cleanup(link: Link, entry: Link, exit: Exit) -> Bool {
  if entry == :exit(:end) {
    link == :exit(exit)
  } else {
    link is :node(_) or link == :exit(:cancel)
  }
}

proof fn body_exits<Action: Owned + Copy>(
  placement: Placement,
  part: [Node<Action>],
  moved: [Node<Action>],
  exits: [Exit],
  entry: Link,
) {
  require only_cancels(part), lists_exits(part, exits), placement.canceled_copy is none
  require every exit in exits { enters_cleanup(placement.route(exit), entry, exit) }
  require moved.size == part.size,
    every number, node in part { placement.moves_node(node, number, moved[number]) }

  claim only_cancels(moved)
  claim every exit: Exit {
    if exit != :cancel {
      has_exit(moved, exit) == (entry == :exit(:end) and has_exit(part, exit))
    }
  }
}

proof fn copy_exits<Action: Owned + Copy>(
  placement: Placement,
  way_out: WayOut,
  canceled_copy: Int,
  part: [Node<Action>],
  moved: [Node<Action>],
) {
  require only_cancels(part),
    lists_exits(part, [:end, :cancel]),
    placement.is_cleanup_for(way_out, canceled_copy)
  require moved.size == part.size,
    every number, node in part { placement.moves_node(node, number, moved[number]) }

  claim only_cancels(moved)
  claim every exit: Exit {
    if exit != :cancel {
      has_exit(moved, exit) == (exit == way_out and has_exit(part, :end))
    }
  }
}
