// Proves that a pause's ways out tell its copies apart, by counting the nodes that have the same
// ones.

part of fragments

pub spec data PauseCopy { label: Text, ways_out: List<WayOut> }

pub spec fn is_copy<Action: Owned + Copy>(node: Node<Action>, wanted: PauseCopy) -> Bool {
  node.step.label == wanted.label and node.ways_out.items() == wanted.ways_out
}

pub spec fn count_copies<Action: Owned + Copy>(nodes: [Node<Action>], wanted: PauseCopy) -> Int {
  claim result >= 0

  nodes.count(node => is_copy(node, wanted))
}

// The same pause, as it was before the outermost cleanup around it was exits.
spec fn PauseCopy.inner(self) -> PauseCopy {
  PauseCopy { ..self, ways_out: @ways_out[..max(@ways_out.size - 1, 0)] }
}

spec fn Placement.notes_way_out<Action: Owned + Copy>(
  self,
  from: Node<Action>,
  to: Node<Action>,
) -> Bool {
  to.step.label == from.step.label
    and to.ways_out.items()
      == if @way_out is some(way_out)
          and (from.step.label is not none or to.enclosure is :labeled(_)) {
            from.ways_out.items() + [way_out]
          } else {
            from.ways_out.items()
          }
}

spec fn Placement.count_placed<Action: Owned + Copy>(
  self,
  part: [Node<Action>],
  wanted: PauseCopy,
) -> Int {
  way_out = @way_out else return count_copies(part, wanted)
  if wanted.ways_out.last() == way_out { count_copies(part, wanted.inner()) } else { 0 }
}

// Whether the nodes have the pauses of a body and of its cleanup's copies for these exits.
spec fn has_joined_pauses<Action: Owned + Copy>(
  nodes: [Node<Action>],
  body: Fragment<Action>,
  cleanup: Fragment<Action>,
  exits: [Exit],
) -> Bool {
  every wanted: PauseCopy {
    count_copies(nodes, wanted)
      == count_copies(body.nodes, wanted)
        + if wanted.ways_out.last() is some(way_out) and exits.has(way_out) {
          count_copies(cleanup.nodes, wanted.inner())
        } else {
          0
        }
  }
}

proof fn counts_joined<Action: Owned + Copy>(first: [Node<Action>], second: [Node<Action>]) {
  claim every wanted: PauseCopy {
    count_copies(first + second, wanted)
      == count_copies(first, wanted) + count_copies(second, wanted)
  }
}

pub proof fn counts_two<Action: Owned + Copy>(
  nodes: [Node<Action>],
  first: Int,
  second: Int,
  wanted: PauseCopy,
) {
  require 0 <= first < second < nodes.size,
    is_copy(nodes[first], wanted),
    is_copy(nodes[second], wanted)

  claim count_copies(nodes, wanted) >= 2
}
