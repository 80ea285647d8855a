// Proves that a statement's fragment does what the statement means. Each way of joining fragments
// places them in a larger list, and one lemma says that a placed fragment runs as it did alone.

part of fragments

// Follows the links as `play` follows the tree. A fragment doesn't know yet whether it's in a
// cleanup, where a cancel will leave the same step waiting.
pub spec fn walk<Action: Owned + Copy>(
  nodes: [Node<Action>],
  link: Link,
  input: Input,
) -> Outcome<Action> {
  decreases input.remaining()

  claim if result is :left(_, next) {
    input.at <= next <= input.replies.size and (link is :exit(_) or input.at < next)
  }

  match link {
    :exit(exit) => :left(exit, input.at)
    :node(number) => {
      node = nodes.get(number) else return :stuck
      if input.remaining() == 0 {
        return :waiting(node.step.value, node.ways_out.items(), node.enclosure)
      }

      walk(nodes, follow(node, link, input), input.from(input.at + 1))
    }
  }
}

pub spec fn follow<Action: Owned + Copy>(node: Node<Action>, here: Link, input: Input) -> Link {
  require input.remaining() > 0

  match input.replies[input.at] {
    :yes => node.next
    :no => node.if_false
    :cancel => if input.in_cleanup { here } else { node.on_cancel }
    :give_up => node.on_give_up
  }
}

pub spec fn Fragment.run(self, input: Input) -> Outcome<Action> { walk(@nodes, @entry, input) }

// Every link leads to one of the fragment's own nodes, or to an exit.
pub spec fn Fragment.is_sound(self) -> Bool {
  is_inside(@entry, @nodes.size) and links_are_inside(@nodes, @nodes.size)
}

pub spec fn links_are_inside<Action: Owned + Copy>(nodes: [Node<Action>], size: Int) -> Bool {
  every node in nodes {
    is_inside(node.next, size)
      and is_inside(node.if_false, size)
      and is_inside(node.on_cancel, size)
      and is_inside(node.on_give_up, size)
  }
}

pub spec fn is_inside(link: Link, size: Int) -> Bool {
  if link is :node(number) { number < size } else { true }
}

// Exits

spec fn is_listed(link: Link, exits: [Exit]) -> Bool {
  if link is :exit(exit) { exits.has(exit) } else { true }
}

spec fn lists_exits<Action: Owned + Copy>(nodes: [Node<Action>], exits: [Exit]) -> Bool {
  every node in nodes {
    is_listed(node.next, exits)
      and is_listed(node.if_false, exits)
      and is_listed(node.on_cancel, exits)
      and is_listed(node.on_give_up, exits)
  }
}

proof fn leaves_by_a_listed_exit<Action: Owned + Copy>(
  nodes: [Node<Action>],
  link: Link,
  exits: [Exit],
  input: Input,
) {
  require lists_exits(nodes, exits), is_listed(link, exits)
  decreases input.remaining()

  claim if walk(nodes, link, input) is :left(exit, _) { exits.has(exit) }

  if link is :node(number) and number < nodes.size and input.remaining() > 0 {
    leaves_by_a_listed_exit(
      nodes,
      follow(nodes[number], link, input),
      exits,
      input.from(input.at + 1),
    )
  }
}

proof fn never_ends<Action: Owned + Copy>(nodes: [Node<Action>], link: Link, input: Input) {
  require only_cancels(nodes), not has_exit(nodes, :end), link != :exit(:end)
  decreases input.remaining()

  claim walk(nodes, link, input) is not :left(:end, _)

  if link is :node(number) and number < nodes.size and input.remaining() > 0 {
    never_ends(nodes, follow(nodes[number], link, input), input.from(input.at + 1))
  }
}

// Placing

spec fn Placement.route(self, exit: Exit) -> Link { @routes.get(exit) else :exit(exit) }

spec fn Placement.only_routes_end(self) -> Bool {
  every exit: Exit { @routes.has(exit) == (exit == :end) }
}

spec fn Placement.moves(self, from: Link, to: Link) -> Bool {
  match from {
    :node(number) => to is :node(moved) and moved == @offset + number
    :exit(exit) => to == @route(exit)
  }
}

spec fn Placement.moves_node<Action: Owned + Copy>(
  self,
  from: Node<Action>,
  number: Int,
  to: Node<Action>,
) -> Bool {
  identical(to.step, from.step)
    and identical(
      to.enclosure,
      if from.enclosure is :no_block and from.step.kind is :pause {
        @enclosure
      } else {
        from.enclosure
      },
    )
    and @notes_way_out(from, to)
    and @moves(from.next, to.next)
    and @moves(from.if_false, to.if_false)
    and @moves(from.on_give_up, to.on_give_up)
    and if @canceled_copy is some(offset) {
      to.on_cancel is :node(twin) and twin == offset + number
    } else {
      @moves(from.on_cancel, to.on_cancel)
    }
}

// Whether it's for anything but a copy of a cleanup.
spec fn Placement.is_plain(self) -> Bool { @canceled_copy is none and @way_out is none }

spec fn Placement.puts<Action: Owned + Copy>(
  self,
  part: [Node<Action>],
  nodes: [Node<Action>],
) -> Bool {
  @offset + part.size <= nodes.size
    and every number, node in part { @moves_node(node, number, nodes[@offset + number]) }
}

// A placed fragment runs as it did alone, and then goes where its exit was routed.
proof fn runs_in_place<Action: Owned + Copy>(
  placement: Placement,
  part: [Node<Action>],
  from: Link,
  nodes: [Node<Action>],
  to: Link,
  input: Input,
) {
  require links_are_inside(part, part.size), is_inside(from, part.size)
  require placement.puts(part, nodes), placement.moves(from, to)
  require placement.is_plain()
  decreases input.remaining()

  spec alone = walk(part, from, input)
  claim identical(
    walk(nodes, to, input),
    if alone is :left(exit, next) {
      walk(nodes, placement.route(exit), input.from(next))
    } else {
      within(placement.enclosure, alone)
    },
  )

  if from is :node(number) and input.remaining() > 0 {
    next_from = follow(part[number], from, input)
    next_to = follow(nodes[placement.offset + number], to, input)
    runs_in_place(placement, part, next_from, nodes, next_to, input.from(input.at + 1))
  }
}

// Sequences

spec fn run_chain<Action: Owned + Copy>(
  first: Fragment<Action>,
  second: Fragment<Action>,
  input: Input,
) -> Outcome<Action> {
  outcome = first.run(input)
  if outcome is :left(:end, next) { second.run(input.from(next)) } else { outcome }
}

proof fn chains<Action: Owned + Copy>(
  whole: Fragment<Action>,
  first: Fragment<Action>,
  second: Fragment<Action>,
  early: Placement,
  late: Placement,
  input: Input,
) {
  require first.is_sound(), second.is_sound()
  require early.puts(first.nodes, whole.nodes), late.puts(second.nodes, whole.nodes)
  require early.is_plain(), late.is_plain(), late.routes.size == 0
  require early.enclosure is :no_block, late.enclosure is :no_block
  require early.moves(first.entry, whole.entry), late.moves(second.entry, early.route(:end))
  require early.only_routes_end()

  claim identical(whole.run(input), run_chain(first, second, input))

  runs_in_place(early, first.nodes, first.entry, whole.nodes, whole.entry, input)
  if first.run(input) is :left(:end, next) {
    runs_in_place(
      late,
      second.nodes,
      second.entry,
      whole.nodes,
      early.route(:end),
      input.from(next),
    )
  }
}

proof fn plays_by_halves<Action: Owned + Copy>(
  body: [Statement<Action>],
  from: Int,
  middle: Int,
  to: Int,
  input: Input,
) {
  require 0 <= from <= middle <= to <= body.size
  decreases middle - from

  spec first = play_all(body, from, middle, input)
  claim identical(
    play_all(body, from, to, input),
    if first is :left(:end, next) { play_all(body, middle, to, input.from(next)) } else { first },
  )

  if from < middle and play(body[from], input) is :left(:end, next) {
    plays_by_halves(body, from + 1, middle, to, input.from(next))
  }
}

// Steps and branches

spec fn is_new_node<Action: Owned + Copy>(node: Node<Action>, step: Step<Action>) -> Bool {
  identical(node.step.value, step)
    and node.enclosure is :no_block
    and node.ways_out.items().size == 0
    and node.on_cancel == :exit(:cancel)
    and node.on_give_up == :exit(:cancel)
}

proof fn asks_first<Action: Owned + Copy>(nodes: [Node<Action>], step: Step<Action>, input: Input) {
  require nodes.size > 0, is_new_node(nodes[0], step)
  decreases input.remaining()

  spec asked = ask(step, input)
  claim identical(
    walk(nodes, :node(0), input),
    if asked is :left(:end, next) {
      walk(
        nodes,
        if input.replies[next - 1] is :yes { nodes[0].next } else { nodes[0].if_false },
        input.from(next),
      )
    } else {
      asked
    },
  )

  if input.remaining() > 0 { asks_first(nodes, step, input.from(input.at + 1)) }
}

spec fn run_fork<Action: Owned + Copy>(
  test: Step<Action>,
  if_true: Fragment<Action>,
  if_false: Fragment<Action>,
  input: Input,
) -> Outcome<Action> {
  outcome = ask(test, input)
  :left(:end, next) = outcome else return outcome
  if input.replies[next - 1] is :yes {
    if_true.run(input.from(next))
  } else {
    if_false.run(input.from(next))
  }
}

proof fn forks<Action: Owned + Copy>(
  nodes: [Node<Action>],
  test: Step<Action>,
  if_true: Fragment<Action>,
  if_false: Fragment<Action>,
  early: Placement,
  late: Placement,
  input: Input,
) {
  require if_true.is_sound(), if_false.is_sound(), nodes.size > 0, is_new_node(nodes[0], test)
  require early.puts(if_true.nodes, nodes), late.puts(if_false.nodes, nodes)
  require early.moves(if_true.entry, nodes[0].next), late.moves(if_false.entry, nodes[0].if_false)
  require early.is_plain(), early.routes.size == 0, early.enclosure is :no_block
  require late.is_plain(), late.routes.size == 0, late.enclosure is :no_block

  claim identical(walk(nodes, :node(0), input), run_fork(test, if_true, if_false, input))

  // The first node asks the test, and then the side that's chosen runs in its place.
  asks_first(nodes, test, input)
  if ask(test, input) is :left(:end, next) {
    runs_in_place(early, if_true.nodes, if_true.entry, nodes, nodes[0].next, input.from(next))
    runs_in_place(late, if_false.nodes, if_false.entry, nodes, nodes[0].if_false, input.from(next))
  }
}

// Loops

// One round of the loop, and then the whole loop again if it goes on.
spec fn run_round<Action: Owned + Copy>(
  name: Text,
  body: Fragment<Action>,
  whole: Fragment<Action>,
  input: Input,
) -> Outcome<Action> {
  outcome = body.run(input)
  :left(exit, next) = outcome else return outcome
  if exit == :leave(name) { return :left(:end, next) }
  if exit != :end and exit != :again(name) { return outcome }
  whole.run(input.from(next))
}

proof fn repeats<Action: Owned + Copy>(
  name: Text,
  statement: Statement<Action>,
  body: Fragment<Action>,
  whole: Fragment<Action>,
  input: Input,
) {
  require statement is :repeat(label, inner)
    and label == name
    and every each: Input { identical(body.run(each), play(inner, each)) }
  require every each: Input {
    identical(whole.run(each), run_round(name, body, whole, each))
  }

  require body.entry != :exit(:end), body.entry != :exit(:again(name))
  decreases input.remaining()

  claim identical(whole.run(input), play(statement, input))

  if body.run(input) is :left(_, next) and next > input.at {
    repeats(name, statement, body, whole, input.from(next))
  }
}

// Cleanups

spec fn run_protected<Action: Owned + Copy>(
  body: Fragment<Action>,
  cleanup: Fragment<Action>,
  label: Text?,
  input: Input,
) -> Outcome<Action> {
  outcome = body.run(input)
  :left(exit, next) = outcome else return within(enclosure_of(label, false), outcome)
  cleaning = within(enclosure_of(label, true), cleanup.run(input.for_cleanup(next)))
  after_cleanup(exit, cleaning, input.from(next))
}

spec fn Placement.is_cleanup_for(self, exit: Exit, canceled_copy: Int) -> Bool {
  @only_routes_end()
    and @route(:end) == :exit(exit)
    and @way_out == exit
    and @canceled_copy is some(offset)
    and offset == canceled_copy
}

spec fn are_laid_out(
  copies: [Placement],
  body_size: Int,
  cleanup_size: Int,
  exits: [Exit],
) -> Bool {
  copies.size == exits.size and every index, placement in copies {
    placement.offset == body_size + index * cleanup_size
      and placement.is_cleanup_for(exits[index], copies[copies.size - 1].offset)
  }
}

// A copy of a cleanup runs as the cleanup does, though a cancel moves it to the canceled copy.
proof fn cleans_up<Action: Owned + Copy>(
  placement: Placement,
  exit: Exit,
  canceled: Placement,
  part: [Node<Action>],
  from: Link,
  nodes: [Node<Action>],
  to: Link,
  input: Input,
) {
  require links_are_inside(part, part.size), is_inside(from, part.size), placement.moves(from, to)
  require placement.puts(part, nodes), placement.is_cleanup_for(exit, canceled.offset)
  require canceled.puts(part, nodes), canceled.is_cleanup_for(:cancel, canceled.offset)
  require identical(canceled.enclosure, placement.enclosure)
  decreases input.remaining()

  claim identical(
    walk(nodes, to, input),
    after_cleanup(
      exit,
      within(placement.enclosure, walk(part, from, input.for_cleanup(input.at))),
      input,
    ),
  )

  if from is :node(number) and input.remaining() > 0 {
    next_from = follow(part[number], from, input.for_cleanup(input.at))
    next_to = follow(nodes[placement.offset + number], to, input)
    rest = input.from(input.at + 1)
    if input.replies[input.at] is :cancel and not input.in_cleanup {
      cleans_up(canceled, :cancel, canceled, part, next_from, nodes, next_to, rest)
    } else {
      cleans_up(placement, exit, canceled, part, next_from, nodes, next_to, rest)
    }
  }
}

proof fn protects<Action: Owned + Copy>(
  whole: Fragment<Action>,
  body: Fragment<Action>,
  cleanup: Fragment<Action>,
  label: Text?,
  exits: [Exit],
  inner: Placement,
  copies: [Placement],
  input: Input,
) {
  require body.is_sound(),
    cleanup.is_sound(),
    lists_exits(body.nodes, exits),
    is_listed(body.entry, exits)
  require inner.puts(body.nodes, whole.nodes),
    inner.moves(body.entry, whole.entry),
    inner.is_plain(),
    identical(inner.enclosure, enclosure_of(label, false))
  require exits.size > 0, copies.size == exits.size
  require exits[exits.size - 1] == :cancel
  require every index, placement in copies {
    placement.puts(cleanup.nodes, whole.nodes)
      and placement.is_cleanup_for(exits[index], copies[copies.size - 1].offset)
      and identical(placement.enclosure, enclosure_of(label, true))
      and placement.moves(cleanup.entry, inner.route(exits[index]))
  }

  claim identical(whole.run(input), run_protected(body, cleanup, label, input))

  runs_in_place(inner, body.nodes, body.entry, whole.nodes, whole.entry, input)
  leaves_by_a_listed_exit(body.nodes, body.entry, exits, input)
  if body.run(input) is :left(exit, next) {
    if exits.find(exit) is some(index) {
      cleans_up(
        copies[index],
        exit,
        copies[copies.size - 1],
        cleanup.nodes,
        cleanup.entry,
        whole.nodes,
        inner.route(exit),
        input.from(next),
      )
    }
  }
}
