// Flattens a tree of statements from the leaves up. Each statement becomes a fragment, which is a
// list of nodes with some links left open as exits. The statement around it moves those nodes into
// its own list, and connects the exits that it's responsible for.

part proofs/fragments, proofs/exits, proofs/copies

import ./spec/faults { has_bad_part, is_empty_loop, is_over_limit, may_exit, may_exit_all }
import ./spec/faults { most_states, no_replies, possible_exits, times_written }
import ./spec/meaning {
  Input, Outcome, after_cleanup, ask, enclosure_of, play, play_all, weight, within,
}
import ./pausable { Block, ScriptError, Statement, Step, WayOut }
import ./ways_out { WaysOut, needs_ways_out }

// How a statement is left. `end` is by running past its last step. Saves store these cases by name.
pub type Exit = end | finish | cancel | leave(Text) | again(Text)

pub type Link = node(Size) | exit(Exit)

// The nearest block around a pause. No label is written twice, so a labeled block stands for all
// those around it too.
pub type Enclosure = no_block | unlabeled | labeled(Frozen<Block>)

fn Enclosure.of(block_label: Text?, in_cleanup: Bool) -> Enclosure {
  label = block_label else return :unlabeled
  :labeled(Frozen.of(Block { label, in_cleanup }))
}

pub data Node<Action: Owned + Copy> {
  step: Frozen<Step<Action>>,
  next: Link,
  if_false: Link,
  on_cancel: Link,
  on_give_up: Link,
  enclosure: Enclosure = :no_block,
  ways_out: WaysOut = WaysOut(),
}

// The entry is an exit if the statement is left before it reaches a step.
pub data Fragment<Action: Owned + Copy> { entry: Link, nodes: List<Node<Action>> }

// Where a fragment goes in a larger one: the number that its first node gets, and the links that
// replace some of its exits. Its other exits stay open. A block's body or cleanup has an enclosure
// for the pauses that have none yet. A copy of a cleanup also has the offset of the copy that ends
// in a cancel, and the way out of the block that it's for.
data Placement {
  offset: Size,
  routes: Map<Exit, Link> = Map(),
  enclosure: Enclosure = :no_block,
  canceled_copy: Size? = none,
  way_out: WayOut? = none,
}

// `held` counts the nodes of the fragments that are waiting to be joined to this one. They count
// toward `max_states` too, or each level of the tree could hold that many.
pub fn flatten<Action: Owned + Copy>(
  statement: Statement<Action>,
  held: Size,
  max_states: Int,
) -> Fragment<Action> {
  proved require held <= max(max_states, 0)
  decreases (weight(statement), 0)

  claim terminates
  claim if succeeds { result.is_sound() }
  claim if succeeds {
    every input: Input { identical(result.run(input), play(statement, input)) }
  }

  claim if succeeds { result.is_tidy() }
  claim if succeeds {
    every exit: Exit {
      if exit != :cancel { result.has_exit(exit) == may_exit(statement, exit) }
    }
  }

  claim if succeeds {
    result.nodes.size <= min(max_states - held, most_states(statement))
  }

  claim if fails :too_many_states(_) { max_states < held + most_states(statement) }
  claim if succeeds {
    every fault: ScriptError { not has_bad_part(statement, fault) }
  }

  claim if fails ScriptError(fault) {
    is_over_limit(fault, max_states) or has_bad_part(statement, fault)
  }

  claim if succeeds {
    every wanted: PauseCopy {
      count_copies(result.nodes, wanted) <= times_written(statement, wanted.label)
    }
  }

  fragment: Fragment<Action> = match statement {
    :act(action, reads, writes) => single(Step { kind: :act, action, reads, writes })
    :pause(action, writes, label) => single(Step { kind: :pause, action, reads: [], writes, label })
    // allow(deep-input): `compile` has refused a tree that's deeper than `max_depth`.
    :sequence(body) => flatten_all(body, 0, body.size, held, max_states)
    :branch(action, reads, if_true, if_false) => {
      test = Step { kind: :test, action, reads, writes: [] }
      first = flatten(if_true, held, max_states)
      fork(test, first, flatten(if_false, held + first.nodes.size, max_states))
    }
    :repeat(name, body) => {
      round = flatten(body, held, max_states)
      prove is_empty_loop(name, body)
        == (round.entry == :exit(:end) or round.entry == :exit(:again(name)))

      whole = looped(name, round)
      prove every input: Input { identical(whole.run(input), play(statement, input)) } by {
        repeats(name, statement, round, whole, input)
      }

      whole
    }
    :leave(name) => jump(:leave(name))
    :again(name) => jump(:again(name))
    :finish => jump(:finish)
    :protect(body, cleanup, label) => {
      block = flatten(body, held, max_states)
      steps = flatten(cleanup, held + block.nodes.size, max_states)
      spec possible = possible_exits(body)
      prove every exit: Exit {
        if exit != :cancel and block.has_exit(exit) { possible.has(exit) }
      } by {
        faults.is_a_possible_exit(body, exit)
      }

      protected(block, steps, label, max_states, proof_only(possible))
    }
  }

  check_size(held + fragment.nodes.size, max_states)
  fragment
}

// Joins by halves, since adding one statement at a time would move the early nodes once for each.
fn flatten_all<Action: Owned + Copy>(
  body: [Statement<Action>],
  from: Size,
  to: Size,
  held: Size,
  max_states: Int,
) -> Fragment<Action> {
  require from <= to <= body.size
  proved require held <= max(max_states, 0)
  decreases (body.sum(statement => weight(statement)), to - from)

  claim if succeeds { result.is_sound() }
  claim if succeeds {
    every input: Input {
      identical(result.run(input), play_all(body, from, to, input))
    }
  }

  claim if succeeds { result.is_tidy() }
  claim if succeeds {
    every exit: Exit {
      if exit != :cancel { result.has_exit(exit) == may_exit_all(body, from, to, exit) }
    }
  }

  claim if succeeds {
    every index in from..to {
      every fault: ScriptError { not has_bad_part(body[index], fault) }
    }
  }

  claim if fails ScriptError(fault) {
    is_over_limit(fault, max_states) or any index in from..to { has_bad_part(body[index], fault) }
  }

  spec most = body[from..to].sum(inner => most_states(inner))
  claim if succeeds { result.nodes.size <= min(max(max_states, 0) - held, most) }
  claim if fails :too_many_states(_) { max_states < held + most }

  claim if succeeds {
    every wanted: PauseCopy {
      count_copies(result.nodes, wanted)
        <= body[from..to].sum(inner => times_written(inner, wanted.label))
    }
  }

  if from == to { return jump(:end) }
  if to - from == 1 { return flatten(body[from], held, max_states) }
  middle = from + (to - from) / 2
  first = flatten_all(body, from, middle, held, max_states)
  fragment = chain(first, flatten_all(body, middle, to, held + first.nodes.size, max_states))
  prove every input: Input {
    identical(fragment.run(input), play_all(body, from, to, input))
  } by {
    plays_by_halves(body, from, middle, to, input)
  }

  prove every exit: Exit {
    if exit != :cancel {
      fragment.has_exit(exit) == may_exit_all(body, from, to, exit)
    }
  } by {
    exits_by_halves(body, from, middle, to, exit)
  }

  check_size(held + fragment.nodes.size, max_states)
  fragment
}

fn check_size(size: Int, max_states: Int) {
  if size > max_states { fail ScriptError.too_many_states(max_states) }
}

fn jump<Action: Owned + Copy>(take exit: Exit) -> Fragment<Action> {
  Fragment { entry: :exit(exit), nodes: [] }
}

fn single<Action: Owned + Copy>(take step: Step<Action>) -> Fragment<Action> {
  claim result.is_sound()
  claim every input: Input { identical(result.run(input), ask(old step, input)) } by {
    asks_first(result.nodes, old step, input)
  }

  claim result.is_tidy() and result.nodes.size == 1
  claim every exit: Exit { result.has_exit(exit) == (exit == :end) }
  claim every wanted: PauseCopy {
    count_copies(result.nodes, wanted) <= Int((old step).label == wanted.label)
  }

  Fragment { entry: :node(0), nodes: [new_node(step, :exit(:end), :exit(:end))] }
}

fn new_node<Action: Owned + Copy>(
  take step: Step<Action>,
  take next: Link,
  take if_false: Link,
) -> Node<Action> {
  Node {
    step: Frozen.of(step),
    next,
    if_false,
    on_cancel: :exit(:cancel),
    on_give_up: :exit(:cancel),
  }
}

fn chain<Action: Owned + Copy>(
  first: Fragment<Action>,
  second: Fragment<Action>,
) -> Fragment<Action> {
  proved require first.is_sound() and second.is_sound()
  claim result.is_sound()
  claim every input: Input {
    identical(result.run(input), run_chain(first, second, input))
  }

  proved require first.is_tidy() and second.is_tidy()
  claim result.is_tidy()
  claim every exit: Exit {
    if exit != :cancel {
      result.has_exit(exit)
        == ((exit != :end and first.has_exit(exit))
          or (first.has_exit(:end) and second.has_exit(exit)))
    }
  }

  claim result.nodes.size <= first.nodes.size + second.nodes.size
  claim every wanted: PauseCopy {
    count_copies(result.nodes, wanted)
      <= count_copies(first.nodes, wanted) + count_copies(second.nodes, wanted)
  }

  // Steps that can't be reached get no states.
  if not first.may_end() {
    prove every input: Input { first.run(input) is not :left(:end, _) } by {
      never_ends(first.nodes, first.entry, input)
    }

    return first
  }

  late = Placement { offset: first.nodes.size }
  early = Placement { offset: 0, routes: end_route(late.link(second.entry)) }
  whole = Fragment {
    entry: early.link(first.entry),
    nodes: first.placed(early) + second.placed(late),
  }

  prove every input: Input { identical(whole.run(input), run_chain(first, second, input)) } by {
    chains(whole, first, second, early, late, input)
  }

  whole
}

fn fork<Action: Owned + Copy>(
  take test: Step<Action>,
  if_true: Fragment<Action>,
  if_false: Fragment<Action>,
) -> Fragment<Action> {
  proved require if_true.is_sound() and if_false.is_sound()
  claim result.is_sound()
  claim every input: Input {
    identical(result.run(input), run_fork(old test, if_true, if_false, input))
  }

  proved require if_true.is_tidy() and if_false.is_tidy()
  claim result.is_tidy()
  claim every exit: Exit {
    result.has_exit(exit) == (if_true.has_exit(exit) or if_false.has_exit(exit))
  }

  claim result.nodes.size == 1 + if_true.nodes.size + if_false.nodes.size
  proved require test.label is none
  claim every wanted: PauseCopy {
    count_copies(result.nodes, wanted)
      == count_copies(if_true.nodes, wanted) + count_copies(if_false.nodes, wanted)
  }

  early = Placement { offset: 1 }
  late = Placement { offset: 1 + if_true.nodes.size }
  var nodes: List<Node<Action>> = [
    new_node(test, early.link(if_true.entry), late.link(if_false.entry)),
  ]
  nodes.append(if_true.placed(early))
  nodes.append(if_false.placed(late))
  prove every input: Input {
    identical(walk(nodes, :node(0), input), run_fork(old test, if_true, if_false, input))
  } by {
    forks(nodes, old test, if_true, if_false, early, late, input)
  }

  Fragment { entry: :node(0), nodes }
}

fn looped<Action: Owned + Copy>(name: Text, body: Fragment<Action>) -> Fragment<Action> {
  proved require body.is_sound()
  claim fails == (body.entry == :exit(:end) or body.entry == :exit(:again(name)))
  claim if fails ScriptError(fault) { fault == :empty_loop(name) }
  claim if succeeds { result.is_sound() }
  claim if succeeds {
    every input: Input {
      identical(result.run(input), run_round(name, body, result, input))
    }
  }

  proved require body.is_tidy()
  claim if succeeds { result.is_tidy() and result.nodes.size == body.nodes.size }
  claim if succeeds {
    every exit: Exit {
      result.has_exit(exit)
        == if exit == :end {
          body.has_exit(:leave(name))
        } else {
          exit != :leave(name) and exit != :again(name) and body.has_exit(exit)
        }
    }
  }

  claim if succeeds {
    every wanted: PauseCopy {
      count_copies(result.nodes, wanted) == count_copies(body.nodes, wanted)
    }
  }

  // The stepper would have nothing to ask for, and would never return to its caller.
  if body.entry == :exit(:end) or body.entry == :exit(:again(name)) {
    fail ScriptError.empty_loop(name)
  }

  var routes = end_route(body.entry)
  routes[:again(name)] = body.entry
  routes[:leave(name)] = :exit(:end)

  placement = Placement { offset: 0, routes }
  whole = Fragment { entry: placement.link(body.entry), nodes: body.placed(placement) }
  prove every input: Input {
    identical(whole.run(input), run_round(name, body, whole, input))
  } by {
    runs_in_place(placement, body.nodes, body.entry, whole.nodes, whole.entry, input)
  }

  whole
}

// The cleanup is copied once for each way out of the body, so that a state's number alone says
// where the script goes afterward, and which variables it needs there.
fn protected<Action: Owned + Copy>(
  body: Fragment<Action>,
  cleanup: Fragment<Action>,
  label: Text?,
  max_states: Int,
  possible: ProofOnly<[Exit]>,
) -> Fragment<Action> {
  proved require body.is_sound() and cleanup.is_sound()
  claim if succeeds { result.is_sound() }
  claim if succeeds {
    every input: Input {
      identical(result.run(input), run_protected(body, cleanup, label, input))
    }
  }

  proved require body.is_tidy() and cleanup.is_tidy()
  claim if succeeds { result.is_tidy() }
  claim if succeeds {
    every exit: Exit {
      if exit != :cancel {
        result.has_exit(exit) == (body.has_exit(exit) and cleanup.has_exit(:end))
      }
    }
  }

  spec escapes = any exit: Exit { exit != :end and exit != :cancel and cleanup.has_exit(exit) }
  claim if succeeds { not escapes }
  claim if fails ScriptError(fault) {
    is_over_limit(fault, max_states) or (fault == :exit_from_cleanup and escapes)
  }

  // `possible` has the body's exits, to say how large the result can be.
  proved require every exit: Exit {
    if exit != :cancel and body.has_exit(exit) { possible.has(exit) }
  }

  spec most = body.nodes.size + (possible.size + 1) * cleanup.nodes.size
  claim if succeeds { result.nodes.size <= most }
  claim if fails :too_many_states(_) { max_states < most }

  // Each copy of the cleanup has a way out of its own.
  claim if succeeds {
    every wanted: PauseCopy {
      count_copies(result.nodes, wanted)
        <= count_copies(body.nodes, wanted) + count_copies(cleanup.nodes, wanted.inner())
    }
  }

  check_stays_inside(cleanup)
  exits = exits_needing_copies(body)
  proof pigeonhole(exits[..exits.size - 1], exit => exit, possible)
  prove exits.size * cleanup.nodes.size <= (possible.size + 1) * cleanup.nodes.size
  check_size(body.nodes.size + exits.size * cleanup.nodes.size, max_states)

  copies = lay_out_copies(body.nodes.size, cleanup.nodes.size, exits, label)
  inner = Placement {
    offset: 0,
    routes: routes_to_copies(exits, copies, cleanup.entry),
    enclosure: Enclosure.of(label, in_cleanup: false),
  }

  nodes = join_copies(body, inner, cleanup, exits, copies)
  whole = Fragment { entry: inner.link(body.entry), nodes }
  prove every input: Input {
    identical(whole.run(input), run_protected(body, cleanup, label, input))
  } by {
    protects(whole, body, cleanup, label, exits, inner, copies, input)
  }

  whole
}

// An exit from a cleanup would skip the rest of it, and could undo a cancel.
fn check_stays_inside<Action: Owned + Copy>(cleanup: Fragment<Action>) {
  if cleanup.exits().any(exit => exit != :end and exit != :cancel) {
    fail ScriptError.exit_from_cleanup
  }
}

// The last copy is for a cancel, which can arrive during the cleanup even if the body has no step.
fn exits_needing_copies<Action: Owned + Copy>(body: Fragment<Action>) -> List<Exit> {
  var exits = body.exits()
  exits.retain(exit => exit != :cancel)
  exits.push(:cancel)
  exits
}

// Places a copy of the cleanup for each exit, one after another, following the body.
fn lay_out_copies(
  body_size: Size,
  cleanup_size: Size,
  exits: [Exit],
  label: Text?,
) -> List<Placement> {
  proved require exits.size > 0
  claim are_laid_out(result, body_size, cleanup_size, exits)
  claim every placement in result { identical(placement.enclosure, enclosure_of(label, true)) }

  enclosure = Enclosure.of(label, in_cleanup: true)
  canceled_copy = body_size + (exits.size - 1) * cleanup_size
  List.filled_by(exits.size, index => Placement {
    offset: body_size + index * cleanup_size,
    routes: end_route(:exit(exits[index])),
    enclosure,
    canceled_copy,
    way_out: exits[index],
  })
}

// Leads each of the body's exits to the entry of its own copy of the cleanup.
fn routes_to_copies(exits: [Exit], copies: [Placement], entry: Link) -> Map<Exit, Link> {
  proved require copies.size == exits.size and exits.all_distinct(exit => exit)
  claim every index, exit in exits {
    result.get(exit) is some(to) and copies[index].moves(entry, to)
  }

  var routes = Map<Exit, Link>()
  for index, exit in exits { routes[exit] = copies[index].link(entry) }

  routes
}

// Returns the nodes of the body, and then those of each copy of the cleanup.
fn join_copies<Action: Owned + Copy>(
  body: Fragment<Action>,
  inner: Placement,
  cleanup: Fragment<Action>,
  exits: [Exit],
  copies: [Placement],
) -> List<Node<Action>> {
  proved require body.is_sound() and body.is_tidy() and lists_exits(body.nodes, exits)
  proved require cleanup.is_sound() and cleanup.is_tidy() and cleanup.stays_inside()
  proved require are_laid_out(copies, body.nodes.size, cleanup.nodes.size, exits)
  proved require exits.all_distinct(exit => exit) and inner.offset == 0 and inner.is_plain()
  proved require every index, exit in exits {
    copies[index].moves(cleanup.entry, inner.route(exit))
  }

  spec size = body.nodes.size + exits.size * cleanup.nodes.size
  claim result.size == size and links_are_inside(result, size) and only_cancels(result)
  claim inner.puts(body.nodes, result)
  claim every placement in copies { placement.puts(cleanup.nodes, result) }
  claim has_joined_exits(result, body, cleanup, exits)
  claim has_joined_pauses(result, body, cleanup, exits)

  prove every placement in copies { placement.offset + cleanup.nodes.size <= size }
  prove every exit in exits { is_inside(inner.route(exit), size) }
  prove every exit in exits { enters_cleanup(inner.route(exit), cleanup.entry, exit) }
  var nodes = body.placed(inner)
  proof body_exits(inner, body.nodes, nodes, exits, cleanup.entry)
  for index, placement in copies {
    invariant nodes.size == body.nodes.size + index * cleanup.nodes.size
    invariant inner.puts(body.nodes, nodes) and links_are_inside(nodes, size)

    // Each copy so far is where its placement says.
    invariant every done in 0..index { copies[done].puts(cleanup.nodes, nodes) }
    invariant only_cancels(nodes) and has_joined_exits(nodes, body, cleanup, exits[..index])
    invariant has_joined_pauses(nodes, body, cleanup, exits[..index])

    moved = cleanup.placed(placement)
    proof counts_joined(nodes, moved)
    prove placement.way_out == exits[index] and not exits[..index].has(exits[index])
    proof copy_exits(placement, exits[index], copies[copies.size - 1].offset, cleanup.nodes, moved)
    proof joined_exits(nodes, moved)
    nodes.append(moved)
  }

  nodes
}

// Returns each way that the fragment can be left, once.
pub fn Fragment.exits(self) -> List<Exit> {
  claim is_listed(@entry, result) and lists_exits(@nodes, result)
  claim result.all_distinct(exit => exit)
  claim if @is_tidy() {
    every exit in result { exit == :cancel or @has_exit(exit) }
  }

  var exits = Set<Exit>()
  note_exit(edit exits, @entry)
  for number, node in @nodes {
    invariant is_listed(@entry, exits.keys()) and lists_exits(@nodes[..number], exits.keys())
    invariant if @is_tidy() {
      every exit in exits { exit == :cancel or @has_exit(exit) }
    }

    note_exit(edit exits, node.next)
    note_exit(edit exits, node.if_false)
    note_exit(edit exits, node.on_cancel)
    note_exit(edit exits, node.on_give_up)
  }

  exits.into_list()
}

fn note_exit(edit exits: Set<Exit>, link: Link) {
  if link is :exit(exit) { exits.add(exit) }
}

fn Fragment.may_end(self) -> Bool {
  claim result == @has_exit(:end)

  @entry is :exit(:end)
    or @nodes.any(node => node.next is :exit(:end) or node.if_false is :exit(:end))
}

fn end_route(take to: Link) -> Map<Exit, Link> {
  var routes = Map<Exit, Link>()
  routes[:end] = to
  routes
}

fn Fragment.placed(self, placement: Placement) -> List<Node<Action>> {
  claim result.size == @nodes.size
  claim every number, node in @nodes { placement.moves_node(node, number, result[number]) }
  claim every wanted: PauseCopy {
    count_copies(result, wanted) == placement.count_placed(@nodes, wanted)
  }

  List.filled_by(@nodes.size, number => placement.node(@nodes[number], number))
}

fn Placement.node<Action: Owned + Copy>(self, node: Node<Action>, number: Size) -> Node<Action> {
  is_bare_pause = node.enclosure is :no_block and node.step.kind is :pause
  enclosure = if is_bare_pause { @enclosure } else { node.enclosure }
  Node {
    step: node.step,
    next: @link(node.next),
    if_false: @link(node.if_false),
    // A cancel doesn't cut a cleanup short. It moves to the same step in the canceled copy.
    on_cancel: if @canceled_copy is some(offset) {
      :node(offset + number)
    } else {
      @link(node.on_cancel)
    },
    on_give_up: @link(node.on_give_up),
    enclosure,
    ways_out: if @way_out is some(way_out) and needs_ways_out(node.step.value, enclosure) {
      node.ways_out.inside(way_out)
    } else {
      node.ways_out
    },
  }
}

fn Placement.link(self, link: Link) -> Link {
  claim @moves(link, result)

  match link {
    :node(number) => :node(@offset + number)
    :exit(exit) => @routes.get(exit) else link
  }
}
