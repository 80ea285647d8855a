// Flattens a tree of statements from the leaves up. Each statement becomes a fragment, which is a
// list of nodes with some links left open as exits. The statement around it moves those nodes into
// its own list, and connects the exits that it's responsible for.

import ./pausable { ScriptError, Statement, Step }

// How a statement is left. `end` is by running past its last step.
pub type Exit = end | finish | cancel | leave(Text) | again(Text)

pub type Link = node(Size) | exit(Exit)

pub data Node<Action: Owned + Copy> {
  step: Frozen<Step<Action>>,
  next: Link,
  if_false: Link,
  on_cancel: Link,
  on_give_up: Link,
}

// The entry is an exit if the statement is left before it reaches a step.
pub data Fragment<Action: Owned + Copy> { entry: Link, nodes: List<Node<Action>> }

// Where a fragment goes in a larger one: the number that its first node gets, and the links that
// replace some of its exits. Its other exits stay open. A copy of a cleanup also has the offset of
// the copy that ends in a cancel.
data Placement { offset: Size, routes: List<Route> = [], canceled_copy: Size? = none }

data Route { exit: Exit, to: Link }

pub fn flatten<Action: Owned + Copy>(
  statement: Statement<Action>,
  max_states: Int,
) -> Fragment<Action> {
  fragment: Fragment<Action> = match statement {
    :act(action, reads, writes) => single(Step { kind: :act, action, reads, writes })
    :pause(action, writes) => single(Step { kind: :pause, action, reads: [], writes })
    :sequence(body) => flatten_all(body, 0, body.size, max_states)
    :branch(action, reads, if_true, if_false) => {
      test = Step { kind: :test, action, reads, writes: [] }
      fork(test, flatten(if_true, max_states), flatten(if_false, max_states))
    }
    :repeat(name, body) => looped(name, flatten(body, max_states))
    :leave(name) => jump(:leave(name))
    :again(name) => jump(:again(name))
    :finish => jump(:finish)
    :protect(body, cleanup) => {
      protected(flatten(body, max_states), flatten(cleanup, max_states), max_states)
    }
  }

  check_size(fragment.nodes.size, max_states)
  fragment
}

// Joins by halves, since adding one statement at a time would move the early nodes once for each.
fn flatten_all<Action: Owned + Copy>(
  body: [Statement<Action>],
  from: Size,
  to: Size,
  max_states: Int,
) -> Fragment<Action> {
  require from <= to <= body.size

  if from == to { return jump(:end) }
  if to - from == 1 { return flatten(body[from], max_states) }
  middle = from + (to - from) / 2
  fragment =
    chain(flatten_all(body, from, middle, max_states), flatten_all(body, middle, to, max_states))
  check_size(fragment.nodes.size, max_states)
  fragment
}

fn check_size(size: Int, max_states: Int) {
  if size > max_states { fail ScriptError.too_many_states(max_states) }
}

fn jump<Action: Owned + Copy>(take exit: Exit) -> Fragment<Action> {
  Fragment { entry: :exit(exit), nodes: [] }
}

fn single<Action: Owned + Copy>(take step: Step<Action>) -> Fragment<Action> {
  Fragment { entry: :node(0), nodes: [new_node(step, :exit(:end), :exit(:end))] }
}

fn new_node<Action: Owned + Copy>(
  take step: Step<Action>,
  take next: Link,
  take if_false: Link,
) -> Node<Action> {
  Node {
    step: Frozen.of(step),
    next,
    if_false,
    on_cancel: :exit(:cancel),
    on_give_up: :exit(:cancel),
  }
}

fn chain<Action: Owned + Copy>(
  first: Fragment<Action>,
  second: Fragment<Action>,
) -> Fragment<Action> {
  // Steps that can't be reached get no states.
  if not first.exits().has(:end) { return first }

  late = Placement { offset: first.nodes.size }
  early = Placement { offset: 0, routes: [Route { exit: :end, to: late.link(second.entry) }] }
  Fragment { entry: early.link(first.entry), nodes: first.placed(early) + second.placed(late) }
}

fn fork<Action: Owned + Copy>(
  take test: Step<Action>,
  if_true: Fragment<Action>,
  if_false: Fragment<Action>,
) -> Fragment<Action> {
  early = Placement { offset: 1 }
  late = Placement { offset: 1 + if_true.nodes.size }
  var nodes: List<Node<Action>> = [
    new_node(test, early.link(if_true.entry), late.link(if_false.entry)),
  ]
  nodes.append(if_true.placed(early))
  nodes.append(if_false.placed(late))
  Fragment { entry: :node(0), nodes }
}

fn looped<Action: Owned + Copy>(name: Str, body: Fragment<Action>) -> Fragment<Action> {
  // The stepper would have nothing to ask for, and would never return to its caller.
  if body.entry == :exit(:end) or body.entry == :exit(:again(name)) {
    fail ScriptError.empty_loop(name)
  }

  routes: List<Route> = [
    Route { exit: :end, to: body.entry },
    Route { exit: :again(name), to: body.entry },
    Route { exit: :leave(name), to: :exit(:end) },
  ]

  placement = Placement { offset: 0, routes }
  Fragment { entry: placement.link(body.entry), nodes: body.placed(placement) }
}

// The cleanup is copied once for each way out of the body, so that a state's number alone says
// where the script goes afterward, and which variables it needs there.
fn protected<Action: Owned + Copy>(
  body: Fragment<Action>,
  cleanup: Fragment<Action>,
  max_states: Int,
) -> Fragment<Action> {
  // Such an exit would skip the rest of the cleanup, and could undo a cancel.
  if cleanup.exits().any(exit => exit != :end and exit != :cancel) {
    fail ScriptError.exit_from_cleanup
  }

  // The last copy is for a cancel, which can arrive during the cleanup even if the body has no
  // step.
  var exits = body.exits().filter(exit => exit != :cancel)
  exits.push(:cancel)
  canceled_copy = body.nodes.size + (exits.size - 1) * cleanup.nodes.size
  check_size(canceled_copy + cleanup.nodes.size, max_states)

  var routes = List<Route>(), copies = List<Node<Action>>()
  for exit in exits {
    placement = Placement {
      offset: body.nodes.size + copies.size,
      routes: [Route { exit: :end, to: :exit(exit) }],
      canceled_copy,
    }

    routes.push(Route { exit, to: placement.link(cleanup.entry) })
    copies.append(cleanup.placed(placement))
  }

  placement = Placement { offset: 0, routes }
  Fragment { entry: placement.link(body.entry), nodes: body.placed(placement) + copies }
}

// Returns each way that the fragment can be left, once.
pub fn Fragment.exits(self) -> List<Exit> {
  var exits = List<Exit>()
  note_exit(edit exits, @entry)
  for node in @nodes {
    note_exit(edit exits, node.next)
    note_exit(edit exits, node.if_false)
    note_exit(edit exits, node.on_cancel)
    note_exit(edit exits, node.on_give_up)
  }

  exits
}

fn note_exit(edit exits: List<Exit>, link: Link) {
  if link is :exit(exit) and not exits.has(exit) { exits.push(exit) }
}

fn Fragment.placed(self, placement: Placement) -> List<Node<Action>> {
  List.filled_by(@nodes.size, number => placement.node(@nodes[number], number))
}

fn Placement.node<Action: Owned + Copy>(self, node: Node<Action>, number: Size) -> Node<Action> {
  Node {
    step: node.step,
    next: @link(node.next),
    if_false: @link(node.if_false),
    // A cancel doesn't cut a cleanup short. It moves to the same step in the canceled copy.
    on_cancel: if @canceled_copy is some(offset) {
      :node(offset + number)
    } else {
      @link(node.on_cancel)
    },
    on_give_up: @link(node.on_give_up),
  }
}

fn Placement.link(self, link: Link) -> Link {
  match link {
    :node(number) => :node(@offset + number)
    :exit(exit) => @routes.first_where(route => route.exit == exit)?.to else link
  }
}
