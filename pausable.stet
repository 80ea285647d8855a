// Rewrites a script of the caller's own actions into a flat set of numbered states.
//
// Start reading at script.stet, then `compile` below, and then stepper.stet.
//
// The modules in this folder are compiled into a caller's program, apart from proved.stet:
// - This file and its parts have all that a caller can use.
// - labels.stet, fragments.stet (with ways_out.stet), liveness.stet and reach.stet are the passes
//   of `compile`. They check the labels, flatten the tree, find the variables to save, and find the
//   pauses that can be reached.
//
// None of the rest is:
// - proved.stet has the laws about whole runs.
// - spec/ has the definitions that claims use, starting with what a script means in meaning.stet.
// - proofs/ and spec/proofs/ have the lemmas.
// - tests/ has the tests, test/ the scripts that try large inputs, and demo/ the examples.

pub module

part script, stepper, saving, shapes, sending, edits
part proofs/states, proofs/inputs, proofs/shapes

import ./spec/constructs { after_round, play_block, play_finally, play_if, play_while }
import ./spec/constructs { plays_as_exit, plays_as_step }
import ./spec/faults {
  has_fault, is_over_limit, is_written_at, needs_input, reads_unwritten, step_after,
}
import ./fragments { Link, Node }
import ./labels { Labels, Nesting }
import ./liveness
import ./spec/meaning { Future, Input, Reply, after, agrees, is_closed, is_target, leads_to_read }
import ./spec/meaning { can_reach, may_read, overwrites, play, reached, saves_are_exact, shows }
import ./reach { LabeledPauses }

// Where a script goes from a state.
pub type Target = state(Size) | finished | canceled

// Why a cleanup is running, which is the exit that its block took: `end`, `leave(loop)`,
// `again(loop)`, `finish`, or `cancel`, which covers giving up too.
pub type WayOut = fragments.Exit

// The nearest block around a pause: `no_block`, `unlabeled` or `labeled(block)`.
pub type Enclosure = fragments.Enclosure

// A place where a script waits for the caller to do one step. A test that's false leads to
// `if_false`, and for other steps that's the same as `next`. Outside a cleanup, `on_cancel` is the
// same as `on_give_up`.
pub data State<Action: Owned + Copy> {
  step: Frozen<Step<Action>>,
  next: Target,
  if_false: Target,
  on_cancel: Target,
  on_give_up: Target,
  // For a pause, the variables that a later step may read. It's empty for other steps.
  saves: List<Text> = [],
  // For a pause that's labeled, or whose nearest block is, why each cleanup that it's in is
  // running, innermost first. That tells apart the copies of one pause. It's empty for other steps.
  ways_out: List<WayOut> = [],
  // It's `no_block` for a step that isn't a pause.
  enclosure: Enclosure = :no_block,
}

// All that a run needs of its script, which a machine shares with each of its runs. Callers read
// some of this as fields of a Machine or a Stepper, so those two have copies that never change.
type CompiledScript<Action: Owned + Copy> {
  name: Text?,
  entry: Target,
  states: Frozen<List<State<Action>>>,
  shape: Text,
  labels: Labels,
  pauses: LabeledPauses,
}
  claim is_closed(@states) and is_target(@states, @entry)
  claim saves_are_exact(@states) and reach.lists_pauses(@pauses, @states, @entry)
  claim every state in @states.value { state.saves.all_distinct(name => name) }

// A compiled script. A state's number is its position in `states`.
pub type Machine<Action: Owned + Copy> {
  pub readonly name: Text?,
  pub readonly inputs: List<Text>,
  pub readonly entry: Target,
  pub readonly states: Frozen<List<State<Action>>>,
  // A hash of the states, apart from their actions. A save with no label only fits a machine of the
  // same shape.
  pub readonly shape: Text,
  script: Frozen<CompiledScript<Action>>,
}
  claim @script.has(@name, @states, @shape) and @entry == @script.entry
  claim every name: Text {
    if may_read(@states, @entry, name) { @inputs.has(name) }
  }

// Why a script can't be compiled.
pub type ScriptError =
  | no_such_loop(name: Text)
  | empty_loop(name: Text)
  | exit_from_cleanup
  | unset_variable(name: Text)
  | too_many_states(max_states: Int)
  | too_deep(max_depth: Int)
  | label_without_name(label: Text)
  | duplicate_label(label: Text)
  | in_unlabeled_block(label: Text)

ScriptError is Shown {
  fn text(self) -> Text {
    match self {
      :no_such_loop(name) => "an exit names the loop \"{name}\", but isn't inside it"
      :empty_loop(name) => "the loop \"{name}\" would go round forever without a step"
      :exit_from_cleanup => "an exit leads out of a cleanup, which has to run to its end"
      :unset_variable(name) => "the variable \"{name}\" may be read before it's written"
      :too_many_states(limit) => "the script has more states than max_states, which is {limit}"
      :too_deep(limit) => "the script is nested deeper than max_depth, which is {limit}"
      :label_without_name(label) => "the script has the label \"{label}\", so it needs a name"
      :duplicate_label(label) => "the label \"{label}\" is written twice"
      :in_unlabeled_block(label) => "the pause \"{label}\" is inside a block that has no label"
    }
  }
}

// `inputs` names the variables that have a value when the script starts. Set `max_states` for a
// script from outside, since cleanups that are nested inside cleanups multiply the states. It
// doesn't limit variables, so such a script needs the README's limits on time and memory too.
// `max_depth` limits how deep the tree is, so that compiling it doesn't overflow the stack. A
// `name` goes into each save, so that no other script restores it. A script that has labels needs
// one.
pub fn compile<Action: Owned + Copy>(
  script: Statement<Action>,
  take inputs: List<Text> = [],
  max_states: Int = Int.max_value(),
  max_depth: Int = 10_000,
  take name: Text? = none,
) -> Machine<Action> fails ScriptError {
  // Whatever the caller replies, the states are at the same step as the script, or the same end.
  claim if succeeds {
    every future: Future {
      agrees(
        result.states,
        reached(result.states, result.entry, future.replies),
        script,
        future.replies,
      )
    }
  }

  // A script that has no fault is compiled, unless it's too large, and an error names a real fault.
  claim if succeeds {
    every fault: ScriptError { not has_fault(script, old inputs, old name, fault) }
  }

  claim if fails ScriptError(fault) {
    has_fault(script, old inputs, old name, fault)
      or is_over_limit(fault, max_states)
      or fault == :too_deep(max_depth)
  }

  claim (fails :too_deep(_)) == (faults.depth_of(script) > max_depth)
  claim if fails :too_many_states(_) { max_states < faults.most_states(script) }
  claim if succeeds {
    result.name == old name and result.inputs == old inputs and result.states.size <= max_states
  }

  claim if succeeds { result.shape == hash_of(result.states).hex(16) }
  claim if succeeds {
    every label: Text {
      every nesting: Nesting {
        if meaning.has_pause_in(script, label, nesting.blocks) {
          result.blocks_around(label) == nesting.blocks
        }
      }
    }
  }

  if not script.is_within(max_depth) { fail :too_deep(max_depth) }
  script_labels = Labels.of(script, name is not none)
  whole = fragments.flatten(script, 0, max_states)
  entry = target_of(whole.entry)
  var states = whole.nodes.map(node => state_of(node))
  needed = fill_in_saves(edit states, entry)
  proof stands_for_the_script(states, entry, whole, script, name is not none)
  check_inputs(needed, inputs)

  pauses = reach.labeled_pauses(states, entry)
  shape = shape_of(states)
  compiled = CompiledScript {
    name,
    entry,
    states: Frozen.of(states),
    shape,
    labels: script_labels,
    pauses,
  }

  Machine { name, inputs, entry, states: compiled.states, shape, script: Frozen.of(compiled) }
}

// Gives each pause its `saves`, and returns the variables that need a value at the start.
fn fill_in_saves<Action: Owned + Copy>(
  edit states: List<State<Action>>,
  entry: Target,
) -> List<Text> {
  proved require is_closed(states) and is_target(states, entry)
  claim differ_only_in_saves(states, old states) and saves_are_exact(states)
  claim every state in states { state.saves.all_distinct(name => name) }
  claim every name: Text { result.has(name) == may_read(states, entry, name) }

  liveness.Needs { at_entry, at_pauses } = liveness.find_needs(states, entry)
  for number, names in take at_pauses {
    states[number].saves = names
    states[number].saves.shrink_to_fit()
  }

  proof reads_alike(states, old states)
  at_entry
}

fn check_inputs(needed: [Text], inputs: [Text]) {
  given = Set.of(inputs)
  for variable in needed {
    if not given.has(variable) { fail ScriptError.unset_variable(variable) }
  }
}

fn state_of<Action: Owned + Copy>(node: Node<Action>) -> State<Action> {
  claim if succeeds { is_state_of(result, node) }

  State {
    step: node.step,
    next: target_of(node.next),
    if_false: target_of(node.if_false),
    on_cancel: target_of(node.on_cancel),
    on_give_up: target_of(node.on_give_up),
    ways_out: node.ways_out.list(),
    enclosure: node.enclosure,
  }
}

fn target_of(link: Link) -> Target {
  match link {
    :node(number) => :state(number)
    :exit(:end) | :exit(:finish) => :finished
    :exit(:cancel) => :canceled
    :exit(:leave(name)) | :exit(:again(name)) => fail ScriptError.no_such_loop(name)
  }
}

// Returns the states as text for a person to read, one to a line. `describe` names an action. A
// cancel is left out if it ends the script at once, and giving up if it's the same as a cancel.
pub fn Machine.listing(self, describe: fn(Action) -> Text) -> Text {
  var text = "start -> {@entry}\n"
  for number, state in @states.value {
    text.add("{number}: {state.step.kind.name} {describe(state.step.action)}")
    text.add("{name_list("reads", state.step.reads)}{name_list("writes", state.step.writes)}")
    text.add("{name_list("saves", state.saves)} -> {state.next}")
    if state.step.kind is :test { text.add(", if false -> {state.if_false}") }
    if state.on_cancel != :canceled { text.add(", on cancel -> {state.on_cancel}") }
    if state.on_give_up != state.on_cancel { text.add(", on give up -> {state.on_give_up}") }
    text.add("\n")
  }

  text
}

fn name_list(title: Str, names: [Text]) -> Text {
  if names.is_empty() { "" } else { " {title}({names.join(", ")})" }
}

Target is Shown {
  fn text(self) -> Text {
    match self {
      :state(number) => "{number}"
      :finished => "finished"
      :canceled => "canceled"
    }
  }
}

spec fn CompiledScript.has(
  self,
  name: Text?,
  states: Frozen<List<State<Action>>>,
  shape: Text,
) -> Bool {
  name == @name and identical(states, @states) and shape == @shape
}
