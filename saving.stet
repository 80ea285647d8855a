// Turns a paused run into plain data, and back.

part of pausable

import bytes { Bytes }
import json { Json }

// A paused script. `shape` and `name` are its machine's, and `variables` has just the state's
// `saves`.
pub data Saved<Value: Owned + Copy> {
  shape: Text,
  state: Size,
  variables: Map<Text, Value>,
  name: Text? = none,
  // It has this if its pause is labeled.
  position: Position? = none,
}

// Where a run is, in terms that outlast an edit. Both lists are innermost first, and there's a way
// out for each block whose cleanup the pause is in.
pub data Position { label: Text, blocks: List<Block>, ways_out: List<WayOut> }

// A protected block around a pause, which is in either its body or its cleanup.
pub data Block { label: Text, in_cleanup: Bool }

pub Saved<Value: Json> is Json
pub Saved<Value: Bytes<For>> is Bytes

// Why a save doesn't fit a machine.
pub type RestoreError =
  // These three are for a save with no label.
  | different_script
  | not_a_pause(state: Size)
  | wrong_variables
  // This is for any save, and comes first.
  | different_name
  // These are for a save at a labeled pause, which gets the first that applies.
  | no_such_pause(label: Text)
  | different_blocks
  | different_way_out
  | missing_variables(names: List<Text>)

RestoreError is Shown {
  fn text(self) -> Text {
    match self {
      :different_script => "the save is from a different script"
      :not_a_pause(state) => "the save is at state {state}, which isn't a pause"
      :wrong_variables => "the save doesn't have the variables that its pause keeps"
      :different_name => "the save and the script don't have the same name"
      :no_such_pause(label) => "the script can't reach a pause with the label \"{label}\""
      :different_blocks => "the blocks around the save's pause have changed"
      :different_way_out =>
        "the save is in a cleanup, for a way out that no longer leads to its pause"
      :missing_variables(names) =>
        "the save lacks variables that its pause keeps: {names.join(", ")}"
    }
  }
}

// Returns all that's needed to carry on later. The run has to be at a pause.
pub fn Stepper.save(self) -> Saved<Value> fails StepError {
  claim succeeds == (@step() is some(step) and step.kind is :pause)
  claim if succeeds {
    result.name == @name and result.shape == @shape and @at == :state(result.state)
  }

  claim if succeeds {
    is_position_of(result.position, @states[result.state], @script.labels)
  }

  claim if succeeds { result.variables.size <= @states[result.state].saves.size }
  claim if succeeds {
    every name: Text {
      identical(
        result.variables.get(name),
        if may_read(@states, @at, name) { @value(name) } else { none },
      )
    }
  }

  :state(number) = @at else fail :has_ended
  state = @states[number]
  if state.step.kind is not :pause { fail :not_paused }

  var variables = Map<Text, Value>()
  for name in state.saves { variables[name] = @value_of(name) }
  Saved {
    shape: @shape,
    state: number,
    variables,
    name: @name,
    position: state.position(@script.labels),
  }
}

fn State.position(self, script_labels: Labels) -> Position? {
  label = try @step.label
  Position { label, blocks: script_labels.blocks_around(label), ways_out: @ways_out }
}

// Returns a run that's waiting at the pause where it was saved. If that pause was labeled, the
// script may have been edited since, and `fallbacks` has values for variables that the save may
// lack.
pub fn Machine.restore<Action: Owned + Copy, Value: Owned + Copy>(
  self,
  take saved: Saved<Value>,
  fallbacks: Map<Text, Value> = Map(),
) -> Stepper<Action, Value> fails RestoreError {
  spec given = old saved
  claim succeeds == @fits(given, fallbacks)
  claim (fails :different_name) == not @answers_to(given)
  claim if succeeds { result.is_run_of(self) }

  // A save with no label goes by shape and state number.
  claim (fails :different_script)
    == (given.position is none and @answers_to(given) and given.shape != @shape)
  claim if succeeds and given.position is none {
    result.at == :state(given.state)
      and every name: Text { identical(result.value(name), given.variables.get(name)) }
  }

  // One with a label is refused for the first reason that applies.
  claim if given.position is some(position) and @answers_to(given) and fails RestoreError(reason) {
    if @position_fault(position) is some(fault) {
      reason == fault
    } else {
      reason is :missing_variables(names) and any number in 0..@states.size {
        @is_at(number, position)
          and are_missing(names, @states[number].saves, given.variables, fallbacks)
      }
    }
  }

  // Or else it's where a run can be waiting, with just the variables that are needed there.
  claim if succeeds and given.position is some(position) {
    result.at is :state(number) and @is_at(number, position) and every name: Text {
      identical(
        result.value(name),
        carried_value(name, @states[number].saves, given.variables, fallbacks),
      )
    }
  }

  if saved.position is some(position) {
    @restore_by_label(saved, position, fallbacks)
  } else {
    @restore_by_shape(saved)
  }
}

fn Machine.restore_by_label<Action: Owned + Copy, Value: Owned + Copy>(
  self,
  saved: Saved<Value>,
  position: Position,
  fallbacks: Map<Text, Value>,
) -> Stepper<Action, Value> fails RestoreError {
  if saved.name != @name { fail :different_name }
  number = @state_at(position)
  @run_at(:state(number), carried_over(@states[number].saves, saved.variables, fallbacks))
}

fn Machine.restore_by_shape<Action: Owned + Copy, Value: Owned + Copy>(
  self,
  take saved: Saved<Value>,
) -> Stepper<Action, Value> fails RestoreError {
  if saved.name is not none and saved.name != @name { fail :different_name }
  if saved.shape != @shape { fail :different_script }
  state = @states.get(saved.state) else fail :not_a_pause(saved.state)
  if state.step.kind is not :pause { fail :not_a_pause(saved.state) }
  proof counts_names(saved.variables.keys(), state.saves)
  if saved.variables.size > state.saves.size
      or not state.saves.all(name => saved.variables.has(name)) {
    fail :wrong_variables
  }

  @run_at(:state(saved.state), saved.variables)
}

fn Machine.state_at(self, position: Position) -> Size fails RestoreError {
  claim fails == (@position_fault(position) is not none)
  claim if fails RestoreError(reason) { @position_fault(position) == reason }
  claim if succeeds {
    @is_at(result, position) and every number in 0..@states.size {
      if @is_at(number, position) { number == result }
    }
  }

  target = @script.pauses.get(position.label) else fail :no_such_pause(position.label)
  if position.blocks != @script.labels.blocks_around(position.label) { fail :different_blocks }
  target.copies.get(position.ways_out) else fail :different_way_out
}

// Returns a value for each of the names, from the save if it has one.
fn carried_over<Value: Owned + Copy>(
  names: [Text],
  saved: Map<Text, Value>,
  fallbacks: Map<Text, Value>,
) -> Map<Text, Value> fails RestoreError {
  claim succeeds == every name in names { saved.has(name) or fallbacks.has(name) }
  claim if fails RestoreError(reason) {
    reason is :missing_variables(missing) and are_missing(missing, names, saved, fallbacks)
  }

  claim if succeeds {
    every name: Text {
      identical(result.get(name), carried_value(name, names, saved, fallbacks))
    }
  }

  var variables = Map<Text, Value>(), missing = List<Text>()
  for index, name in names {
    invariant every other: Text {
      identical(variables.get(other), carried_value(other, names[..index], saved, fallbacks))
        and missing.has(other)
          == (names[..index].has(other) and not saved.has(other) and not fallbacks.has(other))
    }

    if (saved.get(name) else fallbacks.get(name)) is some(value) {
      variables[name] = value
    } else {
      missing.push(name)
    }
  }

  if not missing.is_empty() { fail :missing_variables(missing.sorted()) }
  variables
}

internal spec fn is_position_of<Action: Owned + Copy>(
  position: Position?,
  state: State<Action>,
  script_labels: Labels,
) -> Bool {
  given = position else return state.step.label is none
  state.step.label == given.label
    and given.blocks == script_labels.around(given.label)
    and given.ways_out == state.ways_out
}

// A save with no name and no label may have been made before its script had a name.
pub spec fn Machine.answers_to<Action: Owned + Copy, Value: Owned + Copy>(
  self,
  saved: Saved<Value>,
) -> Bool {
  saved.name == @name or (saved.name is none and saved.position is none)
}

pub spec fn Machine.fits<Action: Owned + Copy, Value: Owned + Copy>(
  self,
  saved: Saved<Value>,
  fallbacks: Map<Text, Value>,
) -> Bool {
  if not @answers_to(saved) { return false }
  if saved.position is some(position) {
    return any number in 0..@states.size {
      @is_at(number, position)
        and every name in @states[number].saves { saved.variables.has(name) or fallbacks.has(name) }
    }
  }

  state = @states.get(saved.state) else return false
  saved.shape == @shape
    and state.step.kind is :pause
    and every name: Text { saved.variables.has(name) == state.saves.has(name) }
}

pub spec fn Machine.blocks_around(self, label: Text) -> [Block] { @script.labels.around(label) }

// Whether a run can be waiting at this state, and then has this position.
pub spec fn Machine.is_at(self, number: Size, position: Position) -> Bool {
  reach.waits_at(@states, @entry, number, position.label)
    and @blocks_around(position.label) == position.blocks
    and @states[number].ways_out == position.ways_out
}

pub spec fn Machine.position_fault(self, position: Position) -> RestoreError? {
  if not any number in 0..@states.size { reach.waits_at(@states, @entry, number, position.label) } {
    return :no_such_pause(position.label)
  }

  if @blocks_around(position.label) != position.blocks { return :different_blocks }
  if any number in 0..@states.size { @is_at(number, position) } { none } else { :different_way_out }
}

pub spec fn carried_value<Value: Owned + Copy>(
  name: Text,
  kept: [Text],
  saved: Map<Text, Value>,
  fallbacks: Map<Text, Value>,
) -> Value? {
  if not kept.has(name) {
    none
  } else if saved.has(name) {
    saved.get(name)
  } else {
    fallbacks.get(name)
  }
}

pub spec fn are_missing<Value: Owned + Copy>(
  names: [Text],
  kept: [Text],
  saved: Map<Text, Value>,
  fallbacks: Map<Text, Value>,
) -> Bool {
  names.is_sorted() and every name: Text {
    names.has(name) == (kept.has(name) and not saved.has(name) and not fallbacks.has(name))
  }
}
