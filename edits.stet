// Finds out before a release which saves an edit would spoil.

part of pausable

pub data EditReport {
  // The labeled pauses from which some save would be refused, sorted by label.
  refusals: List<Refusal>,
  // Whether saves from the unlabeled pauses would be.
  refuses_unlabeled: Bool,
}

// The earliest reason that any of a pause's saves would get. If that's `missing_variables`, it
// names all that any of them lacks.
pub data Refusal { label: Text, reason: RestoreError }

// Says which of the saves that `earlier` can make would be refused by `edited`, if `restore` is
// given fallbacks with these names.
pub fn check_edit<Action: Owned + Copy, NewAction: Owned + Copy>(
  earlier: Machine<Action>,
  edited: Machine<NewAction>,
  fallbacks: [Text] = [],
) -> EditReport {
  claim every label: Text {
    result.lists(label) == any number in 0..earlier.states.size {
      edited.spoils(earlier, number, fallbacks) and earlier.states[number].step.label == label
    }
  }

  claim result.refuses_unlabeled == any number in 0..earlier.states.size {
    edited.spoils(earlier, number, fallbacks) and earlier.states[number].step.label is none
  }

  claim every index in 1..result.refusals.size {
    result.refusals[index - 1].label < result.refusals[index].label
  }

  is_reached = reach.reached_states(earlier.states, earlier.entry)
  blank_fallbacks = blanks(fallbacks)
  var reasons = Map<Text, RestoreError>(), refuses_unlabeled = false
  for number, state in earlier.states.value {
    invariant every label: Text {
      reasons.has(label) == any done in 0..number {
        edited.spoils(earlier, done, fallbacks) and earlier.states[done].step.label == label
      }
    }

    invariant refuses_unlabeled == any done in 0..number {
      edited.spoils(earlier, done, fallbacks) and earlier.states[done].step.label is none
    }

    if state.step.kind is not :pause or not is_reached[number] { continue }

    // The saves at one state differ only in their values, so one real try speaks for them all.
    run = earlier.run_at(:state(number), blanks(state.saves))
    saved = run.save() catch _ { panic("it's at a pause") }
    proof fits_by_names(edited, earlier, number, saved, blank_fallbacks, fallbacks)
    _ = edited.restore(saved, blank_fallbacks) catch reason {
      if state.step.label is some(label) {
        reasons[label] = combined(reasons.get(label) else reason, reason)
      } else {
        refuses_unlabeled = true
      }
    }
  }

  refusals = reasons.map((label, reason) => Refusal { label, reason })
  EditReport { refusals: refusals.sorted_by(refusal => refusal.label[..]), refuses_unlabeled }
}

fn blanks(names: [Text]) -> Map<Text, Bool> {
  claim every name: Text { result.has(name) == names.has(name) }

  Map.of(names, name => (name, true))
}

// Two saves at one pause have the same name, label and blocks. So if their reasons differ, one is
// for variables, which is the last reason.
fn combined(first: RestoreError, second: RestoreError) -> RestoreError {
  match (first, second) {
    (:missing_variables(names), :missing_variables(more)) =>
      :missing_variables(Set.of(names + more).keys().sorted())
    (:missing_variables(_), _) => second
    else => first
  }
}

pub spec fn EditReport.lists(self, label: Text) -> Bool {
  any refusal in @refusals { refusal.label == label }
}

// Whether a run of `earlier` can be saved at this state, and this machine refuses those saves.
pub spec fn Machine.spoils<Action: Owned + Copy, Earlier: Owned + Copy>(
  self,
  earlier: Machine<Earlier>,
  number: Size,
  fallbacks: [Text],
) -> Bool {
  number < earlier.states.size
    and earlier.states[number].step.kind is :pause
    and can_reach(earlier.states, earlier.entry, :state(number))
    and not @takes_saves(earlier, number, fallbacks)
}

pub spec fn Machine.takes_saves<Action: Owned + Copy, Earlier: Owned + Copy>(
  self,
  earlier: Machine<Earlier>,
  number: Size,
  fallbacks: [Text],
) -> Bool {
  opaque

  from = earlier.states.get(number) else return false
  if from.step.label is some(label) {
    return earlier.name == @name
      and earlier.blocks_around(label) == @blocks_around(label)
      and any to in 0..@states.size {
        reach.waits_at(@states, @entry, to, label)
          and @states[to].ways_out == from.ways_out
          and every name in @states[to].saves { from.saves.has(name) or fallbacks.has(name) }
      }
  }

  state = @states.get(number) else return false
  (earlier.name is none or earlier.name == @name)
    and earlier.shape == @shape
    and state.step.kind is :pause
    and every name: Text { from.saves.has(name) == state.saves.has(name) }
}

// Whether a save fits doesn't depend on its values, or on those of the fallbacks.
internal proof fn fits_by_names<Action: Owned + Copy, Earlier: Owned + Copy, Value: Owned + Copy>(
  edited: Machine<Action>,
  earlier: Machine<Earlier>,
  number: Size,
  saved: Saved<Value>,
  fallbacks: Map<Text, Value>,
  names: [Text],
) {
  require number < earlier.states.size,
    saved.state == number,
    saved.name == earlier.name,
    saved.shape == earlier.shape
  require is_position_of(saved.position, earlier.states[number], earlier.script.labels)
  require every name: Text {
    saved.variables.has(name) == earlier.states[number].saves.has(name)
  }

  require every name: Text { fallbacks.has(name) == names.has(name) }

  claim edited.fits(saved, fallbacks) == edited.takes_saves(earlier, number, names)
}
