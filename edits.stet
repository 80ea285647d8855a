// Finds out before a release which saves an edit would spoil.

part of pausable

pub data EditReport {
  // The labeled pauses from which some save would be refused, sorted by label.
  refusals: List<Refusal>,
  // Whether saves from the unlabeled pauses would be.
  refuses_unlabeled: Bool,
}

// The earliest reason that any of a pause's saves would get. If that's `missing_variables`, it
// names all that any of them lacks.
pub data Refusal { label: Text, reason: RestoreError }

// Says which of the saves that `earlier` can make would be refused by `edited`, if `restore` is
// given fallbacks with these names.
pub fn check_edit<Action: Owned + Copy, NewAction: Owned + Copy>(
  earlier: Machine<Action>,
  edited: Machine<NewAction>,
  fallbacks: [Text] = [],
) -> EditReport {
  is_reached = reach.reached_states(earlier.states, earlier.entry)
  blank_fallbacks = blanks(fallbacks)
  var reasons = Map<Text, RestoreError>(), refuses_unlabeled = false
  for number, state in earlier.states.value {
    if state.step.kind is not :pause or not is_reached[number] { continue }

    // The saves at one state differ only in their values, so one real try speaks for them all.
    saved = earlier.resume(number, blanks(state.saves)).save() catch _ { panic("it's at a pause") }
    _ = edited.restore(saved, blank_fallbacks) catch reason {
      if state.step.label is some(label) {
        reasons[label] = combined(reasons.get(label) else reason, reason)
      } else {
        refuses_unlabeled = true
      }
    }
  }

  refusals = reasons.map((label, reason) => Refusal { label, reason })
  EditReport { refusals: refusals.sorted_by(refusal => refusal.label[..]), refuses_unlabeled }
}

fn blanks(names: [Text]) -> Map<Text, Bool> { Map.of(names, name => (name, true)) }

// Two saves at one pause have the same name, label and blocks. So if their reasons differ, one is
// for variables, which is the last reason.
fn combined(first: RestoreError, second: RestoreError) -> RestoreError {
  match (first, second) {
    (:missing_variables(names), :missing_variables(more)) =>
      :missing_variables(Set.of(names + more).keys().sorted())
    (:missing_variables(_), _) => second
    else => first
  }
}
