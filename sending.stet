// Sends a waiting run to another of its script's pauses.

part of pausable

// Why a run can't be sent to a pause. It gets the first that applies, and is as it was before the
// call.
pub type SendError =
  | has_ended
  | not_paused
  | no_such_pause(label: Text)
  | different_blocks
  | in_cleanup
  | missing_variables(names: List<Text>)

SendError is Shown {
  fn text(self) -> Text {
    match self {
      :has_ended => "the script has ended"
      :not_paused => "a run can only be sent from a pause"
      :no_such_pause(label) => "the script can't reach a pause with the label \"{label}\""
      :different_blocks => "a run can't be sent into or out of a block or a cleanup"
      :in_cleanup => "the run is in a cleanup, which has to run as it's written"
      :missing_variables(names) =>
        "that pause needs variables that the run's own doesn't keep: {names.join(", ")}"
    }
  }
}

// Leaves the run's pause unanswered, and has it wait at the one with this label, which may be
// earlier or later. The steps between them are skipped, and nothing is undone, so after going back
// they're performed again. So a run that's in a cleanup can't be sent to another pause.
pub fn Stepper.send_to(edit self, label: Text) fails SendError {
  spec before = old self
  claim succeeds == any to in 0..@states.size { before.can_go_to(to, label) }
  claim if succeeds {
    @at is :state(to) and before.can_go_to(to, label) and @is_moved(before)
  } else {
    identical(self, before)
  }

  // Only one of a pause's copies will do, so a run that's sent to its own pause stays where it is.
  claim every to in 0..@states.size {
    if before.can_go_to(to, label) { @at == :state(to) }
  }

  claim if before.at is :state(own) and before.is_pause(own, label) {
    succeeds and identical(self, before)
  }

  claim if fails SendError(reason) {
    if before.sending_fault(label) is some(fault) {
      reason == fault
    } else {
      reason is :missing_variables(names) and names.is_sorted() and any to in 0..@states.size {
        before.fault_at(to, label) is none
          and every name: Text { names.has(name) == before.lacks(to, name) }
      }
    }
  }

  :state(number) = @at else fail :has_ended
  from = @states[number]
  if from.step.kind is not :pause { fail :not_paused }
  target = @script.pauses.get(label) else fail :no_such_pause(label)
  if target.enclosure != from.enclosure { fail :different_blocks }

  // The run is in the same block as a labeled pause, so its own has a way out for each cleanup
  // around it. The target has a copy for those too, unless a save that was written by hand has put
  // the run where no replies lead.
  to = target.copies.get(from.ways_out) else fail :different_blocks
  is_in_cleanup = not from.ways_out.is_empty()
  if is_in_cleanup and to != number { fail :in_cleanup }

  // `variables` may hold more than the pause keeps, but wouldn't if the run had been restored.
  kept = Set.of(from.saves)
  missing = @states[to].saves.filter(name => not kept.has(name))
  if not missing.is_empty() { fail :missing_variables(missing.sorted()) }
  @at = :state(to)
}

// Whether some replies bring a run of the script to this state, and it has this label.
pub spec fn Stepper.is_pause(self, to: Size, label: Text) -> Bool {
  reach.waits_at(@states, @script.entry, to, label)
}

// The first reason not to send the run to this state, apart from variables.
pub spec fn Stepper.fault_at(self, to: Size, label: Text) -> SendError? {
  :state(number) = @at else return :has_ended
  from = @states.get(number) else return :has_ended
  if from.step.kind is not :pause { return :not_paused }
  if not @is_pause(to, label) { return :no_such_pause(label) }
  if @states[to].enclosure != from.enclosure or @states[to].ways_out != from.ways_out {
    return :different_blocks
  }

  if to != number and from.ways_out.size > 0 { :in_cleanup } else { none }
}

pub spec fn Stepper.lacks(self, to: Size, name: Text) -> Bool {
  may_read(@states, :state(to), name) and not may_read(@states, @at, name)
}

pub spec fn Stepper.can_go_to(self, to: Size, label: Text) -> Bool {
  @fault_at(to, label) is none and every name: Text { not @lacks(to, name) }
}

// The first reason for a refusal, apart from variables. It's that of the state which gets furthest.
pub spec fn Stepper.sending_fault(self, label: Text) -> SendError? {
  step = @step() else return :has_ended
  if step.kind is not :pause { return :not_paused }
  if any to in 0..@states.size { @fault_at(to, label) is none } { return none }
  if any to in 0..@states.size { @fault_at(to, label) is some(:in_cleanup) } { return :in_cleanup }
  if any to in 0..@states.size { @is_pause(to, label) } { return :different_blocks }
  :no_such_pause(label)
}

// Whether this is `earlier`, apart from where it's waiting.
internal spec fn Stepper.is_moved(self, earlier: Stepper<Action, Value>) -> Bool {
  identical(@script, earlier.script) and identical(@variables, earlier.variables)
}

// Nothing here uses these two, but callers' own claims may.

pub spec fn Stepper.is_beside(self, to: Size, label: Text) -> Bool {
  @fault_at(to, label) is none | some(:in_cleanup)
}

pub spec fn Stepper.spares_cleanups(self, to: Size, label: Text) -> Bool {
  @fault_at(to, label) is none
}
