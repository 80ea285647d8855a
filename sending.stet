// Sends a waiting run to another of its script's pauses.

part of pausable

// Why a run can't be sent to a pause. It gets the first that applies, and is as it was before the
// call.
pub type SendError =
  | has_ended
  | not_paused
  | no_such_pause(label: Text)
  | different_blocks
  | missing_variables(names: List<Text>)

SendError is Shown {
  fn text(self) -> Text {
    match self {
      :has_ended => "the script has ended"
      :not_paused => "a run can only be sent from a pause"
      :no_such_pause(label) => "the script can't reach a pause with the label \"{label}\""
      :different_blocks => "a run can't be sent into or out of a block or a cleanup"
      :missing_variables(names) =>
        "that pause needs variables that the run's own doesn't keep: {names.join(", ")}"
    }
  }
}

// Leaves the run's pause unanswered, and has it wait at the one with this label, which may be
// earlier or later. The steps between them are skipped, and nothing is undone, so after going back
// they're performed again.
pub fn Stepper.send_to(edit self, label: Str) fails SendError {
  :state(number) = @at else fail :has_ended
  from = @states[number]
  if from.step.kind is not :pause { fail :not_paused }
  copies = @pauses.get(label) else fail :no_such_pause(label)

  // The run has to owe the same cleanups, and go the same way after those that it's in.
  to = copies.get(from.ways_out) else fail :different_blocks
  if @states[to].enclosure != from.enclosure { fail :different_blocks }

  // `variables` may hold more than the pause keeps, but wouldn't if the run had been restored.
  kept = Set.of(from.saves)
  missing = @states[to].saves.filter(name => not kept.has(name))
  if not missing.is_empty() { fail :missing_variables(missing.sorted()) }
  @at = :state(to)
}
