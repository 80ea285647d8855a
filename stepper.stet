// Runs a machine one step at a time, for a caller who performs the steps.

part of pausable

// What a script needs from its caller. `values` has those of the step's `reads`, in order.
pub type Request<Action: Owned + Copy, Value: Owned + Copy> =
  | act(action: Action, values: List<Value>)
  | test(action: Action, values: List<Value>)
  | pause(action: Action)
  | finished
  | canceled

// Why a call was refused. The stepper is as it was before the call.
pub type StepError =
  | has_ended
  | needs_decision
  | not_a_test
  | not_paused
  | wrong_value_count(expected: Size, given: Size)

StepError is Shown {
  fn text(self) -> Text {
    match self {
      :has_ended => "the script has ended"
      :needs_decision => "the script is at a test, which is answered with decide"
      :not_a_test => "the script isn't at a test, so there's nothing to decide"
      :not_paused => "the script can only be saved at a pause"
      :wrong_value_count(expected, given) => {
        "the script needs {expected.with_noun("value", "values")} here, but was given {given}"
      }
    }
  }
}

// One run of a script. It shares its machine's states, so it's cheap to have many.
pub type Stepper<Action: Owned + Copy, Value: Owned + Copy> {
  states: Frozen<List<State<Action>>>,
  shape: Text,
  pub readonly at: Target,
  variables: Map<Text, Value>,
}

// Begins a run, with a value for each of the inputs that `compile` was given, in order.
pub fn Machine.start<Action: Owned + Copy, Value: Owned + Copy>(
  self,
  inputs: [Value] = [],
) -> Stepper<Action, Value> fails StepError {
  var variables = Map<Text, Value>()
  assign(edit variables, @inputs, inputs)
  Stepper { states: @states, shape: @shape, at: @entry, variables }
}

// Says what the script needs next. Asking again gives the same answer, until the caller replies.
pub fn Stepper.request(self) -> Request<Action, Value> {
  match @at {
    :finished => :finished
    :canceled => :canceled
    :state(number) => {
      step = @states[number].step
      values = step.reads.map(name => @value_of(name))
      match step.kind {
        :act => :act(step.action, values)
        :test => :test(step.action, values)
        :pause => :pause(step.action)
      }
    }
  }
}

// Replies that an action is done or that a pause is over, with the values of its `writes` in order.
pub fn Stepper.advance(edit self, values: [Value] = []) fails StepError {
  :state(number) = @at else fail :has_ended
  state = @states[number]
  if state.step.kind is :test { fail :needs_decision }
  assign(edit @variables, state.step.writes, values)
  @at = state.next
}

// Replies to a test.
pub fn Stepper.decide(edit self, is_true: Bool) fails StepError {
  :state(number) = @at else fail :has_ended
  state = @states[number]
  if state.step.kind is not :test { fail :not_a_test }
  @at = if is_true { state.next } else { state.if_false }
}

// Ends the script by way of the cleanups that it has entered, which the caller goes on to step
// through. The current step is dropped, unless it's in a cleanup. Then it's still requested, and
// the cancel takes effect when that cleanup ends. This does nothing to a script that has ended.
pub fn Stepper.cancel(edit self) {
  if @at is :state(number) { @at = @states[number].on_cancel }
}

// Replies that the current step can't be done, as when an action fails. It's like `cancel`, but
// always drops the step, and in a cleanup it drops the rest of that cleanup too.
pub fn Stepper.give_up(edit self) {
  if @at is :state(number) { @at = @states[number].on_give_up }
}

fn Stepper.value_of(self, name: Str) -> Value {
  @variables.get(name) else panic("compile and restore make sure that {name} has a value")
}

fn assign<Value: Owned + Copy>(edit variables: Map<Text, Value>, names: [Text], values: [Value]) {
  if values.size != names.size { fail StepError.wrong_value_count(names.size, values.size) }
  for index, name in names { variables[name] = values[index] }
}
