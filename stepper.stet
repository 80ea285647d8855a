// Runs a machine one step at a time, for a caller who performs the steps.

part of pausable

// What a script needs from its caller. `values` has those of the step's `reads`, in order.
pub type Request<Action: Owned + Copy, Value: Owned + Copy> =
  | act(action: Action, values: List<Value>)
  | test(action: Action, values: List<Value>)
  | pause(action: Action)
  | finished
  | canceled

// Why a call was refused. The stepper is as it was before the call.
pub type StepError =
  | has_ended
  | needs_decision
  | not_a_test
  | not_paused
  | wrong_value_count(expected: Size, given: Size)

StepError is Shown {
  fn text(self) -> Text {
    match self {
      :has_ended => "the script has ended"
      :needs_decision => "the script is at a test, which is answered with decide"
      :not_a_test => "the script isn't at a test, so there's nothing to decide"
      :not_paused => "the script can only be saved at a pause"
      :wrong_value_count(expected, given) => {
        "the script needs {expected.with_noun("value", "values")} here, but was given {given}"
      }
    }
  }
}

// One run of a script. It shares its machine's script, so it's cheap to have many.
pub type Stepper<Action: Owned + Copy, Value: Owned + Copy> {
  pub readonly name: Text?,
  pub readonly states: Frozen<List<State<Action>>>,
  pub readonly shape: Text,
  pub readonly at: Target,
  script: Frozen<CompiledScript<Action>>,
  variables: Map<Text, Value>,
}
  claim @script.has(@name, @states, @shape) and is_target(@states, @at)
  claim every name: Text {
    if may_read(@states, @at, name) { @variables.has(name) }
  }

// Begins a run, with a value for each of the inputs that `compile` was given, in order.
pub fn Machine.start<Action: Owned + Copy, Value: Owned + Copy>(
  self,
  inputs: [Value] = [],
) -> Stepper<Action, Value> fails StepError {
  claim fails == (inputs.size != @inputs.size)
  claim if succeeds { result.is_run_of(self) and result.at == @entry }
  claim if succeeds {
    every name: Text {
      identical(result.value(name), assigned(name, @inputs, inputs, none))
    }
  }

  var variables = Map<Text, Value>()
  assign(edit variables, @inputs, inputs)
  @run_at(@entry, variables)
}

fn Machine.run_at<Action: Owned + Copy, Value: Owned + Copy>(
  self,
  at: Target,
  take variables: Map<Text, Value>,
) -> Stepper<Action, Value> {
  proved require is_target(@states, at)
  proved require every name: Text {
    if may_read(@states, at, name) { variables.has(name) }
  }

  script = @script
  Stepper { name: script.name, states: script.states, shape: script.shape, at, script, variables }
}

// Says what the script needs next. Asking again gives the same answer, until the caller replies.
pub fn Stepper.request(self) -> Request<Action, Value> {
  claim match result {
    :act(action, values) => @is_asking(:act, action) and @has_read(values)
    :test(action, values) => @is_asking(:test, action) and @has_read(values)
    :pause(action) => @is_asking(:pause, action)
    :finished => @at is :finished
    :canceled => @at is :canceled
  }

  match @at {
    :finished => :finished
    :canceled => :canceled
    :state(number) => {
      step = @states[number].step

      values = step.reads.map(name => @value_of(name))
      match step.kind {
        :act => :act(step.action, values)
        :test => :test(step.action, values)
        :pause => :pause(step.action)
      }
    }
  }
}

// Replies that an action is done or that a pause is over, with the values of its `writes` in order.
pub fn Stepper.advance(edit self, values: [Value] = []) fails StepError {
  claim succeeds
    == ((old self).step() is some(step)
      and step.kind is not :test
      and step.writes.size == values.size)
  claim if succeeds { @follows(old self, :yes, values) } else { identical(self, old self) }

  :state(number) = @at else fail :has_ended
  state = @states[number]
  if state.step.kind is :test { fail :needs_decision }
  proof needs_no_more(@states, number, :yes)
  assign(edit @variables, state.step.writes, values)
  @at = state.next
}

// Replies to a test.
pub fn Stepper.decide(edit self, is_true: Bool) fails StepError {
  claim succeeds == ((old self).step() is some(step) and step.kind is :test)
  claim if succeeds {
    @follows(old self, if is_true { :yes } else { :no }, [])
  } else {
    identical(self, old self)
  }

  :state(number) = @at else fail :has_ended
  state = @states[number]
  if state.step.kind is not :test { fail :not_a_test }
  proof needs_no_more(@states, number, if is_true { :yes } else { :no })
  @at = if is_true { state.next } else { state.if_false }
}

// Ends the script by way of the cleanups that it has entered, which the caller goes on to step
// through. The current step is dropped, unless it's in a cleanup. Then it's still requested, and
// the cancel takes effect when that cleanup ends. This does nothing to a script that has ended.
pub fn Stepper.cancel(edit self) {
  claim @follows(old self, :cancel, [])

  :state(number) = @at else return
  proof needs_no_more(@states, number, :cancel)
  @at = @states[number].on_cancel
}

// Replies that the current step can't be done, as when an action fails. It's like `cancel`, but
// always drops the step, and it drops the rest of each cleanup that the step is in.
pub fn Stepper.give_up(edit self) {
  claim @follows(old self, :give_up, [])

  :state(number) = @at else return
  proof needs_no_more(@states, number, :give_up)
  @at = @states[number].on_give_up
}

fn Stepper.value_of(self, name: Text) -> Value {
  proved require @variables.has(name)

  @variables.get(name) else panic("it's proved that {name} has a value")
}

fn assign<Value: Owned + Copy>(edit variables: Map<Text, Value>, names: [Text], values: [Value]) {
  claim fails == (values.size != names.size)
  claim if fails { identical(variables, old variables) }
  claim if succeeds {
    every name: Text {
      identical(variables.get(name), assigned(name, names, values, (old variables).get(name)))
    }
  }

  if values.size != names.size { fail StepError.wrong_value_count(names.size, values.size) }
  for index, name in names { variables[name] = values[index] }
}

// The claims above are written in terms of these definitions, which are never compiled.

pub spec fn Stepper.is_run_of(self, machine: Machine<Action>) -> Bool {
  identical(@script, machine.script)
}

pub spec fn Stepper.step(self) -> Step<Action>? {
  if @at is :state(number) and number < @states.size { @states[number].step.value } else { none }
}

pub spec fn Stepper.value(self, name: Text) -> Value? { @variables.get(name) }

pub spec fn Stepper.is_asking(self, kind: Kind, action: Action) -> Bool {
  @step() is some(step) and step.kind == kind and identical(step.action, action)
}

pub spec fn Stepper.has_read(self, values: [Value]) -> Bool {
  step = @step() else return false
  values.size == step.reads.size
    and every index, name in step.reads { identical(@value(name), some(values[index])) }
}

// Whether this is `earlier` after one reply, with the values that came with that.
internal spec fn Stepper.follows(
  self,
  earlier: Stepper<Action, Value>,
  reply: Reply,
  values: [Value],
) -> Bool {
  :state(number) = earlier.at else return identical(self, earlier)
  state = earlier.states.get(number) else return false
  identical(@script, earlier.script) and @at == after(state, reply) and every name: Text {
    identical(@value(name), assigned(name, state.step.writes, values, earlier.value(name)))
  }
}

// What a variable holds once each name has been given the value at its position, if there is one.
pub spec fn assigned<Value: Owned + Copy>(
  name: Text,
  names: [Text],
  values: [Value],
  before: Value?,
) -> Value? {
  claim if values.size == 0 or not names.has(name) { identical(result, before) }
  claim if values.size >= names.size and names.has(name) { result is not none }
  claim if before is not none { result is not none }

  if names.size == 0 { return before }
  last = names.size - 1
  if names[last] == name and last < values.size {
    values[last]
  } else {
    assigned(name, names[..last], values, before)
  }
}
