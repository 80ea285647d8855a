// Compares the stepper with an interpreter that walks the tree, and shares no code with the
// package.

import bytes
import json
import pausable { Saved, Stepper }
import random
import ./samples { Reply, Script }

// The nth reply writes 100 * n, 100 * n + 1 and so on, so a value shows where it came from.
type Interpreter {
  replies: List<Reply>,
  variables: Map<Text, Int>,
  log: List<Text> = [],
  open_cleanups: Int = 0,
  is_cancel_waiting: Bool = false,
  blocks: List<OpenBlock> = [],
  last_step: Script? = none,
}

// A block that has been entered. It has a way out once its cleanup is running.
pub data OpenBlock { label: Text?, way_out: Signal? = none }

pub type Signal = carry_on | leave(Text) | again(Text) | finish | cancel | out_of_replies

const inputs: List<Int> = [-1, -2, -3, -4]

fn Interpreter.new(replies: [Reply]) -> Interpreter {
  Interpreter { replies, variables: Map.of_pairs([("a", -1), ("b", -2), ("c", -3), ("d", -4)]) }
}

// A step that a script is waiting at, and the blocks around it, outermost first.
pub data Waiting { action: Text, is_pause: Bool, label: Text?, blocks: List<OpenBlock> }

pub fn waiting_after(script: Script, replies: [Reply]) -> Waiting? {
  var interpreter = Interpreter(replies)
  if interpreter.run(script) != :out_of_replies { return none }

  var blocks = interpreter.blocks
  if interpreter.is_cancel_waiting
      and blocks.find_where(block => block.way_out is not none) is some(outermost) {
    blocks[outermost].way_out = Signal.cancel
  }

  match try interpreter.last_step {
    :pause(action, _, label) => Waiting { action, is_pause: true, label, blocks }
    :act(action, _, _) | :branch(action, _, _, _) => Waiting {
      action,
      is_pause: false,
      label: none,
      blocks,
    }
    else => panic("it isn't a step")
  }
}

fn interpret(script: Script, replies: [Reply]) -> List<Text> {
  var interpreter = Interpreter(replies)
  match interpreter.run(script) {
    :carry_on | :finish => interpreter.log.push("finished")
    :cancel => interpreter.log.push("canceled")
    :out_of_replies => {}
    :leave(name) | :again(name) => panic("no loop is named {name}")
  }

  interpreter.log
}

fn Interpreter.run(edit self, script: Script) -> Signal {
  if script is :act(_, _, _) | :pause(_, _, _) | :branch(_, _, _, _) { @last_step = script }
  match script {
    :act(action, reads, writes) => signal_of(@ask(action, reads, writes))
    :pause(action, writes, _) => signal_of(@ask(action, [], writes))
    :branch(test, reads, if_true, if_false) => match @ask(test, reads, []) {
      some(:yes) => @run(if_true)
      some(:no) => @run(if_false)
      other => signal_of(other)
    }
    :sequence(body) => {
      for statement in body {
        signal = @run(statement)
        if signal != :carry_on { return signal }
      }

      :carry_on
    }
    :repeat(name, body) => loop {
      signal = @run(body)
      if signal == :leave(name) { return :carry_on }
      if signal != :carry_on and signal != :again(name) { return signal }
    }
    :leave(name) => :leave(name)
    :again(name) => :again(name)
    :finish => :finish
    :protect(body, cleanup, label) => {
      @blocks.push(OpenBlock { label })
      signal = @run(body)
      if signal == :out_of_replies { return signal }
      @open_cleanups += 1
      @blocks[@blocks.size - 1].way_out = signal
      cleanup_signal = @run(cleanup)
      if cleanup_signal == :out_of_replies { return cleanup_signal }
      _ = @blocks.pop()
      @open_cleanups -= 1
      if cleanup_signal != :carry_on { return cleanup_signal }
      if @is_cancel_waiting and @open_cleanups == 0 { :cancel } else { signal }
    }
  }
}

fn signal_of(reply: Reply?) -> Signal {
  match reply {
    some(:yes) | some(:no) => :carry_on
    some(:cancel) | some(:give_up) => :cancel
    none => :out_of_replies
  }
}

fn Interpreter.ask(edit self, action: Str, reads: [Text], writes: [Text]) -> Reply? {
  loop {
    turn = @log.size
    @log.push("{action} {reads.map(name => @variables.get(name) else panic("no {name}"))}")
    reply = try @replies.get(turn)
    if reply is :cancel and @open_cleanups > 0 {
      @is_cancel_waiting = true
      continue
    }

    if reply is :yes | :no {
      for index, name in writes { @variables[name] = 100 * turn + index }
    }

    return reply
  }
}

type Run = Stepper<Text, Int>

fn describe(run: Run) -> Text {
  match run.request() {
    :act(action, values) | :test(action, values) => "{action} {values}"
    :pause(action) => "{action} []"
    :finished => "finished"
    :canceled => "canceled"
  }
}

// Gives a reply of any kind to the step that the run is at, with the values of that turn.
pub fn give_reply<Action: Owned + Copy>(
  edit run: Stepper<Action, Int>,
  reply: Reply,
  turn: Int = 0,
) {
  :state(number) = run.at else panic("the script has ended")
  step = run.states[number].step
  match reply {
    :cancel => run.cancel()
    :give_up => run.give_up()
    _ if step.kind is :test => run.decide(reply is :yes)
    _ => run.advance(List.filled_by(step.writes.size, index => 100 * turn + index))
  }
}

pub fn run_after(machine: pausable.Machine<Text>, replies: [Reply]) -> Stepper<Text, Int> {
  var run: Run = machine.start(inputs)
  for turn, reply in replies { give_reply(edit run, reply, turn) }
  run
}

// If it's forgetful, it replaces the run at each pause with one that's been through JSON and bytes.
pub fn step_through(
  machine: pausable.Machine<Text>,
  replies: [Reply],
  is_forgetful: Bool = false,
) -> List<Text> {
  var run: Run = machine.start(inputs)
  var log: List<Text> = [describe(run)]
  for turn, reply in replies {
    if run.at is not :state(_) { break }
    if is_forgetful and run.request() is :pause(_) {
      run = machine.restore(json.decode<Saved<Int>>(json.encode(run.save())))
      saved = bytes.try_decode<Saved<Int>>(bytes.encode(run.save()))
      run = machine.restore(saved else panic("it was just written"))
    }

    give_reply(edit run, reply, turn)
    log.push(describe(run))
  }

  log
}

test "the states ask for the same steps, with the same values, as the script" (seed: u64) {
  var rng = random.new(seed)
  script = samples.script(edit rng)
  machine = pausable.compile(script, samples.variables)
  labeled = pausable.compile(samples.with_labels(script), samples.variables, name: "script")
  for _ in 0..10 {
    replies = samples.replies(edit rng)
    expected = interpret(script, replies)
    expect step_through(machine, replies) == expected
    expect step_through(machine, replies, is_forgetful: true) == expected
    expect step_through(labeled, replies, is_forgetful: true) == expected
  }
}

test "a canceled script never finishes, and giving up each step brings it to an end" (seed: u64) {
  var rng = random.new(seed)
  machine = pausable.compile(samples.script(edit rng), samples.variables)
  replies = samples.replies(edit rng) + List.filled(machine.states.size + 1, Reply.give_up)
  log = step_through(machine, replies)
  was_stopped = replies[..log.size - 1].any(reply => reply is :cancel | :give_up)
  expect log.last() == if was_stopped { "canceled" } else { "finished" }
}

// Searches forward for a step that reads the variable, where the package searches backward.
fn may_be_read(machine: pausable.Machine<Text>, from: Size, name: Str) -> Bool {
  var reached: List<pausable.Target> = [:state(from)], index = 0
  while reached.get(index) is some(target) {
    index += 1
    :state(number) = target else continue
    state = machine.states[number]
    if state.step.reads.has(name) { return true }
    reached.push_unique(state.on_cancel)
    reached.push_unique(state.on_give_up)
    if not state.step.writes.has(name) {
      reached.push_unique(state.next)
      reached.push_unique(state.if_false)
    }
  }

  false
}

test "a pause saves just the variables that a later step may read" (seed: u64) {
  var rng = random.new(seed)
  machine = pausable.compile(samples.script(edit rng), samples.variables)
  for number, state in machine.states.value {
    expect state.saves.sorted() == samples.variables.filter(name => {
      state.step.kind is :pause and may_be_read(machine, number, name)
    })
  }
}

// Each step has an action of its own. A cleanup may have a copy that no replies lead to, so this
// looks at steps and not at states.
test "some replies lead to each step that has a state" (seed: u64) {
  var rng = random.new(seed)
  machine = pausable.compile(samples.script(edit rng), samples.variables)
  var pending: List<pausable.Target> = [machine.entry], seen = Set<Size>(), actions = Set<Text>()
  while pending.pop() is some(target) {
    :state(number) = target else continue
    if not seen.add(number) { continue }
    state = machine.states[number]
    actions.add(state.step.action)
    pending.append([state.next, state.if_false, state.on_cancel, state.on_give_up])
  }

  for state in machine.states.value { expect actions.has(state.step.action) }
}
