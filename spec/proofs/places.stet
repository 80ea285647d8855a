// Proves that a pause's nearest block and ways out decide what the watcher has open. So a run
// that's sent to a pause owes what one that got there by replies would.

part of cleanups

// What's open at a pause whose nearest block is `block`, in a statement that began with `open`.
spec fn open_in(statement: Script, open: [Place], block: Block, ways_out: [WayOut]) -> [Place] {
  decreases (weight(statement), 0)

  if times_written(statement, block.label) == 0 { return open }
  match statement {
    :sequence(body) => open_in_all(body, 0, open, block, ways_out)
    :branch(_, _, if_true, if_false) => if times_written(if_true, block.label) > 0 {
      open_in(if_true, open, block, ways_out)
    } else {
      open_in(if_false, open, block, ways_out)
    }
    :repeat(_, body) => open_in(body, open, block, ways_out)
    :protect(body, cleanup, label) => {
      :sequence([:act(:begin(number), _, _), _, _]) = cleanup else return open
      if times_written(body, block.label) > 0 or (label == block.label and not block.in_cleanup) {
        return open_in(body, open + [Place.block(number)], block, ways_out)
      }

      way_out = ways_out.last() else return open
      outer = if way_out == :cancel { owed(open) } else { open }
      open_in(cleanup, outer + [Place.cleanup(number)], block, ways_out[..ways_out.size - 1])
    }
    else => open
  }
}

spec fn open_in_all(
  body: [Script],
  from: Int,
  open: [Place],
  block: Block,
  ways_out: [WayOut],
) -> [Place] {
  require 0 <= from <= body.size
  decreases (body.sum(statement => weight(statement)), 1 + body.size - from)

  if from == body.size { return open }
  if times_written(body[from], block.label) > 0 {
    open_in(body[from], open, block, ways_out)
  } else {
    open_in_all(body, from + 1, open, block, ways_out)
  }
}

// A pause that has no ways out is in none of the statement's cleanups.
proof fn opens_no_cleanup(statement: Script, open: [Place], block: Block) {
  require not is_any_running(open)
  decreases (weight(statement), 0)

  claim not is_any_running(open_in(statement, open, block, []))

  match statement {
    :branch(_, _, if_true, if_false) => {
      opens_no_cleanup(if_true, open, block)
      opens_no_cleanup(if_false, open, block)
    }
    :repeat(_, body) => opens_no_cleanup(body, open, block)
    :protect(body, :sequence([:act(:begin(number), _, _), _, _]), _) =>
      opens_no_cleanup(body, open + [Place.block(number)], block)
    else => {}
  }
}

// Whether `now` is what those say is open, if the statement is waiting at a pause.
spec fn is_placed(
  statement: Script,
  open: [Place],
  outcome: Outcome<Mark<Int>>,
  now: [Place],
) -> Bool {
  match outcome {
    :waiting(step, _, :no_block) => step.kind is not :pause or now == open
    :waiting(_, ways_out, :labeled(block)) => times_written(statement, block.label) > 1
      or (times_written(statement, block.label) == 1
        and now == open_in(statement, open, block.value, ways_out))
    else => true
  }
}

spec fn is_placed_in_all(
  body: [Script],
  from: Int,
  open: [Place],
  outcome: Outcome<Mark<Int>>,
  now: [Place],
) -> Bool {
  require 0 <= from <= body.size

  match outcome {
    :waiting(step, _, :no_block) => step.kind is not :pause or now == open
    :waiting(_, ways_out, :labeled(block)) => {
      times = body[from..].sum(inner => times_written(inner, block.label))
      times > 1 or (times == 1 and now == open_in_all(body, from, open, block.value, ways_out))
    }
    else => true
  }
}

// Whether some replies alone lead to this target, and leave the watcher with `open`.
pub spec fn may_be_open(
  script: Script,
  machine: Machine<Mark<Int>>,
  at: Target,
  open: [Place],
) -> Bool {
  any way: Future { leads_to(script, machine, way, at, open) }
}

spec fn leads_to(
  script: Script,
  machine: Machine<Mark<Int>>,
  way: Future,
  at: Target,
  open: [Place],
) -> Bool {
  reached(machine.states, machine.entry, way.replies) == at
    and open_at(script, way.replies, way.replies.size) == open
}

pub spec fn is_compiled(script: Script, machine: Machine<Mark<Int>>) -> Bool {
  is_marked(script, :outside)
    and cleanups_end(script)
    and (every label: Text { times_written(script, label) <= 1 })
    and every way: Future {
      agrees(
        machine.states,
        reached(machine.states, machine.entry, way.replies),
        script,
        way.replies,
      )
    }
}

pub proof fn watches_a_reply(
  script: Script,
  machine: Machine<Mark<Int>>,
  number: Size,
  open: [Place],
  reply: Reply,
) {
  require is_compiled(script, machine),
    number < machine.states.size,
    may_be_open(script, machine, :state(number), open)

  spec next = after(machine.states[number], reply)
  spec later = open_after(open, machine.states[number].step.action, reply)
  claim may_be_open(script, machine, next, later)

  prove every way: Future {
    if leads_to(script, machine, way, :state(number), open) {
      may_be_open(script, machine, next, later)
    }
  } by {
    longer = Future { replies: way.replies + [reply] }
    pausable.reaches_next(machine.states, machine.entry, longer.replies, way.replies.size)
  }
}

pub proof fn watches_a_sending(
  script: Script,
  machine: Machine<Mark<Int>>,
  from: Size,
  to: Size,
  open: [Place],
) {
  require is_compiled(script, machine), from < machine.states.size, to < machine.states.size
  require may_be_open(script, machine, :state(from), open),
    can_reach(machine.states, machine.entry, :state(to))
  require machine.states[from].step.kind is :pause,
    machine.states[to].step.label is some(label) and not is_in_unlabeled_block(script, label, false)
  require machine.states[from].enclosure == machine.states[to].enclosure
  require machine.states[from].ways_out == machine.states[to].ways_out

  claim may_be_open(script, machine, :state(to), open)

  prove every first: Future {
    every second: Future {
      if leads_to(script, machine, first, :state(from), open)
          and reached(machine.states, machine.entry, second.replies) == :state(to) {
        leads_to(script, machine, second, :state(to), open)
      }
    }
  } by {
    input = Input { replies: second.replies, at: 0, in_cleanup: false }
    watches(script, script, Input { ..input, replies: first.replies }, [], :outside)
    watches(script, script, input, [], :outside)
    faults.is_where_it_is_written(script, input)
  }
}

// A labeled pause has a way out whenever the watcher has a cleanup running.
pub proof fn sees_a_running_cleanup(
  script: Script,
  machine: Machine<Mark<Int>>,
  number: Size,
  open: [Place],
) {
  require is_compiled(script, machine), number < machine.states.size
  require may_be_open(script, machine, :state(number), open)
  require machine.states[number].step.label is some(label)
    and not is_in_unlabeled_block(script, label, false)

  spec is_seen = not is_any_running(open) or machine.states[number].ways_out.size > 0
  claim is_seen

  prove every way: Future {
    if leads_to(script, machine, way, :state(number), open) { is_seen }
  } by {
    input = Input { replies: way.replies, at: 0, in_cleanup: false }
    watches(script, script, input, [], :outside)
    faults.is_where_it_is_written(script, input)
    if machine.states[number].enclosure is :labeled(block) {
      opens_no_cleanup(script, [], block.value)
    }
  }
}

pub proof fn allows_the_request(
  script: Script,
  machine: Machine<Mark<Int>>,
  at: Target,
  open: [Place],
) {
  require is_compiled(script, machine), may_be_open(script, machine, at, open)

  spec is_allowed = if at is :state(number) {
    number < machine.states.size and may_request(open, machine.states[number].step.action)
  } else {
    open.size == 0
  }

  claim is_allowed

  prove every way: Future {
    if leads_to(script, machine, way, at, open) { is_allowed }
  } by {
    keeps_the_rule_throughout(script, way.replies, way.replies.size)
  }
}
