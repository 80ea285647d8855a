import random
import ../tests/model
import ../tests/samples { Reply }

test "the lock is released once, whether the survey is answered or given up" {
  is_answered = each(true, false)
  var run = start()
  run.advance()
  expect run.request() == :pause("survey")
  if is_answered { run.advance() } else { run.give_up() }
  expect run.request() == :act("unlock", [])
  run.advance()
  expect run.request() == if is_answered { :finished } else { :canceled }
}

test "the lock is released once, whichever steps are canceled or given up" (seed: u64) {
  var rng = random.new(seed)
  for _ in 0..10 {
    cleanup = then_unlock([samples.script(edit rng)])
    script: Script = protect([samples.script(edit rng)], cleanup)
    machine = pausable.compile(script, samples.variables, name: "job") catch :exit_from_cleanup {
      continue
    }

    replies = samples.replies(edit rng) + List.filled(machine.states.size, Reply.give_up)
    var unlocks = 0
    for turn, line in model.step_through(machine, replies) {
      // A step in a cleanup is still requested after a cancel.
      if line == "unlock []" and replies[turn] is not :cancel { unlocks += 1 }
    }

    expect unlocks == 1
  }
}
