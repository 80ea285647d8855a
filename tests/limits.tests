// Scripts that are built to exhaust the stack or the memory, as one from outside might be.

import pausable { act }
import ./samples { Script }

test "a script that's too deep for the stack is refused" {
  var script: Script = act("work")
  for _ in 0..200_000 { script = pausable.repeat("loop", [script]) }
  expect pausable.compile(script, max_states: 10) fails _
}
