// Finds each way for a script to be waiting at a pause, by playing its tree with the interpreter.

import pausable { Machine, Saved }
import ./model { Waiting }
import ./samples { Reply, Script }

// `pauses` has each way to be waiting at a pause, with some replies that lead there.
pub data Version { machine: Machine<Text>, pauses: Map<Waiting, List<Reply>> }

pub type MissingVariables { pub names: List<Text> }

pub fn Version.new(script: Script, name: Text) -> Version {
  machine = pausable.compile(script, samples.variables, name: name)
  var found = Map<Waiting, List<Reply>>(), pending = Deque<List<Reply>>()
  pending.push_back([])
  while pending.pop_front() is some(replies) {
    waiting = model.waiting_after(script, replies) else continue
    if found.has(waiting) { continue }
    for reply in Reply.all { pending.push_back(replies + [reply]) }
    found[waiting] = replies
  }

  found.retain((waiting, _) => waiting.is_pause)
  Version { machine, pauses: found }
}

// Returns the save of a run that got to the pause by replies, but with these values.
pub fn Version.save_at(self, waiting: Waiting, value_of: fn(Text) -> Int?) -> Saved<Int>
    fails MissingVariables {
  real = model.run_after(@machine, @pauses[waiting]).save() catch _ {
    panic("the replies lead to a pause")
  }

  var variables = Map<Text, Int>(), missing = List<Text>()
  for name in real.variables.keys().sorted() {
    if value_of(name) is some(value) { variables[name] = value } else { missing.push(name) }
  }

  if not missing.is_empty() { fail MissingVariables { names: missing } }
  Saved { ..real, variables }
}

pub fn nesting(waiting: Waiting) -> List<(Text?, Bool)> {
  waiting.blocks.map(block => (block.label, block.way_out is none))
}
