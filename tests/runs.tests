// Helpers for tests of hand-written scripts, whose actions and values are words.

import bytes
import json
import pausable { Machine, Saved, Stepper }
import ./samples { Script }

pub type Run = Stepper<Text, Text>

// A pause that has its own word as its label.
pub fn labeled(word: Text, take writes: List<Text> = []) -> Script {
  pausable.pause(word, writes, label: word)
}

pub fn named(name: Text, take body: List<Script>) -> Machine<Text> {
  pausable.compile(pausable.sequence(body), name: name)
}

// Replies until the script ends or waits at `stop`, and lists the requests. Each test uses up one
// answer, and so does each variable that's written.
pub fn play(edit run: Run, answers: [Text] = [], stop: Text? = none) -> Text {
  var text = "", left = answers
  while run.at is :state(number) {
    match run.request() {
      :act(action, values) | :test(action, values) => text.add(([action] + values).join(" "))
      :pause(action) if stop == action => return text
      :pause(action) => text.add(action)
      :finished | :canceled => panic("it's at a state")
    }

    text.add(", ")
    step = run.states[number].step
    count = if step.kind is :test { 1 } else { step.writes.size }
    if step.kind is :test { run.decide(left[0] == "true") } else { run.advance(left[..count]) }
    left = left[count..]
  }

  "{text}{run.at}"
}

// A run that's waiting at a pause, which may have been saved there and restored.
pub fn waiting_at(machine: Machine<Text>, word: Text, answers: [Text] = []) -> Run {
  var run: Run = machine.start()
  _ = play(edit run, answers, stop: word)
  if each(false, true) { machine.restore(stored(run)) } else { run }
}

// The run's save, after a trip through JSON or bytes.
pub fn stored(run: Run) -> Saved<Text> {
  each(json.decode<Saved<Text>>(json.encode(run.save())), from_bytes(bytes.encode(run.save())))
}

pub fn from_bytes(data: [u8]) -> Saved<Text> {
  bytes.try_decode<Saved<Text>>(data) else panic("it isn't a save")
}
