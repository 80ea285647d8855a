import bytes
import json
import pausable { Machine, Saved, Stepper, act, pause, protect }

type Run = Stepper<Text, Int>

fn shop(prompt: Str = "ask", extra: Str = "count") -> Machine<Text> {
  pausable.compile(pausable.sequence([
    act("open", writes: ["till", "price", "spare"]),
    protect(
      [
        act(Text(prompt), reads: ["spare"]),
        pause("order", writes: [Text(extra)]),
        act("sell", reads: ["price", extra]),
      ],
      cleanup: [pause("receipt"), act("close", reads: ["till"])],
    ),
  ]))
}

fn waiting_for_an_order() -> Run {
  var run: Run = shop().start()
  run.advance([1, 2, 3])
  run.advance()
  run
}

// If this text has to change, users' saves will no longer be restored.
const saved_text = `{"shape":"7f14b8872184f242","state":2,"variables":{"price":2,"till":1}}`

test "a save is a state's number and the variables that are still needed" {
  expect json.encode(waiting_for_an_order().save()) == saved_text
}

test "a restored run carries on from its pause" {
  var run = shop().restore(json.decode<Saved<Int>>(saved_text))
  expect run.request() == :pause("order")
  run.advance([7])
  expect run.request() == :act("sell", [2, 7])
}

test "a cancel that's waiting for a cleanup is saved too" {
  var run = waiting_for_an_order()
  run.advance([7])
  run.advance()
  run.cancel()

  saved = bytes.try_decode<Saved<Int>>(bytes.encode(run.save())) else panic("it was just written")
  run = shop().restore(saved)
  run.advance()
  expect run.request() == :act("close", [1])
  run.advance()
  expect run.request() == :canceled
}

test "only a pause can be saved" {
  var run: Run = shop().start()
  expect run.save() fails :not_paused
  run.cancel()
  expect run.save() fails :has_ended
}

test "a save outlives a change of wording, but not a change of shape" {
  saved = waiting_for_an_order().save()
  expect shop(prompt: "ask nicely").restore(saved).request() == :pause("order")
  expect shop(extra: "weight").restore(saved) fails :different_script
}

test "a damaged save is refused" {
  saved = waiting_for_an_order().save()
  state = each(0, shop().states.size, 1 << 50)
  expect shop().restore(Saved { ..saved, state }) fails :not_a_pause(state)

  var variables = Map<Text, Int>()
  for name in each("till", "till prize", "till price spare").words() { variables[name] = 1 }
  expect shop().restore(Saved { ..saved, variables }) fails :wrong_variables
}
