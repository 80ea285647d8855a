import bytes
import json
import pausable { Machine, Saved, Stepper, act, branch, finish, pause, protect }
import ./samples { Script }

type Run = Stepper<Text, Int>

fn shop(prompt: Str = "ask", extra: Str = "count", name: Text? = none) -> Machine<Text> {
  script: Script = pausable.sequence([
    act("open", writes: ["till", "price", "spare"]),
    protect(
      [
        act(Text(prompt), reads: ["spare"]),
        pause("order", writes: [Text(extra)]),
        act("sell", reads: ["price", extra]),
      ],
      cleanup: [pause("receipt"), act("close", reads: ["till"])],
    ),
  ])

  pausable.compile(script, name: name)
}

fn waiting_for_an_order(name: Text? = none) -> Run {
  var run: Run = shop(name: name).start()
  run.advance([1, 2, 3])
  run.advance()
  run
}

// If this text has to change, users' saves will no longer be restored.
const saved_text = `{"shape":"7f14b8872184f242","state":2,"variables":{"price":2,"till":1}}`

test "a save is a state's number and the variables that are still needed" {
  expect json.encode(waiting_for_an_order().save()) == saved_text
}

test "a restored run carries on from its pause" {
  var run = shop().restore(json.decode<Saved<Int>>(saved_text))
  expect run.request() == :pause("order")
  run.advance([7])
  expect run.request() == :act("sell", [2, 7])
}

test "a cancel that's waiting for a cleanup is saved too" {
  var run = waiting_for_an_order()
  run.advance([7])
  run.advance()
  run.cancel()

  saved = bytes.try_decode<Saved<Int>>(bytes.encode(run.save())) else panic("it was just written")
  run = shop().restore(saved)
  run.advance()
  expect run.request() == :act("close", [1])
  run.advance()
  expect run.request() == :canceled
}

test "only a pause can be saved" {
  var run: Run = shop().start()
  expect run.save() fails :not_paused
  run.cancel()
  expect run.save() fails :has_ended
}

test "a save outlives a change of wording, but not a change of shape" {
  saved = waiting_for_an_order().save()
  expect shop(prompt: "ask nicely").restore(saved).request() == :pause("order")
  expect shop(extra: "weight").restore(saved) fails :different_script
}

test "a named script's save is only restored under that name" {
  name: Text = each("shop", "")
  saved = json.decode<Saved<Int>>(json.encode(waiting_for_an_order(name).save()))
  expect shop(name: name).restore(saved).save() == saved
  expect shop(extra: "weight", name: name).restore(saved) fails :different_script

  other: Text? = each(none, "Shop", "shop ")
  expect shop(name: other).restore(saved) fails :different_name
  expect shop(extra: "weight", name: other).restore(saved) fails :different_name
}

test "a save with no name is restored once its script has one, and then gets it" {
  saved = json.decode<Saved<Int>>(saved_text)
  expect shop(name: "shop").restore(saved).save() == Saved { ..saved, name: "shop" }
}

test "a damaged save is refused" {
  saved = waiting_for_an_order().save()
  state = each(0, shop().states.size, 1 << 50)
  expect shop().restore(Saved { ..saved, state }) fails :not_a_pause(state)

  var variables = Map<Text, Int>()
  for name in each("till", "till prize", "till price spare").words() { variables[name] = 1 }
  expect shop().restore(Saved { ..saved, variables }) fails :wrong_variables
}

test "a save at an unlabeled pause ignores fallbacks" {
  saved = waiting_for_an_order("shop").save()
  fallbacks: Map<Text, Int> = Map.of_pairs([("price", 8), ("till", 9), ("spare", 10)])
  expect shop(name: "shop").restore(saved, fallbacks).save() == saved
  expect shop(name: "shop")
    .restore(Saved { ..saved, variables: Map() }, fallbacks) fails :wrong_variables
}

fn first_save(machine: Machine<Text>) -> Saved<Int> {
  run: Run = machine.start(machine.inputs.map(_ => 0))
  run.save()
}

// The pause has the same number and variables in each, so only the shape can tell them apart.
fn after_a_pause(take rest: Script) -> Machine<Text> {
  pausable.compile(pausable.sequence([pause("wait"), rest]), ["a"])
}

test "a save is refused after a change to one link or one kind of step" {
  (first, second): (Script, Script) = each(
    (act("x"), pause("x")),
    (act("x"), branch("x")),
    (act("x"), pausable.repeat("loop", [act("x")])),
    (branch("t", if_true: [act("x")]), branch("t", if_false: [act("x")])),
    (
      pausable.sequence([branch("t", if_true: [finish()]), act("x")]),
      pausable.sequence([branch("t"), act("x")]),
    ),
    (
      protect([act("x"), act("y")], cleanup: [act("z")]),
      pausable.sequence([act("x"), protect([act("y")], cleanup: [act("z")])]),
    ),
  )

  expect after_a_pause(second).restore(first_save(after_a_pause(first))) fails :different_script
}

test "small scripts have the same shape just when their states differ only in actions" {
  leaves: List<Script> = [
    :act("x", [], []),
    :act("x", ["a"], []),
    :act("x", [], ["a"]),
    :pause("x", [], none),
    :pause("reworded", [], none),
    :leave("x"),
    :finish,
  ]

  var shapes = Map<Text, Text>(), listings = Map<Text, Text>()
  for script in samples.all_scripts(leaves, 6) {
    machine = pausable.compile(script, ["a"]) catch _ { continue }
    listing = machine.listing(_ => "")
    expect shapes.get_or_insert(listing, machine.shape) == machine.shape
    expect listings.get_or_insert(machine.shape, listing) == listing
  }

  expect shapes.size > 1_000
}

// If this has to change, users' saves will no longer be restored.
test "a script with tests, loops and nested cleanups keeps its shape" {
  script: Script = pausable.repeat_while(
    "loop",
    "more",
    ["a"],
    [
      protect([branch("t", ["a", "é"], [finish()])], cleanup: [
        protect([pause("p", ["b", "a"])], cleanup: [act("x", ["a"], ["b"])]),
      ]),
    ],
  )

  expect pausable.compile(script, ["a", "é"]).shape == "73942d16f92985db"
}
