// Saves of the script "order", carried over to edited versions of it.

import codec
import json
import pausable { EditReport, Machine, Refusal, Saved, act, finish, pause, protect }
import ./runs { Run, from_bytes, labeled, named, play, stored, waiting_at }
import ./samples { Script }

// The script's parts, for an edit to replace.
data Order {
  name: Text? = "order",
  before: List<Script> = [act("reserve", writes: ["hold"])],
  paying: List<Script> = [labeled("pay", ["card"]), act("charge", reads: ["card"])],
  shipping: List<Script> = [labeled("ship")],
  cleanup: List<Script> = [act("release", reads: ["hold"]), labeled("bye")],
  block: Text? = "stock",
}

fn Order.stock(self) -> Script { protect(@paying + @shipping, @cleanup, label: @block) }

// The script with something else in its block's place.
fn Order.around(self, middle: [Script]) -> Machine<Text> {
  pausable.compile(pausable.sequence(@before + middle + [act("thank")]), name: @name)
}

fn Order.machine(self) -> Machine<Text> { @around([@stock()]) }

const order = Order {}

const longer = Order {
  before: order.before + [act("log")],
  paying: order.paying + [act("receipt")],
  cleanup: [order.cleanup[0], act("restock"), labeled("bye")],
}

const coupon = Order {
  before: [act("reserve", writes: ["hold", "zone", "coupon"])],
  paying: [labeled("pay", ["card"]), act("charge", reads: ["card", "zone", "coupon"])],
}

const early = Order { shipping: [labeled("ship"), finish()] }

fn at_pay() -> Run { waiting_at(order.machine(), "pay", ["H1"]) }

test "a restored run follows the edited script from its pause" {
  var run = longer.machine().restore(stored(at_pay())), canceled = copy run
  expect play(edit run, ["C1"])
    == "pay, charge C1, receipt, ship, release H1, restock, bye, thank, finished"
  canceled.cancel()
  expect play(edit canceled) == "release H1, restock, bye, canceled"
}

test "a save follows its label when two like pauses are swapped" {
  first = named("pair", [labeled("a"), labeled("b")])
  swapped = named("pair", [labeled("b"), labeled("a")])
  expect swapped.shape == first.shape
  var run = swapped.restore(stored(first.start()))
  expect play(edit run) == "a, finished"
}

test "fallbacks fill only the variables that a save lacks" {
  saved = stored(at_pay())
  expect coupon.machine().restore(saved) fails :missing_variables(["coupon", "zone"])

  fallbacks: Map<Text, Text> = Map.of_pairs([("zone", "EU"), ("coupon", "none"), ("hold", "H9")])
  var run = coupon.machine().restore(saved, fallbacks)
  expect play(edit run, ["C1"]) == "pay, charge C1 EU none, ship, release H1, bye, thank, finished"
}

test "variables and fallbacks that the pause doesn't keep are dropped" {
  edited = Order { cleanup: [act("release"), labeled("bye")] }.machine()
  fallbacks: Map<Text, Text> = Map.of_pairs([("zone", "EU")])
  run = edited.restore(stored(at_pay()), fallbacks)
  expect run.save().variables.is_empty()
}

test "a save is refused if the blocks around its pause have changed" {
  edited = each(
    order.around(order.paying + order.shipping + order.cleanup),
    order.around([protect([order.stock()], [], label: "lock")]),
    Order { paying: [], cleanup: order.paying + order.cleanup }.machine(),
  )

  expect edited.restore(stored(at_pay())) fails :different_blocks
}

test "a save is refused if its pause is gone or can't be reached" {
  paying: List<Script> = each([], [finish()] + order.paying)
  expect Order { paying }.machine().restore(stored(at_pay())) fails :no_such_pause("pay")
}

test "a save is refused by a script with another name, or none" {
  saved = stored(at_pay())
  expect Order { name: "refund" }.machine().restore(saved) fails :different_name
  expect pausable.compile(pause("pay")).restore(saved) fails :different_name
  expect order.machine().restore(Saved { ..saved, name: none }) fails :different_name
}

test "a save in a cleanup needs a run that gets there by the same way out" {
  var run = waiting_at(order.machine(), "bye", ["H1", "C1"])
  var restored = longer.machine().restore(run.save())
  expect play(edit restored) == "bye, thank, finished"
  expect early.machine().restore(run.save()) fails :different_way_out

  run.cancel()
  restored = each(longer, early).machine().restore(stored(run))
  expect play(edit restored) == "bye, canceled"
}

test "the script's labels are checked once, however many copies its cleanup has" {
  expect order.machine().states.count(state => state.step.label == "bye") == 2
  expect Order { name: none }.machine() fails :label_without_name("stock")
  expect Order { shipping: [pause("ship", label: "stock")] }.machine() fails :duplicate_label(
    "stock"
  )
  expect Order { block: none }.machine() fails :in_unlabeled_block("pay")
}

// The package wrote these before it had names and labels.
const stored_json = `{"shape":"5ccdc6f888d4a697","state":1,"variables":{"hold":"H1"}}`
const stored_bytes = "83e544c74a694b5035636364633666383838643461363937016244686f6c64424831"

test "a save from before labels goes by shape, and by label once it's saved again" {
  saved = each(
    json.decode<Saved<Text>>(stored_json),
    from_bytes(codec.from_hex(stored_bytes) else panic("it isn't hex")),
  )

  expect longer.machine().restore(saved) fails :different_script
  run = order.machine().restore(saved)
  expect run.save() == at_pay().save()
  expect longer.machine().restore(run.save()).request() == :pause("pay")
}

test "a labeled save's shape and state number are ignored, and saving again renews them" {
  saved = Saved { ..at_pay().save(), shape: "", state: 1 << 50 }
  expect longer.machine().restore(saved).save()
    == Saved { ..saved, shape: longer.machine().shape, state: 2 }
}

fn refusals(edited: Order, fallbacks: [Text] = []) -> List<Refusal> {
  report = pausable.check_edit(order.machine(), edited.machine(), fallbacks)
  expect not report.refuses_unlabeled
  report.refusals
}

test "check_edit lists the pauses whose saves an edit would refuse" {
  expect refusals(each(order, longer)) == []
  expect refusals(coupon)
    == [Refusal { label: "pay", reason: :missing_variables(["coupon", "zone"]) }]
  expect refusals(coupon, ["zone"])
    == [Refusal { label: "pay", reason: :missing_variables(["coupon"]) }]
  expect refusals(early) == [Refusal { label: "bye", reason: :different_way_out }]
}

test "check_edit lists each pause once, sorted by label" {
  expect refusals(Order { name: "refund" })
    == ["bye", "pay", "ship"].map(label => Refusal { label, reason: :different_name })
}

test "check_edit says whether saves at unlabeled pauses would be refused" {
  earlier = Order { shipping: [pause("ship")] }
  expect pausable.check_edit(
    earlier.machine(),
    Order { ..longer, shipping: earlier.shipping }.machine(),
  ) == EditReport { refusals: [], refuses_unlabeled: true }
  expect not pausable.check_edit(earlier.machine(), order.machine()).refuses_unlabeled
  expect pausable.check_edit(
    earlier.machine(),
    Order { name: "refund" }.machine(),
  ).refuses_unlabeled
}

// The pause bye, in a cleanup that's run for the block's end, for leaving a loop, or for a cancel.
fn leaving(take after_end: List<Script>, take after_leave: List<Script>) -> Machine<Text> {
  block: Script =
    protect([pausable.branch("is_done", if_true: [:leave("x")])], [labeled("bye")], label: "b")
  round: Script = pausable.repeat("x", [block] + after_end + [finish()])
  pausable.compile(pausable.sequence([round] + after_leave), ["a", "b", "c"], name: "order")
}

test "check_edit names all the variables that any of a pause's saves lacks" {
  edited = leaving([act("x", reads: ["c", "b"])], [act("y", reads: ["a", "c"])])
  expect pausable.check_edit(leaving([], []), edited).refusals
    == [Refusal { label: "bye", reason: :missing_variables(["a", "b", "c"]) }]
}

test "check_edit names a way out before missing variables, whichever save it's for" {
  exit: Script = each(pausable.leave("x"), pausable.sequence([]))
  block: Script = protect([exit], [labeled("bye"), act("x", reads: ["a"])], label: "b")
  edited = pausable.compile(pausable.repeat("x", [block]), ["a"], name: "order")
  expect pausable.check_edit(leaving([], []), edited).refusals
    == [Refusal { label: "bye", reason: :different_way_out }]
}

// The inner block has no step to give up, so no run gets to its cleanup's copy for a cancel.
test "a copy of a pause that no run reaches neither takes a save nor makes one" {
  nested: List<Machine<Text>> = [List<Script>(), [act("work")]].map(body => {
    order.around([protect([], [protect(body, [labeled("bye")], label: "inner")], label: "outer")])
  })

  expect nested[0].states.count(state => state.step.label == "bye") == 4
  expect pausable.check_edit(nested[0], nested[0]).refusals == []
  expect pausable.check_edit(nested[0], nested[1]).refusals == []
  expect pausable.check_edit(nested[1], nested[0]).refusals
    == [Refusal { label: "bye", reason: :different_way_out }]
}
