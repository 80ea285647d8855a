type Script = Statement<Text>

fn listing(take body: List<Script>) -> Text { compile(sequence(body)).listing(action => action) }

test "an empty script has no states" {
  expect listing([]) == "start -> finished\n"
  expect listing([sequence([]), sequence([sequence([])])]) == "start -> finished\n"
}

test "steps are numbered in the order that they're written" {
  expect listing([
    act("ask"),
    sequence([pause("answer", writes: ["name", "age"]), sequence([])]),
    act("greet", reads: ["name"]),
  ]) == """
    start -> 0
    0: act ask -> 1
    1: pause answer writes(name, age) -> 2
    2: act greet reads(name) -> finished

    """
}

test "both sides of a branch go on to what follows it" {
  expect listing([
    branch("is_new", if_true: [act("welcome"), act("explain")], if_false: [act("nod")]),
    branch("is_late", if_false: [act("chat")]),
  ]) == """
    start -> 0
    0: test is_new -> 1, if false -> 3
    1: act welcome -> 2
    2: act explain -> 4
    3: act nod -> 4
    4: test is_late -> finished, if false -> 5
    5: act chat -> finished

    """
}

test "a loop goes back to its start, and is left for what follows it" {
  expect listing([
    repeat_while("quiz", "has_more", body: [
      pause("answer"),
      branch("is_right", if_true: [again("quiz")]),
      act("hint"),
    ]),
    act("score"),
  ]) == """
    start -> 0
    0: test has_more -> 1, if false -> 4
    1: pause answer -> 2
    2: test is_right -> 0, if false -> 3
    3: act hint -> 0
    4: act score -> finished

    """
}

test "an exit goes to the nearest loop of its name" {
  expect listing([
    repeat("a", [
      act("outer"),
      repeat("b", [
        repeat("a", [branch("near", if_true: [leave("a")], if_false: [leave("b")])]),
        branch("far", if_true: [again("a")], if_false: [finish()]),
      ]),
      leave("a"),
    ]),
    act("last"),
  ]) == """
    start -> 0
    0: act outer -> 1
    1: test near -> 2, if false -> 3
    2: test far -> 0, if false -> finished
    3: act last -> finished

    """
}

test "steps that can't be reached get no states" {
  expect listing([finish(), act("after the end")]) == "start -> finished\n"
  expect listing([repeat("a", [pause("wait")]), act("after forever")])
    == "start -> 0\n0: pause wait -> 0\n"
}

test "an exit has to be inside its loop" {
  exit: Script = each(leave("b"), again("b"))
  expect listing([exit]) fails :no_such_loop("b")
  expect listing([repeat("a", [act("x"), exit])]) fails :no_such_loop("b")
  expect listing([repeat("b", [leave("b")]), act("x"), exit]) fails :no_such_loop("b")
}

test "a loop that would go round without a step is refused" {
  expect listing([repeat("a", [])]) fails :empty_loop("a")
  expect listing([repeat("a", [again("a"), act("x")])]) fails :empty_loop("a")
  expect listing([repeat("a", [repeat("b", [leave("b")])])]) fails :empty_loop("a")
  expect listing([repeat("a", [leave("a")])]) == "start -> finished\n"
}

test "a cleanup has a copy for each way out of its block" {
  expect listing([
    protect([branch("is_empty", if_true: [finish()]), pause("wait")], cleanup: [act("close")]),
    act("report"),
  ]) == """
    start -> 0
    0: test is_empty -> 2, if false -> 1, on cancel -> 4
    1: pause wait -> 3, on cancel -> 4
    2: act close -> finished, on cancel -> 4, on give up -> canceled
    3: act close -> 5, on cancel -> 4, on give up -> canceled
    4: act close -> canceled, on cancel -> 4, on give up -> canceled
    5: act report -> finished

    """
}

test "an exit passes through the cleanups inside its loop, and no others" {
  inner: Script = protect([act("work"), leave("a")], cleanup: [act("inner")])
  expect listing([protect([repeat("a", [inner]), act("rest")], cleanup: [act("outer")])]) == """
    start -> 0
    0: act work -> 1, on cancel -> 2
    1: act inner -> 3, on cancel -> 2, on give up -> 5
    2: act inner -> 5, on cancel -> 2, on give up -> 5
    3: act rest -> 4, on cancel -> 5
    4: act outer -> finished, on cancel -> 5, on give up -> canceled
    5: act outer -> canceled, on cancel -> 5, on give up -> canceled

    """
}

test "no exit may lead out of a cleanup, but one may stay inside it" {
  exit: Script = each(leave("a"), again("a"), finish())
  cleanup: List<Script> = [branch("is_late", if_true: [exit])]
  expect listing([repeat("a", [protect([act("x")], cleanup)])]) fails :exit_from_cleanup
  expect listing([protect([], cleanup: [repeat("a", [leave("a")])])]) == "start -> finished\n"
}

test "max_states stops nested cleanups before they fill the memory" {
  var script: Script = act("last")
  for _ in 0..100 { script = protect([act("work")], cleanup: [script]) }
  expect compile(script, max_states: 1000) fails :too_many_states(1000)
}

test "a script may have exactly max_states" {
  script: Script = each(
    sequence([act("a"), act("b"), act("c")]),
    branch("a", if_true: [act("b")], if_false: [act("c")]),
    protect([act("a")], cleanup: [act("b")]),
  )

  expect compile(script, max_states: 3).states.size == 3
  expect compile(script, max_states: 2) fails :too_many_states(2)
}

test "an error says what's wrong" {
  expect "{ScriptError.unset_variable("name")}"
    == `the variable "name" may be read before it's written`
  expect "{ScriptError.too_deep(9)}" == "the script is nested deeper than max_depth, which is 9"
  expect "{ScriptError.duplicate_label("pay")}" == `the label "pay" is written twice`
  expect "{StepError.wrong_value_count(1, 2)}" == "the script needs 1 value here, but was given 2"
  expect "{RestoreError.not_a_pause(3)}" == "the save is at state 3, which isn't a pause"
  expect "{RestoreError.missing_variables(["a", "b"])}"
    == "the save lacks variables that its pause keeps: a, b"
}

fn plain_state(
  kind: Kind = :act,
  take reads: List<Text> = [],
  take writes: List<Text> = [],
) -> State<Text> {
  State {
    step: Frozen.of(Step { kind, action: "x", reads, writes }),
    next: :finished,
    if_false: :finished,
    on_cancel: :finished,
    on_give_up: :finished,
  }
}

// No script changes just `on_give_up`, say, so these states are made by hand.
test "each link, kind and variable of each state counts toward the shape" {
  plain = plain_state()
  var states: List<State<Text>> = [plain, plain_state(:test), plain_state(:pause)]
  for target in [Target.canceled, :state(0), :state(1), :state(11)] {
    states.push(State { ..plain, next: target })
    states.push(State { ..plain, if_false: target })
    states.push(State { ..plain, on_cancel: target })
    states.push(State { ..plain, on_give_up: target })
  }

  states.push(State { ..plain, next: :state(1), if_false: :state(11) })
  states.push(State { ..plain, next: :state(11), if_false: :state(1) })

  // Some of these names look like the text that's hashed.
  name_lists: List<List<Text>> = [
    [""],
    ["a"],
    ["b"],
    ["a", "b"],
    ["b", "a"],
    ["a", "a"],
    ["ab"],
    ["a <b"],
    ["a >b"],
    ["a <1:b"],
    ["a >1:b"],
    ["a;act finished finished finished finished"],
  ]

  for names in name_lists {
    states.push(plain_state(reads: names))
    states.push(plain_state(writes: names))
  }

  states.push(plain_state(reads: ["a"], writes: ["b"]))
  var shapes = Set<Text>()
  for first in states {
    expect shapes.add(shape_of([first]))
    for second in states { expect shapes.add(shape_of([first, second])) }
  }
}
