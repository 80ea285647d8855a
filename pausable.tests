type Script = Statement<Text>

fn listing(take body: List<Script>) -> Text { compile(sequence(body)).listing(action => action) }

test "an empty script has no states" {
  expect listing([]) == "start -> finished\n"
  expect listing([sequence([]), sequence([sequence([])])]) == "start -> finished\n"
}

test "steps are numbered in the order that they're written" {
  expect listing([
    act("ask"),
    sequence([pause("answer", writes: ["name", "age"]), sequence([])]),
    act("greet", reads: ["name"]),
  ]) == """
    start -> 0
    0: act ask -> 1
    1: pause answer writes(name, age) -> 2
    2: act greet reads(name) -> finished

    """
}

test "both sides of a branch go on to what follows it" {
  expect listing([
    branch("is_new", if_true: [act("welcome"), act("explain")], if_false: [act("nod")]),
    branch("is_late", if_false: [act("chat")]),
  ]) == """
    start -> 0
    0: test is_new -> 1, if false -> 3
    1: act welcome -> 2
    2: act explain -> 4
    3: act nod -> 4
    4: test is_late -> finished, if false -> 5
    5: act chat -> finished

    """
}
