import pausable { Machine, act, branch, leave, pause, protect, repeat, repeat_while }
import ./samples { Script }

fn compile(take body: List<Script>, take inputs: List<Text> = []) -> Machine<Text> {
  pausable.compile(pausable.sequence(body), inputs)
}

// Returns what each pause saves, in the order of the states, as in "a b".
fn saves(take body: List<Script>) -> List<Text> {
  states = compile(body, samples.variables).states
  states.filter(state => state.step.kind is :pause).map(state => state.saves.sorted().join(" "))
}

test "a variable is saved until its last read" {
  expect saves([pause("1"), act("use", ["a", "b"]), pause("2"), act("use", ["b"]), pause("3")])
    == ["a b", "b", ""]
}

test "a variable isn't saved if it's written before it's read" {
  expect saves([pause("wait"), act("set", writes: ["a"]), act("use", ["a"])]) == [""]
  expect saves([pause("ask", writes: ["a"]), act("use", ["a"])]) == [""]
  expect saves([pause("wait"), act("add one", reads: ["a"], writes: ["a"])]) == ["a"]
}

test "a variable is saved if one side of a branch needs it" {
  expect saves([
    pause("wait"),
    branch("test", ["a"], if_true: [act("set", writes: ["b", "c"])], if_false: [
      act("set", writes: ["c"]),
    ]),
    act("use", ["b", "c"]),
  ]) == ["a b"]
}

test "a variable is saved for the next round of a loop" {
  expect saves([repeat_while("loop", "test", ["a"], [act("use", ["b"]), pause("wait")])]) == ["a b"]
}

test "a cancel writes nothing, so the cleanup needs the old value" {
  expect saves([protect([pause("ask", writes: ["a"])], cleanup: [act("use", ["a"])])]) == ["a"]
}

test "a pause in a cleanup saves only what's needed on its own way out" {
  expect saves([
    repeat("loop", [
      protect([branch("test", if_true: [leave("loop")])], cleanup: [pause("wait")]),
      act("use", ["a"]),
      pausable.finish(),
    ]),
    act("use", ["b"]),
  ]) == ["b", "a", ""]
}

test "a variable that may have no value is refused" {
  greet: Script = act("greet", ["name"])
  ask: Script = pause("ask", writes: ["name"])
  expect compile([greet]) fails :unset_variable("name")
  expect compile([branch("test", if_true: [ask]), greet]) fails :unset_variable("name")
  expect compile([protect([ask], cleanup: [greet])]) fails :unset_variable("name")
  expect compile([greet], inputs: ["name"]).states.size == 1
  expect compile([branch("test", if_true: [ask], if_false: [ask]), greet]).states.size == 4
}
