// Proves that the text which is hashed for a shape leaves out nothing but the actions.

part of pausable

spec fn outline_of<Action: Owned + Copy>(state: State<Action>) -> [u8] {
  head_of(state) + listed('<', state.step.reads) + listed('>', state.step.writes) + [';']
}

spec fn head_of<Action: Owned + Copy>(state: State<Action>) -> [u8] {
  state.step.kind.name.bytes
    + [' ']
    + word_of(state.next)
    + [' ']
    + word_of(state.if_false)
    + [' ']
    + word_of(state.on_cancel)
    + [' ']
    + word_of(state.on_give_up)
}

spec fn word_of(target: Target) -> [u8] {
  match target {
    :state(number) => signed_decimal(number)
    :finished => "finished".bytes
    :canceled => "canceled".bytes
  }
}

spec fn listed(sign: u8, names: [Text]) -> [u8] { names.flat_map(name => item_of(sign, name)) }

spec fn item_of(sign: u8, name: [u8]) -> [u8] {
  [' ', sign] + signed_decimal(name.size) + [':'] + name
}

// Each lemma below says that if two texts are equal, so are their first parts, and so is the rest.

spec fn is_break(byte: u8) -> Bool { byte == ' ' or byte == ':' or byte == ';' }

spec fn starts_with_break(text: [u8]) -> Bool { text.size > 0 and is_break(text[0]) }

proof fn reads_a_target(first: Target, first_rest: [u8], second: Target, second_rest: [u8]) {
  require starts_with_break(first_rest), starts_with_break(second_rest)
  require spaced(first, first_rest) == spaced(second, second_rest)

  claim first == second and first_rest == second_rest
}

spec fn spaced(target: Target, rest: [u8]) -> [u8] {
  claim starts_with_break(result)

  [' '] + word_of(target) + rest
}

proof fn reads_a_name(sign: u8, first: [u8], first_rest: [u8], second: [u8], second_rest: [u8]) {
  require item_of(sign, first) + first_rest == item_of(sign, second) + second_rest

  claim first == second and first_rest == second_rest
}

spec fn starts_item(sign: u8, text: [u8]) -> Bool {
  text.size >= 2 and text[0] == ' ' and text[1] == sign
}

proof fn lists_first(sign: u8, names: [Text], rest: [u8]) {
  claim if names.size == 0 {
    listed(sign, names) + rest == rest
  } else {
    listed(sign, names) + rest == item_of(sign, names[0]) + (listed(sign, names[1..]) + rest)
      and starts_item(sign, listed(sign, names) + rest)
  }
}

proof fn reads_names(sign: u8, first: [Text], first_rest: [u8], second: [Text], second_rest: [u8]) {
  require not starts_item(sign, first_rest), not starts_item(sign, second_rest)
  require listed(sign, first) + first_rest == listed(sign, second) + second_rest
  decreases first.size

  claim first == second and first_rest == second_rest

  lists_first(sign, first, first_rest)
  if first.size > 0 and second.size > 0 {
    reads_a_name(
      sign,
      first[0],
      listed(sign, first[1..]) + first_rest,
      second[0],
      listed(sign, second[1..]) + second_rest,
    )
    reads_names(sign, first[1..], first_rest, second[1..], second_rest)
  }
}

// What follows the first `count` parts of an outline: its kind, its four links and its reads.
spec fn tail_of(state: State<Int>, count: Int, rest: [u8]) -> [u8] {
  writes = listed('>', state.step.writes) + ([';'] + rest)
  reads = listed('<', state.step.reads) + writes
  on_give_up = spaced(state.on_give_up, reads)
  on_cancel = spaced(state.on_cancel, on_give_up)
  if_false = spaced(state.if_false, on_cancel)
  match count {
    1 => spaced(state.next, if_false)
    2 => if_false
    3 => on_cancel
    4 => on_give_up
    5 => reads
    else => writes
  }
}

proof fn splits_an_outline(state: State<Int>, rest: [u8]) {
  claim outline_of(state) + rest == state.step.kind.name.bytes + tail_of(state, 1, rest)
  claim starts_with_break(tail_of(state, 5, rest)) and not starts_item('<', tail_of(state, 6, rest))

  lists_first('>', state.step.writes, [';'] + rest)
  lists_first('<', state.step.reads, tail_of(state, 6, rest))
}

proof fn reads_an_outline(
  first: State<Int>,
  first_rest: [u8],
  second: State<Int>,
  second_rest: [u8],
) {
  require outline_of(first) + first_rest == outline_of(second) + second_rest

  claim look_alike(first, second) and first_rest == second_rest

  splits_an_outline(first, first_rest)
  splits_an_outline(second, second_rest)
  reads_a_target(
    first.next,
    tail_of(first, 2, first_rest),
    second.next,
    tail_of(second, 2, second_rest),
  )

  // Each link is read from where the one before it ended.
  reads_a_target(
    first.if_false,
    tail_of(first, 3, first_rest),
    second.if_false,
    tail_of(second, 3, second_rest),
  )
  reads_a_target(
    first.on_cancel,
    tail_of(first, 4, first_rest),
    second.on_cancel,
    tail_of(second, 4, second_rest),
  )
  reads_a_target(
    first.on_give_up,
    tail_of(first, 5, first_rest),
    second.on_give_up,
    tail_of(second, 5, second_rest),
  )
  reads_names(
    '<',
    first.step.reads,
    tail_of(first, 6, first_rest),
    second.step.reads,
    tail_of(second, 6, second_rest),
  )
  reads_names('>', first.step.writes, [';'] + first_rest, second.step.writes, [';'] + second_rest)
}

internal proof fn outlines_tell_apart(first: [State<Int>], second: [State<Int>]) {
  decreases first.size

  claim (outlines(first) == outlines(second)) == differ_only_in_actions(first, second)

  if first.size > 0 {
    prove outlines(first) == outline_of(first[0]) + outlines(first[1..])
  }

  if second.size > 0 {
    prove outlines(second) == outline_of(second[0]) + outlines(second[1..])
  }

  if first.size > 0 and second.size > 0 {
    outlines_tell_apart(first[1..], second[1..])
    if outlines(first) == outlines(second) {
      reads_an_outline(first[0], outlines(first[1..]), second[0], outlines(second[1..]))
    }
  }
}
