// Random scripts and replies. A generated Statement would seldom be valid, so these come from
// seeds.

import pausable { Statement }
import random { Rng }

pub type Script = Statement<Text>
pub type Reply = yes | no | cancel | give_up

pub const variables: List<Text> = ["a", "b", "c", "d"]

// Each action has a name of its own. A careless writer sometimes puts an exit where none may go, or
// leaves out the step that starts a loop.
type Writer { rng: Rng, is_careless: Bool = false, count: Int = 0 }

// What an exit may name, at some place in a script.
type Scope { depth: Int, loops: List<Text> = [], can_finish: Bool = true }

pub fn script(edit rng: Rng, is_careless: Bool = false) -> Script {
  var writer = Writer { rng: random.new(u64(rng.below(1 << 60))), is_careless }
  :sequence(writer.block(Scope { depth: 4 }) + writer.block(Scope { depth: 2 }))
}

// Most series run on undisturbed for a while, so that they get deep into a script.
pub fn replies(edit rng: Rng) -> List<Reply> {
  odds = [3, 10, 40][rng.below(3)]
  List.filled_by(60, _ => {
    if rng.below(odds) == 0 {
      if rng.below(3) == 0 { Reply.give_up } else { Reply.cancel }
    } else {
      if rng.below(2) == 0 { Reply.yes } else { Reply.no }
    }
  })
}

fn Writer.block(edit self, scope: Scope) -> List<Script> {
  inner = Scope { ..scope, depth: scope.depth - 1 }
  var block = List<Script>()
  for _ in 0..@rng.below(4) { block.push(@statement(inner)) }
  if @rng.below(4) == 0 {
    var exits = List<Script>()
    for name in scope.loops { exits.append([:leave(name), :again(name)]) }
    if scope.can_finish and scope.depth < 3 { exits.push(:finish) }
    if @slips(8) { exits = [:leave("x"), :again("y"), :leave("z"), :finish] }
    if not exits.is_empty() {
      block.insert(@rng.below(block.size + 1), exits[@rng.below(exits.size)])
    }
  }

  block
}

fn Writer.statement(edit self, scope: Scope) -> Script {
  @count += 1
  number = @count
  match @rng.below(if scope.depth <= 0 { 2 } else { 7 }) {
    0 => :act("act {number}", @names(), @names())
    1 => :pause("pause {number}", @names(), none)
    2 | 3 => pausable.branch("test {number}", @names(), @block(scope), @block(scope))
    4 => {
      name = ["x", "y", "z"][@rng.below(3)]
      body = @block(Scope { ..scope, loops: scope.loops + [name] })

      if @slips(3) { return pausable.repeat(name, body) }

      // The step in front keeps the loop from being refused as empty.
      first: Script = if @rng.below(2) == 0 {
        :pause("pause {number}", [], none)
      } else {
        pausable.branch("test {number}", if_false: [:leave(name)])
      }

      pausable.repeat(name, [first, :sequence(body)])
    }
    else => {
      body = @block(scope)
      pausable.protect(body, @block(Scope { depth: scope.depth, can_finish: false }))
    }
  }
}

// A name may come twice.
fn Writer.names(edit self) -> List<Text> {
  List.filled_by(@rng.below(3), _ => variables[@rng.below(variables.size)])
}

fn Writer.slips(edit self, odds: Int) -> Bool { @is_careless and @rng.below(odds) == 0 }

// Every tree that has these leaves, and at most `size` statements.
pub fn all_scripts(leaves: [Script], size: Int) -> List<Script> {
  var by_size: List<List<Script>> = [[], leaves]
  for total in 2..=size {
    var scripts: List<Script> = by_size[total - 1].map(body => Script.repeat("x", body))
    for first_size in 1..total - 1 {
      for first in by_size[first_size] {
        for second in by_size[total - 1 - first_size] {
          scripts.push(:sequence([first, second]))
          scripts.push(:branch("test", [], first, second))
          scripts.push(:protect(first, second, none))
        }
      }
    }

    by_size.push(scripts)
  }

  by_size.flat_map(scripts => scripts)
}

// The statements that are directly inside one.
pub fn parts(script: Script) -> List<Script> {
  match script {
    :act(_, _, _) | :pause(_, _, _) | :leave(_) | :again(_) | :finish => []
    :sequence(body) => body
    :repeat(_, body) => [body]
    :branch(_, _, first, second) | :protect(first, second, _) => [first, second]
  }
}

// The same statement, with other parts.
pub fn with_parts(script: Script, take inner: List<Script>) -> Script {
  match script {
    :act(_, _, _) | :pause(_, _, _) | :leave(_) | :again(_) | :finish => script
    :sequence(_) => :sequence(inner)
    :repeat(name, _) => :repeat(name, inner[0])
    :branch(test, reads, _, _) => :branch(test, reads, inner[0], inner[1])
    :protect(_, _, label) => :protect(inner[0], inner[1], label)
  }
}

// Labels each pause with its action, and each block with a number.
pub fn with_labels(script: Script) -> Script {
  var blocks = 0
  label_all(script, edit blocks)
}

fn label_all(script: Script, edit blocks: Int) -> Script {
  var inner = List<Script>()
  for part in parts(script) { inner.push(label_all(part, edit blocks)) }
  match script {
    :pause(action, writes, _) => :pause(action, writes, action)
    :protect(_, _, _) => {
      blocks += 1
      :protect(inner[0], inner[1], "block {blocks}")
    }
    else => with_parts(script, inner)
  }
}

// A script with labels on its blocks and most of its pauses, and a version after a few edits. The
// edited one may not compile.
pub fn versions(edit rng: Rng) -> (Script, Script) {
  var writer = Writer { rng: random.new(u64(rng.below(1 << 60))), count: 1_000_000 }
  earlier = writer.without_some_labels(with_labels(script(edit rng)))
  (earlier, writer.edited(earlier, odds: [4, 12, 40][rng.below(3)]))
}

fn Writer.without_some_labels(edit self, script: Script) -> Script {
  if script is :pause(action, writes, _) and @rng.below(8) == 0 {
    return :pause(action, writes, none)
  }

  with_parts(script, parts(script).map(part => @without_some_labels(part)))
}

fn Writer.edited(edit self, earlier: Script, odds: Int) -> Script {
  inner = parts(earlier).map(part => @edited(part, odds))
  same = with_parts(earlier, inner)
  if @rng.below(odds) != 0 { return same }

  @count += 1
  step: Script = :act("act {@count}", @names(), @names())
  exits: List<Script> = [:finish, :finish, :leave("x"), :again("y")]
  match @rng.below(10) {
    0 => :sequence([])
    1 => :sequence([step, same])
    2 | 3 => :sequence([same, step])
    4 => :sequence([same, exits[@rng.below(exits.size)]])
    5 => :protect(same, step, "block {@count}")
    6 => :protect(step, same, "block {@count}")
    7 => :sequence(inner)
    8 => with_parts(same, inner.reversed())
    else => match same {
      :leave(name) => :again(name)
      :protect(:sequence([:protect(body, first, near), ..]), second, far) =>
        :protect(:protect(body, first, far), second, near)
      :pause(action, writes, label) =>
        :pause(action, writes, if label is none { action } else { none })
      else => same
    }
  }
}
