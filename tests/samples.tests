// Random scripts and replies. A generated Statement would seldom be valid, so these come from
// seeds.

import pausable { Statement }
import random { Rng }

pub type Script = Statement<Text>
pub type Reply = yes | no | cancel | give_up

pub const variables: List<Text> = ["a", "b", "c", "d"]

// Each action has a name of its own. If the script is marked, each protected block begins with an
// action "enter N", and its cleanup with "clean N".
type Writer { rng: Rng, is_marked: Bool, count: Int = 0 }

// What an exit may name, at some place in a script.
type Scope { depth: Int, loops: List<Text> = [], can_finish: Bool = true }

pub fn script(edit rng: Rng, is_marked: Bool = false) -> Script {
  var writer = Writer { rng: random.new(u64(rng.below(1 << 60))), is_marked }
  :sequence(writer.block(Scope { depth: 4 }) + writer.block(Scope { depth: 2 }))
}

// Most series run on undisturbed for a while, so that they get deep into a script.
pub fn replies(edit rng: Rng) -> List<Reply> {
  odds = [3, 10, 40][rng.below(3)]
  List.filled_by(60, _ => {
    if rng.below(odds) == 0 {
      if rng.below(3) == 0 { Reply.give_up } else { Reply.cancel }
    } else {
      if rng.below(2) == 0 { Reply.yes } else { Reply.no }
    }
  })
}

fn Writer.block(edit self, scope: Scope) -> List<Script> {
  inner = Scope { ..scope, depth: scope.depth - 1 }
  var block = List<Script>()
  for _ in 0..@rng.below(4) { block.push(@statement(inner)) }
  if @rng.below(4) == 0 {
    var exits = List<Script>()
    for name in scope.loops { exits.append([:leave(name), :again(name)]) }
    if scope.can_finish and scope.depth < 3 { exits.push(:finish) }
    if not exits.is_empty() {
      block.insert(@rng.below(block.size + 1), exits[@rng.below(exits.size)])
    }
  }

  block
}

fn Writer.statement(edit self, scope: Scope) -> Script {
  @count += 1
  number = @count
  match @rng.below(if scope.depth <= 0 { 2 } else { 7 }) {
    0 => :act("act {number}", @names(), @names())
    1 => :pause("pause {number}", @names())
    2 | 3 => pausable.branch("test {number}", @names(), @block(scope), @block(scope))
    4 => {
      name = ["x", "y", "z"][@rng.below(3)]
      body = @block(Scope { ..scope, loops: scope.loops + [name] })

      // The step in front keeps the loop from being refused as empty.
      first: Script = if @rng.below(2) == 0 {
        :pause("pause {number}", [])
      } else {
        pausable.branch("test {number}", if_false: [:leave(name)])
      }

      pausable.repeat(name, [first, :sequence(body)])
    }
    else => {
      var body = @block(scope), cleanup = @block(Scope { depth: scope.depth, can_finish: false })
      if @is_marked {
        body.insert(0, pausable.act("enter {number}"))
        cleanup.insert(0, pausable.act("clean {number}"))
      }

      pausable.protect(body, cleanup)
    }
  }
}

// A name may come twice.
fn Writer.names(edit self) -> List<Text> {
  List.filled_by(@rng.below(3), _ => variables[@rng.below(variables.size)])
}
