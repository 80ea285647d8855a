// Checks a script's labels, and finds the blocks around each. It looks at the tree, so it sees the
// labels that can't be reached too.

import ./spec/faults { has_label_fault, is_in_unlabeled_block, times_written }
import ./spec/meaning { has_pause_in }
import ./pausable { Block, ScriptError, Statement }

// Each label has just the nearest block around it, so that deep blocks take little memory.
pub type Labels {
  nearest_blocks: Map<Text, Block?> = Map(),
  all_blocks: ProofOnly<SpecMap<Text, Nesting>> = proof_only(SpecMap<Text, Nesting>()),
}
  claim every label, nearest in @nearest_blocks {
    @around(label) == @starting_at(nearest) and @knows(nearest)
  }

pub spec data Nesting { blocks: List<Block> }

// Where a statement is. Inside an unlabeled block, no pause may have a label, however deep it is.
type Scope { is_named: Bool, in_unlabeled_block: Bool = false, nearest_block: Block? = none }

pub fn Labels.of<Action: Owned + Copy>(script: Statement<Action>, is_named: Bool) -> Labels {
  claim if succeeds {
    every fault: ScriptError { not has_label_fault(script, is_named, fault) }
  }

  claim if fails ScriptError(fault) { has_label_fault(script, is_named, fault) }
  claim if succeeds {
    every label: Text {
      every nesting: Nesting {
        if has_pause_in(script, label, nesting.blocks) { result.around(label) == nesting.blocks }
      }
    }
  }

  var labels = Labels {}
  labels.add_all(script, Scope { is_named })
  labels
}

// Returns the blocks around one of the script's labeled pauses, innermost first.
pub fn Labels.blocks_around(self, label: Text) -> List<Block> {
  claim terminates
  claim result == @around(label)

  var blocks = List<Block>(), next = @nearest_blocks[label]
  while next is some(block) {
    decreases @starting_at(next).size
    invariant @knows(next) and blocks + @starting_at(next) == @around(label)

    blocks.push(block)
    next = @nearest_blocks[block.label]
  }

  blocks
}

fn Labels.add_all<Action: Owned + Copy>(edit self, statement: Statement<Action>, scope: Scope) {
  proved require @knows(scope.nearest_block)
  claim if succeeds {
    every label: Text {
      @count(label) == (old self).count(label) + times_written(statement, label)
        and (scope.is_named or times_written(statement, label) == 0)
        and not is_in_unlabeled_block(statement, label, scope.in_unlabeled_block)
    }
  }

  claim if fails ScriptError(fault) {
    match fault {
      :label_without_name(label) => not scope.is_named and times_written(statement, label) > 0
      :duplicate_label(label) => (old self).count(label) + times_written(statement, label) > 1
      :in_unlabeled_block(label) =>
        is_in_unlabeled_block(statement, label, scope.in_unlabeled_block)
      else => false
    }
  }

  claim if succeeds {
    @keeps(old self) and @has_pauses_of(statement, (old self).starting_at(scope.nearest_block))
  }

  match statement {
    :act(_, _, _) | :pause(_, _, none) | :leave(_) | :again(_) | :finish => {}
    :pause(_, _, some(label)) => {
      @add(label, scope)
      if scope.in_unlabeled_block { fail ScriptError.in_unlabeled_block(label) }
    }
    // allow(deep-input): `compile` has refused a tree that's deeper than `max_depth`.
    :sequence(body) => for index, inner in body {
      invariant @knows(scope.nearest_block) and @keeps(old self)
      invariant every done in body[..index] {
        @has_pauses_of(done, (old self).starting_at(scope.nearest_block))
      }

      invariant every label: Text {
        @count(label)
            == (old self).count(label) + body[..index].sum(done => times_written(done, label))
          and (scope.is_named or body[..index].sum(done => times_written(done, label)) == 0)
          and every done in body[..index] {
            not is_in_unlabeled_block(done, label, scope.in_unlabeled_block)
          }
      }

      @add_all(inner, scope)
    }
    :branch(_, _, if_true, if_false) => {
      @add_all(if_true, scope)
      @add_all(if_false, scope)
    }
    :repeat(_, body) => @add_all(body, scope)
    :protect(body, cleanup, label) => {
      if label is some(own) { @add(own, scope) }
      @add_all(body, scope.inside(label, in_cleanup: false))
      @add_all(cleanup, scope.inside(label, in_cleanup: true))
    }
  }
}

fn Labels.add(edit self, label: Text, scope: Scope) {
  proved require @knows(scope.nearest_block)

  if not scope.is_named { fail ScriptError.label_without_name(label) }
  if @nearest_blocks.has(label) { fail ScriptError.duplicate_label(label) }
  @all_blocks =
    proof_only(@all_blocks.with_entry(label, Nesting { blocks: @starting_at(scope.nearest_block) }))
  @nearest_blocks[label] = scope.nearest_block
}

fn Scope.inside(self, block_label: Text?, in_cleanup: Bool) -> Scope {
  label = block_label else return Scope { is_named: @is_named, in_unlabeled_block: true }
  Scope {
    is_named: @is_named,
    in_unlabeled_block: @in_unlabeled_block,
    nearest_block: Block { label, in_cleanup },
  }
}

spec fn Labels.count(self, label: Text) -> Int {
  if @nearest_blocks.has(label) { 1 } else { 0 }
}

pub spec fn Labels.around(self, label: Text) -> [Block] {
  if @all_blocks.get(label) is some(nesting) { nesting.blocks } else { [] }
}

// A block and those around it.
spec fn Labels.starting_at(self, nearest: Block?) -> [Block] {
  if nearest is some(block) { [block] + @around(block.label) } else { [] }
}

spec fn Labels.knows(self, nearest: Block?) -> Bool {
  if nearest is some(block) { @nearest_blocks.has(block.label) } else { true }
}

spec fn Labels.keeps(self, earlier: Labels) -> Bool {
  every label: Text {
    if earlier.nearest_blocks.has(label) {
      @nearest_blocks.has(label) and @around(label) == earlier.around(label)
    }
  }
}

// Whether each labeled pause has its blocks within the statement, and then those `outside` it.
spec fn Labels.has_pauses_of<Action: Owned + Copy>(
  self,
  statement: Statement<Action>,
  outside: [Block],
) -> Bool {
  every label: Text {
    every nesting: Nesting {
      if has_pause_in(statement, label, nesting.blocks) {
        @nearest_blocks.has(label) and @around(label) == nesting.blocks + outside
      }
    }
  }
}
