// Checks a script's labels on the tree, so that it sees those that can't be reached too.

import ./pausable { ScriptError, Statement }

pub type Labels { written: Set<Text> = Set() }

// Where a statement is. Inside an unlabeled block, no pause may have a label, however deep it is.
type Scope { is_named: Bool, in_unlabeled_block: Bool = false }

pub fn Labels.of<Action: Owned + Copy>(script: Statement<Action>, is_named: Bool) -> Labels {
  var labels = Labels {}
  labels.add_all(script, Scope { is_named })
  labels
}

fn Labels.add_all<Action: Owned + Copy>(edit self, statement: Statement<Action>, scope: Scope) {
  match statement {
    :act(_, _, _) | :pause(_, _, none) | :leave(_) | :again(_) | :finish => {}
    :pause(_, _, some(label)) => {
      @add(label, scope)
      if scope.in_unlabeled_block { fail ScriptError.in_unlabeled_block(label) }
    }
    // allow(deep-input): `compile` has refused a tree that's deeper than `max_depth`.
    :sequence(body) => for inner in body { @add_all(inner, scope) }
    :branch(_, _, if_true, if_false) => {
      @add_all(if_true, scope)
      @add_all(if_false, scope)
    }
    :repeat(_, body) => @add_all(body, scope)
    :protect(body, cleanup, label) => {
      if label is some(own) { @add(own, scope) }
      inside = Scope { ..scope, in_unlabeled_block: scope.in_unlabeled_block or label is none }
      @add_all(body, inside)
      @add_all(cleanup, inside)
    }
  }
}

fn Labels.add(edit self, label: Text, scope: Scope) {
  if not scope.is_named { fail ScriptError.label_without_name(label) }
  if not @written.add(label) { fail ScriptError.duplicate_label(label) }
}
