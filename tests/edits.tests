// Tries every save of a random script on an edited version. What should happen is worked out with
// the interpreter, by playing both trees.

import pausable { EditReport, Refusal, RestoreError, Saved }
import random
import ./model { Waiting }
import ./samples
import ./versions { Version, nesting }

// Returns the save that the restored run should make at once. That's the one of a real run of the
// edited script, apart from its values.
fn save_after_restoring(
  edited: Version,
  waiting: Waiting,
  saved: Saved<Int>,
  fallbacks: Map<Text, Int>,
) -> Saved<Int> fails RestoreError {
  if saved.name != edited.machine.name { fail :different_name }
  label = waiting.label else panic("the pause has no label")
  candidates = edited.pauses.keys().filter(other => other.label == label)
  if candidates.is_empty() { fail :no_such_pause(label) }
  if nesting(candidates[0]) != nesting(waiting) { fail :different_blocks }
  same =
    candidates.first_where(other => other.blocks == waiting.blocks) else fail :different_way_out
  edited.save_at(same, name => saved.variables.get(name) else fallbacks.get(name)) catch missing {
    fail :missing_variables(missing.names)
  }
}

fn rank(reason: RestoreError) -> Int {
  match reason {
    :different_name => 1
    :no_such_pause(_) => 2
    :different_blocks => 3
    :different_way_out => 4
    :missing_variables(_) => 5
    :different_script | :not_a_pause(_) | :wrong_variables => panic("it's not for a labeled save")
  }
}

fn summary(label: Text, reasons: [RestoreError]) -> Refusal {
  earliest = reasons.min_by(reason => rank(reason)) else panic("there's no reason")
  if earliest is not :missing_variables(_) { return Refusal { label, reason: earliest } }
  names = samples.variables.filter(name => {
    reasons.any(reason => reason is :missing_variables(missing) and missing.has(name))
  })

  Refusal { label, reason: :missing_variables(names) }
}

// Returns the ranks of the reasons that came up, with 0 for a labeled save that was accepted.
fn compare(earlier: Version, edited: Version, fallbacks: Map<Text, Int>) -> List<Int> {
  var reasons = Map<Text, List<RestoreError>>(), refuses_unlabeled = false, ranks = List<Int>()
  for waiting, replies in earlier.pauses {
    saved = model.run_after(earlier.machine, replies).save()
    expect earlier.machine.restore(saved, fallbacks).save() == saved

    label = waiting.label else {
      if saved.name == edited.machine.name and saved.shape == edited.machine.shape {
        expect edited.machine.restore(saved, fallbacks).at == :state(saved.state)
      } else {
        expect edited.machine.restore(saved, fallbacks) fails :different_name | :different_script
        refuses_unlabeled = true
      }

      continue
    }

    expected = save_after_restoring(edited, waiting, saved, fallbacks) catch reason {
      expect edited.machine.restore(saved, fallbacks) fails RestoreError(given) and given == reason
      ranks.push(rank(reason))
      reasons.get_or_insert(label, []).push(reason)
      continue
    }

    expect edited.machine.restore(saved, fallbacks).save() == expected
    ranks.push(0)
  }

  refusals = reasons.keys().sorted().map(label => summary(label, reasons[label]))
  expect pausable.check_edit(earlier.machine, edited.machine, fallbacks.keys())
    == EditReport { refusals, refuses_unlabeled }
  ranks
}

test "each save is restored or refused as the rules say, and the check foretells it" (seed: u64) {
  var rng = random.new(seed)
  var ranks = Set<Int>()

  // Going on until each outcome has come up shows that the samples still reach them all.
  for _ in 0..5_000 {
    (earlier, later) = samples.versions(edit rng)
    edited = Version(later, if rng.below(10) == 0 { "other" } else { "script" }) catch _ {
      continue
    }

    fallbacks = Map.of(samples.variables.filter(_ => rng.below(3) == 0), name => (name, -9))
    ranks.extend(compare(Version(earlier, "script"), edited, fallbacks))
    if ranks.size == 6 { break }
  }

  expect ranks.size == 6
}
