# Notes

## Open questions
None.

## Rules that must always hold
1. The stepper asks for the same actions, in the same order, as the script would, apart from those that
   the caller skips or repeats by sending the run to a pause.
2. Every cleanup that I've entered runs exactly once, innermost first, however the script ends. Wherever
   I try to send a run, an entered cleanup asks for its steps just as written.
3. A pause saves no variable that no later step could read.
4. Restoring a save into the script that made it changes nothing: each later step reads the values
   that it would have read.
5. A step never finds that one of its variables has no value.
6. A wrong call or a save that doesn't fit is refused, and leaves the run as it was.
7. A save that's accepted after an edit resumes where a run of the edited script could itself be
   waiting. It owes the cleanups of just the blocks that it had entered, and each runs once, innermost
   first. A save with no label is checked only as far as its name and shape can tell.
8. The check before a release lists a pause exactly when some save made there would be refused.
9. A run that's been sent to a pause carries on from there as the script is written.
10. A run that's never sent anywhere makes the same requests and saves as it did before runs could be
    sent, and stored saves are still restored.
11. No send goes into or out of a block's body or its cleanup.
12. No send needs a variable that the run's own pause doesn't keep, even if the run was never saved.
13. The time to compile grows no faster than the README says.

## Other rules
**Scripts**
- There is a state for each action, test and pause, so that the caller can cancel anywhere. Only the
  states that are pauses can be saved.
- An exit goes to the nearest loop of its name, so an inner loop may reuse an outer one's.
- A block is entered as soon as its first step is requested. So acquire a thing before its `protect`,
  or `compile` says that the cleanup may read it before it's written.
- A step "may read" a variable if some series of replies leads to a read before the next write. The
  package can't see inside a test, so it takes both answers as possible, and a cancel too. The same
  goes for whether a run can reach a pause. Sending a run to a pause counts for neither.
- If `writes` or `inputs` has a name twice, the later value is kept.
- Steps that can't be reached get no states, and their variables and loop names aren't checked. An
  empty loop, too many states, too much depth, a cleanup that would reach an exit out of it, or a
  fault in the labels is refused even there.
- If a script has several faults, the error names one of them. If it's too deep, it names that.
- `compile` limits only states and depth. For a script that's built to be costly, the caller limits
  time and memory.

**Cancels and cleanups**
- A cleanup may pause. A cancel doesn't cut it short, and takes effect when it ends.
- An action that can't be done is given up, which cancels the script. In a cleanup that also drops the
  rest of it, and of each cleanup that it's written inside. Every entered cleanup that hasn't begun
  yet still runs. So a step that must run anyway has to be the cleanup of another block, whose body is
  all the steps before it.
- A cleanup that can never end compiles. A cancel there never takes effect, and the cleanups around it
  wait until one of its steps is given up.
- A step that's canceled or given up writes nothing.
- A script that's canceled during its last cleanup ends as `:canceled`, and so does one that gives up
  a step. Canceling or giving up a script that has ended does nothing.
- A run that's dropped runs no cleanups, and each copy of a run runs its own.

**Names and labels**
- A script may have a name, and a pause or a block a label. Each is any text, even an empty one, and
  is compared exactly. Neither changes a run's requests or the script's shape.
- `compile` refuses a label in a script with no name, a label that's written twice, and a labeled
  pause anywhere inside an unlabeled block or its cleanup. Pauses and blocks share one set of labels.

**Saves**
- A save can be restored any number of times, and each is a run of its own, with its own cleanups.
- A save isn't signed. Whoever can edit one can choose other values, or another pause.
- A named script's saves all carry its name, and are refused by a script with another name or none.
  Only a name tells apart scripts that differ just in their actions.
- A save at a labeled pause goes by label, never by shape or state number. It's refused for the first
  of these that applies: the name, no reachable pause with that label, other blocks around the pause,
  ways out with which no run can reach it, and variables that it lacks, which are all named, sorted.
- A cleanup's way out is its block's end, leaving or repeating a loop of some name, finishing, or a
  cancel. Giving up counts as a cancel. A waiting cancel becomes the outermost cleanup's way out.
- Fallbacks fill only what a labeled save lacks. Saved variables and fallbacks that the pause doesn't
  keep are dropped. The restored run follows the edited script, and its saves are that script's.
- Any other save goes by shape and state number, and ignores fallbacks. It's refused if its state
  isn't a pause, or if it has more or fewer variables than that pause keeps. If it has no name, a
  script of the same shape restores it, whatever that script's name and labels.
- The check before a release lists each labeled pause once, sorted by label, with the earliest reason
  that any of its saves would get, or all the variables that any of them lacks. It says that unlabeled
  saves would be refused only if a run of the old script can reach an unlabeled pause.

**Sending a run to a pause**
- A run at any pause can be sent to a labeled one, where it waits with the values that it had. The pause
  that it leaves writes nothing, no step is performed, and nothing is undone. Sending it to the pause
  where it's waiting changes nothing.
- It's refused for the first of these that applies: the run has ended, it's at an action or a test, no
  reachable pause has that label, the two pauses aren't in the same bodies and cleanups, they're different
  pauses anywhere inside a cleanup (even in a block's body there), and the named pause keeps variables
  that the run's own doesn't, which are all named, sorted.
