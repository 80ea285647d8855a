# Notes

## Rules that must always hold
1. The stepper asks for the same actions, in the same order, as the script would. If the caller sends a
   run to a pause, it carries on from there as the script is written.
2. Every cleanup that a run has entered runs exactly once, innermost first, however the script ends. No
   send goes into or out of a block's body or its cleanup, and wherever the caller tries to send a run,
   an entered cleanup asks for its steps just as written.
3. A pause saves no variable that no later step could read.
4. A step never finds that one of its variables has no value. No send needs a variable that the run's
   own pause doesn't keep, even if the run was never saved.
5. Restoring a save into the script that made it changes nothing: each later step reads the values
   that it would have read.
6. Saves that were stored by an earlier version of this package are still restored.
7. A wrong call or a save that doesn't fit is refused, and leaves the run as it was.
8. A save that's accepted after an edit resumes where a run of the edited script could itself be
   waiting. It owes the cleanups of just the blocks that it had entered, and each runs once, innermost
   first. A save with no label is checked only as far as its name and shape can tell.
9. The check before a release lists a pause exactly when some save made there would be refused.
10. The time to compile grows no faster than the README says.

## Other rules
- There is a state for each action, test and pause, so that the caller can cancel anywhere.
- A step "may read" a variable if some series of replies leads to a read before the next write. The
  package can't see inside a test, so it takes both answers as possible, and a cancel too. The same
  goes for whether a run can reach a pause. Sending a run to a pause counts for neither.
- If `writes` or `inputs` has a name twice, the later value is kept.
- Steps that can't be reached get no states, and their variables and loop names aren't checked. An
  empty loop, too many states, too much depth, or a cleanup that would reach an exit out of it is
  refused even there.
- If a script has several faults, the error names one of them. If it's too deep, it names that.
- A cleanup that can never end compiles. A cancel there never takes effect, and the cleanups around it
  wait until one of its steps is given up.
- Canceling or giving up a script that has ended does nothing.
- A name or a label may be empty, and is compared exactly. Pauses and blocks share one set of labels.
- A run that's restored after an edit makes saves of the edited script.
