# Notes

## Open questions
SPEC.md leaves these open. Each has the answer that the package gives today.
- **If a step is given up in a cleanup that's written inside another cleanup, does the outer one go
  on?** No. The step is in both, and the rest of both is dropped, as when an exception leaves nested
  `finally` blocks. Going on would let the outer one read what the inner one never wrote, so some
  scripts that compile today would be refused. A step that must run anyway needs its own `protect`.
- **Should a save be refused by another script that differs only in its actions?** It isn't, so that
  rewording keeps saves. A save of "ask for a PIN, then eject the card" is restored by "take an order,
  then refund", and a cancel then refunds. The alternative is a name for the script, given to `compile`
  and hashed into its shape.
- **Does a save have to withstand someone who edits it?** It doesn't, since it isn't signed. They can
  choose other values, or another pause, such as the one after a password is checked. Ruling that out
  would take a key from the caller, who can also sign the encoded save themselves.
- **Should a cleanup that can never end be refused?** It isn't. If it's a loop with no way out, a cancel
  never takes effect, and the cleanups around it wait until one of its steps is given up. `compile`
  could refuse it, as it does an exit out of a cleanup.
- **Is a run that's dropped or copied the caller's business?** Yes. A dropped one runs no cleanups, and
  each copy runs its own. A Stepper that can't be copied or dropped before it ends would rule both
  out, though a save could still be restored twice.
- **Does the package have to withstand a script that's built to be costly?** Only in part. It limits
  states and depth, and the README has the caller limit time and memory. Each pause lists the names
  that it saves, so 65,538 states and 500 variables take 2.8 GB. To close that, `compile` would need
  a limit on those lists, or `State.saves` would have to be worked out at each save instead.
- **How fine is a state?** There is one for each action, test and pause, so that the caller can
  cancel anywhere. Only the states that are pauses can be saved.
- **May a cleanup pause, and what if it's canceled there?** It may, since a protocol's goodbye often
  waits for an answer. A cancel doesn't cut a cleanup short. It takes effect when the cleanup ends.
- **What if an action can't be done?** The caller gives it up, which cancels the script. In a cleanup
  that also drops the rest of it. Every entered cleanup that hasn't begun yet still runs.
- **What does "may read" mean?** That some series of replies leads to a read before the next write.
  The package can't see inside a test, so it takes both answers as possible, and a cancel too.

## Rules that must always hold
1. The stepper asks for the same actions, in the same order, as the script would.
2. Every cleanup that I've entered runs exactly once, innermost first, however the script ends.
3. A pause saves no variable that no later step could read.
4. Saving and restoring changes nothing: each later step reads the values that it would have read.
5. A step never finds that one of its variables has no value.
6. A wrong call or a save that doesn't fit is refused, and leaves the run as it was.

## Other rules
- An exit goes to the nearest loop of its name, so an inner loop may reuse an outer one's.
- A block is entered as soon as its first step is requested. So acquire a thing before its `protect`,
  or `compile` says that the cleanup may read it before it's written.
- A step that's canceled or given up writes nothing.
- If `writes` or `inputs` has a name twice, the later value is kept.
- A script that's canceled during its last cleanup ends as `:canceled`, and so does one that gives up
  a step. Canceling or giving up a script that has ended does nothing.
- Steps that can't be reached get no states, and their variables and loop names aren't checked. An
  empty loop, too many states, too much depth, or a cleanup that would reach an exit out of it is
  refused even there.
- If a script has several faults, the error names one of them. If it's too deep, it names that.
- A save can be restored any number of times, and each is a run of its own, with its own cleanups.
- A save is refused if its state isn't a pause, or if it has more or fewer variables than that pause
  keeps.
