# Notes

## Open questions
SPEC.md leaves these open. Each has the answer that the package gives today.
- **How fine is a state?** There is one for each action, test and pause, so that the caller can
  cancel anywhere. Only the states that are pauses can be saved.
- **May a cleanup pause, and what if it's canceled there?** It may, since a protocol's goodbye often
  waits for an answer. A cancel doesn't cut a cleanup short. It takes effect when the cleanup ends.
- **What if an action can't be done?** The caller gives it up, which cancels the script. In a cleanup
  that also drops the rest of that one cleanup. The other entered cleanups still run.
- **What does "may read" mean?** That some series of replies leads to a read before the next write.
  The package can't see inside a test, so it takes both answers as possible, and a cancel too.

## Rules that must always hold
1. The stepper asks for the same actions, in the same order, as the script would.
2. Every cleanup that I've entered runs exactly once, innermost first, however the script ends.
3. A pause saves no variable that no later step could read.
4. Saving and restoring changes nothing: each later step reads the values that it would have read.
5. A step never finds that one of its variables has no value.
6. A wrong call or a save that doesn't fit is refused, and leaves the run as it was.
