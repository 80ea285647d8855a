# Reviews

## 2027-01-08, at 2e656e2
One small bug, in compile time. I found no wrong answer, lost save or panic.

**Tried,** from a separate program that adds the package:
- The README's three programs print what it says.
- Names, labels, loop names and variables that are empty, or hold NUL, quotes, newlines, emoji or words
  like `cancel`, and values such as `none`, infinity and the least Int. Their saves came back unchanged.
  A JSON save that's cut short at any byte isn't read.
- Random scripts and replies, with and without labels, make the same requests and saves, byte for byte,
  as before `send_to` was added. 7,437 saves from the version before names restore, from JSON and bytes.
- Sending back and ahead within a cleanup, over a block, out of one, and past a variable's last use.
- Trees at `max_depth`, also inside `tasks.isolated`, one a million deep, 20,000 variables in one step,
  cleanups nested 20 deep in cleanups, and thousands of nested loops.

### Bug: exits to many different loops make compile time grow with the cube of the script
It only matters for a generated script with thousands of nested loops, as when a story's jumps are
written as exits. The machine has no more states than usual.

**Input:** a menu that jumps to one of `n` scenes, which is within the default limits up to `n = 4900`.
```stet
var script: Statement<Int> = pausable.sequence(List.filled_by(n, i => {
  branch(i, if_true: [leave("scene {i}")])
}))
for i in 0..n { script = repeat("scene {i}", [script, pause(i), leave("scene {i}")]) }
machine = pausable.compile(script)
```
**Right answer:** a few seconds. The README says that the time grows with size times depth, and with the
variables in use, of which there are none here. So doubling `n` should take four times as long, and it
shouldn't matter which loop an exit names.

**What it did:** doubling `n` took six to eight times as long. The last column is the same script with
every branch leaving "scene 0".

| `n` | States | Time | With one loop named |
|-|-|-|-|
| 1,000 | 2,000 | 0.5 s | 0.07 s |
| 2,000 | 4,000 | 4 s | 0.6 s |
| 4,000 | 8,000 | 23 s | 2.3 s |
| 4,900 | 9,800 | 40 s | 2.5 s |

A story of 4,000 scenes, each with three choices that jump to any later one, took 22 s. With jumps to
the next three scenes it took 2.7 s.

### For the owner to decide
These follow the README and the notes, so they aren't bugs, but each could hurt a user. I saw each one.
Here `a` and `b` are labeled pauses.
1. **Sending within a cleanup skips or repeats its steps.** With the cleanup `a`, refund, `b`, a run sent
   from `a` to `b` finishes with no refund, and one sent from `b` to `a` refunds twice. SPEC.md says that
   a cleanup runs exactly once. Should a send within a cleanup be refused?
2. **Sending over a whole block parts its cleanup from what it undoes.** With lock, `a`, a block whose
   cleanup unlocks, and `b`, a run sent from `a` to `b` never unlocks, and one sent back unlocks twice.
   Going back over a step that reserves, before its block, reserves twice and releases once.
3. **Some ordinary Back and Skip buttons are refused.** A tutorial can't skip from a pause in a block to
   one after it. With a pause that writes name, `a`, greet (reads name) and `b`, a run can't go back from
   `b` to `a`, even if it was never saved. Both are open questions in NOTES.md.
4. **An edit can add a cleanup for something that a saved run never acquired.** Add a lock before a
   labeled block and an unlock to its cleanup, and a run that was saved in it unlocks without locking.
5. **Swapping two like blocks gives an unlabeled save the wrong cleanup,** even if both blocks are
   labeled. A run that was saved in "stock" and then canceled released the seat, and `check_edit` listed
   nothing. The last ticket settled this as a rule, so it's here only to show the cost.
