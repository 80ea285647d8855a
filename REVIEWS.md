# Reviews

## 2027-01-08, at 2e656e2
One small bug, in compile time. I found no wrong answer, lost save or panic.

**Tried,** from a separate program that adds the package:
- The README's three programs print what it says.
- Names, labels, loop names and variables that are empty, or hold NUL, quotes, newlines, emoji or words
  like `cancel`, and values such as `none`, infinity and the least Int. Their saves came back unchanged.
  A JSON save that's cut short at any byte isn't read.
- Random scripts and replies, with and without labels, make the same requests and saves, byte for byte,
  as before `send_to` was added. 7,437 saves from the version before names restore, from JSON and bytes.
- Sending back and ahead within a cleanup, over a block, out of one, and past a variable's last use.
- Trees at `max_depth`, also inside `tasks.isolated`, one a million deep, 20,000 variables in one step,
  cleanups nested 20 deep in cleanups, and thousands of nested loops.

### Bug: exits to many different loops make compile time grow with the cube of the script
It only matters for a generated script with thousands of nested loops, as when a story's jumps are
written as exits. The machine has no more states than usual.

**Input:** a menu that jumps to one of `n` scenes, which is within the default limits up to `n = 4900`.
```stet
var script: Statement<Int> = pausable.sequence(List.filled_by(n, i => {
  branch(i, if_true: [leave("scene {i}")])
}))
for i in 0..n { script = repeat("scene {i}", [script, pause(i), leave("scene {i}")]) }
machine = pausable.compile(script)
```
**Right answer:** a few seconds. The README says that the time grows with size times depth, and with the
variables in use, of which there are none here. So doubling `n` should take four times as long, and it
shouldn't matter which loop an exit names.

**What it did:** doubling `n` took six to eight times as long. The last column is the same script with
every branch leaving "scene 0".

| `n` | States | Time | With one loop named |
|-|-|-|-|
| 1,000 | 2,000 | 0.5 s | 0.07 s |
| 2,000 | 4,000 | 4 s | 0.6 s |
| 4,000 | 8,000 | 23 s | 2.3 s |
| 4,900 | 9,800 | 40 s | 2.5 s |

A story of 4,000 scenes, each with three choices that jump to any later one, took 22 s. With jumps to
the next three scenes it took 2.7 s.

### For the owner to decide
These follow the README and the notes, so they aren't bugs, but each could hurt a user. I saw each one.
Here `a` and `b` are labeled pauses.
1. **Sending within a cleanup skips or repeats its steps.** With the cleanup `a`, refund, `b`, a run sent
   from `a` to `b` finishes with no refund, and one sent from `b` to `a` refunds twice. SPEC.md says that
   a cleanup runs exactly once. Should a send within a cleanup be refused?
2. **Sending over a whole block parts its cleanup from what it undoes.** With lock, `a`, a block whose
   cleanup unlocks, and `b`, a run sent from `a` to `b` never unlocks, and one sent back unlocks twice.
   Going back over a step that reserves, before its block, reserves twice and releases once.
3. **Some ordinary Back and Skip buttons are refused.** A tutorial can't skip from a pause in a block to
   one after it. With a pause that writes name, `a`, greet (reads name) and `b`, a run can't go back from
   `b` to `a`, even if it was never saved. Both are open questions in NOTES.md.
4. **An edit can add a cleanup for something that a saved run never acquired.** Add a lock before a
   labeled block and an unlock to its cleanup, and a run that was saved in it unlocks without locking.
5. **Swapping two like blocks gives an unlabeled save the wrong cleanup,** even if both blocks are
   labeled. A run that was saved in "stock" and then canceled released the seat, and `check_edit` listed
   nothing. The last ticket settled this as a rule, so it's here only to show the cost.

## 2027-01-08, at ebd6686
A second look at the same code, so everything above is still open. One more small bug, also in compile
time. I found no wrong answer, lost save or panic.

**Tried,** from separate programs that add the package:
- Two things that are only tested, on 29,990 pairs of a random script and an edit of it, from a new
  generator. From each pause that a run can reach, I sent it to each reachable label (3.7 million calls),
  and got `:different_blocks` just when the two were written in different bodies or cleanups. The reasons
  and variables from `check_edit` matched 376,688 real restores through JSON.
- `none` as a saved value against a fallback, and as a fallback. NaN, -0.0, an i128 and raw bytes as values,
  in a save inside the caller's own stored record. Values nested up to 1,200 deep are read back, or refused
  as they're written.
- 2,000 tasks that share one machine and one save, and `stet release` of a caller.
- Trees that are 10,000 deep with 2,048 statements at each level, a game of 10,000 scenes and 1,000 flags
  (2 s), and 1,000 nested retry loops with cleanups. The README's limit on time stops a slow `compile`.

I didn't try a JavaScript or Wasm build.

### Bug: compile time grows with the square of one step's `writes`, or of `inputs`
It only matters for a generated script with some 100,000 names in one list. With 25,000 it takes 0.2 s.

**Input:**
```stet
names = List.filled_by(n, i => "field {i}")
script: Statement<Int> = pausable.sequence([act(0, writes: names), pause(1), act(2, reads: names)])
machine = pausable.compile(script)
```
**Right answer:** a second or two at most. The README says that the time grows with states times the
variables in use, and there are three states. So doubling `n` should take twice as long.

**What it did:** doubling `n` took about four times as long, in a release. It's as slow if the first step
writes nothing, and the names are `inputs`. In the last column, each name has three such steps of its own.

| `n` | Time | As `inputs` | One name to a step |
|-|-|-|-|
| 50,000 | 0.7 s | 0.7 s | 0.2 s |
| 100,000 | 3.3 s | 3.2 s | 0.4 s |
| 200,000 | 10 s | 10 s | 0.8 s |
| 400,000 | 46 s | 44 s | 1.6 s |

### For the owner to decide
These go on from the five above. Each follows the rules as they're written, and I saw each one.

6. **Back doesn't ask the question again.** The README says to show a prompt with an `act` before its
   pause, as the demo does, and `send_to` lands after that act. With say "name?", pause, say "city?" and
   pause, a run that's sent back to the first pause says nothing. So the last question shown is "city?",
   and the answer Oslo was registered as the name. The README's Back button has no prompts, and no
   warning of this.
7. **Going back can give a step a later answer, if a variable is reused.** With a pause that writes
   answer (Ada), `a`, greet (reads answer), a pause that writes answer (a password), `b` and log in (reads
   answer), a run that's sent from `b` to `a` greets with the password. It isn't refused, since `b` keeps a
   variable of that name.
8. **The notes' advice that a cleanup's step "needs its own `protect`" is easy to follow wrongly.** With
   the cleanup `[survey, protect([unlock], [])]`, or `[survey, protect([], [unlock])]`, giving up the survey
   never unlocks. `[protect([survey], [unlock])]` does, so it's the steps before it that need the block.
   The README says to give up a pause that nobody will answer, so a user who walks away causes this.
9. **`:canceled` doesn't mean that the work wasn't done.** With `protect([charge], [a receipt pause])`, a
   run that's canceled or given up at the receipt ends as `:canceled`, though it has charged. A caller that
   retries canceled orders would charge twice.
10. **A test doesn't guard a labeled pause.** A run that answered no to "is admin" was sent to a pause in
    the admin's branch, and went on to delete. A save that's typed by hand gets there too, with the
    script's name, that label and an empty shape. The README doesn't warn against taking a label or a
    save from a client, and only the notes say that saves aren't signed.
11. **A named script takes another script's nameless saves,** if they have the same shape. A save from
    "sure?, subscribe" was restored by the named and labeled "sure?, close account", which closed the
    account. That's how old saves are carried over, but there's no option to end it once they have been.
12. **`check_edit` lists nothing for three more edits that hurt a waiting run.** Emptying a labeled block's
    cleanup leaves its hold unreleased. Changing a pause's `writes` from `from, to` to `to, from` swaps
    the answers to a question that was already asked. Removing a variable's last read makes a Back button
    that worked fail with `:missing_variables`.
