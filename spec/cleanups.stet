// The rule for cleanups, as someone would check it who only saw the requests of a marked script and
// the replies. It uses nothing that says how a script is run, and none of this is compiled.
//
// The watcher keeps `open`, which lists the entered blocks whose cleanups are still owed, and the
// cleanups that are running, with the innermost last. It has to be empty when the script ends.

part proofs/cleanups, proofs/places

import ./faults { cleanups_end, is_in_unlabeled_block, step_after, times_written }
import ./marks { Mark, Place, is_marked }
import ./meaning { Future, Input, Outcome, Reply, after, agrees, ask, can_reach }
import ./meaning { play, play_all, reached, weight }
import ../pausable { Block, Machine, Statement, Step, Target, WayOut }

pub spec fn innermost(open: [Place]) -> Place { open.last() else :outside }

// A cleanup may only begin if it's the innermost that's owed, so it can't begin twice or out of
// turn. No step may come after its block's cleanup has begun, or before one that it follows has
// ended.
pub spec fn may_request(open: [Place], mark: Mark<Int>) -> Bool {
  innermost(open) == match mark {
    :work(_, inside) | :enter(_, inside) => inside
    :begin(number) => Place.block(number)
    :end(number) => Place.cleanup(number)
  }
}

// While any cleanup is running, nothing but a reply may change the run, or that cleanup could miss
// a step or do one again.
pub spec fn is_any_running(open: [Place]) -> Bool {
  any place in open { place is :cleanup(_) }
}

// A cancel lets no cleanup off. Giving up lets off the rest of those that the step is in, and no
// other.
pub spec fn open_after(open: [Place], mark: Mark<Int>, reply: Reply) -> [Place] {
  rest = if mark is :begin(_) | :end(_) and open.size > 0 { open[..open.size - 1] } else { open }
  match reply {
    :cancel => open
    :give_up => owed(rest)
    :yes | :no => match mark {
      :enter(number, _) => rest + [Place.block(number)]
      :begin(number) => rest + [Place.cleanup(number)]
      :work(_, _) | :end(_) => rest
    }
  }
}

pub spec fn owed(open: [Place]) -> [Place] { open.filter(place => place is :block(_)) }
