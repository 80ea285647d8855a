// Proves that a statement only takes the exits that its scope allows.

part of faults

proof fn stays_in_scope(statement: Statement<Int>, allowed: [Exit], exit: Exit) {
  require is_well_scoped(statement, allowed), exit != :end, not allowed.has(exit)
  decreases weight(statement)

  claim not may_exit(statement, exit)

  match statement {
    :sequence(body) => {
      prove every inner in body { not may_exit(inner, exit) } by {
        stays_in_scope(inner, allowed, exit)
      }
    }
    :branch(_, _, if_true, if_false) => {
      stays_in_scope(if_true, allowed, exit)
      stays_in_scope(if_false, allowed, exit)
    }
    :repeat(name, body) => if exit != :leave(name) and exit != :again(name) {
      stays_in_scope(body, allowed + [:leave(name), :again(name)], exit)
    }
    :protect(body, _, _) => stays_in_scope(body, allowed, exit)
    else => {}
  }
}

proof fn cleanups_stay_in_scope(statement: Statement<Int>, allowed: [Exit]) {
  require is_well_scoped(statement, allowed)
  decreases weight(statement)

  claim not has_bad_part(statement, :exit_from_cleanup)

  match statement {
    :sequence(body) => {
      prove every inner in body { not has_bad_part(inner, :exit_from_cleanup) } by {
        cleanups_stay_in_scope(inner, allowed)
      }
    }
    :branch(_, _, if_true, if_false) => {
      cleanups_stay_in_scope(if_true, allowed)
      cleanups_stay_in_scope(if_false, allowed)
    }
    :repeat(name, body) => cleanups_stay_in_scope(body, allowed + [:leave(name), :again(name)])
    :protect(body, cleanup, _) => {
      cleanups_stay_in_scope(body, allowed)
      cleanups_stay_in_scope(cleanup, [])
      prove every exit: Exit {
        if exit != :end { not may_exit(cleanup, exit) }
      } by {
        stays_in_scope(cleanup, [], exit)
      }
    }
    else => {}
  }
}
