test "the lock is released once, whether the survey is answered or given up" {
  is_answered = each(true, false)
  var run = start()
  run.advance()
  expect run.request() == :pause("survey")
  if is_answered { run.advance() } else { run.give_up() }
  expect run.request() == :act("unlock", [])
  run.advance()
  expect run.request() == if is_answered { :finished } else { :canceled }
}
