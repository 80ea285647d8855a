// What the scripts in this folder use in place of `expect`, which is only for tests.

pub fn check(is_true: Bool, what: Str) {
  if not is_true { panic("expected that {what}") }
}
