// The time limit that deep_trees.stet and large_scopes.stet share.

const time_limit = 1s

// Says if a pass gave the right answer quickly.
pub fn is_quick(pass: Str, is_right: fn() -> Bool) -> Bool {
  start = Clock.monotonic()
  if not is_right() { panic("a pass gave a wrong answer") }
  elapsed = Clock.monotonic() - start
  Log.line("{pass} took {elapsed}")
  elapsed < time_limit
}
