import system { FakeLog, FakeStdout }

test "a variable is substituted, and the constants are folded" {
  var stdout = FakeStdout.new()
  with Console = edit stdout, Log = FakeLog.new() { main() }
  expect stdout.out.utf8_lossy().lines() == [
    "((x * (y + -2)) + (y * 4)) uses x and y",
    "With y = 3, it's ((x * (3 + -2)) + (3 * 4))",
    "That folds to (x + 12)",
  ]
}

test "the pass's paths are lawful" (term: Term, other: Term, name: Text) {
  expect operands.check_traversal([term], [other, :number(1)]) is none
  expect variable.check_prism([term], [name]) is none
}
