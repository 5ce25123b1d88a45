import system { FakeLog, FakeStdout }

test "a variable is substituted, the constants are folded, and a product is multiplied out" {
  var stdout = FakeStdout.new()
  with Console = edit stdout, Log = FakeLog.new() { expect main() succeeds }
  expect stdout.out.utf8_lossy().lines() == [
    "((x * (y + -2)) + (y * 4)) uses x and y",
    "With y = 3, it's ((x * (3 + -2)) + (3 * 4))",
    "That folds to (x + 12)",
    "With x = 3, ((let x = (x + 1) in (x * y)) + x) is ((let x = (3 + 1) in (x * y)) + 3)",
    "((x + 1) * (y + 2)) multiplies out to (((x * y) + (x * 2)) + ((1 * y) + (1 * 2)))",
  ]
}

test "the pass's paths are lawful" (term: Term, other: Term, name: Text) {
  expect operands.check_traversal([term], [other, :number(1)]) is none
  expect variable.check_prism([term], [name]) is none
  expect every_variable.check_traversal([term], [name, "x"]) is none
}

test "a name stays bound under a let that binds it again, and under one that binds another" {
  x = Term.variable("x")
  term = Term.let("x", :number(1), :let(each("x", "y"), x, x))
  expect substituted(:add(term, x), "x", 3) == :add(term, :number(3))
}
