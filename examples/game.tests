import system { FakeLog, FakeStdout }

test "poison hurts only the poisoned, undo restores the world, and the capped lens is caught" {
  var stdout = FakeStdout.new()
  with Console = edit stdout, Log = FakeLog.new() { main() }
  expect stdout.out.utf8_lossy().lines() == [
    "Ann stings: Ann 20 poisoned(1), Rat 3 well, Orc 12 poisoned(2)",
    "A turn later: Ann 18 well, Rat 3 well, Orc 10 poisoned(1)",
    "Undone: Ann 20 poisoned(1), Rat 3 well, Orc 12 well",
    "broken law: you read back what you wrote",
    `  start with Fighter { name: "Rat", health: 3, status: well }`,
    "  write [25]",
    "  expected the targets [25]",
    "  found [20]",
  ]
}
