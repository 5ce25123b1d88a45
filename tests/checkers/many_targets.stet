// A checker's time doesn't grow with the square of the number of targets. test/many_targets.sh
// builds and runs this, since the limit is for an optimized program.
import optics { Traversal, identity }

const time_limit = 10s

fn main() -> u8 {
  numbers = List.filled_by(100_000, at => at)
  parts = List.filled_by(10, at => at + 1)

  start = Clock.monotonic()
  found = identity<List<Int>>().items().check_traversal([numbers], parts)
  elapsed = Clock.monotonic() - start
  if found is not none { panic("a lawful path was accused") }

  Log.line("checking {numbers.size} targets took {elapsed}")
  if elapsed > time_limit { 1 } else { 0 }
}
