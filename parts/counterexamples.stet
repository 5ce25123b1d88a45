// What the checkers report.

part of optics

pub table Law     | wording: Str {
  same_targets    | "update reaches the targets that each shows"
  left_alone      | "a value with no target is left alone"
  write_back      | "writing back what you read changes nothing"
  read_back       | "you read back what you wrote"
  last_write_wins | "the later of two writes wins"
  only_targets    | "a write touches only its targets, so restoring them undoes it"
}

// What a law called for, and what the path did instead.
pub type Mismatch<Whole: Owned + Copy, Part: Owned + Copy> =
  | targets(expected: List<Part>, found: List<Part>)
  | wholes(expected: Whole, found: Whole)

// A law that a path breaks, and the steps that show it.
pub data Counterexample<Whole: Owned + Copy, Part: Owned + Copy> {
  law: Law,

  // The value to start from.
  whole: Whole,

  // The writes to make, in order. Each has one part for each target.
  writes: List<List<Part>>,

  mismatch: Mismatch<Whole, Part>,
}

Counterexample<Whole: Owned + Copy + Shown, Part: Owned + Copy + Shown> is Shown {
  fn text(self) -> Text {
    var text = "broken law: {@law.wording}\n  start with {@whole}\n"
    for parts in @writes { text.add("  write {listed(parts)}\n") }
    text + match @mismatch {
      :targets(expected, found) =>
        "  expected the targets {listed(expected)}\n  found {listed(found)}"
      :wholes(expected, found) => "  expected {expected}\n  found {found}"
    }
  }
}

fn listed<Part: Shown>(parts: [Part]) -> Text { "[{parts.map(part => "{part}").join(", ")}]" }
