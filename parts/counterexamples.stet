// What the checkers report.

part of optics

pub table Law        | wording: Str {
  same_targets       | "update reaches the targets that each shows"
  left_alone         | "a value with no target is left alone"
  write_back         | "writing back what you read changes nothing"
  read_back          | "you read back what you wrote"
  last_write_wins    | "the later of two writes wins"
  only_targets       | "a write touches only its targets, so restoring them undoes it"
  one_target         | "a lens has exactly one target"
  at_most_one_target | "a prism has at most one target"
  build_then_match   | "a prism matches what it builds, and gives back the part"
  match_then_build   | "building from what a prism matched gives back the whole"
}

// What a law called for, and what the path did instead.
pub type Mismatch<Whole: Owned + Copy, Part: Owned + Copy> =
  | targets(expected: List<Part>, found: List<Part>)
  | wholes(expected: Whole, found: Whole)
  | target_count(found: Int)

// A law that a path breaks, and the steps that show it.
pub data Counterexample<Whole: Owned + Copy, Part: Owned + Copy> {
  law: Law,

  // The value to start from. It's one of the samples, or else a prism built it from one.
  whole: Whole,

  // The writes to make, in order. Each has one part for each target, and if `update` reaches more
  // than that, they get the last part.
  writes: List<List<Part>>,

  mismatch: Mismatch<Whole, Part>,
}

Counterexample<Whole: Owned + Copy + Shown, Part: Owned + Copy + Shown> is Shown {
  fn text(self) -> Text { @steps() }
}

// Returns the steps that a Counterexample prints as. Unlike interpolating it, this also works if
// its whole or its part is an optional, a list of bytes or `()`.
//
// Leave out the arguments. Stet only prints those types inside another value, such as a tuple, and
// these defaults ask that a tuple is Shown, which a type parameter's traits can't.
pub fn Counterexample.steps(
  self,
  show_whole: fn((Whole, Int)) -> Text = shown,
  show_part: fn((Part, Int)) -> Text = shown,
) -> Text {
  var text = "broken law: {@law.wording}\n  start with {literal(@whole, show_whole)}\n"
  for parts in @writes { text.add("  write {listed(parts, show_part)}\n") }
  text + match @mismatch {
    :targets(expected, found) =>
      "  expected the targets {listed(expected, show_part)}\n  found {listed(found, show_part)}"
    :wholes(expected, found) =>
      "  expected {literal(expected, show_whole)}\n  found {literal(found, show_whole)}"
    :target_count(found) => "  found {found.with_noun("target", "targets")}"
  }
}

// The default for the arguments of `steps`.
pub fn shown<T: Shown>(value: T) -> Text { "{value}" }

// A List of Ascii would print as one string, so this prints each part by itself.
fn listed<Part: Owned + Copy>(parts: [Part], show: fn((Part, Int)) -> Text) -> Text {
  "[{parts.map(part => literal(part, show)).join(", ")}]"
}

// Returns a value as it prints inside a tuple, where a Text is quoted and escaped.
fn literal<T: Owned + Copy>(value: T, show: fn((T, Int)) -> Text) -> Text {
  show((value, 0)).trim_prefix("(").trim_suffix(", 0)")
}
