// A checker is right about any lens or prism that's made from functions, by any equality.

part of proved

pub data Samples {
  wholes: List<Row>,
  parts: List<Int>,
  same_whole: fn(Row, Row) -> Bool,
  same_part: fn(Int, Int) -> Bool,
}

fn Samples.check_lens(self, lens: InnerLens) -> Counterexample<Row, Int>? {
  lens.check_lens(@wholes, @parts, @same_whole, @same_part)
}

fn Samples.check_prism(self, prism: InnerPrism) -> Counterexample<Row, Int>? {
  prism.check_prism(@wholes, @parts, @same_whole, @same_part)
}

// The three laws at one whole, by the user's equality, for a path that has at most one target.
spec fn Samples.laws_hold(
  self,
  path: any Traversal<Row> of Int,
  whole: Row,
  earlier: Int,
  later: Int,
) -> Bool {
  target = path.first(whole) else return true
  changed = path.set(whole, earlier)

  path.first(changed) is some(found)
    and @same_part(earlier, found)
    and @same_whole(whole, path.set(whole, target))
    and @same_whole(path.set(whole, later), path.set(changed, later))
}

proof fn check_writes_misses_nothing(
  samples: Samples,
  path: any Traversal<Row> of Int,
  whole: Row,
  earlier: Int,
  later: Int,
) {
  require samples.parts.has(earlier), samples.parts.has(later), path.first(whole) is not none
  claim if optics.check_writes(
    path, whole, samples.parts, samples.same_whole, samples.same_part,
  ) returns none {
    path.first(path.set(whole, earlier)) is some(found)
      and samples.same_part(earlier, found)
      and samples.same_whole(path.set(whole, later), path.set(path.set(whole, earlier), later))
  }

  prove if optics.trial_writes(samples.parts, 1) returns trials {
    samples.parts.find(earlier) is some(first)
      and trials[first] == [earlier]
      and samples.parts.find(later) is some(second)
      and trials[second] == [later]
  }
}

pub proof fn check_lens_misses_nothing(
  samples: Samples,
  lens: InnerLens,
  whole: Row,
  earlier: Int,
  later: Int,
) {
  require samples.wholes.has(whole), samples.parts.has(earlier), samples.parts.has(later)
  claim if samples.check_lens(lens) returns none { samples.laws_hold(lens, whole, earlier, later) }

  check_writes_misses_nothing(samples, lens, whole, earlier, later)
}

pub proof fn check_prism_misses_nothing(
  samples: Samples,
  prism: InnerPrism,
  whole: Row,
  earlier: Int,
  later: Int,
) {
  require samples.wholes.has(whole), samples.parts.has(earlier), samples.parts.has(later)
  claim if samples.check_prism(prism) returns none {
    samples.laws_hold(prism, whole, earlier, later)
  }

  if prism.first(whole) is not none {
    check_writes_misses_nothing(samples, prism, whole, earlier, later)
  }
}
