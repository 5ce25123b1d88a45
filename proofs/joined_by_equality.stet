// Joining lawful lenses and prisms gives a lawful path by a user's own equality, if neither path
// tells apart two values that it calls the same. Unlike `==` on Row and Grid, such an equality may
// ignore something, as `==` ignores a Map's order.

part of proved

pub data Equality<T: Owned + Copy> { same: fn(T, T) -> Bool }

// A test that two numbers are close isn't one, since small differences add up.
spec fn Equality.is_equivalence(self) -> Bool {
  every a: T { @same(a, a) }
    and every a: T {
      every b: T { @same(a, b) == @same(b, a) }
    }
    and every a: T {
      every b: T {
        every c: T {
          if @same(a, b) and @same(b, c) { @same(a, c) }
        }
      }
    }
}

// What a path's wholes and its parts are compared by.
pub data Judge<Whole: Owned + Copy, Part: Owned + Copy> {
  wholes: Equality<Whole>,
  parts: Equality<Part>,
}

spec fn Judge.finds_lawful_at(
  self,
  path: any Traversal<Whole> of Part,
  whole: Whole,
  earlier: Part,
  later: Part,
) -> Bool {
  changed = path.set(whole, earlier)
  target = path.first(whole) else return @wholes.same(whole, changed)

  path.first(changed) is some(found)
    and @parts.same(earlier, found)
    and @wholes.same(whole, path.set(whole, target))
    and @wholes.same(path.set(whole, later), path.set(changed, later))
}

// The path reads the same from wholes that are the same, and writing the same to them leaves them
// so.
spec fn Judge.is_respected_at(
  self,
  path: any Traversal<Whole> of Part,
  whole: Whole,
  other_whole: Whole,
  part: Part,
  other_part: Part,
) -> Bool {
  if not @wholes.same(whole, other_whole) or not @parts.same(part, other_part) { return true }
  if not @wholes.same(path.set(whole, part), path.set(other_whole, other_part)) { return false }
  target = path.first(whole) else return path.first(other_whole) is none

  path.first(other_whole) is some(other_target) and @parts.same(target, other_target)
}

spec fn Judge.allows_joining(self, path: any Traversal<Whole> of Part) -> Bool {
  @wholes.is_equivalence()
    and @parts.is_equivalence()
    and every whole: Whole {
      every a: Part {
        every b: Part { @finds_lawful_at(path, whole, a, b) }
      }
    }
    and every whole: Whole {
      every other: Whole {
        every a: Part {
          every b: Part { @is_respected_at(path, whole, other, a, b) }
        }
      }
    }
}

// The equalities for a join's three types, and the writes to try.
pub data JoinTrial {
  grids: Equality<Grid>,
  rows: Equality<Row>,
  cells: Equality<Int>,
  whole: Grid,
  earlier: Int,
  later: Int,
}

spec fn JoinTrial.allows(
  self,
  outer: any Traversal<Grid> of Row,
  inner: any Traversal<Row> of Int,
) -> Bool {
  Judge { wholes: @grids, parts: @rows }.allows_joining(outer)
    and Judge { wholes: @rows, parts: @cells }.allows_joining(inner)
}

spec fn JoinTrial.is_passed_by(self, joined: any Traversal<Grid> of Int) -> Bool {
  Judge { wholes: @grids, parts: @cells }.finds_lawful_at(joined, @whole, @earlier, @later)
}

proof fn joining_keeps_laws_by_any_equality<Outer: Traversal<Grid> of Row, Inner: Traversal<Row> of Int>(
  trial: JoinTrial,
  outer: Outer,
  inner: Inner,
) {
  require trial.allows(outer, inner)
  claim trial.is_passed_by(outer.then(inner))

  spec outside = Judge { wholes: trial.grids, parts: trial.rows }
  spec inside = Judge { wholes: trial.rows, parts: trial.cells }
  spec whole = trial.whole
  prove outside.finds_lawful_at(outer, whole, Row { cells: [] }, Row { cells: [] })

  if outer.first(whole) is some(middle) {
    spec once = inner.set(middle, trial.earlier)
    spec direct = inner.set(middle, trial.later)
    prove inside.finds_lawful_at(inner, middle, trial.earlier, trial.later)
    prove outside.finds_lawful_at(outer, whole, once, direct)

    // The outer path can't tell what it read from what the inner one writes back.
    spec written_back = inner.set(middle, inner.first(middle) else trial.earlier)
    prove outside.is_respected_at(outer, whole, whole, middle, written_back)

    // The inner one can't tell what it wrote from what the outer one reads back.
    spec changed = outer.set(whole, once)
    if outer.first(changed) is some(read_back) {
      prove inside.is_respected_at(inner, once, read_back, trial.later, trial.later)
      prove outside.is_respected_at(
        outer,
        changed,
        changed,
        direct,
        inner.set(read_back, trial.later),
      )
    }
  }
}

pub proof fn lenses_and_prisms_join_by_any_equality(
  trial: JoinTrial,
  outer_lens: OuterLens,
  outer_prism: OuterPrism,
  lens: InnerLens,
  prism: InnerPrism,
) {
  claim if trial.allows(outer_lens, lens) { trial.is_passed_by(outer_lens.then(lens)) } by {
    joining_keeps_laws_by_any_equality(trial, outer_lens, lens)
  }

  claim if trial.allows(outer_lens, prism) { trial.is_passed_by(outer_lens.then(prism)) } by {
    joining_keeps_laws_by_any_equality(trial, outer_lens, prism)
  }

  claim if trial.allows(outer_prism, lens) { trial.is_passed_by(outer_prism.then(lens)) } by {
    joining_keeps_laws_by_any_equality(trial, outer_prism, lens)
  }

  claim if trial.allows(outer_prism, prism) { trial.is_passed_by(outer_prism.then(prism)) } by {
    joining_keeps_laws_by_any_equality(trial, outer_prism, prism)
  }
}
