// What `check_lens` and `check_prism` can't miss, and that what they report is real.

part of proved

// The three laws at one whole, by the user's equality, for a path that has at most one target.
spec fn Samples.laws_hold(
  self,
  path: any Traversal<Row> of Int,
  whole: Row,
  earlier: Int,
  later: Int,
) -> Bool {
  target = path.first(whole) else return true
  changed = path.set(whole, earlier)

  path.first(changed) is some(found)
    and @same_part(earlier, found)
    and @same_whole(whole, path.set(whole, target))
    and @same_whole(path.set(whole, later), path.set(changed, later))
}

pub proof fn check_lens_misses_nothing(
  given: Samples,
  lens: InnerLens,
  whole: Row,
  earlier: Int,
  later: Int,
) {
  require given.wholes.has(whole), given.parts.has(earlier), given.parts.has(later)
  claim if lens.check_lens(
    given.wholes, given.parts, given.same_whole, given.same_part,
  ) returns none {
    given.laws_hold(lens, whole, earlier, later)
  }
}

pub proof fn check_prism_misses_nothing(
  given: Samples,
  prism: InnerPrism,
  whole: Row,
  earlier: Int,
  later: Int,
) {
  require given.wholes.has(whole), given.parts.has(earlier), given.parts.has(later)
  claim if prism.check_prism(
    given.wholes, given.parts, given.same_whole, given.same_part,
  ) returns none {
    given.laws_hold(prism, whole, earlier, later)
  }
}

// With no equality given, they don't miss these faults by `==`.

pub proof fn check_lens_sees_a_bad_write_back(
  lens: AnyLens,
  wholes: List<Int>,
  parts: List<Int>,
  whole: Int,
) {
  require wholes.has(whole)
  claim if lens.check_lens(wholes, parts) returns none { lens.set(whole, lens.get(whole)) == whole }
}

pub proof fn check_prism_sees_a_bad_match(
  prism: AnyPrism,
  wholes: List<Int>,
  parts: List<Int>,
  whole: Int,
) {
  require wholes.has(whole)
  claim if prism.check_prism(wholes, parts) returns none and prism.first(whole) is some(part) {
    prism.build(part) == whole
  }
}

pub proof fn check_prism_sees_a_bad_build(
  prism: AnyPrism,
  wholes: List<Int>,
  parts: List<Int>,
  part: Int,
) {
  require parts.has(part)
  claim if prism.check_prism(wholes, parts) returns none { prism.first(prism.build(part)) == part }
}

// A counterexample is real: its writes come from the samples, making them gives the mismatch that
// it reports, and the user's equality tells the two sides of that apart.

spec fn Samples.is_real(
  self,
  path: any Traversal<Row> of Int,
  fault: Counterexample<Row, Int>,
) -> Bool {
  whole = fault.whole
  target = path.first(whole) else return false
  if not @wholes.has(whole) { return false }

  match fault.mismatch {
    :targets(expected, found) => fault.law == :read_back
      and fault.writes is [[part]]
      and @parts.has(part)
      and expected == [part]
      and found == path.targets(path.set(whole, part))
      and not (found is [only] and @same_part(part, only))
    :wholes(expected, found) => not @same_whole(expected, found) and match fault.law {
      :write_back => fault.writes is [[part]]
        and part == target
        and expected == whole
        and found == path.set(whole, part)
      :last_write_wins => fault.writes is [[earlier], [later]]
        and @parts.has(earlier)
        and @parts.has(later)
        and expected == path.set(whole, later)
        and found == path.set(path.set(whole, earlier), later)
      :only_targets => fault.writes is [[earlier], [later]]
        and @parts.has(earlier)
        and later == target
        and expected == whole
        and found == path.set(path.set(whole, earlier), later)
      else => false
    }
    :target_count(_) => false
  }
}

// Without this, no path could be lawful.
spec fn Samples.is_reflexive(self) -> Bool {
  every whole: Row { @same_whole(whole, whole) } and every part: Int { @same_part(part, part) }
}

// Both checkers end by calling `check_traversal`. check_traversal.stet covers several targets.
proof fn faults_are_real_for_at_most_one_target(given: Samples, path: any Traversal<Row> of Int) {
  require given.is_reflexive()
  claim if path.check_traversal(
    given.wholes, given.parts, given.same_whole, given.same_part,
  ) returns some(fault) {
    given.is_real(path, fault)
  }

  prove every whole in given.wholes {
    if optics.check_writes(
      path, whole, given.parts, given.same_whole, given.same_part,
    ) returns some(fault) {
      given.is_real(path, fault)
    }
  }
}

pub proof fn check_lens_reports_real_faults(given: Samples, lens: InnerLens) {
  require given.is_reflexive()
  claim if lens.check_lens(
    given.wholes, given.parts, given.same_whole, given.same_part,
  ) returns some(fault) {
    given.is_real(lens, fault)
  }

  faults_are_real_for_at_most_one_target(given, lens)
}

spec fn Samples.is_real_for_prism(
  self,
  prism: InnerPrism,
  fault: Counterexample<Row, Int>,
) -> Bool {
  match fault.law {
    :match_then_build => @wholes.has(fault.whole)
      and fault.mismatch is :wholes(expected, found)
      and expected == fault.whole
      and prism.first(fault.whole) is some(part)
      and found == prism.build(part)
      and not @same_whole(expected, found)
    :build_then_match => fault.mismatch is :targets([part], found)
      and @parts.has(part)
      and fault.whole == prism.build(part)
      and found == prism.targets(fault.whole)
      and not (found is [only] and @same_part(part, only))
    else => @is_real(prism, fault)
  }
}

pub proof fn check_prism_reports_real_faults(given: Samples, prism: InnerPrism) {
  require given.is_reflexive()
  claim if prism.check_prism(
    given.wholes, given.parts, given.same_whole, given.same_part,
  ) returns some(fault) {
    given.is_real_for_prism(prism, fault)
  }

  faults_are_real_for_at_most_one_target(given, prism)
}

// So a lawful path is never accused.

pub proof fn a_lawful_lens_passes(given: Samples, lens: InnerLens) {
  require given.is_reflexive(), keeps_laws<Row, Int>(lens)
  claim if lens.check_lens(
    given.wholes, given.parts, given.same_whole, given.same_part,
  ) returns verdict {
    verdict is none
  }

  check_lens_reports_real_faults(given, lens)
}

pub proof fn a_lawful_prism_passes(given: Samples, prism: InnerPrism) {
  require given.is_reflexive(), round_trips<Row, Int>(prism)
  claim if prism.check_prism(
    given.wholes, given.parts, given.same_whole, given.same_part,
  ) returns verdict {
    verdict is none
  }

  check_prism_reports_real_faults(given, prism)
}
