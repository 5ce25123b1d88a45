// What the checkers can't miss, and that what they report is real.

part of proved

pub data Samples {
  wholes: List<Row>,
  parts: List<Int>,
  same_whole: fn(Row, Row) -> Bool,
  same_part: fn(Int, Int) -> Bool,
}

// The three laws at one whole, by the user's equality, for a path that has at most one target.
spec fn Samples.laws_hold(
  self,
  path: any Traversal<Row> of Int,
  whole: Row,
  earlier: Int,
  later: Int,
) -> Bool {
  target = path.first(whole) else return true
  changed = path.set(whole, earlier)

  path.first(changed) is some(found)
    and @same_part(earlier, found)
    and @same_whole(whole, path.set(whole, target))
    and @same_whole(path.set(whole, later), path.set(changed, later))
}

proof fn check_writes_misses_nothing(
  given: Samples,
  path: any Traversal<Row> of Int,
  whole: Row,
  earlier: Int,
  later: Int,
) {
  require given.parts.has(earlier), given.parts.has(later), path.first(whole) is not none
  claim if optics.check_writes(
    path, whole, given.parts, given.same_whole, given.same_part,
  ) returns none {
    path.first(path.set(whole, earlier)) is some(found)
      and given.same_part(earlier, found)
      and given.same_whole(path.set(whole, later), path.set(path.set(whole, earlier), later))
  }
}

pub proof fn check_lens_misses_nothing(
  given: Samples,
  lens: InnerLens,
  whole: Row,
  earlier: Int,
  later: Int,
) {
  require given.wholes.has(whole), given.parts.has(earlier), given.parts.has(later)
  claim if lens.check_lens(
    given.wholes, given.parts, given.same_whole, given.same_part,
  ) returns none {
    given.laws_hold(lens, whole, earlier, later)
  }
}

pub proof fn check_prism_misses_nothing(
  given: Samples,
  prism: InnerPrism,
  whole: Row,
  earlier: Int,
  later: Int,
) {
  require given.wholes.has(whole), given.parts.has(earlier), given.parts.has(later)
  claim if prism.check_prism(
    given.wholes, given.parts, given.same_whole, given.same_part,
  ) returns none {
    given.laws_hold(prism, whole, earlier, later)
  }

  if prism.first(whole) is not none {
    check_writes_misses_nothing(given, prism, whole, earlier, later)
  }
}

// A counterexample is real: its writes come from the samples, making them gives the mismatch that
// it reports, and the user's equality tells the two sides of that apart.

spec fn Samples.is_real(
  self,
  path: any Traversal<Row> of Int,
  fault: Counterexample<Row, Int>,
) -> Bool {
  whole = fault.whole
  target = path.first(whole) else return false
  if not @wholes.has(whole) { return false }

  match fault.mismatch {
    :targets(expected, found) => fault.law == :read_back
      and fault.writes is [[part]]
      and @parts.has(part)
      and expected == [part]
      and found == path.targets(path.set(whole, part))
      and not (found is [only] and @same_part(part, only))
    :wholes(expected, found) => not @same_whole(expected, found) and match fault.law {
      :write_back => fault.writes is [[part]]
        and part == target
        and expected == whole
        and found == path.set(whole, part)
      :last_write_wins => fault.writes is [[earlier], [later]]
        and @parts.has(earlier)
        and @parts.has(later)
        and expected == path.set(whole, later)
        and found == path.set(path.set(whole, earlier), later)
      :only_targets => fault.writes is [[earlier], [later]]
        and @parts.has(earlier)
        and later == target
        and expected == whole
        and found == path.set(path.set(whole, earlier), later)
      else => false
    }
    :target_count(_) => false
  }
}

// Without this, no path could be lawful.
spec fn Samples.is_reflexive(self) -> Bool {
  every whole: Row { @same_whole(whole, whole) } and every part: Int { @same_part(part, part) }
}

proof fn check_traversal_is_right(given: Samples, path: any Traversal<Row> of Int) {
  require given.is_reflexive()
  claim if path.check_traversal(
    given.wholes, given.parts, given.same_whole, given.same_part,
  ) returns some(fault) {
    given.is_real(path, fault)
  }

  prove every whole in given.wholes {
    if optics.check_writes(
      path, whole, given.parts, given.same_whole, given.same_part,
    ) returns some(fault) {
      given.is_real(path, fault)
    }
  }
}

pub proof fn check_lens_reports_real_faults(given: Samples, lens: InnerLens) {
  require given.is_reflexive()
  claim if lens.check_lens(
    given.wholes, given.parts, given.same_whole, given.same_part,
  ) returns some(fault) {
    given.is_real(lens, fault)
  }

  check_traversal_is_right(given, lens)
}

spec fn Samples.is_real_for_prism(
  self,
  prism: InnerPrism,
  fault: Counterexample<Row, Int>,
) -> Bool {
  match fault.law {
    :match_then_build => @wholes.has(fault.whole)
      and fault.mismatch is :wholes(expected, found)
      and expected == fault.whole
      and prism.first(fault.whole) is some(part)
      and found == prism.build(part)
      and not @same_whole(expected, found)
    :build_then_match => fault.mismatch is :targets([part], found)
      and @parts.has(part)
      and fault.whole == prism.build(part)
      and found == prism.targets(fault.whole)
      and not (found is [only] and @same_part(part, only))
    else => @is_real(prism, fault)
  }
}

pub proof fn check_prism_reports_real_faults(given: Samples, prism: InnerPrism) {
  require given.is_reflexive()
  claim if prism.check_prism(
    given.wholes, given.parts, given.same_whole, given.same_part,
  ) returns some(fault) {
    given.is_real_for_prism(prism, fault)
  }

  check_traversal_is_right(given, prism)
}

// So a lawful path is never accused.

pub proof fn a_lawful_lens_passes(given: Samples, lens: InnerLens) {
  require given.is_reflexive(), keeps_laws<Row, Int>(lens)
  claim if lens.check_lens(
    given.wholes, given.parts, given.same_whole, given.same_part,
  ) returns verdict {
    verdict is none
  }

  check_lens_reports_real_faults(given, lens)
}

pub proof fn a_lawful_prism_passes(given: Samples, prism: InnerPrism) {
  require given.is_reflexive(), round_trips<Row, Int>(prism)
  claim if prism.check_prism(
    given.wholes, given.parts, given.same_whole, given.same_part,
  ) returns verdict {
    verdict is none
  }

  check_prism_reports_real_faults(given, prism)
}

// A path reaches one target twice if two of its positions read the same in every whole that has as
// many targets as the sample. That's caught, however far apart they are, if any sample part differs
// from the value there.

pub data Repeat {
  wholes: List<Row>,
  parts: List<Int>,
  whole: Row,
  part: Int,
  first: Size,
  second: Size,
}

spec fn Repeat.is_in(self, path: any Traversal<Row> of Int) -> Bool {
  original = path.targets(@whole)

  @wholes.has(@whole)
    and @parts.has(@part)
    and @first < @second < original.size
    and @part != original[@first]
    and every row: Row {
      if path.targets(row) returns found {
        found.size != original.size or found[@first] == found[@second]
      }
    }
}

proof fn a_repeat_is_caught(path: any Traversal<Row> of Int, repeat: Repeat) {
  require repeat.is_in(path)
  claim if path.check_traversal(repeat.wholes, repeat.parts) returns verdict { verdict is not none }

  // The split at the highest bit in which the positions differ can't be read back.
  spec whole = repeat.whole
  spec original = path.targets(whole)
  spec bit = (repeat.first ^ repeat.second).bit_width() - 1
  spec split = optics.Split<Int>.change_second(repeat.part)
  a_bit_differs(repeat.first, repeat.second, original.size - 1)

  prove if split.at_bit(bit, original) returns written
      and optics.write(path, whole, written) returns changed
      and optics.check_read_back(path, whole, written, changed, optics.equal) returns verdict {
    verdict is not none
  }

  prove if optics.check_split_writes(
    path, whole, repeat.parts, optics.equal, optics.equal,
  ) returns verdict {
    verdict is not none
  }
}

proof fn a_bit_differs(first: Size, second: Size, last: Size) {
  require first < second <= last

  spec bit = (first ^ second).bit_width() - 1
  claim 0 <= bit < last.bit_width()
  claim ((first >> bit) & 1) == 0 and ((second >> bit) & 1) == 1
}

pub type InnerTraversal = FunctionTraversal<Row, Int>

pub proof fn a_repeat_in_a_traversal_is_caught(path: InnerTraversal, repeat: Repeat) {
  require repeat.is_in(path)
  claim if path.check_traversal(repeat.wholes, repeat.parts) returns verdict { verdict is not none }

  a_repeat_is_caught(path, repeat)
}

pub proof fn a_repeat_in_plus_is_caught(
  front: InnerTraversal,
  back: InnerTraversal,
  repeat: Repeat,
) {
  require repeat.is_in(front.plus(back))
  claim if front.plus(back).check_traversal(repeat.wholes, repeat.parts) returns verdict {
    verdict is not none
  }

  a_repeat_is_caught(front.plus(back), repeat)
}
