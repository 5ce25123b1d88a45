// What `check_traversal` can't miss among several targets, and that what it reports is real.

part of proved

spec fn Samples.reads_back(self, written: [Int], found: [Int]) -> Bool {
  written.size == found.size and every at in 0..written.size { @same_part(written[at], found[at]) }
}

// This is why the checker's splits cover every pair of targets.
proof fn a_bit_differs(first: Size, second: Size, last: Size) {
  require first < second <= last

  spec bit = (first ^ second).bit_width() - 1
  claim 0 <= bit < last.bit_width()
  claim ((first >> bit) & 1) == 0 and ((second >> bit) & 1) == 1
}

// A path reaches one target twice if two of its positions read the same in every whole that has as
// many targets as the sample. That's caught, however far apart they are, if any sample part differs
// from the value there.

pub data Repeat {
  wholes: List<Row>,
  parts: List<Int>,
  whole: Row,
  part: Int,
  first: Size,
  second: Size,
}

spec fn Repeat.is_in(self, path: any Traversal<Row> of Int) -> Bool {
  original = path.targets(@whole)

  @wholes.has(@whole)
    and @parts.has(@part)
    and @first < @second < original.size
    and @part != original[@first]
    and every row: Row {
      if path.targets(row) returns found {
        found.size != original.size or found[@first] == found[@second]
      }
    }
}

proof fn a_repeat_is_caught(path: any Traversal<Row> of Int, repeat: Repeat) {
  require repeat.is_in(path)
  claim if path.check_traversal(repeat.wholes, repeat.parts) returns verdict { verdict is not none }

  // The split at the highest bit in which the positions differ can't be read back.
  spec whole = repeat.whole
  spec original = path.targets(whole)
  spec bit = (repeat.first ^ repeat.second).bit_width() - 1
  spec split = optics.Split<Int>.change_second(repeat.part)
  a_bit_differs(repeat.first, repeat.second, original.size - 1)

  prove if split.at_bit(bit, original) returns written
      and optics.write(path, whole, written) returns changed
      and optics.check_read_back(path, whole, written, changed, optics.equal) returns verdict {
    verdict is not none
  }

  prove if optics.check_split_writes(
    path, whole, repeat.parts, optics.equal, optics.equal,
  ) returns verdict {
    verdict is not none
  }
}

pub proof fn a_repeat_in_a_traversal_is_caught(path: InnerTraversal, repeat: Repeat) {
  require repeat.is_in(path)
  claim if path.check_traversal(repeat.wholes, repeat.parts) returns verdict { verdict is not none }

  a_repeat_is_caught(path, repeat)
}

pub proof fn a_repeat_in_plus_is_caught(
  front: InnerTraversal,
  back: InnerTraversal,
  repeat: Repeat,
) {
  require repeat.is_in(front.plus(back))
  claim if front.plus(back).check_traversal(repeat.wholes, repeat.parts) returns verdict {
    verdict is not none
  }

  a_repeat_is_caught(front.plus(back), repeat)
}

// A fault is caught if it shows whenever two targets get two sample parts.

// Two targets of a sample whole, and a sample part for each. The parts may be the same.
pub data TwoTargets { whole: Row, first: Size, second: Size, first_part: Int, second_part: Int }

// Every write of sample parts that gives the two targets their parts either can't be read back, or
// isn't undone by restoring the targets.
spec fn Samples.always_fail(self, path: any Traversal<Row> of Int, pair: TwoTargets) -> Bool {
  original = path.targets(pair.whole)

  @wholes.has(pair.whole)
    and @parts.has(pair.first_part)
    and @parts.has(pair.second_part)
    and pair.first < pair.second < original.size
    and every written: List<Int> {
      if written.size == original.size
          and every part in written { @parts.has(part) }
          and written[pair.first] == pair.first_part
          and written[pair.second] == pair.second_part
          and optics.write(path, pair.whole, written) returns changed
          and path.targets(changed) returns found
          and @reads_back(written, found)
          and optics.write(path, changed, original) returns restored {
        not @same_whole(pair.whole, restored)
      }
    }
}

proof fn a_fault_at_two_targets_is_caught(
  given: Samples,
  path: any Traversal<Row> of Int,
  pair: TwoTargets,
) {
  require given.always_fail(path, pair)
  claim if path.check_traversal(
    given.wholes, given.parts, given.same_whole, given.same_part,
  ) returns verdict {
    verdict is not none
  }

  spec whole = pair.whole
  spec original = path.targets(whole)

  if pair.first_part == pair.second_part {
    // Writing that part to all the targets shows the fault.
    prove if optics.check_writes(
      path, whole, given.parts, given.same_whole, given.same_part,
    ) returns verdict {
      verdict is not none
    }
  } else {
    // So does the split at the highest bit in which the positions differ.
    spec bit = (pair.first ^ pair.second).bit_width() - 1
    spec split = optics.Split<Int>.change_both(pair.first_part, pair.second_part)
    a_bit_differs(pair.first, pair.second, original.size - 1)

    prove if split.at_bit(bit, original) returns written
        and optics.write(path, whole, written) returns changed
        and optics.check_read_back(path, whole, written, changed, given.same_part) returns none
        and optics.check_undo(
          path, whole, original, written, changed, given.same_whole,
        ) returns verdict {
      verdict is not none
    }

    prove if optics.check_split_writes(
      path, whole, given.parts, given.same_whole, given.same_part,
    ) returns verdict {
      verdict is not none
    }
  }
}

pub proof fn a_fault_at_two_targets_of_a_traversal_is_caught(
  given: Samples,
  path: InnerTraversal,
  pair: TwoTargets,
) {
  require given.always_fail(path, pair)
  claim if path.check_traversal(
    given.wholes, given.parts, given.same_whole, given.same_part,
  ) returns verdict {
    verdict is not none
  }

  a_fault_at_two_targets_is_caught(given, path, pair)
}

pub proof fn a_fault_at_two_targets_of_plus_is_caught(
  given: Samples,
  front: InnerTraversal,
  back: InnerTraversal,
  pair: TwoTargets,
) {
  require given.always_fail(front.plus(back), pair)
  claim if front.plus(back).check_traversal(
    given.wholes, given.parts, given.same_whole, given.same_part,
  ) returns verdict {
    verdict is not none
  }

  a_fault_at_two_targets_is_caught(given, front.plus(back), pair)
}

// So is one that shows whenever one target gets a sample part and another keeps its value.

// A target of a sample whole that gets a sample part, and one before or after it that's kept.
pub data OneKept { whole: Row, changed: Size, kept: Size, part: Int }

// Every such write either can't be read back, or isn't undone by restoring the targets. Each of the
// other targets gets the same part or keeps its value.
spec fn Samples.always_fail_keeping(self, path: any Traversal<Row> of Int, pair: OneKept) -> Bool {
  original = path.targets(pair.whole)

  @wholes.has(pair.whole)
    and @parts.has(pair.part)
    and pair.changed != pair.kept
    and pair.changed < original.size
    and pair.kept < original.size
    and every written: List<Int> {
      if written.size == original.size
          and every at in 0..written.size {
            written[at] == pair.part or written[at] == original[at]
          }
          and written[pair.changed] == pair.part
          and written[pair.kept] == original[pair.kept]
          and optics.write(path, pair.whole, written) returns changed
          and path.targets(changed) returns found
          and @reads_back(written, found)
          and optics.write(path, changed, original) returns restored {
        not @same_whole(pair.whole, restored)
      }
    }
}

proof fn a_fault_at_a_kept_target_is_caught(
  given: Samples,
  path: any Traversal<Row> of Int,
  pair: OneKept,
) {
  require given.always_fail_keeping(path, pair)
  claim if path.check_traversal(
    given.wholes, given.parts, given.same_whole, given.same_part,
  ) returns verdict {
    verdict is not none
  }

  // One of the two writes for the highest bit in which the positions differ shows the fault.
  spec whole = pair.whole
  spec original = path.targets(whole)
  spec first = min(pair.changed, pair.kept)
  spec second = max(pair.changed, pair.kept)
  spec bit = (first ^ second).bit_width() - 1
  spec split = if pair.changed < pair.kept {
    optics.Split<Int>.change_first(pair.part)
  } else {
    optics.Split<Int>.change_second(pair.part)
  }

  a_bit_differs(first, second, original.size - 1)

  prove if split.at_bit(bit, original) returns written
      and optics.write(path, whole, written) returns changed
      and optics.check_read_back(path, whole, written, changed, given.same_part) returns none
      and optics.check_undo(
        path, whole, original, written, changed, given.same_whole,
      ) returns verdict {
    verdict is not none
  }

  prove if optics.check_split_writes(
    path, whole, given.parts, given.same_whole, given.same_part,
  ) returns verdict {
    verdict is not none
  }
}

pub proof fn a_fault_at_a_kept_target_of_a_traversal_is_caught(
  given: Samples,
  path: InnerTraversal,
  pair: OneKept,
) {
  require given.always_fail_keeping(path, pair)
  claim if path.check_traversal(
    given.wholes, given.parts, given.same_whole, given.same_part,
  ) returns verdict {
    verdict is not none
  }

  a_fault_at_a_kept_target_is_caught(given, path, pair)
}

pub proof fn a_fault_at_a_kept_target_of_plus_is_caught(
  given: Samples,
  front: InnerTraversal,
  back: InnerTraversal,
  pair: OneKept,
) {
  require given.always_fail_keeping(front.plus(back), pair)
  claim if front.plus(back).check_traversal(
    given.wholes, given.parts, given.same_whole, given.same_part,
  ) returns verdict {
    verdict is not none
  }

  a_fault_at_a_kept_target_is_caught(given, front.plus(back), pair)
}

// A counterexample is real: its writes come from the samples, making them gives the mismatch that
// it reports, and the user's equality tells the two sides of that apart.

// Each target gets a sample part or keeps its value.
spec fn Samples.may_write(self, original: [Int], written: [Int]) -> Bool {
  written.size == original.size
    and every at in 0..written.size { @parts.has(written[at]) or written[at] == original[at] }
}

spec fn Samples.is_real_for_traversal(
  self,
  path: InnerTraversal,
  fault: Counterexample<Row, Int>,
) -> Bool {
  whole = fault.whole
  original = path.targets(whole)
  if not @wholes.has(whole) { return false }
  if not every written in fault.writes { @may_write(original, written) } { return false }

  match fault.mismatch {
    :targets(expected, found) => not @reads_back(expected, found) and match fault.law {
      // This leaves out that `found` is what `update` reached.
      :same_targets => fault.writes.is_empty() and expected == original
      :read_back => fault.writes is [written]
        and expected == written
        and found == path.targets(optics.write(path, whole, written))
      else => false
    }
    :wholes(expected, found) => not @same_whole(expected, found) and match fault.law {
      :left_alone | :write_back => fault.writes is [written]
        and written == original
        and expected == whole
        and found == optics.write(path, whole, written)
      :last_write_wins => fault.writes is [earlier, later]
        and expected == optics.write(path, whole, later)
        and found == optics.write(path, optics.write(path, whole, earlier), later)
      :only_targets => fault.writes is [earlier, later]
        and later == original
        and expected == whole
        and found == optics.write(path, optics.write(path, whole, earlier), later)
      else => false
    }
    :target_count(_) => false
  }
}

pub proof fn check_traversal_reports_real_faults(given: Samples, path: InnerTraversal) {
  claim if path.check_traversal(
    given.wholes, given.parts, given.same_whole, given.same_part,
  ) returns some(fault) {
    given.is_real_for_traversal(path, fault)
  }

  prove every whole in given.wholes {
    if optics.trial_writes(given.parts, path.targets(whole).size) returns trials {
      every written in trials {
        every part in written { given.parts.has(part) }
      }
    }
  }

  prove every whole in given.wholes {
    if optics.check_writes(
      path, whole, given.parts, given.same_whole, given.same_part,
    ) returns some(fault) {
      given.is_real_for_traversal(path, fault)
    }
  }

  prove every whole in given.wholes {
    if optics.check_split_writes(
      path, whole, given.parts, given.same_whole, given.same_part,
    ) returns some(fault) {
      given.is_real_for_traversal(path, fault)
    }
  }
}
