// What `check_traversal` can't miss among several targets, and that what it reports is real.

part of proved

spec fn Samples.reads_back(self, written: [Int], found: [Int]) -> Bool {
  written.size == found.size and every at in 0..written.size { @same_part(written[at], found[at]) }
}

// Two targets of a sample whole, and a sample part for each. The parts may be the same.
pub data TwoTargets { whole: Row, first: Size, second: Size, first_part: Int, second_part: Int }

// Every write of sample parts that gives the two targets their parts either can't be read back, or
// isn't undone by restoring the targets.
spec fn Samples.always_fail(self, path: any Traversal<Row> of Int, pair: TwoTargets) -> Bool {
  original = path.targets(pair.whole)

  @wholes.has(pair.whole)
    and @parts.has(pair.first_part)
    and @parts.has(pair.second_part)
    and pair.first < pair.second < original.size
    and every written: List<Int> {
      if written.size == original.size
          and every part in written { @parts.has(part) }
          and written[pair.first] == pair.first_part
          and written[pair.second] == pair.second_part
          and optics.write(path, pair.whole, written) returns changed
          and path.targets(changed) returns found
          and @reads_back(written, found)
          and optics.write(path, changed, original) returns restored {
        not @same_whole(pair.whole, restored)
      }
    }
}

proof fn a_fault_at_two_targets_is_caught(
  given: Samples,
  path: any Traversal<Row> of Int,
  pair: TwoTargets,
) {
  require given.always_fail(path, pair)
  claim if path.check_traversal(
    given.wholes, given.parts, given.same_whole, given.same_part,
  ) returns verdict {
    verdict is not none
  }

  spec whole = pair.whole
  spec original = path.targets(whole)

  if pair.first_part == pair.second_part {
    // Writing that part to all the targets shows the fault.
    prove if optics.check_writes(
      path, whole, given.parts, given.same_whole, given.same_part,
    ) returns verdict {
      verdict is not none
    }
  } else {
    // So does the split at the highest bit in which the positions differ.
    spec bit = (pair.first ^ pair.second).bit_width() - 1
    spec split = optics.Split<Int>.change_both(pair.first_part, pair.second_part)
    a_bit_differs(pair.first, pair.second, original.size - 1)

    prove if split.at_bit(bit, original) returns written
        and optics.write(path, whole, written) returns changed
        and optics.check_read_back(path, whole, written, changed, given.same_part) returns none
        and optics.check_undo(
          path, whole, original, written, changed, given.same_whole,
        ) returns verdict {
      verdict is not none
    }

    prove if optics.check_split_writes(
      path, whole, given.parts, given.same_whole, given.same_part,
    ) returns verdict {
      verdict is not none
    }
  }
}

pub proof fn a_fault_at_two_targets_of_a_traversal_is_caught(
  given: Samples,
  path: InnerTraversal,
  pair: TwoTargets,
) {
  require given.always_fail(path, pair)
  claim if path.check_traversal(
    given.wholes, given.parts, given.same_whole, given.same_part,
  ) returns verdict {
    verdict is not none
  }

  a_fault_at_two_targets_is_caught(given, path, pair)
}

pub proof fn a_fault_at_two_targets_of_plus_is_caught(
  given: Samples,
  front: InnerTraversal,
  back: InnerTraversal,
  pair: TwoTargets,
) {
  require given.always_fail(front.plus(back), pair)
  claim if front.plus(back).check_traversal(
    given.wholes, given.parts, given.same_whole, given.same_part,
  ) returns verdict {
    verdict is not none
  }

  a_fault_at_two_targets_is_caught(given, front.plus(back), pair)
}

// A counterexample is real: its writes come from the samples, making them gives the mismatch that
// it reports, and the user's equality tells the two sides of that apart.

// Each target gets a sample part or keeps its value.
spec fn Samples.may_write(self, original: [Int], written: [Int]) -> Bool {
  written.size == original.size
    and every at in 0..written.size { @parts.has(written[at]) or written[at] == original[at] }
}

spec fn Samples.is_real_for_traversal(
  self,
  path: InnerTraversal,
  fault: Counterexample<Row, Int>,
) -> Bool {
  whole = fault.whole
  original = path.targets(whole)
  if not @wholes.has(whole) { return false }
  if not every written in fault.writes { @may_write(original, written) } { return false }

  match fault.mismatch {
    :targets(expected, found) => not @reads_back(expected, found) and match fault.law {
      // This leaves out that `found` is what `update` reached.
      :same_targets => fault.writes.is_empty() and expected == original
      :read_back => fault.writes is [written]
        and expected == written
        and found == path.targets(optics.write(path, whole, written))
      else => false
    }
    :wholes(expected, found) => not @same_whole(expected, found) and match fault.law {
      :left_alone | :write_back => fault.writes is [written]
        and written == original
        and expected == whole
        and found == optics.write(path, whole, written)
      :last_write_wins => fault.writes is [earlier, later]
        and expected == optics.write(path, whole, later)
        and found == optics.write(path, optics.write(path, whole, earlier), later)
      :only_targets => fault.writes is [earlier, later]
        and later == original
        and expected == whole
        and found == optics.write(path, optics.write(path, whole, earlier), later)
      else => false
    }
    :target_count(_) => false
  }
}

pub proof fn check_traversal_reports_real_faults(given: Samples, path: InnerTraversal) {
  claim if path.check_traversal(
    given.wholes, given.parts, given.same_whole, given.same_part,
  ) returns some(fault) {
    given.is_real_for_traversal(path, fault)
  }

  prove every whole in given.wholes {
    if optics.trial_writes(given.parts, path.targets(whole).size) returns trials {
      every written in trials {
        every part in written { given.parts.has(part) }
      }
    }
  }

  prove every whole in given.wholes {
    if optics.check_writes(
      path, whole, given.parts, given.same_whole, given.same_part,
    ) returns some(fault) {
      given.is_real_for_traversal(path, fault)
    }
  }

  prove every whole in given.wholes {
    if optics.check_split_writes(
      path, whole, given.parts, given.same_whole, given.same_part,
    ) returns some(fault) {
      given.is_real_for_traversal(path, fault)
    }
  }
}
