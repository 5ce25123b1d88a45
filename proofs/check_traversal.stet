// What `check_traversal` can't miss among several targets.

part of proved

spec fn Samples.reads_back(self, written: [Int], found: [Int]) -> Bool {
  written.size == found.size and every at in 0..written.size { @same_part(written[at], found[at]) }
}

// Two targets of a sample whole, and a sample part for each. The parts may be the same.
pub data TwoTargets { whole: Row, first: Size, second: Size, first_part: Int, second_part: Int }

// Every write of sample parts that gives the two targets their parts either can't be read back, or
// isn't undone by restoring the targets.
spec fn Samples.always_fail(self, path: any Traversal<Row> of Int, pair: TwoTargets) -> Bool {
  original = path.targets(pair.whole)

  @wholes.has(pair.whole)
    and @parts.has(pair.first_part)
    and @parts.has(pair.second_part)
    and pair.first < pair.second < original.size
    and every written: List<Int> {
      if written.size == original.size
          and every part in written { @parts.has(part) }
          and written[pair.first] == pair.first_part
          and written[pair.second] == pair.second_part
          and optics.write(path, pair.whole, written) returns changed
          and path.targets(changed) returns found
          and @reads_back(written, found)
          and optics.write(path, changed, original) returns restored {
        not @same_whole(pair.whole, restored)
      }
    }
}

proof fn a_fault_at_two_targets_is_caught(
  given: Samples,
  path: any Traversal<Row> of Int,
  pair: TwoTargets,
) {
  require given.always_fail(path, pair)
  claim if path.check_traversal(
    given.wholes, given.parts, given.same_whole, given.same_part,
  ) returns verdict {
    verdict is not none
  }

  spec whole = pair.whole
  spec original = path.targets(whole)

  if pair.first_part == pair.second_part {
    // Writing that part to all the targets shows the fault.
    prove if optics.check_writes(
      path, whole, given.parts, given.same_whole, given.same_part,
    ) returns verdict {
      verdict is not none
    }
  } else {
    // So does the mixed write for the highest bit in which the positions differ.
    spec bit = (pair.first ^ pair.second).bit_width() - 1
    a_bit_differs(pair.first, pair.second, original.size - 1)

    prove if optics.mixed_write(
      original.size, pair.first_part, pair.second_part, bit,
    ) returns written
        and optics.write(path, whole, written) returns changed
        and optics.check_read_back(path, whole, written, changed, given.same_part) returns none
        and optics.check_undo(
          path, whole, original, written, changed, given.same_whole,
        ) returns verdict {
      verdict is not none
    }

    prove if optics.check_mixed_writes(
      path, whole, given.parts, given.same_whole, given.same_part,
    ) returns verdict {
      verdict is not none
    }
  }
}

pub proof fn a_fault_at_two_targets_of_a_traversal_is_caught(
  given: Samples,
  path: InnerTraversal,
  pair: TwoTargets,
) {
  require given.always_fail(path, pair)
  claim if path.check_traversal(
    given.wholes, given.parts, given.same_whole, given.same_part,
  ) returns verdict {
    verdict is not none
  }

  a_fault_at_two_targets_is_caught(given, path, pair)
}

pub proof fn a_fault_at_two_targets_of_plus_is_caught(
  given: Samples,
  front: InnerTraversal,
  back: InnerTraversal,
  pair: TwoTargets,
) {
  require given.always_fail(front.plus(back), pair)
  claim if front.plus(back).check_traversal(
    given.wholes, given.parts, given.same_whole, given.same_part,
  ) returns verdict {
    verdict is not none
  }

  a_fault_at_two_targets_is_caught(given, front.plus(back), pair)
}
