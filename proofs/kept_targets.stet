// `check_traversal` can't miss a fault that shows whenever one target gets a sample part and
// another keeps its value.

part of proved

// A target of a sample whole that gets a sample part, and one before or after it that's kept.
pub data OneKept { whole: Row, changed: Size, kept: Size, part: Int }

// Every such write either can't be read back, or isn't undone by restoring the targets. Each of the
// other targets gets the same part or keeps its value.
spec fn Samples.always_fail_keeping(self, path: any Traversal<Row> of Int, pair: OneKept) -> Bool {
  original = path.targets(pair.whole)

  @wholes.has(pair.whole)
    and @parts.has(pair.part)
    and pair.changed != pair.kept
    and pair.changed < original.size
    and pair.kept < original.size
    and every written: List<Int> {
      if written.size == original.size
          and every at in 0..written.size {
            written[at] == pair.part or written[at] == original[at]
          }
          and written[pair.changed] == pair.part
          and written[pair.kept] == original[pair.kept]
          and optics.write(path, pair.whole, written) returns changed
          and path.targets(changed) returns found
          and @reads_back(written, found)
          and optics.write(path, changed, original) returns restored {
        not @same_whole(pair.whole, restored)
      }
    }
}

proof fn a_fault_at_a_kept_target_is_caught(
  given: Samples,
  path: any Traversal<Row> of Int,
  pair: OneKept,
) {
  require given.always_fail_keeping(path, pair)
  claim if path.check_traversal(
    given.wholes, given.parts, given.same_whole, given.same_part,
  ) returns verdict {
    verdict is not none
  }

  // One of the two writes for the highest bit in which the positions differ shows the fault.
  spec whole = pair.whole
  spec original = path.targets(whole)
  spec first = min(pair.changed, pair.kept)
  spec second = max(pair.changed, pair.kept)
  spec bit = (first ^ second).bit_width() - 1
  spec split = if pair.changed < pair.kept {
    optics.Split<Int>.change_first(pair.part)
  } else {
    optics.Split<Int>.change_second(pair.part)
  }

  a_bit_differs(first, second, original.size - 1)

  prove if split.at_bit(bit, original) returns written
      and optics.write(path, whole, written) returns changed
      and optics.check_read_back(path, whole, written, changed, given.same_part) returns none
      and optics.check_undo(
        path, whole, original, written, changed, given.same_whole,
      ) returns verdict {
    verdict is not none
  }

  prove if optics.check_split_writes(
    path, whole, given.parts, given.same_whole, given.same_part,
  ) returns verdict {
    verdict is not none
  }
}

pub proof fn a_fault_at_a_kept_target_of_a_traversal_is_caught(
  given: Samples,
  path: InnerTraversal,
  pair: OneKept,
) {
  require given.always_fail_keeping(path, pair)
  claim if path.check_traversal(
    given.wholes, given.parts, given.same_whole, given.same_part,
  ) returns verdict {
    verdict is not none
  }

  a_fault_at_a_kept_target_is_caught(given, path, pair)
}

pub proof fn a_fault_at_a_kept_target_of_plus_is_caught(
  given: Samples,
  front: InnerTraversal,
  back: InnerTraversal,
  pair: OneKept,
) {
  require given.always_fail_keeping(front.plus(back), pair)
  claim if front.plus(back).check_traversal(
    given.wholes, given.parts, given.same_whole, given.same_part,
  ) returns verdict {
    verdict is not none
  }

  a_fault_at_a_kept_target_is_caught(given, front.plus(back), pair)
}
