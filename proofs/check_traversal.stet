// What `check_traversal` can't miss among several targets.

part of proved

spec fn Samples.reads_back(self, written: [Int], found: [Int]) -> Bool {
  written.size == found.size and every at in 0..written.size { @same_part(written[at], found[at]) }
}

// Two targets of a sample whole, and a sample part for each. The parts may be the same.
pub data TwoTargets { whole: Row, first: Size, second: Size, first_part: Int, second_part: Int }

// Every write of sample parts that gives the two targets their parts either can't be read back, or
// isn't undone by restoring the targets.
spec fn Samples.always_fail(self, path: any Traversal<Row> of Int, pair: TwoTargets) -> Bool {
  original = path.targets(pair.whole)

  @wholes.has(pair.whole)
    and @parts.has(pair.first_part)
    and @parts.has(pair.second_part)
    and pair.first < pair.second < original.size
    and every written: List<Int> {
      if written.size == original.size
          and every part in written { @parts.has(part) }
          and written[pair.first] == pair.first_part
          and written[pair.second] == pair.second_part
          and optics.write(path, pair.whole, written) returns changed
          and path.targets(changed) returns found
          and @reads_back(written, found)
          and optics.write(path, changed, original) returns restored {
        not @same_whole(pair.whole, restored)
      }
    }
}

pub proof fn a_fault_at_two_targets_is_caught(
  given: Samples,
  path: InnerTraversal,
  pair: TwoTargets,
) {
  require given.always_fail(path, pair)
  claim if path.check_traversal(
    given.wholes, given.parts, given.same_whole, given.same_part,
  ) returns verdict {
    verdict is not none
  }
}
