// Setters that tie one target to another, as a range may tie its ends. `check_traversal` has to
// find the write that shows it, and always reports the same one if several do.
import optics { Counterexample, Traversal, traversal }
import ./lists { all_of, is_odd, numbers }

data Span { low: Int, high: Int, is_flagged: Bool = false }

const span = Span { low: 50, high: 60 }

fn ends_of(whole: Span) -> List<Int> { [whole.low, whole.high] }

// These faults only show when two targets get two particular parts.

const orders: List<List<Int>> = [
  [0, 60, 120],
  [0, 120, 60],
  [60, 0, 120],
  [60, 120, 0],
  [120, 0, 60],
  [120, 60, 0],
]

fn with_capped_ends(whole: Span, ends: List<Int>) -> Span {
  Span { ..whole, low: ends[0], high: min(ends[1], ends[0] + 100) }
}

fn with_a_flag_once_wide(whole: Span, ends: List<Int>) -> Span {
  Span { low: ends[0], high: ends[1], is_flagged: whole.is_flagged or ends[1] > ends[0] + 100 }
}

test "a range whose width is capped is caught, in any order of the parts" {
  parts = orders[each(0..orders.size)]
  expect traversal(ends_of, with_capped_ends).check_traversal([span], parts) == Counterexample {
    law: :read_back,
    whole: span,
    writes: [[0, 120]],
    mismatch: :targets([0, 120], [0, 100]),
  }
}

test "a capped range passes if no two parts reach the cap" {
  expect traversal(ends_of, with_capped_ends).check_traversal([span], [0, 60, 100]) is none
}

test "a range that stays flagged once it was wide is caught, in any order of the parts" {
  parts = orders[each(0..orders.size)]
  found =
    traversal(ends_of, with_a_flag_once_wide).check_traversal([span], parts) else panic("missed")
  expect found.writes[0] == [0, 120]
  expect found.mismatch is :wholes(expected, ended)
    and not expected.is_flagged
    and ended == Span { ..expected, is_flagged: true }
}

fn with_a_distant_cap(_list: List<Int>, take items: List<Int>) -> List<Int> {
  var capped = items
  capped[37] = min(capped[37], capped[3] + 100)
  capped
}

test "an item that's capped by one far away is caught" {
  found = traversal(all_of, with_a_distant_cap).check_traversal([List.filled(40, 50)], [0, 120])
    else panic("missed")
  expect found.law == :read_back
  expect found.writes is [written] and written[3] == 0 and written[37] == 120
  expect found.mismatch is :targets(_, read) and read[37] == 100
}

test "a filter passes if every part passes its test" {
  expect numbers.items().filter(is_odd).check_traversal([[1, 2, 3, 4, 5]], [7, 9, 11]) is none
}

// These only show when one target gets a sample part and another keeps its value.

fn with_high_raised(whole: Span, ends: List<Int>) -> Span {
  Span { ..whole, low: ends[0], high: max(ends[0], ends[1]) }
}

test "a range that raises its high end to its low end is caught" {
  ends = traversal(ends_of, with_high_raised)
  expect ends.check_traversal([span], [55]) is none
  expect ends.check_traversal([span], [100]) == Counterexample {
    law: :read_back,
    whole: span,
    writes: [[100, 60]],
    mismatch: :targets([100, 60], [100, 100]),
  }
}

fn with_a_flag_once_crossed(whole: Span, ends: List<Int>) -> Span {
  Span { low: ends[0], high: ends[1], is_flagged: whole.is_flagged or ends[0] > ends[1] }
}

test "a range that stays flagged once its ends have crossed is caught, whichever end moves" {
  (part, low, high) = each((100, 100, 60), (0, 50, 0))
  expect traversal(ends_of, with_a_flag_once_crossed).check_traversal([span], [part])
    == Counterexample {
      law: :only_targets,
      whole: span,
      writes: [[low, high], [50, 60]],
      mismatch: :wholes(span, Span { ..span, is_flagged: true }),
    }
}

fn with_a_distant_floor(_list: List<Int>, take items: List<Int>) -> List<Int> {
  var raised = items
  raised[37] = max(raised[37], raised[5])
  raised
}

test "an item that's raised to one far before it is caught" {
  found = traversal(all_of, with_a_distant_floor).check_traversal([List.filled(40, 50)], [100])
    else panic("missed")
  expect found.law == :read_back
  expect found.writes is [written] and written[5] == 100 and written[37] == 50
  expect found.mismatch is :targets(_, read) and read[37] == 100
}

test "a filter passes if its one part passes its test" {
  expect numbers.items().filter(is_odd).check_traversal([[1, 2, 3, 4, 5]], [7]) is none
}

// In the rest, several writes fail, and what's tested is which one is reported.

test "a bad write that keeps the first target is reported before one of two sample parts" {
  ends = traversal(ends_of, with_capped_ends)
  found = ends.check_traversal([Span { low: 10, high: 60 }], [0, 60, 120]) else panic("missed")
  expect found.law == :read_back and found.writes == [[10, 120]]
  expect found.mismatch == :targets([10, 120], [10, 110])
}

fn with_a_gap_closed(whole: Span, ends: List<Int>) -> Span {
  Span { ..whole, low: ends[0], high: if ends[0] == 1 and ends[1] > 2 { 2 } else { ends[1] } }
}

test "a bad write of two sample parts is reported before one that keeps the second target" {
  ends = traversal(ends_of, with_a_gap_closed)
  expect ends.check_traversal([span], [1, 2, 3])?.writes == [[1, 3]]
  expect ends.check_traversal([span], [1, 2])?.writes == [[1, 60]]
}

test "every write is tried in one sample whole before any is in the next" {
  ends = traversal(ends_of, with_high_raised)
  crossed = Span { low: 9, high: 1 }
  expect ends.check_traversal([span, crossed], [100]) == Counterexample {
    law: :read_back,
    whole: span,
    writes: [[100, 60]],
    mismatch: :targets([100, 60], [100, 100]),
  }

  expect ends.check_traversal([crossed, span], [100]) == Counterexample {
    law: :write_back,
    whole: crossed,
    writes: [[9, 1]],
    mismatch: :wholes(crossed, Span { low: 9, high: 9 }),
  }
}
