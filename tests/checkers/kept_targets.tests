// Faults that only show when one target gets a sample part and another keeps its value.
import optics { Counterexample, Traversal, identity, traversal }

data Span { low: Int, high: Int, is_flagged: Bool = false }

const span = Span { low: 50, high: 60 }

fn ends_of(whole: Span) -> List<Int> { [whole.low, whole.high] }

fn with_high_raised(whole: Span, ends: List<Int>) -> Span {
  Span { ..whole, low: ends[0], high: max(ends[0], ends[1]) }
}

test "a range that raises its high end to its low end is caught" {
  ends = traversal(ends_of, with_high_raised)
  expect ends.check_traversal([span], [55]) is none
  expect ends.check_traversal([span], [100]) == Counterexample {
    law: :read_back,
    whole: span,
    writes: [[100, 60]],
    mismatch: :targets([100, 60], [100, 100]),
  }
}

test "every write is tried in one sample whole before any is in the next" {
  ends = traversal(ends_of, with_high_raised)
  crossed = Span { low: 9, high: 1 }
  expect ends.check_traversal([span, crossed], [100]) == Counterexample {
    law: :read_back,
    whole: span,
    writes: [[100, 60]],
    mismatch: :targets([100, 60], [100, 100]),
  }

  expect ends.check_traversal([crossed, span], [100]) == Counterexample {
    law: :write_back,
    whole: crossed,
    writes: [[9, 1]],
    mismatch: :wholes(crossed, Span { low: 9, high: 9 }),
  }
}

fn with_ends_and_a_flag(whole: Span, ends: List<Int>) -> Span {
  Span { low: ends[0], high: ends[1], is_flagged: whole.is_flagged or ends[0] > ends[1] }
}

test "a range that stays flagged once its ends have crossed is caught, whichever end moves" {
  (part, low, high) = each((100, 100, 60), (0, 50, 0))
  expect traversal(ends_of, with_ends_and_a_flag).check_traversal([span], [part])
    == Counterexample {
      law: :only_targets,
      whole: span,
      writes: [[low, high], [50, 60]],
      mismatch: :wholes(span, Span { ..span, is_flagged: true }),
    }
}

fn all_of(list: List<Int>) -> List<Int> { list }

fn with_a_distant_floor(_list: List<Int>, take items: List<Int>) -> List<Int> {
  var raised = items
  raised[37] = max(raised[37], raised[5])
  raised
}

test "an item that's raised to one far before it is caught" {
  found = traversal(all_of, with_a_distant_floor).check_traversal([List.filled(40, 50)], [100])
    else panic("missed")
  expect found.law == :read_back
  expect found.writes is [written] and written[5] == 100 and written[37] == 50
  expect found.mismatch is :targets(_, read) and read[37] == 100
}

fn with_a_gap_closed(whole: Span, ends: List<Int>) -> Span {
  Span { ..whole, low: ends[0], high: if ends[0] == 1 and ends[1] > 2 { 2 } else { ends[1] } }
}

test "a bad write of two sample parts is reported before one that keeps the second target" {
  ends = traversal(ends_of, with_a_gap_closed)
  expect ends.check_traversal([span], [1, 2, 3])?.writes == [[1, 3]]
  expect ends.check_traversal([span], [1, 2])?.writes == [[1, 60]]
}

fn is_odd(number: Int) -> Bool { number % 2 != 0 }

test "a filter passes if its one part passes its test" {
  odd_items = identity<List<Int>>().items().filter(is_odd)
  expect odd_items.check_traversal([[1, 2, 3, 4, 5]], [7]) is none
}
