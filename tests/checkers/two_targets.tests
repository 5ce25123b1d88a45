// Faults that only show when two targets get two particular parts.
import optics { Counterexample, Traversal, identity, traversal }

data Span { low: Int, high: Int, is_flagged: Bool = false }

const span = Span { low: 50, high: 60 }

const orders: List<List<Int>> = [
  [0, 60, 120],
  [0, 120, 60],
  [60, 0, 120],
  [60, 120, 0],
  [120, 0, 60],
  [120, 60, 0],
]

fn ends_of(whole: Span) -> List<Int> { [whole.low, whole.high] }

fn with_capped_ends(whole: Span, ends: List<Int>) -> Span {
  Span { ..whole, low: ends[0], high: min(ends[1], ends[0] + 100) }
}

fn with_ends_and_a_flag(whole: Span, ends: List<Int>) -> Span {
  Span { low: ends[0], high: ends[1], is_flagged: whole.is_flagged or ends[1] > ends[0] + 100 }
}

test "a range whose width is capped is caught, in any order of the parts" {
  parts = orders[each(0..orders.size)]
  expect traversal(ends_of, with_capped_ends).check_traversal([span], parts) == Counterexample {
    law: :read_back,
    whole: span,
    writes: [[0, 120]],
    mismatch: :targets([0, 120], [0, 100]),
  }
}

test "a bad write that keeps the first target is reported before one of two sample parts" {
  ends = traversal(ends_of, with_capped_ends)
  found = ends.check_traversal([Span { low: 10, high: 60 }], [0, 60, 120]) else panic("missed")
  expect found.law == :read_back and found.writes == [[10, 120]]
  expect found.mismatch == :targets([10, 120], [10, 110])
}

test "a capped range passes if no two parts reach the cap" {
  expect traversal(ends_of, with_capped_ends).check_traversal([span], [0, 60, 100]) is none
}

test "a range that stays flagged once it was wide is caught, in any order of the parts" {
  parts = orders[each(0..orders.size)]
  found =
    traversal(ends_of, with_ends_and_a_flag).check_traversal([span], parts) else panic("missed")
  expect found.writes[0] == [0, 120]
  expect found.mismatch is :wholes(expected, ended)
    and not expected.is_flagged
    and ended == Span { ..expected, is_flagged: true }
}

fn all_of(list: List<Int>) -> List<Int> { list }

fn with_a_distant_cap(_list: List<Int>, take items: List<Int>) -> List<Int> {
  var capped = items
  capped[37] = min(capped[37], capped[3] + 100)
  capped
}

test "an item that's capped by one far away is caught" {
  found = traversal(all_of, with_a_distant_cap).check_traversal([List.filled(40, 50)], [0, 120])
    else panic("missed")
  expect found.law == :read_back
  expect found.writes is [written] and written[3] == 0 and written[37] == 120
  expect found.mismatch is :targets(_, read) and read[37] == 100
}

fn is_odd(number: Int) -> Bool { number % 2 != 0 }

test "a filter passes if every part passes its test" {
  odd_items = identity<List<Int>>().items().filter(is_odd)
  expect odd_items.check_traversal([[1, 2, 3, 4, 5]], [7, 9, 11]) is none
}
