// Reaching one target twice is the likeliest mistake with `plus`.
import optics { Counterexample, Traversal }
import ./lists { is_odd, numbers }

test "a traversal that reaches one target twice is caught" {
  twice = numbers.at(0).plus(numbers.items())
  expect twice.check_traversal([[5]], [1, 2])?.mismatch == :targets([1, 2], [2, 2])
}

test "a repeat is caught where dealing out the parts gives both visits the same one" {
  twice = numbers.items().plus(numbers.items())
  expect twice.check_traversal([[5, 6]], [1, 2]) == Counterexample {
    law: :read_back,
    whole: [5, 6],
    writes: [[5, 6, 1, 1]],
    mismatch: :targets([5, 6, 1, 1], [1, 1, 1, 1]),
  }

  expect twice.check_traversal([[5, 6, 7]], [1, 2, 3])?.law == :read_back

  back_again = numbers.at(0).plus(numbers.at(1)).plus(numbers.at(0))
  expect back_again.check_traversal([[5, 6]], [1, 2])?.mismatch == :targets([5, 6, 1], [1, 6, 1])
}

test "a repeat is caught however far apart the two visits are" {
  for size in 1..=40 {
    for repeated in 0..size {
      whole = List.filled(size, 5)
      at_end = numbers.items().plus(numbers.at(repeated))
      at_start = numbers.at(repeated).plus(numbers.items())
      expect at_end.check_traversal([whole], [1])?.law == :read_back
      expect at_start.check_traversal([whole], [1])?.law == :read_back
    }
  }
}

test "a repeat is caught among very many targets" {
  twice = numbers.items().plus(numbers.at(0))
  expect twice.check_traversal([List.filled(65_536, 5)], [1, 2])?.law == :read_back
}

test "a repeat is caught by any sample part that differs from its value, by the user's equality" {
  twice = numbers.at(0).plus(numbers.at(0))
  expect twice.check_traversal([[5]], [5, 5]) is none
  expect twice.check_traversal([[5]], [-5])?.mismatch == :targets([5, -5], [-5, -5])
  expect twice.check_traversal([[5]], [-5], same_part: (a, b) => a.abs() == b.abs()) is none
}

test "a repeat is caught if only the last sample part can show it" {
  twice = numbers.items().plus(numbers.items())
  expect twice.check_traversal([List.filled(5, 7)], [7, 7, 7, 7, 1])?.law == :read_back
}

test "a repeat is caught where its positions depend on the values" (list: List<Int>) {
  overlapping = numbers.items().filter(is_odd).plus(numbers.items())
  if list.any(number => is_odd(number) and number != 1) {
    expect overlapping.check_traversal([list], [1])?.law == :read_back
  }
}
