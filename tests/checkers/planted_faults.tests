// Paths that are lawful but for one particular call. A checker has to find it wherever it lies
// among the samples, and report just the steps that lead to it.
import optics { Counterexample, Lens, Prism, Traversal }
import ./planting { Board, Damage, Fault, board_of, garbled }

// No two have the same size, so a fault that's planted for one can't be reached from another.
const boards: List<Board> = [4, 0, 9, 1, 3, 2, 7].map(size => board_of(size))

const parts: List<Int> = [0, 1, 2, 3, 4, 5]

fn check_with(
  before: List<Int>,
  written: List<Int>,
  damage: Damage,
) -> Counterexample<Board, Int>? {
  Fault { trigger: :one_write(before, written), damage }.path().check_traversal(boards, parts)
}

// The writes that NOTES.md promises: each part everywhere, and the parts in turn from each start.
fn promised_writes(board: Board) -> List<List<Int>> {
  if board.cells.is_empty() { return [] }
  var writes = List<List<Int>>()
  for start, part in parts {
    writes.push(board.cells.map(_ => part))
    writes.push(copy (parts + parts + parts)[start..start + board.cells.size])
  }

  writes
}

test "with no fault in reach, nothing is reported" {
  expect check_with(before: [100], written: [6], damage: :scar) is none
}

test "a bad write-back is found in any sample" {
  for board in boards.filter(one => not one.cells.is_empty()) {
    expect check_with(before: board.cells, written: board.cells, damage: :scar) == Counterexample {
      law: :write_back,
      whole: board,
      writes: [board.cells],
      mismatch: :wholes(board, Board { ..board, is_scarred: true }),
    }
  }
}

test "a bad read-back is found in any sample, after any write, at any target" {
  for board in boards {
    for written in promised_writes(board) {
      for at in 0..written.size {
        var found = copy written
        found[at] = garbled(written[at])
        expect check_with(before: board.cells, written: written, damage: :garble(at))
          == Counterexample {
            law: :read_back,
            whole: board,
            writes: [written],
            mismatch: :targets(written, found),
          }
      }
    }
  }
}

test "a write that depends on an earlier one is found in any sample, for any two writes" {
  board = boards[each(0..boards.size)]
  for earlier in promised_writes(board) {
    for later in promised_writes(board) {
      expect check_with(before: earlier, written: later, damage: :scar) == Counterexample {
        law: :last_write_wins,
        whole: board,
        writes: [earlier, later],
        mismatch: :wholes(Board { cells: later }, Board { cells: later, is_scarred: true }),
      }
    }
  }
}

test "a write that can't be undone is found in any sample, for any write" {
  for board in boards {
    for written in promised_writes(board) {
      expect check_with(before: written, written: board.cells, damage: :scar) == Counterexample {
        law: :only_targets,
        whole: board,
        writes: [written, board.cells],
        mismatch: :wholes(board, Board { ..board, is_scarred: true }),
      }
    }
  }
}

// The identity on numbers, which is a lens and a prism, but for one slip.
type Slip = shows(whole: Int, times: Size) | builds(part: Int) | writes(whole: Int, part: Int)

Slip is Traversal<Int>, Lens<Int>, Prism<Int> {
  fn each<E>(self, number: Int, visit: fn(Int) fails E) fails E {
    count = if self is :shows(whole, times) and whole == number { times } else { 1 }
    for _ in 0..count { visit(number) }
  }

  fn update<E>(self, edit number: Int, change: fn(edit Int) fails E) fails E {
    before = number
    change(edit number)
    if self == :writes(before, number) { number = -1 }
  }

  fn build(self, take part: Int) -> Int {
    if self == :builds(part) { -1 } else { part }
  }
}

const wholes: List<Int> = [10, 11, 12, 13, 14, 15, 16]

test "a wrong number of targets is found in any sample" {
  whole = wholes[each(0..wholes.size)]
  count = each(0, 2, 3, 9)
  slip = Slip.shows(whole, count)
  expected = Counterexample<Int, Int> {
    law: :one_target,
    whole,
    writes: [],
    mismatch: :target_count(count),
  }

  expect slip.check_lens(wholes, parts) == expected
  if count > 1 {
    expect slip.check_prism(wholes, parts)
      == Counterexample { ..expected, law: :at_most_one_target }
  }
}

test "a lens's or a prism's bad write is found for any whole and any part" {
  whole = wholes[each(0..wholes.size)]
  part = parts[each(0..parts.size)]
  expected = Counterexample<Int, Int> {
    law: :read_back,
    whole,
    writes: [[part]],
    mismatch: :targets([part], [-1]),
  }

  expect Slip.writes(whole, part).check_lens(wholes, parts) == expected
  expect Slip.writes(whole, part).check_prism(wholes, parts) == expected
}

test "a prism that can't rebuild what it matched is found for any whole" {
  whole = wholes[each(0..wholes.size)]
  expect Slip.builds(whole).check_prism(wholes, parts) == Counterexample<Int, Int> {
    law: :match_then_build,
    whole,
    writes: [],
    mismatch: :wholes(whole, -1),
  }
}

test "a prism that doesn't give back just the part that it built from is found for any part" {
  part = parts[each(0..parts.size)]
  expect Slip.builds(part).check_prism(wholes, parts) == Counterexample {
    law: :build_then_match,
    whole: -1,
    writes: [],
    mismatch: :targets([part], [-1]),
  }

  expect Slip.shows(part, 2).check_prism([], parts)?.mismatch == :targets([part], [part, part])
}
