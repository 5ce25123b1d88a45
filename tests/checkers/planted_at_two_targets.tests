// Traversals that are lawful until two particular targets have two particular values. A checker has
// to find that wherever they lie. Many writes would show it, so these tests don't name one, but
// play back the counterexample that they get.
import optics { Counterexample, Law, Traversal }
import ./planting {
  Board, Cell, Fault, are_same_but_for_garbling, board_of, starting_cell, with_cells,
}

// The fault scars the board, or else garbles the second of these cells.
fn fault_at(one: Cell, other: Cell, scars: Bool) -> Fault {
  Fault { trigger: :two_cells(one, other), damage: if scars { :scar } else { :garble(other.at) } }
}

fn given(at: Size, part: Int) -> Cell { Cell { at, value: part } }
fn kept(at: Size) -> Cell { Cell { at, value: starting_cell(at) } }

// Makes the counterexample's writes with the setter alone, and sees the law broken as it says.
fn plays_back(fault: Fault, found: Counterexample<Board, Int>) -> Bool {
  start = found.whole
  var ended = copy start
  for cells in found.writes { ended = with_cells(fault, ended, cells) }

  match (found.law, found.writes) {
    (:read_back, [written]) =>
      ended.cells != written and found.mismatch == :targets(written, ended.cells)
    (:last_write_wins, [_, later]) => {
      direct = with_cells(fault, start, later)
      ended != direct and found.mismatch == :wholes(direct, ended)
    }
    (:only_targets, [_, restored]) =>
      restored == start.cells and ended != start and found.mismatch == :wholes(start, ended)
    else => false
  }
}

// Returns the law that the checker reports, if its counterexample plays back from a sample.
fn law_caught(fault: Fault, boards: [Board], parts: [Int]) -> Law? {
  found = try fault.path().check_traversal(boards, parts)
  if boards.has(found.whole) and plays_back(fault, found) { found.law } else { none }
}

// Only the second of these boards is long enough to have the cell at `last`.
fn boards_around(last: Size, after: Size) -> List<Board> {
  [board_of(last), board_of(last + 1 + after), board_of(0)]
}

const four_parts: List<Int> = [1, 2, 3, 4]

test "a fault is found for any two targets and any two parts" {
  size = each(2, 3, 4, 5, 8, 9, 17)
  scars = each(false, true)
  for second in 1..size {
    for first in 0..second {
      for first_part in four_parts {
        for second_part in four_parts {
          fault = fault_at(given(first, first_part), given(second, second_part), scars)
          expect law_caught(fault, [board_of(size)], four_parts) is not none
        }
      }
    }
  }
}

type Sample = Int where 1 <= it <= 9
type Samples = List<Sample> where 1 <= it.size <= 8

test "a fault is found in any sample whole, however the parts are ordered or repeated" (
  samples: Samples,
  picks: (u8, u8),
  first: u8,
  gap: u8,
  after: u8,
  scars: Bool,
) {
  parts = samples.map(sample => Int(sample))
  second = Int(first) + 1 + gap
  fault = fault_at(
    given(first, parts[picks.0 % parts.size]),
    given(second, parts[picks.1 % parts.size]),
    scars,
  )

  expect law_caught(fault, boards_around(second, after), parts) is not none
}

test "the user's equality decides whether two parts do any damage" {
  boards = [board_of(2)]
  garbling = fault_at(given(0, 1), given(1, 3), scars: false)
  scarring = Fault { ..garbling, damage: :scar }
  expect law_caught(garbling, boards, four_parts) is not none
  expect law_caught(scarring, boards, four_parts) is not none

  expect garbling.path().check_traversal(boards, four_parts, same_part: are_same_but_for_garbling)
    is none
  expect scarring.path()
      .check_traversal(boards, four_parts, same_whole: (a, b) => a.cells == b.cells)
    is none
}

test "two parts are both tried even if the user's equality finds them the same" {
  fault = fault_at(given(0, 1), given(1, 3), scars: true)
  found =
    fault.path().check_traversal([board_of(2)], four_parts, same_part: (a, b) => a % 2 == b % 2)
  expect found?.writes == [[1, 3], [100, 101]]
}

// In the rest, one of the two targets keeps its value. The checker never follows such a write with
// another of its samples, so it can only report a bad read-back or a bad undo.

test "a fault is found for any two targets in either order, and any sample part" {
  size = each(2, 3, 4, 5, 8, 9, 17)
  scars = each(false, true)
  parts = List.filled_by(each(1, 3), at => at + 1)
  for changed in 0..size {
    for other in 0..size {
      if other == changed { continue }
      for part in parts {
        fault = fault_at(given(changed, part), kept(other), scars)
        expect law_caught(fault, [board_of(size)], parts) is some(:read_back | :only_targets)
      }
    }
  }
}

type OneToThree = Int where 1 <= it <= 3

test "a fault is found in any sample whole, however far apart its targets are" (
  changed: u8,
  pick: u8,
  after: u8,
  part: OneToThree,
  scars: Bool,
) {
  other = Int(pick) + if pick >= changed { 1 } else { 0 }
  fault = fault_at(given(changed, part), kept(other), scars)
  boards = boards_around(max(Int(changed), other), after)
  expect law_caught(fault, boards, [1, 2, 3]) is some(:read_back | :only_targets)
}

test "a fault isn't reported if the user's equality ignores it, or no sample part sets it off" {
  boards = [board_of(2)]
  garbling = fault_at(given(0, 1), kept(1), scars: false)
  scarring = Fault { ..garbling, damage: :scar }
  expect garbling.path().check_traversal(boards, [1], same_part: are_same_but_for_garbling) is none
  expect scarring.path().check_traversal(boards, [1], same_whole: (a, b) => a.cells == b.cells)
    is none
  expect garbling.path().check_traversal(boards, [2, 3]) is none
}
