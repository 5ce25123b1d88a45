// Traversals that are lawful until two particular targets get two particular parts. A checker has
// to find that wherever they lie, with a counterexample that can be played back.
import optics { Counterexample, FunctionTraversal, Traversal, traversal }

data Board { cells: List<Int>, is_scarred: Bool = false }

type Damage = negate | scar
data Fault { first: Size, second: Size, first_part: Int, second_part: Int, damage: Damage }

fn cells_of(board: Board) -> List<Int> { board.cells }

fn with_cells(fault: Fault, board: Board, cells: List<Int>) -> Board {
  var changed = Board { ..board, cells }
  if cells.get(fault.first) == fault.first_part and cells.get(fault.second) == fault.second_part {
    match fault.damage {
      :negate => changed.cells[fault.second] *= -1
      :scar => changed.is_scarred = true
    }
  }

  changed
}

fn Fault.path(self) -> FunctionTraversal<Board, Int> { traversal(cells_of, with_cells(self, _, _)) }

fn board_of(size: Size) -> Board { Board { cells: List.filled_by(size, at => 100 + at) } }

// Makes the counterexample's writes with the setter alone, and sees the law broken as it says.
fn Fault.is_shown_by(self, found: Counterexample<Board, Int>) -> Bool {
  start = found.whole
  var ended = copy start
  for cells in found.writes { ended = with_cells(self, ended, cells) }

  match (found.law, found.writes) {
    (:read_back, [written]) =>
      ended.cells != written and found.mismatch == :targets(written, ended.cells)
    (:last_write_wins, [_, later]) => {
      direct = with_cells(self, start, later)
      ended != direct and found.mismatch == :wholes(direct, ended)
    }
    (:only_targets, [_, restored]) =>
      restored == start.cells and ended != start and found.mismatch == :wholes(start, ended)
    else => false
  }
}

fn Fault.is_caught(self, boards: [Board], parts: [Int]) -> Bool {
  @path().check_traversal(boards, parts) is some(found)
    and boards.has(found.whole)
    and @is_shown_by(found)
}

const four_parts: List<Int> = [1, 2, 3, 4]

test "a fault is found for any two targets and any two parts" {
  size = each(2, 3, 4, 5, 8, 9, 17)
  damage = each(Damage.all)
  for second in 1..size {
    for first in 0..second {
      for first_part in four_parts {
        for second_part in four_parts {
          fault = Fault { first, second, first_part, second_part, damage }
          expect fault.is_caught([board_of(size)], four_parts)
        }
      }
    }
  }
}

type Sample = Int where 1 <= it <= 9
type Samples = List<Sample> where 1 <= it.size <= 8

test "a fault is found in any sample whole, however the parts are ordered or repeated" (
  samples: Samples,
  picks: (u8, u8),
  first: u8,
  gap: u8,
  after: u8,
  damage: Damage,
) {
  parts = samples.map(sample => Int(sample))
  fault = Fault {
    first,
    second: Int(first) + 1 + gap,
    first_part: parts[picks.0 % parts.size],
    second_part: parts[picks.1 % parts.size],
    damage,
  }

  // Only one board is long enough to have both targets.
  boards = [board_of(fault.second), board_of(fault.second + 1 + after), board_of(0)]
  expect fault.is_caught(boards, parts)
}

test "the user's equality decides whether two parts do any damage" {
  boards = [board_of(2)]
  negating = Fault { first: 0, second: 1, first_part: 1, second_part: 3, damage: :negate }
  scarring = Fault { ..negating, damage: :scar }
  expect negating.is_caught(boards, four_parts) and scarring.is_caught(boards, four_parts)

  expect negating.path()
      .check_traversal(boards, four_parts, same_part: (a, b) => a.abs() == b.abs())
    is none
  expect scarring.path()
      .check_traversal(boards, four_parts, same_whole: (a, b) => a.cells == b.cells)
    is none
}

test "two parts are both tried even if the user's equality finds them the same" {
  fault = Fault { first: 0, second: 1, first_part: 1, second_part: 3, damage: :scar }
  found =
    fault.path().check_traversal([board_of(2)], four_parts, same_part: (a, b) => a % 2 == b % 2)
  expect found?.writes == [[1, 3], [100, 101]]
}
