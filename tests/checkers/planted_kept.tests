// Traversals that are lawful until one particular target gets a part while another keeps its value.
// A checker has to find that wherever they lie, with a counterexample that can be played back.
import optics { FunctionTraversal, Traversal, traversal }

data Board { cells: List<Int>, is_scarred: Bool = false }

fn starting_cell(at: Int) -> Int { 100 + at }
fn board_of(size: Size) -> Board { Board { cells: List.filled_by(size, starting_cell) } }

type Damage = negate | scar
data Fault { changed: Size, kept: Size, part: Int, damage: Damage }

fn cells_of(board: Board) -> List<Int> { board.cells }

fn with_cells(fault: Fault, board: Board, cells: List<Int>) -> Board {
  var after = Board { ..board, cells }
  if cells.get(fault.changed) == fault.part and cells.get(fault.kept) == starting_cell(fault.kept) {
    match fault.damage {
      :negate => after.cells[fault.kept] *= -1
      :scar => after.is_scarred = true
    }
  }

  after
}

fn Fault.path(self) -> FunctionTraversal<Board, Int> { traversal(cells_of, with_cells(self, _, _)) }

// Makes the counterexample's writes with the setter alone, and sees the law broken as it says.
fn Fault.is_caught(self, boards: [Board], parts: [Int]) -> Bool {
  found = @path().check_traversal(boards, parts) else return false
  start = found.whole
  var ended = copy start
  for cells in found.writes { ended = with_cells(self, ended, cells) }

  boards.has(start) and match (found.law, found.writes) {
    (:read_back, [written]) =>
      ended.cells != written and found.mismatch == :targets(written, ended.cells)
    (:only_targets, [_, restored]) =>
      restored == start.cells and ended != start and found.mismatch == :wholes(start, ended)
    else => false
  }
}

test "a fault is found for any two targets in either order, and any sample part" {
  size = each(2, 3, 4, 5, 8, 9, 17)
  damage = each(Damage.all)
  parts = List.filled_by(each(1, 3), at => at + 1)
  for changed in 0..size {
    for kept in 0..size {
      if kept == changed { continue }
      for part in parts {
        expect Fault { changed, kept, part, damage }.is_caught([board_of(size)], parts)
      }
    }
  }
}

type Sample = Int where 1 <= it <= 3

test "a fault is found in any sample whole, however far apart its targets are" (
  changed: u8,
  other: u8,
  after: u8,
  part: Sample,
  damage: Damage,
) {
  kept = Int(other) + if other >= changed { 1 } else { 0 }
  last = max(Int(changed), kept)

  // Only one board is long enough to have both targets.
  boards = [board_of(last), board_of(last + 1 + after), board_of(0)]
  expect Fault { changed, kept, part, damage }.is_caught(boards, [1, 2, 3])
}

test "a fault isn't reported if the user's equality ignores it, or no sample part sets it off" {
  boards = [board_of(2)]
  negating = Fault { changed: 0, kept: 1, part: 1, damage: :negate }
  scarring = Fault { ..negating, damage: :scar }
  expect negating.path().check_traversal(boards, [1], same_part: (a, b) => a.abs() == b.abs())
    is none
  expect scarring.path().check_traversal(boards, [1], same_whole: (a, b) => a.cells == b.cells)
    is none
  expect negating.path().check_traversal(boards, [2, 3]) is none
}
