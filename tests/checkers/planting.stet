// A path to a board's cells that's lawful but for one planted fault.
import optics { FunctionTraversal, traversal }

pub data Board { cells: List<Int>, is_scarred: Bool = false }

pub fn starting_cell(at: Int) -> Int { 100 + at }
pub fn board_of(size: Size) -> Board { Board { cells: List.filled_by(size, starting_cell) } }

pub data Cell { at: Size, value: Int }

// The writes that set a fault off.
pub type Trigger =
  // Just this one, on a board that has these cells before it.
  | one_write(before: List<Int>, written: List<Int>)
  // Any that has both of these cells, whatever the others are.
  | two_cells(Cell, Cell)

pub type Damage =
  // One cell is garbled, so the write doesn't read back.
  | garble(at: Size)
  // The board changes outside its cells, so restoring them doesn't undo the write.
  | scar

pub fn garbled(cell: Int) -> Int { cell + 1000 }
pub fn are_same_but_for_garbling(a: Int, b: Int) -> Bool { a % 1000 == b % 1000 }

pub data Fault { trigger: Trigger, damage: Damage }

pub fn Fault.path(self) -> FunctionTraversal<Board, Int> {
  traversal(cells_of, with_cells(self, _, _))
}

fn cells_of(board: Board) -> List<Int> { board.cells }

pub fn with_cells(fault: Fault, board: Board, cells: List<Int>) -> Board {
  is_set_off = match fault.trigger {
    :one_write(before, written) => board.cells == before and cells == written
    :two_cells(one, other) => cells.get(one.at) == one.value and cells.get(other.at) == other.value
  }

  var changed = Board { ..board, cells }
  if is_set_off {
    match fault.damage {
      :garble(at) => changed.cells[at] = garbled(cells[at])
      :scar => changed.is_scarred = true
    }
  }

  changed
}
