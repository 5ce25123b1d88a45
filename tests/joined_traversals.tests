// Joining lawful paths gives a lawful one. That's proved for lenses and prisms, and tried here for
// traversals.
import optics { Traversal, identity, traversal }
import ./game { Loot, Stats, Tile, chest_prism, gear_prism, health_lens }

type Position = Int where 0 <= it <= 3
type Row = List<u8> where it.size <= 4

// Any choice of a list's items, in any order, is a lawful traversal if it has none of them twice.
fn chosen(positions: [Position], size: Int) -> List<Position> {
  Set.of(positions).keys().filter(at => at < size)
}

fn picked<T: Owned + Copy>(positions: [Position], list: List<T>) -> List<T> {
  chosen(positions, list.size).map(at => list[at])
}

fn with_picked<T: Owned + Copy>(positions: [Position], list: List<T>, parts: List<T>) -> List<T> {
  var changed = list
  for next, at in chosen(positions, list.size) { changed[at] = parts[next] }
  changed
}

fn picked_rows(rows: [Position], grid: List<List<u8>>) -> List<List<u8>> { picked(rows, grid) }
fn picked_cells(columns: [Position], row: List<u8>) -> List<u8> { picked(columns, row) }

fn with_rows(rows: [Position], grid: List<List<u8>>, parts: List<List<u8>>) -> List<List<u8>> {
  with_picked(rows, grid, parts)
}

fn with_cells(columns: [Position], row: List<u8>, parts: List<u8>) -> List<u8> {
  with_picked(columns, row, parts)
}

test "two lawful traversals make a lawful one, which touches only its targets" (
  drawn: List<Row>,
  rows: List<Position>,
  columns: List<Position>,
) {
  grid: List<List<u8>> = drawn.map(row => copy row[..])
  cells = traversal(picked_rows(rows, _), with_rows(rows, _, _))
    .then(traversal(picked_cells(columns, _), with_cells(columns, _, _)))
  expect cells.check_traversal([grid], [0, 1, 2]) is none

  var expected = copy grid, targets = List<u8>()
  for y in chosen(rows, grid.size) {
    for x in chosen(columns, grid[y].size) {
      targets.push(grid[y][x])
      expected[y][x] = ~grid[y][x]
    }
  }

  expect cells.targets(grid) == targets
  expect cells.modify(grid, cell => ~cell) == expected
}

type Level = Map<Bool, List<(Tile?, Text)>>

fn with_gear_health(tile: Tile, health: Int) -> Tile {
  if tile is :chest(:gear(stats)) { :chest(Loot.gear(Stats { ..stats, health })) } else { tile }
}

test "a path that mixes every kind is lawful, and touches only its targets" (
  level: Level,
  written: Int,
) {
  path = identity<Level>()
    .values()
    .items()
    .left()
    .present()
    .then(chest_prism)
    .then(gear_prism)
    .then(health_lens)
  expect path.check_traversal([level], [written, 1, 2]) is none

  var expected = level
  for _, edit places in expected {
    for edit place in places {
      place.0 = place.0.map(tile => with_gear_health(tile, written))
    }
  }

  expect path.set(level, written) == expected
}

fn is_armored(stats: Stats) -> Bool { stats.armor > 0 }

test "a filter is lawful if it's followed by a part that its test doesn't read" (
  party: List<Stats>,
) {
  path = identity<List<Stats>>().items().filter(is_armored).then(health_lens)
  expect path.check_traversal([party], [-1, 0, 1]) is none
}
