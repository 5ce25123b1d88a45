// Every lens, prism and traversal on a few values, written as tables. Each checker's verdict is
// compared with the laws as SPEC.md words them, worked out from the tables alone.
import optics { Lens, Prism, Traversal, lens, prism }

fn up_to(size: Size) -> List<Int> { List.filled_by(size, n => n) }

// Every list of `size` numbers below `limit`.
fn tables(size: Size, limit: Size) -> List<List<Int>> {
  var all: List<List<Int>> = [[]]
  for _ in 0..size {
    all = all.flat_map(start => up_to(limit).map(last => start + [last]))
  }

  all
}

// It has two parts, 0 and 1.
data LensTable { reads: List<Int>, writes: List<Int> }

fn read_from(table: LensTable, whole: Int) -> Int { table.reads[whole] }
fn write_to(table: LensTable, whole: Int, part: Int) -> Int { table.writes[whole * 2 + part] }

fn is_lawful_lens(table: LensTable) -> Bool {
  for whole in 0..table.reads.size {
    if write_to(table, whole, read_from(table, whole)) != whole { return false }
    for part in 0..2 {
      changed = write_to(table, whole, part)
      if read_from(table, changed) != part { return false }
      for later in 0..2 {
        if write_to(table, changed, later) != write_to(table, whole, later) { return false }
      }
    }
  }

  true
}

fn passes_lens_check(table: LensTable) -> Bool {
  lens(read_from(table, _), write_to(table, _, _)).check_lens(up_to(table.reads.size), [0, 1])
    is none
}

test "check_lens is right about every lens from two or three wholes to two parts" {
  (size, expected) = each((2, 2), (3, 0))
  var lawful = 0
  for reads in tables(size, 2) {
    for writes in tables(size * 2, size) {
      table = LensTable { reads, writes }
      expect passes_lens_check(table) == is_lawful_lens(table)
      if is_lawful_lens(table) { lawful += 1 }
    }
  }

  expect lawful == expected
}

// Four is the fewest wholes at which a lawful lens has something to leave alone.
test "check_lens is right about every way to write the low bit of four wholes" {
  var lawful = 0
  for writes in tables(8, 4) {
    table = LensTable { reads: [0, 1, 0, 1], writes }
    expect passes_lens_check(table) == is_lawful_lens(table)
    if is_lawful_lens(table) { lawful += 1 }
  }

  expect lawful == 2
}

// A match that's too large to be a part stands for a miss.
data PrismTable { matches: List<Int>, builds: List<Int> }

fn match_in(table: PrismTable, whole: Int) -> Int? {
  if table.matches[whole] < table.builds.size { table.matches[whole] } else { none }
}

fn build_in(table: PrismTable, part: Int) -> Int { table.builds[part] }

fn is_lawful_prism(table: PrismTable) -> Bool {
  for part in 0..table.builds.size {
    if match_in(table, build_in(table, part)) != part { return false }
  }

  for whole in 0..table.matches.size {
    if match_in(table, whole) is some(part) and build_in(table, part) != whole { return false }
  }

  true
}

test "check_prism is right about every prism from four wholes to two parts" {
  var lawful = 0
  for matches in tables(4, 3) {
    for builds in tables(2, 4) {
      table = PrismTable { matches, builds }
      found = prism(match_in(table, _), build_in(table, _)).check_prism(up_to(4), [0, 1])
      expect (found is none) == is_lawful_prism(table)
      if found is none { lawful += 1 }
    }
  }

  expect lawful == 12
}

// The positions in a list that `each` shows, and those that `update` reaches.
data Route { shown: List<Int>, reached: List<Int> }

Route is Traversal<List<Int>> {
  fn each<E>(self, list: List<Int>, visit: fn(Int) fails E) fails E {
    for at in @shown { visit(list[at]) }
  }

  fn update<E>(self, edit list: List<Int>, change: fn(edit Int) fails E) fails E {
    for at in @reached { change(edit list[at]) }
  }
}

fn is_lawful_route(route: Route) -> Bool {
  route.shown == route.reached and Set.of(route.shown).size == route.shown.size
}

fn short_routes() -> List<List<Int>> { up_to(5).flat_map(stops => tables(stops, 3)) }

// With equal items, only a write can tell the positions apart.
test "check_traversal is right about every route of up to four stops through three items" {
  whole: List<Int> = if each(true, false) { [5, 6, 7] } else { [5, 5, 5] }
  parts = up_to(each(1, 2, 3))
  var lawful = 0
  for shown in short_routes() {
    for reached in short_routes() {
      route = Route { shown, reached }
      expect (route.check_traversal([whole], parts) is none) == is_lawful_route(route)
      if is_lawful_route(route) { lawful += 1 }
    }
  }

  expect lawful == 16
}

test "each and update have to reach the same targets, and not just as many" {
  for shown in short_routes() {
    for reached in short_routes().filter(other => other != shown) {
      found = Route { shown, reached }.check_traversal([[0, 1, 2]], []) else panic("missed")
      expect found.law == :same_targets and found.mismatch == :targets(shown, reached)
    }
  }
}
