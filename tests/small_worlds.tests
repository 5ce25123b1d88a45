// Every lens and prism on a few values, written as tables. Each checker's verdict is compared with
// the laws as SPEC.md words them, worked out from the tables alone.
import optics { Lens, Prism, Traversal, lens, prism }

fn up_to(size: Size) -> List<Int> { List.filled_by(size, n => n) }

// Every list of `size` numbers below `limit`.
fn tables(size: Size, limit: Size) -> List<List<Int>> {
  var all: List<List<Int>> = [[]]
  for _ in 0..size {
    all = all.flat_map(start => up_to(limit).map(last => start + [last]))
  }

  all
}

// It has two parts, 0 and 1.
data LensTable { reads: List<Int>, writes: List<Int> }

fn read_from(table: LensTable, whole: Int) -> Int { table.reads[whole] }
fn write_to(table: LensTable, whole: Int, part: Int) -> Int { table.writes[whole * 2 + part] }

fn is_lawful_lens(table: LensTable) -> Bool {
  for whole in 0..table.reads.size {
    if write_to(table, whole, read_from(table, whole)) != whole { return false }
    for part in 0..2 {
      changed = write_to(table, whole, part)
      if read_from(table, changed) != part { return false }
      for later in 0..2 {
        if write_to(table, changed, later) != write_to(table, whole, later) { return false }
      }
    }
  }

  true
}

fn passes_lens_check(table: LensTable) -> Bool {
  lens(read_from(table, _), write_to(table, _, _)).check_lens(up_to(table.reads.size), [0, 1])
    is none
}

test "check_lens is right about every lens from two or three wholes to two parts" {
  (size, expected) = each((2, 2), (3, 0))
  var lawful = 0
  for reads in tables(size, 2) {
    for writes in tables(size * 2, size) {
      table = LensTable { reads, writes }
      expect passes_lens_check(table) == is_lawful_lens(table)
      if is_lawful_lens(table) { lawful += 1 }
    }
  }

  expect lawful == expected
}

// Four is the fewest wholes at which a lawful lens has something to leave alone.
test "check_lens is right about every way to write the low bit of four wholes" {
  var lawful = 0
  for writes in tables(8, 4) {
    table = LensTable { reads: [0, 1, 0, 1], writes }
    expect passes_lens_check(table) == is_lawful_lens(table)
    if is_lawful_lens(table) { lawful += 1 }
  }

  expect lawful == 2
}

// A match that's too large to be a part stands for a miss.
data PrismTable { matches: List<Int>, builds: List<Int> }

fn match_in(table: PrismTable, whole: Int) -> Int? {
  if table.matches[whole] < table.builds.size { table.matches[whole] } else { none }
}

fn build_in(table: PrismTable, part: Int) -> Int { table.builds[part] }

fn is_lawful_prism(table: PrismTable) -> Bool {
  for part in 0..table.builds.size {
    if match_in(table, build_in(table, part)) != part { return false }
  }

  for whole in 0..table.matches.size {
    if match_in(table, whole) is some(part) and build_in(table, part) != whole { return false }
  }

  true
}

test "check_prism is right about every prism from four wholes to two parts" {
  var lawful = 0
  for matches in tables(4, 3) {
    for builds in tables(2, 4) {
      table = PrismTable { matches, builds }
      found = prism(match_in(table, _), build_in(table, _)).check_prism(up_to(4), [0, 1])
      expect (found is none) == is_lawful_prism(table)
      if found is none { lawful += 1 }
    }
  }

  expect lawful == 12
}
