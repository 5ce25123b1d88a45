// Joining two lawful paths of any kinds gives one that's lawful under `set` and `modify`.

part of proved

// The three laws, for writes that give each target its own part.
spec fn Functions.is_lawful_at<Self: Functions<Whole, Part>, Whole: Owned + Copy + Equal, Part: Owned + Copy + Equal>(
  self,
  whole: Whole,
  earlier: List<Part>,
  later: List<Part>,
) -> Bool {
  parts = @parts_of(whole)
  if earlier.size != parts.size or later.size != parts.size { return true }

  @parts_of(@rebuilt(whole, earlier)) == earlier
    and @rebuilt(whole, parts) == whole
    and @rebuilt(@rebuilt(whole, earlier), later) == @rebuilt(whole, later)
}

spec fn Functions.is_lawful<Self: Functions<Whole, Part>, Whole: Owned + Copy + Equal, Part: Owned + Copy + Equal>(
  self,
) -> Bool {
  every whole: Whole {
    every earlier: List<Part> {
      every later: List<Part> { @is_lawful_at(whole, earlier, later) }
    }
  }
}

trait IntoRows = Functions<Grid, Row>
trait IntoCells = Functions<Row, Int>

// A joined path reads and writes the inner path's targets in each of the outer one's, and no more.

fn read_joined(outer: any IntoRows, inner: any IntoCells, whole: Grid) -> List<Int> {
  claim result == outer.parts_of(whole).flat_map(row => inner.parts_of(row))

  outer.path().then(inner.path()).targets(whole)
}

fn write_joined(outer: any IntoRows, inner: any IntoCells, whole: Grid, write: Write) -> Grid {
  claim result
    == outer.rebuilt(whole, outer.parts_of(whole).map(row => after_write(inner, row, write)))

  write.through(outer.path().then(inner.path()), whole)
}

// It keeps each law. These functions try one, and are proved to find that it held.

fn joined_reads_back(outer: any IntoRows, inner: any IntoCells, whole: Grid, write: Write) -> Bool {
  proved require outer.is_lawful(), inner.is_lawful()
  claim result

  before = read_joined(outer, inner, whole)
  after = read_joined(outer, inner, write_joined(outer, inner, whole, write))

  spec rows = outer.parts_of(whole)
  spec written = rows.map(row => after_write(inner, row, write))
  prove outer.is_lawful_at(whole, written, written)
  proof rows_read_back(inner, rows, write)

  after == before.map(part => write.applied_to(part))
}

proof fn rows_read_back(inner: any IntoCells, rows: List<Row>, write: Write) {
  require inner.is_lawful()
  claim rows.map(row => after_write(inner, row, write)).flat_map(row => inner.parts_of(row))
    == rows.flat_map(row => inner.parts_of(row)).map(part => write.applied_to(part))

  if rows.last() is some(last) {
    rows_read_back(inner, rows[..rows.size - 1], write)
    spec written = inner.parts_of(last).map(part => write.applied_to(part))
    prove inner.is_lawful_at(last, written, written)
  }
}

// This covers any write to a whole that has no target.
fn joined_writes_back(
  outer: any IntoRows,
  inner: any IntoCells,
  whole: Grid,
  write: Write,
) -> Bool {
  proved require outer.is_lawful(), inner.is_lawful()
  claim result

  if read_joined(outer, inner, whole).any(part => write.applied_to(part) != part) { return true }
  changed = write_joined(outer, inner, whole, write)

  // The inner path leaves each row as it was, so the outer one writes back what it read.
  spec rows = outer.parts_of(whole)
  prove every row in rows { after_write(inner, row, write) == row }

  changed == whole
}

fn joined_later_wins(
  outer: any IntoRows,
  inner: any IntoCells,
  whole: Grid,
  earlier: Write,
  part: Int,
) -> Bool {
  proved require outer.is_lawful(), inner.is_lawful()
  claim result

  later = Write.set(part)
  after_both = write_joined(outer, inner, write_joined(outer, inner, whole, earlier), later)
  after_later = write_joined(outer, inner, whole, later)

  spec rows = outer.parts_of(whole)
  spec once = rows.map(row => after_write(inner, row, earlier))
  spec twice = once.map(row => after_write(inner, row, later))
  prove every row in rows {
    after_write(inner, after_write(inner, row, earlier), later) == after_write(inner, row, later)
  } by {
    later_wins_in_row(inner, row, earlier, part)
  }

  prove twice == rows.map(row => after_write(inner, row, later))

  // The later write has won in each row, and the outer path's own law does the rest.
  prove outer.is_lawful_at(whole, once, twice)

  after_both == after_later
}

proof fn later_wins_in_row(inner: any IntoCells, row: Row, earlier: Write, part: Int) {
  require inner.is_lawful()
  claim after_write(inner, after_write(inner, row, earlier), :set(part))
    == after_write(inner, row, :set(part))
}

fn joined_keeps_laws(
  outer: any IntoRows,
  inner: any IntoCells,
  whole: Grid,
  write: Write,
  part: Int,
) -> Bool {
  proved require outer.is_lawful(), inner.is_lawful()
  claim result

  joined_reads_back(outer, inner, whole, write)
    and joined_writes_back(outer, inner, whole, write)
    and joined_later_wins(outer, inner, whole, write, part)
}

// A path of any kind.
pub type Kind<Whole: Owned + Copy, Part: Owned + Copy> =
  | lens(LensFunctions<Whole, Part>)
  | prism(PrismFunctions<Whole, Part>)
  | traversal(TraversalFunctions<Whole, Part>)

pub spec fn Kind.is_lawful<Whole: Owned + Copy + Equal, Part: Owned + Copy + Equal>(self) -> Bool {
  match self {
    :lens(user) => user.is_lawful()
    :prism(user) => user.is_lawful()
    :traversal(user) => user.is_lawful()
  }
}

pub fn any_two_kinds_join_lawfully(
  outer: Kind<Grid, Row>,
  inner: Kind<Row, Int>,
  whole: Grid,
  write: Write,
  part: Int,
) -> Bool {
  proved require outer.is_lawful(), inner.is_lawful()
  claim result

  match (outer, inner) {
    (:lens(a), :lens(b)) => joined_keeps_laws(a, b, whole, write, part)
    (:lens(a), :prism(b)) => joined_keeps_laws(a, b, whole, write, part)
    (:lens(a), :traversal(b)) => joined_keeps_laws(a, b, whole, write, part)
    (:prism(a), :lens(b)) => joined_keeps_laws(a, b, whole, write, part)
    (:prism(a), :prism(b)) => joined_keeps_laws(a, b, whole, write, part)
    (:prism(a), :traversal(b)) => joined_keeps_laws(a, b, whole, write, part)
    (:traversal(a), :lens(b)) => joined_keeps_laws(a, b, whole, write, part)
    (:traversal(a), :prism(b)) => joined_keeps_laws(a, b, whole, write, part)
    (:traversal(a), :traversal(b)) => joined_keeps_laws(a, b, whole, write, part)
  }
}

// `is_lawful` doesn't ask the impossible, even of a traversal with any number of targets.
pub proof fn a_path_to_every_cell_is_lawful(user: TraversalFunctions<Row, Int>) {
  require every row: Row { user.list_parts(row) == row.cells }
  require every row: Row {
    every cells: List<Int> { user.with_parts(row, cells).cells == cells }
  }

  claim user.is_lawful()
}
