// This file is only here for its proofs, and the package's users can't import it. It has the
// definitions that the claims share, and each of its parts has the claims on one subject.
//
// A function that's given to a proof here may be any that a user could store. Int, Row and Grid
// stand for the user's types, whose values the package can only pass along. Their equal values are
// identical, so where a claim uses `==`, they don't stand for a type such as a Map.
import ./optics {
  Counterexample, FunctionLens, FunctionPrism, FunctionTraversal, Lens, Prism, Traversal,
}

part proofs/function_paths
part proofs/ready_made_steps
part proofs/joined_lenses_and_prisms
part proofs/joined_traversals
part proofs/joined_by_equality
part proofs/check_lens_and_prism
part proofs/check_traversal
part proofs/trees

// A claim about lawful paths needs a whole that's larger than its part. From Int to Int, no lawful
// traversal could have two targets, and no lawful prism could miss.
pub data Row { cells: List<Int> }
pub data Grid { rows: List<Row> }

pub type OuterLens = FunctionLens<Grid, Row>
pub type OuterPrism = FunctionPrism<Grid, Row>
pub type InnerLens = FunctionLens<Row, Int>
pub type InnerPrism = FunctionPrism<Row, Int>
pub type InnerTraversal = FunctionTraversal<Row, Int>
pub type AnyLens = FunctionLens<Int, Int>
pub type AnyPrism = FunctionPrism<Int, Int>

pub data LensFunctions<Whole: Owned + Copy, Part: Owned + Copy> {
  read_part: fn(Whole) -> Part,
  with_part: fn(take Whole, take Part) -> Whole,
}

pub data PrismFunctions<Whole: Owned + Copy, Part: Owned + Copy> {
  match_part: fn(Whole) -> Part?,
  from_part: fn(take Part) -> Whole,
}

pub data TraversalFunctions<Whole: Owned + Copy, Part: Owned + Copy> {
  list_parts: fn(Whole) -> List<Part>,
  with_parts: fn(take Whole, take List<Part>) -> Whole,
}

// A user's functions, of any of the three kinds.
pub trait Functions<Whole: Owned + Copy, Part: Owned + Copy> {
  type Path: Traversal<Whole> of Part

  path(self) -> Self.Path

  // The parts that the functions find in a whole.
  parts_of(self, whole: Whole) -> List<Part>

  // The whole that they make, given as many parts as they found.
  rebuilt(self, whole: Whole, parts: List<Part>) -> Whole
}

LensFunctions<Whole: Owned + Copy, Part: Owned + Copy> is Functions<Whole, Part> {
  fn path(self) -> FunctionLens<Whole, Part> { optics.lens(@read_part, @with_part) }
  fn parts_of(self, whole: Whole) -> List<Part> { [@read_part(whole)] }

  fn rebuilt(self, whole: Whole, parts: List<Part>) -> Whole {
    if parts.is_empty() { whole } else { @with_part(whole, parts[0]) }
  }
}

PrismFunctions<Whole: Owned + Copy, Part: Owned + Copy> is Functions<Whole, Part> {
  fn path(self) -> FunctionPrism<Whole, Part> { optics.prism(@match_part, @from_part) }

  fn parts_of(self, whole: Whole) -> List<Part> {
    if @match_part(whole) is some(part) { [part] } else { [] }
  }

  fn rebuilt(self, whole: Whole, parts: List<Part>) -> Whole {
    if parts.is_empty() { whole } else { @from_part(parts[0]) }
  }
}

TraversalFunctions<Whole: Owned + Copy, Part: Owned + Copy> is Functions<Whole, Part> {
  fn path(self) -> FunctionTraversal<Whole, Part> { optics.traversal(@list_parts, @with_parts) }
  fn parts_of(self, whole: Whole) -> List<Part> { @list_parts(whole) }

  fn rebuilt(self, whole: Whole, parts: List<Part>) -> Whole {
    if parts.is_empty() { whole } else { @with_parts(whole, parts) }
  }
}

// A call of `set`, or of `modify` with any function that doesn't fail or keep state.
pub type Write = set(Int) | modify(Change)
pub data Change { apply: fn(Int) -> Int }

// What the write should make of one target.
fn Write.applied_to(self, target: Int) -> Int {
  match self {
    :set(part) => part
    :modify(change) => change.apply(target)
  }
}

fn Write.through<P: Traversal<Whole> of Int, Whole: Owned + Copy>(
  self,
  path: P,
  whole: Whole,
) -> Whole {
  match self {
    :set(part) => path.set(whole, part)
    :modify(change) => path.modify(whole, target => change.apply(target))
  }
}

// Only the parts change, and each by the write.
fn after_write<F: Functions<Row, Int>>(user: F, whole: Row, write: Write) -> Row {
  user.rebuilt(whole, user.parts_of(whole).map(part => write.applied_to(part)))
}

// The laws of a path that has at most one target.

spec fn keeps_laws_at<Whole: Owned + Copy + Equal, Part: Owned + Copy + Equal>(
  path: any Traversal<Whole> of Part,
  whole: Whole,
  earlier: Part,
  later: Part,
) -> Bool {
  target = path.first(whole) else return path.set(whole, earlier) == whole

  path.first(path.set(whole, earlier)) == earlier
    and path.set(whole, target) == whole
    and path.set(path.set(whole, earlier), later) == path.set(whole, later)
}

spec fn keeps_laws<Whole: Owned + Copy + Equal, Part: Owned + Copy + Equal>(
  path: any Traversal<Whole> of Part,
) -> Bool {
  every whole: Whole {
    every earlier: Part {
      every later: Part { keeps_laws_at(path, whole, earlier, later) }
    }
  }
}

spec fn round_trips_at<Whole: Owned + Copy + Equal, Part: Owned + Copy + Equal>(
  prism: any Prism<Whole> of Part,
  whole: Whole,
  part: Part,
) -> Bool {
  prism.first(prism.build(part)) == part
    and if prism.first(whole) is some(target) { prism.build(target) == whole } else { true }
}

spec fn round_trips<Whole: Owned + Copy + Equal, Part: Owned + Copy + Equal>(
  prism: any Prism<Whole> of Part,
) -> Bool {
  every whole: Whole {
    every part: Part { round_trips_at(prism, whole, part) }
  }
}

// What a user gives a checker.
pub data Samples {
  wholes: List<Row>,
  parts: List<Int>,
  same_whole: fn(Row, Row) -> Bool,
  same_part: fn(Int, Int) -> Bool,
}
