// This file is only here for its proofs, and the package's users can't import it.
//
// A function that's given to a proof here may be any that a user could store. Int, Row and Grid
// stand for the user's types, whose values the package can only pass along. Their equal values are
// identical, so where a claim uses `==`, they don't stand for a type such as a Map.
import ./optics {
  Counterexample, FunctionLens, FunctionPrism, FunctionTraversal, Lens, Prism, Traversal,
}

part proofs/modify
part proofs/joined_traversals
part proofs/joined_by_equality
part proofs/check_lens_and_prism
part proofs/check_traversal
part proofs/trees

// A claim about lawful paths needs a whole that's larger than its part. From Int to Int, no lawful
// traversal could have two targets, and no lawful prism could miss.
pub data Row { cells: List<Int> }
pub data Grid { rows: List<Row> }

// A path does just what its user's functions say.

pub data LensFunctions<Whole: Owned + Copy, Part: Owned + Copy> {
  read_part: fn(Whole) -> Part,
  with_part: fn(take Whole, take Part) -> Whole,
}

pub data PrismFunctions<Whole: Owned + Copy, Part: Owned + Copy> {
  match_part: fn(Whole) -> Part?,
  from_part: fn(take Part) -> Whole,
}

pub proof fn a_lens_follows_its_functions(user: LensFunctions<Int, Int>, whole: Int, part: Int) {
  spec lens = optics.lens(user.read_part, user.with_part)

  claim lens.get(whole) == user.read_part(whole)
  claim lens.first(whole) == user.read_part(whole)
  claim lens.set(whole, part) == user.with_part(whole, part)
}

pub proof fn a_prism_follows_its_functions(user: PrismFunctions<Int, Int>, whole: Int, part: Int) {
  spec prism = optics.prism(user.match_part, user.from_part)

  claim prism.first(whole) == user.match_part(whole)
  claim prism.build(part) == user.from_part(part)
  claim if user.match_part(whole) is not none { prism.set(whole, part) == user.from_part(part) }

  // This holds even if the functions break the laws.
  claim if user.match_part(whole) is none { prism.set(whole, part) == whole }
}

// The laws of a path that has at most one target.

spec fn keeps_laws_at<Whole: Owned + Copy + Equal, Part: Owned + Copy + Equal>(
  path: any Traversal<Whole> of Part,
  whole: Whole,
  earlier: Part,
  later: Part,
) -> Bool {
  target = path.first(whole) else return path.set(whole, earlier) == whole

  path.first(path.set(whole, earlier)) == earlier
    and path.set(whole, target) == whole
    and path.set(path.set(whole, earlier), later) == path.set(whole, later)
}

spec fn keeps_laws<Whole: Owned + Copy + Equal, Part: Owned + Copy + Equal>(
  path: any Traversal<Whole> of Part,
) -> Bool {
  every whole: Whole {
    every earlier: Part {
      every later: Part { keeps_laws_at(path, whole, earlier, later) }
    }
  }
}

spec fn round_trips_at<Whole: Owned + Copy + Equal, Part: Owned + Copy + Equal>(
  prism: any Prism<Whole> of Part,
  whole: Whole,
  part: Part,
) -> Bool {
  prism.first(prism.build(part)) == part
    and if prism.first(whole) is some(target) { prism.build(target) == whole } else { true }
}

spec fn round_trips<Whole: Owned + Copy + Equal, Part: Owned + Copy + Equal>(
  prism: any Prism<Whole> of Part,
) -> Bool {
  every whole: Whole {
    every part: Part { round_trips_at(prism, whole, part) }
  }
}

// Joining lawful lenses and prisms gives a lawful path.

pub type OuterLens = FunctionLens<Grid, Row>
pub type OuterPrism = FunctionPrism<Grid, Row>
pub type InnerLens = FunctionLens<Row, Int>
pub type InnerPrism = FunctionPrism<Row, Int>
pub type InnerTraversal = FunctionTraversal<Row, Int>

proof fn joining_keeps_laws_at<Outer: Traversal<Grid> of Row, Inner: Traversal<Row> of Int>(
  outer: Outer,
  inner: Inner,
  whole: Grid,
  earlier: Int,
  later: Int,
) {
  require keeps_laws<Grid, Row>(outer), keeps_laws<Row, Int>(inner)
  claim keeps_laws_at(outer.then(inner), whole, earlier, later)

  prove keeps_laws_at(outer, whole, Row { cells: [] }, Row { cells: [] })

  if outer.first(whole) is some(middle) {
    prove keeps_laws_at(inner, middle, earlier, later)
    prove keeps_laws_at(outer, whole, inner.set(middle, earlier), inner.set(middle, later))
  }
}

pub proof fn lens_then_lens(
  outer: OuterLens,
  inner: InnerLens,
  whole: Grid,
  earlier: Int,
  later: Int,
) {
  require keeps_laws<Grid, Row>(outer), keeps_laws<Row, Int>(inner)
  claim keeps_laws_at(outer.then(inner), whole, earlier, later)
  claim outer.then(inner).get(whole) == inner.get(outer.get(whole))

  joining_keeps_laws_at(outer, inner, whole, earlier, later)
}

pub proof fn lens_then_prism(
  outer: OuterLens,
  inner: InnerPrism,
  whole: Grid,
  earlier: Int,
  later: Int,
) {
  require keeps_laws<Grid, Row>(outer), keeps_laws<Row, Int>(inner)
  claim keeps_laws_at(outer.then(inner), whole, earlier, later)
  claim outer.then(inner).first(whole) == inner.first(outer.get(whole))

  joining_keeps_laws_at(outer, inner, whole, earlier, later)
}

pub proof fn prism_then_lens(
  outer: OuterPrism,
  inner: InnerLens,
  whole: Grid,
  earlier: Int,
  later: Int,
) {
  require keeps_laws<Grid, Row>(outer), keeps_laws<Row, Int>(inner)
  claim keeps_laws_at(outer.then(inner), whole, earlier, later)
  claim outer.then(inner).first(whole) == outer.first(whole).map(middle => inner.get(middle))

  joining_keeps_laws_at(outer, inner, whole, earlier, later)
}

pub proof fn prism_then_prism(
  outer: OuterPrism,
  inner: InnerPrism,
  whole: Grid,
  earlier: Int,
  later: Int,
) {
  require keeps_laws<Grid, Row>(outer), keeps_laws<Row, Int>(inner)
  claim keeps_laws_at(outer.then(inner), whole, earlier, later)
  claim outer.then(inner).first(whole)
    == if outer.first(whole) is some(middle) { inner.first(middle) } else { none }

  joining_keeps_laws_at(outer, inner, whole, earlier, later)
}

pub proof fn joined_prisms_round_trip(
  outer: OuterPrism,
  inner: InnerPrism,
  whole: Grid,
  part: Int,
) {
  require round_trips<Grid, Row>(outer), round_trips<Row, Int>(inner)
  claim round_trips_at(outer.then(inner), whole, part)

  // The outer prism has to match what the inner one builds.
  prove round_trips_at(outer, whole, inner.build(part))

  // The inner one has to rebuild what the outer one matched.
  prove round_trips_at(inner, outer.first(whole) else inner.build(part), part)
}

// The ready-made steps touch only their targets.

pub type AnyLens = FunctionLens<Int, Int>
pub type AnyPrism = FunctionPrism<Int, Int>

pub proof fn items_writes_each_item(list: List<Int>, inner: AnyLens, part: Int) {
  spec items = optics.identity<List<Int>>().items()

  claim items.set(list, part) == list.map(_ => part)
  claim items.then(inner).set(list, part) == list.map(item => inner.set(item, part))
}

pub proof fn at_touches_one_item(list: List<Int>, index: Int, part: Int) {
  spec at = optics.identity<List<Int>>().at(index)
  spec changed = at.set(list, part)

  claim at.first(list) == list.get(index)
  claim changed.size == list.size
  claim every i in 0..list.size {
    changed[i] == if i == index { part } else { list[i] }
  }
}

pub proof fn key_touches_one_value(map: Map<Int, Int>, key: Int, part: Int, other: Int) {
  spec path = optics.identity<Map<Int, Int>>().key(key)

  claim path.first(map) == map.get(key)
  claim path.set(map, part).get(other)
    == if other == key and map.has(key) { part } else { map.get(other) }
}

pub proof fn entry_touches_one_key(map: Map<Int, Int>, key: Int, part: Int?, other: Int) {
  spec entry = optics.identity<Map<Int, Int>>().entry(key)

  claim entry.get(map) == map.get(key)
  claim entry.set(map, part).get(other) == if other == key { part } else { map.get(other) }
}

// What a user gives a checker.
pub data Samples {
  wholes: List<Row>,
  parts: List<Int>,
  same_whole: fn(Row, Row) -> Bool,
  same_part: fn(Int, Int) -> Bool,
}
