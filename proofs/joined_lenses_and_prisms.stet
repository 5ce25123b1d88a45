// Joining lawful lenses and prisms gives a lawful path, by `==`.

part of proved

proof fn joining_keeps_laws_at<Outer: Traversal<Grid> of Row, Inner: Traversal<Row> of Int>(
  outer: Outer,
  inner: Inner,
  whole: Grid,
  earlier: Int,
  later: Int,
) {
  require keeps_laws<Grid, Row>(outer), keeps_laws<Row, Int>(inner)
  claim keeps_laws_at(outer.then(inner), whole, earlier, later)

  prove keeps_laws_at(outer, whole, Row { cells: [] }, Row { cells: [] })

  if outer.first(whole) is some(middle) {
    prove keeps_laws_at(inner, middle, earlier, later)
    prove keeps_laws_at(outer, whole, inner.set(middle, earlier), inner.set(middle, later))
  }
}

pub proof fn lens_then_lens(
  outer: OuterLens,
  inner: InnerLens,
  whole: Grid,
  earlier: Int,
  later: Int,
) {
  require keeps_laws<Grid, Row>(outer), keeps_laws<Row, Int>(inner)
  claim keeps_laws_at(outer.then(inner), whole, earlier, later)
  claim outer.then(inner).get(whole) == inner.get(outer.get(whole))

  joining_keeps_laws_at(outer, inner, whole, earlier, later)
}

pub proof fn lens_then_prism(
  outer: OuterLens,
  inner: InnerPrism,
  whole: Grid,
  earlier: Int,
  later: Int,
) {
  require keeps_laws<Grid, Row>(outer), keeps_laws<Row, Int>(inner)
  claim keeps_laws_at(outer.then(inner), whole, earlier, later)
  claim outer.then(inner).first(whole) == inner.first(outer.get(whole))

  joining_keeps_laws_at(outer, inner, whole, earlier, later)
}

pub proof fn prism_then_lens(
  outer: OuterPrism,
  inner: InnerLens,
  whole: Grid,
  earlier: Int,
  later: Int,
) {
  require keeps_laws<Grid, Row>(outer), keeps_laws<Row, Int>(inner)
  claim keeps_laws_at(outer.then(inner), whole, earlier, later)
  claim outer.then(inner).first(whole) == outer.first(whole).map(middle => inner.get(middle))

  joining_keeps_laws_at(outer, inner, whole, earlier, later)
}

pub proof fn prism_then_prism(
  outer: OuterPrism,
  inner: InnerPrism,
  whole: Grid,
  earlier: Int,
  later: Int,
) {
  require keeps_laws<Grid, Row>(outer), keeps_laws<Row, Int>(inner)
  claim keeps_laws_at(outer.then(inner), whole, earlier, later)
  claim outer.then(inner).first(whole)
    == if outer.first(whole) is some(middle) { inner.first(middle) } else { none }

  joining_keeps_laws_at(outer, inner, whole, earlier, later)
}

pub proof fn joined_prisms_round_trip(
  outer: OuterPrism,
  inner: InnerPrism,
  whole: Grid,
  part: Int,
) {
  require round_trips<Grid, Row>(outer), round_trips<Row, Int>(inner)
  claim round_trips_at(outer.then(inner), whole, part)

  // The outer prism has to match what the inner one builds.
  prove round_trips_at(outer, whole, inner.build(part))

  // The inner one has to rebuild what the outer one matched.
  prove round_trips_at(inner, outer.first(whole) else inner.build(part), part)
}
