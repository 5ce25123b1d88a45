// A path that's made from functions does just what they say.

part of proved

pub proof fn a_lens_follows_its_functions(user: LensFunctions<Int, Int>, whole: Int, part: Int) {
  spec lens = optics.lens(user.read_part, user.with_part)

  claim lens.get(whole) == user.read_part(whole)
  claim lens.first(whole) == user.read_part(whole)
  claim lens.set(whole, part) == user.with_part(whole, part)
}

pub proof fn a_prism_follows_its_functions(user: PrismFunctions<Int, Int>, whole: Int, part: Int) {
  spec prism = optics.prism(user.match_part, user.from_part)

  claim prism.first(whole) == user.match_part(whole)
  claim prism.build(part) == user.from_part(part)
  claim if user.match_part(whole) is not none { prism.set(whole, part) == user.from_part(part) }

  // This holds even if the functions break the laws.
  claim if user.match_part(whole) is none { prism.set(whole, part) == whole }
}

// `targets`, `count`, `set` and `modify` may loop, and the prover only follows such a loop from
// ordinary code. So each of these claims is on a function that does nothing but make the call.

fn read_all_ways<F: Functions<Row, Int>>(user: F, whole: Row) -> (List<Int>, Int, Int?) {
  claim result.0 == user.parts_of(whole)
  claim result.1 == user.parts_of(whole).size
  claim result.2 == user.parts_of(whole).first()

  (user.path().targets(whole), user.path().count(whole), user.path().first(whole))
}

fn write_through<F: Functions<Row, Int>>(user: F, whole: Row, write: Write) -> Row {
  claim result == after_write(user, whole, write)

  write.through(user.path(), whole)
}

// A generic function is only proved for the types that it's called with, so this tries each kind.
pub fn each_kind_follows_its_functions(
  lens: LensFunctions<Row, Int>,
  prism: PrismFunctions<Row, Int>,
  traversal: TraversalFunctions<Row, Int>,
  whole: Row,
  write: Write,
) {
  _ = (read_all_ways(lens, whole), write_through(lens, whole, write))
  _ = (read_all_ways(prism, whole), write_through(prism, whole, write))
  _ = (read_all_ways(traversal, whole), write_through(traversal, whole, write))
}
