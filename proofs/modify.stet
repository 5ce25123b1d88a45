// What `targets`, `count`, `set` and `modify` do through any path that's made from functions.
//
// These calls loop, and the prover only follows such a loop from ordinary code. So each claim is on
// a function that does nothing but make the call.

part of proved

pub data TraversalFunctions<Whole: Owned + Copy, Part: Owned + Copy> {
  list_parts: fn(Whole) -> List<Part>,
  with_parts: fn(take Whole, take List<Part>) -> Whole,
}

// A call of `set`, or of `modify` with any function that doesn't fail or keep state.
pub type Write = set(Int) | modify(Change)
pub data Change { apply: fn(Int) -> Int }

// What the write should make of one target.
fn Write.applied_to(self, target: Int) -> Int {
  match self {
    :set(part) => part
    :modify(change) => change.apply(target)
  }
}

fn Write.through<P: Traversal<Whole> of Int, Whole: Owned + Copy>(
  self,
  path: P,
  whole: Whole,
) -> Whole {
  match self {
    :set(part) => path.set(whole, part)
    :modify(change) => path.modify(whole, target => change.apply(target))
  }
}

// A user's functions, of any of the three kinds.
pub trait Functions<Whole: Owned + Copy, Part: Owned + Copy> {
  type Path: Traversal<Whole> of Part

  path(self) -> Self.Path

  // The parts that the functions find in a whole.
  parts_of(self, whole: Whole) -> List<Part>

  // The whole that they make, given as many parts as they found.
  rebuilt(self, whole: Whole, parts: List<Part>) -> Whole
}

LensFunctions<Whole: Owned + Copy, Part: Owned + Copy> is Functions<Whole, Part> {
  fn path(self) -> FunctionLens<Whole, Part> { optics.lens(@read_part, @with_part) }
  fn parts_of(self, whole: Whole) -> List<Part> { [@read_part(whole)] }

  fn rebuilt(self, whole: Whole, parts: List<Part>) -> Whole {
    if parts.is_empty() { whole } else { @with_part(whole, parts[0]) }
  }
}

PrismFunctions<Whole: Owned + Copy, Part: Owned + Copy> is Functions<Whole, Part> {
  fn path(self) -> FunctionPrism<Whole, Part> { optics.prism(@match_part, @from_part) }

  fn parts_of(self, whole: Whole) -> List<Part> {
    if @match_part(whole) is some(part) { [part] } else { [] }
  }

  fn rebuilt(self, whole: Whole, parts: List<Part>) -> Whole {
    if parts.is_empty() { whole } else { @from_part(parts[0]) }
  }
}

TraversalFunctions<Whole: Owned + Copy, Part: Owned + Copy> is Functions<Whole, Part> {
  fn path(self) -> FunctionTraversal<Whole, Part> { optics.traversal(@list_parts, @with_parts) }
  fn parts_of(self, whole: Whole) -> List<Part> { @list_parts(whole) }

  fn rebuilt(self, whole: Whole, parts: List<Part>) -> Whole {
    if parts.is_empty() { whole } else { @with_parts(whole, parts) }
  }
}

// Only the parts change, and each by the write.
fn after_write<F: Functions<Row, Int>>(user: F, whole: Row, write: Write) -> Row {
  user.rebuilt(whole, user.parts_of(whole).map(part => write.applied_to(part)))
}

fn read_all_ways<F: Functions<Row, Int>>(user: F, whole: Row) -> (List<Int>, Int, Int?) {
  claim result.0 == user.parts_of(whole)
  claim result.1 == user.parts_of(whole).size
  claim result.2 == user.parts_of(whole).first()

  (user.path().targets(whole), user.path().count(whole), user.path().first(whole))
}

fn write_through<F: Functions<Row, Int>>(user: F, whole: Row, write: Write) -> Row {
  claim result == after_write(user, whole, write)

  write.through(user.path(), whole)
}

// A generic function is only proved for the types that it's called with, so this tries each kind.
pub fn each_kind_follows_its_functions(
  lens: LensFunctions<Row, Int>,
  prism: PrismFunctions<Row, Int>,
  traversal: TraversalFunctions<Row, Int>,
  whole: Row,
  write: Write,
) {
  _ = (read_all_ways(lens, whole), write_through(lens, whole, write))
  _ = (read_all_ways(prism, whole), write_through(prism, whole, write))
  _ = (read_all_ways(traversal, whole), write_through(traversal, whole, write))
}

// The same goes for the ready-made steps.

pub fn read_items(list: List<Int>) -> List<Int> {
  claim result == list

  optics.identity<List<Int>>().items().targets(list)
}

pub fn write_items(list: List<Int>, write: Write) -> List<Int> {
  claim result == list.map(item => write.applied_to(item))

  write.through(optics.identity<List<Int>>().items(), list)
}

pub fn write_at(list: List<Int>, index: Int, write: Write) -> List<Int> {
  claim result.size == list.size
  claim every i in 0..list.size {
    result[i] == if i == index { write.applied_to(list[i]) } else { list[i] }
  }

  write.through(optics.identity<List<Int>>().at(index), list)
}

pub fn write_values(map: Map<Int, Int>, write: Write) -> Map<Int, Int> {
  claim every key: Int {
    result.get(key) == map.get(key).map(value => write.applied_to(value))
  }

  write.through(optics.identity<Map<Int, Int>>().values(), map)
}

pub fn write_key(map: Map<Int, Int>, key: Int, write: Write) -> Map<Int, Int> {
  claim result.get(key) == map.get(key).map(value => write.applied_to(value))
  claim every other: Int { other == key or result.get(other) == map.get(other) }

  write.through(optics.identity<Map<Int, Int>>().key(key), map)
}

pub data Test { passes: fn(Int) -> Bool }

pub fn write_filtered(list: List<Int>, test: Test, write: Write) -> List<Int> {
  claim result == list.map(item => if test.passes(item) { write.applied_to(item) } else { item })

  write.through(optics.identity<List<Int>>().items().filter(test.passes), list)
}

pub fn write_both(
  front: TraversalFunctions<Row, Int>,
  back: TraversalFunctions<Row, Int>,
  whole: Row,
  write: Write,
) -> Row {
  claim result == after_write(back, after_write(front, whole, write), write)

  write.through(front.path().plus(back.path()), whole)
}
