// What `targets`, `count`, `set` and `modify` do through any path that's made from functions.
//
// These calls loop, and the prover only follows such a loop from ordinary code. So each claim is on
// a function that does nothing but make the call.

part of proved

pub data TraversalFunctions {
  list_parts: fn(Int) -> List<Int>,
  with_parts: fn(take Int, take List<Int>) -> Int,
}

// A call of `set`, or of `modify` with any function that doesn't fail or keep state.
pub type Write = set(Int) | modify(Change)
pub data Change { apply: fn(Int) -> Int }

// What the write should make of one target.
fn Write.applied_to(self, target: Int) -> Int {
  match self {
    :set(part) => part
    :modify(change) => change.apply(target)
  }
}

fn Write.through<P: Traversal<Whole> of Int, Whole: Owned + Copy>(
  self,
  path: P,
  whole: Whole,
) -> Whole {
  match self {
    :set(part) => path.set(whole, part)
    :modify(change) => path.modify(whole, target => change.apply(target))
  }
}

// A user's functions, of any of the three kinds.
pub trait Functions {
  type Path: Traversal<Int> of Int

  path(self) -> Self.Path

  // The parts that the functions find in a whole.
  spec parts_of(self, whole: Int) -> List<Int>

  // The whole that they make, given as many parts as they found.
  spec rebuilt(self, whole: Int, parts: List<Int>) -> Int
}

LensFunctions is Functions {
  fn path(self) -> AnyLens { optics.lens(@read_part, @with_part) }
  spec fn parts_of(self, whole: Int) -> List<Int> { [@read_part(whole)] }

  spec fn rebuilt(self, whole: Int, parts: List<Int>) -> Int {
    if parts.is_empty() { whole } else { @with_part(whole, parts[0]) }
  }
}

PrismFunctions is Functions {
  fn path(self) -> AnyPrism { optics.prism(@match_part, @from_part) }

  spec fn parts_of(self, whole: Int) -> List<Int> {
    if @match_part(whole) is some(part) { [part] } else { [] }
  }

  spec fn rebuilt(self, whole: Int, parts: List<Int>) -> Int {
    if parts.is_empty() { whole } else { @from_part(parts[0]) }
  }
}

TraversalFunctions is Functions {
  fn path(self) -> FunctionTraversal<Int, Int> { optics.traversal(@list_parts, @with_parts) }
  spec fn parts_of(self, whole: Int) -> List<Int> { @list_parts(whole) }

  spec fn rebuilt(self, whole: Int, parts: List<Int>) -> Int {
    if parts.is_empty() { whole } else { @with_parts(whole, parts) }
  }
}

// Only the parts change, and each by the write.
spec fn after_write<F: Functions>(user: F, whole: Int, write: Write) -> Int {
  user.rebuilt(whole, user.parts_of(whole).map(part => write.applied_to(part)))
}

fn read_all_ways<F: Functions>(user: F, whole: Int) -> (List<Int>, Int, Int?) {
  claim result.0 == user.parts_of(whole)
  claim result.1 == user.parts_of(whole).size
  claim result.2 == user.parts_of(whole).first()

  (user.path().targets(whole), user.path().count(whole), user.path().first(whole))
}

fn write_through<F: Functions>(user: F, whole: Int, write: Write) -> Int {
  claim result == after_write(user, whole, write)

  write.through(user.path(), whole)
}

// A generic function is only proved for the types that it's called with, so this tries each kind.
pub fn each_kind_follows_its_functions(
  lens: LensFunctions,
  prism: PrismFunctions,
  traversal: TraversalFunctions,
  whole: Int,
  write: Write,
) {
  _ = (read_all_ways(lens, whole), write_through(lens, whole, write))
  _ = (read_all_ways(prism, whole), write_through(prism, whole, write))
  _ = (read_all_ways(traversal, whole), write_through(traversal, whole, write))
}

// The same goes for the ready-made steps.

pub fn read_items(list: List<Int>) -> List<Int> {
  claim result == list

  optics.identity<List<Int>>().items().targets(list)
}

pub fn write_items(list: List<Int>, write: Write) -> List<Int> {
  claim result == list.map(item => write.applied_to(item))

  write.through(optics.identity<List<Int>>().items(), list)
}

pub fn write_at(list: List<Int>, index: Int, write: Write) -> List<Int> {
  claim result.size == list.size
  claim every i in 0..list.size {
    result[i] == if i == index { write.applied_to(list[i]) } else { list[i] }
  }

  write.through(optics.identity<List<Int>>().at(index), list)
}

pub fn write_values(map: Map<Int, Int>, write: Write) -> Map<Int, Int> {
  claim every key: Int {
    result.get(key) == map.get(key).map(value => write.applied_to(value))
  }

  write.through(optics.identity<Map<Int, Int>>().values(), map)
}

pub fn write_key(map: Map<Int, Int>, key: Int, write: Write) -> Map<Int, Int> {
  claim result.get(key) == map.get(key).map(value => write.applied_to(value))
  claim every other: Int { other == key or result.get(other) == map.get(other) }

  write.through(optics.identity<Map<Int, Int>>().key(key), map)
}

pub data Test { passes: fn(Int) -> Bool }

pub fn write_filtered(list: List<Int>, test: Test, write: Write) -> List<Int> {
  claim result == list.map(item => if test.passes(item) { write.applied_to(item) } else { item })

  write.through(optics.identity<List<Int>>().items().filter(test.passes), list)
}

pub fn write_both(
  front: TraversalFunctions,
  back: TraversalFunctions,
  whole: Int,
  write: Write,
) -> Int {
  claim result == after_write(back, after_write(front, whole, write), write)

  write.through(front.path().plus(back.path()), whole)
}
