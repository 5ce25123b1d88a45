// Paths that read and update parts of nested immutable values.
//
// A path is a value whose type describes the way from a whole to its targets.

pub module

must only panic explicitly

part parts/lenses
part parts/prisms
part parts/traversals
part parts/joining
part parts/collections
part parts/wrappers
part parts/trees
part parts/anywhere
part parts/scopes
part parts/until_done
part parts/counterexamples
part parts/checkers

// A path from a Whole to any number of targets. Every path is one, so these members and the methods
// below work on all of them.
pub trait Traversal<Whole: Owned + Copy>: Copy {
  type Part: Owned + Copy

  // Shows each target to `visit`, in order, and stops if that fails.
  each<E>(self, whole: Whole, visit: fn(Self.Part) fails E) fails E

  // Lets `change` edit the targets that `each` would show, in the same order. If it fails, some of
  // its edits may stay. To get all of them or none, use `modify`.
  update<E>(self, edit whole: Whole, change: fn(edit Self.Part) fails E) fails E
}

// Returns the whole with every target replaced by `part`.
pub fn Traversal.set<Self: Traversal<Whole>, Whole: Owned + Copy>(
  self,
  take whole: Whole,
  part: Self.Part,
) -> Whole {
  var changed = whole
  @update(edit changed, (edit target) => target = part)
  changed
}

// Returns the whole with each target replaced by what `change` makes of it.
pub fn Traversal.modify<Self: Traversal<Whole>, Whole: Owned + Copy, E>(
  self,
  take whole: Whole,
  change: fn(Self.Part) -> Self.Part fails E,
) -> Whole fails E {
  var changed = whole
  @update(edit changed, (edit target) => target = change(target))
  changed
}

type Found {}

// Returns the first target, if there is one, and doesn't look for the others.
pub fn Traversal.first<Self: Traversal<Whole>, Whole: Owned + Copy>(
  self,
  whole: Whole,
) -> Self.Part? {
  var found: Self.Part? = none
  @each(whole, target => {
    found = some(target)
    fail Found {}
  }) catch _ {}

  found
}

// Returns a copy of each target, in order.
pub fn Traversal.targets<Self: Traversal<Whole>, Whole: Owned + Copy>(
  self,
  whole: Whole,
) -> List<Self.Part> {
  var found = List<Self.Part>()
  @each(whole, target => found.push(target))
  found
}

// Returns the number of targets.
pub fn Traversal.count<Self: Traversal<Whole>, Whole: Owned + Copy>(self, whole: Whole) -> Int {
  var seen = 0
  @each(whole, _ => seen += 1)
  seen
}
