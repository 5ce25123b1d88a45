part of optics

// What `traversal` returns.
pub type FunctionTraversal<Whole: Owned + Copy, Part: Owned + Copy> {
  list_parts: fn(Whole) -> List<Part>,
  with_parts: fn(take Whole, take List<Part>) -> Whole,
}

// Makes a traversal from a function that lists some parts, and one that returns the whole with new
// ones. That's always given as many parts as were listed, in the same order, and isn't called if
// there were none.
pub fn traversal<Whole: Owned + Copy, Part: Owned + Copy>(
  take list_parts: fn(Whole) -> List<Part>,
  take with_parts: fn(take Whole, take List<Part>) -> Whole,
) -> FunctionTraversal<Whole, Part> {
  FunctionTraversal { list_parts, with_parts }
}

pub FunctionTraversal<Whole: Owned + Copy, Part: Owned + Copy> is Traversal<Whole> {
  fn each<E>(self, whole: Whole, visit: fn(Part) fails E) fails E {
    for part in @list_parts(whole) { visit(part) }
  }

  fn update<E>(self, edit whole: Whole, change: fn(edit Part) fails E) fails E {
    var parts = @list_parts(whole)
    if parts.is_empty() { return }
    for edit part in parts { change(edit part) }
    whole = @with_parts(whole, parts)
  }
}

// What `plus` returns. Part is a parameter because the compiler would work out `Front.Part` by
// going down the whole of a chain at each use, and a long chain would take minutes to build.
pub type Both<Whole: Owned + Copy, Part: Owned + Copy, Front: Traversal<Whole> of Part, Back: Traversal<Whole> of Part> {
  front: Front,
  back: Back,
}

// A shorter name for that, for a user's signatures.
pub type Plus<Whole: Owned + Copy, Front: Traversal<Whole>, Back: Traversal<Whole> of Front.Part> =
  Both<Whole, Front.Part, Front, Back>

// Returns the path to this one's targets, followed by those of `other`. It's lawful if both are,
// they reach separate parts, and neither's writes change which targets the other has.
pub fn Traversal.plus<Self: Traversal<Whole>, Whole: Owned + Copy, Other: Traversal<Whole> of Self.Part>(
  take self,
  take other: Other,
) -> Both<Whole, Self.Part, Self, Other> {
  Both { front: self, back: other }
}

pub Both<Whole: Owned + Copy, Part: Owned + Copy, Front: Traversal<Whole> of Part, Back: Traversal<Whole> of Part> is Traversal<Whole> {
  fn each<E>(self, whole: Whole, visit: fn(Part) fails E) fails E {
    @front.each(whole, visit)
    @back.each(whole, visit)
  }

  fn update<E>(self, edit whole: Whole, change: fn(edit Part) fails E) fails E {
    @front.update(edit whole, change)
    @back.update(edit whole, change)
  }
}

// What `filter` returns.
pub type Filter<Whole: Owned + Copy, Source: Traversal<Whole>> {
  source: Source,
  is_wanted: fn(Source.Part) -> Bool,
}

// Keeps only the targets that pass a test. It's lawful only for writes after which they still pass,
// so follow it with a path to a part that the test doesn't read.
pub fn Traversal.filter<Self: Traversal<Whole>, Whole: Owned + Copy>(
  take self,
  take is_wanted: fn(Self.Part) -> Bool,
) -> Filter<Whole, Self> {
  Filter { source: self, is_wanted }
}

pub Filter<Whole: Owned + Copy, Source: Traversal<Whole>> is Traversal<Whole> {
  fn each<E>(self, whole: Whole, visit: fn(Source.Part) fails E) fails E {
    @source.each(whole, target => if @is_wanted(target) { visit(target) })
  }

  fn update<E>(self, edit whole: Whole, change: fn(edit Source.Part) fails E) fails E {
    @source.update(edit whole, (edit target) => if @is_wanted(target) { change(edit target) })
  }
}
