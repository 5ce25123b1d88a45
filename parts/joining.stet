part of optics

// What `then` returns.
pub type Then<Whole: Owned + Copy, Outer: Traversal<Whole>, Inner: Traversal<Outer.Part>> {
  outer: Outer,
  inner: Inner,
}

// Returns the path that follows this one, and then `inner` from each of its targets. Two lenses
// make a lens, two prisms make a prism, and any other pair makes a traversal. It's lawful if both
// paths are, and neither tells apart two values that the user's equality calls the same.
pub fn Traversal.then<Self: Traversal<Whole>, Whole: Owned + Copy, Inner: Traversal<Self.Part>>(
  take self,
  take inner: Inner,
) -> Then<Whole, Self, Inner> {
  Then { outer: self, inner }
}

pub Then<Whole: Owned + Copy, Outer: Traversal<Whole>, Inner: Traversal<Outer.Part>> is Traversal<Whole> {
  fn each<E>(self, whole: Whole, visit: fn(Inner.Part) fails E) fails E {
    @outer.each(whole, middle => @inner.each(middle, visit))
  }

  fn update<E>(self, edit whole: Whole, change: fn(edit Inner.Part) fails E) fails E {
    @outer.update(edit whole, (edit middle) => @inner.update(edit middle, change))
  }
}

pub Then<Whole: Owned + Copy, Outer: Lens<Whole>, Inner: Lens<Outer.Part>> is Lens<Whole> {}

pub Then<Whole: Owned + Copy, Outer: Prism<Whole>, Inner: Prism<Outer.Part>> is Prism<Whole> {
  fn build(self, take part: Inner.Part) -> Whole { @outer.build(@inner.build(part)) }
}

// What `identity` returns.
pub type Identity<Whole: Owned + Copy> {}

// Returns the path whose one target is the whole itself.
pub fn identity<Whole: Owned + Copy>() -> Identity<Whole> { Identity {} }

pub Identity<Whole: Owned + Copy> is Traversal<Whole>, Lens<Whole>, Prism<Whole> {
  fn each<E>(self, whole: Whole, visit: fn(Whole) fails E) fails E { visit(whole) }

  fn update<E>(self, edit whole: Whole, change: fn(edit Whole) fails E) fails E {
    change(edit whole)
  }

  fn build(self, take part: Whole) -> Whole { part }
}
