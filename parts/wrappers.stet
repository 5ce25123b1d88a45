// Ready-made steps into optionals, pairs and Frozen values.

part of optics

// What `present` adds to a path.
pub type Present<Value: Owned + Copy> {}

// Goes on to the value in an optional. It's a prism.
pub fn Traversal.present<Self: Traversal<Whole> of Value?, Whole: Owned + Copy, Value: Owned + Copy>(
  take self,
) -> Then<Whole, Self, Present<Value>> {
  Then { outer: self, inner: Present<Value> {} }
}

pub Present<Value: Owned + Copy> is Traversal<Value?>, Prism<Value?> {
  fn each<E>(self, whole: Value?, visit: fn(Value) fails E) fails E {
    if whole is some(value) { visit(value) }
  }

  fn update<E>(self, edit whole: Value?, change: fn(edit Value) fails E) fails E {
    if edit whole is some(value) { change(edit value) }
  }

  fn build(self, take part: Value) -> Value? { some(part) }
}

// What `left` adds to a path.
pub type Left<L: Owned + Copy, R: Owned + Copy> {}

// Goes on to the first half of a pair. It's a lens.
pub fn Traversal.left<Self: Traversal<Whole> of (
  L,
  R,
), Whole: Owned + Copy, L: Owned + Copy, R: Owned + Copy>(
  take self,
) -> Then<Whole, Self, Left<L, R>> {
  Then { outer: self, inner: Left<L, R> {} }
}

pub Left<L: Owned + Copy, R: Owned + Copy> is Traversal<(L, R)>, Lens<(L, R)> {
  fn each<E>(self, whole: (L, R), visit: fn(L) fails E) fails E { visit(whole.0) }
  fn update<E>(self, edit whole: (L, R), change: fn(edit L) fails E) fails E {
    change(edit whole.0)
  }
}

// What `right` adds to a path.
pub type Right<L: Owned + Copy, R: Owned + Copy> {}

// Goes on to the second half of a pair. It's a lens.
pub fn Traversal.right<Self: Traversal<Whole> of (
  L,
  R,
), Whole: Owned + Copy, L: Owned + Copy, R: Owned + Copy>(
  take self,
) -> Then<Whole, Self, Right<L, R>> {
  Then { outer: self, inner: Right<L, R> {} }
}

pub Right<L: Owned + Copy, R: Owned + Copy> is Traversal<(L, R)>, Lens<(L, R)> {
  fn each<E>(self, whole: (L, R), visit: fn(R) fails E) fails E { visit(whole.1) }
  fn update<E>(self, edit whole: (L, R), change: fn(edit R) fails E) fails E {
    change(edit whole.1)
  }
}

// What `frozen` adds to a path.
pub type InFrozen<Value: Owned + Copy> {}

// Goes on to the value in a Frozen. It's a lens. An update copies that value if it's shared, though
// not the ones in any Frozens that it holds.
pub fn Traversal.frozen<Self: Traversal<Whole> of Frozen<Value>, Whole: Owned + Copy, Value: Owned + Copy>(
  take self,
) -> Then<Whole, Self, InFrozen<Value>> {
  Then { outer: self, inner: InFrozen<Value> {} }
}

pub InFrozen<Value: Owned + Copy> is Traversal<Frozen<Value>>, Lens<Frozen<Value>> {
  fn each<E>(self, whole: Frozen<Value>, visit: fn(Value) fails E) fails E { whole.read(visit) }

  fn update<E>(self, edit whole: Frozen<Value>, change: fn(edit Value) fails E) fails E {
    // edit_value would do this, but it refuses a closure that may wait. A failure is held back
    // until the value is frozen again, or the old one would have to be kept, and so copied.
    var failure: E? = none
    whole = refrozen(whole, (edit value) => change(edit value) catch e { failure = some(e) })
    if take failure is some(e) { fail e }
  }
}

fn refrozen<Value: Owned + Copy>(
  take frozen: Frozen<Value>,
  change: fn(edit Value),
) -> Frozen<Value> {
  var value = frozen.into_owned()
  change(edit value)
  Frozen.of(value)
}
