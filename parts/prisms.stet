part of optics

// A path to one case of a variant. It has at most one target, and that's enough to build the Whole.
pub trait Prism<Whole: Owned + Copy>: Traversal<Whole> {
  // Returns the whole whose target is `part`.
  build(self, take part: Self.Part) -> Whole
}

// What `prism` returns.
pub type FunctionPrism<Whole: Owned + Copy, Part: Owned + Copy> {
  match_part: fn(Whole) -> Part?,
  from_part: fn(take Part) -> Whole,
}

// Makes a prism from a function that returns what one case holds, or none for any other case, and a
// function that builds that case.
pub fn prism<Whole: Owned + Copy, Part: Owned + Copy>(
  take match_part: fn(Whole) -> Part?,
  take from_part: fn(take Part) -> Whole,
) -> FunctionPrism<Whole, Part> {
  FunctionPrism { match_part, from_part }
}

pub FunctionPrism<Whole: Owned + Copy, Part: Owned + Copy> is Traversal<Whole>, Prism<Whole> {
  fn each<E>(self, whole: Whole, visit: fn(Part) fails E) fails E {
    if @match_part(whole) is some(part) { visit(part) }
  }

  fn update<E>(self, edit whole: Whole, change: fn(edit Part) fails E) fails E {
    var part = @match_part(whole) else return
    change(edit part)
    whole = @from_part(part)
  }

  fn build(self, take part: Part) -> Whole { @from_part(part) }
}
