part of optics

// A path that has exactly one target in every Whole.
pub trait Lens<Whole: Owned + Copy>: Traversal<Whole> {}

// Returns the lens's target.
pub fn Lens.get<Self: Lens<Whole>, Whole: Owned + Copy>(self, whole: Whole) -> Self.Part {
  @first(whole) else panic("a type that says it's a Lens has no target")
}

// What `lens` returns.
pub type FunctionLens<Whole: Owned + Copy, Part: Owned + Copy> {
  read_part: fn(Whole) -> Part,
  with_part: fn(take Whole, take Part) -> Whole,
}

// Makes a lens from a function that reads a part, and one that returns the whole with a new part.
pub fn lens<Whole: Owned + Copy, Part: Owned + Copy>(
  take read_part: fn(Whole) -> Part,
  take with_part: fn(take Whole, take Part) -> Whole,
) -> FunctionLens<Whole, Part> {
  FunctionLens { read_part, with_part }
}

pub FunctionLens<Whole: Owned + Copy, Part: Owned + Copy> is Traversal<Whole>, Lens<Whole> {
  fn each<E>(self, whole: Whole, visit: fn(Part) fails E) fails E { visit(@read_part(whole)) }

  fn update<E>(self, edit whole: Whole, change: fn(edit Part) fails E) fails E {
    var part = @read_part(whole)
    change(edit part)
    whole = @with_part(whole, part)
  }
}
