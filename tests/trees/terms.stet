// A compiler's terms and paths, which the tests of whole-tree passes share.
import optics { Traversal, prism, traversal }

pub type Term =
  | number(Int)
  | variable(Text)
  | negate(Term)
  | add(Term, Term)
  | multiply(Term, Term)
  | let(name: Text, value: Term, body: Term)

Term is Shown {
  fn text(self) -> Text {
    match self {
      :number(value) => "{value}"
      :variable(name) => name
      :negate(inner) => "-{operand(inner)}"
      :add(left, right) => "{operand(left)} + {operand(right)}"
      :multiply(left, right) => "{operand(left)} * {operand(right)}"
      :let(name, value, body) => "let {name} = {value} in {body}"
    }
  }
}

fn operand(term: Term) -> Text {
  if term is :number(_) | :variable(_) { "{term}" } else { "({term})" }
}

pub const a = Term.variable("a")
pub const b = Term.variable("b")
pub const c = Term.variable("c")
pub const d = Term.variable("d")
pub const x = Term.variable("x")
pub const y = Term.variable("y")

// Returns `((x + x) + x) + …`.
pub fn chain_of_sums(sums: Int) -> Term {
  var term = x
  for _ in 0..sums { term = :add(term, x) }
  term
}

// Returns every term with this many binary operators, and any mix of these leaves.
pub fn terms_with(operators: Int, leaves: List<Term> = [a]) -> List<Term> {
  if operators == 0 { return copy leaves }
  var found = List<Term>()
  for on_left in 0..operators {
    // allow(may-not-terminate): each call has fewer operators, and the tests only ask for a few.
    for left in terms_with(on_left, leaves) {
      for right in terms_with(operators - 1 - on_left, leaves) {
        found.extend([:add(left, right), :multiply(left, right), :let("a", left, right)])
      }
    }
  }

  found
}

pub const known_leaves: List<Term> = [:number(0), :number(1), y]

// A generated number or name would hardly ever be one that a test's rules look for.
pub fn with_known_leaves(term: Term) -> Term {
  match term {
    :number(value) => known_leaves[value.floor_mod(2)]
    :variable(name) => known_leaves[name.size % 3]
    else => with_children(term, children_of(term).map(with_known_leaves))
  }
}

pub fn children_of(term: Term) -> List<Term> {
  match term {
    :number(_) | :variable(_) => []
    :negate(inner) => [inner]
    :add(first, second) | :multiply(first, second) | :let(_, first, second) => [first, second]
  }
}

pub fn with_children(term: Term, parts: List<Term>) -> Term {
  match term {
    :number(_) | :variable(_) => term
    :negate(_) => :negate(parts[0])
    :add(_, _) => :add(parts[0], parts[1])
    :multiply(_, _) => :multiply(parts[0], parts[1])
    :let(name, _, _) => :let(name, parts[0], parts[1])
  }
}

pub const children = traversal(children_of, with_children)

// The same path, which copies nothing.
pub data Children {}

pub Children is Traversal<Term> {
  fn each<E>(self, term: Term, visit: fn(Term) fails E) fails E {
    if term is :add(first, second) | :multiply(first, second) | :let(_, first, second) {
      visit(first)
      visit(second)
    } else if term is :negate(inner) {
      visit(inner)
    }
  }

  fn update<E>(self, edit term: Term, change: fn(edit Term) fails E) fails E {
    if edit term is :add(first, second) | :multiply(first, second) | :let(_, first, second) {
      change(edit first)
      change(edit second)
    } else if edit term is :negate(inner) {
      change(edit inner)
    }
  }
}

fn name_in(term: Term) -> Text? {
  if term is :variable(name) { name } else { none }
}

fn named(take name: Text) -> Term { :variable(name) }
pub const variable = prism(name_in, named)
