// Compiler passes that find a term's variables, substitute one, fold the constants, and multiply
// out the products.
import optics { Descent, Prism, Traversal, prism, traversal }

type Term =
  | number(Int)
  | variable(Text)
  | add(Term, Term)
  | multiply(Term, Term)
  | let(name: Text, value: Term, body: Term)

Term is Shown {
  fn text(self) -> Text {
    match self {
      :number(value) => "{value}"
      :variable(name) => name
      :add(left, right) => "({left} + {right})"
      :multiply(left, right) => "({left} * {right})"
      :let(name, value, body) => "(let {name} = {value} in {body})"
    }
  }
}

fn operands_of(term: Term) -> List<Term> {
  match term {
    :number(_) | :variable(_) => []
    :add(left, right) | :multiply(left, right) => [left, right]
    :let(_, value, body) => [value, body]
  }
}

fn with_operands(term: Term, parts: List<Term>) -> Term {
  match term {
    :number(_) | :variable(_) => term
    :add(_, _) => :add(parts[0], parts[1])
    :multiply(_, _) => :multiply(parts[0], parts[1])
    :let(name, _, _) => :let(name, parts[0], parts[1])
  }
}

fn name_in(term: Term) -> Text? {
  if term is :variable(name) { name } else { none }
}

fn named(take name: Text) -> Term { :variable(name) }

const operands = traversal(operands_of, with_operands)
const variable = prism(name_in, named)
const every_variable = operands.anywhere(variable)

fn variables(term: Term) -> List<Text> { Set.of(every_variable.targets(term)).keys() }

// A let binds its name in its body, and not in its value. A child with no new name inherits the
// Set, which saves copying it.
fn bound_in(bound: Set<Text>, parent: Term, position: Int) -> Descent<Set<Text>> {
  if parent is :let(name, _, _) and position == 1 and not bound.has(name) {
    var names = bound
    names.add(name)
    :enter(names)
  } else {
    :inherit
  }
}

// Replaces a variable wherever no let binds it. The value is a number, since a let could capture a
// term's variables.
fn substituted(term: Term, name: Str, value: Int) -> Term {
  operands.rewrite_in_scope(term, Set<Text>(), bound_in, (node, bound) => {
    if variable.first(node) == name and not bound.has(name) { :number(value) } else { none }
  })
}

// Arithmetic that would overflow is left for run time.
fn folded(term: Term) -> Term? {
  match term {
    :add(:number(a), :number(b)) => :number(try a.checked_add(b))
    :multiply(:number(a), :number(b)) => :number(try a.checked_mul(b))
    :add(other, :number(0)) | :multiply(other, :number(1)) => other
    else => none
  }
}

fn multiplied_out(term: Term) -> Term? {
  match term {
    :multiply(:add(p, q), r) => :add(:multiply(p, r), :multiply(q, r))
    :multiply(p, :add(q, r)) => :add(:multiply(p, q), :multiply(p, r))
    else => none
  }
}

fn main() {
  x = variable.build("x")
  y = variable.build("y")
  term = Term.add(:multiply(x, :add(y, :number(-2))), :multiply(y, :number(4)))
  Console.print("{term} uses {variables(term).join(" and ")}")

  known = substituted(term, "y", 3)
  Console.print("With y = 3, it's {known}")
  Console.print("That folds to {operands.rewrite(known, folded)}")

  shadowing = Term.add(:let("x", :add(x, :number(1)), :multiply(x, y)), x)
  Console.print("With x = 3, {shadowing} is {substituted(shadowing, "x", 3)}")

  product = Term.multiply(:add(x, :number(1)), :add(y, :number(2)))
  expanded = operands.rewrite_until_done(product, 100, multiplied_out)
  Console.print("{product} multiplies out to {expanded}")

  if operands.check_traversal([term, shadowing, x], [y, :number(1)]) is some(fault) {
    Console.print("{fault}")
  }
}
