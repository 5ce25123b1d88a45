// A compiler pass that finds a term's variables, substitutes one, and folds the constants.
import optics { Prism, Traversal, prism, traversal }

type Term = number(Int) | variable(Text) | add(Term, Term) | multiply(Term, Term)

Term is Shown {
  fn text(self) -> Text {
    match self {
      :number(value) => "{value}"
      :variable(name) => name
      :add(left, right) => "({left} + {right})"
      :multiply(left, right) => "({left} * {right})"
    }
  }
}

fn operands_of(term: Term) -> List<Term> {
  match term {
    :number(_) | :variable(_) => []
    :add(left, right) | :multiply(left, right) => [left, right]
  }
}

fn with_operands(term: Term, parts: List<Term>) -> Term {
  match term {
    :number(_) | :variable(_) => term
    :add(_, _) => :add(parts[0], parts[1])
    :multiply(_, _) => :multiply(parts[0], parts[1])
  }
}

fn name_in(term: Term) -> Text? {
  if term is :variable(name) { name } else { none }
}

fn named(take name: Text) -> Term { :variable(name) }

const operands = traversal(operands_of, with_operands)
const variable = prism(name_in, named)

fn variables(term: Term) -> List<Text> {
  var names = List<Text>()
  operands.each_node(term, node => variable.each(node, name => _ = names.push_unique(name)))
  names
}

fn substituted(term: Term, name: Str, value: Term) -> Term {
  operands.rewrite(term, node => if variable.first(node) == name { value } else { none })
}

// Arithmetic that would overflow is left for run time.
fn folded(term: Term) -> Term? {
  match term {
    :add(:number(a), :number(b)) => :number(try a.checked_add(b))
    :multiply(:number(a), :number(b)) => :number(try a.checked_mul(b))
    :add(other, :number(0)) | :multiply(other, :number(1)) => other
    else => none
  }
}

fn main() {
  x = variable.build("x")
  y = variable.build("y")
  term = Term.add(:multiply(x, :add(y, :number(-2))), :multiply(y, :number(4)))
  Console.print("{term} uses {variables(term).join(" and ")}")

  known = substituted(term, "y", :number(3))
  Console.print("With y = 3, it's {known}")
  Console.print("That folds to {operands.rewrite(known, folded)}")

  if operands.check_traversal([term, x], [y, :number(1)]) is some(fault) {
    Console.print("{fault}")
  }
}
