// `each_node` and `rewrite`, which go over a tree once.
import optics { Traversal, traversal }
import ../game { Refused }

type Term = number(u8) | negate(Term) | add(Term, Term)

fn children_of(term: Term) -> List<Term> {
  match term {
    :number(_) => []
    :negate(operand) => [operand]
    :add(left, right) => [left, right]
  }
}

fn with_children(term: Term, parts: List<Term>) -> Term {
  match term {
    :number(_) => term
    :negate(_) => :negate(parts[0])
    :add(_, _) => :add(parts[0], parts[1])
  }
}

const children = traversal(children_of, with_children)

// The same path, which copies nothing.
data Children {}

Children is Traversal<Term> {
  fn each<E>(self, term: Term, visit: fn(Term) fails E) fails E {
    match term {
      :number(_) => {}
      :negate(operand) => visit(operand)
      :add(left, right) => {
        visit(left)
        visit(right)
      }
    }
  }

  fn update<E>(self, edit term: Term, change: fn(edit Term) fails E) fails E {
    match edit term {
      :number(_) => {}
      :negate(operand) => change(edit operand)
      :add(left, right) => {
        change(edit left)
        change(edit right)
      }
    }
  }
}

fn simplified(term: Term) -> Term? {
  match term {
    :negate(:negate(operand)) | :add(:number(0), operand) => operand
    else => none
  }
}

fn plainly_simplified(term: Term) -> Term {
  rebuilt: Term = match term {
    :number(_) => term
    :negate(operand) => :negate(plainly_simplified(operand))
    :add(left, right) => :add(plainly_simplified(left), plainly_simplified(right))
  }

  simplified(rebuilt) else rebuilt
}

test "rewrite agrees with a plain recursion" (term: Term) {
  expect children.rewrite(term, simplified) == plainly_simplified(term)
  expect Children {}.rewrite(term, simplified) == plainly_simplified(term)
}

test "a rule sees the children that it has already rewritten" {
  term = Term.negate(:add(:number(0), :negate(:number(4))))
  expect children.rewrite(term, simplified) == :number(4)
}

test "a replacement isn't rewritten again" {
  wrapped =
    children.rewrite(:number(1), term => if term is :number(_) { :negate(term) } else { none })
  expect wrapped == :negate(:number(1))
}

test "each_node visits a node before its children, from left to right" {
  var seen = List<Text>()
  children.each_node(:add(:negate(:number(1)), :number(2)), term => {
    seen.push(if term is :number(n) { "{n}" } else { term.name })
  })

  expect seen == ["add", "negate", "1", "2"]
}

fn refuse_numbers(term: Term) -> Term? {
  if term is :number(n) { fail Refused { at: n } }
  none
}

test "a failure stops a walk or a rewrite" {
  term = Term.add(:number(1), :number(2))
  expect children.rewrite(term, refuse_numbers) fails Refused { at: 1 }
  expect children.each_node(term, node => _ = refuse_numbers(node)) fails Refused { at: 1 }
}

test "a tree can be 10,000 levels deep" {
  var term = Term.number(1), nodes = 0
  for _ in 0..10_000 { term = :negate(term) }
  Children {}.each_node(term, _ => nodes += 1)
  expect nodes == 10_001
  expect Children {}.rewrite(term, simplified) == :number(1)
}
