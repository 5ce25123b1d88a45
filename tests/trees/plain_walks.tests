// `each_node` and `rewrite`, which go over a tree once.
import optics { Traversal }
import ../game { Refused }
import ./terms { Children, Term, children, children_of, with_children, with_known_leaves }

fn simplified(term: Term) -> Term? {
  match term {
    :negate(:negate(operand)) | :add(:number(0), operand) => operand
    else => none
  }
}

fn plainly_simplified(term: Term) -> Term {
  rebuilt = with_children(term, children_of(term).map(plainly_simplified))
  simplified(rebuilt) else rebuilt
}

test "rewrite agrees with a plain recursion" (generated: Term) {
  term = each(generated, with_known_leaves(generated))
  expect children.rewrite(term, simplified) == plainly_simplified(term)
  expect Children {}.rewrite(term, simplified) == plainly_simplified(term)
}

test "a rule sees the children that it has already rewritten" {
  term = Term.negate(:add(:number(0), :negate(:number(4))))
  expect children.rewrite(term, simplified) == :number(4)
}

test "a replacement isn't rewritten again" {
  wrapped =
    children.rewrite(:number(1), term => if term is :number(_) { :negate(term) } else { none })
  expect wrapped == :negate(:number(1))
}

test "each_node visits a node before its children, from left to right" {
  var seen = List<Text>()
  children.each_node(:add(:negate(:number(1)), :number(2)), term => {
    seen.push(if term is :number(n) { "{n}" } else { term.name })
  })

  expect seen == ["add", "negate", "1", "2"]
}

fn refuse_numbers(term: Term) -> Term? {
  if term is :number(n) { fail Refused { at: n } }
  none
}

test "a failure stops a walk or a rewrite" {
  term = Term.add(:number(1), :number(2))
  expect children.rewrite(term, refuse_numbers) fails Refused { at: 1 }
  expect children.each_node(term, node => _ = refuse_numbers(node)) fails Refused { at: 1 }
}

test "a tree can be 10,000 levels deep" {
  var term = Term.number(1), nodes = 0
  for _ in 0..10_000 { term = :negate(term) }
  Children {}.each_node(term, _ => nodes += 1)
  expect nodes == 10_001
  expect Children {}.rewrite(term, simplified) == :number(1)
}
