// `rewrite_until_done` in its default order, with children first.
import optics { TooManyRewrites, Traversal }
import ./rules { Problem, summed, swapped }
import ./terms {
  Children, Term, a, b, c, chain_of_sums, children, children_of, d, terms_with, with_children, x, y,
}

fn multiplied_out(term: Term) -> Term? {
  match term {
    :multiply(:add(p, q), r) => :add(:multiply(p, r), :multiply(q, r))
    :multiply(p, :add(q, r)) => :add(:multiply(p, q), :multiply(p, r))
    else => none
  }
}

test "a product is multiplied out with exactly the limit, and not with less" {
  product = Term.multiply(:add(a, b), :add(c, d))
  done = children.rewrite_until_done(product, 3, multiplied_out)
  expect "{done}" == "((a * c) + (a * d)) + ((b * c) + (b * d))"
  expect children.rewrite_until_done(product, Int.max_value(), multiplied_out) == done
  expect children.rewrite_until_done(product, 2, multiplied_out) fails TooManyRewrites { limit: 2 }
  expect "{product}" == "(a + b) * (c + d)"
  expect children.rewrite_until_done(:add(a, b), 0, multiplied_out) == :add(a, b)
}

test "a rule that goes round in circles reaches the limit, even if it changes nothing" {
  sum = Term.add(a, each(a, b))
  expect children.rewrite_until_done(sum, 1_000_000, swapped) fails TooManyRewrites { .. }
}

test "a rule's own failure is passed on, even with none of the limit left" {
  limit = each(0, 1_000_000)
  expect children.rewrite_until_done(:add(a, y), limit, swapped) fails Problem {
    message: "unknown y",
  }
}

fn settled(term: Term) -> Term? {
  if term is not :multiply(_, _) { return none }
  children.rewrite_until_done(term, 1, swapped) catch TooManyRewrites {
    fail Problem { message: "inner limit" }
  }
}

test "a rule that rewrites until done itself can tell its limit from the outer one" {
  expect children.rewrite_until_done(:multiply(a, b), 5, settled) fails TooManyRewrites { limit: 5 }
  expect children.rewrite_until_done(:multiply(a, :add(a, b)), 5, settled) fails Problem {
    message: "inner limit",
  }
}

// Between them, these shrink a term, grow it, and make work for its children and its parent.
type Rule = multiply_out | associate | drop_let | swap_lets

fn replacement_by(rules: [Rule], term: Term) -> Term? {
  for rule in rules {
    match (rule, term) {
      (:multiply_out, _) if multiplied_out(term) is some(sum) => return sum
      (:associate, :add(:add(p, q), r)) => return :add(p, :add(q, r))
      (:drop_let, :let(_, value, body)) => return :multiply(body, :add(value, x))
      (:swap_lets, :let(name, value, body)) => return :let(name, body, value)
      else => {}
    }
  }

  none
}

data Log { shown: List<Term> = [], replacements: Int = 0 }

// Returns none once there have been more replacements than the limit.
fn plainly_finished(term: Term, rules: [Rule], limit: Int, edit log: Log) -> Term? {
  var parts = List<Term>()
  for child in children_of(term) {
    parts.push(try plainly_finished(child, rules, limit, edit log))
  }

  rebuilt = with_children(term, parts)
  log.shown.push(rebuilt)
  replacement = replacement_by(rules, rebuilt) else return rebuilt
  log.replacements += 1
  if log.replacements > limit {
    none
  } else {
    plainly_finished(replacement, rules, limit, edit log)
  }
}

type Limit = Int where 0 <= it <= 12

fn expect_plain_finish(path: any Traversal<Term> of Term, root: Term, rules: [Rule], limit: Limit) {
  var shown = List<Term>(), plain = Log {}
  done = some(path.rewrite_until_done(root, limit, term => {
    shown.push(term)
    replacement_by(rules, term)
  })) catch TooManyRewrites {
    none
  }

  expect done == plainly_finished(root, rules, limit, edit plain)
  expect shown == plain.shown
  if done is some(tree) {
    path.each_node(tree, term => expect replacement_by(rules, term) is none)
  }
}

test "it agrees with a plain recursion, and leaves nothing to replace" (
  term: Term,
  rules: List<Rule>,
  limit: Limit,
) {
  expect_plain_finish(children, term, rules, limit)
  expect_plain_finish(Children {}, term, rules, limit)
}

test "so it does on every term with three operators, at every small limit" {
  limit = each(0..=12)
  for term in terms_with(3) {
    expect_plain_finish(Children {}, term, [:multiply_out, :associate, :drop_let], limit)
  }
}

test "it reaches 10,000 levels, and the limit counts the whole tree" {
  term = chain_of_sums(10_000)
  expect Children {}.rewrite_until_done(term, 20_001, summed) == :number(10_001)
  expect Children {}.rewrite_until_done(term, 20_000, summed) fails TooManyRewrites { .. }
}

// This only compiles if nodes needn't be comparable.
fn finished<Node: Owned + Copy>(
  path: any Traversal<Node> of Node,
  root: Node,
  rule: fn(Node) -> Node?,
) -> Node {
  path.rewrite_until_done(root, 20, rule)
}

test "nodes needn't be comparable" { expect finished(children, :add(x, x), summed) == :number(2) }
