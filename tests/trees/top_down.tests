// Examples of `rewrite_until_done` from the top down. top_down_model.tests generates more.
import optics { RewriteOrder, TooManyRewrites, Traversal }
import ./rules { Problem, one_for_x, swapped }
import ./terms { Children, Term, a, b, c, chain_of_sums, children, x, y }

const zero = Term.number(0)
const one = Term.number(1)
const two = Term.number(2)
const three = Term.number(3)

fn simplified(term: Term) -> Term? {
  match term {
    :multiply(:number(0), _) => zero
    :add(:number(left), :number(right)) => :number(left + right)
    :variable("y") => fail Problem { message: "unknown y" }
    else => none
  }
}

// Returns the printed tree, or what the rewrite failed for.
fn outcome(
  term: Term,
  limit: Int,
  rule: fn(Term) -> Term? fails Problem,
  order: RewriteOrder = :top_down,
) -> Text {
  done = children.rewrite_until_done(term, limit, rule, order) catch e {
    return match e {
      TooManyRewrites(failure) => "over {failure.limit}"
      Problem(problem) => problem.message
    }
  }

  "{done}"
}

test "the limit isn't spent on a child that's dropped" {
  term = Term.add(:multiply(zero, :add(one, two)), x)
  expect outcome(term, 1, simplified) == "0 + x"
  expect outcome(term, 1, simplified, :children_first) == "over 1"
  expect outcome(term, 2, simplified, :children_first) == "0 + x"
}

test "the rule doesn't fail over a child that's dropped" {
  term = Term.add(:multiply(zero, y), x)
  expect outcome(term, 1, simplified) == "0 + x"
  expect outcome(term, 1, simplified, :children_first) == "unknown y"
  expect outcome(:multiply(x, y), 1, simplified, each(RewriteOrder.all)) == "unknown y"
}

test "the limit counts the whole tree" {
  term = Term.multiply(:add(one, two), :add(three, :number(4)))
  expect outcome(term, 2, simplified) == "3 * 7"
  expect outcome(term, 1, simplified) == "over 1"
  expect outcome(:add(a, b), 0, simplified) == "a + b"
}

test "a replacement is tried straight away, and children go first to last" {
  term = Term.add(:multiply(:multiply(a, one), one), :multiply(b, one))
  var replacements = List<Text>()
  done = outcome(term, 3, node => {
    :multiply(factor, :number(1)) = node else return none
    replacements.push("{factor}")
    factor
  })

  expect done == "a + b"
  expect replacements == ["a * 1", "a", "b"]
}

test "if nothing is replaced, the root is shown twice and every other node once" {
  var shown = List<Text>()
  done = outcome(:add(:multiply(a, b), c), 0, node => {
    shown.push("{node}")
    none
  })

  expect done == "(a * b) + c"
  expect shown == ["(a * b) + c", "a * b", "a", "b", "c", "(a * b) + c"]
}

test "a replacement at the root's second showing counts, and starts the second walk" {
  (limit, expected) = each((0, "over 0"), (2, "over 2"), (3, "6"))
  var showings = 0
  done = outcome(a, limit, node => {
    showings += 1
    if showings == 2 { :add(:add(one, two), three) } else { simplified(node) }
  })

  expect done == expected
}

fn doubled(term: Term) -> Term? {
  if term is :multiply(:number(2), factor) { :add(factor, factor) } else { none }
}

test "a child that's copied before it's rewritten counts once for each copy" {
  term = Term.multiply(two, :multiply(two, a))
  expect outcome(term, 3, doubled) == "(a + a) + (a + a)"
  expect outcome(term, 2, doubled) == "over 2"
  expect outcome(term, 2, doubled, :children_first) == "(a + a) + (a + a)"
}

test "a rule that goes round in circles reaches the limit, and never the children" {
  expect outcome(:add(a, y), 1_000_000, swapped) == "over 1000000"
}

test "it reaches 10,000 levels" {
  term = chain_of_sums(10_000)
  var ones = one
  for _ in 0..10_000 { ones = :add(ones, one) }
  expect Children {}.rewrite_until_done(term, 10_001, one_for_x, :top_down) == ones
  expect Children {}.rewrite_until_done(term, 10_000, one_for_x, :top_down) fails TooManyRewrites {
    limit: 10_000,
  }
}

// In the rest, one walk from the top down would leave a node that has a replacement.

test "a parent is finished after its children change, within the same limit" {
  term = Term.add(:add(one, two), three)
  expect outcome(term, 2, simplified) == "6"
  expect outcome(term, 1, simplified) == "over 1"
}

test "a failure in the first walk comes before any parent is tried again" {
  expect outcome(:add(:add(:add(one, two), three), y), 1, simplified) == "unknown y"
}

test "the second walk doesn't spend the limit on a child that's dropped either" {
  // The first walk takes two replacements, and leaves 0 * (3 + 3).
  expect outcome(:multiply(:add(zero, zero), :add(:add(one, two), three)), 3, simplified) == "0"
}

fn expanded(term: Term) -> Term? {
  if term is :multiply(:number(6), factor) {
    :add(:multiply(zero, y), factor)
  } else {
    simplified(term)
  }
}

test "a replacement that's found after a node's children is treated from the top down" {
  expect outcome(:multiply(:add(:add(one, two), three), x), 4, expanded) == "0 + x"
}

fn undone_by_parent(term: Term) -> Term? {
  if term == :add(one, a) { :add(x, a) } else { one_for_x(term) }
}

test "a circle between a node and its child reaches the limit" {
  expect outcome(:add(x, a), 1_000_000, undone_by_parent) == "over 1000000"
}
