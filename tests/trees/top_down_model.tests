// Compares rewriting from the top down with plain recursions, and checks what must always hold.
import optics { RewriteOrder, TooManyRewrites, Traversal }
import ./terms {
  Children, Term, children, children_of, known_leaves, terms_with, with_children, with_known_leaves,
}

// Between them, these drop a child, copy one, make work for a parent, go round in circles and fail.
type Rule = drop_product | add_up | copy_body | swap_lets | refuse_y
type Unknown {}

fn replacement_by(rules: [Rule], term: Term) -> Term? {
  for rule in rules {
    match (rule, term) {
      (:drop_product, :multiply(:number(0), _)) => return :number(0)
      (:add_up, :add(:number(left), :number(right))) => return :number(left + right)
      (:copy_body, :let(_, :number(_), body)) => return :add(body, body)
      (:swap_lets, :let(name, value, body)) => return :let(name, body, value)
      (:refuse_y, :variable("y")) => fail Unknown {}
      else => {}
    }
  }

  none
}

fn is_done(rules: [Rule], term: Term) -> Bool {
  replacement = replacement_by(rules, term) catch Unknown { return false }
  replacement is none and children_of(term).all(child => is_done(rules, child))
}

type Outcome = tree(Term) | over_limit | unknown

fn outcome_of(rewrite: fn() -> Term fails Unknown | TooManyRewrites) -> Outcome {
  Outcome.tree(rewrite()) catch e {
    match e {
      Unknown(_) => :unknown
      TooManyRewrites(_) => :over_limit
    }
  }
}

// A rule that keeps a record of its calls.
data Log { rules: List<Rule>, shown: List<Term> = [], replacements: Int = 0 }

fn Log.tried(edit self, term: Term) -> Term? {
  @shown.push(term)
  replacement = try replacement_by(@rules, term)
  @replacements += 1
  replacement
}

fn Log.tried_within(edit self, limit: Int, term: Term) -> Term? {
  replacement = @tried(term)
  if @replacements > limit { fail TooManyRewrites { limit } }
  replacement
}

// The first walk as README.md words it.
fn Log.first_walk(edit self, limit: Int, term: Term) -> Term {
  if @tried_within(limit, term) is some(replacement) { return @first_walk(limit, replacement) }
  with_children(term, children_of(term).map(child => @first_walk(limit, child)))
}

// The second walk as README.md words it.
fn Log.second_walk(edit self, limit: Int, term: Term) -> Term {
  if @tried_within(limit, term) is some(replacement) { return @second_walk(limit, replacement) }
  rebuilt = with_children(term, children_of(term).map(child => @second_walk(limit, child)))
  @second_walk(limit, @tried_within(limit, rebuilt) else return rebuilt)
}

fn expect_plain_walks(path: any Traversal<Term> of Term, root: Term, rules: [Rule], limit: Int) {
  var real = Log { rules }, plain = Log { rules }
  done = outcome_of(() => path.rewrite_until_done(root, limit, term => real.tried(term), :top_down))
  walked = outcome_of(() => plain.first_walk(limit, root))
  expect real.shown.first_items(plain.shown.size) == plain.shown

  if walked is :tree(tree) and not is_done(rules, tree) {
    expect done == outcome_of(() => plain.second_walk(limit, tree))
    expect real.shown == plain.shown
  } else {
    expect done == walked
    expect real.replacements == plain.replacements
    if walked is not :tree(_) { expect real.shown == plain.shown }
  }
}

fn expect_done_within_limit(root: Term, rules: [Rule], limit: Int, order: RewriteOrder) {
  var log = Log { rules }
  done =
    outcome_of(() => Children {}.rewrite_until_done(root, limit, term => log.tried(term), order))
  expect log.replacements <= limit + 1
  expect (done == :over_limit) == (log.replacements > limit)
  if done is :tree(tree) { expect is_done(rules, tree) }
}

type Limit = Int where 0 <= it <= 12

test "it agrees with plain recursions" (term: Term, rules: List<Rule>, limit: Limit) {
  expect_plain_walks(children, with_known_leaves(term), rules, limit)
  expect_plain_walks(Children {}, with_known_leaves(term), rules, limit)
}

test "either order leaves nothing to replace, and keeps to the limit" (
  term: Term,
  rules: List<Rule>,
  limit: Limit,
  order: RewriteOrder,
) {
  expect_done_within_limit(with_known_leaves(term), rules, limit, order)
}

test "all that holds on every term with three operators, at every small limit" {
  limit = each(0..=6)
  for term in terms_with(3, known_leaves) {
    expect_plain_walks(Children {}, term, Rule.all, limit)
    for order in RewriteOrder.all { expect_done_within_limit(term, Rule.all, limit, order) }
  }
}
