// The passes over a whole tree handle 10,000 levels, in time that follows the nodes that they
// reach. test/deep_trees.sh builds and runs this, since the limit is for an optimized program.
import optics { Descent, RewriteOrder, TooManyRewrites, Traversal, identity }
import ./rules { deeper, one_for_x, summed }
import ./terms { Children, Term, chain_of_sums, variable }
import ./timing { is_quick }

fn visited_depth(term: Term) -> Int {
  var deepest = 0
  Children {}.each_node_in_scope(term, 0, deeper, (_, depth) => deepest = max(deepest, depth))
  deepest
}

fn rewritten_depth(term: Term) -> Int {
  var deepest = 0
  _ = Children {}.rewrite_in_scope(term, 0, deeper, (node, depth) => {
    deepest = max(deepest, depth)
    if node is :variable(_) { :number(depth) } else { none }
  })

  deepest
}

fn total(term: Term, limit: Int, order: RewriteOrder = :children_first) -> Term? {
  some(Children {}.rewrite_until_done(term, limit, summed, order)) catch TooManyRewrites { none }
}

fn ones_from_the_top(term: Term, limit: Int) -> Int? {
  done = Children {}.rewrite_until_done(term, limit, one_for_x, :top_down) catch TooManyRewrites {
    return none
  }

  var ones = 0
  Children {}.each_node(done, node => if node is :number(1) { ones += 1 })
  ones
}

// The term has this many variables, all x, and its deepest node is 10,000 levels down.
fn passes_are_quick(term: Term, variables: Int) -> Bool {
  Log.line("with {variables} variables")
  names = Children {}.anywhere(variable)
  verdicts = [
    is_quick("reading", () => names.targets(term).size == variables),
    is_quick(
      "writing",
      () => names.targets(names.set(term, "y")).count(name => name == "y") == variables,
    ),
    is_quick("a visit in scope", () => visited_depth(term) == 10_000),
    is_quick("a rewrite in scope", () => rewritten_depth(term) == 10_000),
    is_quick("rewriting until done", () => total(term, 2 * variables - 1) == :number(variables)),
    is_quick("reaching the limit", () => total(term, 2 * variables - 2) is none),
    is_quick("from the top down", () => ones_from_the_top(term, variables) == variables),
    is_quick("its limit", () => ones_from_the_top(term, variables - 1) is none),

    // Each sum can only be added up after the one below it.
    is_quick(
      "going back to parents",
      () => total(term, 2 * variables - 1, :top_down) == :number(variables),
    ),
  ]

  not verdicts.has(false)
}

fn skip_all(_scope: List<Int>, _parent: Term, _position: Int) -> Descent<List<Int>> { :skip }

// These only reach the root, so neither the tree's size nor the scope's should matter.
fn stops_at_the_root(take term: Term) -> Bool {
  scope = List.filled(1_000_000, 0)
  root = Children {}.anywhere(identity<Term>())
  var current = term, reached = 0
  for _ in 0..10_000 {
    reached += root.count(current)
    root.update(edit current, (edit _) => reached += 1)
    Children {}.each_node_in_scope(current, scope, skip_all, (_, _) => reached += 1)
    current = Children {}.rewrite_in_scope(current, scope, skip_all, (_, _) => {
      reached += 1
      none
    })
  }

  reached == 40_000
}

fn main() -> u8 {
  // If a pass copied or searched the subtree at each level, this one would take minutes.
  var bushy = chain_of_sums(20)
  for _ in 20..10_000 { bushy = :add(bushy, chain_of_sums(20)) }

  verdicts = [
    passes_are_quick(chain_of_sums(10_000), 10_001),
    passes_are_quick(bushy, 9981 * 21),
    is_quick("stopping at the root", () => stops_at_the_root(bushy)),
  ]

  if verdicts.has(false) { 1 } else { 0 }
}
