// `anywhere`, the path to targets at any depth.
import optics { Traversal, identity, prism, traversal }
import ../game { Refused }
import ./terms {
  Children, Term, a, b, c, chain_of_sums, children, children_of, d, terms_with, variable,
  with_children, x, y,
}

const names = children.anywhere(variable)

fn left_factor_in(term: Term) -> List<Term> {
  if term is :multiply(left, _) { [left] } else { [] }
}

fn with_left_factor(term: Term, parts: List<Term>) -> Term {
  if term is :multiply(_, right) { :multiply(parts[0], right) } else { term }
}

const left_factor = traversal(left_factor_in, with_left_factor)
const left_factors = children.anywhere(left_factor)

const binding = Term.let("x", :add(x, :number(1)), :multiply(x, y))
const constant = Term.add(:number(1), :number(2))

test "anywhere reaches every variable, in order" {
  expect names.targets(binding) == ["x", "x", "y"]
  expect "{names.modify(binding, name => name.upper_ascii())}" == "let x = X + 1 in X * Y"
  expect names.targets(x) == ["x"] and names.set(x, "y") == y
}

test "a tree with no target is left alone" {
  expect names.count(constant) == 0
  expect names.set(constant, "p") == constant
}

test "the checker passes a path to any depth" {
  expect names.check_traversal([binding, constant], ["p", "q"]) is none
}

fn bytes_of(name: Text) -> List<u8> { copy name.bytes }
fn with_bytes(_name: Text, bytes: List<u8>) -> Text { bytes.utf8_lossy() }

test "anywhere joins on either side" {
  list: List<Term> = [:add(a, :number(1)), :number(2), :multiply(b, a)]
  all_names = identity<List<Term>>().items().then(names)
  expect all_names.targets(list) == ["a", "b", "a"]
  expect all_names.set(list, "x") == [:add(x, :number(1)), :number(2), :multiply(x, x)]

  letters = names.then(traversal(bytes_of, with_bytes))
  expect letters.targets(binding) == ['x', 'x', 'y']
  expect "{letters.set(binding, 'z')}" == "let x = z + 1 in z * z"
}

test "neither what's below a node with a target nor what's written is searched" {
  term = Term.add(:multiply(:multiply(a, b), c), :multiply(d, :variable("e")))
  expect left_factors.targets(term) == [:multiply(a, b), d]

  changed = left_factors.set(term, :multiply(:variable("p"), :variable("q")))
  expect "{changed}" == "((p * q) * c) + ((p * q) * e)"

  // The right operand isn't a target, but it's below the node too.
  nested = Term.multiply(a, :multiply(b, c))
  expect left_factors.targets(nested) == [a]
  expect left_factors.set(nested, x) == :multiply(x, :multiply(b, c))
}

fn is_sum(term: Term) -> Bool { term is :add(_, _) }

test "the search doesn't go below a node that stopped matching once it was written" {
  sums = children.anywhere(identity<Term>().filter(is_sum))
  var calls = 0
  changed = sums.modify(chain_of_sums(2), sum => {
    calls += 1
    operands = children_of(sum)
    :multiply(operands[0], operands[1])
  })

  expect "{changed}" == "(x + x) * x" and calls == 1
}

fn is_product(term: Term) -> Bool { term is :multiply(_, _) }

const factors = identity<Term>().filter(is_product).then(children)

fn plain_factors(term: Term) -> List<Term> {
  if term is :multiply(left, right) { return [left, right] }
  children_of(term).flat_map(plain_factors)
}

// Replaces the factors with the numbers that come after `last`.
fn plainly_numbered(term: Term, edit last: Int) -> Term {
  if term is :multiply(_, _) {
    last += 2
    return :multiply(:number(last - 1), :number(last))
  }

  with_children(term, children_of(term).map(child => plainly_numbered(child, edit last)))
}

fn expect_plain_factors(path: any Traversal<Term> of Term, term: Term) {
  var last = 0, plain_last = 0
  numbered = path.modify(term, _ => {
    last += 1
    :number(last)
  })

  expect path.targets(term) == plain_factors(term)
  expect numbered == plainly_numbered(term, edit plain_last)
}

test "anywhere agrees with a plain recursion" (term: Term) {
  expect_plain_factors(children.anywhere(factors), term)
  expect_plain_factors(Children {}.anywhere(factors), term)
}

test "anywhere is lawful if no write makes a target above it" (
  term: Term,
  first: Term,
  second: Term,
) {
  expect names.check_traversal([term], ["p", "q", ""]) is none
  expect left_factors.check_traversal([term], [first, second]) is none
  expect Children {}.anywhere(factors).check_traversal([term], [first, second]) is none
}

// The positions of the children that a path reaches, in each kind of node.
data Reach { add: List<Int>, multiply: List<Int>, let: List<Int> }

fn Reach.positions(self, term: Term) -> List<Int> {
  match term {
    :number(_) | :variable(_) | :negate(_) => []
    :add(_, _) => @add
    :multiply(_, _) => @multiply
    :let(_, _, _) => @let
  }
}

fn reached_in(term: Term, reach: Reach) -> List<Term> {
  reach.positions(term).map(at => children_of(term)[at])
}

fn with_reached(term: Term, parts: List<Term>, reach: Reach) -> Term {
  var all = children_of(term)
  for index, at in reach.positions(term) { all[at] = parts[index] }
  with_children(term, all)
}

const choices: List<List<Int>> = [[], [0], [1], [1, 0]]

test "so is every small path that goes by a node's case, even if what's written matches it" {
  reach = Reach { add: each(choices), multiply: each(choices), let: each(choices) }
  inner = traversal(reached_in(_, reach), with_reached(_, _, reach))
  parts: List<Term> = [x, :add(x, y), :multiply(binding, y)]
  expect Children {}.anywhere(inner).check_traversal(terms_with(3), parts) is none
}

fn is_variable_or_sum_with_y(term: Term) -> Bool { term is :variable(_) | :add(_, :variable("y")) }

test "the checker reports a write that makes a target above it" {
  // This reaches a variable's name, or those of the operands of a sum that ends with y.
  inner =
    identity<Term>().filter(is_variable_or_sum_with_y).then(variable.plus(children.then(variable)))
  term = Term.add(:multiply(a, b), x)
  expect children.anywhere(inner).check_traversal([term], ["p"]) is none
  expect children.anywhere(inner).check_traversal([term], ["y"])?.law == :read_back
}

fn refuse_second(edit seen: List<Text>, name: Text) -> Text {
  seen.push(name)
  if seen.size == 2 { fail Refused { at: 2 } }
  "p"
}

test "a failure stops the search, and the tree stays as it was" {
  var term = Term.add(:add(a, b), c), shown = List<Text>(), reached = List<Text>()
  expect names.each(term, name => _ = refuse_second(edit shown, name)) fails Refused { at: 2 }
  expect names.modify(term, name => refuse_second(edit reached, name)) fails Refused { at: 2 }
  expect shown == ["a", "b"] and reached == shown
  expect "{term}" == "(a + b) + c"
}

test "anywhere reaches 10,000 levels" {
  path = Children {}.anywhere(variable)
  term = chain_of_sums(10_000)
  expect path.count(term) == 10_001
  expect path.targets(path.set(term, "y")) == List<Text>.filled(10_001, "y")
}
