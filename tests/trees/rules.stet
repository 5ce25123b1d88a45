// The rules and the scope function that several tests of whole-tree passes share.
import optics { Descent }
import ./terms { Term, y }

// A failure for rules to stop with.
pub data Problem { message: Text }

// This goes round in circles at a sum, and fails at y.
pub fn swapped(term: Term) -> Term? {
  if term == y { fail Problem { message: "unknown y" } }
  if term is :add(left, right) { :add(right, left) } else { none }
}

pub fn one_for_x(term: Term) -> Term? {
  if term is :variable("x") { :number(1) } else { none }
}

// Adds up a sum, with x as 1.
pub fn summed(term: Term) -> Term? {
  if term is :add(:number(left), :number(right)) { :number(left + right) } else { one_for_x(term) }
}

// A node's scope is its depth.
pub fn deeper(depth: Int, _parent: Term, _position: Int) -> Descent<Int> { :enter(depth + 1) }
