// The pieces that the checkers' tests share for making paths into a list of numbers.
import optics { identity }

pub const numbers = identity<List<Int>>()

pub fn all_of(list: List<Int>) -> List<Int> { list }

// An unlawful setter to go with `all_of`.
pub fn with_sorted(_list: List<Int>, parts: List<Int>) -> List<Int> { parts.sorted() }

pub fn is_odd(number: Int) -> Bool { number % 2 != 0 }
