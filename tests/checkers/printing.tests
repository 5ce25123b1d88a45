// A counterexample prints as steps to follow, and a reader can tell any two apart.
import optics { Counterexample, Lens, Traversal, lens, traversal }
import ./lists { all_of, with_sorted }

test "a counterexample prints as steps to follow" {
  found = traversal(all_of, with_sorted).check_traversal([[5, 6]], [1, 2]) else panic("missed")
  expect "{found}" == """
    broken law: you read back what you wrote
      start with [5, 6]
      write [2, 1]
      expected the targets [2, 1]
      found [1, 2]
    """
}

fn words_in(line: Text) -> List<Text> { line.split_text(", ").map(word => Text(word)) }
fn with_words(_line: Text, words: List<Text>) -> Text { words.join(", ") }

test "a printed counterexample shows where each text begins and ends" {
  found = traversal(words_in, with_words).check_traversal([""], ["x, y"]) else panic("missed")
  expect "{found}" == """
    broken law: you read back what you wrote
      start with ""
      write ["x, y"]
      expected the targets ["x, y"]
      found ["x", "y"]
    """
}

const awkward: List<Text> = ["", " ", "a", "a ", "a, a", `a", "a`, "\n", "a\n  found a", "[a]"]

// Space at the end of a line can't be seen.
fn as_seen(found: Counterexample<Text, Text>) -> Text {
  "{found}".lines().map(line => line.trim_end()).join("\n")
}

fn short_lists() -> List<List<Text>> {
  var lists: List<List<Text>> = [[]]
  for first in awkward {
    lists.push([first])
    for second in awkward { lists.push([first, second]) }
  }

  lists
}

test "no two counterexamples look the same, whichever of their texts differ" {
  plain = Counterexample<Text, Text> {
    law: :read_back,
    whole: "plain",
    writes: [],
    mismatch: :target_count(0),
  }

  var all = awkward.map(whole => Counterexample { ..plain, whole })
  for expected in awkward {
    for found in awkward {
      all.push(Counterexample { ..plain, mismatch: :wholes(expected, found) })
    }
  }

  for list in short_lists() {
    all.push(Counterexample { ..plain, writes: [list] })
    all.push(Counterexample { ..plain, mismatch: :targets(list, ["plain"]) })
    all.push(Counterexample { ..plain, mismatch: :targets(["plain"], list) })
  }

  expect Set.of(all.map(as_seen)).size == all.size
}

test "bytes and Ascii parts print one by one, like any others" {
  bytes = Counterexample<u8, u8> {
    law: :read_back,
    whole: 1,
    writes: [[2, 3]],
    mismatch: :target_count(0),
  }

  expect "{bytes}".contains("start with 1\n  write [2, 3]\n")

  tiles = Counterexample<Ascii, Ascii> {
    law: :read_back,
    whole: '[',
    writes: [['#', '.']],
    mismatch: :target_count(0),
  }

  expect "{tiles}".contains("start with 91\n  write [35, 46]\n")
}

fn itself<T: Owned + Copy>(whole: T) -> T { whole }
fn unchanged<T: Owned + Copy>(take whole: T, _part: T) -> T { whole }

// The package prints a value by putting it in a pair with 0, and trimming that pair's text.
test "a pair that ends in 0 prints in full" {
  found = lens(itself<(Int, Int)>, unchanged<(Int, Int)>).check_lens([(1, 0)], [(2, 0)])
    else panic("missed")
  expect found.steps() == "{found}"
  expect "{found}" == """
    broken law: you read back what you wrote
      start with (1, 0)
      write [(2, 0)]
      expected the targets [(2, 0)]
      found [(1, 0)]
    """
}

test "so does a text that looks like one" {
  found = lens(itself<Text>, unchanged<Text>).check_lens(["(a, 0)"], ["b, 0)"]) else panic("missed")
  expect found.steps() == "{found}"
  expect "{found}" == """
    broken law: you read back what you wrote
      start with "(a, 0)"
      write ["b, 0)"]
      expected the targets ["b, 0)"]
      found ["(a, 0)"]
    """
}

data Bag { counts: Map<Text, Int> }

fn counts_of(bag: Bag) -> Map<Text, Int> { bag.counts }
fn ignoring_counts(take bag: Bag, _counts: Map<Text, Int>) -> Bag { bag }

test "a counterexample at a Map's entry can be printed" {
  arrows = lens(counts_of, ignoring_counts).entry("arrow")
  found = arrows.check_lens([Bag { counts: Map() }], [3]) else panic("missed")
  expect found.steps() == """
    broken law: you read back what you wrote
      start with Bag \{ counts: Map \{} }
      write [some(3)]
      expected the targets [some(3)]
      found [none]
    """
}

// Two counterexamples that between them have the value in every place.
fn holding<T: Owned + Copy>(value: T) -> List<Counterexample<T, T>> {
  read = Counterexample<T, T> {
    law: :read_back,
    whole: value,
    writes: [[value, value]],
    mismatch: :targets([value], [value]),
  }

  [read, Counterexample { ..read, writes: [], mismatch: :wholes(value, value) }]
}

// Their steps, for a value that should print as `text`.
fn steps_with(text: Str) -> List<Text> {
  start = "broken law: you read back what you wrote\n  start with {text}\n"
  [
    "{start}  write [{text}, {text}]\n  expected the targets [{text}]\n  found [{text}]",
    "{start}  expected {text}\n  found {text}",
  ]
}

test "the steps show any whole or part that Stet only prints inside another value" (
  n: Int,
  byte: u8,
) {
  expect holding<Int?>(none).map(found => found.steps()) == steps_with("none")
  expect holding<Int?>(n).map(found => found.steps()) == steps_with("some({n})")
  expect holding(some(some(n))).map(found => found.steps()) == steps_with("some(some({n}))")
  expect holding<(Int?)?>(some(none)).map(found => found.steps()) == steps_with("some(none)")
  expect holding<List<u8>>([byte]).map(found => found.steps()) == steps_with("[{byte}]")
  expect holding<List<u8>?>([byte]).map(found => found.steps()) == steps_with("some([{byte}])")
  expect holding(()).map(found => found.steps()) == steps_with("()")
}

test "a text inside an optional is quoted and escaped" {
  (text, printed) = each(("none", `some("none")`), ("", `some("")`), ("a\"\n", `some("a\"\n")`))
  expect holding<Text?>(text).map(found => found.steps()) == steps_with(printed)
}

fn interpolated<T: Owned + Copy + Shown>(found: Counterexample<T, T>) -> Text { "{found}" }

test "the steps are what any other counterexample prints, even in generic code" (
  found: Counterexample<Text, Text>,
) {
  expect found.steps() == interpolated(found)
}
