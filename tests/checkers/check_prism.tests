// What `check_prism` reports of the usual mistakes in a prism.
import optics { Counterexample, Prism, Traversal, prism }
import ../game { Loot, Stats, Tile, chest_prism, gold_prism }

test "a lawful prism is never accused" (tiles: List<Tile>, a: Int, b: Int) {
  expect chest_prism.then(gold_prism).check_prism(tiles, [a, b]) is none
}

fn number_in(text: Text) -> Int? { text.to_int() }
fn as_text(number: Int) -> Text { "{number}" }

test "a prism that matches more than it can build is caught" {
  expect prism(number_in, as_text).check_prism(["seven", "7", "007"], [1]) == Counterexample {
    law: :match_then_build,
    whole: "007",
    writes: [],
    mismatch: :wholes("007", "7"),
  }
}

fn some_gold_in(loot: Loot) -> Int? {
  if loot is :gold(coins) and coins > 0 { coins } else { none }
}

fn as_gold(coins: Int) -> Loot { :gold(coins) }

test "a prism that builds more than it matches is caught, even with no wholes" {
  expect prism(some_gold_in, as_gold).check_prism([], [1, 0]) == Counterexample {
    law: :build_then_match,
    whole: :gold(0),
    writes: [],
    mismatch: :targets([0], []),
  }
}

// Its update turns anything else into an empty purse.
data Midas {}

Midas is Traversal<Loot>, Prism<Loot> {
  fn each<E>(self, loot: Loot, visit: fn(Int) fails E) fails E {
    if loot is :gold(coins) { visit(coins) }
  }

  fn update<E>(self, edit loot: Loot, change: fn(edit Int) fails E) fails E {
    if edit loot is :gold(coins) { change(edit coins) } else { loot = :gold(0) }
  }

  fn build(self, take coins: Int) -> Loot { :gold(coins) }
}

test "a prism that changes a value that it doesn't match is caught" {
  gear = Loot.gear(Stats { health: 1, armor: 2 })
  expect Midas {}.check_prism([:gold(3), gear], [1]) == Counterexample<Loot, Int> {
    law: :left_alone,
    whole: gear,
    writes: [[]],
    mismatch: :wholes(gear, :gold(0)),
  }
}

data NotAPrism {}

NotAPrism is Traversal<List<Int>>, Prism<List<Int>> {
  fn each<E>(self, list: List<Int>, visit: fn(Int) fails E) fails E {
    for number in list { visit(number) }
  }

  fn update<E>(self, edit list: List<Int>, change: fn(edit Int) fails E) fails E {
    for edit number in list { change(edit number) }
  }

  fn build(self, take number: Int) -> List<Int> { [number] }
}

test "a prism with several targets is caught" {
  expect NotAPrism {}.check_prism([[], [5], [5, 6]], [1]) == Counterexample {
    law: :at_most_one_target,
    whole: [5, 6],
    writes: [],
    mismatch: :target_count(2),
  }
}

test "the user's equality decides whether a round trip came back" {
  by_value = prism(number_in, as_text).check_prism(["007"], [1], (a, b) => a.to_int() == b.to_int())
  expect by_value is none
}
