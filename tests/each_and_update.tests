// What every step owes the calls that are built on it: `each` and `update` reach each target once
// and in order, and a closure's failure stops them there and comes out unchanged.
import optics { Traversal, identity }
import ./game {
  Loot, Refused, Stats, World, each_enemy, fighter, gold_prism, health_lens, stats_lens,
}

// The targets have to be positive, and all different.
fn expect_reached<P: Traversal<Whole> of Int, Whole: Owned + Copy + Equal>(
  path: P,
  whole: Whole,
  targets: List<Int>,
) {
  expect path.targets(whole) == targets
  expect path.count(whole) == targets.size
  expect path.first(whole) == targets.first()
  expect path.targets(path.modify(whole, target => -target)) == targets.map(target => -target)
  expect path.modify(whole, target => target) == whole

  for at, refused in targets {
    var shown = List<Int>(), reached = List<Int>(), scratch = copy whole
    expect path.each(whole, target => note(edit shown, target, refused)) fails Refused {
      at: refused,
    }

    expect path.update(
      edit scratch,
      (edit target) => note(edit reached, target, refused),
    ) fails Refused { at: refused }
    expect shown == targets[..at + 1] and reached == shown
    expect scratch == whole
  }
}

fn note(edit seen: List<Int>, target: Int, refused: Int) {
  seen.push(target)
  if target == refused { fail Refused { at: target } }
}

const numbers = identity<List<Int>>()
const coins = identity<Map<Text, Int>>()

test "a path made from functions reaches its targets" {
  expect_reached(health_lens, Stats { health: 9, armor: 2 }, [9])
  expect_reached(gold_prism, Loot.gold(4), [4])

  world = World {
    hero: fighter("Ann", 9),
    enemies: [3, 1, 2].map(health => fighter("Rat", health)),
  }

  expect_reached(each_enemy.then(stats_lens).then(health_lens), world, [3, 1, 2])
}

test "a step into a List reaches its targets" {
  list: List<Int> = [3, 1, 2]
  expect_reached(numbers.items(), list, [3, 1, 2])
  expect_reached(numbers.items(), List<Int>(), [])
  expect_reached(numbers.at(1), list, [1])
}

test "a step into a Map reaches its targets" {
  map = Map<Text, Int>.of_pairs([("c", 3), ("a", 1), ("b", 2)])
  expect_reached(coins.values(), map, [3, 1, 2])
  expect_reached(coins.key("a"), map, [1])
  expect_reached(coins.key("z"), map, [])
  expect_reached(coins.entry("a").present(), map, [1])
  expect_reached(coins.entry("z").present(), map, [])
}

test "a step into a wrapper reaches its target" {
  expect_reached(identity<Int>(), 4, [4])
  expect_reached(identity<Int?>().present(), some(4), [4])
  expect_reached(identity<(Int, Int)>().left(), (4, 5), [4])
  expect_reached(identity<(Int, Int)>().right(), (4, 5), [5])
  expect_reached(identity<Frozen<Int>>().frozen(), Frozen.of(4), [4])
}

fn is_odd(number: Int) -> Bool { number % 2 != 0 }

test "plus and filter reach their targets" {
  list: List<Int> = [2, 3, 4, 1, 5]
  expect_reached(numbers.at(3).plus(numbers.at(0)).plus(numbers.at(2)), list, [1, 2, 4])
  expect_reached(numbers.items().filter(is_odd), list, [3, 1, 5])
}

fn is_odd_and_not_zero(number: Int) -> Bool {
  if number == 0 { panic("looked past the first target") }
  is_odd(number)
}

test "first doesn't look past its target" {
  expect numbers.items().filter(is_odd_and_not_zero).first([2, 3, 0]) == 3
}
