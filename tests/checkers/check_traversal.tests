// What `check_traversal` reports of the usual mistakes in a traversal.
import optics { Counterexample, Traversal, identity, lens, traversal }
import ../game { Stats, World, each_enemy, health_lens, hero_lens, stats_lens }
import ./lists { all_of, numbers, with_sorted }

test "a lawful traversal is never accused" (worlds: List<World>, a: Int, b: Int) {
  everyone = hero_lens.plus(each_enemy).then(stats_lens).then(health_lens)
  expect everyone.check_traversal(worlds, [a, b]) is none
}

fn with_distinct(_list: List<Int>, parts: List<Int>) -> List<Int> { Set.of(parts).keys() }

test "a traversal that reorders its targets is caught" {
  expect traversal(all_of, with_sorted).check_traversal([[5, 6]], [1, 2]) == Counterexample {
    law: :read_back,
    whole: [5, 6],
    writes: [[2, 1]],
    mismatch: :targets([2, 1], [1, 2]),
  }
}

test "a traversal that merges equal targets is caught" {
  expect traversal(all_of, with_distinct).check_traversal([[5, 6]], [1, 2])?.mismatch
    == :targets([1, 1], [1])
}

fn is_positive(number: Int) -> Bool { number > 0 }

test "a filter is caught only by a sample that fails its test" {
  positives = numbers.items().filter(is_positive)
  expect positives.check_traversal([[5, -6]], [1, 2]) is none
  expect positives.check_traversal([[5, -6]], [1, 0])?.mismatch == :targets([0], [])
}

fn health_in(stats: Stats) -> List<Int> { [stats.health] }

fn with_health_and_rust(stats: Stats, parts: List<Int>) -> Stats {
  Stats { health: parts[0], armor: if parts[0] == stats.health { stats.armor } else { 0 } }
}

test "a traversal that touches something else is caught" {
  stats = Stats { health: 9, armor: 2 }
  expect traversal(health_in, with_health_and_rust).check_traversal([stats], [1, 2])
    == Counterexample {
      law: :only_targets,
      whole: stats,
      writes: [[1], [9]],
      mismatch: :wholes(stats, Stats { health: 9, armor: 0 }),
    }
}

// Its update forgets the last item.
data Forgetful {}

Forgetful is Traversal<List<Int>> {
  fn each<E>(self, list: List<Int>, visit: fn(Int) fails E) fails E {
    for number in list { visit(number) }
  }

  fn update<E>(self, edit list: List<Int>, change: fn(edit Int) fails E) fails E {
    for at in 0..list.size - 1 { change(edit list[at]) }
  }
}

test "a path whose each and update disagree is caught, even with no parts to write" {
  expect Forgetful {}.check_traversal([[], [5, 6]], []) == Counterexample {
    law: :same_targets,
    whole: [5, 6],
    writes: [],
    mismatch: :targets([5, 6], [5]),
  }
}

test "no samples give no counterexample" { expect Forgetful {}.check_traversal([], [1]) is none }

fn armor_of(stats: Stats) -> Int { stats.armor }
fn with_armor(stats: Stats, armor: Int) -> Stats { Stats { ..stats, armor } }
fn is_alive(stats: Stats) -> Bool { stats.health > 0 }

test "plus is unlawful if one side writes what the other's filter tests, and that's caught" {
  everyone = identity<List<Stats>>().items()
  all_health = everyone.then(health_lens)
  living_armor = everyone.filter(is_alive).then(lens(armor_of, with_armor))
  fallen: List<Stats> = [Stats { health: 0, armor: 1 }]
  mixed = fallen + [Stats { health: 3, armor: 1 }]
  expect all_health.check_traversal([mixed], [0, 5]) is none
  expect living_armor.check_traversal([mixed], [0, 5]) is none

  both = all_health.plus(living_armor)
  expect both.targets(fallen) == [0]
  expect both.set(fallen, 5) == [Stats { health: 5, armor: 5 }]
  expect both.check_traversal([fallen], [5])?.mismatch == :targets([5], [5, 5])
}
