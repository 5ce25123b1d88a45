// `==` ignores a Map's order, so a path that goes by that order tells equal values apart. Joining
// it to another lawful path may then give an unlawful one.
import optics { Counterexample, Lens, Traversal, identity, lens }

type Scores = Map<Text, Int>
data Game { scores: Scores }

fn scores(ann: Int, bob: Int) -> Scores { Map.of_pairs([("ann", ann), ("bob", bob)]) }

fn scores_of(whole: Game) -> Scores { whole.scores }
fn with_scores(_whole: Game, take given: Scores) -> Game { Game { scores: given } }

fn with_ranked_scores(_whole: Game, take given: Scores) -> Game {
  Game { scores: Map.of_pairs(given.into_list().sorted_by(pair => -i128(pair.1))) }
}

const game = Game { scores: scores(5, 1) }
const ranked = lens(scores_of, with_ranked_scores)
const unranked = lens(scores_of, with_scores)

fn same_in_order(a: Scores, b: Scores) -> Bool { a == b and a.keys() == b.keys() }

test "a lens that sorts a Map is lawful, unless the equality compares the order" {
  expect ranked.check_lens([game], [scores(5, 9)]) is none
  expect ranked.check_lens([game], [scores(5, 9)], same_part: same_in_order)?.law == :read_back
}

test "joined to the values, which go by that order, it's unlawful and that's caught" {
  expect ranked.values().check_traversal([game], [5, 9]) == Counterexample {
    law: :read_back,
    whole: game,
    writes: [[5, 9]],
    mismatch: :targets([5, 9], [9, 5]),
  }
}

test "joined to a key, it's lawful" {
  expect ranked.key("bob").check_traversal([game], [5, 9]) is none
}

test "a lens that doesn't sort is lawful when it's joined to the values" {
  path = unranked.values()
  expect path.targets(path.modify(game, score => 10 - score)) == [5, 9]
  expect path.check_traversal([game], [5, 9]) is none
}

data Roster { pairs: List<(Text, Int)> }

fn map_of(roster: Roster) -> Scores { Map.of_pairs(roster.pairs) }
fn with_map(_roster: Roster, take map: Scores) -> Roster { Roster { pairs: map.into_list() } }

const as_map = lens(map_of, with_map)

test "it may be the first path that tells equal Maps apart" {
  roster = Roster { pairs: [("ann", 5), ("bob", 1)] }
  expect as_map.check_lens([roster], [scores(5, 9)]) is none
  expect as_map.entry("ann").check_lens([roster], [none, 5]) == Counterexample<Roster, Int?> {
    law: :last_write_wins,
    whole: roster,
    writes: [[none], [5]],
    mismatch: :wholes(roster, Roster { pairs: [("bob", 1), ("ann", 5)] }),
  }
}

type Player = ann | bob | cy

test "a join is lawful by an equality whose equal Maps neither path tells apart" (
  drawn: List<(Player, Int)>,
  player: Player,
  a: Int,
  b: Int,
) {
  map: Scores = Map.of(drawn, pair => (Text(pair.0.name), pair.1))
  games = [Game { scores: map }]

  // These three go by a key, so `==` will do.
  expect ranked.key(player.name).check_traversal(games, [a, b]) is none
  expect ranked.entry(player.name).check_lens(games, [none, a, b]) is none
  two_keys = identity<Scores>().key("ann").plus(identity<Scores>().key("cy"))
  expect ranked.then(two_keys).check_traversal(games, [a, b]) is none

  // These two go by the order, and each of their steps is lawful by an equality that compares it.
  expect as_map.values().check_traversal([with_map(Roster { pairs: [] }, map)], [a, b]) is none
  expect unranked.values()
      .check_traversal(games, [a, b], same_whole: (p, q) => same_in_order(p.scores, q.scores))
    is none
}
