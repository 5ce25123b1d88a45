import optics { Lens, Traversal, identity, lens }
import ./game { Refused, Stats, World, fighter, health_lens, hero_lens, stats_lens }

const hero_health = hero_lens.then(stats_lens).then(health_lens)

fn with_hero_health(world: World, health: Int) -> World {
  var changed = world
  changed.hero.stats.health = health
  changed
}

test "joined lenses reach a nested part" (world: World, written: Int) {
  expect hero_health.get(world) == world.hero.stats.health
  expect hero_health.set(world, written) == with_hero_health(world, written)
}

test "it doesn't matter which two are joined first" (world: World, written: Int) {
  regrouped = hero_lens.then(stats_lens.then(health_lens))
  expect regrouped.get(world) == hero_health.get(world)
  expect regrouped.set(world, written) == hero_health.set(world, written)
}

test "identity adds nothing at either end" (stats: Stats, written: Int) {
  padded = identity<Stats>().then(health_lens).then(identity<Int>())
  expect padded.get(stats) == stats.health
  expect padded.set(stats, written) == health_lens.set(stats, written)
}

fn heal(world: World, health: any Traversal<World> of Int) -> World {
  health.modify(world, points => points + 5)
}

test "a function can take any path between two types" {
  world = World { hero: fighter("Ann", 9), enemies: [] }
  expect heal(world, hero_health).hero == fighter("Ann", 14)
}

test "a failure comes out through every layer" {
  world = World { hero: fighter("Ann", 9), enemies: [] }
  expect hero_health.modify(world, at => fail Refused { at }) fails Refused { at: 9 }
}

fn health_and_stats(world: World, stats: any Traversal<World> of Stats) -> (Int?, Stats?) {
  (stats.then(health_lens).first(world), stats.first(world))
}

test "a function can extend a path that it's given, and still use the original" (world: World) {
  stats = world.hero.stats
  expect health_and_stats(world, hero_lens.then(stats_lens)) == (stats.health, stats)
}

fn same(number: Int) -> Int { number }
fn replaced(_number: Int, given: Int) -> Int { given }

const step = lens(same, replaced)

// The compiler refuses one more step, so this fails if a change nests a path's types more deeply.
test "a chain can have 26 steps with no brackets" {
  path = step
    .then(step)
    .then(step)
    .then(step)
    .then(step)
    .then(step)
    .then(step)
    .then(step)
    .then(step)
    .then(step)
    .then(step)
    .then(step)
    .then(step)
    .then(step)
    .then(step)
    .then(step)
    .then(step)
    .then(step)
    .then(step)
    .then(step)
    .then(step)
    .then(step)
    .then(step)
    .then(step)
    .then(step)
    .then(step)
  expect path.get(1) == 1 and path.set(1, 2) == 2
}

test "a longer one can be made of groups" {
  eight = step.then(step).then(step).then(step).then(step).then(step).then(step).then(step)
  path = eight.then(eight).then(eight).then(eight)
  expect path.get(1) == 1 and path.set(1, 2) == 2
}
