import optics { Traversal, traversal }
import ./game {
  Fighter, Refused, World, each_enemy, fighter, health_lens, hero_lens, name_lens, stats_lens,
}

const fighter_health = stats_lens.then(health_lens)
const enemy_health = each_enemy.then(fighter_health)

fn skirmish() -> World {
  World {
    hero: fighter("Ann", 9),
    enemies: [fighter("Rat", 1), fighter("Orc", 7), fighter("Rat", 3)],
  }
}

test "a traversal reads its targets in order" (world: World) {
  healths = world.enemies.map(enemy => enemy.stats.health)
  expect enemy_health.targets(world) == healths
  expect enemy_health.count(world) == healths.size
  expect enemy_health.first(world) == healths.first()
}

test "a traversal touches only its targets" (world: World) {
  var expected = world
  for edit enemy in expected.enemies { enemy.stats.health /= 2 }
  expect enemy_health.modify(world, points => points / 2) == expected
}

test "a failure stops the walk, and modify then keeps none of its changes" {
  var world = skirmish(), seen = List<Int>()
  world = enemy_health.modify(world, at => {
    seen.push(at)
    if at == 7 { fail Refused { at } }
    0
  }) catch _ {
    world
  }

  expect seen == [1, 7] and world == skirmish()
}

fn no_parts(_number: Int) -> List<Int> { [] }
fn with_first(_number: Int, parts: List<Int>) -> Int { parts[0] }

test "a whole with no targets isn't rebuilt" {
  expect traversal(no_parts, with_first).set(3, 8) == 3
}

test "plus reaches the targets of both paths" {
  everyone = hero_lens.plus(each_enemy).then(fighter_health)
  expect everyone.targets(skirmish()) == [9, 1, 7, 3]

  var world = skirmish(), next = 0
  everyone.update(edit world, (edit points) => {
    points = next
    next += 1
  })

  expect world.hero == fighter("Ann", 0)
  expect world.enemies == [fighter("Rat", 1), fighter("Orc", 2), fighter("Rat", 3)]
}

fn is_named(fighter: Fighter, name: Str) -> Bool { fighter.name == name }

test "filter skips the targets that fail its test" {
  rats = each_enemy.filter(is_named(_, "Rat"))
  expect rats.then(name_lens).targets(skirmish()) == ["Rat", "Rat"]
  expect enemy_health.targets(rats.then(fighter_health).set(skirmish(), 0)) == [0, 7, 0]
}

fn plus_of<Whole: Owned + Copy, Front: Traversal<Whole>, Back: Traversal<Whole> of Front.Part>(
  front: Front,
  back: Back,
) -> optics.Plus<Whole, Front, Back> {
  front.plus(back)
}

type Itself = optics.Identity<Int>
type ThreeTimes = optics.Plus<Int, optics.Plus<Int, Itself, Itself>, Itself>

test "a user can name the type that plus returns" {
  itself = optics.identity<Int>()
  path: ThreeTimes = plus_of<Int, Itself, Itself>(itself, itself).plus<Itself>(itself)
  expect path.targets(7) == [7, 7, 7]
}
