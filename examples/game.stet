// A game that updates its world through paths, and keeps an earlier world for undo.
import optics { Lens, Traversal, lens, prism }

type Status = well | poisoned(turns: Int)
data Fighter { name: Text, health: Int, status: Status }
data World { hero: Fighter, enemies: List<Fighter> }

// Each pair of functions takes one layer apart, and rebuilds it.
fn hero_of(world: World) -> Fighter { world.hero }
fn with_hero(take world: World, take hero: Fighter) -> World { World { ..world, hero } }

fn health_of(fighter: Fighter) -> Int { fighter.health }
fn with_health(take fighter: Fighter, health: Int) -> Fighter { Fighter { ..fighter, health } }

fn status_of(fighter: Fighter) -> Status { fighter.status }
fn with_status(take fighter: Fighter, status: Status) -> Fighter { Fighter { ..fighter, status } }

fn poison_in(status: Status) -> Int? {
  if status is :poisoned(turns) { turns } else { none }
}

fn poisoned_for(turns: Int) -> Status { :poisoned(turns) }

// A function that returns the list may have to copy it, but a type reaches it where it lies.
data Enemies {}

Enemies is Traversal<World>, Lens<World> {
  fn each<E>(self, world: World, visit: fn(List<Fighter>) fails E) fails E { visit(world.enemies) }

  fn update<E>(self, edit world: World, change: fn(edit List<Fighter>) fails E) fails E {
    change(edit world.enemies)
  }
}

const everyone = lens(hero_of, with_hero).plus(Enemies {}.items())
const health_lens = lens(health_of, with_health)
const status_lens = lens(status_of, with_status)
const poison_turns = status_lens.then(prism(poison_in, poisoned_for))

fn is_poisoned(fighter: Fighter) -> Bool { poison_turns.first(fighter) is not none }

fn after_turn(world: World) -> World {
  hurt = everyone.filter(is_poisoned).then(health_lens).modify(world, health => health - 2)
  waned = everyone.then(poison_turns).modify(hurt, turns => turns - 1)
  everyone.then(status_lens)
    .modify(waned, status => if status is :poisoned(0) { :well } else { status })
}

fn show(title: Str, world: World) {
  fighters = everyone.targets(world).map(one => "{one.name} {one.health} {one.status}")
  Console.print("{title}: {fighters.join(", ")}")
}

// A tempting mistake: a setter that enforces a rule of the game.
fn with_capped_health(take fighter: Fighter, health: Int) -> Fighter {
  Fighter { ..fighter, health: min(health, 20) }
}

fn main() {
  start = World {
    hero: Fighter { name: "Ann", health: 20, status: :poisoned(1) },
    enemies: [
      Fighter { name: "Rat", health: 3, status: :well },
      Fighter { name: "Orc", health: 12, status: :well },
    ],
  }

  stung = Enemies {}.at(1).then(status_lens).set(start, :poisoned(2))
  show("Ann stings", stung)
  show("A turn later", after_turn(stung))
  show("Undone", start)

  if lens(health_of, with_capped_health).check_lens(start.enemies, [0, 25]) is some(fault) {
    Console.print("{fault}")
  }
}
