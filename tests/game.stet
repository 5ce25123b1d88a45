// A user's types and paths, which the other tests share.
import optics { lens, prism, traversal }

pub data Stats { health: Int, armor: Int }
pub data Fighter { name: Text, stats: Stats }
pub data World { hero: Fighter, enemies: List<Fighter> }
pub type Loot = gold(Int) | gear(Stats)
pub type Tile = floor | chest(Loot)

// A failure for closures to stop with.
pub data Refused { at: Int }

pub fn fighter(name: Str, health: Int) -> Fighter {
  Fighter { name, stats: Stats { health, armor: 2 } }
}

fn health_of(stats: Stats) -> Int { stats.health }
fn with_health(stats: Stats, health: Int) -> Stats { Stats { ..stats, health } }
pub const health_lens = lens(health_of, with_health)

fn name_of(fighter: Fighter) -> Text { fighter.name }
fn with_name(take fighter: Fighter, take name: Text) -> Fighter { Fighter { ..fighter, name } }
pub const name_lens = lens(name_of, with_name)

fn stats_of(fighter: Fighter) -> Stats { fighter.stats }
fn with_stats(take fighter: Fighter, stats: Stats) -> Fighter { Fighter { ..fighter, stats } }
pub const stats_lens = lens(stats_of, with_stats)

fn hero_of(world: World) -> Fighter { world.hero }
fn with_hero(take world: World, take hero: Fighter) -> World { World { ..world, hero } }
pub const hero_lens = lens(hero_of, with_hero)

fn gold_in(loot: Loot) -> Int? {
  if loot is :gold(coins) { coins } else { none }
}

fn as_gold(coins: Int) -> Loot { :gold(coins) }
pub const gold_prism = prism(gold_in, as_gold)

fn gear_in(loot: Loot) -> Stats? {
  if loot is :gear(stats) { stats } else { none }
}

fn as_gear(stats: Stats) -> Loot { :gear(stats) }
pub const gear_prism = prism(gear_in, as_gear)

fn loot_in(tile: Tile) -> Loot? {
  if tile is :chest(loot) { loot } else { none }
}

fn as_chest(take loot: Loot) -> Tile { :chest(loot) }
pub const chest_prism = prism(loot_in, as_chest)

fn enemies_of(world: World) -> List<Fighter> { world.enemies }

fn with_enemies(take world: World, take enemies: List<Fighter>) -> World {
  World { ..world, enemies }
}

pub const each_enemy = traversal(enemies_of, with_enemies)
