import optics { Prism, Traversal, identity }
import ./game { Loot, Refused, Stats, Tile, chest_prism, gear_prism, gold_prism, health_lens }

test "a prism reads, writes and builds its case" (coins: Int, written: Int) {
  expect gold_prism.first(:gold(coins)) == coins
  expect gold_prism.set(:gold(coins), written) == :gold(written)
  expect gold_prism.build(coins) == :gold(coins)
}

test "a prism that doesn't match leaves the value alone" (stats: Stats, written: Int) {
  gear = Loot.gear(stats)
  expect gold_prism.first(gear) is none
  expect gold_prism.set(gear, written) == gear
  expect gold_prism.modify(gear, at => fail Refused { at }) == gear
}

test "two prisms make a prism, which matches only if both do" (tile: Tile, written: Int) {
  treasure = chest_prism.then(gold_prism)
  expect treasure.build(written) == :chest(:gold(written))
  if tile is :chest(:gold(coins)) {
    expect treasure.first(tile) == coins
    expect treasure.set(tile, written) == :chest(:gold(written))
  } else {
    expect treasure.first(tile) is none
    expect treasure.set(tile, written) == tile
  }
}

test "a lens can follow a prism" {
  bonus = gear_prism.then(health_lens)
  expect bonus.set(:gear(Stats { health: 1, armor: 2 }), 7) == :gear(Stats { health: 7, armor: 2 })
  expect bonus.set(:gold(3), 7) == :gold(3)
}

expect identity<Loot>().then(gold_prism).build(4) == :gold(4)
