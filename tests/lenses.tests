import optics { Lens, Traversal }
import ./game { Fighter, Refused, Stats, fighter, health_lens, name_lens }

test "a lens reads and writes its part, and no other" (stats: Stats, written: Int) {
  expect health_lens.get(stats) == stats.health
  expect health_lens.set(stats, written) == Stats { health: written, armor: stats.armor }
}

test "an update leaves the original as it was" {
  ann = fighter("Ann", 9)
  expect name_lens.set(ann, "Bo") == fighter("Bo", 9)
  expect name_lens.modify(ann, text => text + "a") == fighter("Anna", 9)
  expect ann == fighter("Ann", 9)
}

test "a variable can be updated in place" {
  var ann = fighter("Ann", 9)
  name_lens.update(edit ann, (edit text) => text.add("e"))
  expect ann == fighter("Anne", 9)
}

test "a closure's failure reaches the caller" {
  stats = Stats { health: 9, armor: 2 }
  expect health_lens.modify(stats, at => fail Refused { at }) fails Refused { at: 9 }
  expect health_lens.each(stats, at => fail Refused { at }) fails Refused { at: 9 }
}

data Name {}

Name is Traversal<Fighter>, Lens<Fighter> {
  fn each<E>(self, fighter: Fighter, visit: fn(Text) fails E) fails E { visit(fighter.name) }

  fn update<E>(self, edit fighter: Fighter, change: fn(edit Text) fails E) fails E {
    change(edit fighter.name)
  }
}

test "a type of the user's own can be a lens" (anyone: Fighter, written: Text) {
  expect Name {}.get(anyone) == anyone.name
  expect Name {}.set(anyone, written) == Fighter { ..anyone, name: written }
}
