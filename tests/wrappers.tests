import optics { Lens, Prism, Traversal, identity }
import ./game { Refused, Stats, health_lens }

test "present reaches a value that's there, and never adds one" (number: Int?, written: Int) {
  present = identity<Int?>().present()
  expect present.first(number) == number
  expect present.set(number, written) == number.map(_ => written)
  expect present.build(written) == written
}

test "left and right each reach one half of a pair" (number: Int, text: Text) {
  pair = identity<(Int, Text)>()
  expect pair.left().get((number, text)) == number
  expect pair.right().get((number, text)) == text
  expect pair.left().set((number, text), 7) == (7, text)
  expect pair.right().set((number, text), "new") == (number, "new")
}

test "an update through frozen isn't seen by the value's other owners" {
  health = identity<Frozen<Stats>>().frozen().then(health_lens)
  var current = Frozen.of(Stats { health: 9, armor: 2 })
  history = [current]
  health.update(edit current, (edit points) => points -= 4)
  expect current.value == Stats { health: 5, armor: 2 }
  expect health.get(history[0]) == 9
}

test "an update through frozen that fails isn't seen by the value's other owners either" {
  numbers = identity<Frozen<List<Int>>>().frozen().items()
  var current = Frozen<List<Int>>.of([1, 2])
  history = [current]
  expect numbers.update(edit current, (edit number) => {
    if number == 2 { fail Refused { at: number } }
    number = 0
  }) fails Refused { at: 2 }

  expect numbers.targets(current) == [0, 2]
  expect numbers.targets(history[0]) == [1, 2]
}
