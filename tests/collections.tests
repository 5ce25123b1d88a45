import optics { Lens, Traversal, identity }
import ./game { Refused }

type Room = hall | cellar | attic | yard
type Coins = Map<Room, Int>

const numbers = identity<List<Int>>()
const coins = identity<Coins>()

test "items reaches every item, however deep" (rows: List<List<Int>>) {
  cells = identity<List<List<Int>>>().items().items()
  expect cells.targets(rows) == rows.flat_map(row => row)
  expect cells.modify(rows, n => n / 2) == rows.map(row => row.map(n => n / 2))
}

test "at reaches one item" {
  index = each(0..3)
  expect numbers.at(index).targets([0, 10, 20]) == [index * 10]
  expect numbers.at(index).set([0, 10, 20], 7)
    == [0, 1, 2].map(i => if i == index { 7 } else { i * 10 })
}

test "an index that's out of range has no target" {
  outside = numbers.at(each(Int.min_value(), -1, 3, Int.max_value()))
  expect outside.first([0, 10, 20]) is none
  expect outside.set([0, 10, 20], 7) == [0, 10, 20]
}

test "values changes every value, and no key" (map: Coins) {
  expect coins.values().targets(map) == map.values()
  changed = coins.values().modify(map, n => n / 2)
  expect changed.keys() == map.keys()
  expect changed.values() == map.values().map(n => n / 2)
}

test "key changes one value, and never adds one" (map: Coins, room: Room, written: Int) {
  expect coins.key(room).first(map) == map.get(room)
  changed = coins.key(room).set(map, written)
  expect changed.keys() == map.keys()
  expect changed.values() == map.map((key, n) => if key == room { written } else { n })
}

test "entry adds, replaces or removes one key, and keeps the others in order" (
  map: Coins,
  room: Room,
  written: Int?,
) {
  expect coins.entry(room).get(map) == map.get(room)
  changed = coins.entry(room).set(map, written)
  expect changed.get(room) == written
  expect changed.entry_list().filter(entry => entry.key != room)
    == map.entry_list().filter(entry => entry.key != room)

  if written is not none {
    expect changed.keys() == if map.has(room) { map.keys() } else { map.keys() + [room] }
  }
}

test "entry loses no key and keeps their order, even if the closure fails after its edit" {
  size = each(0..=5)
  key = each(0..=5)
  written = each(some(-1), none)
  is_refused = each(false, true)
  before = List.filled_by(size, at => (at, at * 10))

  var expected = before.filter(pair => pair.0 != key)
  if written is some(value) { expected.insert(min(key, size), (key, value)) }

  var map = Map.of_pairs(before), has_failed = false
  identity<Map<Int, Int>>().entry(key).update(edit map, (edit entry) => {
    entry = written
    if is_refused { fail Refused { at: key } }
  }) catch _ {
    has_failed = true
  }

  expect has_failed == is_refused
  expect map.into_list() == expected
}

test "entry tells a missing key from one whose value is none" {
  notes = identity<Map<Text, Int?>>()
  blank: Int? = none
  map = notes.entry("a").set(Map(), some(blank))
  expect map.keys() == ["a"]
  expect notes.entry("a").get(map) is some(value) and value is none
  expect notes.entry("b").get(map) is none
}
