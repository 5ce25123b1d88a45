// Ready-made steps into Lists and Maps. They're methods so that the types of the items and keys are
// inferred from the path so far. To start a path with one, call it on `identity`.

part of optics

// What `items` adds to a path.
pub type Items<Item: Owned + Copy> {}

// Goes on to every item of a List, from first to last.
pub fn Traversal.items<Self: Traversal<Whole> of List<Item>, Whole: Owned + Copy, Item: Owned + Copy>(
  take self,
) -> Then<Whole, Self, Items<Item>> {
  Then { outer: self, inner: Items<Item> {} }
}

pub Items<Item: Owned + Copy> is Traversal<List<Item>> {
  fn each<E>(self, whole: List<Item>, visit: fn(Item) fails E) fails E {
    for item in whole { visit(item) }
  }

  fn update<E>(self, edit whole: List<Item>, change: fn(edit Item) fails E) fails E {
    for edit item in whole { change(edit item) }
  }
}

// What `at` adds to a path.
pub type At<Item: Owned + Copy> { index: Int }

// Goes on to one item of a List. There's no target if the index is negative or past the end.
pub fn Traversal.at<Self: Traversal<Whole> of List<Item>, Whole: Owned + Copy, Item: Owned + Copy>(
  take self,
  index: Int,
) -> Then<Whole, Self, At<Item>> {
  Then { outer: self, inner: At<Item> { index } }
}

pub At<Item: Owned + Copy> is Traversal<List<Item>> {
  fn each<E>(self, whole: List<Item>, visit: fn(Item) fails E) fails E {
    if whole.get(@index) is some(item) { visit(item) }
  }

  fn update<E>(self, edit whole: List<Item>, change: fn(edit Item) fails E) fails E {
    if edit whole.get(@index) is some(item) { change(edit item) }
  }
}

// What `values` adds to a path.
pub type Values<K: Key + Owned + Copy, V: Owned + Copy> {}

// Goes on to every value of a Map, in the Map's order.
pub fn Traversal.values<Self: Traversal<Whole> of Map<K, V>, Whole: Owned + Copy, K: Key + Owned + Copy, V: Owned + Copy>(
  take self,
) -> Then<Whole, Self, Values<K, V>> {
  Then { outer: self, inner: Values<K, V> {} }
}

pub Values<K: Key + Owned + Copy, V: Owned + Copy> is Traversal<Map<K, V>> {
  fn each<E>(self, whole: Map<K, V>, visit: fn(V) fails E) fails E {
    for _, value in whole { visit(value) }
  }

  fn update<E>(self, edit whole: Map<K, V>, change: fn(edit V) fails E) fails E {
    for _, edit value in whole { change(edit value) }
  }
}

// What `key` adds to a path.
pub type AtKey<K: Key + Owned + Copy, V: Owned + Copy> { key: K }

// Goes on to a key's value in a Map. There's no target if the key is missing, so a write never adds
// it.
pub fn Traversal.key<Self: Traversal<Whole> of Map<K, V>, Whole: Owned + Copy, K: Key + Owned + Copy, V: Owned + Copy>(
  take self,
  take key: K,
) -> Then<Whole, Self, AtKey<K, V>> {
  Then { outer: self, inner: AtKey<K, V> { key } }
}

pub AtKey<K: Key + Owned + Copy, V: Owned + Copy> is Traversal<Map<K, V>> {
  fn each<E>(self, whole: Map<K, V>, visit: fn(V) fails E) fails E {
    if whole.get(@key) is some(value) { visit(value) }
  }

  fn update<E>(self, edit whole: Map<K, V>, change: fn(edit V) fails E) fails E {
    if edit whole.get(@key) is some(value) { change(edit value) }
  }
}

// What `entry` adds to a path.
pub type Entry<K: Key + Owned + Copy, V: Owned + Copy> { key: K }

// Goes on to a key's value in a Map as an optional, which makes it a lens. Writing a value for a
// missing key adds it at the end, and writing none removes the key. It's lawful by `==`, which
// ignores a Map's order. The other keys stay in order, so a removal visits all of them.
pub fn Traversal.entry<Self: Traversal<Whole> of Map<K, V>, Whole: Owned + Copy, K: Key + Owned + Copy, V: Owned + Copy>(
  take self,
  take key: K,
) -> Then<Whole, Self, Entry<K, V>> {
  Then { outer: self, inner: Entry<K, V> { key } }
}

pub Entry<K: Key + Owned + Copy, V: Owned + Copy> is Traversal<Map<K, V>>, Lens<Map<K, V>> {
  fn each<E>(self, whole: Map<K, V>, visit: fn(V?) fails E) fails E { visit(whole.get(@key)) }

  fn update<E>(self, edit whole: Map<K, V>, change: fn(edit V?) fails E) fails E {
    // The value is moved out of the Map and back, since `change` may remove it and a copy could be
    // large.
    position = whole.position(@key) else whole.size
    var entry = whole.swap_remove(@key)
    change(edit entry) catch e {
      @put_back(edit whole, position, entry)
      fail e
    }

    @put_back(edit whole, position, entry)
  }
}

// Restores a Map's order after `swap_remove` took the key from `position`, and moved the last entry
// into the gap. The key goes back there too, unless `entry` is none.
fn Entry.put_back<K: Key + Owned + Copy, V: Owned + Copy>(
  self,
  edit map: Map<K, V>,
  position: Size,
  take entry: V?,
) {
  was_last = position >= map.size
  if take entry is some(value) {
    map[@key] = value
    if not was_last { swap_with_last(edit map, position) }
  } else if not was_last {
    move_to_end(edit map, position)
  }
}

// These two change a Map's order, and nothing else.

fn swap_with_last<K: Key + Owned + Copy, V: Owned + Copy>(edit map: Map<K, V>, position: Size) {
  require position < map.size
  claim every other: K { identical(map.get(other), (old map).get(other)) }

  key = copy map.key_at(position)
  value = map.swap_remove(key) else panic("a Map doesn't have the key that it just gave")
  map.put(key, value)
}

fn move_to_end<K: Key + Owned + Copy, V: Owned + Copy>(edit map: Map<K, V>, position: Size) {
  require position < map.size
  claim every other: K { identical(map.get(other), (old map).get(other)) }

  var entries = replace(edit map, Map()).into_list()
  moved = entries.remove(position)
  entries.push(moved)
  map = Map.of_pairs(entries)
}
