// No ready-made step copies the value that it passes through. test/large_values.sh builds and runs
// this, since a test's build makes copies that an optimized one leaves out.
import optics { Traversal, identity }

// Copying a list this long for each of its items would take hours, and not copying takes a moment.
const size = 1_000_000
const time_limit = 5s

// Reads and writes each item of the path's targets, in every way, and says if that was quick.
fn edits_are_quick<P: Traversal<Whole> of List<Int>, Whole: Owned + Copy>(
  step: Str,
  path: P,
  take whole: Whole,
) -> Bool {
  start = Clock.monotonic()
  var current = whole
  for index in 0..size {
    item = path.at(index)
    current = item.set(current, 1)
    current = item.modify(current, number => number * 2)
    item.update(edit current, (edit number) => number += 1)
    if item.first(current) != 3 or item.targets(current).size != item.count(current) {
      panic("a step gave a wrong answer")
    }

    if index % 100 == 0 and Clock.monotonic() - start > time_limit {
      Log.line("{step} only got through {index} of {size} items")
      return false
    }
  }

  true
}

fn has_items(list: List<Int>) -> Bool { not list.is_empty() }

fn main() -> u8 {
  list = List.filled(size, 0)
  rows: List<List<Int>> = [list, list]
  map = Map.of([0, 1, 2], key => (key, list))
  into_rows = identity<List<List<Int>>>()
  into_map = identity<Map<Int, List<Int>>>()
  into_pair = identity<(List<Int>, List<Int>)>()

  verdicts = [
    edits_are_quick("identity", identity<List<Int>>(), list),
    edits_are_quick("items", into_rows.items(), rows),
    edits_are_quick("at", into_rows.at(1), rows),
    edits_are_quick("plus", into_rows.at(0).plus(into_rows.at(1)), rows),
    edits_are_quick("filter", into_rows.items().filter(has_items), rows),
    edits_are_quick("values", into_map.values(), map),
    edits_are_quick("key", into_map.key(0), map),
    edits_are_quick("entry", into_map.entry(0).present(), map),
    edits_are_quick("present", identity<List<Int>?>().present(), some(list)),
    edits_are_quick("left", into_pair.left(), (list, list)),
    edits_are_quick("right", into_pair.right(), (list, list)),
    edits_are_quick("frozen", identity<Frozen<List<Int>>>().frozen(), Frozen.of(list)),
  ]

  if verdicts.has(false) { 1 } else { 0 }
}
