// A loop of small updates to a large value is only quick if none of them copies that value.
// large_values.stet tries every step.
import optics { Traversal, identity }
import sim

test "changing one item of a key's list through entry doesn't copy the list" {
  var scores = Map<Text, List<Int>>.of_pairs([("Ann", List.filled(100_000, 0)), ("Bo", [0])])
  first_score = identity<Map<Text, List<Int>>>().entry("Ann").present().at(0)
  bytes = sim.bytes_allocated(() => first_score.update(edit scores, (edit score) => score += 1))
  expect scores["Ann"][0] == 1
  expect bytes < 1000
}

fn bytes_to_remove(key: Int, list: List<Int>) -> Int {
  var lists = Map.of([0, 1, 2], each_key => (each_key, list))
  sim.bytes_allocated(() => lists = identity<Map<Int, List<Int>>>().entry(key).set(lists, none))
}

test "removing a key through entry copies no value" {
  key = each(0..3)
  expect bytes_to_remove(key, List.filled(10_000, 0)) == bytes_to_remove(key, [0])
}
