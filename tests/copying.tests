// A loop of small updates to a large value is only quick if none of them copies that value.
import optics { Traversal, identity }
import sim

test "changing one item of a key's list through entry doesn't copy the list" {
  var scores = Map<Text, List<Int>>.of_pairs([("Ann", List.filled(100_000, 0)), ("Bo", [0])])
  first_score = identity<Map<Text, List<Int>>>().entry("Ann").present().at(0)
  bytes = sim.bytes_allocated(() => first_score.update(edit scores, (edit score) => score += 1))
  expect scores["Ann"][0] == 1
  expect bytes < 1000
}
