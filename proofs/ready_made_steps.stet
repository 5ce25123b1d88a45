// The ready-made steps reach their targets, and touch nothing else. As in function_paths.stet, a
// claim on a call that may loop is on a function that does nothing but make it.

part of proved

pub fn read_items(list: List<Int>) -> List<Int> {
  claim result == list

  optics.identity<List<Int>>().items().targets(list)
}

pub fn write_items(list: List<Int>, write: Write) -> List<Int> {
  claim result == list.map(item => write.applied_to(item))

  write.through(optics.identity<List<Int>>().items(), list)
}

pub proof fn items_then_a_lens_writes_in_each_item(list: List<Int>, inner: AnyLens, part: Int) {
  claim optics.identity<List<Int>>().items().then(inner).set(list, part)
    == list.map(item => inner.set(item, part))
}

pub proof fn at_reads_its_item(list: List<Int>, index: Int) {
  claim optics.identity<List<Int>>().at(index).first(list) == list.get(index)
}

pub fn write_at(list: List<Int>, index: Int, write: Write) -> List<Int> {
  claim result.size == list.size
  claim every i in 0..list.size {
    result[i] == if i == index { write.applied_to(list[i]) } else { list[i] }
  }

  write.through(optics.identity<List<Int>>().at(index), list)
}

pub fn write_values(map: Map<Int, Int>, write: Write) -> Map<Int, Int> {
  claim every key: Int {
    result.get(key) == map.get(key).map(value => write.applied_to(value))
  }

  write.through(optics.identity<Map<Int, Int>>().values(), map)
}

pub proof fn key_reads_its_value(map: Map<Int, Int>, key: Int) {
  claim optics.identity<Map<Int, Int>>().key(key).first(map) == map.get(key)
}

pub fn write_key(map: Map<Int, Int>, key: Int, write: Write) -> Map<Int, Int> {
  claim result.get(key) == map.get(key).map(value => write.applied_to(value))
  claim every other: Int { other == key or result.get(other) == map.get(other) }

  write.through(optics.identity<Map<Int, Int>>().key(key), map)
}

pub proof fn entry_touches_one_key(map: Map<Int, Int>, key: Int, part: Int?, other: Int) {
  spec entry = optics.identity<Map<Int, Int>>().entry(key)

  claim entry.get(map) == map.get(key)
  claim entry.set(map, part).get(other) == if other == key { part } else { map.get(other) }
}

pub data Test { passes: fn(Int) -> Bool }

pub fn write_filtered(list: List<Int>, test: Test, write: Write) -> List<Int> {
  claim result == list.map(item => if test.passes(item) { write.applied_to(item) } else { item })

  write.through(optics.identity<List<Int>>().items().filter(test.passes), list)
}

pub fn write_both(
  front: TraversalFunctions<Row, Int>,
  back: TraversalFunctions<Row, Int>,
  whole: Row,
  write: Write,
) -> Row {
  claim result == after_write(back, after_write(front, whole, write), write)

  write.through(front.path().plus(back.path()), whole)
}
