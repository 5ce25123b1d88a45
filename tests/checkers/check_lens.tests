// What `check_lens` reports of the usual mistakes in a lens.
import optics { Counterexample, Lens, Traversal, identity, lens }
import runtime
import sim
import tasks
import ../game { Stats, World, health_lens, hero_lens, stats_lens }

const sample = Stats { health: 9, armor: 2 }

test "a lawful lens is never accused" (worlds: List<World>, a: Int, b: Int) {
  expect hero_lens.then(stats_lens).then(health_lens).check_lens(worlds, [a, b]) is none
}

test "entry is a lawful lens" (maps: List<Map<Bool, Int>>, key: Bool, a: Int) {
  expect identity<Map<Bool, Int>>().entry(key).check_lens(maps, [none, a]) is none
}

fn health_of(stats: Stats) -> Int { stats.health }

fn with_capped_health(stats: Stats, health: Int) -> Stats {
  Stats { ..stats, health: min(health, 99) }
}

fn with_health_and_no_armor(_stats: Stats, health: Int) -> Stats { Stats { health, armor: 0 } }

// Armor counts the times that health has changed.
fn with_health_and_a_scar(stats: Stats, health: Int) -> Stats {
  Stats { health, armor: stats.armor + if health == stats.health { 0 } else { 1 } }
}

test "a lens that doesn't give back what was written is caught, if a sample shows it" {
  capped = lens(health_of, with_capped_health)
  expect capped.check_lens([sample], [0, 99]) is none
  expect capped.check_lens([sample], [0, 100]) == Counterexample {
    law: :read_back,
    whole: sample,
    writes: [[100]],
    mismatch: :targets([100], [99]),
  }
}

test "a lens that changes something when it writes back is caught, even with no parts" {
  expect lens(health_of, with_health_and_no_armor).check_lens([sample], []) == Counterexample {
    law: :write_back,
    whole: sample,
    writes: [[9]],
    mismatch: :wholes(sample, Stats { health: 9, armor: 0 }),
  }
}

test "a lens that remembers an earlier write is caught" {
  found = lens(health_of, with_health_and_a_scar).check_lens([sample], [1, 2]) else panic("missed")
  expect "{found}" == """
    broken law: the later of two writes wins
      start with Stats \{ health: 9, armor: 2 }
      write [1]
      write [2]
      expected Stats \{ health: 2, armor: 3 }
      found Stats \{ health: 2, armor: 4 }
    """
}

test "the user's equality decides whether wholes and parts are the same" {
  scarring = lens(health_of, with_health_and_a_scar)
  expect scarring.check_lens([sample], [1, 2], same_whole: (a, b) => a.health == b.health) is none

  capped = lens(health_of, with_capped_health)
  expect capped.check_lens([sample], [100], same_part: (a, b) => min(a, 99) == min(b, 99)) is none
}

// A Path can't be compared with ==.
data Job { log: Path }

fn log_of(job: Job) -> Path { job.log }
fn with_log(_job: Job, log: Path) -> Job { Job { log } }

test "types that have no == can be checked" {
  found = lens(log_of, with_log).check_lens(
    [Job { log: "a.txt" }],
    ["b.txt", "c.txt"],
    (a, b) => "{a.log}" == "{b.log}",
    (a, b) => "{a}" == "{b}",
  )

  expect found is none
}

data NotALens {}

NotALens is Traversal<List<Int>>, Lens<List<Int>> {
  fn each<E>(self, list: List<Int>, visit: fn(Int) fails E) fails E {
    for number in list { visit(number) }
  }

  fn update<E>(self, edit list: List<Int>, change: fn(edit Int) fails E) fails E {
    for edit number in list { change(edit number) }
  }
}

test "a lens with no target, or with several, is caught" {
  size = each(0, 2)
  found = NotALens {}.check_lens([[5], List.filled(size, 5)], [1]) else panic("missed")
  expect found.law == :one_target and found.mismatch == :target_count(size)
  expect "{found}".ends_with("\n  found {size} targets")
}

test "where such a lens has no target, first gives none and get panics" {
  expect NotALens {}.first([]) is none
  sim.allow_panics(1)
  expect tasks.isolated(() => NotALens {}.get([])) fails tasks.StopReport { reason: :panic, .. }
  expect runtime.last_stop()?.message == "a type that says it's a Lens has no target"
}

// It shows only the first item, but once that's 1, its update goes on to the second.
data Spills {}

Spills is Traversal<List<Int>>, Lens<List<Int>> {
  fn each<E>(self, list: List<Int>, visit: fn(Int) fails E) fails E { visit(list[0]) }

  fn update<E>(self, edit list: List<Int>, change: fn(edit Int) fails E) fails E {
    reach = if list[0] == 1 { 2 } else { 1 }
    for at in 0..reach { change(edit list[at]) }
  }
}

test "a lens whose update reaches further after a write is caught, just as set shows it" {
  spills = Spills {}
  expect spills.set([5, 6], 2) == [2, 6] and spills.set(spills.set([5, 6], 1), 2) == [2, 2]
  expect spills.check_lens([[5, 6]], [2, 1]) == Counterexample {
    law: :last_write_wins,
    whole: [5, 6],
    writes: [[1], [2]],
    mismatch: :wholes([2, 6], [2, 2]),
  }
}

test "a sample that isn't equal to itself needs an equality of the user's own" {
  itself = identity<F64>()
  nan = 0.0 / 0.0
  expect itself.check_lens([1.0], [nan])?.law == :read_back
  expect itself.check_lens([nan], [nan], have_same_bits, have_same_bits) is none
}

fn have_same_bits(a: F64, b: F64) -> Bool { a.bits() == b.bits() }
