// Checkers that try the laws on a user's samples. Each returns the first counterexample that it
// finds. If it returns none, that proves nothing about other values. The helpers that are
// `internal` are named in proofs/.

part of optics

// Tries the laws that every path should keep. In each of `wholes`, it writes each of `parts` to all
// the targets, and then deals them out in turn from each starting point. It tries every pair of
// those writes, so its time grows with the square of the number of parts. It also writes each part
// to just some of the targets, which exposes a path that reaches one of them twice. Then it gives
// any two parts to any two targets, in a write that it reads back and undoes. Last, it does the
// same with any part at any target while any other is kept.
//
// For n targets, its time grows as n log n.
pub fn Traversal.check_traversal<Self: Traversal<Whole>, Whole: Owned + Copy>(
  self,
  wholes: [Whole],
  parts: [Self.Part],
  same_whole: fn(Whole, Whole) -> Bool = equal,
  same_part: fn(Self.Part, Self.Part) -> Bool = equal,
) -> Counterexample<Whole, Self.Part>? {
  for whole in wholes {
    found = check_reach(self, whole, same_part)
      else check_write_back(self, whole, same_whole)
      else check_writes(self, whole, parts, same_whole, same_part)
      else check_split_writes(self, whole, parts, same_whole, same_part)
    if found is not none { return found }
  }

  none
}

// Tries a traversal's laws, and that each of `wholes` has exactly one target.
pub fn Lens.check_lens<Self: Lens<Whole>, Whole: Owned + Copy>(
  self,
  wholes: [Whole],
  parts: [Self.Part],
  same_whole: fn(Whole, Whole) -> Bool = equal,
  same_part: fn(Self.Part, Self.Part) -> Bool = equal,
) -> Counterexample<Whole, Self.Part>? {
  for whole in wholes {
    count = @count(whole)
    if count != 1 {
      return Counterexample { law: :one_target, whole, writes: [], mismatch: :target_count(count) }
    }
  }

  @check_traversal(wholes, parts, same_whole, same_part)
}

// Tries a traversal's laws, that each of `wholes` has at most one target, and that matching and
// building undo each other.
pub fn Prism.check_prism<Self: Prism<Whole>, Whole: Owned + Copy>(
  self,
  wholes: [Whole],
  parts: [Self.Part],
  same_whole: fn(Whole, Whole) -> Bool = equal,
  same_part: fn(Self.Part, Self.Part) -> Bool = equal,
) -> Counterexample<Whole, Self.Part>? {
  for whole in wholes {
    count = @count(whole)
    if count > 1 {
      return Counterexample {
        law: :at_most_one_target,
        whole,
        writes: [],
        mismatch: :target_count(count),
      }
    }

    found = @build(@first(whole) else continue)
    if not same_whole(whole, found) {
      return Counterexample {
        law: :match_then_build,
        whole,
        writes: [],
        mismatch: :wholes(whole, found),
      }
    }
  }

  for part in parts {
    whole = @build(part)
    found = @targets(whole)
    if not are_same([part], found, same_part) {
      return Counterexample {
        law: :build_then_match,
        whole,
        writes: [],
        mismatch: :targets([part], found),
      }
    }
  }

  @check_traversal(wholes, parts, same_whole, same_part)
}

// The equality that the checkers use if they aren't given one.
pub fn equal<T: Equal>(a: T, b: T) -> Bool { a == b }

// A hand-written path says where its targets are twice, and the two could disagree.
fn check_reach<P: Traversal<Whole>, Whole: Owned + Copy>(
  path: P,
  whole: Whole,
  same_part: fn(P.Part, P.Part) -> Bool,
) -> Counterexample<Whole, P.Part>? {
  shown = path.targets(whole)
  var scratch = copy whole, reached = List<P.Part>()
  path.update(edit scratch, (edit target) => reached.push(target))
  if are_same(shown, reached, same_part) { return none }
  Counterexample { law: :same_targets, whole, writes: [], mismatch: :targets(shown, reached) }
}

fn check_write_back<P: Traversal<Whole>, Whole: Owned + Copy>(
  path: P,
  whole: Whole,
  same_whole: fn(Whole, Whole) -> Bool,
) -> Counterexample<Whole, P.Part>? {
  original = path.targets(whole)
  found = write(path, whole, original)
  if same_whole(whole, found) { return none }
  law: Law = if original.is_empty() { :left_alone } else { :write_back }
  Counterexample { law, whole, writes: [original], mismatch: :wholes(whole, found) }
}

internal fn check_writes<P: Traversal<Whole>, Whole: Owned + Copy>(
  path: P,
  whole: Whole,
  parts: [P.Part],
  same_whole: fn(Whole, Whole) -> Bool,
  same_part: fn(P.Part, P.Part) -> Bool,
) -> Counterexample<Whole, P.Part>? {
  original = path.targets(whole)
  trials = trial_writes(parts, original.size)
  results = trials.map(written => write(path, whole, written))

  // This comes first, since a second write only makes sense if the first kept the targets.
  for at, written in trials {
    found = check_read_back(path, whole, written, results[at], same_part)
    if found is not none { return found }
  }

  for first, earlier in trials {
    for second, later in trials {
      found = write(path, results[first], later)
      if not same_whole(results[second], found) {
        return Counterexample {
          law: :last_write_wins,
          whole,
          writes: [earlier, later],
          mismatch: :wholes(results[second], found),
        }
      }
    }
  }

  for at, written in trials {
    found = check_undo(path, whole, original, written, results[at], same_whole)
    if found is not none { return found }
  }

  none
}

// A write that splits the targets into two halves, and treats those differently. A half that isn't
// given a part keeps its values.
internal type Split<Part: Owned + Copy> =
  | change_first(read Part)
  | change_second(read Part)
  | change_both(read Part, read Part)

// Returns the part to write to each target.
internal fn Split.at_bit(self, bit: Int, original: [Part]) -> List<Part> {
  require 0 <= bit < 64

  match self {
    :change_first(part) => map_halves(original, bit, _ => part, kept => kept)
    :change_second(part) => map_halves(original, bit, kept => kept, _ => part)
    :change_both(first, second) => map_halves(original, bit, _ => first, _ => second)
  }
}

// A target is in the second half if its position has the bit set. For any two targets, some bit
// puts the earlier in the first half and the later in the second, so log n writes cover every pair.
fn map_halves<Part: Owned + Copy>(
  targets: [Part],
  bit: Int,
  in_first: fn(Part) -> Part,
  in_second: fn(Part) -> Part,
) -> List<Part> {
  require 0 <= bit < 64

  List.filled_by(targets.size, at => {
    if ((at >> bit) & 1) == 1 { in_second(targets[at]) } else { in_first(targets[at]) }
  })
}

// How far a write is followed.
type Trial = read_back | read_back_and_undo

// Tries the writes that treat two targets differently. Their order decides which counterexample a
// caller gets, so it has to stay.
internal fn check_split_writes<P: Traversal<Whole>, Whole: Owned + Copy>(
  path: P,
  whole: Whole,
  parts: [P.Part],
  same_whole: fn(Whole, Whole) -> Bool,
  same_part: fn(P.Part, P.Part) -> Bool,
) -> Counterexample<Whole, P.Part>? {
  original = path.targets(whole)
  if original.size < 2 { return none }

  // One target is kept and a later one changes, which can't be read back if they're really the
  // same. The last loop would find that too, but it's reported ahead of the other faults.
  for part in parts {
    splits = [Split<P.Part>.change_second(part)]
    found = check_splits(path, whole, original, splits, :read_back, same_whole, same_part)
    if found is not none { return found }
  }

  // Two targets get two parts. `check_writes` has already given them both the same one.
  for first, first_part in parts {
    for second, second_part in parts {
      if first == second { continue }
      splits = [Split<P.Part>.change_both(first_part, second_part)]
      found =
        check_splits(path, whole, original, splits, :read_back_and_undo, same_whole, same_part)
      if found is not none { return found }
    }
  }

  // Either of two targets changes, and the other is kept.
  for part in parts {
    splits = [Split<P.Part>.change_first(part), :change_second(part)]
    found = check_splits(path, whole, original, splits, :read_back_and_undo, same_whole, same_part)
    if found is not none { return found }
  }

  none
}

// Tries all the splits at each bit in turn. The targets of `whole` are `original`.
fn check_splits<P: Traversal<Whole>, Whole: Owned + Copy>(
  path: P,
  whole: Whole,
  original: List<P.Part>,
  splits: [Split<P.Part>],
  trial: Trial,
  same_whole: fn(Whole, Whole) -> Bool,
  same_part: fn(P.Part, P.Part) -> Bool,
) -> Counterexample<Whole, P.Part>? {
  require original.size >= 2

  for bit in 0..(original.size - 1).bit_width() {
    for split in splits {
      written = split.at_bit(bit, original)
      changed = write(path, whole, written)
      found = check_read_back(path, whole, written, changed, same_part) else match trial {
        :read_back => none
        :read_back_and_undo => check_undo(path, whole, original, written, changed, same_whole)
      }

      if found is not none { return found }
    }
  }

  none
}

// `changed` is what came of writing `written` to `whole`.
internal fn check_read_back<P: Traversal<Whole>, Whole: Owned + Copy>(
  path: P,
  whole: Whole,
  written: List<P.Part>,
  changed: Whole,
  same_part: fn(P.Part, P.Part) -> Bool,
) -> Counterexample<Whole, P.Part>? {
  found = path.targets(changed)
  if are_same(written, found, same_part) { return none }
  Counterexample { law: :read_back, whole, writes: [written], mismatch: :targets(written, found) }
}

// `changed` is what came of writing `written` to `whole`, whose targets were `original`.
internal fn check_undo<P: Traversal<Whole>, Whole: Owned + Copy>(
  path: P,
  whole: Whole,
  original: List<P.Part>,
  written: List<P.Part>,
  changed: Whole,
  same_whole: fn(Whole, Whole) -> Bool,
) -> Counterexample<Whole, P.Part>? {
  found = write(path, changed, original)
  if same_whole(whole, found) { return none }
  Counterexample {
    law: :only_targets,
    whole,
    writes: [written, original],
    mismatch: :wholes(whole, found),
  }
}

// Equal parts expose a path that merges duplicates, and different ones a path that sorts its
// targets.
internal fn trial_writes<Part: Owned + Copy>(
  parts: [Part],
  target_count: Size,
) -> List<List<Part>> {
  if target_count == 0 { return [] }
  var writes = parts.map(part => List.filled(target_count, part))
  if target_count > 1 and parts.size > 1 {
    for start in 0..parts.size {
      writes.push(List.filled_by(target_count, at => parts[(start + at) % parts.size]))
    }
  }

  writes
}

// Writes one part to each target, in order. An unlawful path may reach more targets than it showed.
// Those get the last part, so that writing one part everywhere does just what `set` would.
internal fn write<P: Traversal<Whole>, Whole: Owned + Copy>(
  path: P,
  whole: Whole,
  parts: [P.Part],
) -> Whole {
  var changed = whole, next = 0
  path.update(edit changed, (edit target) => {
    if (parts.get(next) else parts.last()) is some(part) { target = part }
    next += 1
  })

  changed
}

fn are_same<Part>(a: [Part], b: [Part], same_part: fn(Part, Part) -> Bool) -> Bool {
  if a.size != b.size { return false }
  for at, part in a {
    if not same_part(part, b[at]) { return false }
  }

  true
}
