// `each_node_in_scope` and `rewrite_in_scope`. inherited_scopes.tests adds `:inherit`.
import optics { Descent, Traversal, traversal }
import sim
import tasks
import ../game { Refused }
import ./rules { deeper }
import ./terms {
  Children, Term, a, b, c, chain_of_sums, children, children_of, with_children, x, y,
}

const three = Term.number(3)
const shadowing = Term.add(:let("x", :add(x, :number(1)), :multiply(x, y)), x)

fn bound_in(bound: Set<Text>, parent: Term, position: Int) -> Descent<Set<Text>> {
  var names = bound
  if parent is :let(name, _, _) and position == 1 { names.add(name) }
  :enter(names)
}

test "a let's name is in scope in its body alone" {
  var seen = List<(Text, List<Text>)>()
  children.each_node_in_scope(shadowing, Set<Text>(), bound_in, (term, bound) => {
    if term is :variable(name) { seen.push((name, bound.keys())) }
  })

  expect seen == [("x", []), ("x", ["x"]), ("y", ["x"]), ("x", [])]

  changed = children.rewrite_in_scope(shadowing, Set<Text>(), bound_in, (term, bound) => {
    if term == x and not bound.has("x") { three } else { none }
  })

  expect "{changed}" == "(let x = 3 + 1 in x * y) + 3"
}

fn unless_shadowed(_scope: (), parent: Term, position: Int) -> Descent<()> {
  if parent is :let("x", _, _) and position == 1 { :skip } else { :enter(()) }
}

test "a skipped child isn't shown or changed" {
  var shown = List<Text>()
  changed = children.rewrite_in_scope(shadowing, (), unless_shadowed, (term, _) => {
    shown.push("{term}")
    if term == x { three } else { none }
  })

  expect "{changed}" == "(let x = 3 + 1 in x * y) + 3"
  expect shown == ["x", "1", "3 + 1", "let x = 3 + 1 in x * y", "x", "{changed}"]
}

fn value_in(value: Term?, parent: Term, position: Int) -> Descent<Term?> {
  :enter(if parent is :let(_, bound, _) and position == 1 { bound } else { value })
}

fn inlined(term: Term, value: Term?) -> Term? {
  if term is :add(:number(left), :number(right)) { return :number(left + right) }
  if term == x { value } else { none }
}

test "a scope comes from the parent as it was, and a replacement isn't rewritten again" {
  term = Term.let("x", :add(:number(1), :number(2)), x)
  expect "{children.rewrite_in_scope(term, none, value_in, inlined)}" == "let x = 3 in 1 + 2"
  expect "{Children {}.rewrite_in_scope(term, none, value_in, inlined)}" == "let x = 3 in 1 + 2"
}

// This scope records all that the scope function was told on the way down from the root.
type Trail = List<(Term, Int)>

// A node's address is 1 at the root, and twice its parent's plus its position below that.
type Address = Int where 2 <= it <= 15

fn trail_to(trail: Trail, parent: Term, position: Int, skipped: [Address]) -> Descent<Trail> {
  longer = trail + [(parent, position)]
  var address = 1
  for (_, step) in longer.first_items(4) { address = address * 2 + step }
  if skipped.any(each => each == address) { :skip } else { :enter(longer) }
}

// It changes every node that it's shown.
fn marked(term: Term, trail: Trail) -> Term { :multiply(term, :number(trail.size)) }

data Shown { top_down: List<(Term, Trail)> = [], bottom_up: List<(Term, Trail)> = [] }

fn plainly_marked(term: Term, trail: Trail, skipped: [Address], edit shown: Shown) -> Term {
  shown.top_down.push((term, trail))
  var parts = children_of(term)
  for position, edit part in parts {
    if trail_to(trail, term, position, skipped) is :enter(longer) {
      part = plainly_marked(part, longer, skipped, edit shown)
    }
  }

  rebuilt = with_children(term, parts)
  shown.bottom_up.push((rebuilt, trail))
  marked(rebuilt, trail)
}

fn expect_plain_scopes(path: any Traversal<Term> of Term, root: Term, skipped: [Address]) {
  var shown = Shown {}, plain = Shown {}
  scope_of = trail_to(_, _, _, skipped)
  path.each_node_in_scope(
    root,
    Trail(),
    scope_of,
    (term, trail) => shown.top_down.push((term, trail)),
  )
  changed = path.rewrite_in_scope(root, Trail(), scope_of, (term, trail) => {
    shown.bottom_up.push((term, trail))
    marked(term, trail)
  })

  expect changed == plainly_marked(root, [], skipped, edit plain)
  expect shown == plain
}

test "both walks agree with a plain recursion" (left: Term, right: Term, skipped: List<Address>) {
  expect_plain_scopes(children, :add(left, right), skipped.first_items(3))
  expect_plain_scopes(Children {}, :add(left, right), skipped.first_items(3))
}

data Folder { name: Text, folders: List<Folder> = [] }

fn folders_of(folder: Folder) -> List<Folder> { folder.folders }

fn with_folders(folder: Folder, parts: List<Folder>) -> Folder {
  Folder { ..folder, folders: parts }
}

const folders = traversal(folders_of, with_folders)

test "the siblings of skipped children keep their positions" {
  skipped = each(0..16)
  root = Folder { name: "", folders: List.filled(4, Folder { name: "old" }) }
  scope_of = unless_in(_, _, _, skipped)
  expected = List.filled_by(4, at => if ((skipped >> at) & 1) == 1 { "old" } else { "{at}" })

  var seen = List<Text>()
  folders.each_node_in_scope(root, -1, scope_of, (_, position) => seen.push("{position}"))
  expect seen == ["-1"] + expected.filter(name => name != "old")

  changed =
    folders.rewrite_in_scope(root, -1, scope_of, (folder, at) => Folder { ..folder, name: "{at}" })
  expect changed.name == "-1"
  expect changed.folders.map(folder => folder.name) == expected
}

fn unless_in(_scope: Int, _parent: Folder, position: Int, skipped_bits: Int) -> Descent<Int> {
  if ((skipped_bits >> position) & 1) == 1 { :skip } else { :enter(position) }
}

fn refuse_b(edit seen: List<Text>, term: Term, depth: Int) -> Term? {
  seen.push("{term}")
  if term == b { fail Refused { at: depth } }
  if term == a { x } else { none }
}

test "a visitor's or a rule's failure stops the walk, and the tree stays as it was" {
  var root = Term.add(:add(a, b), c), visited = List<Text>(), ruled = List<Text>()
  expect children.each_node_in_scope(
    root,
    0,
    deeper,
    (term, depth) => _ = refuse_b(edit visited, term, depth),
  ) fails Refused { at: 2 }
  expect Children {}.rewrite_in_scope(
    root,
    0,
    deeper,
    (term, depth) => refuse_b(edit ruled, term, depth),
  ) fails Refused { at: 2 }
  expect visited == ["(a + b) + c", "a + b", "a", "b"]
  expect ruled == ["a", "b"]
  expect "{root}" == "(a + b) + c"
}

type NoScope { position: Int }

fn refuse_second_factor(depth: Int, parent: Term, position: Int) -> Descent<Int> {
  if parent is :multiply(_, _) and position == 1 { fail NoScope { position } }
  :enter(depth + 1)
}

test "so does a scope function's, which may be of another type" {
  var root = Term.add(a, :add(:multiply(c, y), b)), visited = List<Text>(), ruled = List<Text>()
  expect children.each_node_in_scope(
    root,
    0,
    refuse_second_factor,
    (term, depth) => _ = refuse_b(edit visited, term, depth),
  ) fails NoScope { position: 1 }
  expect Children {}.rewrite_in_scope(
    root,
    0,
    refuse_second_factor,
    (term, depth) => refuse_b(edit ruled, term, depth),
  ) fails NoScope { position: 1 }
  expect visited == ["a + ((c * y) + b)", "a", "(c * y) + b", "c * y", "c"]
  expect ruled == ["a"]
  expect "{root}" == "a + ((c * y) + b)"
}

fn is_x(term: Term) -> Bool { term == x }

test "a child that an unlawful path didn't show has no scope" {
  // Once the first side has turned a child into x, the second reaches it too.
  twice = children.plus(children.filter(is_x))
  sim.allow_panics(1)
  expect tasks.isolated(
    () => twice.rewrite_in_scope(:add(a, b), 0, deeper, (_, _) => x)
  ) fails tasks.StopReport { reason: :panic, .. }
}

test "a scope reaches 10,000 levels" {
  term = chain_of_sums(10_000)
  var visited = 0, ruled = 0
  Children {}.each_node_in_scope(term, 0, deeper, (_, depth) => visited = max(visited, depth))
  _ = Children {}.rewrite_in_scope(term, 0, deeper, (_, depth) => {
    ruled = max(ruled, depth)
    none
  })

  expect visited == 10_000 and ruled == 10_000
}
