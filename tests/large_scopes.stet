// A scope that's passed down unchanged isn't copied for each child. test/large_scopes.sh builds and
// runs this, since the limit is for an optimized program.
import optics { Descent, Traversal }

const size = 10_000
const time_limit = 1s

type Node = group(List<Node>) | named(Text) | number(Int)

// A path to children that never copies.
data Members {}

Members is Traversal<Node> {
  fn each<E>(self, node: Node, visit: fn(Node) fails E) fails E {
    if node is :group(members) {
      for member in members { visit(member) }
    }
  }

  fn update<E>(self, edit node: Node, change: fn(edit Node) fails E) fails E {
    if edit node is :group(members) {
      for edit member in members { change(edit member) }
    }
  }
}

fn passed_down(names: Set<Text>, _parent: Node, _position: Int) -> Descent<Set<Text>> {
  :enter(names)
}

fn resolved(node: Node, names: Set<Text>) -> Node? {
  if node is :named(name) and names.has(name) { :number(names.size) } else { none }
}

fn main() -> u8 {
  names = List.filled_by(size, at => "f{at}")
  root = Node.group(names.map(name => :named(name)))

  start = Clock.monotonic()
  changed = Members {}.rewrite_in_scope(root, Set.of(names), passed_down, resolved)
  elapsed = Clock.monotonic() - start
  if changed != :group(List.filled(size, Node.number(size))) { panic("a pass gave a wrong answer") }

  Log.line("rewriting a module took {elapsed}")
  if elapsed < time_limit { 0 } else { 1 }
}
