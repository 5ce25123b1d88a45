// A scope that's passed down unchanged isn't copied for each child. test/large_scopes.sh builds and
// runs this, since the limit is for an optimized program.
import optics { Descent, Traversal }
import ./timing { is_quick }

const size = 10_000

type Node = group(List<Node>) | named(Text) | number(Int)

// A path to children that never copies.
data Members {}

Members is Traversal<Node> {
  fn each<E>(self, node: Node, visit: fn(Node) fails E) fails E {
    if node is :group(members) {
      for member in members { visit(member) }
    }
  }

  fn update<E>(self, edit node: Node, change: fn(edit Node) fails E) fails E {
    if edit node is :group(members) {
      for edit member in members { change(edit member) }
    }
  }
}

fn passed_down(_names: Set<Text>, _parent: Node, _position: Int) -> Descent<Set<Text>> { :inherit }

fn resolved(node: Node, names: Set<Text>) -> Node? {
  if node is :named(name) and names.has(name) { :number(names.size) } else { none }
}

// Each level has the same number of leaves, and then the level below it.
fn tree_of(leaves: [Node], per_level: Size) -> Node {
  var below = List<Node>()
  for level in leaves.chunks(per_level) {
    var members = copy level
    members.append(below)
    below = [:group(members)]
  }

  below.remove(0)
}

fn walks_are_quick(per_level: Size) -> Bool {
  Log.line("with {per_level} leaves at each level")
  names = Set.of(List.filled_by(size, at => "f{at}"))
  root = tree_of(names.map(name => Node.named(name)), per_level)
  expected = tree_of(List.filled(size, Node.number(size)), per_level)

  is_quick("a visit", () => {
    var known = 0
    Members {}.each_node_in_scope(root, names, passed_down, (node, scope) => {
      if resolved(node, scope) is not none { known += 1 }
    })

    known == size
  })
    and is_quick("a rewrite", () => {
      Members {}.rewrite_in_scope(root, names, passed_down, resolved) == expected
    })
}

// An array isn't on the heap, so even leaving room for one with each child would take 800 MB.
fn rewrites_with_an_array() -> Bool {
  steps = [1; size]
  var root = Node.group(List.filled(size, Node.number(0)))
  for _ in 0..100 {
    root = Members {}.rewrite_in_scope(root, steps, first_has_its_own, (node, scope) => {
      if node is :number(value) { :number(value + scope[value]) } else { none }
    })
  }

  root == :group(List.filled_by(size, at => Node.number(if at == 0 { 200 } else { 100 })))
}

fn first_has_its_own(_steps: [Int; size], _parent: Node, position: Int) -> Descent<[Int; size]> {
  if position == 0 { :enter([2; size]) } else { :inherit }
}

fn main() -> u8 {
  verdicts = [
    walks_are_quick(size),
    walks_are_quick(100),
    walks_are_quick(1),
    is_quick("100 rewrites with an array for a scope", rewrites_with_an_array),
  ]

  if verdicts.has(false) { 1 } else { 0 }
}
