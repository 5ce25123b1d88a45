// A scope that's passed down unchanged isn't copied, so it may be of a type that can't be.
import optics { Descent, Traversal, traversal }

unique type Scope { names: List<Int> }

// What the scope function says when it comes to a node.
type Choice = inherit | enter | skip
data Node { name: Int, choice: Choice, children: List<Node> = [] }

fn children_of(node: Node) -> List<Node> { node.children }
fn with_children(node: Node, parts: List<Node>) -> Node { Node { ..node, children: parts } }

const to_children = traversal(children_of, with_children)

// A call of the scope function, or of the visitor or the rule.
type Call = asked(List<Int>, Node, Int) | shown(List<Int>, Node)

port Calls {
  note(call: Call)
}

type Ignored {}

Ignored is Calls {
  fn note(self, _call: Call) {}
}

with Calls = Ignored {}

fn scope_of(scope: Scope, parent: Node, position: Int) -> Descent<Scope> {
  Calls.note(:asked(scope.names, parent, position))
  match parent.children[position].choice {
    :inherit => :inherit
    :enter => :enter(Scope { names: scope.names + [parent.name, position] })
    :skip => :skip
  }
}

fn plain_scope(names: List<Int>, parent: Node, position: Int) -> List<Int>? {
  match parent.children[position].choice {
    :inherit => names
    :enter => names + [parent.name, position]
    :skip => none
  }
}

fn plainly_visit(node: Node, names: List<Int>, edit calls: List<Call>) {
  calls.push(:shown(names, node))
  for position, child in node.children {
    calls.push(:asked(names, node, position))
    plainly_visit(child, plain_scope(names, node, position) else continue, edit calls)
  }
}

test "a visit makes the same calls as a plain recursion that copies the scope" (root: Node) {
  to_children.each_node_in_scope(root, Scope { names: [0] }, scope_of, (node, scope) => {
    Calls.note(:shown(scope.names, node))
  })

  var expected = List<Call>()
  plainly_visit(root, [0], edit expected)
  expect Calls.note.calls.map(noted => noted.args.call) == expected
}

fn renamed(node: Node) -> Node { Node { ..node, name: ~node.name } }

// It asks about all of a node's children before it rewrites any.
fn plainly_renamed(node: Node, names: List<Int>, edit calls: List<Call>) -> Node {
  for position in 0..node.children.size { calls.push(:asked(names, node, position)) }
  var rebuilt = copy node
  for position, child in node.children {
    child_names = plain_scope(names, node, position) else continue
    rebuilt.children[position] = plainly_renamed(child, child_names, edit calls)
  }

  calls.push(:shown(names, rebuilt))
  renamed(rebuilt)
}

fn expect_plain_rewrite(root: Node) {
  changed = to_children.rewrite_in_scope(root, Scope { names: [0] }, scope_of, (node, scope) => {
    Calls.note(:shown(scope.names, node))
    renamed(node)
  })

  var expected = List<Call>()
  expect changed == plainly_renamed(root, [0], edit expected)
  expect Calls.note.calls.map(noted => noted.args.call) == expected
}

test "so does a rewrite, and it gives the same tree" (root: Node) { expect_plain_rewrite(root) }

test "siblings may inherit, enter and be skipped in any order" {
  grandchildren = Choice.all.map(choice => Node { name: 9, choice })
  var root = Node { name: 5, choice: :inherit }
  for name in 0..4 {
    root.children.push(Node { name, choice: each(Choice.all), children: grandchildren })
  }

  expect_plain_rewrite(root)
}
