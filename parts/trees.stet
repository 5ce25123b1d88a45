// The plain walks over a whole tree, which only need a path from a node to its direct children.
// Like the passes in anywhere.stet, scopes.stet and until_done.stet, they recurse as deep as the
// tree goes, so its leaves must have no targets.

part of optics

// Shows every node to `visit`, each before its children, and stops if that fails.
pub fn Traversal.each_node<Self: Traversal<Node> of Node, Node: Owned + Copy, E>(
  self,
  root: Node,
  visit: fn(Node) fails E,
) fails E {
  visit(root)
  @each(root, child => @each_node(child, visit))
}

// Returns the tree with a rule applied once to every node, each after its children. The rule
// returns the node's replacement, or none to keep it. A replacement isn't rewritten again.
pub fn Traversal.rewrite<Self: Traversal<Node> of Node, Node: Owned + Copy, E>(
  self,
  take root: Node,
  rule: fn(Node) -> Node? fails E,
) -> Node fails E {
  var changed = root
  @rewrite_in_place(edit changed, rule)
  changed
}

fn Traversal.rewrite_in_place<Self: Traversal<Node> of Node, Node: Owned + Copy, E>(
  self,
  edit node: Node,
  rule: fn(Node) -> Node? fails E,
) fails E {
  @update(edit node, (edit child) => @rewrite_in_place(edit child, rule))
  if rule(node) is some(replacement) { node = replacement }
}
