// A path from a node to its direct children is enough to walk or rewrite a whole tree. Both recurse
// as deep as the tree goes, so its leaves must have no targets.

part of optics

// Shows every node to `visit`, each before its children, and stops if that fails.
pub fn Traversal.each_node<Self: Traversal<Node> of Node, Node: Owned + Copy, E>(
  self,
  root: Node,
  visit: fn(Node) fails E,
) fails E {
  visit(root)
  @each(root, child => @each_node(child, visit))
}

// Returns the tree with a rule applied once to every node, each after its children. The rule
// returns the node's replacement, or none to keep it. A replacement isn't rewritten again.
pub fn Traversal.rewrite<Self: Traversal<Node> of Node, Node: Owned + Copy, E>(
  self,
  take root: Node,
  rule: fn(Node) -> Node? fails E,
) -> Node fails E {
  var changed = root
  @rewrite_in_place(edit changed, rule)
  changed
}

fn Traversal.rewrite_in_place<Self: Traversal<Node> of Node, Node: Owned + Copy, E>(
  self,
  edit node: Node,
  rule: fn(Node) -> Node? fails E,
) fails E {
  @update(edit node, (edit child) => @rewrite_in_place(edit child, rule))
  if rule(node) is some(replacement) { node = replacement }
}

// What `anywhere` returns.
pub type Anywhere<Node: Owned + Copy, Children: Traversal<Node> of Node, Inner: Traversal<Node>> {
  children: Children,
  inner: Inner,
}

// Returns the path from a root to the targets of `inner` at any depth. It goes on to a node's
// children only if `inner` has no target in that node, and doesn't search what's written. It's
// lawful if both paths are, and no write gives `inner` a target in a node above the one written.
pub fn Traversal.anywhere<Self: Traversal<Node> of Node, Node: Owned + Copy, Inner: Traversal<Node>>(
  take self,
  take inner: Inner,
) -> Anywhere<Node, Self, Inner> {
  Anywhere { children: self, inner }
}

pub Anywhere<Node: Owned + Copy, Children: Traversal<Node> of Node, Inner: Traversal<Node>> is Traversal<Node> {
  fn each<E>(self, whole: Node, visit: fn(Inner.Part) fails E) fails E {
    var has_target = false
    @inner.each(whole, target => {
      has_target = true
      visit(target)
    })

    if not has_target { @children.each(whole, child => @each(child, visit)) }
  }

  fn update<E>(self, edit whole: Node, change: fn(edit Inner.Part) fails E) fails E {
    var has_target = false
    @inner.update(edit whole, (edit target) => {
      has_target = true
      change(edit target)
    })

    if not has_target {
      @children.update(edit whole, (edit child) => @update(edit child, change))
    }
  }
}
