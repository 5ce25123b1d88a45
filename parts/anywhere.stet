// The path to another path's targets at any depth in a tree.

part of optics

// What `anywhere` returns.
pub type Anywhere<Node: Owned + Copy, Children: Traversal<Node> of Node, Inner: Traversal<Node>> {
  children: Children,
  inner: Inner,
}

// Returns the path from a root to the targets of `inner` at any depth. It goes on to a node's
// children only if `inner` has no target in that node, and doesn't search what's written. It's
// lawful if both paths are, and no write gives `inner` a target in a node above the one written.
pub fn Traversal.anywhere<Self: Traversal<Node> of Node, Node: Owned + Copy, Inner: Traversal<Node>>(
  take self,
  take inner: Inner,
) -> Anywhere<Node, Self, Inner> {
  Anywhere { children: self, inner }
}

pub Anywhere<Node: Owned + Copy, Children: Traversal<Node> of Node, Inner: Traversal<Node>> is Traversal<Node> {
  fn each<E>(self, whole: Node, visit: fn(Inner.Part) fails E) fails E {
    var has_target = false
    @inner.each(whole, target => {
      has_target = true
      visit(target)
    })

    if not has_target { @children.each(whole, child => @each(child, visit)) }
  }

  fn update<E>(self, edit whole: Node, change: fn(edit Inner.Part) fails E) fails E {
    var has_target = false
    @inner.update(edit whole, (edit target) => {
      has_target = true
      change(edit target)
    })

    if not has_target {
      @children.update(edit whole, (edit child) => @update(edit child, change))
    }
  }
}
