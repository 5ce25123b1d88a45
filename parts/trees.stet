// A path from a node to its direct children is enough to walk or rewrite a whole tree. These all
// recurse as deep as the tree goes, so its leaves must have no targets.

part of optics

// Shows every node to `visit`, each before its children, and stops if that fails.
pub fn Traversal.each_node<Self: Traversal<Node> of Node, Node: Owned + Copy, E>(
  self,
  root: Node,
  visit: fn(Node) fails E,
) fails E {
  visit(root)
  @each(root, child => @each_node(child, visit))
}

// Returns the tree with a rule applied once to every node, each after its children. The rule
// returns the node's replacement, or none to keep it. A replacement isn't rewritten again.
pub fn Traversal.rewrite<Self: Traversal<Node> of Node, Node: Owned + Copy, E>(
  self,
  take root: Node,
  rule: fn(Node) -> Node? fails E,
) -> Node fails E {
  var changed = root
  @rewrite_in_place(edit changed, rule)
  changed
}

fn Traversal.rewrite_in_place<Self: Traversal<Node> of Node, Node: Owned + Copy, E>(
  self,
  edit node: Node,
  rule: fn(Node) -> Node? fails E,
) fails E {
  @update(edit node, (edit child) => @rewrite_in_place(edit child, rule))
  if rule(node) is some(replacement) { node = replacement }
}

// What `anywhere` returns.
pub type Anywhere<Node: Owned + Copy, Children: Traversal<Node> of Node, Inner: Traversal<Node>> {
  children: Children,
  inner: Inner,
}

// Returns the path from a root to the targets of `inner` at any depth. It goes on to a node's
// children only if `inner` has no target in that node, and doesn't search what's written. It's
// lawful if both paths are, and no write gives `inner` a target in a node above the one written.
pub fn Traversal.anywhere<Self: Traversal<Node> of Node, Node: Owned + Copy, Inner: Traversal<Node>>(
  take self,
  take inner: Inner,
) -> Anywhere<Node, Self, Inner> {
  Anywhere { children: self, inner }
}

pub Anywhere<Node: Owned + Copy, Children: Traversal<Node> of Node, Inner: Traversal<Node>> is Traversal<Node> {
  fn each<E>(self, whole: Node, visit: fn(Inner.Part) fails E) fails E {
    var has_target = false
    @inner.each(whole, target => {
      has_target = true
      visit(target)
    })

    if not has_target { @children.each(whole, child => @each(child, visit)) }
  }

  fn update<E>(self, edit whole: Node, change: fn(edit Inner.Part) fails E) fails E {
    var has_target = false
    @inner.update(edit whole, (edit target) => {
      has_target = true
      change(edit target)
    })

    if not has_target {
      @children.update(edit whole, (edit child) => @update(edit child, change))
    }
  }
}

// What a scope function says about a child. It isn't an optional, since a Scope may be one itself.
pub type Descent<Scope: Owned> =
  // The child has this scope.
  | enter(Scope)
  // The child and everything under it are left out.
  | skip
  // The child has its parent's scope, which isn't copied.
  | inherit

// Like `each_node`, but shows each node with its scope. The root has `scope`, and `scope_of` gets a
// parent's scope, the parent and a child's position, from 0. It returns that child's Descent.
pub fn Traversal.each_node_in_scope<Self: Traversal<Node> of Node, Node: Owned + Copy, Scope: Owned, E>(
  self,
  root: Node,
  scope: Scope,
  scope_of: fn(Scope, Node, Int) -> Descent<Scope> fails E,
  visit: fn(Node, Scope) fails E,
) fails E {
  visit(root, scope)
  var position = 0
  @each(root, child => {
    match scope_of(scope, root, position) {
      :enter(child_scope) => @each_node_in_scope(child, child_scope, scope_of, visit)
      :inherit => @each_node_in_scope(child, scope, scope_of, visit)
      :skip => {}
    }

    position += 1
  })
}

// Like `rewrite`, but gives the rule each node's scope, as `each_node_in_scope` does. `scope_of`
// sees a parent as it was before any of its children changed.
pub fn Traversal.rewrite_in_scope<Self: Traversal<Node> of Node, Node: Owned + Copy, Scope: Owned, E>(
  self,
  take root: Node,
  scope: Scope,
  scope_of: fn(Scope, Node, Int) -> Descent<Scope> fails E,
  rule: fn(Node, Scope) -> Node? fails E,
) -> Node fails E {
  var changed = root
  @rewrite_in_scope_in_place(edit changed, scope, scope_of, rule)
  changed
}

fn Traversal.rewrite_in_scope_in_place<Self: Traversal<Node> of Node, Node: Owned + Copy, Scope: Owned, E>(
  self,
  edit node: Node,
  scope: Scope,
  scope_of: fn(Scope, Node, Int) -> Descent<Scope> fails E,
  rule: fn(Node, Scope) -> Node? fails E,
) fails E {
  // These all come first, or the parent would have to be copied to show it as it was. Any Descent
  // takes the room of a Scope, which may be a large array, so a child that inherits isn't listed.
  child_count = @count(node)
  var descents = List<(Int, Descent<Scope>)>()
  for position in 0..child_count {
    descent = scope_of(scope, node, position)
    if descent is not :inherit { descents.push((position, descent)) }
  }

  var position = 0, next = 0
  @update(edit node, (edit child) => {
    if position >= child_count { panic("a path's update reached more children than each") }
    position += 1
    child_scope = if descents.get(next) is some((at, descent)) and at == position - 1 {
      next += 1
      :enter(own) = descent else return
      own
    } else {
      scope
    }

    @rewrite_in_scope_in_place(edit child, child_scope, scope_of, rule)
  })

  node = rule(node, scope) else return
}

// The failure of a `rewrite_until_done` whose rule gave more replacements than the limit.
pub data TooManyRewrites { limit: Int }

// When `rewrite_until_done` tries its rule on a node.
pub type RewriteOrder =
  // After the node's children are finished, in order. A replacement is treated in the same way.
  | children_first
  // Before its children, and on each replacement straight away, until there's none. If that walk
  // replaces anything, a second one does the same, and also tries each node after its children.
  | top_down

// Returns the tree once the rule has no replacement for any node. The limit counts the replacements
// in the whole tree, even those equal to what they replace.
pub fn Traversal.rewrite_until_done<Self: Traversal<Node> of Node, Node: Owned + Copy, E>(
  self,
  take root: Node,
  limit: Int,
  rule: fn(Node) -> Node? fails E,
  order: RewriteOrder = :children_first,
) -> Node fails E | TooManyRewrites {
  require limit >= 0
  claim if succeeds { rule(result) is none }

  var changed = root, used = 0
  match order {
    :children_first => @finish_in_place(edit changed, edit used, limit, rule)
    :top_down => {
      // The second walk would finish the tree by itself. But going back to parents could then use
      // up the limit, or fail, before the rule has seen the rest of the tree.
      @walk_down(edit changed, edit used, limit, rule)
      @finish_top_down(edit changed, edit used, limit, rule, are_children_done: used == 0)
    }
  }

  changed
}

fn Traversal.finish_in_place<Self: Traversal<Node> of Node, Node: Owned + Copy, E>(
  self,
  edit node: Node,
  edit used: Int,
  limit: Int,
  rule: fn(Node) -> Node? fails E,
) fails E | TooManyRewrites {
  claim if succeeds { rule(node) is none }

  // This is a loop so that a rule that goes round in circles doesn't use up the stack.
  loop {
    @update(edit node, (edit child) => @finish_in_place(edit child, edit used, limit, rule))
    replacement = rule(node) else return
    count_replacement(edit used, limit)
    node = replacement
  }
}

// Never goes back to a node, so a change to its children may leave it with a replacement.
fn Traversal.walk_down<Self: Traversal<Node> of Node, Node: Owned + Copy, E>(
  self,
  edit node: Node,
  edit used: Int,
  limit: Int,
  rule: fn(Node) -> Node? fails E,
) fails E | TooManyRewrites {
  while rule(node) is some(replacement) {
    count_replacement(edit used, limit)
    node = replacement
  }

  @update(edit node, (edit child) => @walk_down(edit child, edit used, limit, rule))
}

// Like `walk_down`, but tries a node again after its children. Repeating `walk_down` instead could
// take a whole walk for each level of the tree.
fn Traversal.finish_top_down<Self: Traversal<Node> of Node, Node: Owned + Copy, E>(
  self,
  edit node: Node,
  edit used: Int,
  limit: Int,
  rule: fn(Node) -> Node? fails E,
  are_children_done: Bool = false,
) fails E | TooManyRewrites {
  claim if succeeds { rule(node) is none }

  var must_descend = not are_children_done
  loop {
    if rule(node) is some(replacement) {
      count_replacement(edit used, limit)
      node = replacement
      must_descend = true
    } else if must_descend {
      @update(edit node, (edit child) => @finish_top_down(edit child, edit used, limit, rule))
      must_descend = false
    } else {
      return
    }
  }
}

fn count_replacement(edit used: Int, limit: Int) fails TooManyRewrites {
  if used >= limit { fail TooManyRewrites { limit } }
  used += 1
}
