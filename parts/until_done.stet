// Rewriting a tree until a rule has nothing left to replace.

part of optics

// The failure of a `rewrite_until_done` whose rule gave more replacements than the limit.
pub data TooManyRewrites { limit: Int }

// When `rewrite_until_done` tries its rule on a node.
pub type RewriteOrder =
  // After the node's children are finished, in order. A replacement is treated in the same way.
  | children_first
  // Before its children, and on each replacement straight away, until there's none. If that walk
  // replaces anything, a second one does the same, and also tries each node after its children.
  | top_down

// Returns the tree once the rule has no replacement for any node. The limit counts the replacements
// in the whole tree, even those equal to what they replace.
pub fn Traversal.rewrite_until_done<Self: Traversal<Node> of Node, Node: Owned + Copy, E>(
  self,
  take root: Node,
  limit: Int,
  rule: fn(Node) -> Node? fails E,
  order: RewriteOrder = :children_first,
) -> Node fails E | TooManyRewrites {
  require limit >= 0
  claim if succeeds { rule(result) is none }

  var changed = root, used = 0
  match order {
    :children_first => @finish_in_place(edit changed, edit used, limit, rule)
    :top_down => {
      // The second walk would finish the tree by itself. But going back to parents could then use
      // up the limit, or fail, before the rule has seen the rest of the tree.
      @walk_down(edit changed, edit used, limit, rule)
      @finish_top_down(edit changed, edit used, limit, rule, are_children_done: used == 0)
    }
  }

  changed
}

fn Traversal.finish_in_place<Self: Traversal<Node> of Node, Node: Owned + Copy, E>(
  self,
  edit node: Node,
  edit used: Int,
  limit: Int,
  rule: fn(Node) -> Node? fails E,
) fails E | TooManyRewrites {
  claim if succeeds { rule(node) is none }

  // This is a loop so that a rule that goes round in circles doesn't use up the stack.
  loop {
    @update(edit node, (edit child) => @finish_in_place(edit child, edit used, limit, rule))
    replacement = rule(node) else return
    count_replacement(edit used, limit)
    node = replacement
  }
}

// Never goes back to a node, so a change to its children may leave it with a replacement.
fn Traversal.walk_down<Self: Traversal<Node> of Node, Node: Owned + Copy, E>(
  self,
  edit node: Node,
  edit used: Int,
  limit: Int,
  rule: fn(Node) -> Node? fails E,
) fails E | TooManyRewrites {
  while rule(node) is some(replacement) {
    count_replacement(edit used, limit)
    node = replacement
  }

  @update(edit node, (edit child) => @walk_down(edit child, edit used, limit, rule))
}

// Like `walk_down`, but tries a node again after its children. Repeating `walk_down` instead could
// take a whole walk for each level of the tree.
fn Traversal.finish_top_down<Self: Traversal<Node> of Node, Node: Owned + Copy, E>(
  self,
  edit node: Node,
  edit used: Int,
  limit: Int,
  rule: fn(Node) -> Node? fails E,
  are_children_done: Bool = false,
) fails E | TooManyRewrites {
  claim if succeeds { rule(node) is none }

  var must_descend = not are_children_done
  loop {
    if rule(node) is some(replacement) {
      count_replacement(edit used, limit)
      node = replacement
      must_descend = true
    } else if must_descend {
      @update(edit node, (edit child) => @finish_top_down(edit child, edit used, limit, rule))
      must_descend = false
    } else {
      return
    }
  }
}

fn count_replacement(edit used: Int, limit: Int) fails TooManyRewrites {
  if used >= limit { fail TooManyRewrites { limit } }
  used += 1
}
