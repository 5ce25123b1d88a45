// Rewriting a tree until a rule has nothing left to replace.

part of optics

// The failure of a `rewrite_until_done` whose rule gave more replacements than the limit.
pub data TooManyRewrites { limit: Int }

// When `rewrite_until_done` tries its rule on a node.
pub type RewriteOrder =
  // After the node's children are finished, in order. A replacement is treated in the same way.
  | children_first
  // Before its children, and on each replacement straight away, until there's none. If that walk
  // replaces anything, a second one does the same, and also tries each node after its children.
  | top_down

// Returns the tree once the rule has no replacement for any node. The limit counts the replacements
// in the whole tree, even those equal to what they replace.
pub fn Traversal.rewrite_until_done<Self: Traversal<Node> of Node, Node: Owned + Copy, E>(
  self,
  take root: Node,
  limit: Int,
  rule: fn(Node) -> Node? fails E,
  order: RewriteOrder = :children_first,
) -> Node fails E | TooManyRewrites {
  require limit >= 0
  claim if succeeds { rule(result) is none }

  var changed = root, used = 0
  match order {
    :children_first => @walk_children_first(edit changed, edit used, limit, rule)
    :top_down => {
      // The second walk would finish the tree by itself. But going back to parents could then use
      // up the limit, or fail, before the rule has seen the rest of the tree.
      @first_walk_down(edit changed, edit used, limit, rule)

      // A walk that replaced nothing still rebuilt the root, through `update`, after the rule saw
      // it. An unlawful path may have changed it then, so the claim above needs it tried once more.
      if used == 0 {
        replacement = rule(changed) else return changed
        count_replacement(edit used, limit)
        changed = replacement
      }

      @second_walk_down(edit changed, edit used, limit, rule)
    }
  }

  changed
}

// Finishes a node's children, and then tries the rule on it. A replacement starts that again.
fn Traversal.walk_children_first<Self: Traversal<Node> of Node, Node: Owned + Copy, E>(
  self,
  edit node: Node,
  edit used: Int,
  limit: Int,
  rule: fn(Node) -> Node? fails E,
) fails E | TooManyRewrites {
  claim if succeeds { rule(node) is none }

  // This is a loop so that a rule that goes round in circles doesn't use up the stack.
  loop {
    @update(edit node, (edit child) => @walk_children_first(edit child, edit used, limit, rule))
    replacement = rule(node) else return
    count_replacement(edit used, limit)
    node = replacement
  }
}

// Tries the rule on a node until it has no replacement, and then goes on to its children. It never
// goes back to the node, so a change to them may leave it with one.
fn Traversal.first_walk_down<Self: Traversal<Node> of Node, Node: Owned + Copy, E>(
  self,
  edit node: Node,
  edit used: Int,
  limit: Int,
  rule: fn(Node) -> Node? fails E,
) fails E | TooManyRewrites {
  while rule(node) is some(replacement) {
    count_replacement(edit used, limit)
    node = replacement
  }

  @update(edit node, (edit child) => @first_walk_down(edit child, edit used, limit, rule))
}

// Like `first_walk_down`, but tries a node again after its children. Repeating `first_walk_down`
// instead could take a whole walk for each level of the tree.
fn Traversal.second_walk_down<Self: Traversal<Node> of Node, Node: Owned + Copy, E>(
  self,
  edit node: Node,
  edit used: Int,
  limit: Int,
  rule: fn(Node) -> Node? fails E,
) fails E | TooManyRewrites {
  claim if succeeds { rule(node) is none }

  var must_descend = true
  loop {
    if rule(node) is some(replacement) {
      count_replacement(edit used, limit)
      node = replacement
      must_descend = true
    } else if must_descend {
      @update(edit node, (edit child) => @second_walk_down(edit child, edit used, limit, rule))
      must_descend = false
    } else {
      return
    }
  }
}

fn count_replacement(edit used: Int, limit: Int) fails TooManyRewrites {
  if used >= limit { fail TooManyRewrites { limit } }
  used += 1
}
