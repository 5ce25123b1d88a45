// The walks of trees.stet again, with a scope that each node gets from those above it.

part of optics

// What a scope function says about a child. It isn't an optional, since a Scope may be one itself.
pub type Descent<Scope: Owned> =
  // The child has this scope.
  | enter(Scope)
  // The child and everything under it are left out.
  | skip
  // The child has its parent's scope, which isn't copied.
  | inherit

// Like `each_node`, but shows each node with its scope. The root has `scope`, and `scope_of` gets a
// parent's scope, the parent and a child's position, from 0. It returns that child's Descent.
pub fn Traversal.each_node_in_scope<Self: Traversal<Node> of Node, Node: Owned + Copy, Scope: Owned, E>(
  self,
  root: Node,
  scope: Scope,
  scope_of: fn(Scope, Node, Int) -> Descent<Scope> fails E,
  visit: fn(Node, Scope) fails E,
) fails E {
  visit(root, scope)
  var position = 0
  @each(root, child => {
    match scope_of(scope, root, position) {
      :enter(child_scope) => @each_node_in_scope(child, child_scope, scope_of, visit)
      :inherit => @each_node_in_scope(child, scope, scope_of, visit)
      :skip => {}
    }

    position += 1
  })
}

// Like `rewrite`, but gives the rule each node's scope, as `each_node_in_scope` does. `scope_of`
// sees a parent as it was before any of its children changed.
pub fn Traversal.rewrite_in_scope<Self: Traversal<Node> of Node, Node: Owned + Copy, Scope: Owned, E>(
  self,
  take root: Node,
  scope: Scope,
  scope_of: fn(Scope, Node, Int) -> Descent<Scope> fails E,
  rule: fn(Node, Scope) -> Node? fails E,
) -> Node fails E {
  var changed = root
  @rewrite_in_scope_in_place(edit changed, scope, scope_of, rule)
  changed
}

fn Traversal.rewrite_in_scope_in_place<Self: Traversal<Node> of Node, Node: Owned + Copy, Scope: Owned, E>(
  self,
  edit node: Node,
  scope: Scope,
  scope_of: fn(Scope, Node, Int) -> Descent<Scope> fails E,
  rule: fn(Node, Scope) -> Node? fails E,
) fails E {
  // These all come first, or the parent would have to be copied to show it as it was. Any Descent
  // takes the room of a Scope, which may be a large array, so a child that inherits isn't listed.
  child_count = @count(node)
  var listed = List<(Int, Descent<Scope>)>()
  for position in 0..child_count {
    descent = scope_of(scope, node, position)
    if descent is not :inherit { listed.push((position, descent)) }
  }

  var descents = DescentReader { child_count, listed }
  @update(edit node, (edit child) => {
    child_scope = match descents.next() {
      some(:enter(own)) => own
      some(:inherit) | none => scope
      some(:skip) => return
    }

    @rewrite_in_scope_in_place(edit child, child_scope, scope_of, rule)
  })

  node = rule(node, scope) else return
}

// Goes through a node's children in order, and finds each one's Descent in a list that may leave
// some of them out.
type DescentReader<Scope: Owned> {
  child_count: Int,
  next_child: Int = 0,

  // Each Descent comes with its child's position. Cutting those that have been read off this slice
  // would save the index, but doubles the stack that each level of a tree takes.
  listed: [(Int, Descent<Scope>)],
  next_listed: Int = 0,
}

// Moves past the next child, and returns its Descent if it's listed.
fn DescentReader.next(edit self) -> read Descent<Scope>? {
  position = @next_child
  if position >= @child_count { panic("a path's update reached more children than each") }
  @next_child += 1

  (listed_position, descent) = try @listed.get(@next_listed)
  if listed_position != position { return none }
  @next_listed += 1
  descent
}
