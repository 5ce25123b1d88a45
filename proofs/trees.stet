// What's proved of the passes over a whole tree. They recurse through a path's `update`, which the
// prover then can't look inside, so what they do below the root is only tested.

part of proved

pub data Rule { replacement_for: fn(Row) -> Row? }

pub fn rewritten_until_done(
  children: TraversalFunctions<Row, Row>,
  root: Row,
  limit: Int,
  rule: Rule,
  order: optics.RewriteOrder,
) -> Row fails optics.TooManyRewrites {
  require limit >= 0
  claim if succeeds { rule.replacement_for(result) is none }

  children.path().rewrite_until_done(root, limit, node => rule.replacement_for(node), order)
}
