# Notes

## Open questions
None.

## Rules that must always hold
1. Through a lawful lens I read back what I wrote, writing back what I read changes nothing, and the later of two writes wins.
2. A prism that doesn't match leaves my value alone.
3. A traversal touches only its targets, and that includes `anywhere`.
4. If I join lawful paths, and neither tells apart two values that my equality calls the same, I get a lawful path.
5. An update gives me a new value, and the one that I still hold stays as it was.
6. If my samples break a law, by my own equality, in one of the writes below, the checker tells me, in whichever order I list them. Every counterexample is real, so it never accuses a lawful path. That's so long as my equality finds each value the same as itself. In each sample whole, it tries these in order:
   - It writes each sample part to all the targets, and deals the parts out in turn from each starting point. It tries those writes alone, in every pair, and followed by restoring the targets.
   - It reads back writes of each sample part to just some of the targets. So it catches a path that reaches one target twice, if any sample part differs from that target's value.
   - For any two targets and any two sample parts in either order, it gives those parts to those targets, and one of the two to each other target.
   - For any two targets in either order and any sample part, it gives that part to one and keeps the other's value. Each other target gets that part or keeps its value.

   It reads back each write of the last two kinds, and checks that restoring the targets undoes it. So it tells me if every write that treats two particular targets in one such way fails to read back, or every one fails to be undone.
7. `anywhere` is lawful if both of its paths are, and no write gives the second path a target in a node above the one written.
8. A node's scope comes only from the nodes above it, never from a sibling's scope. Nothing in a skipped child is shown to me as a node, or changed.
9. A scope that I pass down unchanged, with `:inherit`, isn't copied for each child, in a visit or a rewrite.
10. If `rewrite_until_done` gives me a tree, in either order, it took no more replacements than my limit. For a lawful path to children, and a rule that goes only by the node, my rule has no replacement for any node in that tree.
11. From the top down, my rule is shown a node before any of that node's children. A child that it drops then is never shown to it as a node.

## Other rules
- Writing a new key through `entry` adds it at the end of the Map, and removing one keeps the others in order.
- `traversal`'s `with_parts` always gets as many parts as were listed, and isn't called if there were none.
- In `rewrite_in_scope`, a failure to give any child its scope comes before a failure of the rule under that child's parent. `each_node_in_scope` asks for a child's scope when it gets to that child.
- From the top down, the first walk covers the whole tree before any parent is tried again, so a failure in that walk comes before one in the second.
- A negative limit for `rewrite_until_done` is the caller's mistake, and panics.
- A printed counterexample quotes and escapes its texts, even inside an optional.
- With no samples, a checker tries the laws that it still can, and passes if they hold.
