# Reviews

## 2027-01-06, at 94d2cfc

**No bug found.** I called the package from another project, and timed it in built programs.

### What I tried
- Every example in README.md, as written.
- `rewrite_until_done` in both orders, on 300,000 random trees, rules and limits. Every tree that came back was finished and within its limit. From the top down, the answer was that of the ticket's walk, wherever that walk fails or leaves nothing to replace.
- The rewrites at 10,000 levels, through `items`, `values`, `frozen` and `entry` with `plus`, and with large nodes. Each took under 10 ms. Also a rule that waits inside a task, and a node with a million children.
- Parts and nodes that are optionals themselves, the largest limit and the extreme indexes, and a written part that comes from the same whole.
- `entry` against a list of pairs, two types of failure through `entry` and `frozen`, and awkward text in a printed counterexample.

### For the owner to decide
Each of these follows from a ticket or from a gap that's written down, but could hurt a user. The worst come first.

1. **`rewrite_in_scope` holds a scope for each of a node's children at once.** Take a module of 10,000 functions, whose scope is the Set of their names and is passed down unchanged. The rewrite takes 7.1 GB and 4 s, and with 5,000 it takes 1.8 GB. `each_node_in_scope` takes 13 MB, and so does the rewrite if the scope is a Frozen. NOTES.md gives the order that leads to this, but nothing gives its cost, and examples/compiler.stet uses a plain Set.
2. **A rule that grows the tree can panic before it reaches the limit.** With the rule that turns `x` into `x + 0`, the limit 100,000 gives `TooManyRewrites`, but 1,000,000 panics for the stack, in either order. README.md warns of it, but a runaway rule is what the limit is for, and the tickets' cases use 1,000,000.
3. **The wrong order can be very slow, even on a path that never copies.** A rule has to copy any child that it keeps, and README.md doesn't say so.
   - Children first, README.md's `regrouped` takes 2.6 s on a chain of 500 sums, and 21 s on 1,000. From the top down, 1,000 take 0.1 s.
   - From the top down, turning `p * 1` into `p` takes 4.8 s on 10,000 levels of `((a * 1) * 1) * …`, and 24 s on 20,000. Children first, 10,000 take 0.01 s.
   - From the top down, a runaway rule that turns a sum `s` into `s + 0` takes 5 s to reach the limit 10,000. With 1,000,000, I stopped it after a minute.
4. **From the top down, a pass can still fail over code that could never run.** With the ticket's rule, `(0 + 0) * y` fails with "unknown y", though `0 * y` gives `0`. That's the ticket's own order.
5. **The second walk can fail where the ticket's walk succeeds.** `(1 + 2) + 3` with the limit 1 fails for the limit, and doesn't give `3 + 3`. This is the open question in NOTES.md.
6. **`check_traversal` can miss a fault at three targets.** A traversal of a list's items that stores `[1, 3, 2]` as `[1, 2, 3]`, and is otherwise lawful, passes with the whole `[0, 0, 0]` and the parts 1, 2 and 3.
7. **A counterexample whose part is an optional can't be printed.** `"{fault}"` doesn't compile, since Stet can't print an `Int?`. The part of every path that ends in `entry` is an optional.

Two costs that were put to the owner earlier are still there. Rewriting 5,000 levels through `traversal` takes 1.4 GB, and a rewrite through `frozen` stops sharing subtrees.
