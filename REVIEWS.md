# Reviews

## 2027-01-06, at 94d2cfc

**No bug found.** I called the package from another project, and timed it in built programs.

### What I tried
- Every example in README.md, as written.
- `rewrite_until_done` in both orders, on 300,000 random trees, rules and limits. Every tree that came back was finished and within its limit. From the top down, the answer was that of the ticket's walk, wherever that walk fails or leaves nothing to replace.
- The rewrites at 10,000 levels, through `items`, `values`, `frozen` and `entry` with `plus`, and with large nodes. Each took under 10 ms. Also a rule that waits inside a task, and a node with a million children.
- Parts and nodes that are optionals themselves, the largest limit and the extreme indexes, and a written part that comes from the same whole.
- `entry` against a list of pairs, two types of failure through `entry` and `frozen`, and awkward text in a printed counterexample.

### For the owner to decide
Each of these follows from a ticket or from a gap that's written down, but could hurt a user. The worst come first.

1. **`rewrite_in_scope` holds a scope for each of a node's children at once.** Take a module of 10,000 functions, whose scope is the Set of their names and is passed down unchanged. The rewrite takes 7.1 GB and 4 s, and with 5,000 it takes 1.8 GB. `each_node_in_scope` takes 13 MB, and so does the rewrite if the scope is a Frozen. NOTES.md gives the order that leads to this, but nothing gives its cost, and examples/compiler.stet uses a plain Set.
2. **A rule that grows the tree can panic before it reaches the limit.** With the rule that turns `x` into `x + 0`, the limit 100,000 gives `TooManyRewrites`, but 1,000,000 panics for the stack, in either order. README.md warns of it, but a runaway rule is what the limit is for, and the tickets' cases use 1,000,000.
3. **The wrong order can be very slow, even on a path that never copies.** A rule has to copy any child that it keeps, and README.md doesn't say so.
   - Children first, README.md's `regrouped` takes 2.6 s on a chain of 500 sums, and 21 s on 1,000. From the top down, 1,000 take 0.1 s.
   - From the top down, turning `p * 1` into `p` takes 4.8 s on 10,000 levels of `((a * 1) * 1) * …`, and 24 s on 20,000. Children first, 10,000 take 0.01 s.
   - From the top down, a runaway rule that turns a sum `s` into `s + 0` takes 5 s to reach the limit 10,000. With 1,000,000, I stopped it after a minute.
4. **From the top down, a pass can still fail over code that could never run.** With the ticket's rule, `(0 + 0) * y` fails with "unknown y", though `0 * y` gives `0`. That's the ticket's own order.
5. **The second walk can fail where the ticket's walk succeeds.** `(1 + 2) + 3` with the limit 1 fails for the limit, and doesn't give `3 + 3`. This is the open question in NOTES.md.
6. **`check_traversal` can miss a fault at three targets.** A traversal of a list's items that stores `[1, 3, 2]` as `[1, 2, 3]`, and is otherwise lawful, passes with the whole `[0, 0, 0]` and the parts 1, 2 and 3.
7. **A counterexample whose part is an optional can't be printed.** `"{fault}"` doesn't compile, since Stet can't print an `Int?`. The part of every path that ends in `entry` is an optional.

Two costs that were put to the owner earlier are still there. Rewriting 5,000 levels through `traversal` takes 1.4 GB, and a rewrite through `frozen` stops sharing subtrees.

## 2027-01-06, at d58904b

**Three bugs found.** The review above looked mostly at the rewrites, so I looked at long paths, joins and the checkers. I called the package from another project, and timed it on 4 cores.

### Bugs, worst first

1. **A path of 27 steps doesn't compile.**
   - Input:
     ```stet
     fn same(n: Int) -> Int { n }
     fn put(_old: Int, n: Int) -> Int { n }
     const step = lens(same, put)
     const path = step.then(step).then(step)  // And so on, to 27 steps in all.
     fn main() { Console.print("{path.get(1)} {path.set(1, 2)}") }
     ```
   - Right answer: `1 2`, as with 26 steps. The package is for deeply nested values, the steps fit together, and no document limits a path's length.
   - What it did: `stet build` fails with "endless-instances: This is in package `me/optics`. Its author needs to fix it." The error points into the package, and not at the user's path. Lenses through 27 nested records fail too.
   - A JSON-like document gets there at 13 levels, since each level takes two steps, as in `.then(object).key("spec")`. So the path to `items[].spec.jobTemplate.spec.template.spec.containers[].env[].valueFrom.secretKeyRef.name`, in a Kubernetes list of cron jobs, fails. Written as `.then(object.key("spec"))`, it works.

2. **A long chain of `plus` takes minutes to compile.**
   - Input: a syntax tree `type T = leaf(Int) | c0(List<T>) | c1(List<T>) | …`, with a prism for each case that has children. The path to children is `p0.items().plus(p1.items()).plus(p2.items())…`, and `main` calls `rewrite` once, on five nodes.
   - Right answer: a build in seconds. The same prisms in the same order, bracketed in halves as in `a.plus(b).plus(c.plus(d))`, build in 0.9 s for 48 cases and 1.5 s for 64. A real language's tree can have that many, and no document gives this cost.
   - What it did: `stet build` takes 0.9 s for 16 cases, 13 s for 32, 87 s for 48, and 6.6 minutes for 64. `stet check` takes 94 s for 48. The answers are right. With ready-made steps alone, `row.at(0).plus(row.at(1))…` takes 44 s for 48.

3. **Joining two lawful paths can give an unlawful one, which swaps a Map's values.**
   - Input: a game keeps its `Map<Text, Int>` of scores with the highest first. The lens `board` reads that Map, and its setter stores the Map that it's given, sorted by score. It's lawful by `==`, which ignores a Map's order, just as README.md says of `entry`. `check_lens` passes it, and `check_traversal` passes `values`. The game is `{"ann": 5, "bob": 1}`. Call `board.values().modify(game, score => 10 - score)`, read the targets, and then restore the old ones, `[5, 1]`, through `update`.
   - Right answer: the targets are `[5, 9]`, and restoring gives the first game back. SPEC.md says "Composing lawful parts stays lawful", and rule 4 in NOTES.md has no exception. README.md lists three steps that need care, and `values` isn't one of them.
   - What it did: the targets are `[9, 5]`, and restoring gives `{"bob": 5, "ann": 1}`, so the players have each other's scores. `check_traversal` does report the joined path, if you think to run it.
   - The targets are also `[9, 5]` with a `traversal` of the Map's values in place of `values`. That's two function paths, for which README.md calls it proved that "if both are lawful by `==`, so is the joined path". So the proof's stand-in types don't stand for a Map.

### What else I tried, and found right
- 50,000 random documents of Maps and shared Frozens, in a built program. The checkers accused none of six lawful paths that mix `anywhere`, `plus`, `entry`, `key`, `at`, `frozen` and `present`. `rewrite_in_scope` with skips matched a plain recursion, a rewrite that replaces nothing kept each Map's order, and the document that I held never changed.
- `anywhere` at 10,000 levels: checked by `check_traversal`, written in four tasks at once with a closure that waits, read through `frozen` with one that waits, and failing 2,000 times without memory growing.
- A rewrite whose rule runs other passes, a rule that keeps state, paths passed as `any Traversal`, `any Lens` and `any Prism`, and checking a whole that has no `==`.
- `stet prove` and `stet release` of a caller that says `must only panic explicitly`.

### For the owner to decide
- **`check_traversal` never changes the first target while it keeps another as it was.** Take a range whose setter raises the high end to the low end. On 50 to 60 with the one part 100, it passes, though writing `[100, 60]` reads back as `[100, 100]`. The mirror image, which lowers the low end, is caught with the one part 0. NOTES.md only promises writes to "some of the targets", and the parts 100 and 70 do catch it.
