# Notes

## Open questions
- SPEC.md doesn't say whether removing a key has to keep a Map's order. `entry` keeps it, so removing 20,000 keys one at a time takes about 3 seconds, and twice as many take four times as long. Letting the last key move into the gap would make each removal instant.
- SPEC.md doesn't say how deep a tree a path made from functions has to handle. Those functions copy each subtree, so rewriting a sum of 10,000 terms through `traversal` takes about 6 seconds and 1.5 GB. A path type or Frozen children avoid that. Avoiding it for everyone would need a second kind of `traversal`, whose functions move the parts out.
- SPEC.md doesn't say whether a rewrite has to keep shared subtrees shared. Through `frozen` it doesn't, even where the rule changes nothing, so a tree of 20 levels that shares both children at each grows to over 100 MB. Keeping them would need `update` to report whether it changed anything.
- SPEC.md doesn't say what a checker should do with a sample that isn't equal to itself, such as NaN under `==`. It reports a broken law, even for a lawful path, since by that equality no path could read the value back.
- SPEC.md doesn't say what a checker should do when it's given no samples. It tries the laws that it still can, and returns none if they hold, as for any other pass.
- SPEC.md doesn't say whether an update may change a part's type. It may not: a path writes the type that it reads.

## Rules that must always hold
1. Through a lawful lens I read back what I wrote, writing back what I read changes nothing, and the later of two writes wins.
2. A prism that doesn't match leaves my value alone.
3. A traversal touches only its targets.
4. If I join lawful paths, I get a lawful path.
5. An update gives me a new value, and the one that I still hold stays as it was.
6. If my samples break a law, by my own equality, in one of the writes that the checker tries (see "Other rules"), it tells me. Every counterexample is real, so it never accuses a lawful path. That's so long as my equality finds each value the same as itself.
7. If every write that gives two of my sample parts to two particular targets fails to read back, or every one fails to be undone by restoring the targets, the checker tells me, in whichever order I list my samples.

## Other rules
- Writing a new key through `entry` adds it at the end of the Map, and removing one keeps the others in order.
- `traversal`'s `with_parts` always gets as many parts as were listed, and isn't called if there were none.
- `rewrite` doesn't rewrite a replacement again.
- A printed counterexample quotes and escapes its texts.
- For each sample whole, a checker writes each sample part to all the targets, and deals the parts out in turn from each starting point. It tries those writes alone, in every pair, and followed by restoring the targets.
- It also reads back writes of each sample part to just some of the targets. So it catches a path that reaches one target twice, if any sample part differs from that target's value.
- Last, for any two targets and any two sample parts in either order, it tries a write that gives those parts to those targets, and one of the two to each other target. It reads that back, and checks that restoring the targets undoes it.
