# Notes

## Open questions
- Rule 6 doesn't say which writes count as "my samples" when a whole has several targets. Trying every way to give them the sample parts would take exponential time, so a checker tries the writes under "Other rules". A fault that needs some other mix of parts can be missed. With one target, every sample part and every pair of them is tried. For example, a setter that caps a range's width at 100 passes on the range 50 to 60 with the parts 0, 60 and 120, since 0 and 120 are never written in that order. Should a checker also read back every pair of parts at every two targets? That would catch this, and be a few times slower on very many targets.
- SPEC.md doesn't say whether removing a key has to keep a Map's order. `entry` keeps it, so removing 20,000 keys one at a time takes about 3 seconds, and twice as many take four times as long. Letting the last key move into the gap would make each removal instant.
- SPEC.md doesn't say how deep a tree a path made from functions has to handle. Those functions copy each subtree, so rewriting a sum of 10,000 terms through `traversal` takes about 6 seconds and 1.5 GB. A path type or Frozen children avoid that. Avoiding it for everyone would need a second kind of `traversal`, whose functions move the parts out.
- SPEC.md doesn't say whether a rewrite has to keep shared subtrees shared. Through `frozen` it doesn't, even where the rule changes nothing, so a tree of 20 levels that shares both children at each grows to over 100 MB. Keeping them would need `update` to report whether it changed anything.
- SPEC.md doesn't say what a checker should do with a sample that isn't equal to itself, such as NaN under `==`. It reports a broken law, even for a lawful path, since by that equality no path could read the value back.
- SPEC.md doesn't say what a checker should do when it's given no samples. It tries the laws that it still can, and returns none if they hold, as for any other pass.
- SPEC.md doesn't say whether an update may change a part's type. It may not: a path writes the type that it reads.

## Rules that must always hold
1. Through a lawful lens I read back what I wrote, writing back what I read changes nothing, and the later of two writes wins.
2. A prism that doesn't match leaves my value alone.
3. A traversal touches only its targets.
4. If I join lawful paths, I get a lawful path.
5. An update gives me a new value, and the one that I still hold stays as it was.
6. If my samples break a law, by my own equality, the checker tells me, and it never accuses a lawful path.

## Other rules
- Writing a new key through `entry` adds it at the end of the Map, and removing one keeps the others in order.
- `traversal`'s `with_parts` always gets as many parts as were listed, and isn't called if there were none.
- `rewrite` doesn't rewrite a replacement again.
- A printed counterexample quotes and escapes its texts.
- For each sample whole, a checker writes each sample part to all the targets, and deals the parts out in turn from each starting point. It tries those writes alone, in every pair, and followed by restoring the targets.
- It also reads back writes of each sample part to just some of the targets. So it catches a path that reaches one target twice, if any sample part differs from that target's value.
