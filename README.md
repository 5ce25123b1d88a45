# optics

This is a package for Stet programs that read and update parts of deeply nested immutable values, as a game does with its world, or a compiler with its syntax tree.

You write small functions that take one layer of your own type apart and rebuild it. The package turns them into *paths*, which you can join, keep in constants and pass around. A path leads from a *whole* to some of its parts, which are its *targets*. A *lens* leads to a part that's always there, a *prism* to what one case of a variant holds, and a *traversal* to any number of parts. The package also has checkers, which try the laws that keep updates predictable on your samples.

This page starts with ordinary use. Before you work with large values, deep trees or long paths, read [Limits and costs](#limits-and-costs). To learn what you can rely on, read [What's proved](#whats-proved) and [What's only tested](#whats-only-tested).

## Getting started

In an empty folder, make a program and add the package to it. In place of `../optics`, give the folder that this README.md is in.

```sh
stet new . tool empty
stet add ../optics me/optics
```

Replace src/main.stet with this program, which doubles the gold in a chest:

```stet
// A path's methods come from these traits, so import the ones that you use by name.
import me/optics { Lens, Traversal, lens, prism }

type Loot = gold(Int) | key
data Chest { label: Text, loot: List<Loot> }

fn loot_of(chest: Chest) -> List<Loot> { chest.loot }
fn with_loot(take chest: Chest, take loot: List<Loot>) -> Chest { Chest { ..chest, loot } }

fn gold_in(loot: Loot) -> Int? { if loot is :gold(coins) { coins } else { none } }
fn as_gold(coins: Int) -> Loot { :gold(coins) }

const contents = lens(loot_of, with_loot)
const all_gold = contents.items().then(prism(gold_in, as_gold))

fn main() {
  chest = Chest { label: "oak", loot: [:gold(5), :key, :gold(1)] }
  richer = all_gold.modify(chest, coins => coins * 2)
  Console.print("The new chest holds {contents.get(richer)}.")
  Console.print("The old one's gold is still {all_gold.targets(chest)}.")
}
```

Then run it:

```sh
stet run
```

It prints these lines:

```text
The new chest holds [gold(10), key, gold(2)].
The old one's gold is still [5, 1].
```

The later examples on this page build on that one. To try them, add them to the same file in order, change its import to the line below, and run `stet test`.

```stet
import me/optics { Descent, Lens, TooManyRewrites, Traversal, lens, prism, traversal }
```

The package's own folder has two longer programs. There, `stet run examples/game.stet` updates a game's world, and `stet run examples/compiler.stet` rewrites a syntax tree.

## Reading and writing through a path

These are methods of a path:

| Call | What it does |
|-|-|
| `get(whole)` | Returns a Lens's target |
| `build(part)` | Makes a whole from a Prism's part |
| `first(whole)`, `targets(whole)`, `count(whole)` | Return the first target or none, all of them, or how many there are |
| `each(whole, visit)` | Shows each target to a closure |
| `set(whole, part)`, `modify(whole, change)` | Return a new whole, with every target replaced |
| `update(edit whole, change)` | Edits the targets in a variable of yours |

```stet
test "reading and writing the gold" {
  var chest = Chest { label: "oak", loot: [:gold(5), :key, :gold(1)] }
  expect all_gold.first(chest) == 5 and all_gold.count(chest) == 2
  expect all_gold.set(chest, 0).loot == [:gold(0), :key, :gold(0)]

  all_gold.update(edit chest, (edit coins) => coins += 1)
  expect chest.loot == [:gold(6), :key, :gold(2)]
}
```

A closure may fail, which stops the call and passes the failure on. `modify` then changes nothing, but `update` may keep some of its edits.

To take a path as a parameter, write its type as `any Traversal<World> of Int`, or the same with Lens or Prism.

## Making a path

A path starts with one of these calls:

| Call | Kind | Its targets |
|-|-|-|
| `lens(read_part, with_part)` | Lens | A part that's always there |
| `prism(match_part, from_part)` | Prism | What one case of a variant holds |
| `traversal(list_parts, with_parts)` | Traversal | Any number of parts |
| `identity<T>()` | Lens and Prism | The whole itself, as a start for the steps below |

A path stores its functions, so they have to be named ones and not closures. They can carry arguments, as in `is_named(_, "Rat")`. Wholes and parts can be of any type that's Owned and Copy, and a path writes the type that it reads.

These methods make a longer path:

| Step | Kind | Goes on to |
|-|-|-|
| `.then(path)` | that path's | Its targets |
| `.items()`, `.at(index)` | Traversal | Every item of a List, or one if the index is in range |
| `.values()`, `.key(key)` | Traversal | Every value of a Map, or one if the key is there |
| `.entry(key)` | Lens | A Map's value as an optional, so that a write can add or remove the key |
| `.present()` | Prism | The value in an optional |
| `.left()`, `.right()` | Lens | Half of a pair |
| `.frozen()` | Lens | The value in a Frozen |
| `.filter(test)` | Traversal | The same targets, if they pass the test |
| `.plus(path)` | Traversal | The same targets, and then those of another path from the same whole |
| `.anywhere(path)` | Traversal | The targets of another path at any depth, given a path from a node to its children |

A path is a Lens if all of its steps are, and a Prism if all of its steps are. Every path is a Traversal. Steps that don't fit together don't compile.

## Checking the laws

A path is *lawful* if it keeps the laws below. The compiler can't tell whether your functions do, so try them in a test.

`check_lens`, `check_prism` and `check_traversal` are methods of a path. Each takes sample wholes and sample parts, and returns the first `Counterexample` that it finds, or none. **Passing proves nothing about other inputs,** so include the awkward ones. They compare with `==`, unless you pass your own `same_whole` or `same_part`.

```stet
expect all_gold.check_traversal([Chest { label: "oak", loot: [:gold(5), :key] }], [0, 7]) is none
```

These are the laws:

- **Every path:** You read back what you wrote, writing back what you read changes nothing, and the later of two writes wins. A value with no target is left alone, restoring the targets undoes a write, and `update` reaches what `each` shows.
- **A lens** also has exactly one target.
- **A prism** also has at most one, and matching and building undo each other.

A Counterexample has the `law`, the `whole` to start from, the `writes` to make and the `mismatch` that results. It prints as those steps, if your types can be printed.

```stet
fn label_of(chest: Chest) -> Text { chest.label }
fn with_loud_label(chest: Chest, label: Text) -> Chest { Chest { ..chest, label: label.upper_ascii() } }

test "a setter that shouts isn't lawful, unless case doesn't matter" {
  loud = lens(label_of, with_loud_label)
  chests = [Chest { label: "OAK", loot: [] }]
  expect loud.check_lens(chests, ["tin"])?.law == :read_back
  expect loud.check_lens(chests, ["tin"], same_part: (a, b) => a.equals_no_case_ascii(b)) is none
}
```

With several targets, a checker gives any two of your parts to any two targets, in a write that it reads back and then undoes. It does the same with any one part at any target while any other target keeps its value, whichever of them comes first. It doesn't try every mix of your parts, so **it may miss a fault that needs particular parts at three or more targets at once.** It only tries "the later of two writes wins" on writes that give all the targets one part, or deal the parts out in turn.

Your equality has to find each value the same as itself, which `==` doesn't for NaN. A sample that isn't equal to itself is reported as breaking a law, even for a lawful path.

Stet doesn't interpolate an optional, a list of bytes or `()`, so `"{fault}"` doesn't compile if the part or the whole is one of those. The part of every path that ends in `entry` is an optional. **Call `fault.steps()` instead,** which gives the same steps:

```stet
data Bag { counts: Map<Text, Int> }

fn counts_of(bag: Bag) -> Map<Text, Int> { bag.counts }
fn ignoring_counts(take bag: Bag, _counts: Map<Text, Int>) -> Bag { bag }

test "a setter that ignores its part loses the arrows" {
  arrows = lens(counts_of, ignoring_counts).entry("arrow")
  fault = arrows.check_lens([Bag { counts: Map() }], [3]) else panic("it passed")
  expect fault.steps() == """
    broken law: you read back what you wrote
      start with Bag \{ counts: Map \{} }
      write [some(3)]
      expected the targets [some(3)]
      found [none]
    """
}
```

## Passes over a whole tree

These are methods of your path from a node to its children. As with `modify`, a closure's failure is passed on, and a rewrite then changes nothing.

| Call | What it does |
|-|-|
| `each_node(root, visit)` | Visits a whole tree, from the top down |
| `rewrite(root, rule)` | Returns the tree with a rule applied once to each node, from the bottom up. A replacement isn't rewritten again |
| `each_node_in_scope(root, scope, scope_of, visit)`, `rewrite_in_scope(root, scope, scope_of, rule)` | Do the same as those two, and give each node a scope |
| `rewrite_until_done(root, limit, rule, order)` | Rewrites until the rule has no replacement for any node. The order is `:children_first` if you leave it out, or `:top_down` |

A rule returns a node's replacement, or none to keep the node. The examples use the path below, in which a let's children are its value and then its body:

```stet
type Term = number(Int) | variable(Text) | add(Term, Term) | let(Text, Term, Term)

fn children_of(term: Term) -> List<Term> {
  if term is :add(first, second) | :let(_, first, second) { [first, second] } else { [] }
}

fn with_children(term: Term, parts: List<Term>) -> Term {
  if term is :let(name, _, _) { :let(name, parts[0], parts[1]) } else { :add(parts[0], parts[1]) }
}

const children = traversal(children_of, with_children)
const x = Term.variable("x")

expect children.rewrite(:add(x, x), term => if term == x { :number(1) } else { none })
  == :add(:number(1), :number(1))
```

**Any depth.** `children.anywhere(path)` is a traversal from the root. If `path` has targets in a node, the root included, those are the targets, and nothing below that node is searched. Otherwise it goes on to the node's children, in order. What you write isn't searched.

```stet
fn name_in(term: Term) -> Text? { if term is :variable(name) { name } else { none } }
fn named(take name: Text) -> Term { :variable(name) }

const names = children.anywhere(prism(name_in, named))

expect names.targets(:add(x, :add(:number(1), :variable("y")))) == ["x", "y"]
```

It's lawful if both paths are, and **no write gives the second path a target in a node above the one written.** A second path that goes by a node's case alone keeps that. One that also matches a sum ending in `y` doesn't, since renaming `x` to `y` in `1 + x` makes the sum match.

**Scope.** `each_node_in_scope` and `rewrite_in_scope` take the root's scope, of any Owned type, and a function that gets a parent's scope, the parent, and a child's position from 0. It returns `:enter(scope)` with that child's scope, `:inherit` to pass the parent's down without copying it, or `:skip` to leave out the child and everything under it. The other children keep their positions. In a rewrite, it sees the parent as it was before any of its children changed, and a replacement isn't rewritten again.

```stet
fn binds_x(_is_bound: Bool, parent: Term, position: Int) -> Descent<Bool> {
  if parent is :let("x", _, _) and position == 1 { :enter(true) } else { :inherit }
}

fn three_for_x(term: Term, is_bound: Bool) -> Term? { if term == x and not is_bound { :number(3) } else { none } }

expect children.rewrite_in_scope(:let("x", x, x), false, binds_x, three_for_x) == :let("x", :number(3), x)
```

Say `:inherit` wherever a scope is unchanged, since each `:enter` makes a scope of its own, even from the parent's.

**Until done.** By default, `rewrite_until_done` finishes a node's children first, in order, and then tries the rule on the node. It treats a replacement in the same way, children first. The limit is 0 or more, and counts the replacements in the whole tree, even those equal to what they replace. Using exactly the limit succeeds, and one more fails with `TooManyRewrites`.

```stet
fn regrouped(term: Term) -> Term? { if term is :add(:add(a, b), c) { :add(a, :add(b, c)) } else { none } }

test "sums are grouped to the right" {
  sum = Term.add(:add(:add(x, x), x), x)
  expect children.rewrite_until_done(sum, 3, regrouped) == :add(x, :add(x, :add(x, x)))
  expect children.rewrite_until_done(sum, 2, regrouped) fails TooManyRewrites { limit: 2 }
}
```

**From the top down.** With `order: :top_down`, the rule is tried on a node before its children, and on each replacement straight away, until it has none. Then the children of the node that's now there are treated in the same way, first to last. So a macro sees its arguments as they were written, and a child that your rule drops then is never shown to it. The limit counts in the same way.

```stet
fn simplified(term: Term) -> Term? {
  match term {
    :let(_, _, :number(body)) => :number(body)  // Nothing uses this let's value.
    :add(:number(a), :number(b)) => :number(a + b)
    else => none
  }
}

test "from the top down, the limit isn't spent on what's dropped" {
  unused = Term.let("x", :add(:number(1), :number(2)), :number(7))
  expect children.rewrite_until_done(unused, 1, simplified, order: :top_down) == :number(7)
  expect children.rewrite_until_done(unused, 1, simplified) fails TooManyRewrites { limit: 1 }
}
```

That walk can leave a parent with a replacement, as `(1 + 2) + 3` leaves `3 + 3`. So if it replaced anything, a second walk finishes the tree, within the same limit, and here gives `6`. That one goes from the top down too, but tries each node again after its children, and treats a replacement as before. **Your rule may be shown the same node several times,** even if it replaces nothing. If it can only drop a child once another child has changed, as in `(0 + 0) * big`, it will already have been through `big`.

In either order, a rule's own failure is passed on as it is. If your rule calls `rewrite_until_done` itself, catch that call's `TooManyRewrites` inside the rule, since Stet refuses a `catch` that couldn't tell the two apart.

The order can also make a rewrite very slow, as [Limits and costs](#limits-and-costs) explains.

## A path that never copies

A function that returns a part may have to copy it. For a large part or a deep tree, describe the step with a type, which reaches the part where it lies:

```stet
data Contents {}

Contents is Traversal<Chest>, Lens<Chest> {
  fn each<E>(self, chest: Chest, visit: fn(List<Loot>) fails E) fails E { visit(chest.loot) }

  fn update<E>(self, edit chest: Chest, change: fn(edit List<Loot>) fails E) fails E {
    change(edit chest.loot)
  }
}

expect Contents {}.at(0).first(Chest { label: "tin", loot: [:key] }) == :key
```

Say `Lens` only if there's always exactly one target, since `get` panics if it finds none. A `Prism` also needs a `build`.

## Keeping a path lawful

Three steps are lawful only with care. A write through `filter` has to leave its targets passing the test. The two sides of `plus` have to reach separate parts, and neither may change which targets the other has, as by writing a field that the other's filter tests. The second side finds its targets after the first has written. `anywhere` has its condition in [Passes over a whole tree](#passes-over-a-whole-tree).

`entry` is lawful by `==`, which ignores a Map's order: a key that you remove and write again moves to the end.

Joining lawful paths gives a lawful path, **if neither tells apart two values that your equality calls the same.** The package can't know what matters to you. For example, `==` ignores a Map's order, but `values` goes by it. So a lens that sorts a Map is lawful by `==`, and yet joining it to `values` can swap two players' scores:

```stet
type Scores = Map<Text, Int>
data Game { scores: Scores }

fn scores_of(game: Game) -> Scores { game.scores }

fn with_best_first(_game: Game, take scores: Scores) -> Game {
  Game { scores: Map.of_pairs(scores.into_list().sorted_by(pair => -pair.1)) }
}

test "a lens that sorts a Map can be joined to a key, but not to the values" {
  board = lens(scores_of, with_best_first)
  games = [Game { scores: Map.of_pairs([("ann", 5), ("bob", 1)]) }]
  upset: Scores = Map.of_pairs([("ann", 5), ("bob", 9)])
  expect board.check_lens(games, [upset]) is none
  expect board.key("bob").check_traversal(games, [5, 9]) is none

  // Writing [5, 9] reads back as [9, 5].
  expect board.values().check_traversal(games, [5, 9])?.mismatch == :targets([5, 9], [9, 5])

  in_order = board.check_lens(games, [upset], same_part: (a, b) => a == b and a.keys() == b.keys())
  expect in_order?.law == :read_back
}
```

Those are the two ways for a checker to find it: check the joined path, or check each step by an equality that compares all that the paths can see.

It may be the first path that tells equal values apart. A lens that stores a Map as a List of its pairs does. Joined to `entry`, removing a key and writing it again gives a different List from just writing it, so the later write doesn't win.

A test that two numbers are close isn't an equality in this sense, since the two paths' errors can add up.

## Limits and costs

The times here are rough. Those of running code are for a built program.

### Copying

A path that's made from functions may copy the parts that it reads. In a tree, that can happen again at every level, so that time and memory grow with the square of its depth. On [a path that never copies](#a-path-that-never-copies), `anywhere` and the walks with a scope take time in proportion to the nodes that they reach, apart from your own functions. As with any update, a tree that you go on holding is copied once.

In a built program, the ready-made steps don't copy what they pass through. The exception is `frozen`, whose update copies a value that's shared, even if it changes nothing, or wherever `Frozen.into_owned` would. So a `rewrite` through `frozen` doesn't keep shared subtrees shared, even where the rule changes nothing. That can take exponential time and memory: a tree of 20 levels that shares both children at each grows to two million nodes, which take 85 MB even if they hold nothing else.

Removing a key through `entry` takes time in proportion to the Map's size, so remove many keys with `retain`.

### The order of a rewrite

A rule copies any child that it keeps, so **the wrong order can make `rewrite_until_done` very slow, even on a path that never copies.** Neither order is always the faster one, so time both on a large tree.

| Rule | Tree | Children first | From the top down |
|-|-|-|-|
| `regrouped`, above | A chain of 1,000 sums | 20 s | 0.1 s |
| Turning `p * 1` into `p` | 10,000 levels of `((a * 1) * 1) * …` | 0.01 s | 4 s |

### Large scopes

Each `:enter` makes a scope of its own. A visit holds one of those for each level above it. A rewrite holds one for every child of each node above it, because it asks for them all before it changes any. So if 10,000 children each `:enter` a Set of 10,000 names, a rewrite takes 3 s and 7 GB, against 1 ms and 13 MB if they inherit it. Where many children need different scopes, put the large part that they share in a `Frozen`, and keep what each one adds beside that.

### Deep trees

The tree walks and `anywhere` are recursive, so **a tree that's too deep for the stack panics.** They're tested to 10,000 levels, on a path that never copies. In `rewrite_until_done`, a rule that goes round in circles at one node reaches the limit without using up the stack. But a rule that keeps making the tree deeper may panic before it reaches the limit.

### Long paths

The compiler's time grows steeply with the length of one chain of `plus`. A chain of 48 paths builds in about 6 s, one of 64 in 16 s and one of 96 in a minute, and one of 128 doesn't compile. To avoid that, bracket them in groups of about eight, as in `a.plus(b).plus(c.plus(d))`, or give each group a constant. The targets and their order stay the same, and 48 paths then build in a second, and 128 in 3 s.

A chain of more than about 26 steps that each go deeper, such as `then`, `key` or `filter`, doesn't compile, and the error is `endless-instances`. Group those too, as in `a.then(b).then(c.key("spec"))`.

### Many samples

A checker's time grows with the square of the number of sample parts, and as n log n for n targets.

## What's proved

The proofs are in proofs/. Here, **a function path** is one that you make with `lens`, `prism` or `traversal`, from any functions. The proofs don't cover a path type of your own.

They're about calls that return, with Int and two records standing in for your types. They cover any function that you give to `modify`, or as a rule, unless it fails or keeps state.

Where a proof goes by `==`, those **don't stand for a type whose equal values can be told apart.** That's a Map or a Set, whose order `==` ignores, a float, since `0.0 == -0.0`, a type whose own `==` ignores something, and any type that holds one of those. The proofs of the steps into a Map are about each key's value, and not about the order.

**One function path**
- `get`, `first`, `targets`, `count` and `build` give just what your functions say.
- `set` and `modify` change each part that your functions found, and give back what your functions rebuild from those. A value with no target is left alone, even if the functions are unlawful.

**Two function paths, of any kinds, joined by `then`**
- `targets`, `set` and `modify` reach the inner path's targets in each of the outer one's, and nothing else.
- If both are lawful by `==`, and their wholes and parts have none of the types above, so is the joined path: you read back what `set` or `modify` wrote, writing back what you read changes nothing, and a later `set` wins. A value with no target is left alone.
- For lenses and prisms, those laws also hold for `set` by any equality of yours, if both paths are lawful by it and neither tells apart two values that it calls the same. It has to be reflexive, symmetric and transitive.
- If matching and building undo each other in two prisms, they do in the joined prism too.

**Some ready-made steps**
- Through `items`, `at`, `values`, `key` or `items().filter(…)`, `set` and `modify` change the targets, and no other item or value. So does `set` through `entry`. That's proved for a step straight after `identity`. After a path of yours, as in `contents.items()`, it's only tested.
- Through `plus` of two paths made by `traversal`, they write the first and then the second.

**`check_lens` and `check_prism`, on one function path**
- If either passes, then for all your samples and by your equality, you read back what you wrote, writing back what you read changes nothing, and the later of two writes wins.
- If `check_prism` passes by `==`, matching and building undo each other on your samples.
- A counterexample is real: it starts from your samples, its steps give the mismatch that it shows, and your equality tells the two sides apart. So neither accuses a lawful path. Your equality has to find each value the same as itself.

**`check_traversal`, on one path made by `traversal`**
- By `==`, it catches a path that reaches one target twice, if a sample part differs from that target's value. The repeat has to be at the same two positions in every whole with as many targets as your sample.
- Pick two targets, and a sample part for each. If every write that gives them those parts fails to read back or to be undone, it catches that, by any equality and in any order of your samples.
- Pick a target and a sample part, and another target before or after it. If every write that gives the one that part and keeps the other's value fails to read back or to be undone, it catches that, by any equality.
- A bad write that it reports is real, in the same sense as above. Each target in that write gets a sample part or its old value.

The first three also hold for `plus` of two such paths. The last three assume that the checker's writes hand each target its own part, which is only tested.

**`rewrite_until_done`, on one path made by `traversal`**
- If it gives you a tree, in either order, your rule has no replacement for that tree's root. Nothing else about it is proved, not even that you get a tree, or the right one.

## What's only tested

- A path type of your own, which includes your paths that never copy.
- Joins of more than two function paths, and most joins with a ready-made step.
- That a join with a traversal in it is lawful by an equality that ignores something, such as `==` on a Map.
- The rest of what the ready-made steps do, such as keeping a Map's order and not copying. That `plus` and `filter` are lawful under their conditions is only tested too.
- `each`, `update`, and closures that fail or keep state. So it's only tested that a joined traversal stays lawful when you give each target its own value through `update`.
- The tree walks, apart from that one rule about the root. These are compared with plain recursions on generated trees:
  - `anywhere` touches only its targets, and is lawful under its condition.
  - A scope comes only from the nodes above, and a skipped child isn't shown or changed.
  - `rewrite_until_done` keeps to its order and its limit, and leaves no node to replace. From the top down, it doesn't show a child that's been dropped.
- That an update leaves the value that you still hold as it was, even through `frozen`. That rests on how Stet copies values.
- The rest of what the checkers do, and all that they do on any path that isn't named above. For `check_traversal`, that includes never accusing a lawful path, catching a repeat whose positions depend on the values, and reporting that `update` and `each` disagree. The checkers' verdicts are compared with the laws on about 85,000 small lenses, prisms and traversals. They also have to find one planted fault, wherever it lies among the samples.
- That an inherited scope isn't copied. The walks take scopes of types that can't be copied at all.
- How long a check, a tree walk or a build takes.

`get` checks at run time that a Lens type of your own has a target, and panics if it has none. `rewrite_in_scope` also panics if an unlawful path's `update` reaches more children than its `each` showed.

## Working on the package

In this folder, `stet test` runs the tests, and `stet prove` proves the claims. `stet test --scripts` also runs the scripts in test/, which time built programs and builds.

- optics.stet has the trait that every path meets, and parts/ has the rest of the code.
- proofs/ has a file of claims for each subject, and proved.stet has the definitions that they share.
- tests/checkers/ tests the checkers, and tests/trees/ the passes over a whole tree. The tests of the paths themselves are directly in tests/. In all three, a .stet file has helpers that tests share, or else a program that a script times.
- NOTES.md lists the rules that any change has to keep.
