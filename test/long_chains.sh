#!/bin/sh
# A long chain of `plus` builds in seconds.
set -eu

last=47
time_limit=15
program=tmp/long_chain

# Each run's types get new names, or stet would answer from its cache.
run="$(date +%s)x$$"

# Prints $1 for each number from 1 to $last, with that number in place of each #.
for_each() {
  for n in $(seq "$last"); do printf '%s\n' "$1" | sed "s/#/$n/g"; done
}

syntax_tree() {
  functions="fn in_c#(tree: Tree$run) -> List<Tree$run>? { if tree is :c#(list) { list } else { none } }
fn as_c#(take list: List<Tree$run>) -> Tree$run { :c#(list) }
const c# = prism(in_c#, as_c#)"

  cat <<END
import optics { Traversal, prism }

type Tree$run =
  | leaf(Int)
  | c0(List<Tree$run>)
$(for_each "  | c#(List<Tree$run>)")

$(printf '%s\n' "$functions" | sed 's/#/0/g')
$(for_each "$functions")

const children = c0.items()
$(for_each '  .plus(c#.items())')

fn main() {
  tree = Tree$run.c0([:leaf(1), :c$last([:leaf(2), :leaf(3)])])
  changed = children.rewrite(tree, node => if node is :leaf(n) { :leaf(n + 1) } else { none })
  Console.print("{changed}")
}
END
}

# Prints a program that writes through the path $1 into a list, reads it back and checks it.
through_a_list() {
  cat <<END
import optics { Traversal, identity }

data Cell$run { n: Int }
const row = identity<List<Cell$run>>()

fn is_any(_cell: Cell$run) -> Bool { true }

fn main() {
  path = $(printf '%s' "$1" | tr -d '\n')
  cells = List.filled_by($last + 1, n => Cell$run { n })
  changed = path.modify(cells, cell => Cell$run { n: cell.n + 1 })
  is_right = path.targets(changed).map(cell => cell.n - 1) == cells.map(cell => cell.n)
  Console.print("{is_right and path.check_traversal([cells], [cells[0]]) is none}")
}
END
}

ready_made_steps() { through_a_list "row.at(0)$(for_each '.plus(row.at(#))')"; }
bracketed_to_the_right() { through_a_list "row.at(0)$(for_each '.plus(row.at(#)')$(for_each ')')"; }

with_more_steps() {
  through_a_list "row.at(0)$(for_each '.plus(row.at(#))').filter(is_any).then(identity<Cell$run>())"
}

# Builds what the function $1 prints, and expects that program to print $2.
expect_quick_build() {
  "$1" > "$program.stet"
  if ! timeout "$time_limit" stet build "$program.stet" -o "$program"; then
    echo "$1 didn't build within $time_limit s" >&2
    exit 1
  fi

  found=$("$program")
  if [ "$found" != "$2" ]; then
    echo "$1 printed $found, and not $2" >&2
    exit 1
  fi
}

# A machine's first build also compiles the runtime, which shouldn't be timed.
mkdir -p tmp
(last=1 && syntax_tree) > "$program.stet"
stet build "$program.stet" -o "$program"

expect_quick_build syntax_tree 'c0([leaf(2), c47([leaf(3), leaf(4)])])'
expect_quick_build ready_made_steps true
expect_quick_build bracketed_to_the_right true
expect_quick_build with_more_steps true
