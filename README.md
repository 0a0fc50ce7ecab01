# totals
Published tables give some totals, leave others blank and round the rest. This Stet package works
out what the missing figures could be, in any hierarchy where children add up to their parent.

You give it a tree of nonnegative whole numbers, each of which is exact, bounded, rounded or
unknown. It finds the range of every node, explains any bound by the entries behind it, and produces
a complete set of figures. If the entries can't all hold, it says which ones conflict, and which of
those could be misprints.

## Solving a table
Add the package to your project with `stet add PATH_TO_THIS_FOLDER local/totals`. Then put this
program in src/main.stet, and run it with `stet run src/main.stet`. It prints the lines below it.

```stet
import local/totals { Tree }

fn main() {
  var tree = Tree.new("Town", :rounded(1200, 100, :half_up))
  north = tree.add(tree.root(), "North", :exact(700))
  south = tree.add(tree.root(), "South", :unknown)
  _ = tree.add(north, "Harbor", :exact(450))
  hills = tree.add(north, "Hills", :unknown)

  solution = tree.solve()
  if solution.known(hills) is some(value) { Console.print("Hills is {value}") }
  Console.print("South is {solution.range(south)}, such as {solution.filling()[south]}")
  if solution.explain(south, :high) is some(why) { Console.print("{why}") }

  tree.set_entry(hills, :at_least(300))
  _ = tree.solve() catch contradiction { Console.print("{contradiction}") }
}
```
```text
Hills is 250
South is 450 to 549, such as 450
South is at most 549, because Town is at most 1249 and North is at least 700
North is at most 700, but its parts come to at least 750, because Harbor is at least 450 and Hills is at least 300
```
demo/main.stet is a longer example, which `stet run demo/main.stet` runs from this folder.

**A node's children are all of it.** If a report lists only some parts of a total, add an `:unknown`
child for the rest.

## Entries
A node's *entry* is what the table says about it.

| Entry | Allows |
|-|-|
| `:unknown` | 0 or more |
| `:exact(7)` | 7 |
| `:at_least(7)`, `:at_most(7)`, `:between(3, 7)` | Those values, including the ends |
| `:rounded(1200, 100, :nearest)` | 1150 to 1250. Use it if you don't know how ties were rounded |
| The same with `:half_up`, `:half_down` or `:half_even` | 1150 to 1249, 1151 to 1250, or 1150 to 1250 (but 1251 to 1349 for 1300) |
| The same with `:down` or `:up` | 1200 to 1299, or 1101 to 1200 |

A negative figure, bounds in the wrong order, a unit under 1, or a rounded figure that isn't a
multiple of its unit fails with `InvalidEntry`.

## Calls
| Call | What it does |
|-|-|
| `Tree.new(name, entry)` | Starts a tree with its grand total, whose id is `tree.root()` |
| `tree.add(parent, name, entry)` | Adds a part, and returns its `Id` |
| `tree.set_entry(id, entry)` | Replaces an entry, or withdraws it with `:unknown` |
| `tree.size()`, `ids()`, `name(id)`, `entry(id)`, `parent(id)`, `children(id)` | Read the tree |
| `tree.solve()` | Returns a `Solution`, or fails with a `Contradiction` |
| `solution.range(id)` | Returns a `Range`, with a `low`, and a `high` that's none if there's no limit |
| `solution.known(id)` | Returns the value if the range holds one number, and otherwise none |
| `solution.explain(id, side)` | Returns an `Explanation` of the `:low` or `:high` end: the entries' bounds that are `added` and `subtracted` to get it |
| `solution.filling()`, `filling_at(id, side)`, `filling_as_printed()` | Return a figure for every node, as "Choosing a filling" describes |
| `contradiction.nodes()` | Lists the entries that conflict. Its `total` and `parts` have their bounds |
| `tree.audit()` | Returns an `Audit`, which prints as a report |
| `audit.findings` | Has a `Finding` for each contradiction, with its `contradiction` and its `suspects` |
| `finding.suspects` | Has each suspect's `node`, `name` and `correction` |
| `audit.set_aside` | Lists the ids of the entries that were set aside |
| `audit.solution` | Is the `Solution` for the rest, with the same ids |
| `audit.filling_as_printed()` | Returns a figure for every node, as "Choosing a filling" describes |

`explain` and `filling_at` return none only for the high end of a range that has no limit. Entries
are `Int`s and results are `i128`s, so that totals don't overflow. An `Id` belongs to the tree that
returned it. In another tree it names some other node, or panics.

Contradictions, explanations and reports print each line break in a name (LF, CR or CR LF) as one
space. A name that you read back is as you gave it.

## Auditing a table that has misprints
One misprint makes `solve` fail for the whole tree. `audit` never fails. It sets aside every entry
of the contradiction that `solve` would report, by treating them as unknown, and repeats until the
rest can be solved. The tree itself isn't changed.

```stet
import local/totals { Tree }

fn main() {
  var tree = Tree.new("Country", :exact(100))
  north = tree.add(tree.root(), "North", :exact(60))
  south = tree.add(tree.root(), "South", :exact(40))
  _ = tree.add(north, "Ash", :exact(25))
  _ = tree.add(north, "Birch", :exact(53))  // This should be 35,
  _ = tree.add(south, "Cedar", :exact(110))  // and this should be 10.
  dale = tree.add(south, "Dale", :unknown)

  audit = tree.audit()
  Console.print("{audit}")
  Console.print("Without {audit.set_aside.size} entries, Dale is {audit.solution.range(dale)}")
}
```
```text
North is at most 60, but its parts come to at least 78, because Ash is at least 25 and Birch is at least 53
  North may be wrong, and would have to be 78
  Ash may be wrong, and would have to be 7
  Birch may be wrong, and would have to be 35
South is at most 40, but its parts come to at least 110, because Cedar is at least 110
  Cedar may be wrong, and would have to be 0 to 40
Without 5 entries, Dale is 0 to 100
```
An entry of a contradiction is a *suspect* if withdrawing it alone lets the tree be filled in, while
the other contradictions stay set aside. Its *correction* is the range that its node then has.

An audit can't tell you the true figures, so check what it says against your source.
- **A contradiction may have no suspect,** and corrections from different contradictions may not
  hold together. Above, North can't be 78 if South is 40.
- **A misprint that contradicts nothing goes unnoticed.** So with several misprints, a range for the
  rest can still miss the true figure, and so can a correction.
- **A lone suspect may be correct if there are two misprints.** A total of 100 with parts of 300, 90
  and 50 has one suspect, the total, and the audit's filling makes it 440. But if the parts should
  be 30, 20 and 50, the total was right.
- **Setting entries aside can hide another misprint,** since it hides any contradiction that shares
  one of them. In that table, 90 and 50 are over 100 by themselves. But once the total is set aside
  they contradict nothing, so the report never mentions them, and the audit's filling keeps both.

## Choosing a filling
A *filling* gives every node a figure, which you read as `filling[id]`. It's *consistent* if the
figures add up and agree with every entry. No filling is an estimate, and none narrows a range or
makes a value known.

| If you want to | Call |
|-|-|
| Publish a table that `solve` accepts | `solution.filling_as_printed()` |
| Publish a table that may have misprints | `audit.filling_as_printed()` |
| Show that the entries can all hold | `solution.filling()` |
| Show that a node can be at one end of its range | `solution.filling_at(id, side)` |

`filling` makes the grand total as small as it can be, and gives earlier children as much as they
can take. It treats a rounded entry as just a range, so the town in the first example comes back as
1150. The two fillings for publishing first settle the *printed figures*, which are those that exact
and rounded entries show, and then fill in the rest in the same way. So the town stays 1200, and
South is 500. A bounded entry has no printed figure.

**Printed figures don't always add up, and then some of them have to move.** A filling for
publishing goes through them as an indented table lists them: a total before its parts, and a child
and all that's under it before a later child. It keeps each one that still fits. Then, in the same
order, it puts the others as near as they can be. With everything rounded to 10, a total of 100 with
parts of 30, 30 and 30 becomes 100, 32, 34 and 34, each of which still rounds to what was printed.
It may move many figures where moving one would do.

**An audit's filling does that twice:** first for the entries that weren't set aside, and then for
those that were. One of those may end up too far away to round to what was printed, and a bounded
entry that was set aside has no say. For the audit above it gives 100, 60, 40, 25, 35, 40 and 0,
which changes only Birch and Cedar. Which figure gives way is a guess, since it goes by the order of
the table, and not by which entries are suspects. Birch comes out right only because it's after Ash,
and Cedar becomes 40, though it should be 10.

**Don't publish a filling of `audit.solution`.** It treats every entry that was set aside as a
blank, even a correct one, and would change five figures in that table.

To list every figure that a filling changed, and every bound that it broke, compare it with the tree
that you gave. This works for a solution's filling too.

```stet
filling = audit.filling_as_printed()
changed = tree.ids().filter(id => match tree.entry(id) {
  :exact(shown) | :rounded(shown, _, _) => filling[id] != shown
  else => not tree.entry(id).range().has(filling[id])
})
```

## Size and speed
A tree can be of any depth, with up to `max_size` nodes, which is 2^32. A call can run out of
memory, if the tree is too large for the machine.

`solve` and the fillings take time in proportion to the tree's size. So can each explanation,
however little it cites, which makes it slow to explain every node of a very wide or deep tree.
Explanations and contradictions also sort the entries that they cite.

**An audit is slow if many contradictions are stacked over one wide or deep branch.** It takes about
as long as a few solves, and then for each contradiction it goes through the nodes between the total
and its parts, and all of their children. Contradictions in separate branches don't share those.
You're most likely to meet a slow audit in running totals, where each day's total is that day's
figure plus the total before it.

| The table | Its audit takes |
|-|-|
| 1,000 misprints in separate branches, among 110,000 nodes | About 0.05 s |
| Half a million in separate branches, among a million nodes | About a second |
| Running totals whose unit changes halfway, as in test/audit_memory.stet, for 10,000 days | About 3 s |
| The same for 100,000 days | Over two minutes |
| 1,000 totals in a chain, each contradicted by one of the same 100,000 leaves | Over a second |
| The same, if they each reach their parts through the same chain of 100,000 blanks | About 20 s |

## What's proved
These hold for every tree. Where a range or a correction has no upper end, its figures are proved to
occur at least as far as 2^126. Far above that, a total might not fit in an `i128`.

**Ranges and fillings**
- A range holds the node's figure in every consistent filling.
- Ranges are tight. `filling_at` gives a consistent filling at each finite end, and the values in
  between occur too.
- A value is known exactly when its range holds one number, and every consistent filling has it.
- `filling` is consistent, and no consistent filling has a smaller grand total. Nor does any give a
  child more, except by raising its parent or giving less to an earlier child.
- A solution's `filling_as_printed` is consistent, and keeps all of the printed figures if any
  consistent filling does. A figure that it moves can't be put back without moving one that it kept,
  or brought nearer to what was printed without taking another farther.
- Once the rounded entries have their figures, it makes the grand total as small as it can be and
  favors earlier children, as `filling` does. With no rounded entry, the two are the same.

**Contradictions and explanations**
- No figures that add up agree with all of the entries in a contradiction, so a tree that has a
  consistent filling is never refused.
- Each of those entries is needed: without any one, there are figures that add up and agree with the
  rest of them. It may not be the smallest such set, and the tree may have other contradictions.
- `contradiction.nodes()` lists just those entries, with the total first. The rest are all under it.
- The entries in an explanation force its bound without any others, and add up to it as stated. Each
  is needed: without any one, the rest no longer force it.
- A lower bound of 0 cites nothing. Any other bound that a node's own entry gives cites that alone.
- Each bound that's cited has its node's name, and is what that node's entry says. `parts`, `added`
  and `subtracted` are each in the order that the nodes were added.
- An explanation never cites an unknown entry.

**Audits**
- An audit lists at least one contradiction if the tree can't be filled in, and none if it can. It
  may not list them all.
- Each contradiction listed can't hold in the tree as it was given, and needs each of its entries.
  No two share an entry, and they're in the order that their totals were added.
- `set_aside` lists just their entries, in the order that the nodes were added. The solution is for
  the same tree with just those made unknown, and it never cites one of them. The rules above hold
  for that tree, so its ranges and fillings needn't agree with an entry that was set aside.
- An entry of a contradiction is a suspect exactly when the contradiction's other entries can hold
  along with every entry that wasn't set aside. Its correction holds exactly the figures that its
  node can then have.
- If withdrawing one entry would let a contradictory tree be filled in, the audit lists one
  contradiction, that entry is a suspect, and no range for the rest leaves out a figure that the
  tree could then have.
- An audit's `filling_as_printed` adds up, and agrees with every entry that wasn't set aside. It
  gives the rounded ones the same figures as the solution's does. With no contradiction, the two are
  the same throughout.
- While those rounded entries have those figures, an exact or rounded figure that was set aside and
  then moved can't be put back without moving another that was kept. Nor can it be brought nearer
  without taking another farther. Once those have their figures too, the grand total is as small as
  it can be, and earlier children are favored.

**Entries and edits**
- An entry allows just the values described under "Entries", and is refused just for the reasons
  listed there. The reason given is true of it, and no two reasons have the same message.
- `new` and `add` keep the name and entry that they're given, and `children` lists just the nodes
  that were added to that one. `add` and `set_entry` change no other name, entry or parent, and a
  call that fails changes nothing.

**Every call**
- No call loops forever or overflows.
- A call panics only if you give it an `Id` that isn't in the tree, as `filling[id]` also does, or
  `add` to a tree that already has `max_size` nodes. A program that says `must not panic` has to
  prove that it does neither.

## What's only tested
These are checked by tests, and no claim proves them.
- An entry with two faults is refused for the one that NOTES.md says.
- `solve` picks among several contradictions, and among the parts that it could blame, as NOTES.md
  says.
- An audit's contradictions are the very ones that solving again and again would report. Its
  suspects are listed once each, in the order that their nodes were added.
- Messages and an audit's report have the right text, including the names, figures and sum that they
  print.
- Where a filling for publishing has a choice of figures to move, it goes by the order of the table.
- Where `filling_at` has a choice of figures for the other nodes, a few examples fix what it gives.
- A program that says `must not panic` or `must terminate` can make every call and be released. Its
  first release takes a minute or so, since it proves the package's code again.
- An audit's memory is in proportion to the tree's size, however many contradictions it has, and it
  does no more work than "Size and speed" describes.
- Trees of a million nodes, with the largest figures, can be solved and explained, and trees of that
  size can be audited, and filled in as printed. No bound on time or memory is proved.

The tests also compare the ranges, fillings and contradictions of small trees with a search of every
filling, and the rounding rules with those of Stet's standard library. They compare audits, and
fillings as printed, with slow ones that solve the whole tree at every step.

## Working on the package
totals.stet is the module that callers import, and NOTES.md has the rules that a change has to keep.
Before you commit, run `stet prove --thorough` and then `stet test --thorough --scripts`.

| Folder | What it holds |
|-|-|
| tests/ | The tests of the package's calls, and the slow models that they compare it with, in model.tests and by_hand.tests. The tests of entries are in entry.tests, beside entry.stet |
| test/ | Scripts that check the answers, time and memory for large trees, and the helpers that they share. Only `stet test --scripts` runs them |
| proofs/ | The lemmas, and the definitions that the private claims use. Stet saves the proofs that took a long search in proofs/found/, which you should commit |
| slow/ | strict_callers.sh, which releases programs that say `must not panic` or `must terminate` |

`stet test` doesn't run slow/strict_callers.sh, which takes a few minutes. Run it from this folder
after you change a `proved require`, a claim or a proof, or the code that they're about. Such a
program proves the package again without proofs/found/, so its release can fail though `stet prove`
passes here.
