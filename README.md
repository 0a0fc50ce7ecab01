# totals
A Stet package that fills in the blanks in a hierarchy where children add up to their parent. Give
it a tree of nonnegative whole numbers, each exact, bounded, rounded or unknown. It finds the tight
range of every node, explains any bound by the entries behind it, and produces a complete set of
figures. If the entries can't all hold, it says which ones conflict, and an audit says which could
be the misprints, solves the rest, and gives figures to publish.

Add it to your project with `stet add PATH_TO_THIS_FOLDER local/totals`, and then:

```stet
import local/totals { Tree }

fn main() {
  var tree = Tree.new("Town", :rounded(1200, 100, :half_up))
  north = tree.add(tree.root(), "North", :exact(700))
  south = tree.add(tree.root(), "South", :unknown)
  _ = tree.add(north, "Harbor", :exact(450))
  hills = tree.add(north, "Hills", :unknown)

  solution = tree.solve()
  if solution.known(hills) is some(value) { Console.print("Hills is {value}") }
  Console.print("South is {solution.range(south)}, such as {solution.filling()[south]}")
  if solution.explain(south, :high) is some(why) { Console.print("{why}") }

  tree.set_entry(hills, :at_least(300))
  _ = tree.solve() catch contradiction { Console.print("{contradiction}") }
}
```
```text
Hills is 250
South is 450 to 549, such as 450
South is at most 549, because Town is at most 1249 and North is at least 700
North is at most 700, but its parts come to at least 750, because Harbor is at least 450 and Hills is at least 300
```
demo/main.stet is a longer example, which `stet run demo/main.stet` builds and runs.

**A node's children are all of it.** If a report lists only some parts of a total, add an `:unknown`
child for the rest.

## Entries
| Entry | Allows |
|-|-|
| `:unknown` | 0 or more |
| `:exact(7)` | 7 |
| `:at_least(7)`, `:at_most(7)`, `:between(3, 7)` | Those values, including the ends |
| `:rounded(1200, 100, :nearest)` | 1150 to 1250. Use it if you don't know how ties were rounded |
| The same with `:half_up`, `:half_down` or `:half_even` | 1150 to 1249, 1151 to 1250, or 1150 to 1250 (but 1251 to 1349 for 1300) |
| The same with `:down` or `:up` | 1200 to 1299, or 1101 to 1200 |

A negative figure, bounds in the wrong order, a unit under 1, or a rounded figure that isn't a
multiple of its unit fails with `InvalidEntry`, and leaves the tree as it was.

## The two fillings
Both give every node a figure, so that the figures add up and agree with every entry. Neither is an
estimate, and neither narrows a range or makes a value known.

- **`filling()` shows that the entries can all hold,** with the smallest grand total that they
  allow. It treats a rounded entry as just a range, so the town above comes back as 1150.
- **`filling_as_printed()` is for publishing.** A rounded entry gets the figure that was shown, so
  the town stays 1200, and South is 500. The grand total is as small as it can then be. A bounded
  entry has no printed figure.

In both, earlier children get as much as they can take. If the table may have misprints, publish
its audit's filling instead, as "Publishing after an audit" says.

**Printed figures don't always add up, and then some of them have to move.** With everything rounded
to 10, a total of 100 can have parts of 30, 30 and 30, and `filling_as_printed` gives 100, 32, 34
and 34. It keeps each figure that it still can, taking totals before their parts and earlier
children before later ones, and puts the others as near as they can be. Each still rounds to what
was printed. To find those that moved:

```stet
filling = solution.filling_as_printed()
moved = solution.tree.ids().filter(id => {
  solution.tree.entry(id) is :rounded(shown, _, _) and filling[id] != shown
})
```

## Auditing a table that has misprints
One misprint makes `solve` fail for the whole tree. `audit` never fails. It sets aside every entry
of the contradiction that `solve` would report, by treating them as unknown, and repeats until the
rest can be solved. The tree itself isn't changed.

```stet
import local/totals { Tree }

fn main() {
  var tree = Tree.new("Country", :exact(100))
  north = tree.add(tree.root(), "North", :exact(60))
  south = tree.add(tree.root(), "South", :exact(40))
  _ = tree.add(north, "Ash", :exact(25))
  _ = tree.add(north, "Birch", :exact(53))  // This should be 35,
  _ = tree.add(south, "Cedar", :exact(110))  // and this should be 10.
  dale = tree.add(south, "Dale", :unknown)

  audit = tree.audit()
  Console.print("{audit}")
  Console.print("Without {audit.set_aside.size} entries, Dale is {audit.solution.range(dale)}")
}
```
```text
North is at most 60, but its parts come to at least 78, because Ash is at least 25 and Birch is at least 53
  North may be wrong, and would have to be 78
  Ash may be wrong, and would have to be 7
  Birch may be wrong, and would have to be 35
South is at most 40, but its parts come to at least 110, because Cedar is at least 110
  Cedar may be wrong, and would have to be 0 to 40
Without 5 entries, Dale is 0 to 100
```
An entry is a *suspect* if withdrawing it alone lets the tree be filled in, while the other
contradictions stay set aside. Its *correction* is the range that its node then has. A contradiction
may have no suspect, and corrections from different contradictions may not hold together: North
can't be 78 if South is 40.

**A misprint that contradicts nothing goes unnoticed.** So with several misprints, a range for the
rest can still miss the true figure, and so can a correction.

**An audit is slow if many contradictions are stacked over one wide or deep branch.** It takes about
as long as a few solves, and then for each contradiction it goes through the nodes between the total
and its parts, and all of their children. Contradictions in separate branches don't share those, so
1,000 misprints among 110,000 nodes take about 0.05 s, and half a million among a million nodes take
about a second. But 1,000 totals in a chain, each contradicted by one of the same 100,000 leaves,
take over a second, and about 20 s if they each reach their parts through the same chain of 100,000
blanks.

## Publishing after an audit
**Publish `audit.filling_as_printed()`.** For the table above it gives 100, 60, 40, 25, 35, 40 and
0, which changes only Birch and Cedar. Don't publish a filling of `audit.solution`, to which every
entry that was set aside is a blank, even a correct one. That would change five figures here.

1. Every entry that wasn't set aside holds. The rounded ones get the figures that the solution's
   `filling_as_printed` gives them.
2. Each exact or rounded entry that was set aside keeps its printed figure if that still fits,
   taking totals before their parts and earlier children before later ones. Then, in the same order,
   the others go as near as they can, which may be too far to round to what was printed.
3. The rest is filled in as usual. A bounded entry that was set aside has no say.

With no contradiction, that's the same as the solution's. To list every figure that it changed, and
every bound that it broke, compare it with the tree that you audited:

```stet
filling = audit.filling_as_printed()
changed = tree.ids().filter(id => match tree.entry(id) {
  :exact(shown) | :rounded(shown, _, _) => filling[id] != shown
  else => not tree.entry(id).range().has(filling[id])
})
```

The figures add up, but they needn't be the true ones, so check what changed against your source.
- **Which figure gives way is a guess.** It goes by the order of the table, and not by which entries
  are suspects. Birch comes out right above only because it's after Ash. Cedar becomes 40, though it
  should be 10.
- **A lone suspect may be correct if there are two misprints.** A total of 100 with parts of 300, 90
  and 50 has one suspect, the total, and the filling makes it 440. But if the parts should be 30, 20
  and 50, the total was right.
- **Setting entries aside can hide another misprint.** In that table, 90 and 50 are over 100 by
  themselves. But once the total is set aside they contradict nothing, so the report never mentions
  them, and the filling keeps both.

## Calls
| Call | What it does |
|-|-|
| `Tree.new(name, entry)` | Starts a tree with its grand total, whose id is `tree.root()` |
| `tree.add(parent, name, entry)` | Adds a part, and returns its `Id` |
| `tree.set_entry(id, entry)` | Replaces an entry, or withdraws it with `:unknown` |
| `tree.size()`, `ids()`, `name(id)`, `entry(id)`, `parent(id)`, `children(id)` | Read the tree |
| `tree.solve()` | Returns a `Solution`, or fails with a `Contradiction` |
| `solution.range(id)` | Returns a `Range`, with a `low`, and a `high` that's none if there's no limit |
| `solution.known(id)` | Returns the value if the range holds one number, and otherwise none |
| `solution.explain(id, side)` | Returns an `Explanation` of the `:low` or `:high` end: the entries' bounds that are `added` and `subtracted` to get it |
| `solution.filling()` | Returns a figure for every node, as `filling[id]`. It's consistent, but it isn't an estimate |
| `solution.filling_as_printed()` | Returns a filling for publishing, which keeps the printed figures where it can |
| `solution.filling_at(id, side)` | Returns a filling in which the node is at that end of its range |
| `contradiction.nodes()` | Lists the entries that conflict. Its `total` and `parts` have their bounds |
| `tree.audit()` | Returns an `Audit`, which prints as a report |
| `audit.findings` | Has a `Finding` for each contradiction, in the order that their totals were added. Each has its `contradiction` and its `suspects` |
| `finding.suspects` | Has each suspect's `node`, `name` and `correction`, in the order that the nodes were added |
| `audit.set_aside` | Lists the ids of the entries set aside, in the order that their nodes were added |
| `audit.solution` | Is the `Solution` for the rest, with the same ids |
| `audit.filling_as_printed()` | Returns a filling for publishing, which also keeps the figures that were set aside where it can |

Contradictions, explanations and reports print each line break in a name (LF, CR or CR LF) as one
space. A name that you read back is as you gave it.

`explain` and `filling_at` return none only for the high end of a range that has no limit. Entries
are `Int`s and results are `i128`s, so that totals don't overflow. An `Id` belongs to the tree that
returned it. In another tree it names some other node, or panics.

A tree can be of any depth, with up to `max_size` nodes, which is 2^32. `solve` and the fillings
take time in proportion to its size. So can each explanation, however little it cites, which makes
it slow to explain every node of a very wide or deep tree. Explanations and contradictions also sort
the entries that they cite.

## What's proved
A *consistent filling* gives every node a figure, so that the figures add up and agree with every
entry. These hold for every tree. Where a range or a correction has no upper end, its figures are
proved to occur at least as far as 2^126. Far above that, a total might not fit in an `i128`.

**Ranges and fillings**
- A range holds the node's figure in every consistent filling.
- Ranges are tight. `filling_at` gives a consistent filling at each finite end, and the values in
  between occur too.
- A value is known exactly when its range holds one number, and every consistent filling has it.
- `filling` is consistent, and no consistent filling has a smaller grand total. Nor does any give a
  child more, except by raising its parent or giving less to an earlier child.
- `filling_as_printed` is consistent, and keeps all of the printed figures if any consistent filling
  does. A figure that it moves can't be put back without moving one that it kept, or brought nearer
  to what was printed without taking another farther. It may still move many figures where moving
  one would do.
- Once the rounded entries have their figures, it makes the grand total as small as it can be and
  favors earlier children, as `filling` does. With no rounded entry, the two are the same.

**Contradictions and explanations**
- No figures that add up agree with all of the entries in a contradiction, so a tree that has a
  consistent filling is never refused.
- Each of those entries is needed: without any one, there are figures that add up and agree with the
  rest of them. It may not be the smallest such set, and the tree may have other contradictions.
- `contradiction.nodes()` lists just those entries, with the total first. The rest are all under it.
- The entries in an explanation force its bound without any others, and add up to it as stated. Each
  is needed: without any one, the rest no longer force it.
- A lower bound of 0 cites nothing. Any other bound that a node's own entry gives cites that alone.
- Each bound that's cited has its node's name, and is what that node's entry says. `parts`, `added`
  and `subtracted` are each in the order that the nodes were added.
- An explanation never cites an unknown entry.

**Audits**
- An audit lists at least one contradiction if the tree can't be filled in, and none if it can. It
  may not list them all, since setting one aside hides any other that shares an entry with it.
- Each contradiction listed can't hold in the tree as it was given, and needs each of its entries.
  No two share an entry, and they're in the order that their totals were added.
- `set_aside` lists just their entries, in order. The solution is for the same tree with just those
  made unknown, and it never cites one of them. The rules above hold for that tree, so its ranges
  and fillings needn't agree with an entry that was set aside, even a correct one.
- An entry of a contradiction is a suspect exactly when the contradiction's other entries can hold
  along with every entry that wasn't set aside. Its correction holds exactly the figures that its
  node can then have.
- If withdrawing one entry would let a contradictory tree be filled in, the audit lists one
  contradiction, that entry is a suspect, and no range for the rest leaves out a figure that the
  tree could then have.
- An audit's `filling_as_printed` adds up, and agrees with every entry that wasn't set aside. It
  gives the rounded ones the same figures as the solution's does. With no contradiction, the two are
  the same throughout.
- While those rounded entries have those figures, an exact or rounded figure that was set aside and
  then moved can't be put back without moving another that was kept. Nor can it be brought nearer
  without taking another farther. Once those have their figures too, the grand total is as small as
  it can be, and earlier children are favored.

**Entries and edits**
- An entry allows just the values described under "Entries", and is refused just for the reasons
  listed there. The reason given is true of it, and no two reasons have the same message.
- `new` and `add` keep the name and entry that they're given, and `children` lists just the nodes
  that were added to that one. `add` and `set_entry` change no other name, entry or parent, and a
  call that fails changes nothing.

**Every call**
- No call loops forever or overflows.
- A call panics only if you give it an `Id` that isn't in the tree, as `filling[id]` also does, or
  `add` to a tree that already has `max_size` nodes. A program that says `must not panic` has to
  prove that it does neither.

A call can still run out of memory, if the tree is too large for the machine.

## What's only tested
- Which contradiction is reported when there are several, and which parts it blames when it has a
  choice. NOTES.md has those rules.
- That an audit's contradictions are the very ones that solving again and again would report, and
  that its suspects are listed once each, in order.
- The text of messages and of an audit's report, including the names, figures and sum that they
  print.
- Which printed figures a solution's or an audit's `filling_as_printed` moves, when it has a choice.
  NOTES.md has that rule.
- Which figures `filling_at` gives the other nodes, where there's a choice.
- That a program that says `must not panic` or `must terminate` can make every call and be released.
  Its first release takes a minute or so, since it proves the package's code again.
  slow/strict_callers.sh tries that, and `stet test` doesn't run it.
- That an audit's memory is in proportion to the tree's size, however many contradictions it has,
  and that it takes no longer than is described above.
- That trees of a million nodes, with the largest figures, can be solved and explained, and that
  trees of that size can be audited, and filled in as printed. No bound on time or memory is
  proved.

The tests also compare the ranges, fillings and contradictions of small trees with a search of every
filling, and the rounding rules with those of Stet's standard library. They compare audits, and
fillings as printed, with slow ones that solve the whole tree at every step.
