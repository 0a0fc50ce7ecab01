# Notes

## Open questions about the spec
None.

## Rules that must always hold
1. A range never leaves out a value that the node could have. Both of its finite ends occur in some
   consistent filling, and it has no upper end only if the node can be as large as you like.
2. A value is called known only when its range holds one number.
3. The entries that explain a bound are enough to force it, and each is needed. A lower bound of 0
   cites nothing, and any other that a node's own entry gives cites that entry alone.
4. The entries in a contradiction, from `solve` or from an audit, really can't all hold in the tree
   as it was given, though the rest could without any one. A tree that can be filled in is never
   refused.
5. Every filling adds up, and agrees with every entry that an audit hasn't set aside.
6. `filling` makes the grand total as small as it can be, and gives earlier children as much as they
   can take. So does a `filling_as_printed`, once it has settled the printed figures.
7. If some consistent filling has every rounded entry's printed figure, a solution's
   `filling_as_printed` does. Otherwise it moves a printed figure only if that can't be kept along
   with those that it keeps, and no figure could be nearer to what was printed without another being
   farther.
8. An audit's `filling_as_printed` gives the rounded entries that weren't set aside the figures that
   its solution's does. It changes a printed figure that was set aside only if that can't be kept
   along with the figures settled before it.
9. An audit never fails and doesn't change the tree, and later edits don't change the audit. Its
   memory is in proportion to the tree's size.
10. No two of an audit's contradictions share an entry, and just their entries are set aside. Its
    solution is what solving gives with those entries unknown, and never cites one of them.
11. If withdrawing one entry would let a contradictory tree be filled in, the audit names that entry
    as a suspect, and no range for the rest leaves out a figure that the tree could then have.
12. A suspect's correction holds exactly the figures that, given for that node, let its
    contradiction's other entries hold along with every entry that wasn't set aside.
13. An edit changes only what it's asked to, and one that's refused changes nothing.
14. No call panics, if its ids are in the tree and there's room for what it adds. A program that
    proves that much can be released with `must not panic`, and any can with `must terminate`.

## Other rules
- A node has one entry. Where two reports give the same quantity, put the second on an only child,
  and add any parts to that child. Beside other children, it would count as one more part.
- A name is only a label, so two nodes may share one.
- An entry with two faults is refused for just one. A negative figure comes first, and a unit under
  1 comes before a figure that isn't a multiple of its unit.
- A solution keeps its own copy of the tree, so later edits don't change it.
- Of several contradictions, `solve` reports the one at the latest node added whose entry doesn't
  fit those under it. If the parts are too large, it blames the largest first, until they're over.
  Of equal parts, it takes the earliest.
- An explanation's message has the entries that it adds before those that it subtracts.
- An audit's report has a line for each contradiction, and under it a line for each suspect, or
  "No one entry accounts for it", indented by two spaces. With no contradiction it's "No
  contradictions". It doesn't end with a newline.
- An audit of 110,101 nodes with 1,000 misprints in separate branches takes under five seconds, with
  its report. So does one of 100,000 running totals, if each contradiction is a total and its child.
- A `Contradiction` that a caller builds or edits can't have a part below 0 or above 2^64.
