# Notes

## Open questions about the spec
None.

## Rules that must always hold
1. A range never leaves out a value that the node could have.
2. Both finite ends of a range occur in some consistent filling, and a range has no upper end only
   if the node can be as large as you like.
3. A value is called known only when its range holds one number.
4. A solution's filling adds up, and agrees with every entry.
5. The entries in a contradiction really can't all hold, though the rest could without any one. A
   tree that can be filled in is never refused.
6. The entries that explain a bound are enough to force it, and each is needed.
7. No call panics, if its ids are in the tree and there's room for what it adds. A program that
   proves that much can be released with `must not panic`, and any can with `must terminate`.
8. `filling` makes the grand total as small as it can be, and gives earlier children as much as they
   can take.
9. A bound that a node's own entry gives is explained by that entry alone. A lower bound of 0 cites
   nothing.
10. An edit changes only what it's asked to, and one that's refused changes nothing.
11. An audit never fails and doesn't change the tree, and later edits don't change the audit. Its
    memory is in proportion to the tree's size.
12. If withdrawing one entry would let a contradictory tree be filled in, the audit names that entry
    as a suspect, and no range for the rest leaves out a figure that the tree could then have.
13. Every contradiction in an audit really can't hold in the tree as it was given, and needs each of
    its entries. No two share an entry, and no other entry is set aside.
14. A suspect's correction holds exactly the figures that, given for that node, let its
    contradiction's other entries hold along with every entry that wasn't set aside.
15. An audit's solution is just what solving gives with the entries set aside unknown, and never
    cites one of them.
16. If some consistent filling has every rounded entry's printed figure, a solution's
    `filling_as_printed` does. In a tree with no rounded entry, it's the same as `filling`.
17. Otherwise it moves a printed figure only if that can't be kept along with those that it keeps,
    and no figure could be nearer to what was printed without another being farther.
18. Given its figures for the rounded entries, it makes the grand total as small as it can be, and
    gives earlier children as much as they can take.
19. An audit's `filling_as_printed` adds up, and agrees with every entry that wasn't set aside. The
    rounded ones among them get the figures that its solution's does, and with no contradiction the
    two are the same.
20. It changes a printed figure that was set aside only if that can't be kept along with the figures
    settled before it.

## Other rules
- A node has one entry. Where two reports give the same quantity, put the second on an only child,
  and add any parts to that child. Beside other children, it would count as one more part.
- Where printed figures clash, `filling_as_printed` goes through them as an indented table lists
  them: a total before its parts, and a child and all that's under it before a later child. It keeps
  each that fits with those already kept. Then, in the same order, it puts each of the others as
  near as it can be. It never fails, and needn't move the fewest figures possible. An audit's does
  all of that for the rounded entries that weren't set aside, and then again for the exact and
  rounded ones that were.
- A name is only a label, so two nodes may share one.
- Of several contradictions, `solve` reports the one at the latest node added whose entry doesn't
  fit those under it. If the parts are too large, it blames the largest first, until they're over.
  Of equal parts, it takes the earliest. It needn't cite the fewest entries possible.
- An audit's contradictions are those found by solving, making every entry of the one reported
  unknown, and repeating. They're listed in the order that their totals were added, and the entries
  set aside and the suspects in the order that their nodes were.
- An entry is a suspect if withdrawing it alone lets the tree be filled in, with its own
  contradiction's entries put back and the others' still set aside.
- An audit's report has a line for each contradiction, and under it a line for each suspect, or
  "No one entry accounts for it", indented by two spaces. With no contradiction it's "No
  contradictions". It doesn't end with a newline.
- An audit of 110,101 nodes with 1,000 misprints in separate branches takes under five seconds, with
  its report. So does one of 100,000 running totals, if each contradiction is a total and its child.
- Cited entries are listed in the order that their nodes were added, though an explanation has those
  that it adds before those that it subtracts.
- A solution keeps its own copy of the tree, so later edits don't change it.
- A `Contradiction` that a caller builds or edits can't have a part below 0 or above 2^64.
