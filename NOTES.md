# Notes

## Open questions about the spec
- **How was a figure rounded?** The spec doesn't say, and a wrong guess could invent a contradiction
  or a known value. So each rounded entry names its rule, and `:nearest` lets a tie go either way.
- **How far should a contradiction be isolated?** One is reported at a time, cut down until every
  entry in it is needed. A tree that has one gets no ranges, not even for its other branches.
- **Should a contradiction cite as few entries as it can?** It goes by each part's tightest bound.
  So if a total of 10 has a part that's at least 11, made of twenty 1s, it cites the total and
  eleven of the 1s, where the total and the part would do. Finding the fewest would take another
  search.
- **Should an `Id` from another tree be refused?** It's only a position, so one from last year's
  tree silently reads or edits whichever node has that position in this year's. Refusing it would
  take a tag for each tree, from the caller, and `Id(n)` could no longer name a row.
- **Will anyone explain every node of a very wide or deep tree?** Each explanation walks the node's
  ancestors and their children, even if it cites few of them. For 80,000 nodes, explaining them all
  takes about a minute if they're blanks under one total, or in one chain, and 0.1 s with 60 to a
  parent. An index in each solution could avoid that, at some cost to every `solve`.

## Rules that must always hold
1. A range never leaves out a value that the node could have.
2. Both finite ends of a range occur in some consistent filling, and a range has no upper end only
   if the node can be as large as you like.
3. A value is called known only when its range holds one number.
4. A filling adds up, and agrees with every entry.
5. The entries in a contradiction really can't all hold, though the rest could without any one. A
   tree that can be filled in is never refused.
6. The entries that explain a bound are enough to force it, and each is needed.
7. No call panics, if its ids are in the tree and there's room for what it adds.
8. `filling` makes the grand total as small as it can be, and gives earlier children as much as they
   can take.
9. A bound that a node's own entry gives is explained by that entry alone. A lower bound of 0 cites
   nothing.
10. An edit changes only what it's asked to, and one that's refused changes nothing.

## Other rules
- A node has one entry. Where two reports give the same quantity, put the second on an only child,
  and add any parts to that child. Beside other children, it would count as one more part.
- A name is only a label, so two nodes may share one.
- Of several contradictions, the one reported is at the latest node added whose entry doesn't fit
  those under it. If the parts are too large, it blames the largest first, until they're over. Of
  equal parts, it takes the earliest.
- Cited entries are listed in the order that their nodes were added, though an explanation has those
  that it adds before those that it subtracts.
- A solution keeps its own copy of the tree, so later edits don't change it.
- A `Contradiction` that a caller builds or edits can't have a part below 0 or above 2^64.
