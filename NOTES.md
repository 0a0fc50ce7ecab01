# Notes

## Open questions about the spec
- **How was a figure rounded?** The spec doesn't say, and a wrong guess could invent a contradiction
  or a known value. So each rounded entry names its rule, and `:nearest` lets a tie go either way.
- **How far should a contradiction be isolated?** One is reported at a time, cut down until every
  entry in it is needed. A tree that has one gets no ranges, not even for its other branches.

## Rules that must always hold
1. A range never leaves out a value that the node could have.
2. Both finite ends of a range occur in some consistent filling, and a range has no upper end only
   if the node can be as large as you like.
3. A value is called known only when its range holds one number.
4. A filling adds up, and agrees with every entry.
5. The entries in a contradiction really can't all hold, and a tree that can be filled in is never
   refused.
6. The entries that explain a bound are enough to force it, without the others.
