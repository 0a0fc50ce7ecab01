# Reviews

## 2027-01-07, at fb5feac
One bug, and no wrong answer.

### Bug: an audit can run out of memory on a tree of 80,000 nodes
**Input.** Running totals whose unit changes halfway, with every figure exact. The total to day d
has two parts, day d and the total to day d - 1, and the total to day 1 has none. In the first half,
a day is 1,000 and its total is 1,000 × d. The second half was printed in thousands, so a day is 1
and its total is d. Call `tree.audit()`.

**Right answer.** An audit, since README.md and rule 11 of NOTES.md say that one never fails. README
warns that stacked contradictions are slow, but not that they use up memory. The answer is small:
each contradiction has about two entries, and the report for 20,000 days is 1.6 MB.

**What it did.** Peak memory grew fourfold each time that the tree doubled, until the program was
killed.

| Days | Nodes | Peak memory | Time |
|-|-|-|-|
| 5,000 | 9,999 | 0.4 GB | 0.9 s |
| 10,000 | 19,999 | 1.7 GB | 3.9 s |
| 20,000 | 39,999 | 6.7 GB | 16 s |
| 40,000 | 79,999 | Ended by SIGKILL, with 24 GiB to use | |
| 40,000, all in one unit | 79,999 | 0.05 GB | Under 0.1 s |

The case that README says takes "about 5 s" shows it too. Make a chain of 1,000 totals, each exactly
1, and give the last 100,000 leaves, each exactly 2. Its audit sets aside 2,000 entries and peaks at
6.8 GB, where a chain of one total takes 0.07 GB.

### For the owner to decide
README.md, NOTES.md or a ticket allows each of these, but each could hurt a user.
1. **Should many printed parts move, to keep one coarse total?** Take 10,000, rounded to 1,000, over
   104 towns of 100, rounded to 10, all half up. `filling_as_printed` keeps the total and gives 80
   towns 95, the end of their range. Making the total 10,400 would keep every town. In a made-up
   table of 1,960 towns, in 40 regions, 207 to 403 towns moved, depending on the units. A printed 0
   can come back as 4. Nothing flags what moved.
2. **Should the filling for publishing replace correct figures that an audit set aside?** In the
   ticket's case 7, Ash 25 and Birch 35 come back as 60 and 0, though neither is a suspect. With
   100,000 exact parts under one total and 1% of them misprinted, 83,325 entries were set aside.
   README's way to list the figures that moved doesn't list any that were set aside.
3. **Should a lone suspect look so certain?** An exact 100 over 300, 90 and 50 has one suspect: the
   total, which "would have to be 440". If the parts were really 30, 20 and 50, the total is right,
   and the report never mentions 90, though 90 and 50 are over 100 by themselves.
4. **Should a report tell apart nodes that share a name?** Two called "Other" give two lines that
   begin "Other may be wrong". A name with a line break in it splits a line of the report.

An id from another tree still silently names some other node, which the owner has already accepted.

### What else was tried
All of it went through a separate program that imports the package.
- 40,000 trees of up to 22 nodes, built from known figures, with and without misprints. They had
  every kind of entry and rounding, many ties, and figures up to the largest `Int`. A separate model
  that uses shortest paths agreed with every range, filling, explanation, suspect and correction,
  and with the figures in the messages. The 13,001 contradictions were the ones that solving again
  and again gives.
- Six shapes of tree, from a chain to one wide total, with 100,000 and a million nodes, either all
  rounded or with 1% misprints. No call took much over a second.
- Invalid entries, odd names, edits after an audit, and README's two programs.
