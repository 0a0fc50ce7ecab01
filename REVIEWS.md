# Reviews

## 2027-01-07, at fb5feac
One bug, and no wrong answer.

### Bug: an audit can run out of memory on a tree of 80,000 nodes
**Input.** Running totals whose unit changes halfway, with every figure exact. The total to day d
has two parts, day d and the total to day d - 1, and the total to day 1 has none. In the first half,
a day is 1,000 and its total is 1,000 × d. The second half was printed in thousands, so a day is 1
and its total is d. Call `tree.audit()`.

**Right answer.** An audit, since README.md and rule 11 of NOTES.md say that one never fails. README
warns that stacked contradictions are slow, but not that they use up memory. The answer is small:
each contradiction has about two entries, and the report for 20,000 days is 1.6 MB.

**What it did.** Peak memory grew fourfold each time that the tree doubled, until the program was
killed.

| Days | Nodes | Peak memory | Time |
|-|-|-|-|
| 5,000 | 9,999 | 0.4 GB | 0.9 s |
| 10,000 | 19,999 | 1.7 GB | 3.9 s |
| 20,000 | 39,999 | 6.7 GB | 16 s |
| 40,000 | 79,999 | Ended by SIGKILL, with 24 GiB to use | |
| 40,000, all in one unit | 79,999 | 0.05 GB | Under 0.1 s |

The case that README says takes "about 5 s" shows it too. Make a chain of 1,000 totals, each exactly
1, and give the last 100,000 leaves, each exactly 2. Its audit sets aside 2,000 entries and peaks at
6.8 GB, where a chain of one total takes 0.07 GB.

### For the owner to decide
README.md, NOTES.md or a ticket allows each of these, but each could hurt a user.
1. **Should many printed parts move, to keep one coarse total?** Take 10,000, rounded to 1,000, over
   104 towns of 100, rounded to 10, all half up. `filling_as_printed` keeps the total and gives 80
   towns 95, the end of their range. Making the total 10,400 would keep every town. In a made-up
   table of 1,960 towns, in 40 regions, 207 to 403 towns moved, depending on the units. A printed 0
   can come back as 4. Nothing flags what moved.
2. **Should the filling for publishing replace correct figures that an audit set aside?** In the
   ticket's case 7, Ash 25 and Birch 35 come back as 60 and 0, though neither is a suspect. With
   100,000 exact parts under one total and 1% of them misprinted, 83,325 entries were set aside.
   README's way to list the figures that moved doesn't list any that were set aside.
3. **Should a lone suspect look so certain?** An exact 100 over 300, 90 and 50 has one suspect: the
   total, which "would have to be 440". If the parts were really 30, 20 and 50, the total is right,
   and the report never mentions 90, though 90 and 50 are over 100 by themselves.
4. **Should a report tell apart nodes that share a name?** Two called "Other" give two lines that
   begin "Other may be wrong". A name with a line break in it splits a line of the report.

An id from another tree still silently names some other node, which the owner has already accepted.

### What else was tried
All of it went through a separate program that imports the package.
- 40,000 trees of up to 22 nodes, built from known figures, with and without misprints. They had
  every kind of entry and rounding, many ties, and figures up to the largest `Int`. A separate model
  that uses shortest paths agreed with every range, filling, explanation, suspect and correction,
  and with the figures in the messages. The 13,001 contradictions were the ones that solving again
  and again gives.
- Six shapes of tree, from a chain to one wide total, with 100,000 and a million nodes, either all
  rounded or with 1% misprints. No call took much over a second.
- Invalid entries, odd names, edits after an audit, and README's two programs.

## 2027-01-07, a second review, at 27a32d3
Two more bugs, and no wrong figure. The code hasn't changed since the review above, so its bug is
still open.

### Bug: an audit takes minutes where README's account of its work says under a second
**Input.** Running totals, shaped as in the bug above, with the two columns swapped. Every entry is
exact: the total to day d is 10, and day d is 10 × d. Call `tree.audit()`.

**Right answer.** An audit in about the time of a few solves. README does warn of stacked
contradictions, but says that the extra work for each is "the nodes between the total and its parts,
and all of their children". Here each contradiction is just a total and its own day, so there's
nothing between them, and the total has two children.

**What it did.** The time grew fourfold each time that the tree doubled. With one entry changed, so
that the total to day 1 is 0, it found as many contradictions almost at once. Unlike the bug above,
this one used under 0.2 GB.

| Days | Nodes | Contradictions | Time | With the total to day 1 as 0 |
|-|-|-|-|-|
| 25,000 | 49,999 | 24,999 | 7 s | 0.03 s |
| 50,000 | 99,999 | 49,999 | 30 s | 0.06 s |
| 100,000 | 199,999 | 99,999 | 109 s | 0.12 s |

### Bug: a program that says `must not panic` can't use `audit` or `filling_as_printed`
**Input.** In a new project, add the package as README says, and run `stet release` on this:
```stet
must not panic

import local/totals { Tree }

fn main() {
  tree = Tree.new("Town", :exact(1))
  _ = tree.audit()
}
```
**Right answer.** A release. README says that such a program has to prove that it gives no `Id`
that isn't in the tree, and doesn't `add` to a full one. This one gives no `Id` and adds nothing.

**What it did.** The release failed: "`audit` may panic", at audit.stet:143 "and 45 other places".
With `_ = tree.solve().filling_as_printed()` as the last line, it said that both of those calls may
panic. With just `_ = tree.solve()`, it passed, and so did both calls without the `must` line. Each
of these runs had an empty `STET_CACHE`. No panic was seen in a run, and the package's own gate
passes, so the toolchain may have a part in this.

With a cache that other callers of the package had used, even `tree.solve()` alone was refused,
under `must terminate` too, for want of a proof of proofs/bounds.stet:56.

### For the owner to decide
README.md or a ticket allows each of these, but each could hurt a user.
1. **Should an audit call a value known when it rests on a misprint that the audit hid?** Country
   100 has North 60 and South 45, which should be 40. North has Ash 25 and Birch 350, which should
   be 35. All are exact. The audit lists only North against Birch, with no suspect, and never says
   that 60 and 45 are over 100. `known` then gives 55 for North and 30 for Birch. README warns that
   a misprint "that contradicts nothing" goes unnoticed, but South does contradict the table.
2. **Should one small misprint change the grand total that's published?** In that table, put Birch
   right, so that only South is wrong. The report says that Country would have to be 105, or South
   40. But `audit.solution.filling_as_printed()` gives Country 60 and South 0, which follows neither
   correction. This is a worse case of question 2 above, since the grand total moves too.
3. **Should a filling for publishing mark the figures that it made up?** Town is 1200, rounded to
   100, over three blanks. They come back as 1200, 0 and 0, though each could be 0 to 1249. A reader
   of the table would take the last two to be empty.

### What else was tried
All of it went through separate programs that import the package.
- 2,000 trees of 60 to 900 nodes, with many ties, and with contradictions of up to 900 entries. A
  separate model that solves again at every step agreed with each audit's contradictions, entries
  set aside, suspects, corrections, ranges and filling as printed, in both a development build and
  an optimized one. That covers NOTES.md's rules for which parts are blamed and which figures move.
- 384 tables of 100,000 nodes with 1% misprints, in four shapes, with bounded, rounded and blank
  entries mixed. No audit took over 0.2 s. One of ten million nodes took 7 s.
- Running totals with a whole column wrong, in five ways. Only the swapped columns took over 1.1 s
  at 40,000 days.
- The package's tests as JavaScript, as Wasm and optimized, and its own `stet release`. All passed.
- Auditing one tree from four tasks, and 200,000 parts that are each at least the largest `Int`.
  A solution panics on an id that was added later, to a copy of its tree, as README allows.
