// Passes bounds up the tree and then down it.
//
// Two passes are enough because a node splits the tree in two: what's under it and what isn't only
// affect each other through its value. A sum of ranges of whole numbers has no gaps, so each half
// allows it a range, and the node can have any value that's in both.

part of totals

// What every node could be. It keeps its own copy of the tree, so later edits don't change it.
pub type Solution {
  pub readonly tree: Tree,
  // What each node could be, going only by its own entry and those under it.
  below: List<Range>,
  // What each node's siblings could add up to, going by `below`.
  siblings: List<Range>,
  // What each node could be, going by every entry.
  ranges: List<Range>,
}

// Works out every node's range, in time proportional to the number of nodes. Fails if no filling
// agrees with every entry.
pub fn Tree.solve(self) -> Solution fails Contradiction {
  below = pass_up(self)
  siblings = sibling_sums(self, below)
  ranges = pass_down(self, below, siblings)
  Solution { tree: self, below, siblings, ranges }
}

// Returns exactly the values that the node has in the consistent fillings.
pub fn Solution.range(self, id: Id) -> Range { @ranges[Int(id)] }

// Returns the node's value, if it can have only one.
pub fn Solution.known(self, id: Id) -> i128? {
  possible = @range(id)
  if possible.high == possible.low { possible.low } else { none }
}

// A sum of ranges. It counts those that have no upper end, so that one can be taken out again.
type Sum { low: i128 = 0, finite_high: i128 = 0, unbounded: Size = 0 }

fn sum_of(parts: [Size], ranges: [Range]) -> Sum {
  var sum = Sum {}
  for part in parts {
    sum.low += ranges[part].low
    if ranges[part].high is some(high) { sum.finite_high += high } else { sum.unbounded += 1 }
  }

  sum
}

fn Sum.without(self, part: Range) -> Sum {
  Sum {
    low: @low - part.low,
    finite_high: @finite_high - (part.high else 0),
    unbounded: if part.high is none { @unbounded - 1 } else { @unbounded },
  }
}

fn Sum.range(self) -> Range {
  Range { low: @low, high: if @unbounded == 0 { @finite_high } else { none } }
}

fn pass_up(tree: Tree) -> List<Range> fails Contradiction {
  var below = tree.nodes.map(node => node.stated)
  for at, node in reverse tree.nodes {
    if node.children.is_empty() { continue }
    parts = sum_of(node.children, below).range()
    below[at] = node.stated.intersection(parts) else fail contradiction_at(tree, below, at)
  }

  below
}

fn sibling_sums(tree: Tree, below: [Range]) -> List<Range> {
  sums = tree.nodes.map(node => sum_of(node.children, below))
  List.filled_by(tree.nodes.size, at => {
    parent = tree.nodes[at].parent else return Range { low: 0, high: 0 }
    sums[parent].without(below[at]).range()
  })
}

fn pass_down(tree: Tree, below: [Range], siblings: [Range]) -> List<Range> {
  var ranges = copy below
  for at, node in tree.nodes {
    parent = node.parent else continue
    left = ranges[parent].minus(siblings[at]) else panic("a parent has room for its children")
    ranges[at] = below[at].intersection(left) else panic("a parent's range fits its children's")
  }

  ranges
}
