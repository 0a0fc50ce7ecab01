// Passes bounds up the tree and then down it.
//
// Two passes are enough because a node splits the tree in two: what's under it and what isn't only
// affect each other through its value. A sum of ranges of whole numbers has no gaps, so each half
// allows it a range, and the node can have any value that's in both.

part of totals

// What every node could be. It keeps its own copy of the tree, so later edits don't change it.
pub type Solution {
  pub readonly tree: Tree,
  // What each node could be, going only by its own entry and those under it.
  below: List<Range>,
  // What each node's siblings could add up to, going by `below`.
  siblings: List<Range>,
  // What each node could be, going by every entry.
  ranges: List<Range>,
}
  claim is_passed_up_from(@tree.nodes, @below, 0)
  claim are_sibling_sums(@tree.nodes, @below, @siblings)
  claim is_passed_down_to(@tree.nodes, @below, @siblings, @ranges, @tree.nodes.size)

// Works out every node's range, in time proportional to the number of nodes. Fails if no filling
// agrees with every entry.
pub fn Tree.solve(self) -> Solution fails Contradiction {
  claim if succeeds { identical(result.tree, self) }
  claim if fails Contradiction(found) { found.is_isolated_in(self) }

  // A tree that can be filled in is never refused.
  claim if fails {
    every figures: List<i128> { not @agrees(figures) }
  }

  solution_from(self, pass_up(self))
}

fn solution_from(tree: Tree, take below: List<Range>) -> Solution {
  proved require is_passed_up_from(tree.nodes, below, 0)
  claim identical(result.tree, tree)

  siblings = sibling_sums(tree, below)
  ranges = pass_down(tree, below, siblings)
  Solution { tree, below, siblings, ranges }
}

// Returns exactly the values that the node has in the consistent fillings.
pub fn Solution.range(self, id: Id) -> Range {
  require Int(id) < @tree.size()
  claim every figures: List<i128> {
    if @tree.agrees(figures) { result.has(figures[Int(id)]) }
  } by {
    range_holds_figure(self, figures, Int(id))
  }

  @ranges[Int(id)]
}

// Returns the node's value, if it can have only one.
pub fn Solution.known(self, id: Id) -> i128? {
  require Int(id) < @tree.size()
  claim (result is not none) == (@range(id).end(:low) == @range(id).end(:high))
  claim if result is some(value) {
    every figures: List<i128> {
      if @tree.agrees(figures) { figures[Int(id)] == value }
    }
  }

  possible = @range(id)
  if possible.high == possible.low { possible.low } else { none }
}

// Returns what each node could be, going only by its own entry and those under it.
fn pass_up(tree: Tree) -> List<Range> fails Contradiction {
  claim if succeeds { is_passed_up_from(tree.nodes, result, 0) }
  claim if fails Contradiction(found) { found.is_isolated_in(tree) }

  var below = tree.nodes.map(node => node.stated)
  for at, node in reverse tree.nodes {
    invariant every earlier in 0..at { below[earlier] == tree.nodes[earlier].stated }
    invariant is_passed_up_from(tree.nodes, below, at)  // So a node's children are ready for it.

    if node.children.is_empty() { continue }  // This only saves time: a leaf has its range already.
    range = passed_up(tree, below, at)
      else fail contradiction_at(tree, below, leads_from(tree, below, at + 1), at)
    proof one_range_changes(tree, below, at, range)
    below[at] = range
  }

  below
}

// Returns a node's range in `below`, or none if its entry doesn't fit those under it.
fn passed_up(tree: Tree, below: [Range], at: Size) -> Range? {
  proved require at < tree.nodes.size, is_passed_up_from(tree.nodes, below, at + 1)
  claim if result is some(range) {
    is_passed_up(tree.nodes[at], below, range)
  } else {
    not tree.nodes[at].children.is_empty() and conflicts(tree.nodes[at], below)
  }

  tree.nodes[at].stated.intersection(range_of_parts(tree, below, at))
}

// Returns what a node could be, going only by the entries under it.
fn range_of_parts(tree: Tree, below: [Range], at: Size) -> Range {
  proved require at < tree.nodes.size, is_passed_up_from(tree.nodes, below, at + 1)
  claim result.ends_by(total_limit)
  claim if tree.nodes[at].children.is_empty() {
    result.low == 0 and result.high is none
  } else {
    is_sum(result, tree.nodes[at].children, below)
  }

  parts = tree.nodes[at].children
  proof children_fit(tree, below, at)
  proof sum_is_a_range(parts, below)
  if parts.is_empty() { Range { low: 0, high: none } } else { sum_of(parts, below).range() }
}

fn sibling_sums(tree: Tree, below: [Range]) -> List<Range> {
  proved require is_passed_up_from(tree.nodes, below, 0)
  claim are_sibling_sums(tree.nodes, below, result)

  prove every at, node in tree.nodes { sum_fits(node.children, below) } by {
    children_fit(tree, below, at)
  }

  sums = tree.nodes.map(node => sum_of(node.children, below))
  List.filled_by(tree.nodes.size, at => {
    parent = tree.nodes[at].parent else return Range { low: 0, high: 0 }
    proof split_ranges(tree.nodes[parent].children, at, below)
    proof sum_is_a_range(all_but(tree.nodes[parent].children, at), below)
    sums[parent].without(below[at]).range()
  })
}

fn pass_down(tree: Tree, below: [Range], siblings: [Range]) -> List<Range> {
  proved require is_passed_up_from(tree.nodes, below, 0)
  proved require are_sibling_sums(tree.nodes, below, siblings)
  claim is_passed_down_to(tree.nodes, below, siblings, result, tree.nodes.size)

  var ranges = copy below
  for at, node in tree.nodes {
    invariant is_passed_down_to(tree.nodes, below, siblings, ranges, at)
    invariant every other in 0..ranges.size { is_within(ranges[other], below[other]) }

    parent = node.parent else continue
    proof split_ranges(tree.nodes[parent].children, at, below)
    left = ranges[parent].minus(siblings[at]) else panic("a parent has room for its children")
    ranges[at] = below[at].intersection(left) else panic("a parent's range fits its children's")
  }

  ranges
}
